#!/usr/bin/env python3
"""Serves the world's real rules, and checks every zone against what zic compiled from them."""
import datetime
import struct
import sys
import zoneinfo

sys.dont_write_bytecode = True
from client import Client, server, system_rules

EPOCH = datetime.datetime(1970, 1, 1)


def start_of(year):
    return int((datetime.datetime(year, 1, 1) - EPOCH).total_seconds())


def written(seconds):
    return (EPOCH + datetime.timedelta(seconds=seconds)).isoformat()


def compiled_changes(path):
    """Reads the changes that a TZif file lists (RFC 8536), without those that alter nothing."""
    data = path.read_bytes()
    universal, standard, leaps, times, types, letters = struct.unpack_from(">6l", data, 20)
    data = data[44 + times * 5 + types * 6 + letters + leaps * 8 + standard + universal :]
    times, types = struct.unpack_from(">2l", data, 32)
    instants = struct.unpack_from(f">{times}q", data, 44)
    indexes, data = data[44 + times * 8 : 44 + times * 9], data[44 + times * 9 :]
    settings = [
        (offset, data[types * 6 + name :].split(b"\0")[0].decode(), bool(is_daylight))
        for offset, is_daylight, name in struct.iter_unpack(">lBB", data[: types * 6])
    ]
    steps = zip(instants, [0, *indexes], indexes)
    return [(at, settings[new]) for at, old, new in steps if settings[old] != settings[new]]


def check_around(client, name, zone, change):
    """Converts the second before a change, the change itself, and the edges of its gap or overlap."""

    def setting(instant):
        local = datetime.datetime.fromtimestamp(instant, zone)
        kind = "dst" if local.dst() else "std"
        return [str(int(local.utcoffset().total_seconds())), local.tzname(), kind]

    before, after = int(setting(change - 1)[0]), int(setting(change)[0])
    assert setting(change - 1) != setting(change), (name, change)
    for instant, offset in (change - 1, before), (change, after):
        heading = client.ask(f"local {name} {instant} 0")[0]
        assert heading == ["ok", written(instant + offset), *setting(instant)], (name, instant)

    for local in {change + offset + step for offset in (before, after) for step in (-1, 0)}:
        instants = sorted({local - o for o in (before, after) if setting(local - o)[0] == str(o)})
        heading = [["skipped", str(after - before)], ["unique"], ["repeated"]][len(instants)]
        expected = [heading] + [[str(at), *setting(at)] for at in instants or [change]]
        assert client.ask(f"utc {name} {written(local)}") == expected, (name, written(local))


def check_zone(client, name, path):
    with path.open("rb") as file:
        zone = zoneinfo.ZoneInfo.from_file(file)
    compiled = compiled_changes(path)
    served = list(client.changes(name, start_of(1), start_of(2100)))
    assert served[: len(compiled)] == compiled, name

    # A TZif file gives later years by a formula, so look for missing changes month by month.
    far = list(client.changes(name, start_of(9997), start_of(9999)))
    for since, until, changes in (2030, 2100, served), (9997, 9999, far):
        months = range(start_of(since), start_of(until) + 1, 2_628_000)
        offsets = [datetime.datetime.fromtimestamp(at, zone).utcoffset() for at in months]
        for i in range(1, len(months)):
            if offsets[i] != offsets[i - 1]:
                assert any(months[i - 1] < at <= months[i] for at, _ in changes), (name, months[i])

    for at, _ in served + far:
        check_around(client, name, zone, at)
    return len(served + far)


def main():
    rules = system_rules()
    lines = [line.split() for line in rules.read_text().splitlines()]
    names = [line[1] if line[0] == "Z" else line[2] for line in lines if line[0] in ("Z", "L")]
    assert len(names) > 400
    with server(rules):
        client = Client()
        changes = sum(check_zone(client, name, rules.parent / name) for name in names)
    print(f"{len(names)} zones and {changes} changes agree")


if __name__ == "__main__":
    main()
