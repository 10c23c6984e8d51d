#!/usr/bin/env python3
"""Asks for schedules by the world's real rules, checks them with zoneinfo, and times the slowest."""
import datetime
import sys
import time
import zoneinfo

sys.dont_write_bytecode = True
from client import Client, server, system_rules
from real_zones import EPOCH, start_of, written

DAY = 86_400
CLOCKS = [hour * 3600 + hour % 2 * 1800 for hour in range(24)]
TIMES = ",".join(written(clock)[11:16] for clock in CLOCKS)


def firings_around(zone, change, if_skipped, if_repeated):
    """The firings of TIMES on the dates around a change that has no other near it."""
    firings = set()
    today = (datetime.datetime.fromtimestamp(change - 1, zone).date() - EPOCH.date()).days
    for day in range(today - 1, today + 3):
        for local in (day * DAY + clock for clock in CLOCKS):
            wall = EPOCH + datetime.timedelta(0, local)
            first = local - int(zone.utcoffset(wall).total_seconds())
            last = local - int(zone.utcoffset(wall.replace(fold=1)).total_seconds())
            if first <= last:
                firings.update({"first": [first], "last": [last], "both": [first, last]}[if_repeated])
            elif if_skipped == "jump":
                firings.add(change)
    return sorted(firings)


def check_zone(client, name, path):
    with path.open("rb") as file:
        zone = zoneinfo.ZoneInfo.from_file(file)
    changes = [at for at, _ in client.changes(name, start_of(1), start_of(2030))]
    checked = 0
    for i, change in enumerate(changes):
        if any(0 < abs(other - change) < 6 * DAY for other in changes[max(i - 1, 0) : i + 2]):
            continue
        choices = ["jump", "drop"][i // 2 % 2], ["first", "last", "both"][i // 4 % 3]
        after = change - 6 * 3600
        expected = [at for at in firings_around(zone, change, *choices) if at > after][:14]
        _, *lines, _ = client.ask(f"next {name} {after} daily {TIMES} 14 {' '.join(choices)}")
        assert [int(line[0]) for line in lines] == expected, (name, change, choices)
        checked += 1
    return checked


def slowest_request(client):
    """Times requests that fill a datagram with the rarest days, and have years to search."""
    slowest = 0
    for year in 1, 1940, 2027, 5000, 9990, 9999:
        for item in "5sun", "31", "lastsun":
            for times in "02:30", TIMES, ",".join(["02:30:00"] * 24):
                days = ",".join([item] * ((1130 - len(times)) // (len(item) + 1)))
                request = f"next Europe/Paris {start_of(year)} {days} {times} 14 drop last"
                tries = []
                for _ in range(20):
                    start = time.perf_counter()
                    assert client.ask(request)[0] == ["due"]
                    tries.append(time.perf_counter() - start)
                slowest = max(slowest, min(tries))
    return slowest


rules = system_rules()
names = [line.split()[1] for line in rules.read_text().splitlines() if line.startswith("Z ")]
with server(rules):
    client = Client()
    checked = sum(check_zone(client, name, rules.parent / name) for name in names)
    slowest = slowest_request(client)
assert checked > 10_000 and slowest < 0.003, (checked, slowest)
print(f"schedules agree around {checked} changes, and the slowest took {slowest * 1000:.2f} ms")
