#!/usr/bin/env python3
"""Runs the built server with the most changes, the largest datagrams, noise and many callers."""
import concurrent.futures
import pathlib
import random
import socket
import sys

sys.dont_write_bytecode = True
from client import ADDRESS, Client, server

RULES = """\
Rule Always 0 max - Mar lastSun 1:00u 1:00 S
Rule Always 0 max - Oct lastSun 1:00u 0    -
""" + "".join(f"Zone Z{i} 1:00 Always CE%sT\n" for i in range(100))
MONTHS = "Jan Feb Mar Apr May Jun Jul Aug Sep Oct Nov Dec".split()
# This zone skips 02:00 to 03:00 on the first of every month.
RULES += "Zone Monthly 0 Monthly X\n" + "".join(
    f"Rule Monthly 0 max - {month} 1 2:00 1:00 -\nRule Monthly 0 max - {month} 15 2:00 0 -\n"
    for month in MONTHS
)
# This one does so on the second too, and has as many changes as a zone may.
RULES += "Zone Busiest 0 Busiest X\n" + "".join(
    f"Rule Busiest 0 max - {month} {day} 2:00 1:00 -\nRule Busiest 0 max - {month} {day} 5:00 0 -\n"
    for month in MONTHS
    for day in (1, 2)
)
FIRST_INSTANT, LAST_INSTANT = -62_167_222_800, 253_402_297_199


def check_paging():
    instants = [at for at, _ in Client().changes("Z0", FIRST_INSTANT, LAST_INSTANT)]
    assert len(instants) == 20_000 and instants == sorted(set(instants))


def check_round_trips(seed):
    client, rng = Client(), random.Random(seed)
    for _ in range(500):
        zone, instant = f"Z{rng.randrange(100)}", rng.randint(FIRST_INSTANT, LAST_INSTANT)
        _, local, *setting = client.ask(f"local {zone} {instant} 20")[0]
        assert [str(instant), *setting] in client.ask(f"utc {zone} {local}")[1:], (zone, instant)


def check_schedule_that_never_fires():
    times = ",".join(f"02:{minute:02}" for minute in range(24))
    assert Client().ask(f"next Monthly -62167219200 {'1,' * 500}1 {times} 14 drop") == [["due"], ["end"]]
    assert Client().ask(f"next Busiest -62167219200 {'1,' * 500}2 {times} 14 drop") == [["due"], ["end"]]


def check_wrong_commands():
    client = Client()
    # A reply to either of these would arrive in place of the next one, with the wrong tag.
    for unpadded in "x" * 1198, "error " + "x" * 1191 + "\n":
        client.socket.send(f"0 {unpadded}".encode())
    for request in "x" * 1197 + " ", "x " * 599, "error " + "x" * 1190 + "\n ":
        assert client.ask(request) == [["error", "unknown-command"]]
    assert client.ask(" " * 1198) == [["error", "bad-request"]]


def check_noise():
    client, rng = Client(), random.Random(0)
    with socket.socket(type=socket.SOCK_DGRAM) as stranger:
        for _ in range(200):
            for size in 0, 1, 1200, 1201, 65_507:
                start = rng.choice([b"", b"1 utc Z0 ", b"1 local Z0 ", b"1 next Z0 0 "])
                stranger.sendto((start + rng.randbytes(size))[:size], ADDRESS)
            assert client.ask("local Z0 0 0")[0][0] == "ok"
    assert client.ask("local Z0 0 0".ljust(1200 - len("201 ")))[0][0] == "ok"


pathlib.Path("rules.txt").write_text(RULES)
with server("rules.txt"):
    check_paging()
    check_schedule_that_never_fires()
    check_wrong_commands()
    check_noise()
    with concurrent.futures.ThreadPoolExecutor(40) as pool:
        list(pool.map(check_round_trips, range(40)))
