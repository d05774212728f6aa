#!/usr/bin/env python3
"""Sends the built server records at their limits on size and CPU time, and records that race with edits.

A scene doesn't measure real CPU time. The limit on memory is tried in src/record_route.tests.
"""
import json
import math
import random
import sys
import time
from concurrent.futures import ThreadPoolExecutor
from fractions import Fraction

sys.dont_write_bytecode = True
from service import Client, Server, log_in, timed

# Each amount in the tail reads it twice. That's 60 million links for a whole record, many times what
# fits in the five seconds that it's allowed.
TAIL = 3000


def load(editor):
    """Four chains of five lead to the litre, and a pint is defined anew in each of 200 years."""
    editor.add_units(["litre", "metre", "pint"])
    for chain in "wxyz":
        editor.add_units([f"{chain}{i}" for i in range(5)])
        for i in range(5):
            for start in ["1600-01-01", f"17{random.randrange(100):02}-{random.randrange(1, 13):02}-15"]:
                factor = Fraction(random.randrange(1, 999), random.randrange(1, 999))
                editor.define(f"{chain}{i}", start, factor, f"{chain}{i - 1}" if i else "litre")

    for year in range(1600, 1800):
        editor.define("pint", f"{year}-01-01", f"{year}/3000", "litre")

    # Each of these is a length for one month of every other year.
    for i in range(4):
        editor.add_units([f"fickle{i}"])
        for year in range(1600, 1800, 2):
            editor.define(f"fickle{i}", f"{year}-0{2 * i + 1}-01", 2, "metre")
            editor.define(f"fickle{i}", f"{year}-0{2 * i + 2}-01", 2, "litre")

    editor.add_units([f"tail{i}" for i in range(TAIL + 1)])
    for i in range(TAIL):
        editor.define(f"tail{i}", "1000-01-01", 2, f"tail{i + 1}")


def by_hand(amounts, target, definitions):
    """Works a reading out from nothing but the definitions that it lists."""
    listed = {each["id"]: each for each in definitions}

    def measure(unit):
        if unit not in listed:
            return Fraction(1), unit
        size, base = measure(listed[unit]["unit"])
        return size * Fraction(listed[unit]["factor"]), base

    assert all(measure(unit)[1] == measure(target)[1] for _, unit in amounts)
    return sum(quantity * measure(unit)[0] for quantity, unit in amounts) / measure(target)[0]


def rounded(number, places):
    digits = math.floor(abs(number) * 10**places + Fraction(1, 2))
    return f"{'-' if number < 0 and digits else ''}{digits // 10**places}.{digits % 10**places:0{places}}"


def check_reply(reply, target, entries, places=2, unit_changed=False):
    low = high = 0
    for (_, amounts), entry in zip(entries, reply["entries"], strict=True):
        sums = [by_hand(amounts, target, reading["definitions"]) for reading in entry["readings"]]
        shown = [(reading["quantity"], reading["decimal"]) for reading in entry["readings"]]
        assert shown == [(str(each), rounded(each, places)) for each in sums]
        low, high = low + min(sums), high + max(sums)
    bounds = [{"quantity": str(each), "decimal": rounded(each, places)} for each in [low, high]]
    assert reply["total"] == {"low": bounds[0], "high": bounds[1], "left_out": [], "unit_changed": unit_changed}


def least_seconds(work):
    """The best of three, since other scripts run beside this one."""
    times = []
    for _ in range(3):
        began = time.monotonic()
        work()
        times.append(time.monotonic() - began)
    return min(times)


def check_ordinary_record():
    client = Client()
    entries = [
        (str(1700 + i % 100), [(random.randrange(-9, 99), f"{chain}4") for chain in "xyz"]) for i in range(1000)
    ]
    reply = timed("1,000 entries", lambda: client.record("w4", entries))
    check_reply(reply, "w4", entries, unit_changed=True)
    for (_, amounts), entry in zip(entries[:100], reply["entries"]):
        for reading in entry["readings"]:
            parts = [client.convert(quantity, unit, "w4", reading["start"]) for quantity, unit in amounts]
            assert reading["quantity"] == str(sum(map(Fraction, parts)))

    assert least_seconds(lambda: client.record("w4", entries)) < 1
    assert least_seconds(lambda: client.record("w4", [("1800/9999", entries[0][1])] * 1000)) < 1


def check_largest_request():
    def amount():
        return Fraction(random.randrange(-(10**40) + 1, 10**40), 10**30), random.choice(["x4", "y4", "pint"])

    entries = [("1650", [amount() for _ in range(10)]) for _ in range(950)]
    check_reply(timed("1 MB", lambda: Client().record("w4", entries, places=20)), "w4", entries, 20)

    # Spaces pad the body to 1 MiB, and then to a byte more.
    body = json.dumps({"to": "w4", "entries": [{"date": "1650", "amounts": [{"quantity": "1", "unit": "x"}]}]})
    for size, status in [(1 << 20, 200), ((1 << 20) + 1, 413)]:
        Client().send("POST", "/convert/record", body.ljust(size), status)


def check_largest_reply():
    """Each of these entries has 100 readings of one definition."""
    entries = [("1600/1699", [(i, "pint")]) for i in range(500)]
    check_reply(timed("100,000 items", lambda: Client().record("litre", entries)), "litre", entries)
    assert Client().record("litre", entries + [("1600", [(1, "litre")])], 422)["error"] == "too_large"


def check_costly_records():
    with ThreadPoolExecutor(1) as pool:
        entries = [("1700", [(1, "tail0")] * 10)] * 1000
        refusal = pool.submit(timed, "over_cpu", lambda: Client().record("tail1", entries, 422))

        # Meanwhile others are answered.
        time.sleep(0.5)
        assert Client().convert(3, "pint", "litre", "1700-01-01") == "17/10" and not refusal.done()
    assert refusal.result()["error"] == "over_cpu"


def check_unknown_units():
    """Such an entry has 797 readings, and 397 of them repeat its last unit."""

    def entry(unit):
        return "1600/1799", [(1, f"fickle{i}") for i in range(4)] + [(1, unit)]

    longest = "\N{GRINNING FACE}" * 64
    reply = timed("longest unknown unit", lambda: Client().record("litre", [entry(longest)] * 125))
    assert sum(reading["unit"] == longest for each in reply["entries"] for reading in each["readings"]) == 125 * 397

    with ThreadPoolExecutor(24) as pool:
        refusals = list(pool.map(lambda _: Client().record("litre", [entry("x" * 1_000_000)], 400), range(24)))
    assert all(refusal["field"] == "entries[0].amounts[4].unit" for refusal in refusals)


def check_races(editor):
    """The nth edit makes a pint of 1650 n litres, so a reply shows which edits it has seen."""
    acknowledged, edits = 1, 300
    editor.define("pint", "1650-01-01", 1, "litre")

    def keep_reading():
        client, entries = Client(), [("1650", [(1, "pint"), (0, "x4"), (0, "y4")])] * 1000
        while acknowledged < edits:
            least = acknowledged
            readings = [entry["readings"][0] for entry in client.record("litre", entries)["entries"]]
            assert all(reading == readings[0] for reading in readings)
            assert readings[0]["quantity"] == readings[0]["definitions"][0]["factor"]
            assert int(readings[0]["quantity"]) >= least

    with ThreadPoolExecutor(3) as pool:
        readers = [pool.submit(keep_reading) for _ in range(3)]
        try:
            for factor in range(2, edits + 1):
                editor.define("pint", "1650-01-01", factor, "litre")
                acknowledged = factor
        finally:
            acknowledged = edits
    for reader in readers:
        reader.result()


def main():
    random.seed(1)
    with Server():
        token = log_in()
        timed("load", lambda: load(Client(token)))
        check_ordinary_record()
        check_largest_request()
        check_largest_reply()
        check_costly_records()
        check_unknown_units()
        timed("races", lambda: check_races(Client(token)))


main()
