#!/usr/bin/env python3
"""Runs the largest inputs through the built server, and checks its answers with Python's fractions."""
import csv
import json
import math
import random
import sys
from concurrent.futures import ThreadPoolExecutor
from datetime import date, timedelta
from fractions import Fraction

sys.dont_write_bytecode = True
from service import Client, Server, log_in, timed

STEPS, DEFINITIONS, FACTOR_DIGITS = 100, 200, 40
sys.set_int_max_str_digits(0)


def random_fraction(digits):
    return Fraction(*(random.randrange(10 ** (digits - 1), 10**digits) for _ in range(2)))


def start_of(step, number):
    """No two definitions start on one day."""
    return date(1600, 1, 1) + timedelta(days=number * STEPS + step)


def load_chain(token):
    """Defines u0 in u1, and so on up to u100, each 200 times. Returns their factors."""
    factors = [[random_fraction(FACTOR_DIGITS) for _ in range(DEFINITIONS)] for _ in range(STEPS)]
    units = [f"u{step}" for step in range(STEPS + 1)] + ["leaf"]
    Client(token).add_units(units, name="é" * 200, region="é" * 200)

    def load_unit(step):
        client = Client(token)
        for number, factor in enumerate(factors[step]):
            client.define(f"u{step}", start_of(step, number), factor, f"u{step + 1}")

    with ThreadPoolExecutor(4) as pool:
        list(pool.map(load_unit, range(STEPS)))
    return factors


def check_conversions(factors):
    client, day, top = Client(), start_of(STEPS - 1, 7), f"u{STEPS}"
    quantity = expected = random_fraction(1000)
    for history in factors:
        expected *= history[7]
    for what in ["convert", "convert again"]:
        assert timed(what, lambda: client.convert(quantity, "u0", top, day)) == str(expected)
    assert timed("convert back", lambda: client.convert(expected, top, "u0", day)) == str(quantity)
    longest = random_fraction(5000)
    assert timed("longest quantity", lambda: client.convert(longest, top, top, day)) == str(longest)


def check_record(factors):
    """Each of the entry's days supersedes one of the chain's 100 definitions."""
    days, quantity = f"{start_of(0, 8)}/{start_of(STEPS - 1, 8)}", random_fraction(FACTOR_DIGITS)
    entries = [(days, [(quantity, "u0")])]
    reply = timed("record", lambda: Client().record(f"u{STEPS}", entries, places=20))
    readings = reply["entries"][0]["readings"]
    assert len(readings) == STEPS
    for step, reading in enumerate(readings):
        used = [factors[i][8 if i <= step else 7] for i in range(STEPS)]
        assert reading["quantity"] == str(quantity * math.prod(used))
        assert len(reading["definitions"]) == STEPS

    # The bottom unit's chain has 20,000 changes in these years, and the top one's has none.
    for unit, is_changed in [("u0", True), (f"u{STEPS}", False)]:
        reply = timed("all years", lambda: Client().record(unit, [("0000/9999", [(1, unit)])] * 1000))
        assert reply["total"]["unit_changed"] is is_changed

    # Two such quantities have unlike denominators of about 4,000 digits each.
    entries = [(str(start_of(0, number)), [(1, "u0")]) for number in [8, 9]]
    assert Client().record(f"u{STEPS}", entries, 422)["error"] == "too_large"


def check_sheet(factors):
    text = timed("export", lambda: Client().call("GET", "/units/u0/definitions.csv"))
    rows = list(csv.DictReader(text.splitlines()))
    terms = [(int(row["numerator"].lstrip("'")), int(row["denominator"].lstrip("'"))) for row in rows]
    assert [Fraction(*pair) for pair in terms] == factors[0]


def check_loops(token):
    editor = Client(token)
    timed("define below the chain", lambda: editor.define("leaf", "0000-01-01", 2, "u0"))
    refusal = timed("refuse a loop", lambda: editor.define(f"u{STEPS}", "1000-01-01", 2, "leaf", 409))
    assert json.loads(refusal)["date"] == str(start_of(STEPS - 1, 0))
    timed("withdraw", lambda: editor.call("DELETE", f"/units/u0/definitions/{start_of(0, 9)}", status=204))


def check_refused_entry():
    """The leaf is 101 definitions from the top, once they've all started. None of the rest matter."""
    reply = timed("refused entry", lambda: Client().record(f"u{STEPS}", [("0000/9999", [(1, "leaf")])]))
    joined = str(start_of(STEPS - 1, 0))
    assert reply["entries"][0]["readings"] == [
        {"start": "0000-01-01", "until": joined, "error": "unrelated", "unit": "leaf"},
        {"start": joined, "until": None, "error": "too_far", "unit": "leaf"},
    ]


def check_moves(token, factors):
    """Moves the first of a unit's 200 definitions past all the others, and then back before them."""
    editor, step = Client(token), 1
    others = [(str(start_of(step, number)), str(factors[step][number])) for number in range(1, DEFINITIONS)]
    for start, new_start in [(start_of(step, 0), "9999-12-31"), ("9999-12-31", "0000-01-01")]:
        reply = json.loads(timed("move", lambda: editor.move(f"u{step}", start, new_start)))
        listed = [(each["start"], each["factor"]) for each in reply["definitions"]]
        assert listed == sorted(others + [(new_start, str(factors[step][0]))])

    # The second of these searches the whole chain on every day.
    timed("move the leaf later", lambda: editor.move("leaf", "0000-01-01", "9999-12-31"))
    timed("move the leaf earlier", lambda: editor.move("leaf", "9999-12-31", "0000-01-01"))


def main():
    random.seed(1)
    with Server() as server:
        token = log_in()
        factors = timed("load", lambda: load_chain(token))

        timed("restart", server.kill_and_restart)
        check_conversions(factors)
        check_record(factors)
        check_sheet(factors)
        check_loops(token)
        check_refused_entry()
        check_moves(token, factors)
        server.stop_cleanly()


main()
