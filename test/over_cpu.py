#!/usr/bin/env python3
"""Sends edits whose search for loops is stopped as over_cpu, and checks that they change nothing.

Such an edit has been made by the time that it's stopped, so only the store's rollback undoes it.
Edits to the same chain that leave little or nothing to search have to be accepted.
This can't be a scene, where running out of CPU time fails the test.
"""
import json
import sys
import time
from concurrent.futures import ThreadPoolExecutor
from datetime import date, timedelta

sys.dont_write_bytecode = True
from service import Client, Server, log_in, timed

# The search follows the whole tail on each day that a switch changes its unit. That's 36 million
# links, several times what fits in the second that it's allowed, so a faster machine is stopped too.
SWITCHES, DEFINITIONS, TAIL = 30, 200, 6000


def load(token):
    """Makes a chain that's costly to search, and a bushel that's defined in it for just one day."""
    editor = Client(token)
    units = ["bushel", "litre"] + [f"tail{i}" for i in range(TAIL + 1)]
    units += [f"{kind}{i}" for kind in ["switch", "detour"] for i in range(SWITCHES + 1)]

    def load_tail():
        client = Client(token)
        for i in range(TAIL):
            client.define(f"tail{i}", "1000-01-01", 2, f"tail{i + 1}")

    def load_switch(i):
        client = Client(token)
        client.define(f"detour{i}", "1000-01-01", 2, f"switch{i + 1}")
        for number in range(DEFINITIONS):
            start = date(1600, 1, 1) + timedelta(days=number * SWITCHES + i)
            client.define(f"switch{i}", start, 2, f"switch{i + 1}" if number % 2 else f"detour{i}")

    # Each unit is defined before the rest of its chain, which keeps these edits' own searches short.
    with ThreadPoolExecutor(4) as pool:
        list(pool.map(lambda i: Client(token).add_units(units[i::4]), range(4)))
        editor.define("bushel", "1000-01-01", 2, "switch0")
        editor.define("bushel", "1000-01-02", 36, "litre")
        tail = pool.submit(load_tail)
        list(pool.map(load_switch, range(SWITCHES)))
        tail.result()
    Client(token).define(f"switch{SWITCHES}", "1000-01-01", 2, "tail0")


def bushel():
    """Its definitions, and a conversion. That has `derived_at`, which a new revision would change."""
    reader = Client()
    conversion = reader.call("GET", "/convert?quantity=1&from=bushel&to=litre&date=1700-01-01")
    return reader.call("GET", "/units/bushel/definitions"), conversion


def check_stopped_edits(token):
    """Each of these would define the bushel in the costly chain for good."""
    before, definition = bushel(), {"factor": "3", "unit": "switch0"}
    for what, method, start, body in [
        ("add", "PUT", "1500-01-01", definition),
        ("correct", "PUT", "1000-01-02", definition),
        ("withdraw", "DELETE", "1000-01-02", None),
        ("move", "PATCH", "1000-01-01", {"start": "1500-01-01"}),
    ]:
        path = f"/units/bushel/definitions/{start}"
        with ThreadPoolExecutor(1) as pool:
            refusal = pool.submit(timed, what, lambda: Client(token).call(method, path, body, 422))

            # Meanwhile a reader mustn't see the edit, and another editor's has to be kept.
            time.sleep(0.2)
            assert bushel() == before, what
            Client(token).add_units([what])
        assert json.loads(refusal.result())["error"] == "over_cpu", refusal.result()
        assert bushel() == before, what


def check_accepted_edits(token):
    """The first switch's chain is costly, but none of these adds to it on more than a few days."""
    editor, path = Client(token), "/units/switch0/definitions"
    timed("correct a factor", lambda: editor.define("switch0", "1600-01-01", 3, "detour0"))
    timed("relink a month", lambda: editor.define("switch0", "1600-01-01", 3, "switch1"))
    timed("withdraw a month", lambda: editor.call("DELETE", f"{path}/1600-01-01", status=204))
    timed("move by a day", lambda: editor.move("switch0", "1600-03-01", "1600-03-02"))
    timed("add a later unit", lambda: editor.define("switch0", "1900-01-01", 5, "litre"))


def main():
    with Server() as server:
        token = log_in()
        timed("load", lambda: load(token))
        check_stopped_edits(token)

        # The next edit is saved, and takes nothing of the stopped ones to the disk with it.
        saved = Client(token).define("bushel", "1800-01-01", 35, "litre")
        factors = [each["factor"] for each in json.loads(saved)["definitions"]]
        assert factors == ["2", "36", "35"], factors
        server.kill_and_restart()
        assert bushel()[0] == saved
        for unit in ["add", "correct", "withdraw", "move"]:
            Client().call("GET", f"/units/{unit}")

        check_accepted_edits(token)


main()
