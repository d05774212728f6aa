#!/usr/bin/env python3
"""Runs the largest inputs through the built server, and checks its answers with Python's fractions.

It starts in an empty folder, with the program's path in PROGRAM and a free port in PORT.
"""
import csv
import http.client
import json
import os
import random
import subprocess
import sys
import time
from concurrent.futures import ThreadPoolExecutor
from datetime import date, timedelta
from fractions import Fraction

STEPS, DEFINITIONS, FACTOR_DIGITS = 100, 200, 40
ADMIN = {"name": "admin", "password": "a long password"}
sys.set_int_max_str_digits(0)


def start_server():
    settings = dict(os.environ, ADMIN_NAME=ADMIN["name"], ADMIN_PASSWORD=ADMIN["password"])
    server = subprocess.Popen([os.environ["PROGRAM"]], env=settings, stdout=subprocess.PIPE, stderr=open("log", "a"))
    assert server.stdout.readline(), "the server didn't start"
    return server


class Client:
    def __init__(self, token=None):
        self.connection = http.client.HTTPConnection("127.0.0.1", int(os.environ["PORT"]), timeout=60)
        self.headers = {"content-type": "application/json"}
        if token:
            self.headers["authorization"] = f"Bearer {token}"

    def call(self, method, path, body=None, status=200):
        self.connection.request(method, path, body and json.dumps(body), self.headers)
        reply = self.connection.getresponse()
        text = reply.read().decode("utf-8-sig")
        assert reply.status == status, (method, path[:80], reply.status, text[:200])
        return text

    def define(self, unit, start, factor, of, status=200):
        body = {"factor": str(factor), "unit": of}
        return self.call("PUT", f"/units/{unit}/definitions/{start}", body, status)

    def convert(self, quantity, source, target, day):
        text = self.call("GET", f"/convert?quantity={quantity}&from={source}&to={target}&date={day}")
        return json.loads(text)["quantity"]


def timed(what, work):
    began = time.monotonic()
    result = work()
    print(f"{what}: {(time.monotonic() - began) * 1000:.0f} ms")
    return result


def random_fraction(digits):
    return Fraction(*(random.randrange(10 ** (digits - 1), 10**digits) for _ in range(2)))


def start_of(step, number):
    """No two definitions start on one day."""
    return date(1600, 1, 1) + timedelta(days=number * STEPS + step)


def load_chain(token):
    """Defines u0 in u1, and so on up to u100, each 200 times. Returns their factors."""
    factors = [[random_fraction(FACTOR_DIGITS) for _ in range(DEFINITIONS)] for _ in range(STEPS)]
    editor = Client(token)
    for unit in [f"u{step}" for step in range(STEPS + 1)] + ["leaf"]:
        editor.call("POST", "/units", {"id": unit, "name": "é" * 200, "region": "é" * 200}, 201)

    def load_unit(step):
        client = Client(token)
        for number, factor in enumerate(factors[step]):
            client.define(f"u{step}", start_of(step, number), factor, f"u{step + 1}")

    with ThreadPoolExecutor(4) as pool:
        list(pool.map(load_unit, range(STEPS)))
    return factors


def check_conversions(factors):
    client, day, top = Client(), start_of(STEPS - 1, 7), f"u{STEPS}"
    quantity = expected = random_fraction(1000)
    for history in factors:
        expected *= history[7]
    for what in ["convert", "convert again"]:
        assert timed(what, lambda: client.convert(quantity, "u0", top, day)) == str(expected)
    assert timed("convert back", lambda: client.convert(expected, top, "u0", day)) == str(quantity)
    longest = random_fraction(5000)
    assert timed("longest quantity", lambda: client.convert(longest, top, top, day)) == str(longest)


def check_sheet(factors):
    text = timed("export", lambda: Client().call("GET", "/units/u0/definitions.csv"))
    rows = list(csv.DictReader(text.splitlines()))
    terms = [(int(row["numerator"].lstrip("'")), int(row["denominator"].lstrip("'"))) for row in rows]
    assert [Fraction(*pair) for pair in terms] == factors[0]


def check_loops(token):
    editor = Client(token)
    timed("define below the chain", lambda: editor.define("leaf", "0000-01-01", 2, "u0"))
    refusal = timed("refuse a loop", lambda: editor.define(f"u{STEPS}", "1000-01-01", 2, "leaf", 409))
    assert json.loads(refusal)["date"] == str(start_of(STEPS - 1, 0))
    timed("withdraw", lambda: editor.call("DELETE", f"/units/u0/definitions/{start_of(0, 9)}", status=204))


def main():
    random.seed(1)
    server = start_server()
    try:
        token = json.loads(Client().call("POST", "/login", ADMIN))["token"]
        factors = timed("load", lambda: load_chain(token))

        server.kill()
        server.wait()
        server = timed("restart", start_server)
        check_conversions(factors)
        check_sheet(factors)
        check_loops(token)

        server.terminate()
        assert server.wait(30) == 0, "the server didn't stop cleanly"
    finally:
        server.kill()


main()
