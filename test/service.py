"""Starts and calls the built server, for the scripts beside this file.

They start in an empty folder, with the program's path in PROGRAM and a free port in PORT.
"""
import http.client
import json
import os
import subprocess
import time

ADMIN = {"name": "admin", "password": "a long password"}


class Server:
    """Runs the program for as long as a `with` block lasts."""

    def __init__(self, admin=ADMIN):
        self.start(admin)

    def __enter__(self):
        return self

    def __exit__(self, *failure):
        self.kill()

    def start(self, admin):
        settings = dict(os.environ, ADMIN_NAME=admin["name"], ADMIN_PASSWORD=admin["password"])
        with open("log", "a") as log:
            self.process = subprocess.Popen([os.environ["PROGRAM"]], env=settings, stdout=subprocess.PIPE, stderr=log)
        assert self.process.stdout.readline(), "the server didn't start"

    def kill(self):
        self.process.kill()
        self.process.wait()

    def kill_and_restart(self, admin=ADMIN):
        self.kill()
        self.start(admin)

    def stop_cleanly(self):
        self.process.terminate()
        assert self.process.wait(30) == 0, "the server didn't stop cleanly"


class Client:
    def __init__(self, token=None):
        self.connection = http.client.HTTPConnection("127.0.0.1", int(os.environ["PORT"]), timeout=60)
        self.headers = {"content-type": "application/json"}
        if token:
            self.headers["authorization"] = f"Bearer {token}"

    def call(self, method, path, body=None, status=200):
        return self.send(method, path, body and json.dumps(body), status)

    def send(self, method, path, body, status):
        self.connection.request(method, path, body, self.headers)
        reply = self.connection.getresponse()
        text = reply.read().decode("utf-8-sig")
        assert reply.status == status, (method, path[:80], reply.status, text[:200])
        return text

    def add_units(self, units, name=None, region="Kent"):
        for unit in units:
            self.call("POST", "/units", {"id": unit, "name": name or unit, "region": region}, 201)

    def define(self, unit, start, factor, of, status=200):
        body = {"factor": str(factor), "unit": of}
        return self.call("PUT", f"/units/{unit}/definitions/{start}", body, status)

    def move(self, unit, start, new_start, status=200):
        return self.call("PATCH", f"/units/{unit}/definitions/{start}", {"start": str(new_start)}, status)

    def convert(self, quantity, source, target, day):
        text = self.call("GET", f"/convert?quantity={quantity}&from={source}&to={target}&date={day}")
        return json.loads(text)["quantity"]

    def record(self, target, entries, status=200, **more):
        """Each entry is a date and a list of (quantity, unit)."""
        written = [
            {"date": days, "amounts": [{"quantity": str(quantity), "unit": unit} for quantity, unit in amounts]}
            for days, amounts in entries
        ]
        return json.loads(self.call("POST", "/convert/record", {"to": target, "entries": written, **more}, status))


def log_in(admin=ADMIN):
    """Returns the admin's token."""
    return json.loads(Client().call("POST", "/login", admin))["token"]


def timed(what, work):
    began = time.monotonic()
    result = work()
    print(f"{what}: {(time.monotonic() - began) * 1000:.0f} ms")
    return result
