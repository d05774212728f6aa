#!/usr/bin/env python3
"""Opens data that an earlier version wrote, and has a new admin remove the two that it has.

two_admins.tar.gz is the data folder of the version at 5e44ab0, which gave every admin the role 1. It
has the admins "admin" and "second", and the litre, the pint and the bushel.
"""
import json
import sys
import tarfile
from pathlib import Path

sys.dont_write_bytecode = True
from service import Client, Server, log_in


def account(name):
    return {"name": name, "password": f"{name} password"}


def main():
    with tarfile.open(Path(__file__).with_name("two_admins.tar.gz")) as archive:
        archive.extractall("data")

    with Server(account("second")) as server:
        earlier = [log_in(account(name)) for name in ["admin", "second"]]
        server.kill_and_restart(account("third"))
        third = Client(log_in(account("third")))
        ids = {each["name"]: each["id"] for each in json.loads(third.call("GET", "/editors"))["editors"]}

        for token in earlier:
            for name in ["admin", "second", "third"]:
                Client(token).call("DELETE", f"/editors/{ids[name]}", status=403)
        for name, token in zip(["admin", "second"], earlier):
            third.call("DELETE", f"/editors/{ids[name]}", status=204)
            Client(token).define("pint", "1600-01-01", 1, "litre", 401)
            Client().call("POST", "/login", account(name), 401)

        assert Client().convert(1, "bushel", "litre", "1900-01-01") == "4544/125"


main()
