#!/usr/bin/env python3
"""Revokes and replaces the token of an observer who uploads without a pause, while clerks work."""
import itertools
import os
import time

from crowd import Crowd, repeating
from service import Client, admin, run_sql, running, timed

codes = [f"P{number:06}" for number in range(41_000)]
numbers = itertools.count()
scan = os.urandom(1_000_000)


def upload(client):
    code = codes[next(numbers)]
    return client.call("POST", f"/contests/1/stations/{code}/sheets", f"%PDF-{code}".encode() + scan)[0]


def end_token(method, connections):
    """Returns the admin's reply."""
    account = admin.ok("POST", "/accounts", {"name": "Abena", "role": "observer"})["id"]
    thief = Client(admin.ok("POST", f"/accounts/{account}/token")["token"])
    count_saved = f"select count(*) from sheet where observer_id = {account}"
    statuses = []
    with repeating([lambda: statuses.append(upload(thief))] * connections):
        time.sleep(2)
        reply = timed(method, f"/accounts/{account}/token", limit=10)
        saved = int(run_sql(count_saved))
        assert upload(thief) == 401
        time.sleep(1)

    assert set(statuses) == {201, 401}, set(statuses)
    assert int(run_sql(count_saved)) == saved == statuses.count(201)
    return reply


with running():
    register = [{"code": code, "name": code, "registered_voters": 700} for code in codes]
    admin.ok("POST", "/contests", {"name": "President", "candidates": ["Ama", "Kofi"], "stations": register})
    with Crowd(observers=1, clerks=4).at_work(limit=10):
        end_token("DELETE", 12)
        assert upload(Client(end_token("POST", 12)["token"])) == 201

        # That's more than the server has to the database.
        end_token("DELETE", 32)
