#!/usr/bin/env python3
"""Revokes and replaces the token of an observer who uploads without a pause, while clerks work."""
import itertools
import os
import time

from contests import NATIONAL_CODES, Contest
from crowd import Crowd, repeating
from service import Client, add_person, run_sql, running, timed

numbers = itertools.count()
scan = os.urandom(1_000_000)


def upload(client):
    return client.call(*contest.upload(contest.codes[next(numbers)], scan))[0]


def end_token(method, connections):
    """Returns the admin's reply."""
    thief = add_person("observer")
    count_saved = f"select count(*) from sheet where observer_id = {thief.id}"
    statuses = []
    with repeating([lambda: statuses.append(upload(thief))] * connections):
        time.sleep(2)
        reply = timed(method, f"/accounts/{thief.id}/token", limit=10)
        saved = int(run_sql(count_saved))
        assert upload(thief) == 401
        time.sleep(1)

    assert set(statuses) == {201, 401}, set(statuses)
    assert int(run_sql(count_saved)) == saved == statuses.count(201)
    return reply


with running():
    contest = Contest("President", NATIONAL_CODES)
    with Crowd(observers=1, clerks=4).at_work(limit=10):
        end_token("DELETE", 12)
        assert upload(Client(end_token("POST", 12)["token"])) == 201

        # That's more than the server has to the database.
        end_token("DELETE", 32)
