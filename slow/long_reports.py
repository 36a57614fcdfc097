#!/usr/bin/env python3
"""Runs each report on the largest contest and one core, while people work on another contest."""
import os
import sys
from concurrent.futures import ThreadPoolExecutor

sys.path.insert(0, os.path.join(os.path.dirname(__file__), "..", "test"))
from crowd import Crowd
from service import add_person, admin, running, timed, verify_and_announce_every_station

codes = [f"{number:032}" for number in range(100_000)]
candidates = [f"Candidate {number}" for number in range(40)]
on_each_sheet = [100 + row for row in range(len(candidates))]
os.environ["STET_CORES"] = "1"

with running():
    for role in "observer", "clerk", "clerk":
        add_person(role)
    register = [{"code": code, "name": "n" * 200, "registered_voters": 1_000_000} for code in codes]
    admin.ok("POST", "/contests", {"name": "President", "candidates": candidates, "stations": register})

    # Each row is swapped with its neighbour on one sheet. That gives the search 400 pairs to try.
    announced = {name: on_each_sheet[row] * len(codes) + (-1) ** row for row, name in enumerate(candidates)}
    admin.ok("POST", "/contests/1/announcements", {"source": "EC", "stations": codes, "votes": announced})
    verify_and_announce_every_station(1, on_each_sheet)
    crowd = Crowd(observers=1, clerks=2)

    for path in [
        "/contests/1/report",
        "/contests/1/unverified",
        "/announcements/1/comparison",
        "/contests/1/gaps",
        "/announcements/1/trace",
        "/contests/1/origins",
    ]:
        with crowd.at_work(limit=1):
            timed("GET", path)

    # That's more at once than the server has connections to the database.
    with crowd.at_work(limit=1), ThreadPoolExecutor(16) as pool:
        list(pool.map(lambda _: timed("GET", "/contests/1/report"), range(16)))
