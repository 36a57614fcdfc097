#!/usr/bin/env python3
"""Runs each report on the largest contest and one core, while people work on another contest."""
import os
import sys
from concurrent.futures import ThreadPoolExecutor

sys.path.insert(0, os.path.join(os.path.dirname(__file__), "..", "test"))
from contests import LargestContest
from crowd import Crowd
from service import running, timed

os.environ["STET_CORES"] = "1"

with running():
    contest = LargestContest()
    total = contest.announce_hard_total()
    contest.verify_and_announce_every_station()
    crowd = Crowd(observers=1, clerks=2)

    for path in [
        f"{contest.path}/report",
        f"{contest.path}/unverified",
        f"/announcements/{total}/comparison",
        f"{contest.path}/gaps",
        f"/announcements/{total}/trace",
        f"{contest.path}/origins",
    ]:
        with crowd.at_work(limit=1):
            timed("GET", path)

    # That's more at once than the server has connections to the database.
    with crowd.at_work(limit=1), ThreadPoolExecutor(16) as pool:
        list(pool.map(lambda _: timed("GET", f"{contest.path}/report"), range(16)))
