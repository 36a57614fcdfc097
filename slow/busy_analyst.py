#!/usr/bin/env python3
"""Repeats a national gaps report for 90 s, while observers and clerks work on another contest."""
import os
import sys
import time

sys.path.insert(0, os.path.join(os.path.dirname(__file__), "..", "test"))
from contests import NationalContest
from crowd import Crowd
from service import add_person, running, timed

TALLIES = 300

with running():
    contest = NationalContest()
    contest.verify_and_announce_every_station()

    # Each tally has 9 votes too many for the first candidate, and 9 too few for the second.
    contest.add_running_tallies(TALLIES, errors=[9, -9])

    analyst = add_person("analyst")
    with Crowd(observers=4, clerks=20).at_work(limit=1.5):
        end = time.monotonic() + 90
        while time.monotonic() < end:
            gaps = timed("GET", f"{contest.path}/gaps", client=analyst)
            assert gaps["matching_count"] == len(contest.codes)
            assert len(gaps["unexplained"] + gaps["possible_copying_errors"]) == TALLIES
