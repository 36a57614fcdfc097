#!/usr/bin/env python3
"""Repeats a national gaps report for 90 s, while observers and clerks work on another contest."""
import os
import sys
import time

sys.path.insert(0, os.path.join(os.path.dirname(__file__), "..", "test"))
from crowd import Crowd
from service import add_person, admin, run_sql, running, timed, verify_and_announce_every_station

TALLIES = 300
candidates = [f"Candidate {number}" for number in range(13)]
on_each_sheet = [10 + row for row in range(len(candidates))]
codes = [f"P{number:06}" for number in range(41_000)]

with running():
    for role in "observer", "clerk", "clerk":
        add_person(role)
    register = [{"code": code, "name": code, "registered_voters": 700} for code in codes]
    admin.ok("POST", "/contests", {"name": "President", "candidates": candidates, "stations": register})
    verify_and_announce_every_station(1, on_each_sheet)

    # Each tally has 9 votes too many for the first candidate, and 9 too few for the second.
    run_sql(f"""
        insert into announcement (contest_id, analyst_id, source, stations, votes)
          select 1, 1, 'Tally', arrived[:size], array(
            select each * size + coalesce((array[9, -9])[place], 0)
            from unnest(array{on_each_sheet}) with ordinality as sheet(each, place) order by place)
          from (select array_agg(code order by md5(code)) arrived from station) as stations,
            (select {len(codes)} * n / {TALLIES + 1} size from generate_series(1, {TALLIES}) n) as sizes""")

    analyst = add_person("analyst")
    with Crowd(observers=4, clerks=20).at_work(limit=1.5):
        end = time.monotonic() + 90
        while time.monotonic() < end:
            gaps = timed("GET", "/contests/1/gaps", client=analyst)
            assert gaps["matching_count"] == len(codes)
            assert len(gaps["unexplained"] + gaps["possible_copying_errors"]) == TALLIES
