#!/usr/bin/env python3
"""Runs the largest contest that the limits allow through each route whose work grows with it."""
import os
import subprocess
import time

from service import add_person, admin, running

codes = [f"{number:032}" for number in range(100_000)]
candidates = [f"Candidate {number}" for number in range(40)]
on_each_sheet = [100 + row for row in range(len(candidates))]
totals = {name: votes * len(codes) for name, votes in zip(candidates, on_each_sheet)}


def timed(method, path, body=None, client=admin):
    began = time.monotonic()
    reply = client.ok(method, path, body)
    print(f"{time.monotonic() - began:5.2f} s  {method} {path}")
    return reply


def verify_and_announce_every_station():
    """This would take many minutes by HTTP. Account 2 is an observer, and 3 and 4 are clerks."""
    statements = f"""
        insert into sheet (contest_id, station, observer_id, media_type, picture, status)
          select 1, code, 2, 'application/pdf', code::bytea, 'agreed' from station;
        insert into entry (sheet_id, clerk_id, votes, rejected)
          select id, clerk, array{on_each_sheet}, 2 from sheet, generate_series(3, 4) clerk;
        insert into announcement (contest_id, analyst_id, source, stations, votes)
          select 1, 1, 'Presiding officer', array[code], array{on_each_sheet} from station"""
    subprocess.run(["psql", "-Xq", os.environ["DATABASE_URL"], "-c", statements], check=True)


with running():
    observer, clerk, _ = add_person("observer"), add_person("clerk"), add_person("clerk")
    register = [{"code": code, "name": "n" * 200, "registered_voters": 1_000_000} for code in codes]
    timed("POST", "/contests", {"name": "President", "candidates": candidates, "stations": register})
    assert len(timed("GET", "/contests/1/unverified")["stations"]) == len(codes)

    # Each row is swapped with its neighbour on one sheet. That gives the search 400 pairs to try.
    announced = {name: totals[name] + (-1) ** row for row, name in enumerate(candidates)}
    timed("POST", "/contests/1/announcements", {"source": "EC", "stations": codes, "votes": announced})
    assert timed("GET", "/announcements/1/comparison")["verdict"] == "incomplete"

    verify_and_announce_every_station()
    picture = b"%PDF-" + os.urandom((20 << 20) - 5)
    sheet = timed("POST", f"/contests/1/stations/{codes[0]}/sheets", picture, observer)["id"]
    assert timed("GET", f"/sheets/{sheet}/picture", client=clerk) == picture
    assert [each["id"] for each in timed("GET", "/contests/1/queue", client=clerk)["items"]] == [sheet]

    assert timed("GET", "/contests/1/report")["verified_votes"] == totals
    assert timed("GET", "/announcements/1/comparison")["suggestions"][0]["station_count"] == len(codes)
    gaps = timed("GET", "/contests/1/gaps")
    assert gaps["matching_count"] == len(codes) and len(gaps["possible_copying_errors"]) == 1
