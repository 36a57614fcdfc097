#!/usr/bin/env python3
"""Traces a national count that's announced at every level, and then with running tallies too.

To measure README.md's limits, set TALLIES to how many there should be.
"""
import os

from service import add_person, admin, run_sql, running, timed, verify_and_announce_every_station

TALLIES = int(os.environ.get("TALLIES", 40))
candidates = [f"Candidate {number}" for number in range(13)]
on_each_sheet = [10 + row for row in range(len(candidates))]
codes = [f"P{number:06}" for number in range(41_000)]
constituencies = [codes[number::276] for number in range(276)]
regions = [sum(constituencies[number::16], []) for number in range(16)]


def announce(source, batch, moved=0):
    """Announces the true figures, but for `moved` votes from the first candidate to the second."""
    votes = [each * len(batch) for each in on_each_sheet]
    votes[0] -= moved
    votes[1] += moved
    body = {"source": source, "stations": batch, "votes": dict(zip(candidates, votes))}
    return admin.ok("POST", "/contests/1/announcements", body)["id"]


def trace(announcement):
    return timed("GET", f"/announcements/{announcement}/trace", limit=10)


def origins():
    found = timed("GET", "/contests/1/origins", limit=10)["origins"]
    return [(each["source"], each["votes_in_question"]) for each in found]


with running():
    for role in "observer", "clerk", "clerk":
        add_person(role)
    register = [{"code": code, "name": code, "registered_voters": 700} for code in codes]
    admin.ok("POST", "/contests", {"name": "President", "candidates": candidates, "stations": register})
    verify_and_announce_every_station(1, on_each_sheet)

    # One constituency moves 300 votes, which its region passes on. The nation moves 1,000 more.
    seats = [announce(f"Seat {at}", batch, 300 * (at == 0)) for at, batch in enumerate(constituencies)]
    regional = [announce(f"Region {at}", batch, 300 * (at == 0)) for at, batch in enumerate(regions)]
    national = announce("Nation", codes, 1_300)

    found = trace(national)
    assert found["parts"] == regional and found["direct_stations"] == 0
    assert (found["rows"][1]["inherited"], found["rows"][1]["introduced"]) == (300, 1_000)
    assert trace(regional[0])["parts"] == seats[::16]
    assert len(trace(seats[0])["parts"]) == len(constituencies[0])
    assert origins() == [("Nation", 2_000), ("Seat 0", 600)]

    # Each tally has more stations than the last, and they come in from all over the country.
    run_sql(f"""
        insert into announcement (contest_id, analyst_id, source, stations, votes)
          select 1, 1, 'Tally', arrived[:size], array(select each * size from unnest(array{on_each_sheet}) each)
          from (select array_agg(code order by md5(code)) arrived from station) as stations,
            (select {len(codes)} * n / {TALLIES + 1} size from generate_series(1, {TALLIES}) n) as sizes""")
    assert national + TALLIES in trace(national)["parts"]
    assert trace(national + TALLIES)["verdict"] == "adds_up"
    assert trace(seats[0])["votes_in_question"] == 600
    assert origins() == [("Nation", 2_600), ("Seat 0", 600)]

    # The nation is now blamed for the constituency's 600 too, until the tallies are withdrawn.
    for tally in range(national + 1, national + TALLIES + 1):
        admin.ok("POST", f"/announcements/{tally}/withdraw", {"reason": "A running tally"})
    assert origins() == [("Nation", 2_000), ("Seat 0", 600)]
