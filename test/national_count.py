#!/usr/bin/env python3
"""Traces a national count that's announced at every level, and then with running tallies too.

To measure README.md's limits, set TALLIES to how many there should be.
"""
import os

from contests import NATIONAL_CODES, NationalContest
from service import admin, running, timed

TALLIES = int(os.environ.get("TALLIES", 40))
constituencies = [NATIONAL_CODES[number::276] for number in range(276)]
regions = [sum(constituencies[number::16], []) for number in range(16)]


def announce(source, batch, moved=0):
    """Announces the true figures, but for `moved` votes from the first candidate to the second."""
    votes = contest.subtotal(batch)
    votes[0] -= moved
    votes[1] += moved
    return admin.ok(*contest.announcement(source, batch, votes))["id"]


def trace(announcement):
    return timed("GET", f"/announcements/{announcement}/trace", limit=10)


def origins():
    found = timed("GET", f"{contest.path}/origins", limit=10)["origins"]
    return [(each["source"], each["votes_in_question"]) for each in found]


with running():
    contest = NationalContest()
    contest.verify_and_announce_every_station()

    # One constituency moves 300 votes, which its region passes on. The nation moves 1,000 more.
    seats = [announce(f"Seat {at}", batch, 300 * (at == 0)) for at, batch in enumerate(constituencies)]
    regional = [announce(f"Region {at}", batch, 300 * (at == 0)) for at, batch in enumerate(regions)]
    national = announce("Nation", contest.codes, 1_300)

    found = trace(national)
    assert found["parts"] == regional and found["direct_stations"] == 0
    assert (found["rows"][1]["inherited"], found["rows"][1]["introduced"]) == (300, 1_000)
    assert trace(regional[0])["parts"] == seats[::16]
    assert len(trace(seats[0])["parts"]) == len(constituencies[0])
    assert origins() == [("Nation", 2_000), ("Seat 0", 600)]

    contest.add_running_tallies(TALLIES)
    assert national + TALLIES in trace(national)["parts"]
    assert trace(national + TALLIES)["verdict"] == "adds_up"
    assert trace(seats[0])["votes_in_question"] == 600
    assert origins() == [("Nation", 2_600), ("Seat 0", 600)]

    # The nation is now blamed for the constituency's 600 too, until the tallies are withdrawn.
    for tally in range(national + 1, national + TALLIES + 1):
        admin.ok("POST", f"/announcements/{tally}/withdraw", {"reason": "A running tally"})
    assert origins() == [("Nation", 2_000), ("Seat 0", 600)]
