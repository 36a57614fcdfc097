#!/usr/bin/env python3
"""Traces the largest contest that the limits allow, with a part for every station."""
from contests import LargestContest
from service import running, timed

with running():
    contest = LargestContest()
    codes, candidates = contest.codes, contest.candidates
    total = contest.announce_hard_total()
    contest.verify_and_announce_every_station()

    traced = timed("GET", f"/announcements/{total}/trace")
    assert len(traced["parts"]) == traced["suggestions"][0]["part_count"] == len(codes)
    assert traced["suggestions"][0]["parts"] == list(range(total + 1, total + 21))
    assert [each["announcement_id"] for each in timed("GET", f"{contest.path}/origins")["origins"]] == [total]

    # Every station is announced again, with the largest figures that can be recorded.
    largest = 100_000_000_000
    contest.announce_every_station("s" * 200, [largest] * len(candidates))
    lost = largest * len(codes) * len(candidates) - sum(contest.hard_total)
    assert timed("GET", f"/announcements/{total}/trace")["votes_in_question"] == lost
    origins = timed("GET", f"{contest.path}/origins")["origins"]
    assert len(origins) == 1 + len(codes) and origins[0]["votes_in_question"] == lost
