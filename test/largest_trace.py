#!/usr/bin/env python3
"""Traces the largest contest that the limits allow, with a part for every station."""
from service import add_person, run_sql, running, timed, verify_and_announce_every_station

codes = [f"{number:032}" for number in range(100_000)]
candidates = [f"Candidate {number}" for number in range(40)]
on_each_sheet = [100 + row for row in range(len(candidates))]

with running():
    for role in "observer", "clerk", "clerk":
        add_person(role)
    register = [{"code": code, "name": "n" * 200, "registered_voters": 1_000_000} for code in codes]
    timed("POST", "/contests", {"name": "President", "candidates": candidates, "stations": register})

    # Each row is swapped with its neighbour in one part. That gives the search 400 pairs to try.
    announced = {name: on_each_sheet[row] * len(codes) + (-1) ** row for row, name in enumerate(candidates)}
    timed("POST", "/contests/1/announcements", {"source": "EC", "stations": codes, "votes": announced})
    verify_and_announce_every_station(1, on_each_sheet)

    traced = timed("GET", "/announcements/1/trace")
    assert len(traced["parts"]) == traced["suggestions"][0]["part_count"] == len(codes)
    assert traced["suggestions"][0]["parts"] == list(range(2, 22))
    assert [each["announcement_id"] for each in timed("GET", "/contests/1/origins")["origins"]] == [1]

    # Every station is announced again, with the largest figures that can be recorded.
    largest = 100_000_000_000
    run_sql(f"""
        insert into announcement (contest_id, analyst_id, source, stations, votes)
          select 1, 1, repeat('s', 200), array[code], array{[largest] * len(candidates)} from station""")
    lost = largest * len(codes) * len(candidates) - sum(announced.values())
    assert timed("GET", "/announcements/1/trace")["votes_in_question"] == lost
    origins = timed("GET", "/contests/1/origins")["origins"]
    assert len(origins) == 1 + len(codes) and origins[0]["votes_in_question"] == lost
