#!/usr/bin/env python3
"""Runs the largest contest that the limits allow through each route whose work grows with it."""
import os
import signal
import time
from concurrent.futures import ThreadPoolExecutor

from service import add_person, run_sql, running, timed, verify_and_announce_every_station

codes = [f"{number:032}" for number in range(100_000)]
candidates = [f"Candidate {number}" for number in range(40)]
on_each_sheet = [100 + row for row in range(len(candidates))]
totals = {name: votes * len(codes) for name, votes in zip(candidates, on_each_sheet)}


def gaps_with_a_long_pause():
    """Freezes the server between two statements, as if the search for slips took 4 s longer."""
    is_between_statements = """
        select 1 from pg_stat_activity
        where datname = current_database() and state = 'idle in transaction' and query like '%announcement%'"""
    with ThreadPoolExecutor(1) as pool:
        reply = pool.submit(timed, "GET", "/contests/1/gaps")
        while not run_sql(is_between_statements):
            assert not reply.done(), reply.exception() or "it was never seen between statements"
        server.send_signal(signal.SIGSTOP)
        time.sleep(4)
        server.send_signal(signal.SIGCONT)
        return reply.result()


with running() as server:
    observer, clerk, second_clerk = add_person("observer"), add_person("clerk"), add_person("clerk")
    register = [{"code": code, "name": "n" * 200, "registered_voters": 1_000_000} for code in codes]
    timed("POST", "/contests", {"name": "President", "candidates": candidates, "stations": register})
    assert len(timed("GET", "/contests/1/unverified")["stations"]) == len(codes)

    # Each row is swapped with its neighbour on one sheet. That gives the search 400 pairs to try.
    announced = {name: totals[name] + (-1) ** row for row, name in enumerate(candidates)}
    timed("POST", "/contests/1/announcements", {"source": "EC", "stations": codes, "votes": announced})
    assert timed("GET", "/announcements/1/comparison")["verdict"] == "incomplete"

    verify_and_announce_every_station(1, on_each_sheet)
    picture = b"%PDF-" + os.urandom((20 << 20) - 5)
    sheet = timed("POST", f"/contests/1/stations/{codes[-1]}/sheets", picture, observer)["id"]
    timed("POST", f"/sheets/{sheet}/move", {"station": codes[0], "reason": "r" * 200})
    assert timed("GET", f"/sheets/{sheet}/picture", client=clerk) == picture
    assert [each["id"] for each in timed("GET", "/contests/1/queue", client=clerk)["items"]] == [sheet]
    entry = {"station": codes[0], "votes": dict.fromkeys(candidates, 1_000_000), "rejected": 1_000_000}
    assert timed("POST", f"/sheets/{sheet}/entries", entry, clerk)["sheet_status"] == "open"

    assert timed("GET", "/contests/1/report")["verified_votes"] == totals
    assert timed("GET", "/announcements/1/comparison")["suggestions"][0]["station_count"] == len(codes)
    gaps = timed("GET", "/contests/1/gaps")
    assert gaps["matching_count"] == len(codes) and len(gaps["possible_copying_errors"]) == 1
    assert gaps_with_a_long_pause() == gaps

    # Now every station is overfull, and the first also has the largest sheet that can be entered.
    run_sql("update station set registered_voters = 1")
    assert timed("POST", f"/sheets/{sheet}/entries", entry, second_clerk)["sheet_status"] == "agreed"
    at_stake = [41_000_000] + [sum(on_each_sheet) + 2] * (len(codes) - 1)
    assert timed("GET", "/contests/1/report")["ballots_at_stake"] == sum(at_stake)
    for path, field in ("/contests/1/unverified", "stations"), ("/announcements/1/comparison", "unverified"):
        assert [station["ballots_at_stake"] for station in timed("GET", path)[field]] == at_stake
