#!/usr/bin/env python3
"""Runs the largest contest that the limits allow through each route whose work grows with it."""
import os
import signal
import time
from concurrent.futures import ThreadPoolExecutor

from contests import LargestContest
from service import add_person, run_sql, running, timed


def gaps_with_a_long_pause():
    """Freezes the server between two statements, as if the search for slips took 4 s longer."""
    is_between_statements = """
        select 1 from pg_stat_activity
        where datname = current_database() and state = 'idle in transaction' and query like '%announcement%'"""
    with ThreadPoolExecutor(1) as pool:
        reply = pool.submit(timed, "GET", f"{contest.path}/gaps")
        while not run_sql(is_between_statements):
            assert not reply.done(), reply.exception() or "it was never seen between statements"
        server.send_signal(signal.SIGSTOP)
        time.sleep(4)
        server.send_signal(signal.SIGCONT)
        return reply.result()


with running() as server:
    observer, clerk, second_clerk = add_person("observer"), add_person("clerk"), add_person("clerk")
    contest = LargestContest()
    codes = contest.codes
    assert len(timed("GET", f"{contest.path}/unverified")["stations"]) == len(codes)

    comparison = f"/announcements/{contest.announce_hard_total()}/comparison"
    assert timed("GET", comparison)["verdict"] == "incomplete"

    contest.verify_and_announce_every_station()
    picture = b"%PDF-" + os.urandom((20 << 20) - 5)
    sheet = timed("POST", f"{contest.path}/stations/{codes[-1]}/sheets", picture, observer)["id"]
    timed("POST", f"/sheets/{sheet}/move", {"station": codes[0], "reason": "r" * 200})
    assert timed("GET", f"/sheets/{sheet}/picture", client=clerk) == picture
    assert [each["id"] for each in timed("GET", f"{contest.path}/queue", client=clerk)["items"]] == [sheet]
    entry = {"station": codes[0], "votes": dict.fromkeys(contest.candidates, 1_000_000), "rejected": 1_000_000}
    assert timed("POST", f"/sheets/{sheet}/entries", entry, clerk)["sheet_status"] == "open"

    assert timed("GET", f"{contest.path}/report")["verified_votes"] == contest.by_name(contest.subtotal(codes))
    assert timed("GET", comparison)["suggestions"][0]["station_count"] == len(codes)
    gaps = timed("GET", f"{contest.path}/gaps")
    assert gaps["matching_count"] == len(codes) and len(gaps["possible_copying_errors"]) == 1
    assert gaps_with_a_long_pause() == gaps

    # Now every station is overfull, and the first also has the largest sheet that can be entered.
    run_sql("update station set registered_voters = 1")
    assert timed("POST", f"/sheets/{sheet}/entries", entry, second_clerk)["sheet_status"] == "agreed"
    at_stake = [41_000_000] + [sum(contest.on_each_sheet) + contest.REJECTED] * (len(codes) - 1)
    assert timed("GET", f"{contest.path}/report")["ballots_at_stake"] == sum(at_stake)
    for path, field in (f"{contest.path}/unverified", "stations"), (comparison, "unverified"):
        assert [station["ballots_at_stake"] for station in timed("GET", path)[field]] == at_stake
