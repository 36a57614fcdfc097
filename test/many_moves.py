#!/usr/bin/env python3
"""Moves a full page of sheets on two copies of the server at once, and lists them with their moves."""
from concurrent.futures import ThreadPoolExecutor

from contests import Contest
from service import PORT, add_person, run_sql, running, timed

codes = [f"{number:032}" for number in range(1_000)]
REASON = "\N{BALLOT BOX WITH BALLOT}" * 200


def swap_with_neighbour(at):
    """Each pair of moves needs the same two quotas, in opposite directions."""
    analysts[at % 2].ok("POST", f"/sheets/{sheets[at]}/move", {"station": codes[at ^ 1], "reason": REASON})


with running(), running(PORT + 1), ThreadPoolExecutor(8) as pool:
    contest = Contest("Ho West", codes, voters=750)
    analysts = [add_person("analyst"), add_person("analyst", PORT + 1)]
    observer, clerk = add_person("observer"), add_person("clerk")
    sheets = [observer.ok(*contest.upload(code))["id"] for code in codes]
    list(pool.map(swap_with_neighbour, range(len(codes))))
    assert run_sql("select count(*) from quota where copies = 1") == f"{len(codes)}\n"

    moves = [{"from": code, "to": codes[at ^ 1], "analyst_id": analysts[at % 2].id} for at, code in enumerate(codes)]
    listed = timed("GET", f"{contest.path}/sheets?limit=1000")["items"]
    assert [sheet["station"] for sheet in listed] == [move["to"] for move in moves]
    assert [sheet["moves"] for sheet in listed] == [[{**move, "reason": REASON}] for move in moves]
    queue = timed("GET", f"{contest.path}/queue?limit=1000", client=clerk)["items"]
    assert [sheet["moves"] for sheet in queue] == [[move] for move in moves]
