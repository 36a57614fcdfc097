#!/usr/bin/env python3
"""Counts a constituency on two copies of the server, while its clerks race for each sheet."""
import random
from concurrent.futures import ThreadPoolExecutor

from contests import Contest
from service import PORT, add_person, running

CANDIDATES = ["Ama", "Kofi", "Yaw"]
draw = random.Random(1)
posted = {
    f"D{number:04}": {"Ama": draw.randrange(400), "Kofi": draw.randrange(300), "Yaw": draw.randrange(20)}
    for number in range(200)
}
received = list(posted)[:-3]


def subtotal(codes):
    return [sum(posted[code][name] for code in codes) for name in CANDIDATES]


def submit(code):
    return observer.ok(*contest.upload(code))["id"]


def enter(job):
    code, sheet, clerk = job
    votes = dict(posted[code])
    if clerk is careless_clerk:
        votes["Kofi"] += 1
    status, reply = clerk.call("POST", f"/sheets/{sheet}/entries", {"station": code, "votes": votes, "rejected": 2})
    assert status == 201 or reply.get("code") == "sheet_closed", (status, reply)
    return status == 201 and reply["sheet_status"] == "agreed"


with running(), running(PORT + 1), ThreadPoolExecutor(24) as pool:
    contest = Contest("Ho West", list(posted), CANDIDATES, voters=750)
    observer, analyst = add_person("observer"), add_person("analyst", PORT + 1)
    clerks = [add_person("clerk", PORT + number % 2) for number in range(4)]
    careless_clerk = clerks[0]

    sheets = list(pool.map(submit, received))
    jobs = [(code, sheet, clerk) for code, sheet in zip(received, sheets) for clerk in clerks]
    assert sum(pool.map(enter, jobs)) == len(received)
    assert all(clerk.ok("GET", f"{contest.path}/queue")["items"] == [] for clerk in clerks)

    totals = contest.by_name(subtotal(received))
    assert analyst.ok("GET", f"{contest.path}/report") == {
        "verified_votes": totals,
        "verified_stations": 197,
        "unverified_stations": 3,
        "unverified_voters": 2250,
        "ballots_at_stake": 2250,
        "lead": {"leader": "Ama", "margin": totals["Ama"] - totals["Kofi"], "is_safe": True},
    }

    added = analyst.ok(*contest.announcement("Collation centre", received, subtotal(received[1:])))["id"]
    likeliest = analyst.ok("GET", f"/announcements/{added}/comparison")["suggestions"][0]
    assert (likeliest["kind"], likeliest["stations"]) == ("omitted_station", ["D0000"])
