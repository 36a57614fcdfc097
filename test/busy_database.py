#!/usr/bin/env python3
"""Adds a national contest to a database whose statistics say that every contest is tiny.

That's how Postgres sees it until autovacuum next runs. A plan that suits three stations can then
take time in the square of 41,000.
"""
import time

from service import add_person, admin, run_sql, running, timed, verify_and_announce_every_station

TABLES = ["contest", "station", "sheet", "entry", "announcement"]
candidates = [f"Candidate {number}" for number in range(13)]
on_each_sheet = [10 + row for row in range(len(candidates))]


def subtotal(codes):
    return {name: votes * len(codes) for name, votes in zip(candidates, on_each_sheet)}


def add_contest(name, codes):
    register = [{"code": code, "name": code, "registered_voters": 500} for code in codes]
    return admin.ok("POST", "/contests", {"name": name, "candidates": candidates, "stations": register})["id"]


def announcement(codes):
    return {"source": "EC", "stations": codes, "votes": subtotal(codes)}


def count_small_contest(number):
    """Goes by HTTP, so that the server's connections have settled on their plans afterward."""
    codes = ["A", "B", "C"]
    contest = add_contest(f"Seat {number}", codes)
    sheet = observer.ok("POST", f"/contests/{contest}/stations/A/sheets", b"%PDF-A")["id"]
    for clerk in clerks:
        clerk.ok("POST", f"/sheets/{sheet}/entries", {"station": "A", "votes": subtotal(["A"]), "rejected": 2})
    added = admin.ok("POST", f"/contests/{contest}/announcements", announcement(codes))["id"]
    admin.ok("GET", f"/announcements/{added}/comparison")
    admin.ok("GET", f"/contests/{contest}/gaps")
    admin.ok("GET", f"/announcements/{added}/trace")
    admin.ok("GET", f"/contests/{contest}/origins")


with running():
    run_sql(";".join(f"alter table {table} set (autovacuum_enabled = false)" for table in TABLES))
    observer, clerks = add_person("observer"), [add_person("clerk"), add_person("clerk")]
    for number in range(400):
        count_small_contest(number)
        if number == 350:
            run_sql(f"analyze {', '.join(TABLES)}")

    codes = [f"P{number:06}" for number in range(41_000)]
    began = time.monotonic()
    contest = add_contest("President", codes)

    # Adding the contest shows how fast this machine is. A bad plan takes 25 times as long, or more.
    limit = max(5, 10 * (time.monotonic() - began))

    def get(path):
        return timed("GET", path, limit=limit)

    def announce(batch):
        return timed("POST", f"/contests/{contest}/announcements", announcement(batch), limit=limit)["id"]

    batches = [announce(codes), announce(codes[::2]), announce(codes[-150:])]
    for added in batches:
        assert get(f"/announcements/{added}/comparison")["verdict"] == "incomplete"

    verify_and_announce_every_station(contest, on_each_sheet)
    for added in batches:
        assert get(f"/announcements/{added}/comparison")["verdict"] == "matches"
        assert get(f"/announcements/{added}/trace")["verdict"] == "adds_up"

    assert get(f"/contests/{contest}/report")["verified_votes"] == subtotal(codes)
    assert get(f"/contests/{contest}/unverified")["stations"] == []
    assert get(f"/contests/{contest}/gaps")["matching_count"] == len(codes) + len(batches)
    assert get(f"/contests/{contest}/origins")["origins"] == []
