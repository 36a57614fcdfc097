#!/usr/bin/env python3
"""Adds a national contest to a database whose statistics say that every contest is tiny.

That's how Postgres sees it until autovacuum next runs. A plan that suits three stations can then
take time in the square of 41,000.
"""
import time

from contests import NATIONAL_SHEET, NationalContest, UniformContest
from service import add_person, admin, run_sql, running, timed

TABLES = ["contest", "station", "sheet", "entry", "announcement"]


def count_small_contest(number):
    """Goes by HTTP, so that the server's connections have settled on their plans afterward."""
    contest = UniformContest(f"Seat {number}", ["A", "B", "C"], NATIONAL_SHEET, voters=500)
    sheet = observer.ok(*contest.upload("A"))["id"]
    entry = {"station": "A", "votes": contest.by_name(contest.on_each_sheet), "rejected": contest.REJECTED}
    for clerk in clerks:
        clerk.ok("POST", f"/sheets/{sheet}/entries", entry)
    added = admin.ok(*contest.announcement("EC", contest.codes, contest.subtotal(contest.codes)))["id"]
    admin.ok("GET", f"/announcements/{added}/comparison")
    admin.ok("GET", f"{contest.path}/gaps")
    admin.ok("GET", f"/announcements/{added}/trace")
    admin.ok("GET", f"{contest.path}/origins")


with running():
    run_sql(";".join(f"alter table {table} set (autovacuum_enabled = false)" for table in TABLES))
    observer, clerks = add_person("observer"), [add_person("clerk"), add_person("clerk")]
    for number in range(400):
        count_small_contest(number)
        if number == 350:
            run_sql(f"analyze {', '.join(TABLES)}")

    began = time.monotonic()
    contest = NationalContest(voters=500)
    codes = contest.codes

    # Adding the contest shows how fast this machine is. A bad plan takes 25 times as long, or more.
    limit = max(5, 10 * (time.monotonic() - began))

    def get(path):
        return timed("GET", path, limit=limit)

    def announce(batch):
        return timed(*contest.announcement("EC", batch, contest.subtotal(batch)), limit=limit)["id"]

    batches = [announce(codes), announce(codes[::2]), announce(codes[-150:])]
    for added in batches:
        assert get(f"/announcements/{added}/comparison")["verdict"] == "incomplete"

    contest.verify_and_announce_every_station()
    for added in batches:
        assert get(f"/announcements/{added}/comparison")["verdict"] == "matches"
        assert get(f"/announcements/{added}/trace")["verdict"] == "adds_up"

    assert get(f"{contest.path}/report")["verified_votes"] == contest.by_name(contest.subtotal(codes))
    assert get(f"{contest.path}/unverified")["stations"] == []
    assert get(f"{contest.path}/gaps")["matching_count"] == len(codes) + len(batches)
    assert get(f"{contest.path}/origins")["origins"] == []
