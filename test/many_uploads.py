#!/usr/bin/env python3
"""Submits the largest pictures from many stations at once, as observers do when the polls close."""
import os
from concurrent.futures import ThreadPoolExecutor

from contests import Contest
from service import add_person, running

codes = [f"D{number:04}" for number in range(12)]
scan = os.urandom((20 << 20) - 10)


def submit(code):
    return observers[code].ok(*contest.upload(code, scan))["id"]


with running(), ThreadPoolExecutor(len(codes)) as pool:
    contest = Contest("Ho West", codes, voters=750)
    observers = {code: add_person("observer") for code in codes}

    # A picture that's stored and then rolled back uses up an id.
    ids = sorted(pool.map(submit, codes))
    assert ids == list(range(1, len(codes) + 1)), ids
