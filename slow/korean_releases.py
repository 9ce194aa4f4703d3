#!/usr/bin/env python3
"""Lists and closes the largest releases whose authors' names are the slowest to compare."""
import os
import sys
import time

sys.path.append(os.path.join(os.path.dirname(__file__), "..", "test"))
from harness import long_names, run, timed


def check(sam):
    sam.define(requires_source=False)
    bo = sam.admit("bo")
    chain = bo.add_chain(range(9_999), lambda number: long_names(number, "한"))
    bo.supply(chain[-1])
    made = [timed("release them", lambda: bo.release(files=chain[-1:]))["id"] for _ in range(3)]
    assert bo.correct(chain[0], 1, ["A"])["affected_releases"] == made

    entries = timed("list them", bo.entries)
    assert [(entry["id"], entry["standing"]) for entry in entries] == [(release, "unknown") for release in made]
    for release in made:
        began = time.monotonic()
        assert bo.close(release)["standing"] == "closed"
        assert time.monotonic() - began < 10


run(check)
