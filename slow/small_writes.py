#!/usr/bin/env python3
"""Checks that small writes go through after large releases, whose notices are about 134 MB each."""
import os
import sys

sys.path.append(os.path.join(os.path.dirname(__file__), "..", "test"))
from harness import Client, long_names, run


def check(sam):
    sam.define(requires_source=False)
    ann, bo, _ = [sam.admit(name) for name in ("ann", "bo", "cy")]
    newest = ann.supply(ann.add_chain(range(9_990), long_names)[-1])
    for turn in range(16):
        ann.release(files=[newest])
        for number in range(10):
            terms = {"title": f"BY {turn}.{number}", "requires_credit": True, "requires_source": False}
            sam.call("PUT", "/licenses/BY", terms)
        for _ in range(5):
            bo.describe(["Bo Chen"])
        Client("/login", "cy")


run(check)
