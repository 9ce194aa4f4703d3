#!/usr/bin/env python3
"""Checks that every kind of small request goes through while the store digests large releases.

The store's work falls on whichever writes come next, so this draws their order and their number.
The releases have to go through too. A new route that saves belongs in `small_requests`.
"""
import itertools
import os
import random
import sys

sys.path.append(os.path.join(os.path.dirname(__file__), "..", "test"))
from harness import PASSWORD, Client, long_names, run

RELEASES = 40


def small_requests(sam, bo, name):
    """Returns some short errands, which between them use every route that saves."""
    def use_account():
        account = sam.admit(name)
        account.call("POST", "/password", {"old_password": PASSWORD, "new_password": PASSWORD})
        Client("/login", name).call("POST", "/logout", status=204)

    def use_bundle():
        kit = bo.bundle([bo.add_file(["Bo Chen"])])
        bo.send("GET", f"/bundles/{kit}/download")
        bo.call("DELETE", f"/bundles/{kit}", status=204)

    def use_release():
        file = bo.add_file(["Bo Chen"])
        release = bo.release(files=[file])["id"]
        assert bo.correct(file, 1, ["Cy Okoro"])["affected_releases"] == [release]
        assert bo.listed(f"owner={bo.id}&standing=outdated") == [release]
        bo.close(release)

    return [use_account, use_bundle, use_release, lambda: sam.define(requires_source=False)]


def check(sam):
    sam.define(requires_source=False)
    ann, bo = sam.admit("ann"), sam.admit("bo")
    newest = ann.supply(ann.add_chain(range(9_990), long_names)[-1])
    draw, numbers = random.Random(1), itertools.count()
    for _ in range(RELEASES):
        ann.release(files=[newest])
        for _ in range(draw.randrange(2, 8)):
            draw.choice(small_requests(sam, bo, f"member{next(numbers)}"))()


run(check)
