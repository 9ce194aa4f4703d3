#!/usr/bin/env python3
"""Checks that a member's small requests can't use up the memory that everyone's writes need.

It makes each kind of write as often as its quota allows, under an idempotency key, so that the
reply is stored too. A new route that saves belongs in `use_every_quota`. Releases are in
most_releases.py.
"""
from harness import run

FILES, BUNDLES, CORRECTIONS = 10_000, 1_000, 10_000


def use_every_quota(member):
    """Each bundle draws on every file, so a write that saves what follows from it saves a lot."""
    logo, newest = member.add_file(["A"]), member.add_file(["A"])
    for _ in range(FILES - 2):
        newest = member.add_file(["A"], [newest])

    for _ in range(BUNDLES):
        member.call("DELETE", f"/bundles/{member.bundle([logo, newest])}", status=204)
        member.bundle([logo, newest])

    for revision in range(1, CORRECTIONS + 1):
        saved = member.correct(logo, revision, [f"A{revision}"])
        assert len(saved["affected_bundles"]) == BUNDLES


def check(sam):
    sam.define(requires_source=False)
    use_every_quota(sam.admit("ann"))
    sam.admit("bo").add_file(["A"])


run(check, STET_MEMORY="256M")
