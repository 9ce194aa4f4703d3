#!/usr/bin/env python3
"""Checks that a release which a correction has made huge is still listed and can be closed, and that
one of 10,000 ordinary files is still compared."""
from harness import long_names, run, timed


def check_huge(sam, length):
    sam.define(requires_source=False)
    ann, bo, cy = [sam.admit(name) for name in ("ann", "bo", "cy")]
    chain = ann.add_chain(range(min(length, 9_990)), long_names)
    chain = bo.add_chain(range(9_990, length), long_names, chain)
    bos, cys = bo.add_file(["Bo Chen"]), cy.add_file(["Cy Okoro"])
    first, grown, last = [member.release(files=[file])["id"] for member, file in [(cy, cys), (bo, bos), (cy, cys)]]
    assert bo.correct(bos, 1, ["Bo Chen"], chain[-1:])["affected_releases"] == [grown]

    for limit in 1, 50:
        entries = timed("list them", lambda: cy.entries(limit=limit))
        assert [(entry["id"], entry["standing"]) for entry in entries] == [
            (first, "current"),
            (grown, "unknown"),
            (last, "current"),
        ]
    assert cy.listed("standing=outdated") == cy.listed("standing=withheld") == [grown]
    assert cy.listed("standing=current") == [first, last]
    assert cy.listed("standing=closed") == []

    assert timed("close it", lambda: bo.close(grown))["standing"] == "closed"
    assert sam.close(grown, 409)["error"] == "closed"
    assert cy.listed("standing=closed") == [grown]


def check_ordinary(sam):
    sam.define(requires_source=False)
    ann = sam.admit("ann")
    chain = ann.add_chain(range(10_000), lambda n: [f"Ann {n}", f"Bo {n}"])
    release = ann.release(files=[ann.supply(chain[-1])])["id"]
    assert [entry["standing"] for entry in ann.entries()] == ["current"]
    ann.correct(chain[0], 1, ["A"])
    assert [entry["standing"] for entry in ann.entries()] == ["outdated"]

    assert [ann.close(release)] == ann.entries()
    shown = ann.call("GET", f"/releases/{release}")
    assert shown["added"]["credits"] == [{"name": "A", "works": chain[:1]}]
    assert [credit["name"] for credit in shown["removed"]["credits"]] == ["Ann 0", "Bo 0"]


run(lambda sam: check_huge(sam, 2_000), STET_MEMORY="256M")
run(lambda sam: check_huge(sam, 19_000))
run(check_ordinary, STET_MEMORY="256M")
