#!/usr/bin/env python3
"""Checks that the most releases a member may make don't stop corrections or changes of terms."""
from harness import run, timed

CHOSEN, RELEASES = 256, 10_000


def check(sam):
    """Each small request releases a bundle of the most files, on a server with little memory."""
    ann = sam.admit("ann")
    sam.define(requires_source=False)
    logo = ann.add_file(["Cy Okoro"])
    files = [ann.add_file(["Ann Lee"], [logo]) for _ in range(CHOSEN)]
    kit = ann.bundle(files)
    made = timed("make the most releases", lambda: [ann.release(bundle=kit)["id"] for _ in range(RELEASES)])
    assert "too many releases" in ann.release(409, bundle=kit)["message"]
    made.append(sam.release(bundle=kit)["id"])

    assert timed("name them all", lambda: ann.correct(logo, 1, ["Di Novak"]))["affected_releases"] == made
    assert sam.call("GET", f"/files/{logo}/corrections")["items"][0]["affected_releases"] == made
    sam.define(requires_source=True)
    assert timed("list them all", lambda: sam.listed("standing=outdated")) == made

    ann.call("POST", f"/releases/{made[0]}/close", {"reason": "x" * 1_000})
    assert ann.correct(logo, 2, ["Cy Okoro"])["affected_releases"] == made[1:]


run(check, STET_MEMORY="256M")
