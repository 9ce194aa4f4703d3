#!/usr/bin/env python3
"""Checks that a release is listed truly, and closes, whatever size it was and whatever it is now.

It releases a remix of each of several ancestries, and corrects that to descend from each of them.
The server then has too little memory to compare the larger ones.
"""
import itertools

from harness import MAX_COMPARED_NAMES, Client, Server, long_names, timed

# For each ancestry, its number of files and their authors.
ANCESTRIES = {
    "one file": (1, lambda n: ["Ann Lee"]),
    "many files": (9_999, lambda n: [f"Ann {n}", f"Bo {n}"]),
    "slow names, within the limit": (312, lambda n: long_names(n, "한")),
    "many short names": (5_000, lambda n: [f"{n} {i}" for i in range(64)]),
    "many long names": (2_600, long_names),
}


def is_compared(ancestry):
    length, authors_of = ANCESTRIES[ancestry]
    return length * max(len(authors_of(0)), 2) + 2 <= MAX_COMPARED_NAMES


def release_every_pair(sam):
    """Returns the standing that each release should be listed with."""
    sam.define(requires_source=False)
    newest = {
        name: sam.admit(f"member{i}").add_chain(range(length), authors_of)[-1:]
        for i, (name, (length, authors_of)) in enumerate(ANCESTRIES.items())
    }

    standings = {}
    for then, now in itertools.product(ANCESTRIES, repeat=2):
        remix = sam.add_file(["Sam"], newest[then])
        release = sam.release(files=[remix])["id"]
        if now != then:
            sam.correct(remix, 1, ["Sam"], newest[now])
        standing = "current" if now == then else "outdated"
        standings[release] = standing if is_compared(then) and is_compared(now) else "unknown"
    return standings


def check(sam, standings):
    def with_standing(*wanted):
        return [release for release, standing in standings.items() if standing in wanted]

    entries = timed("list them", sam.entries)
    assert [(entry["id"], entry["standing"]) for entry in entries] == list(standings.items())
    assert sam.listed("standing=current") == with_standing("current")
    assert sam.listed("standing=outdated") == with_standing("outdated", "unknown")
    assert sam.listed("standing=withheld") == with_standing("unknown")
    assert sam.listed("standing=closed") == []

    replies = timed("close them", lambda: [sam.close(release) for release in standings])
    assert replies == sam.entries() == sam.entries("standing=closed")


with Server():
    standings = timed("release every pair", lambda: release_every_pair(Client()))
with Server(STET_MEMORY="256M"):
    check(Client(), standings)
