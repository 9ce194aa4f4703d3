#!/usr/bin/env python3
"""Takes the largest release that one member's files allow through each route."""
from functools import partial

from harness import long_names, run, timed

FILES = 10_000
authors_of = partial(long_names, gap=" ")


def check(sam):
    """No two files share an author, and all are included, so the notice is over twice a row's limit."""
    sam.define(requires_source=True)
    ids = []
    for number in range(FILES):
        ids.append(sam.add_file(authors_of(number), ids[-64:]))

    archive = timed("download the files", lambda: sam.digest(f"/files/{ids[-1]}/download"))
    release = timed("release them", lambda: sam.release(files=ids[-1:]))["id"]
    path = f"/releases/{release}"
    assert timed("download the release", lambda: sam.digest(f"{path}/download")) == archive
    notice = sam.send("GET", f"/files/{ids[-1]}/notice")
    assert len(notice) > 128 << 20

    assert timed("correct the oldest", lambda: sam.correct(ids[0], 1, ["Di Novak"]))["affected_releases"] == [release]
    shown = timed("show what differs", lambda: sam.call("GET", path))
    assert shown["added"]["credits"] == [{"name": "Di Novak", "works": [ids[0]]}]
    assert [credit["name"] for credit in shown["removed"]["credits"]] == authors_of(0)
    assert timed("list it", lambda: sam.listed("standing=outdated")) == [release]
    sam.define(requires_source=False)

    # This leaves only the newest file, so nearly all of the release is removed.
    assert sam.correct(ids[-1], 1, authors_of(FILES - 1))["affected_releases"] == [release]
    assert [timed("close it", lambda: sam.close(release))] == sam.entries()
    closed = timed("show what it has lost", lambda: sam.call("GET", path))
    assert [work["id"] for work in closed["removed"]["works"]] == ids[:-1]
    assert timed("fetch its notice", lambda: sam.send("GET", f"{path}/notice")) == notice


run(check)
