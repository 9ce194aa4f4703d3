#!/usr/bin/env python3
"""Lists a release with the largest notice that an ancestry within the list's limit can have."""
from harness import MAX_COMPARED_NAMES, run, timed

LICENSES = [f"L{number}".ljust(64, "x") for number in range(100)]


def define_licenses(sam, **terms):
    for name in LICENSES:
        conditions = [f"{number}".ljust(1_000, "x") for number in range(16)]
        said = {"title": "x" * 200, "requires_credit": True, "requires_source": True, "conditions": conditions}
        sam.call("PUT", f"/licenses/{name}", {**said, **terms})


def attribution(number, earlier, authors=2):
    names = [f"{number:05}{i:03}" + "한" * 64 for i in range(authors)]
    return {"authors": names, "license": LICENSES[number % 100], "sources": earlier[-64:], "editable": True}


def check(sam):
    define_licenses(sam)
    define_licenses(sam, remix_under=LICENSES)
    members, ids = [sam.admit(name) for name in ("ann", "bo")], []
    for number in range(MAX_COMPARED_NAMES // 2):
        member = members[number % 2]
        body = {"name": "x" * 100, **attribution(number, ids)}
        ids.append(member.supply(member.call("POST", "/files", body, 201)["id"]))
    release = timed("release them", lambda: sam.release(files=ids[-1:]))["id"]
    assert len(sam.send("GET", f"/releases/{release}/notice")) > 13_500_000

    def expect_listed(standing):
        assert [entry["standing"] for entry in timed(f"list it as {standing}", sam.entries)] == [standing]

    def correct_oldest(revision, said):
        sam.call("POST", f"/files/{ids[0]}/corrections", {"revision": revision, "reason": "Oops.", **said}, 201)

    expect_listed("current")
    correct_oldest(1, attribution(99_900, []))
    expect_listed("outdated")
    define_licenses(sam, remix_under=[])
    expect_listed("withheld")
    correct_oldest(2, attribution(0, [], authors=3))
    expect_listed("unknown")


run(check)
