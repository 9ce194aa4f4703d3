#!/usr/bin/env python3
"""Runs the built server at its limits, and reads its downloads with Python's own tar reader."""
import hashlib
import os
import tarfile

from harness import Client, Server, timed

FILES, AUTHORS, SOURCES, LICENSES, BUNDLES, CHOSEN = 10_000, 64, 64, 100, 1_000, 256
CONTENT_BYTES = 50 << 20
THANKS = [f"{number:02}" + "é" * 99 for number in range(64)]


def download(client, path):
    """Returns the notice, and the hash of each other file by its path."""
    reply, notice, hashes = client.open("GET", path), None, {}
    with tarfile.open(fileobj=reply, mode="r|", encoding="utf-8") as archive:
        for entry in archive:
            content = archive.extractfile(entry).read()
            if entry.name == "NOTICE.txt":
                notice = content.decode()
            else:
                hashes[entry.name] = hashlib.sha256(content).hexdigest()
    reply.read()
    return notice, hashes


def define_licenses(client, **terms):
    names = [f"L{i}" for i in range(LICENSES)]
    for name in names:
        body = {"title": name, "requires_credit": True, "requires_source": False, **terms}
        client.call("PUT", f"/licenses/{name}", body)
    return names


def author(number):
    return f"Author {number} ".ljust(200, "x")


def attribution(number, earlier):
    """Each file shares all but one author with the one before, and is a remix of the last 64."""
    return {
        "authors": [author(number + i) for i in range(AUTHORS)],
        "license": f"L{number % LICENSES}",
        "sources": earlier[-SOURCES:],
        "editable": True,
    }


def add_files(client):
    ids = []
    for number in range(FILES):
        body = {"name": "é" * 50, **attribution(number, ids)}
        ids.append(client.call("POST", "/files", body, 201)["id"])
    return ids


def fill(client):
    define_licenses(client, remix_under=define_licenses(client))
    ids = timed("add the files", lambda: add_files(client))
    bundles = timed("add the bundles", lambda: [client.bundle(ids[-CHOSEN:], thanks=THANKS) for _ in range(BUNDLES)])
    hashes = {}
    for file in ids[-CHOSEN:]:
        content = os.urandom(CONTENT_BYTES if file == ids[-1] else (len(hashes) + 1) * 4096 + len(hashes) % 3)
        client.call("PUT", f"/files/{file}/content", content)
        hashes[f"files/{file}/{'é' * 50}"] = hashlib.sha256(content).hexdigest()
    return ids, bundles, hashes


def check(client, ids, bundles, hashes):
    listed = timed("list the bundles", lambda: client.items("/bundles?limit=200"))
    assert [(item["id"], item["thanks"]) for item in listed] == [(id, THANKS) for id in bundles]

    bundle = f"/bundles/{bundles[0]}"
    report = timed("report", lambda: client.call("GET", f"{bundle}/report"))
    assert report["status"] == "ready" and len(report["works"]) == FILES

    notice, received = timed("download", lambda: download(client, f"{bundle}/download"))
    assert received == hashes
    credited = [line[:200] for line in notice.splitlines() if line.startswith("Author ")]
    assert credited == [author(number) for number in range(FILES + AUTHORS - 1)]
    assert notice.split("\n\n")[1].splitlines() == ["THANKS", *THANKS]

    def correct(file, body, status):
        return client.call("POST", f"/files/{file}/corrections", {"revision": 1, "reason": "Oops.", **body}, status)

    refused = timed("refuse a loop", lambda: correct(ids[0], attribution(0, ids), 409))
    assert refused["error"] == "own_ancestor"
    oldest = timed("correct the oldest", lambda: correct(ids[0], attribution(1, []), 201))
    assert oldest["affected_bundles"] == bundles
    timed("correct the newest", lambda: correct(ids[-1], attribution(0, ids[:-1]), 201))

    # Now nearly every file breaks nearly every license.
    define_licenses(client, remix_under=[], requires_source=True)
    refused = timed("withhold", lambda: client.call("GET", f"{bundle}/download", status=409))
    assert refused["problem_count"] > 900_000 and refused["problems"]


def check_exports(steward):
    """Each file but the first is an export of the one before, and has to come with its original."""
    member = steward.admit("ann")
    define_licenses(steward, remix_under=None, requires_source=True)
    said, ids = {"authors": ["Ann Lee"], "license": "L0", "sources": []}, []
    for _ in range(FILES):
        body = {"name": "box", **said, "editable": not ids, "original": ids[-1] if ids else None}
        ids.append(member.call("POST", "/files", body, 201)["id"])
    for file in ids[0], ids[-1]:
        member.call("PUT", f"/files/{file}/content", file.encode())

    path = f"/files/{ids[-1]}/download"
    _, received = timed("download the last export", lambda: download(member, path))
    assert list(received) == [f"files/{ids[-1]}/box", f"sources/{ids[0]}/box"]

    body = {"revision": 1, "reason": "It's a scan.", **said, "editable": False}
    member.call("POST", f"/files/{ids[0]}/corrections", body, 201)
    refused = timed("withhold the last export", lambda: member.call("GET", path, status=409))
    assert refused["problem_count"] == FILES


with Server():
    stored = fill(Client(keyed=False))
with timed("restart", Server) as server:
    check(Client(keyed=False), *stored)
    check_exports(Client(keyed=False))
    server.process.terminate()
    assert server.process.wait(30) == 0
