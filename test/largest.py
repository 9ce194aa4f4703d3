#!/usr/bin/env python3
"""Runs the built server at its limits, and reads its downloads with Python's own tar reader."""
import hashlib
import http.client
import json
import os
import subprocess
import tarfile
import time

FILES, AUTHORS, SOURCES, LICENSES, BUNDLES, CHOSEN = 10_000, 64, 64, 100, 1_000, 256
CONTENT_BYTES = 50 << 20
THANKS = [f"{number:02}" + "é" * 99 for number in range(64)]


def start():
    settings = dict(os.environ, STEWARD_NAME="sam", STEWARD_PASSWORD="a long password")
    server = subprocess.Popen(
        [os.environ["PROGRAM"]], env=settings, stdout=subprocess.PIPE, stderr=open("log", "a")
    )
    assert server.stdout.readline(), "the server didn't start"
    return server


class Client:
    def __init__(self, route="/login", name="sam"):
        self.connection = http.client.HTTPConnection("127.0.0.1", int(os.environ["PORT"]), timeout=120)
        self.token = None
        account = self.call("POST", route, {"name": name, "password": "a long password"})
        self.id, self.token = account["id"], account["token"]

    def send(self, method, path, body=None, status=200):
        headers = {"authorization": f"Bearer {self.token}"} if self.token else {}
        if isinstance(body, dict):
            body, headers["content-type"] = json.dumps(body).encode(), "application/json"
        self.connection.request(method, path, body, headers)
        reply = self.connection.getresponse()
        assert reply.status == status, (method, path, reply.status, reply.read(500))
        return reply

    def call(self, method, path, body=None, status=200):
        return json.load(self.send(method, path, body, status))

    def download(self, path):
        """Returns the notice, and the hash of each other file by its path."""
        reply, notice, hashes = self.send("GET", path), None, {}
        with tarfile.open(fileobj=reply, mode="r|", encoding="utf-8") as archive:
            for entry in archive:
                content = archive.extractfile(entry).read()
                if entry.name == "NOTICE.txt":
                    notice = content.decode()
                else:
                    hashes[entry.name] = hashlib.sha256(content).hexdigest()
        reply.read()
        return notice, hashes


def timed(label, action):
    began = time.monotonic()
    result = action()
    print(f"{label}: {time.monotonic() - began:.1f} s", flush=True)
    return result


def define_licenses(client, **terms):
    names = [f"L{i}" for i in range(LICENSES)]
    for name in names:
        body = {"title": name, "requires_credit": True, "requires_source": False, **terms}
        client.call("PUT", f"/licenses/{name}", body)
    return names


def author(number):
    return f"Author {number} ".ljust(200, "x")


def attribution(number, earlier):
    """Each file shares all but one author with the one before, and is a remix of the last 64."""
    return {
        "authors": [author(number + i) for i in range(AUTHORS)],
        "license": f"L{number % LICENSES}",
        "sources": earlier[-SOURCES:],
        "editable": True,
    }


def add_files(client):
    ids = []
    for number in range(FILES):
        body = {"name": "é" * 50, **attribution(number, ids)}
        ids.append(client.call("POST", "/files", body, 201)["id"])
    return ids


def add_bundles(client, files):
    body = {"name": "Kit", "files": files, "thanks": THANKS}
    return [client.call("POST", "/bundles", body, 201)["id"] for _ in range(BUNDLES)]


def list_bundles(client):
    """A page of large bundles ends before its limit, so this follows `next`."""
    found, cursor = [], ""
    while cursor is not None:
        page = client.call("GET", f"/bundles?limit=200&from={cursor}")
        found += page["items"]
        cursor = page["next"]
    return found


def fill(client):
    define_licenses(client, remix_under=define_licenses(client))
    ids = timed("add the files", lambda: add_files(client))
    bundles = timed("add the bundles", lambda: add_bundles(client, ids[-CHOSEN:]))
    hashes = {}
    for file in ids[-CHOSEN:]:
        content = os.urandom(CONTENT_BYTES if file == ids[-1] else (len(hashes) + 1) * 4096 + len(hashes) % 3)
        client.call("PUT", f"/files/{file}/content", content)
        hashes[f"files/{file}/{'é' * 50}"] = hashlib.sha256(content).hexdigest()
    return ids, bundles, hashes


def check(client, ids, bundles, hashes):
    listed = timed("list the bundles", lambda: list_bundles(client))
    assert [(item["id"], item["thanks"]) for item in listed] == [(id, THANKS) for id in bundles]

    bundle = f"/bundles/{bundles[0]}"
    report = timed("report", lambda: client.call("GET", f"{bundle}/report"))
    assert report["status"] == "ready" and len(report["works"]) == FILES

    notice, received = timed("download", lambda: client.download(f"{bundle}/download"))
    assert received == hashes
    credited = [line[:200] for line in notice.splitlines() if line.startswith("Author ")]
    assert credited == [author(number) for number in range(FILES + AUTHORS - 1)]
    assert notice.split("\n\n")[1].splitlines() == ["THANKS", *THANKS]

    def correct(file, body, status):
        return client.call("POST", f"/files/{file}/corrections", {"revision": 1, "reason": "Oops.", **body}, status)

    refused = timed("refuse a loop", lambda: correct(ids[0], attribution(0, ids), 409))
    assert refused["error"] == "own_ancestor"
    oldest = timed("correct the oldest", lambda: correct(ids[0], attribution(1, []), 201))
    assert oldest["affected_bundles"] == bundles
    timed("correct the newest", lambda: correct(ids[-1], attribution(0, ids[:-1]), 201))

    # Now nearly every file breaks nearly every license.
    define_licenses(client, remix_under=[], requires_source=True)
    refused = timed("withhold", lambda: client.call("GET", f"{bundle}/download", status=409))
    assert refused["problem_count"] > 900_000 and refused["problems"]


def check_exports(steward):
    """Each file but the first is an export of the one before, and has to come with its original."""
    member = Client("/join", "ann")
    steward.send("PUT", f"/members/{member.id}/role", {"role": "member"}, 204).read()
    define_licenses(steward, remix_under=None, requires_source=True)
    said, ids = {"authors": ["Ann Lee"], "license": "L0", "sources": []}, []
    for _ in range(FILES):
        body = {"name": "box", **said, "editable": not ids, "original": ids[-1] if ids else None}
        ids.append(member.call("POST", "/files", body, 201)["id"])
    for file in ids[0], ids[-1]:
        member.call("PUT", f"/files/{file}/content", file.encode())

    path = f"/files/{ids[-1]}/download"
    _, received = timed("download the last export", lambda: member.download(path))
    assert list(received) == [f"files/{ids[-1]}/box", f"sources/{ids[0]}/box"]

    body = {"revision": 1, "reason": "It's a scan.", **said, "editable": False}
    member.call("POST", f"/files/{ids[0]}/corrections", body, 201)
    refused = timed("withhold the last export", lambda: member.call("GET", path, status=409))
    assert refused["problem_count"] == FILES


def main():
    server = start()
    try:
        stored = fill(Client())
        server.kill()
        server.wait()
        server = timed("restart", start)
        check(Client(), *stored)
        check_exports(Client())
        server.terminate()
        assert server.wait(30) == 0
    finally:
        server.kill()


main()
