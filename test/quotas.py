#!/usr/bin/env python3
"""Checks that a member's small requests can't use up the memory that everyone's writes need.

It makes each kind of write as often as its quota allows, under an idempotency key, so that the
reply is stored too. A new route that saves belongs in `use_every_quota`. Releases are in
most_releases.py.
"""
import http.client
import json
import os
import subprocess
import uuid

FILES, BUNDLES, CORRECTIONS = 10_000, 1_000, 10_000
PASSWORD = "a long password"


class Client:
    def __init__(self, route, name):
        self.connection = http.client.HTTPConnection("127.0.0.1", int(os.environ["PORT"]), timeout=120)
        self.headers = {"content-type": "application/json"}
        account = self.call("POST", route, {"name": name, "password": PASSWORD})
        self.id = account["id"]
        self.headers["authorization"] = f"Bearer {account['token']}"

    def call(self, method, path, body=None):
        headers = {**self.headers, "idempotency-key": str(uuid.uuid4())}
        self.connection.request(method, path, body and json.dumps(body), headers)
        reply = self.connection.getresponse()
        content = reply.read()
        assert reply.status < 300, (method, path, reply.status, content[:500])
        return json.loads(content) if content else None


def admit(steward, name):
    client = Client("/join", name)
    steward.call("PUT", f"/members/{client.id}/role", {"role": "member"})
    return client


def attribution(author, sources=()):
    return {"authors": [author], "license": "BY", "sources": sources, "editable": True}


def add_file(client, sources=()):
    file = client.call("POST", "/files", {"name": "a", **attribution("A", sources)})["id"]
    client.call("PUT", f"/files/{file}/content", "cube();")
    return file


def use_every_quota(member):
    """Each bundle draws on every file, so a write that saves what follows from it saves a lot."""
    logo, newest = add_file(member), add_file(member)
    for _ in range(FILES - 2):
        newest = add_file(member, [newest])

    def add_bundle():
        return member.call("POST", "/bundles", {"name": "Kit", "files": [logo, newest]})["id"]

    for _ in range(BUNDLES):
        member.call("DELETE", f"/bundles/{add_bundle()}")
        add_bundle()

    for revision in range(1, CORRECTIONS + 1):
        body = {"revision": revision, "reason": "Oops.", **attribution(f"A{revision}")}
        saved = member.call("POST", f"/files/{logo}/corrections", body)
        assert len(saved["affected_bundles"]) == BUNDLES


def check():
    sam = Client("/login", "sam")
    sam.call("PUT", "/licenses/BY", {"title": "BY", "requires_credit": True, "requires_source": False})
    use_every_quota(admit(sam, "ann"))
    add_file(admit(sam, "bo"))


def main():
    settings = dict(os.environ, STEWARD_NAME="sam", STEWARD_PASSWORD=PASSWORD, STET_MEMORY="256M")
    server = subprocess.Popen([os.environ["PROGRAM"]], env=settings, stdout=subprocess.PIPE, stderr=open("log", "a"))
    try:
        assert server.stdout.readline(), "the server didn't start"
        check()
    finally:
        server.kill()


main()
