#!/usr/bin/env python3
"""Checks that a member's small requests can't use up the memory that everyone's writes need."""
import http.client
import json
import os
import subprocess

BUNDLES, CORRECTIONS = 1_000, 10_000
PASSWORD = "a long password"


class Client:
    def __init__(self, route, name):
        self.connection = http.client.HTTPConnection("127.0.0.1", int(os.environ["PORT"]), timeout=120)
        self.headers = {"content-type": "application/json"}
        account = self.call("POST", route, {"name": name, "password": PASSWORD})
        self.id = account["id"]
        self.headers["authorization"] = f"Bearer {account['token']}"

    def call(self, method, path, body=None):
        self.connection.request(method, path, body and json.dumps(body), self.headers)
        reply = self.connection.getresponse()
        content = reply.read()
        assert reply.status < 300, (method, path, reply.status, content[:500])
        return json.loads(content) if content else None


def admit(steward, name):
    client = Client("/join", name)
    steward.call("PUT", f"/members/{client.id}/role", {"role": "member"})
    return client


def attribution(author):
    return {"authors": [author], "license": "BY", "sources": [], "editable": True}


def add_file(client):
    return client.call("POST", "/files", {"name": "a", **attribution("A")})["id"]


def check():
    sam = Client("/login", "sam")
    sam.call("PUT", "/licenses/BY", {"title": "BY", "requires_credit": True, "requires_source": False})
    ann = admit(sam, "ann")
    box = add_file(ann)
    for _ in range(BUNDLES):
        ann.call("POST", "/bundles", {"name": "Kit", "files": [box]})

    # Each of these is about 100 bytes, and its record names every bundle.
    for revision in range(1, CORRECTIONS + 1):
        body = {"revision": revision, "reason": "Oops.", **attribution(f"A{revision}")}
        ann.call("POST", f"/files/{box}/corrections", body)

    add_file(admit(sam, "bo"))


def main():
    settings = dict(os.environ, STEWARD_NAME="sam", STEWARD_PASSWORD=PASSWORD, STET_MEMORY="256M")
    server = subprocess.Popen([os.environ["PROGRAM"]], env=settings, stdout=subprocess.PIPE, stderr=open("log", "a"))
    try:
        assert server.stdout.readline(), "the server didn't start"
        check()
    finally:
        server.kill()


main()
