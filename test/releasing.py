"""What the scripts about releases share."""
import contextlib
import hashlib
import http.client
import json
import os
import shutil
import subprocess
import time
import uuid

PASSWORD = "a long password"


class Client:
    def __init__(self, route="/login", name="sam"):
        self.connection = http.client.HTTPConnection("127.0.0.1", int(os.environ["PORT"]), timeout=120)
        self.headers = {"content-type": "application/json"}
        account = self.call("POST", route, {"name": name, "password": PASSWORD})
        self.id = account["id"]
        self.headers["authorization"] = f"Bearer {account['token']}"

    def send(self, method, path, body=None, status=None):
        headers = {**self.headers, "idempotency-key": str(uuid.uuid4())}
        self.connection.request(method, path, body and json.dumps(body), headers)
        reply = self.connection.getresponse()
        content = reply.read()
        assert reply.status == status if status else reply.status < 300, (path, reply.status, content[:500])
        return content

    def call(self, *request, **expected):
        return json.loads(self.send(*request, **expected) or "null")

    def digest(self, path):
        return hashlib.sha256(self.send("GET", path)).hexdigest()

    def entries(self, query="", limit=200):
        found, cursor = [], ""
        while cursor is not None:
            page = self.call("GET", f"/releases?limit={limit}&from={cursor}&{query}")
            found += page["items"]
            cursor = page["next"]
        return found

    def listed(self, query):
        return [entry["id"] for entry in self.entries(query)]

    def admit(self, name):
        member = Client("/join", name)
        self.call("PUT", f"/members/{member.id}/role", {"role": "member"})
        return member

    def define(self, requires_source):
        self.call("PUT", "/licenses/BY", {"title": "BY", "requires_credit": True, "requires_source": requires_source})

    def describe(self, authors, sources=()):
        return self.call("POST", "/files", {"name": "a", **attribution(authors, sources)})["id"]

    def supply(self, file):
        self.call("PUT", f"/files/{file}/content", "cube();")
        return file

    def add_file(self, authors, sources=()):
        return self.supply(self.describe(authors, sources))

    def add_chain(self, numbers, authors_of, earlier=()):
        """Describes a file for each number, with the one before as its source. Returns the whole chain."""
        chain = list(earlier)
        for number in numbers:
            chain.append(self.describe(authors_of(number), chain[-1:]))
        return chain

    def correct(self, file, revision, authors, sources=()):
        body = {"revision": revision, "reason": "Oops.", **attribution(authors, sources)}
        return self.call("POST", f"/files/{file}/corrections", body)["affected_releases"]

    def release(self, status=201, **choice):
        return self.call("POST", "/releases", {"name": "x" * 200, "place": "x" * 1_000, **choice}, status)

    def close(self, release, status=200):
        return self.call("POST", f"/releases/{release}/close", {"reason": "Replaced."}, status)


def long_names(number, padding="x"):
    """The most authors that a file may have, with the longest names, which no other number shares."""
    names = [f"Author {number} {i}" for i in range(64)]
    return [name + padding * ((200 - len(name)) // len(padding.encode())) for name in names]


def attribution(authors, sources=()):
    return {"authors": authors, "license": "BY", "sources": sources, "editable": True}


def timed(label, action):
    began = time.monotonic()
    result = action()
    print(f"{label}: {time.monotonic() - began:.1f} s", flush=True)
    return result


@contextlib.contextmanager
def serving(**settings):
    """Runs the server on whatever data is here, and gives its steward."""
    settings = dict(os.environ, STEWARD_NAME="sam", STEWARD_PASSWORD=PASSWORD, **settings)
    server = subprocess.Popen([os.environ["PROGRAM"]], env=settings, stdout=subprocess.PIPE, stderr=open("log", "a"))
    try:
        assert server.stdout.readline(), "the server didn't start"
        yield Client()
    finally:
        server.kill()
        server.wait()


def run(check, **settings):
    """Passes `check` the steward of a new server."""
    with serving(**settings) as sam:
        check(sam)
    shutil.rmtree("data")
