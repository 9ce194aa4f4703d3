"""What the scripts in test/ and slow/ share: a way to run the built server, and a client for it."""
import hashlib
import http.client
import json
import os
import shutil
import subprocess
import time
import uuid

PASSWORD = "a long password"
MAX_COMPARED_NAMES = 20_000  # As README.md says.


class Client:
    """Someone who has logged in or joined.

    If it's `keyed`, each request is marked as JSON and has an idempotency key, so the server stores
    a write's reply too.
    """

    def __init__(self, route="/login", name="sam", keyed=True):
        self.connection = http.client.HTTPConnection("127.0.0.1", int(os.environ["PORT"]), timeout=120)
        self.keyed, self.token = keyed, None
        account = self.call("POST", route, {"name": name, "password": PASSWORD})
        self.id, self.token = account["id"], account["token"]

    def open(self, method, path, body=None, status=200):
        """Returns the reply, still unread. A body of bytes is sent as it is, and any other as JSON."""
        headers = {"authorization": f"Bearer {self.token}"} if self.token else {}
        if body is not None and not isinstance(body, bytes):
            body, headers["content-type"] = json.dumps(body).encode(), "application/json"
        if self.keyed:
            headers.update({"content-type": "application/json", "idempotency-key": str(uuid.uuid4())})
        self.connection.request(method, path, body, headers)
        reply = self.connection.getresponse()
        assert reply.status == status, (method, path, reply.status, reply.read(500))
        return reply

    def send(self, *request, **expected):
        return self.open(*request, **expected).read()

    def call(self, *request, **expected):
        return json.loads(self.send(*request, **expected) or "null")

    def digest(self, path):
        return hashlib.sha256(self.send("GET", path)).hexdigest()

    def items(self, path):
        """Follows a list's `next` to its end, since a page may be short. The path has to have a query."""
        found, cursor = [], ""
        while cursor is not None:
            page = self.call("GET", f"{path}&from={cursor}")
            found += page["items"]
            cursor = page["next"]
        return found

    def entries(self, query="", limit=200):
        return self.items(f"/releases?limit={limit}&{query}")

    def listed(self, query):
        return [entry["id"] for entry in self.entries(query)]

    def admit(self, name):
        member = Client("/join", name, self.keyed)
        self.call("PUT", f"/members/{member.id}/role", {"role": "member"}, 204)
        return member

    def define(self, requires_source):
        self.call("PUT", "/licenses/BY", {"title": "BY", "requires_credit": True, "requires_source": requires_source})

    def describe(self, authors, sources=()):
        return self.call("POST", "/files", {"name": "a", **attribution(authors, sources)}, 201)["id"]

    def supply(self, file):
        self.call("PUT", f"/files/{file}/content", "cube();")
        return file

    def add_file(self, authors, sources=()):
        return self.supply(self.describe(authors, sources))

    def add_chain(self, numbers, authors_of, earlier=()):
        """Describes a file for each number, with the one before as its source. Returns the whole chain."""
        chain = list(earlier)
        for number in numbers:
            chain.append(self.describe(authors_of(number), chain[-1:]))
        return chain

    def correct(self, file, revision, authors, sources=()):
        body = {"revision": revision, "reason": "Oops.", **attribution(authors, sources)}
        return self.call("POST", f"/files/{file}/corrections", body, 201)

    def bundle(self, files, **fields):
        return self.call("POST", "/bundles", {"name": "Kit", "files": files, **fields}, 201)["id"]

    def release(self, status=201, **choice):
        return self.call("POST", "/releases", {"name": "x" * 200, "place": "x" * 1_000, **choice}, status)

    def close(self, release, status=200):
        return self.call("POST", f"/releases/{release}/close", {"reason": "Replaced."}, status)


def long_names(number, padding="x", gap=""):
    """The most authors that a file may have, with the longest names, which no other number shares."""
    names = [f"Author {number} {i}{gap}" for i in range(64)]
    return [name + padding * ((200 - len(name)) // len(padding.encode())) for name in names]


def attribution(authors, sources=()):
    return {"authors": authors, "license": "BY", "sources": sources, "editable": True}


def timed(label, action):
    began = time.monotonic()
    result = action()
    print(f"{label}: {time.monotonic() - began:.1f} s", flush=True)
    return result


class Server:
    """Starts the server on whatever data is here, and kills it at the end of a `with`."""

    def __init__(self, **settings):
        settings = dict(os.environ, STEWARD_NAME="sam", STEWARD_PASSWORD=PASSWORD, **settings)
        self.process = subprocess.Popen(
            [os.environ["PROGRAM"]], env=settings, stdout=subprocess.PIPE, stderr=open("log", "a")
        )
        assert self.process.stdout.readline(), "the server didn't start"

    def __enter__(self):
        return self

    def __exit__(self, *_):
        self.process.kill()
        self.process.wait()


def run(check, **settings):
    """Passes `check` the steward of a new server."""
    with Server(**settings):
        check(Client())
    shutil.rmtree("data")
