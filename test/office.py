# Helpers for the scripts that run the built server. PROGRAM is the server, PORT is free, and
# DATABASE_URL is an empty database.
import http.client
import json
import os
import random
import socket
import subprocess
import sys
import time

from shapes import most_triangles, rectangle, ring

PORT = int(os.environ["PORT"])
PASSWORD = "a password for tests"
SETTINGS = {"MIN_LOT_AREA": "1/1000", "REGISTRAR_NAME": "rita", "REGISTRAR_PASSWORD": PASSWORD}

random.seed(1)
if hasattr(sys, "set_int_max_str_digits"):
    sys.set_int_max_str_digits(0)


def start():
    server = subprocess.Popen([os.environ["PROGRAM"]], env={**os.environ, **SETTINGS})
    while server.poll() is None:
        try:
            socket.create_connection(("127.0.0.1", PORT)).close()
            return server
        except ConnectionRefusedError:
            time.sleep(0.05)
    raise AssertionError("the server didn't start")


def send(token, method, path, body=None):
    headers = {"Content-Type": "application/json", "Idempotency-Key": str(random.random())}
    if token:
        headers["Authorization"] = f"Bearer {token}"
    began = time.time()
    connection = http.client.HTTPConnection("127.0.0.1", PORT, timeout=90)
    connection.request(method, path, body and json.dumps(body), headers)
    response = connection.getresponse()
    text = response.read()
    connection.close()
    if time.time() - began > 0.1:
        print(f"{method} {path}: {time.time() - began:.1f} s, {len(text):,} bytes", flush=True)
    return response.status, json.loads(text) if text else None


def call(token, method, path, body=None, status=200):
    got, reply = send(token, method, path, body)
    assert got == status, (method, path, got, str(reply)[:300])
    return reply


def log_in(name):
    return call(None, "POST", "/login", {"name": name, "password": PASSWORD})


def psql(statement):
    command = ["psql", "-XAtq", "-c", statement, os.environ["DATABASE_URL"]]
    return subprocess.run(command, check=True, stdout=subprocess.PIPE, text=True).stdout.strip()


def filing_body(parent, lots):
    return {"parent_id": parent, "lots": [ring(lot) for lot in lots]}


def replat_body(parents, lots, owner_from):
    return {"parent_ids": parents, "owner_from": owner_from, "lots": [ring(lot) for lot in lots]}


class Surveyor:
    """One sign-in of a surveyor's."""

    def __init__(self, name):
        account = log_in(name)
        self.name, self.id, self.token = name, account["id"], account["token"]

    def get(self, path, status=200):
        return call(self.token, "GET", path, status=status)

    def submit(self, body, status=201):
        return call(self.token, "POST", "/filings", body, status)

    def file(self, parent, lots, status=201):
        return self.submit(filing_body(parent, lots), status)

    def replat(self, parents, lots, owner_from, status=201):
        return self.submit(replat_body(parents, lots, owner_from), status)

    def confirm(self, filing):
        call(self.token, "POST", f"/filings/{filing['id']}/confirm", status=204)


class Office:
    """A running server, with a clerk and the surveyor Sam signed in."""

    CUT_OFFS = {
        "suspend": ("PUT", "suspension", None),
        "end sign-ins": ("DELETE", "sessions", None),
        "reset password": ("PUT", "password", {"new_password": PASSWORD}),
    }

    def __enter__(self):
        self.server = start()
        try:
            self.clerk = log_in("rita")["token"]
            self.sam = self.add_surveyor("sam")
        except BaseException:
            self.server.kill()
            raise
        return self

    def __exit__(self, *_):
        self.server.kill()

    def restart(self):
        self.server.kill()
        self.server.wait()
        self.server = start()

    def get(self, path):
        return call(self.clerk, "GET", path)

    def filings(self, query, after=""):
        """The filings on every page."""
        page = self.get(f"/filings?{query}&after={after}")
        return page["items"] + (self.filings(query, page["next"]) if page.get("next") else [])

    def add_surveyor(self, name):
        body = {"name": name, "password": PASSWORD, "license": f"LS-{name}"}
        call(self.clerk, "POST", "/surveyors", body, 201)
        return Surveyor(name)

    def cut_off(self, surveyor, way):
        method, part, body = self.CUT_OFFS[way]
        call(self.clerk, method, f"/accounts/{surveyor.id}/{part}", body, 204)

    def let_back(self, surveyor):
        """Lifts any suspension, and returns a new sign-in."""
        call(self.clerk, "DELETE", f"/accounts/{surveyor.id}/suspension", status=204)
        return Surveyor(surveyor.name)

    def register(self, corners, owner="Ann"):
        body = {"owner": owner, "boundary": ring(corners)}
        return call(self.clerk, "POST", "/parcels", body, 201)["id"]

    def correct(self, parcel, corners):
        return call(self.clerk, "PUT", f"/parcels/{parcel}/boundary", {"boundary": ring(corners)})

    def approve(self, filing, status=200, deed=None):
        body = deed and {"deed": deed}
        return call(self.clerk, "POST", f"/filings/{filing['id']}/approve", body, status)

    def reject(self, filing, reason="No fee."):
        return call(self.clerk, "POST", f"/filings/{filing['id']}/reject", {"reason": reason})

    def reopen(self, filing, status=200):
        return call(self.clerk, "POST", f"/filings/{filing['id']}/reopen", status=status)


def prepare_longest_replat(office):
    """Registers 100 parents. Returns their ids, and a faulty replat's lots and owner_from.

    The last parent and the lots are those of `most_triangles`.
    """
    whole, lots = most_triangles()
    parents = [office.register(rectangle(60, y, 61, y + 1)) for y in range(99)] + [office.register(whole)]
    return parents, lots, [random.choice(parents[-20:]) for _ in lots]
