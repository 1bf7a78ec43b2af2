# Helpers for the scripts that run the built server. PROGRAM is the server, PORT is free, and
# DATABASE_URL is an empty database.
import http.client
import json
import os
import random
import socket
import subprocess
import sys
import time
from fractions import Fraction

PORT = int(os.environ["PORT"])
PASSWORD = "a password for tests"
SETTINGS = {"MIN_LOT_AREA": "1/1000", "REGISTRAR_NAME": "rita", "REGISTRAR_PASSWORD": PASSWORD}

random.seed(1)
if hasattr(sys, "set_int_max_str_digits"):
    sys.set_int_max_str_digits(0)


def start():
    server = subprocess.Popen([os.environ["PROGRAM"]], env={**os.environ, **SETTINGS})
    while server.poll() is None:
        try:
            socket.create_connection(("127.0.0.1", PORT)).close()
            return server
        except ConnectionRefusedError:
            time.sleep(0.05)
    raise AssertionError("the server didn't start")


def send(token, method, path, body=None):
    headers = {"Content-Type": "application/json", "Idempotency-Key": str(random.random())}
    if token:
        headers["Authorization"] = f"Bearer {token}"
    began = time.time()
    connection = http.client.HTTPConnection("127.0.0.1", PORT, timeout=90)
    connection.request(method, path, body and json.dumps(body), headers)
    response = connection.getresponse()
    text = response.read()
    connection.close()
    if time.time() - began > 0.1:
        print(f"{method} {path}: {time.time() - began:.1f} s, {len(text):,} bytes", flush=True)
    return response.status, json.loads(text) if text else None


def call(token, method, path, body=None, status=200):
    got, reply = send(token, method, path, body)
    assert got == status, (method, path, got, str(reply)[:300])
    return reply


def log_in(name):
    return call(None, "POST", "/login", {"name": name, "password": PASSWORD})["token"]


def psql(statement):
    command = ["psql", "-XAtq", "-c", statement, os.environ["DATABASE_URL"]]
    return subprocess.run(command, check=True, stdout=subprocess.PIPE, text=True).stdout.strip()


def rectangle(west, south, east, north):
    return [(west, south), (east, south), (east, north), (west, north)]


def ring(corners):
    return [{"x": str(x), "y": str(y)} for x, y in corners]


def area(corners):
    edges = zip(corners, corners[1:] + corners[:1])
    return abs(sum(Fraction(x1 * y2 - x2 * y1) for (x1, y1), (x2, y2) in edges)) / 2


def near(value):
    """A fraction close to a value between -1 and 1, with a denominator of its own of 40 digits."""
    denominator = random.randrange(10**39, 10**40)
    return Fraction(round(value * denominator), denominator)


def wavy(y):
    """A line from west to east, whose coordinates share no denominator."""
    return [(near(i / 501), near(y + random.random() / 100)) for i in range(500)]


def band(south, north):
    return south + north[::-1]


def wavy_bands():
    """A parent and ten lots that tile it, each of 1,000 corners. They are slow to check."""
    lines = [wavy(n / 11) for n in range(11)]
    for line in lines:
        line[0], line[-1] = (0, line[0][1]), (1, line[-1][1])
    return band(lines[0], lines[10]), [band(lines[n], lines[n + 1]) for n in range(10)]


class Office:
    """A running server, with a clerk and a surveyor signed in."""

    CUT_OFFS = {
        "suspend": ("PUT", "suspension", None),
        "end sign-ins": ("DELETE", "sessions", None),
        "reset password": ("PUT", "password", {"new_password": PASSWORD}),
    }

    def __enter__(self):
        self.server = start()
        try:
            self.clerk = log_in("rita")
            self.surveyor = self.add_surveyor("sam")
            self.surveyor_id = self.get("/surveyors")["items"][0]["id"]
        except BaseException:
            self.server.kill()
            raise
        return self

    def __exit__(self, *_):
        self.server.kill()

    def restart(self):
        self.server.kill()
        self.server.wait()
        self.server = start()

    def get(self, path):
        return call(self.clerk, "GET", path)

    def add_surveyor(self, name):
        body = {"name": name, "password": PASSWORD, "license": f"LS-{name}"}
        call(self.clerk, "POST", "/surveyors", body, 201)
        return log_in(name)

    def cut_off(self, way):
        method, part, body = self.CUT_OFFS[way]
        call(self.clerk, method, f"/accounts/{self.surveyor_id}/{part}", body, 204)

    def let_back(self):
        call(self.clerk, "DELETE", f"/accounts/{self.surveyor_id}/suspension", status=204)
        self.surveyor = log_in("sam")
        return self.surveyor

    def register(self, corners, owner="Ann"):
        body = {"owner": owner, "boundary": ring(corners)}
        return call(self.clerk, "POST", "/parcels", body, 201)["id"]

    def correct(self, parcel, corners):
        return call(self.clerk, "PUT", f"/parcels/{parcel}/boundary", {"boundary": ring(corners)})

    def file(self, parent, lots, status=201):
        body = {"parent_id": parent, "lots": [ring(lot) for lot in lots]}
        return call(self.surveyor, "POST", "/filings", body, status)

    def replat(self, parents, lots, owner_from, status=201):
        body = {"parent_ids": parents, "owner_from": owner_from, "lots": [ring(lot) for lot in lots]}
        return call(self.surveyor, "POST", "/filings", body, status)

    def longest_replat(self):
        """Registers 100 parents. Returns a faulty replat of them with 3,332 lots, and the last one's boundary."""
        last = rectangle(10, 0, 59, 34)
        parents = [self.register(rectangle(60, y, 61, y + 1)) for y in range(99)] + [self.register(last)]
        cells = [(x, y) for x in range(10, 59) for y in range(34)]
        lots = [[(x, y), (x + 1, y + 1), third] for x, y in cells for third in [(x + 1, y), (x, y + 1)]]
        owner_from = [random.choice(parents[-20:]) for _ in lots]
        return {"parent_ids": parents, "owner_from": owner_from, "lots": [ring(lot) for lot in lots]}, last

    def approve(self, filing, status=200, deed=None):
        body = deed and {"deed": deed}
        return call(self.clerk, "POST", f"/filings/{filing['id']}/approve", body, status)

    def reject(self, filing, reason="No fee."):
        return call(self.clerk, "POST", f"/filings/{filing['id']}/reject", {"reason": reason})

    def reopen(self, filing, status=200):
        return call(self.clerk, "POST", f"/filings/{filing['id']}/reopen", status=status)
