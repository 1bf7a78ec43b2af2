#!/usr/bin/env python3
# Sends the built server the largest requests that its limits allow, and checks its exact areas
# against Python's. PROGRAM is the server, PORT is free, and DATABASE_URL is an empty database.
import http.client
import json
import os
import random
import socket
import subprocess
import sys
import time
from fractions import Fraction

PORT = int(os.environ["PORT"])
PASSWORD = "a password for tests"
SETTINGS = {"MIN_LOT_AREA": "1/1000", "REGISTRAR_NAME": "rita", "REGISTRAR_PASSWORD": PASSWORD}

random.seed(1)
if hasattr(sys, "set_int_max_str_digits"):
    sys.set_int_max_str_digits(0)


def start():
    server = subprocess.Popen([os.environ["PROGRAM"]], env={**os.environ, **SETTINGS})
    while server.poll() is None:
        try:
            socket.create_connection(("127.0.0.1", PORT)).close()
            return server
        except ConnectionRefusedError:
            time.sleep(0.05)
    raise AssertionError("the server didn't start")


def call(token, method, path, body=None, status=200):
    headers = {"Content-Type": "application/json", "Idempotency-Key": str(random.random())}
    if token:
        headers["Authorization"] = f"Bearer {token}"
    began = time.time()
    connection = http.client.HTTPConnection("127.0.0.1", PORT, timeout=90)
    connection.request(method, path, body and json.dumps(body), headers)
    response = connection.getresponse()
    text = response.read()
    connection.close()
    if time.time() - began > 0.1:
        print(f"{method} {path}: {time.time() - began:.1f} s, {len(text):,} bytes", flush=True)
    assert response.status == status, (method, path, response.status, text[:300])
    return json.loads(text)


def log_in(name):
    return call(None, "POST", "/login", {"name": name, "password": PASSWORD})["token"]


def ring(corners):
    return [{"x": str(x), "y": str(y)} for x, y in corners]


def area(corners):
    edges = zip(corners, corners[1:] + corners[:1])
    return abs(sum(Fraction(x1 * y2 - x2 * y1) for (x1, y1), (x2, y2) in edges)) / 2


def near(value):
    """A fraction close to a value between -1 and 1, with a denominator of its own of 20 digits."""
    denominator = random.randrange(10**19, 10**20)
    return Fraction(round(value * denominator), denominator)


def register(corners):
    return call(clerk, "POST", "/parcels", {"owner": "Ann", "boundary": ring(corners)}, 201)["id"]


def file(parent, lots, status=201):
    body = {"parent_id": parent, "lots": [ring(lot) for lot in lots]}
    return call(surveyor, "POST", "/filings", body, status)


def approve(filing, status=200):
    return call(clerk, "POST", f"/filings/{filing['id']}/approve", status=status)


def most_lots():
    """3,332 triangles, of 9,996 corners in all."""
    parent = register([(10, 0), (59, 0), (59, 34), (10, 34)])
    cells = [(x, y) for x in range(10, 59) for y in range(34)]
    lots = [[(x, y), (x + 1, y + 1), third] for x, y in cells for third in [(x + 1, y), (x, y + 1)]]
    assert file(parent, lots + lots[:2], 400)["field"] == "lots"

    # Every other lot is missing, and each gap is named.
    assert [d["kind"] for d in file(parent, lots[::2])["defects"]].count("gap") == len(cells)

    # Thousands of lots lie on top of each other, all from one corner.
    pile = [[(10, 0), (59, n), (59, 9999 - n)] for n in range(3333)]
    assert file(parent, pile, 422)["code"] == "too_tangled"

    ids = approve(file(parent, lots))["lot_ids"]
    assert len(set(ids)) == len(lots)
    assert call(clerk, "GET", f"/parcels/{ids[-1]}")["boundary"] == ring(lots[-1])
    assert len(call(clerk, "GET", "/parcels?x=20&y=20")["items"]) == 1 + 6
    return ids[-1]


def most_lots_abreast():
    """A fan of 3,333 triangles, which one line from south to north can cut all at once."""
    parent = register([(100, 0), (200, 0), (200 + 3333, 3333)])
    fan = [[(100, 0), (200 + n, n), (201 + n, n + 1)] for n in range(3333)]
    assert [d["kind"] for d in file(parent, fan[:-1])["defects"]] == ["gap", "areas_differ"]
    assert len(approve(file(parent, fan))["lot_ids"]) == len(fan)


def longest_fractions():
    """Ten bands of 1,000 corners, between wavy lines whose coordinates share no denominator."""
    def wavy(y):
        return [(near(i / 501), near(y + random.random() / 100)) for i in range(500)]

    def band(south, north):
        return south + north[::-1]

    lines = [wavy(n / 11) for n in range(11)]
    for line in lines:
        line[0], line[-1] = (0, line[0][1]), (1, line[-1][1])
    lots = [band(lines[n], lines[n + 1]) for n in range(10)]
    whole = band(lines[0], lines[10])
    parent = register(whole)
    call(clerk, "PUT", f"/parcels/{parent}/boundary", {"boundary": ring(whole)})

    # Each lot was surveyed by itself, so its neighbor's edges cross it thousands of times.
    apart = [band(wavy(n / 11), wavy((n + 1) / 11)) for n in range(10)]
    filing = file(parent, apart)
    assert len(filing["defects"]) > 1000
    assert call(surveyor, "GET", f"/filings/{filing['id']}/defects")["defects"] == filing["defects"]
    assert approve(filing, 422)["defects"] == filing["defects"]

    scribble = [(near(random.random()), near(random.random())) for _ in range(1000)]
    assert file(parent, [scribble] * 10, 422)["code"] == "too_tangled"
    assert file(parent, [scribble] + lots[1:], 422)["code"] == "too_tangled"

    filing = file(parent, lots)
    assert filing["defects"] == []
    assert call(clerk, "GET", f"/filings/{filing['id']}")["lots"] == [ring(lot) for lot in lots]
    last = approve(filing)["lot_ids"][-1]
    assert Fraction(call(clerk, "GET", f"/parcels/{last}")["area"]) == area(lots[-1])
    assert len(call(clerk, "GET", "/parcels?x=1/2&y=1/2&sort=area")["items"]) == 2


def most_pending_filings():
    triangle = [(-9, 0), (-8, 0), (-8, 1)]
    parent = register(triangle)
    filings = [file(parent, [triangle]) for _ in range(1000)]
    assert file(parent, [triangle], 409)["code"] == "too_many_pending"
    approve(filings[-1])
    assert call(clerk, "GET", "/filings?status=pending")["items"] == []


server = start()
try:
    clerk = log_in("rita")
    call(clerk, "POST", "/surveyors", {"name": "sam", "password": PASSWORD, "license": "1"}, 201)
    surveyor = log_in("sam")
    lot = most_lots()
    most_lots_abreast()
    longest_fractions()
    most_pending_filings()

    # The register and the sign-ins outlast a kill.
    server.kill()
    server.wait()
    server = start()
    assert len(call(clerk, "GET", f"/parcels/{lot}/lineage")["chain"]) == 2
finally:
    server.kill()
