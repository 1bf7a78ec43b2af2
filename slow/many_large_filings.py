#!/usr/bin/env python3
# However many large filings a surveyor has pending, a clerk can cut them off, and can approve someone
# else's. Filing them takes minutes and a few GB of disk, so the gate doesn't run this. To run it, with
# all of its cases or those that you name:
#
#     stet build && PROGRAM=tmp/main PORT=8090 kit/bin/with-database slow/many_large_filings.py
import os
import random
import sys
import threading
import time
from concurrent.futures import ThreadPoolExecutor
from contextlib import contextmanager, nullcontext
from fractions import Fraction

sys.path.insert(0, os.path.join(os.path.dirname(__file__), "..", "test"))
from office import Office, Surveyor, filing_body, prepare_longest_replat, psql, replat_body, send
from shapes import band, most_triangles, rectangle

DATABASE_URL = os.environ["DATABASE_URL"]
MAX_SECONDS = 10
SQUARE = rectangle(0, 0, 1000, 1000)


@contextmanager
def new_office():
    """Each case has a schema of its own, since a small register has the most conflicts."""
    schema = f"slow_{os.getpid()}"
    psql(f"create schema {schema}")
    os.environ["DATABASE_URL"] = f"{DATABASE_URL}{'&' if '?' in DATABASE_URL else '?'}schema={schema}"
    try:
        with Office() as office:
            yield office
    finally:
        os.environ["DATABASE_URL"] = DATABASE_URL
        psql(f"set client_min_messages = warning; drop schema {schema} cascade")


def promptly(what, request):
    began = time.time()
    reply = request()
    seconds = time.time() - began
    print(f"== {what}: {seconds:.1f} s", flush=True)
    assert seconds < MAX_SECONDS
    return reply


def file_often(surveyor, body, times):
    """Keeps just the id from each reply, since a report can be megabytes."""
    with ThreadPoolExecutor(3) as pool:
        return list(pool.map(lambda _: {"id": surveyor.submit(body)["id"]}, range(times)))


def standings(office):
    """The status of each of Sam's filings, and whether it's held."""
    return [(filing["status"], filing["is_held"]) for filing in office.filings(f"surveyor_id={office.sam.id}")]


def cut_off(office, way, sam, count):
    promptly(way, lambda: office.cut_off(sam, way))
    sam.get("/filings", 401)
    assert standings(office) == [("pending", True)] * count


@contextmanager
def others_at_work(office, una):
    """Another parcel is divided every two seconds, and each of those requests has to succeed."""
    is_over = threading.Event()

    def divide_parcels():
        while not is_over.is_set():
            x = 5000 + 2 * random.randrange(10**9)
            parent = office.register(rectangle(x, 0, x + 1, 2))
            office.approve(una.file(parent, [rectangle(x, y, x + 1, y + 1) for y in range(2)]))
            is_over.wait(2)

    with ThreadPoolExecutor(1) as pool:
        work = pool.submit(divide_parcels)
        try:
            yield
        finally:
            is_over.set()
        work.result()


# ## Filings. Each of these returns a body, and the id and boundary of one of its parents.

def exact_bands(office):
    """Ten bands of 1,000 corners, in 1.8 MB of digits that don't compress."""
    def along(share):
        """A coordinate this far from -1/9 to -1, as long as any can be. All share a denominator."""
        return Fraction(-(10**39 + int(share * 8e39) + random.randrange(10**36)), 9 * 10**39 + 1)

    west, east = along(0), along(1)
    lines = [
        [(x, along(n / 10)) for x in [west] + [along(i / 499) for i in range(1, 499)] + [east]]
        for n in range(11)
    ]
    whole = band(lines[0], lines[10])
    parent = office.register(whole)
    lots = [band(lines[n], lines[n + 1]) for n in range(10)]
    return filing_body(parent, lots), parent, whole


def bands_with_gaps(office):
    def line(y):
        return [(f"{2 * i}.{random.randrange(10**34):034}", f"{y}.{random.randrange(10**34):034}")
                for i in range(500)]

    parent = office.register(SQUARE)
    lots = [band(line(100 * n + 5), line(100 * n + 95)) for n in range(10)]
    return filing_body(parent, lots), parent, SQUARE


def longest_replat(office):
    parents, lots, owner_from = prepare_longest_replat(office)
    whole, _ = most_triangles()
    return replat_body(parents, lots, owner_from), parents[-1], whole


# ## Cases

def busy_office(office, filing, is_busy_all_along=False):
    una = office.add_surveyor("una")
    with others_at_work(office, una) if is_busy_all_along else nullcontext():
        filed = file_often(office.sam, filing(office)[0], 900)

    with others_at_work(office, una):
        sam = office.sam
        for way in Office.CUT_OFFS:
            cut_off(office, way, sam, len(filed))
            sam = office.let_back(sam)
            for receipt in filed:
                sam.confirm(receipt)


def busy_thief(office, filing):
    filed = file_often(office.sam, filing(office)[0], 900)
    cut_off(office, "end sign-ins", office.sam, len(filed))
    sam, confirmed = Surveyor("sam"), threading.Semaphore(0)

    def confirm_all(own):
        for receipt in own:
            status, _ = send(sam.token, "POST", f"/filings/{receipt['id']}/confirm")
            if status == 401:
                return
            confirmed.release()

    # The newest go first, so that a cut-off meets them as late as it can.
    with ThreadPoolExecutor(8) as pool:
        thieves = [pool.submit(confirm_all, filed[-n::-8]) for n in range(1, 9)]
        for _ in range(50):
            assert confirmed.acquire(timeout=60)
        assert not any(thief.done() for thief in thieves)
        cut_off(office, "suspend", sam, len(filed))
    assert standings(office) == [("pending", True)] * len(filed)


def crowded_parcel(office, filing, is_suspended=False):
    body, parent, whole = filing(office)
    filed = file_often(office.sam, body, 1000)
    if is_suspended:
        cut_off(office, "suspend", office.sam, len(filed))

    una = office.add_surveyor("una")
    unas = una.file(parent, [whole])
    with others_at_work(office, una):
        [lot] = promptly("approve", lambda: office.approve(unas))["lot_ids"]
    assert office.get(f"/parcels/{lot}")["area"] == office.get(f"/parcels/{parent}")["area"]
    assert standings(office) == [("superseded", False)] * len(filed)

    lots = [[{axis: str(Fraction(at[axis])) for axis in "xy"} for at in lot] for lot in body["lots"]]
    assert all(office.get(f"/filings/{receipt['id']}")["lots"] == lots for receipt in filed)


CASES = {
    "busy_office": lambda office: busy_office(office, exact_bands),
    "busy_all_along": lambda office: busy_office(office, exact_bands, is_busy_all_along=True),
    "busy_thief": lambda office: busy_thief(office, exact_bands),
    "crowded": lambda office: crowded_parcel(office, bands_with_gaps),
    "crowded_suspended": lambda office: crowded_parcel(office, bands_with_gaps, is_suspended=True),
    "crowded_exact": lambda office: crowded_parcel(office, exact_bands),
    "busy_office_replats": lambda office: busy_office(office, longest_replat),
    "crowded_replats": lambda office: crowded_parcel(office, longest_replat),
}

for name in sys.argv[1:] or CASES:
    print(f"== {name}", flush=True)
    with new_office() as office:
        CASES[name](office)
