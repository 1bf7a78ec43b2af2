#!/usr/bin/env python3
# Sends the built server the largest replats that its limits allow.
import random
import time
from fractions import Fraction

from office import Office
from shapes import area, band, near, rectangle, wavy

DEED = "Book 1, page 1"


def register_all(boundaries):
    return [office.register(boundary, f"Owner {n}") for n, boundary in enumerate(boundaries)]


def most_parents_and_lots():
    """100 strips become 2,500 lots, each of which is half in one strip and half in the next."""
    parents = register_all([rectangle(10, y, 60, y + 1) for y in range(100)])
    cells = [(x, y) for x in range(10, 60) for y in range(0, 100, 2)]
    lots = [rectangle(x, y, x + 1, y + 2) for x, y in cells]
    owners = [parents[y] for _, y in cells]
    assert office.sam.replat(parents, lots, owners, 422)["code"] == "too_tangled"

    # The same land in triangles, none of which crosses a line.
    cells = [(x, y) for x in range(10, 58, 3) for y in range(100)]
    lots = [[(x, y), (x + 3, y + 1), third] for x, y in cells for third in [(x + 3, y), (x, y + 1)]]
    owners = [parents[lot[0][1]] for lot in lots] + [parents[-1]]
    filing = office.sam.replat(parents, lots + [rectangle(58, 0, 60, 100)], owners)
    assert [transfer["area"] for transfer in filing["transfers"]] == ["2"] * 99

    rivals = [office.sam.replat(parents, [lots[0]], parents[:1]) for _ in range(999)]
    office.reject(filing)
    assert office.reopen(filing)["parent_ids"] == parents
    ids = office.approve(filing, deed=DEED)["lot_ids"]
    assert office.get(f"/filings/{rivals[-1]['id']}")["status"] == "superseded"
    assert len(office.get(f"/parcels/{ids[-1]}/lineage")["ancestors"]) == 100
    assert len(office.get(f"/parcels?from={parents[0]}")["items"]) == 33


def wiggled(line):
    """Gives each side 22 corners, which are very nearly in line and share no denominator."""
    def between(a, b, step):
        return near(float(a + (b - a) * step / 22) + random.random() / 1e9)

    corners = []
    for (x1, y1), (x2, y2) in zip(line, line[1:]):
        corners += [(x1, y1)] + [(between(x1, x2, n), between(y1, y2, n)) for n in range(1, 22)]
    return corners + line[-1:]


def teeth():
    return [(near((n + 1) / 45), near(0.001 if n % 2 else 0.999)) for n in range(43)]


def to_the_west(y):
    line = wavy(y)
    return [(0, line[0][1])] + [(-x, y) for x, y in line[1:-1]] + [(-1, line[-1][1])]


def longest_areas():
    """Nearly 10,000 corners on each side and 2,000 crossings, at 40 digits, and most land passes."""
    old = wiggled([(0, 0)] + teeth() + [(1, 1)])
    new = wiggled([(Fraction(1, 2), -1)] + [(y, x) for x, y in teeth()] + [(1, 1)])
    lines = [to_the_west(n / 11) for n in range(9)]
    moved = lines[:1] + [to_the_west(n / 11 + 0.03) for n in range(1, 8)] + lines[8:]

    boundaries = [old + [(1, 0)], old + [(0, 1)], rectangle(0, -1, 1, 0)]
    parents = register_all(boundaries + [band(lines[n], lines[n + 1]) for n in range(8)])
    lots = [new + [(1, -1)], new + [(0, 1), (0, -1)]]
    lots += [band(moved[n], moved[n + 1]) for n in range(8)]
    filing = office.sam.replat(parents, lots, [parents[2]] * 2 + parents[4:] + parents[-1:])
    transfers = office.approve(filing, deed=DEED)["transfers"]
    assert len(transfers) == 11 and transfers == filing["transfers"]
    assert Fraction(transfers[-1]["area"]) == area(band(moved[6], lines[7]))


def deepest_lineage():
    ids = register_all([rectangle(0, 200, 1, 202), rectangle(1, 200, 2, 202)])
    for n in range(400):
        if n % 2:
            lots = [rectangle(0, 200, 1, 202), rectangle(1, 200, 2, 202)]
        else:
            lots = [rectangle(0, 200, 2, 201), rectangle(0, 201, 2, 202)]
        ids = office.approve(office.sam.replat(ids, lots, ids), deed=DEED)["lot_ids"]

    began = time.time()
    lineage = office.get(f"/parcels/{ids[0]}/lineage")
    assert (len(lineage["chain"]), len(lineage["ancestors"])) == (401, 800)
    assert time.time() - began < 1


with Office() as office:
    deepest_lineage()
    most_parents_and_lots()
    longest_areas()
