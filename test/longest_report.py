#!/usr/bin/env python3
# Lots that cross 25,600 times, at points of hundreds of digits, and aren't quite too tangled. Each
# route that lists defects has to find room for them all.
import random

from office import Office
from shapes import near


def spike(n):
    corners = [(n, 0), (n + 2, 0), (n + 1, 0.9)]
    return [(near(x / 400), near(y + random.random() / 1000)) for x, y in corners]


spikes = [spike(n) for n in range(4, 324, 4)]
across = [[(y, x) for x, y in lot] for lot in spikes]
covers = [[(-n, -n), (n, -n), (n, n), (-n, n)] for n in [1, 2]]

# A filing with more edges is allowed more crossings.
far_off = [[(n, 9), (n + 1, 9), (n, 10)] for n in range(3160)]

with Office() as office:
    parent = office.register([(5, 5), (6, 5), (5, 6)])
    filing = office.sam.file(parent, spikes + across + covers + far_off)
    assert len(filing["defects"]) > 50_000
    assert office.get(f"/filings/{filing['id']}/defects")["defects"] == filing["defects"]
    assert office.approve(filing, 422)["defects"] == filing["defects"]
    del filing

    # A replat's parents add edges too, but those don't allow it a longer report.
    strips = [[(x, y) for x in range(998)] + [(997, y + 1), (0, y + 1)] for y in range(20, 30)]
    parents = [office.register(strip) for strip in strips]
    more = [spike(n) for n in range(324, 396, 4)]
    lots = spikes + across + more + [[(y, x) for x, y in lot] for lot in more] + covers + far_off[36:]
    assert office.sam.replat(parents, lots, parents[:1] * len(lots), 422)["code"] == "too_tangled"
