#!/usr/bin/env python3
# Sends the built server the largest requests that its limits allow, and checks its exact areas
# against Python's.
import random
from fractions import Fraction

from office import Office
from shapes import area, band, most_triangles, near, ring, wavy, wavy_bands


def crossed_lots(parent, lots):
    """The lots that are named when a filing is too tangled."""
    refused = office.sam.file(parent, lots, 422)
    assert refused["code"] == "too_tangled"
    return [defect["lot"] for defect in refused["defects"]]


def most_lots():
    whole, lots = most_triangles()
    parent = office.register(whole)
    assert office.sam.file(parent, lots + lots[:2], 400)["field"] == "lots"

    # Every other lot is missing, and each gap is named.
    defects = office.sam.file(parent, lots[::2])["defects"]
    assert [d["kind"] for d in defects].count("gap") == len(lots) // 2

    # Thousands of lots lie on top of each other, all from one corner.
    pile = [[(10, 0), (59, n), (59, 9999 - n)] for n in range(3333)]
    assert crossed_lots(parent, pile) == []
    bow_ties = [[(10, 0), (59, 9999 - n), (59, n), (10, 1)] for n in range(2500)]
    assert crossed_lots(parent, bow_ties) == list(range(1, 2501))

    ids = office.approve(office.sam.file(parent, lots))["lot_ids"]
    assert len(set(ids)) == len(lots)
    assert office.get(f"/parcels/{ids[-1]}")["boundary"] == ring(lots[-1])
    assert len(office.get("/parcels?x=20&y=20")["items"]) == 1 + 6
    return ids[-1]


def most_lots_abreast():
    """A fan of 3,333 triangles, which one line from south to north can cut all at once."""
    parent = office.register([(100, 0), (200, 0), (200 + 3333, 3333)])
    fan = [[(100, 0), (200 + n, n), (201 + n, n + 1)] for n in range(3333)]
    assert [d["kind"] for d in office.sam.file(parent, fan[:-1])["defects"]] == ["gap", "areas_differ"]
    assert len(office.approve(office.sam.file(parent, fan))["lot_ids"]) == len(fan)


def longest_fractions():
    """Ten bands of 1,000 corners, between wavy lines whose coordinates share no denominator."""
    whole, lots = wavy_bands()
    parent = office.register(whole)
    office.correct(parent, whole)

    # Each lot was surveyed by itself, so its neighbor's edges cross it thousands of times.
    apart = [band(wavy(n / 11), wavy((n + 1) / 11)) for n in range(10)]
    filing = office.sam.file(parent, apart)
    assert len(filing["defects"]) > 1000
    report = office.sam.get(f"/filings/{filing['id']}/defects")
    assert report["defects"] == filing["defects"]
    assert office.approve(filing, 422)["defects"] == filing["defects"]

    scribble = [(near(random.random()), near(random.random())) for _ in range(1000)]
    assert crossed_lots(parent, [scribble] * 10) == list(range(1, 11))
    assert crossed_lots(parent, [scribble] + lots[1:]) == [1]

    filing = office.sam.file(parent, lots)
    assert filing["defects"] == []
    office.reject(filing)
    office.reopen(filing)
    assert office.get(f"/filings/{filing['id']}")["lots"] == [ring(lot) for lot in lots]
    last = office.approve(filing)["lot_ids"][-1]
    assert Fraction(office.get(f"/parcels/{last}")["area"]) == area(lots[-1])
    assert len(office.get("/parcels?x=1/2&y=1/2&sort=area")["items"]) == 2


def long_record():
    """A filing is rejected again and again, for the longest reasons."""
    triangle = [(-19, 0), (-18, 0), (-18, 1)]
    filing = office.sam.file(office.register(triangle), [triangle])
    reasons = [f"{n:03}" + "\U0001F4D0" * 1997 for n in range(200)]
    for reason in reasons:
        office.reject(filing, reason)
        office.reopen(filing)
    shown = office.get(f"/filings/{filing['id']}")
    assert [entry["reason"] for entry in shown["reopenings"]] == reasons
    office.approve(filing)


def most_pending_filings():
    triangle, other = [(-9, 0), (-8, 0), (-8, 1)], [(-9, 0), (-8, 1), (-9, 1)]
    parent, beside = office.register(triangle), office.register(other)
    too_late = office.sam.file(beside, [other])
    unas = office.add_surveyor("una").file(parent, [triangle])
    rejected = office.sam.file(parent, [triangle])
    for filing in [unas, rejected, too_late]:
        office.reject(filing)
    office.approve(office.sam.file(beside, [other]))

    filings = [office.sam.file(parent, [triangle]) for _ in range(1000)]
    assert office.sam.file(parent, [triangle], 409)["code"] == "too_many_pending"

    # A reopened filing needs a place among its own surveyor's, and takes it. That's checked last.
    assert office.reopen(filings[0], 409)["code"] == "not_rejected"
    assert office.reopen(too_late, 409)["code"] == "retired"
    office.reopen(unas)
    assert office.reopen(rejected, 409)["code"] == "too_many_pending"
    office.reject(filings[0])
    office.reopen(rejected)
    assert office.sam.file(parent, [triangle], 409)["code"] == "too_many_pending"

    office.approve(filings[-1])
    assert office.get("/filings?status=pending")["items"] == []


with Office() as office:
    lot = most_lots()
    most_lots_abreast()
    longest_fractions()
    long_record()
    most_pending_filings()

    # The register and the sign-ins outlast a kill.
    office.restart()
    assert len(office.get(f"/parcels/{lot}/lineage")["chain"]) == 2
