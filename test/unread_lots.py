#!/usr/bin/env python3
# One request can change how a thousand filings stand, so its cost mustn't depend on their size.
# Postgres keeps long values apart from their rows, and counts each time that it fetches one. So a few
# filings are enough to show that no statement, constraint or rule does that.
import time
from contextlib import contextmanager

from office import Office, prepare_longest_replat, psql
from shapes import most_triangles, rectangle

SESSIONS = "select pid from pg_stat_activity where datname = current_database() and usename = user"


def long_values_fetched():
    # Since Postgres 15, a session has reported all of its counts once it has ended.
    sessions = set(psql(SESSIONS).split())
    office.restart()
    while sessions & set(psql(SESSIONS).split()):
        time.sleep(0.05)
    return int(psql("""
        select sum(idx_scan) from pg_stat_all_tables where relid in (
          select reltoastrelid from pg_class where relnamespace = current_schema::regnamespace)
        """))


@contextmanager
def counting(what):
    before = long_values_fetched()
    yield
    fetched[what] = long_values_fetched() - before


with Office() as office:
    fetched = {}
    parents, lots, owner_from = prepare_longest_replat(office)
    parent, neighbor = parents[-1], parents[0]
    boundary, _ = most_triangles()
    sam = office.sam
    filings = [sam.replat(parents, lots, owner_from), sam.file(parent, lots)]

    for way in Office.CUT_OFFS:
        with counting(way):
            office.cut_off(sam, way)
        with counting(f"confirm after {way}"):
            sam = office.let_back(sam)
            for filing in filings:
                sam.confirm(filing)

    for change in [office.reject, office.reopen]:
        with counting(change.__name__):
            for filing in filings:
                change(filing)

    with counting("file"):
        rival = sam.replat([parent, neighbor], [boundary, rectangle(60, 0, 61, 1)], [parent, neighbor])
    with counting("supersede"):
        office.approve(rival)
    with counting("list"):
        assert len(office.get("/filings?status=superseded")["items"]) == len(filings)

    # This one has to read the lots, which shows that they're counted.
    with counting("show"):
        office.get(f"/filings/{filings[0]['id']}")
    assert [what for what, count in fetched.items() if count > 0] == ["show"], fetched
