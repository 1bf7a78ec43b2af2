#!/usr/bin/env python3
# One request can change how a thousand filings stand, so its cost mustn't depend on their size.
# Postgres keeps long values apart from their rows, and counts each time that it fetches one. So a few
# filings are enough to show that no statement, constraint or rule does that.
import time
from contextlib import contextmanager

from office import Office, call, psql, rectangle, ring

SESSIONS = "select pid from pg_stat_activity where datname = current_database() and usename = user"


def long_values_fetched():
    # Since Postgres 15, a session has reported all of its counts once it has ended.
    sessions = set(psql(SESSIONS).split())
    office.restart()
    while sessions & set(psql(SESSIONS).split()):
        time.sleep(0.05)
    return int(psql("""
        select sum(idx_scan) from pg_stat_all_tables where relid in (
          select reltoastrelid from pg_class where relnamespace = current_schema::regnamespace)
        """))


@contextmanager
def counting(what):
    before = long_values_fetched()
    yield
    fetched[what] = long_values_fetched() - before


with Office() as office:
    fetched = {}
    replat, boundary = office.longest_replat()
    parent, neighbor = replat["parent_ids"][-1], replat["parent_ids"][0]
    ordinary = {"parent_id": parent, "lots": replat["lots"]}
    filings = [call(office.surveyor, "POST", "/filings", body, 201) for body in [replat, ordinary]]

    for way in Office.CUT_OFFS:
        with counting(way):
            office.cut_off(way)
        with counting(f"confirm after {way}"):
            token = office.let_back()
            for filing in filings:
                call(token, "POST", f"/filings/{filing['id']}/confirm", status=204)

    for change in [office.reject, office.reopen]:
        with counting(change.__name__):
            for filing in filings:
                change(filing)

    with counting("file"):
        rival = office.replat([parent, neighbor], [boundary, rectangle(60, 0, 61, 1)], [parent, neighbor])
    with counting("supersede"):
        office.approve(rival)
    with counting("list"):
        assert len(office.get("/filings?status=superseded")["items"]) == len(filings)

    # This one has to read the lots, which shows that they're counted.
    with counting("show"):
        office.get(f"/filings/{filings[0]['id']}")
    assert [what for what, count in fetched.items() if count > 0] == ["show"], fetched
