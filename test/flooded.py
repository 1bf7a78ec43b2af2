#!/usr/bin/env python3
# Cutting a surveyor off writes their filings, so it conflicts with a thief who is still filing. It
# has to get through anyway, and hold all that was saved, up to the most that may be pending.
import threading
from concurrent.futures import ThreadPoolExecutor

from office import Office, Surveyor, filing_body, send

THIEVES = 8
TRIANGLE = [(0, 0), (1, 0), (0, 1)]


def flood(token, has_begun):
    """Files and confirms until the sign-in ends."""
    body = filing_body(parent, [TRIANGLE])
    while True:
        status, reply = send(token, "POST", "/filings", body)
        if status == 401:
            return
        assert status == 201 or reply["code"] == "too_many_pending", (status, reply)
        if status == 201:
            send(token, "POST", f"/filings/{reply['id']}/confirm")
        has_begun.release()


with ThreadPoolExecutor(THIEVES) as pool, Office() as office:
    parent = office.register(TRIANGLE)
    for head_start in [10, 10, 10, 100, 1000]:
        token, has_begun = Surveyor("sam").token, threading.Semaphore(0)
        thieves = [pool.submit(flood, token, has_begun) for _ in range(THIEVES)]
        for _ in range(head_start):
            assert has_begun.acquire(timeout=60)
        office.cut_off(office.sam, "end sign-ins")
        for thief in thieves:
            thief.result()
        assert all(filing["is_held"] for filing in office.filings("status=pending"))
    assert len(office.filings("status=pending")) == 1000
