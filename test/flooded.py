#!/usr/bin/env python3
# Cutting a surveyor off writes their filings, so it conflicts with a thief who is still filing. It
# has to get through anyway, and hold all that was saved, up to the most that may be pending.
import threading
from concurrent.futures import ThreadPoolExecutor

from office import Office, log_in, ring, send

THIEVES = 8
TRIANGLE = [(0, 0), (1, 0), (0, 1)]


def flood(token, has_begun):
    """Files and confirms until the sign-in ends."""
    body = {"parent_id": parent, "lots": [ring(TRIANGLE)]}
    while True:
        status, reply = send(token, "POST", "/filings", body)
        if status == 401:
            return
        assert status == 201 or reply["code"] == "too_many_pending", (status, reply)
        if status == 201:
            send(token, "POST", f"/filings/{reply['id']}/confirm")
        has_begun.release()


def pending(after=""):
    page = office.get(f"/filings?status=pending&after={after}")
    return page["items"] + (pending(page["next"]) if page.get("next") else [])


with ThreadPoolExecutor(THIEVES) as pool, Office() as office:
    parent = office.register(TRIANGLE)
    for head_start in [10, 10, 10, 100, 1000]:
        token, has_begun = log_in("sam"), threading.Semaphore(0)
        thieves = [pool.submit(flood, token, has_begun) for _ in range(THIEVES)]
        for _ in range(head_start):
            assert has_begun.acquire(timeout=60)
        office.cut_off("end sign-ins")
        for thief in thieves:
            thief.result()
        assert all(filing["is_held"] for filing in pending())
    assert len(pending()) == 1000
