#!/usr/bin/env python3
# A slow or busy machine takes longer over geometry, and its transaction waits meanwhile. This stands
# in for one by pausing the server partway through a request, which still has to be saved. It tries
# each route that does geometry in a transaction and then writes.
import signal
import threading
import time

from office import Office
from shapes import area, wavy_bands

PAUSE_SECONDS = 4


def pause():
    office.server.send_signal(signal.SIGSTOP)
    time.sleep(PAUSE_SECONDS)
    office.server.send_signal(signal.SIGCONT)


def paused_after(seconds, request):
    timer = threading.Timer(seconds, pause)
    timer.start()
    try:
        return request()
    finally:
        timer.join()


def timed(request):
    began = time.time()
    return request(), time.time() - began


with Office() as office:
    whole, lots = wavy_bands()
    parent, seconds = timed(lambda: office.register(whole))
    other = paused_after(seconds / 2, lambda: office.register([(x, -y) for x, y in whole]))

    smaller = [(x, -y) for x, y in lots[0]]
    corrected = paused_after(seconds / 2, lambda: office.correct(other, smaller))
    assert corrected["area"] == str(area(smaller))

    filing, seconds = timed(lambda: office.sam.file(parent, lots))
    assert len(paused_after(seconds / 2, lambda: office.approve(filing))["lot_ids"]) == len(lots)
