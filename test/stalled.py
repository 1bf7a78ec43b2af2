#!/usr/bin/env python3
# A slow or busy machine takes longer over geometry, and its transaction waits meanwhile. This stands
# in for one by pausing the server partway through a request, which still has to get its answer.
import signal
import threading
import time

from office import Office, wavy_bands

PAUSE_SECONDS = 4


def pause():
    office.server.send_signal(signal.SIGSTOP)
    time.sleep(PAUSE_SECONDS)
    office.server.send_signal(signal.SIGCONT)


with Office() as office:
    whole, lots = wavy_bands()
    filing = office.file(office.register(whole), lots)
    threading.Timer(0.5, pause).start()
    assert len(office.approve(filing)["lot_ids"]) == len(lots)
