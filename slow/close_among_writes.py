#!/usr/bin/env python3
"""Has the built server close May for ten very busy chaplains, while the switchboard logs calls.

It takes under a minute, but needs a build that works the office out within main's max_write_pause:

    PROGRAM=tmp/main PORT=8099 DATA=$(mktemp -d) kit/bin/with-database slow/close_among_writes.py
"""
import itertools
import sys
import time
from concurrent.futures import ThreadPoolExecutor
from pathlib import Path

sys.path.insert(0, str(Path(__file__).resolve().parent.parent / "test"))
from harness import ADMIN, at, call, timed, with_server
from large_office import EARNINGS, call_everyone_out, close_months

JUNE = 152 * 24 * 60


def main():
    close_months(10, 4)
    call_everyone_out("2024-05")
    with ThreadPoolExecutor(1) as pool:
        closing = pool.submit(timed, "POST", "/months/2024-05/close")
        for logged in itertools.count(1):
            call(ADMIN, "POST", "/slips", {"chaplain_id": 2, "called_at": at(JUNE + logged)})
            time.sleep(0.2)
            if closing.done():
                break

    assert closing.result()["total"] == 10 * EARNINGS[4]
    assert len(timed("GET", "/months/2024-06")["unclaimed_calls"]) == logged


with_server(main)
