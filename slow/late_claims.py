#!/usr/bin/env python3
"""Gives one month of the built server the most claims that it can get, which all share one journey.

That's 5,000 on time, and 5,000 late before each of the next three closes. It takes a few minutes:

    PROGRAM=tmp/main PORT=8099 DATA=$(mktemp -d) kit/bin/with-database slow/late_claims.py
"""
import sys
from concurrent.futures import ThreadPoolExecutor
from pathlib import Path

sys.path.insert(0, str(Path(__file__).resolve().parent.parent / "test"))
from harness import add_chaplain, call_out, set_terms, timed, with_server


def send_claims(chaplain, batch):
    """Each batch's largest claim is 1,000 miles longer, and its last ends two minutes later."""
    calls = [(8 * n + 2 * batch, 10, 1000 * batch + n % 1000) for n in range(5000)]
    with ThreadPoolExecutor(4) as pool:
        list(pool.map(lambda args: call_out(chaplain, *args), calls))


def main():
    set_terms(per_mile=0.5, minimum_minutes=80)
    chaplain = add_chaplain(0)
    send_claims(chaplain, 0)
    assert timed("POST", "/months/2024-01/close")["payments"][0]["pay"]["miles"] == 999

    for batch, month in enumerate(["2024-02", "2024-03", "2024-04"], start=1):
        send_claims(chaplain, batch)
        [entry] = timed("GET", f"/months/{month}/statements/{chaplain[0]}")["arrears"]
        assert (entry["month"], len(entry["paid_calls"])) == ("2024-01", 5000 * (batch + 1))
        assert (entry["pay"]["miles"], entry["pay"]["callout_minutes"]) == (1000, 2), entry["pay"]
        assert timed("GET", f"/months/{month}")["total"] == entry["pay"]["total"] == 500.9
        assert timed("POST", f"/months/{month}/close")["total"] == 500.9

    assert timed("GET", "/months/2024-05")["total"] == 0


with_server(main)
