#!/usr/bin/env python3
"""Takes the built server through a very busy month, with many callers at once, and closes it.

Fifty chaplains each have a rota to themselves, and one of them has the most claims that can be open.
In a later month that chaplain has as many again, which all overlap and so share one journey. In the
month after, every other one is by phone.
"""
from concurrent.futures import ThreadPoolExecutor

from harness import (
    ADMIN, MONTH_MINUTES, add_chaplain, at, call, call_out, report_and_close, set_terms, timed, with_server,
)


def main():
    set_terms(per_mile=0.5, minimum_minutes=80)
    busiest, *others = [add_chaplain(number) for number in range(50)]

    # The busiest is called every 8 minutes, so ten calls share each minimum. The others get one a day.
    calls = [(busiest, 8 * n) for n in range(5000)]
    calls += [(chaplain, day * 1440) for day in range(31) for chaplain in others]
    with ThreadPoolExecutor(4) as pool:
        list(pool.map(lambda args: call_out(*args), calls))

    closed = report_and_close("2024-01")
    assert closed["unclaimed_calls"] == closed["unsupported_claims"] == closed["uncovered"] == []
    for payment, (visits, journeys) in zip(closed["payments"], [(500, 5000)] + [(31, 31)] * 49, strict=True):
        callout = visits * 80
        standby = MONTH_MINUTES - callout
        pay = payment["pay"]
        assert (pay["standby_minutes"], pay["callout_minutes"]) == (standby, callout), payment
        assert pay["total"] == standby // 20 + callout // 2 + journeys, payment

    assert len(timed("GET", f"/months/2024-01/statements/{busiest[0]}")["paid_calls"]) == 5000
    assert timed("POST", "/months/2024-02/close")["total"] == 0

    march = (31 + 29) * 24 * 60
    shift = {"starts_at": at(march), "ends_at": at(march + MONTH_MINUTES)}
    call(ADMIN, "POST", "/shifts", {**shift, "rota_id": 1, "chaplain_id": busiest[0]})
    with ThreadPoolExecutor(4) as pool:
        list(pool.map(lambda n: call_out(busiest, march + 8 * n, stay=10, miles=n % 1000), range(5000)))
    assert timed("POST", "/months/2024-03/close")["payments"][0]["pay"]["miles"] == 999

    # Each conversation lasts from one visit to the next, and joins neither their minimums nor their miles.
    april = march + MONTH_MINUTES
    shift = {"starts_at": at(april), "ends_at": at(april + 30 * 24 * 60)}
    call(ADMIN, "POST", "/shifts", {**shift, "rota_id": 1, "chaplain_id": busiest[0]})
    with ThreadPoolExecutor(4) as pool:
        list(pool.map(lambda n: call_out(busiest, april + 16 * n), range(2500)))
        list(pool.map(lambda n: call_out(busiest, april + 16 * n + 5, 12, 0, by_phone=True), range(2500)))
    paid = timed("GET", f"/months/2024-04/statements/{busiest[0]}")["paid_calls"]
    assert sum(own["minimum_ends_at"] is not None for own in paid) == 500
    pay = timed("POST", "/months/2024-04/close")["payments"][0]["pay"]
    assert (pay["callout_minutes"], pay["miles"]) == (500 * 80 + 1, 5000), pay


with_server(main)
