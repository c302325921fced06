#!/usr/bin/env python3
"""Takes the built server through a very busy month, with many callers at once, and closes it.

Fifty chaplains each have a rota to themselves, and one of them has the most claims that can be open.
In a later month that chaplain has as many again, which all overlap and so share one journey. In the
month after, every other one is by phone.
"""
import http.client
import json
import os
import subprocess
import time
from concurrent.futures import ThreadPoolExecutor
from datetime import datetime, timedelta, timezone

ADMIN = "the admin's token for this script"
MONTH_MINUTES = 31 * 24 * 60


def call(token, method, path, body=None):
    connection = http.client.HTTPConnection("127.0.0.1", int(os.environ["PORT"]), timeout=600)
    headers = {"authorization": f"Bearer {token}", "content-type": "application/json"}
    connection.request(method, path, body and json.dumps(body), headers)
    reply = connection.getresponse()
    text = reply.read()
    connection.close()
    assert reply.status < 300, (method, path, reply.status, text)
    return json.loads(text) if text else None


def at(minute):
    return (datetime(2024, 1, 1, tzinfo=timezone.utc) + timedelta(minutes=minute)).isoformat()


def wait_until_up():
    for _ in range(300):
        try:
            return call(ADMIN, "GET", "/terms")
        except ConnectionError:
            time.sleep(0.1)
    raise SystemExit("the server didn't start")


def add_chaplain(number, on_call_until=MONTH_MINUTES):
    id = call(ADMIN, "POST", "/accounts", {"name": f"Chaplain {number}", "role": "chaplain"})["id"]
    rota = call(ADMIN, "POST", "/rotas", {"name": f"Rota {number}"})["id"]
    call(ADMIN, "PUT", f"/rotas/{rota}/chaplains/{id}")
    shift = {"rota_id": rota, "chaplain_id": id, "starts_at": at(0), "ends_at": at(on_call_until)}
    call(ADMIN, "POST", "/shifts", shift)
    return id, call(ADMIN, "POST", f"/accounts/{id}/token")["token"]


def call_out(chaplain, minute, stay=5, miles=2, **rest):
    id, token = chaplain
    call(ADMIN, "POST", "/slips", {"chaplain_id": id, "called_at": at(minute)})
    times = {"called_at": at(minute), "arrived_at": at(minute), "left_at": at(minute + stay)}
    call(token, "POST", "/claims", {**times, "miles": miles, **rest})


def timed(method, path):
    began = time.monotonic()
    reply = call(ADMIN, method, path)
    print(f"{method} {path} took {time.monotonic() - began:.2f} s")
    return reply


def main():
    wait_until_up()
    terms = {"standby_per_hour": 3, "callout_per_hour": 30, "per_mile": 0.5, "minimum_minutes": 80}
    call(ADMIN, "PUT", "/terms/2024-01", terms)
    busiest, *others = [add_chaplain(number) for number in range(50)]

    # The busiest is called every 8 minutes, so ten calls share each minimum. The others get one a day.
    calls = [(busiest, 8 * n) for n in range(5000)]
    calls += [(chaplain, day * 1440) for day in range(31) for chaplain in others]
    with ThreadPoolExecutor(4) as pool:
        list(pool.map(lambda args: call_out(*args), calls))

    preview = timed("GET", "/months/2024-01")
    closed = timed("POST", "/months/2024-01/close")
    assert closed == timed("GET", "/months/2024-01") == {**preview, "closed_at": closed["closed_at"]}
    assert closed["unclaimed_calls"] == closed["unsupported_claims"] == closed["uncovered"] == []
    for payment, (visits, journeys) in zip(closed["payments"], [(500, 5000)] + [(31, 31)] * 49, strict=True):
        callout = visits * 80
        standby = MONTH_MINUTES - callout
        pay = payment["pay"]
        assert (pay["standby_minutes"], pay["callout_minutes"]) == (standby, callout), payment
        assert pay["total"] == standby // 20 + callout // 2 + journeys, payment

    assert len(timed("GET", f"/months/2024-01/statements/{busiest[0]}")["paid_calls"]) == 5000
    assert timed("POST", "/months/2024-02/close")["total"] == 0

    march = (31 + 29) * 24 * 60
    shift = {"starts_at": at(march), "ends_at": at(march + MONTH_MINUTES)}
    call(ADMIN, "POST", "/shifts", {**shift, "rota_id": 1, "chaplain_id": busiest[0]})
    with ThreadPoolExecutor(4) as pool:
        list(pool.map(lambda n: call_out(busiest, march + 8 * n, stay=10, miles=n % 1000), range(5000)))
    assert timed("POST", "/months/2024-03/close")["payments"][0]["pay"]["miles"] == 999

    # Each conversation lasts from one visit to the next, and joins neither their minimums nor their miles.
    april = march + MONTH_MINUTES
    shift = {"starts_at": at(april), "ends_at": at(april + 30 * 24 * 60)}
    call(ADMIN, "POST", "/shifts", {**shift, "rota_id": 1, "chaplain_id": busiest[0]})
    with ThreadPoolExecutor(4) as pool:
        list(pool.map(lambda n: call_out(busiest, april + 16 * n), range(2500)))
        list(pool.map(lambda n: call_out(busiest, april + 16 * n + 5, 12, 0, by_phone=True), range(2500)))
    paid = timed("GET", f"/months/2024-04/statements/{busiest[0]}")["paid_calls"]
    assert sum(own["minimum_ends_at"] is not None for own in paid) == 500
    pay = timed("POST", "/months/2024-04/close")["payments"][0]["pay"]
    assert (pay["callout_minutes"], pay["miles"]) == (500 * 80 + 1, 5000), pay


def with_server(scene):
    with open("server.log", "w") as log:
        server = subprocess.Popen([os.environ["PROGRAM"]], env={**os.environ, "ADMIN_TOKEN": ADMIN}, stderr=log)
        try:
            scene()
        finally:
            server.terminate()
            server.wait()


if __name__ == "__main__":
    with_server(main)
