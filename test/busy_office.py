#!/usr/bin/env python3
"""Gives ten chaplains 5,000 supported claims a month, and has the built server close the first three.

The slips and claims go straight into the database, since a request for each would take too long.
slow/largest_office.py goes on to June, for an office of any size.
"""
import os
import subprocess

from busy_month import ADMIN, add_chaplain, call, timed, wait_until_up, with_server

# What each chaplain earns from January 2024: 334 minimums, 50,000 miles, and standby for the rest.
EARNINGS = [42768, 42624, 42768, 42696, 42768, 42696]


def sql(statement):
    subprocess.run(["psql", "-qX", os.environ["DATABASE_URL"], "-c", statement], check=True)


def open_office(size):
    """Each chaplain is on call from 1 January to 1 July, on a rota of their own."""
    wait_until_up()
    terms = {"standby_per_hour": 3, "callout_per_hour": 30, "per_mile": 0.45, "minimum_minutes": 120}
    call(ADMIN, "PUT", "/terms/2024-01", terms)
    return [add_chaplain(number, 182 * 24 * 60) for number in range(size)]


def call_everyone_out(month):
    calls = f"""
        from account, generate_series(0, 4999) n,
          lateral (select '{month}-01Z'::timestamptz + n * interval '8 minutes' as at) call
        where role = 'chaplain'"""
    sql(f"insert into slip (chaplain_id, called_at) select id, at {calls}")
    sql(f"""insert into claim (chaplain_id, called_at, arrived_at, left_at, miles)
        select id, at, at, at + interval '5 minutes', 10 {calls}""")


def report_and_close(month):
    preview = timed("GET", f"/months/{month}")
    closed = timed("POST", f"/months/{month}/close")
    assert closed == timed("GET", f"/months/{month}") == {**preview, "closed_at": closed["closed_at"]}
    return closed


def close_months(size, count):
    chaplains = open_office(size)
    for number, earned in enumerate(EARNINGS[:count], start=1):
        month = f"2024-{number:02}"
        call_everyone_out(month)
        report = report_and_close(month)
        assert [(own["chaplain_id"], own["due"]) for own in report["payments"]] == [(id, earned) for id, _ in chaplains]
        assert report["total"] == size * earned
        assert report["unclaimed_calls"] == report["unsupported_claims"] == []


if __name__ == "__main__":
    with_server(lambda: close_months(10, 3))
