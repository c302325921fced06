"""An office whose chaplains each have 5,000 supported claims a month. It isn't a test itself.

The slips and claims go straight into the database, since a request for each would take too long.
"""
from harness import add_chaplain, report_and_close, set_terms, sql

# What each chaplain earns from January 2024: 334 minimums, 50,000 miles, and standby for the rest.
EARNINGS = [42768, 42624, 42768, 42696, 42768, 42696]


def open_office(size):
    """Each chaplain is on call from 1 January to 1 July, on a rota of their own."""
    set_terms(per_mile=0.45, minimum_minutes=120)
    return [add_chaplain(number, 182 * 24 * 60) for number in range(size)]


def call_everyone_out(month):
    calls = f"""
        from account, generate_series(0, 4999) n,
          lateral (select '{month}-01Z'::timestamptz + n * interval '8 minutes' as at) call
        where role = 'chaplain'"""
    sql(f"insert into slip (chaplain_id, called_at) select id, at {calls}")
    sql(f"""insert into claim (chaplain_id, called_at, arrived_at, left_at, miles)
        select id, at, at, at + interval '5 minutes', 10 {calls}""")


def close_months(size, count):
    chaplains = open_office(size)
    for number, earned in enumerate(EARNINGS[:count], start=1):
        month = f"2024-{number:02}"
        call_everyone_out(month)
        report = report_and_close(month)
        assert [(own["chaplain_id"], own["due"]) for own in report["payments"]] == [(id, earned) for id, _ in chaplains]
        assert report["total"] == size * earned
        assert report["unclaimed_calls"] == report["unsupported_claims"] == []
