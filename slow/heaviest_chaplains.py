#!/usr/bin/env python3
"""Has the built server close for eleven chaplains who are each as costly as the limits allow.

Each has a slip for every minute, and January gets 5,000 claims before each of four closes, which all
share one journey. It takes a few minutes:

    PROGRAM=tmp/main PORT=8099 DATA=$(mktemp -d) kit/bin/with-database slow/heaviest_chaplains.py
"""
import sys
from pathlib import Path

sys.path.insert(0, str(Path(__file__).resolve().parent.parent / "test"))
from harness import report_and_close, sql, timed, with_server
from large_office import open_office


def main():
    chaplains = open_office(11)
    for number, days in enumerate([31, 29, 31, 30, 31], start=1):
        month = f"2024-{number:02}"
        sql(f"""insert into slip (chaplain_id, called_at)
            select id, '{month}-01Z'::timestamptz + n * interval '1 minute'
            from account, generate_series(0, {days * 1440 - 1}) n where role = 'chaplain'""")
        if number <= 4:
            sql(f"""insert into claim (chaplain_id, called_at, arrived_at, left_at, miles)
                select id, at, at, at + interval '10 minutes', {1000 * number}
                from account, generate_series(0, 4999) n, lateral
                  (select '2024-01-01Z'::timestamptz + (8 * n + {number}) * interval '1 minute' as at) call
                where role = 'chaplain'""")

        statement = timed("GET", f"/months/{month}/statements/{chaplains[0][0]}")
        miles = statement["pay"]["miles"] + sum(entry["pay"]["miles"] for entry in statement["arrears"])
        assert miles == (1000 if number <= 4 else 0)
        report = report_and_close(month)
        assert [own["due"] for own in report["payments"]] == [statement["due"]] * len(chaplains)
        assert len(report["unclaimed_calls"]) == len(chaplains) * (days * 1440 - (5000 if number == 1 else 0))


with_server(main)
