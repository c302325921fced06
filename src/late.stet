// The closed months that can still be corrected, by claims and slips that come late.
import error
import json
import sql { Row }
import server/db { Tx }
import ./access
import ./minutes { Minute, Month, Span }
import ./past { correctable_count }
import ./pay { Terms }

pub data ClosedMonth is Row { month: Month, period: json.AsText<Span>, terms: json.AsText<Terms> }

// Oldest first. Each has the period and terms that it closed with, whatever the time zone is now.
pub fn correctable_months(edit tx: Tx) -> List<ClosedMonth> {
  tx.all<ClosedMonth>("""
    select month, overview->'period' as period, overview->'terms' as terms
    from {access.closed_months()} order by month desc limit {correctable_count}
    """)
    .reversed()
}

// Refuses a record from before the correctable months, and otherwise returns the time that they
// cover. That's none until a month has closed.
pub fn check_in_time(edit tx: Tx, minute: Minute) -> Span? {
  months = correctable_months(edit tx)
  starts_at = (try months.first()).period.value.starts_at
  if minute < starts_at {
    fail error.conflict("That's from before the months that can be corrected.", code: "too_late")
  }

  Span { starts_at, ends_at: months[months.size - 1].period.value.ends_at }
}
