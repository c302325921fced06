// The closed months that can still be corrected.
import json
import sql { Row }
import server/db { Tx }
import ./access
import ./minutes { Month, Span }
import ./pay { Terms }

pub const correctable_count = 3

pub data ClosedMonth is Row { month: Month, period: json.AsText<Span>, terms: json.AsText<Terms> }

// Oldest first. Each has the period and terms that it closed with, whatever the time zone is now.
pub fn correctable_months(edit tx: Tx) -> List<ClosedMonth> {
  tx.all<ClosedMonth>("""
    select month, overview->'period' as period, overview->'terms' as terms
    from {access.closed_months()} order by month desc limit {correctable_count}
    """)
    .reversed()
}
