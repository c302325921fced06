// Reads and saves the closed months, and their payslips.
import json
import sql { Row }
import server/db { Tx }
import server/http { SignedIn }
import ./access
import ./matching { Slip }
import ./minutes { Month, Span }
import ./past { ClosedMonth, correctable_count }
import ./pay { Terms }
import ./payslips { Corrections, Payslip, Statement, UnsupportedClaim }

// ## Which months are closed

// Oldest first, so the last is the last closed month.
pub fn correctable(edit tx: Tx) -> List<ClosedMonth> {
  latest(edit tx, access.closed_months(), correctable_count).reversed()
}

pub fn last_before(edit tx: Tx, month: Month) -> ClosedMonth? {
  latest(edit tx, access.closed_months().where("month < {month}"), 1).first()
}

data ClosedMonthRow is Row { month: Month, period: json.AsText<Span>, terms: json.AsText<Terms> }

fn latest(edit tx: Tx, rows: sql.Rows<access.PublicMonth>, count: Int) -> List<ClosedMonth> {
  tx.all<ClosedMonthRow>("""
    select month, overview->'period' as period, overview->'terms' as terms
    from {rows} order by month desc limit {count}
    """)
    .map(saved => ClosedMonth {
      month: saved.month,
      period: saved.period.value,
      terms: saved.terms.value,
    })
}

// ## Payslips
// These return only what the user may see, whichever chaplains are asked for.

data PayslipRow is Row {
  statement: json.AsText<Statement>,
  unsupported_next_month: json.AsText<List<UnsupportedClaim>>,
  corrections: json.AsText<Corrections>,
}

pub fn payslips(edit tx: Tx, user: SignedIn<Text>, month: Month, ids: [Int]) -> List<Payslip> {
  rows = access.closed_statements_of(user).where("month = {month} and chaplain_id = any({ids})")
  tx.all<PayslipRow>(
    "select statement, unsupported_next_month, corrections from {rows} order by chaplain_id"
  )
    .map(saved => Payslip {
      statement: saved.statement.value,
      unsupported_next_month: saved.unsupported_next_month.value,
      corrections: saved.corrections.value,
    })
}

// The statements of a month that's too old to correct, as they were last reworked. The third close
// after it saved them, unless that was an earlier release's.
pub fn settled_statements(
  edit tx: Tx,
  user: SignedIn<Text>,
  month: Month,
  ids: [Int],
) -> List<Statement> {
  settling = month.plus_months(correctable_count) else panic("that month has closed")
  tx.all<json.AsText<Statement>>("""
    select distinct on (chaplain_id) case when month = {month} then statement else settled end
    from {access.closed_statements_of(user)}
    where chaplain_id = any({ids}) and (month = {month} or month = {settling} and settled is not null)
    order by chaplain_id, month desc
    """)
    .map(saved => saved.value)
}

// The calls of its own that a month listed as unclaimed when it closed.
pub fn calls_listed_by(edit tx: Tx, user: SignedIn<Text>, month: Month, ids: [Int]) -> List<Slip> {
  tx.all<json.AsText<List<Slip>>>("""
    select statement->'unclaimed_calls' from {access.closed_statements_of(user)}
    where chaplain_id = any({ids}) and month = {month}
    """)
    .flat_map(saved => saved.value)
}
