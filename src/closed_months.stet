// Reads and saves the closed months, and their payslips.
import json
import sql { Row }
import server/db { Tx }
import server/http { SignedIn }
import server/row
import ./access { Coordinator }
import ./matching { Slip }
import ./minutes { Month, Span }
import ./past { ClosedMonth, correctable_count }
import ./pay { Terms }
import ./payslips { Corrections, Payslip, Statement, UnsupportedClaim }
import ./reckoning { Reckoning }
import ./reports { Overview }
import ./swaps { Swap }

// ## Which months are closed

// Oldest first, so the last is the last closed month.
pub fn correctable(edit tx: Tx) -> List<ClosedMonth> {
  latest(edit tx, access.closed_months(), correctable_count).reversed()
}

pub fn last_before(edit tx: Tx, month: Month) -> ClosedMonth? {
  latest(edit tx, access.closed_months().where("month < {month}"), 1).first()
}

data ClosedMonthRow is Row { month: Month, period: json.AsText<Span>, terms: json.AsText<Terms> }

fn latest(edit tx: Tx, rows: sql.Rows<access.PublicMonth>, count: Int) -> List<ClosedMonth> {
  tx.all<ClosedMonthRow>("""
    select month, overview->'period' as period, overview->'terms' as terms
    from {rows} order by month desc limit {count}
    """)
    .map(saved => ClosedMonth {
      month: saved.month,
      period: saved.period.value,
      terms: saved.terms.value,
    })
}

// ## Their reports

pub fn overview(edit tx: Tx, month: Month) -> Overview? {
  saved = tx.one<json.AsText<Overview>>(
    "select overview from {access.closed_months()} where month = {month}"
  )
  saved?.value
}

// The swaps that were pending when a closed month closed, and that its close ended.
pub fn ended_swaps(edit tx: Tx, coordinator: Coordinator, month: Month) -> List<Swap> {
  rows = access.closed_months_in_full(coordinator).where("month = {month}")
  row.required(tx.one<json.AsText<List<Swap>>>("select pending_swaps from {rows}")).value
}

// ## Their payslips
// These return only what the user may see, whichever chaplains are asked for.

// This doesn't ask who is a chaplain now, since that could change what a closed month shows.
pub fn payees(edit tx: Tx, user: SignedIn<Text>, month: Month) -> List<Int> {
  tx.all<Int>(
    "select chaplain_id from {access.closed_statements_of(user)} where month = {month} order by 1"
  )
}

data PayslipRow is Row {
  statement: json.AsText<Statement>,
  unsupported_next_month: json.AsText<List<UnsupportedClaim>>,
  corrections: json.AsText<Corrections>,
}

pub fn payslips(edit tx: Tx, user: SignedIn<Text>, month: Month, ids: [Int]) -> List<Payslip> {
  rows = access.closed_statements_of(user).where("month = {month} and chaplain_id = any({ids})")
  tx.all<PayslipRow>(
    "select statement, unsupported_next_month, corrections from {rows} order by chaplain_id"
  )
    .map(saved => Payslip {
      statement: saved.statement.value,
      unsupported_next_month: saved.unsupported_next_month.value,
      corrections: saved.corrections.value,
    })
}

// A settled month's statements, as they were last reworked. The close that settled it saved them,
// unless that was an earlier release's.
pub fn settled_statements(
  edit tx: Tx,
  user: SignedIn<Text>,
  month: Month,
  ids: [Int],
) -> List<Statement> {
  settling = month.plus_months(correctable_count) else panic("that month has closed")
  tx.all<json.AsText<Statement>>("""
    select distinct on (chaplain_id) case when month = {month} then statement else settled end
    from {access.closed_statements_of(user)}
    where chaplain_id = any({ids}) and (month = {month} or month = {settling} and settled is not null)
    order by chaplain_id, month desc
    """)
    .map(saved => saved.value)
}

// The calls of its own that a month listed as unclaimed when it closed.
pub fn calls_listed_by(edit tx: Tx, user: SignedIn<Text>, month: Month, ids: [Int]) -> List<Slip> {
  tx.all<json.AsText<List<Slip>>>("""
    select statement->'unclaimed_calls' from {access.closed_statements_of(user)}
    where chaplain_id = any({ids}) and month = {month}
    """)
    .flat_map(saved => saved.value)
}

// ## Closing a month

// The database refuses the close unless it then saves exactly `payslip_count` payslips.
pub fn save_month(
  edit tx: Tx,
  coordinator: Coordinator,
  overview: Overview,
  pending_swaps: List<Swap>,
  payslip_count: Int,
) {
  closed_by = access.id_of(http.caller_of_staff(coordinator))
  tx.execute("""
    insert into {access.closed_months_to_edit(coordinator)}
      (month, ends_at, closed_by, overview, pending_swaps, statement_count)
    values
      ({overview.month}, {overview.period.ends_at}, {closed_by}, {json.AsText(overview)},
        {json.AsText(pending_swaps)}, {payslip_count})
    """)
}

// The same row keeps the chaplain's statement for the month that this close settles.
pub fn save_payslip(edit tx: Tx, coordinator: Coordinator, month: Month, reckoning: Reckoning) {
  Payslip { statement, unsupported_next_month, corrections } = reckoning.payslip
  settled = reckoning.newly_settled().map(last => json.AsText(last))
  tx.execute("""
    insert into {access.closed_statements_to_edit(coordinator)}
      (month, chaplain_id, statement, unsupported_next_month, corrections, settled)
    values
      ({month}, {statement.chaplain_id}, {json.AsText(statement)},
        {json.AsText(unsupported_next_month)}, {json.AsText(corrections)}, {settled})
    """)
}
