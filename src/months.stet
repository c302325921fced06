// A month's report for the coordinator, and each chaplain's statement. While a month is open,
// they're worked out for each request. Closing it saves them, and they're only read from then on.
import error
import format
import json { Json }
import time { YearMonth }
import server/db { Tx }
import server/http { SignedIn }
import server/row
import server/verbs { Verbs }
import ./access { Coordinator }
import ./arrears { Arrears, Payslip }
import ./calls
import ./matching { Slip }
import ./minutes { Minute, Month, Span }
import ./pay { Money, Pay, Terms }
import ./reports { OpenMonth, Uncovered }
import ./statements { Statement, UnsupportedClaim }
import ./swaps { Swap }

pub fn add_routes(edit router: http.Router<Text>) {
  // These match every claim that's still open, which can take longer than the usual limit.
  router.with(http.Options { cpu: 10s }, group => {
    group.query("GET /months/:month", show_report)
    group.query("GET /months/:month/statements/:chaplain_id", show_statement)
    group.change("POST /months/:month/close", close)
  })
}

data Overview {
  month: Month,
  period: Span,
  closed_at: Moment?,
  terms: Terms,
  uncovered: List<Uncovered>,
}

Overview is Json {
  is_saved = true
  writes_null = true
}

data Payment is Json { chaplain_id: Int, pay: Pay, arrears_total: Money, due: Money }

data Report is Json {
  overview: format.Flat<Overview>,
  total: Money,
  payments: List<Payment>,
  unclaimed_calls: List<Slip>,
  unsupported_claims: List<UnsupportedClaim>,
  unsupported_next_month: List<UnsupportedClaim>,
  pending_swaps: List<Swap>,
}

fn Report.new(
  take overview: Overview,
  payslips: [Payslip],
  take pending_swaps: List<Swap>,
) -> Report {
  Report {
    overview: format.Flat(overview),
    total: payslips.sum(own => own.due()),
    payments: payslips.map(own => Payment {
      chaplain_id: own.statement.chaplain_id,
      pay: own.statement.pay,
      arrears_total: own.arrears_total(),
      due: own.due(),
    }),
    unclaimed_calls: payslips.flat_map(own => own.corrections.unclaimed_calls)
      + payslips.flat_map(own => own.statement.unclaimed_calls),
    unsupported_claims: payslips.flat_map(own => own.corrections.unsupported_claims)
      + payslips.flat_map(own => own.statement.unsupported_claims),
    unsupported_next_month: payslips.flat_map(own => own.unsupported_next_month),
    pending_swaps,
  }
}

data FullStatement is Json { statement: format.Flat<Statement>, arrears: List<Arrears>, due: Money }

fn FullStatement.new(payslip: Payslip) -> FullStatement {
  statement = Statement {
    ..copy payslip.statement,
    unsupported_claims: payslip.unsupported_claims(),
    unclaimed_calls: payslip.unclaimed_calls(),
  }

  FullStatement {
    statement: format.Flat(statement),
    arrears: payslip.corrections.arrears,
    due: payslip.due(),
  }
}

fn chaplain_ids(edit tx: Tx, user: SignedIn<Text>) -> List<Int> {
  tx.all<Int>("select id from {access.payees_of(user)} order by id")
}

fn closed_overview(edit tx: Tx, month: Month) -> Overview? {
  saved = tx.one<json.AsText<Overview>>(
    "select overview from {access.closed_months()} where month = {month}"
  )
  saved?.value
}

fn open_overview(edit tx: Tx, month: Month, open: OpenMonth) -> Overview {
  uncovered = reports.find_uncovered(edit tx, open.span)
  Overview { month, period: open.span, closed_at: none, terms: open.terms(), uncovered }
}

fn show_report(coordinator: Coordinator, edit tx: Tx, month: Month) -> Report {
  user = http.caller_of_staff(coordinator)
  if closed_overview(edit tx, month) is some(overview) {
    ended = row.required(
      tx.one<json.AsText<List<Swap>>>(
        "select pending_swaps from {access.closed_months_to_edit(coordinator)} where month = {month}"
      )
    )
    return Report(overview, reports.closed_payslips(edit tx, user, month), ended.value)
  }

  (open, ids) = (reports.open_month(edit tx, month), chaplain_ids(edit tx, user))
  payslips = reports.work_out(edit tx, user, open, ids).map(outcome => outcome.payslip)
  pending_swaps = swaps.pending_before(edit tx, user, open.span.ends_at, Clock.now())
  Report(open_overview(edit tx, month, open), payslips, pending_swaps)
}

fn show_statement(
  user: SignedIn<Text>,
  edit tx: Tx,
  month: Month,
  chaplain_id: Int,
) -> FullStatement {
  if closed_overview(edit tx, month) is not none {
    saved = reports.closed_payslips(edit tx, user, month, [chaplain_id])
    return FullStatement(error.found(saved.first()))
  }

  if not chaplain_ids(edit tx, user).has(chaplain_id) { fail error.not_found() }
  open = reports.open_month(edit tx, month)
  FullStatement(error.found(reports.work_out(edit tx, user, open, [chaplain_id]).first()).payslip)
}

fn close(coordinator: Coordinator, edit tx: Tx, month: Month) -> Report {
  if closed_overview(edit tx, month) is not none {
    fail error.conflict("That month is closed already.", code: "already_closed")
  }

  (user, now) = (http.caller_of_staff(coordinator), Clock.now())
  open = reports.open_month(edit tx, month)

  // A chaplain claims after leaving, which has to be possible before the month of arrival closes.
  all_have_left = (open.span.ends_at + calls.longest_claim).moment()
  if now < all_have_left {
    fail error.conflict("That month can't be closed until {all_have_left}.", code: "not_over")
  }

  if month_in_the_way(edit tx, user, open) is some(earlier) {
    zero: Literal = if earlier.month < 10 { "0" } else { "" }  // An error can't hold a YearMonth.
    fail error.conflict(
      "{earlier.year}-{zero}{earlier.month} has to be closed first.",
      code: "earlier_month_open",
    )
  }

  overview = Overview { ..open_overview(edit tx, month, open), closed_at: now }
  pending_swaps = swaps.pending_before(edit tx, user, open.span.ends_at, now)
  outcomes = reports.work_out(edit tx, user, open, chaplain_ids(edit tx, user))
  tx.execute("""
    insert into {access.closed_months_to_edit(coordinator)}
      (month, ends_at, closed_by, overview, pending_swaps, statement_count)
    values
      ({month}, {open.span.ends_at}, {access.id_of(user)}, {json.AsText(overview)},
        {json.AsText(pending_swaps)}, {outcomes.size})
    """)
  for outcome in outcomes {
    Payslip { statement, unsupported_next_month, corrections } = outcome.payslip
    settled = outcome.settled().map(last => json.AsText(last))
    tx.execute("""
      insert into {access.closed_statements_to_edit(coordinator)}
        (month, chaplain_id, statement, unsupported_next_month, corrections, settled)
      values
        ({month}, {statement.chaplain_id}, {json.AsText(statement)},
          {json.AsText(unsupported_next_month)}, {json.AsText(corrections)}, {settled})
      """)
  }

  swaps.lapse_before(edit tx, open.span.ends_at)
  Report(overview, outcomes.map(outcome => outcome.payslip), pending_swaps)
}

// Months close in order, and nothing may be on record from before the first.
fn month_in_the_way(edit tx: Tx, user: SignedIn<Text>, open: OpenMonth) -> YearMonth? {
  start = open.span.starts_at
  if open.closed is some(last) {
    return if last.ends_at == start { none } else { reports.month_after(last.month) }
  }

  earliest = try tx.one<Minute>("""
    select starts_at from {access.shifts()} where starts_at < {start}
    union all select called_at from {access.slips_of(user)} where called_at < {start}
    union all select arrived_at from {access.claims_of(user)} where arrived_at < {start}
    order by 1 limit 1
    """)
  reports.month_of(earliest)
}
