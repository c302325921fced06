// A month's report for the coordinator, and each chaplain's statement. While a month is open,
// they're worked out for each request. Closing it saves them, and they're only read from then on.
import error
import format
import json { Json }
import time { YearMonth }
import server/db { Tx }
import server/http { SignedIn }
import server/row
import server/verbs { Verbs }
import ./access { Coordinator }
import ./calendar
import ./closed_months
import ./matching { Slip }
import ./minutes { Minute, Month, Span }
import ./open_months { OpenMonth }
import ./pay { Money, Pay, Terms }
import ./payslips { Arrears, Payslip, Statement, UnsupportedClaim }
import ./reckoning { Reckoning }
import ./roster { Uncovered }
import ./swaps { Swap }

pub fn add_routes(edit router: http.Router<Text>) {
  // These match every claim that's still open, which can take longer than the usual limit.
  router.with(http.Options { cpu: 10s }, group => {
    group.query("GET /months/:month/statements/:chaplain_id", show_statement)

    // These do that for the whole office. With a time limit, `cpu` is for each chaplain.
    group.with(http.Options { time_limit: 10m, memory: 1 << 30 }, whole_office => {
      whole_office.query("GET /months/:month", show_report)
      whole_office.change("POST /months/:month/close", close)
    })
  })
}

// How many chaplains' records are in memory at once.
const batch_size = 10

data Overview {
  month: Month,
  period: Span,
  closed_at: Moment?,
  terms: Terms,
  uncovered: List<Uncovered>,
}

Overview is Json {
  is_saved = true
  writes_null = true
}

data Payment is Json { chaplain_id: Int, pay: Pay, arrears_total: Money, due: Money }

data Report is Json {
  overview: format.Flat<Overview>,
  total: Money,
  payments: List<Payment>,
  unclaimed_calls: List<Slip>,
  unsupported_claims: List<UnsupportedClaim>,
  unsupported_next_month: List<UnsupportedClaim>,
  pending_swaps: List<Swap>,
}

// A chaplain's part of a report, which is small enough to keep since it has no paid calls.
data Share {
  payment: Payment,
  late_calls: List<Slip>,
  late_claims: List<UnsupportedClaim>,
  own_calls: List<Slip>,
  own_claims: List<UnsupportedClaim>,
  unsupported_next_month: List<UnsupportedClaim>,
}

fn Share.new(payslip: Payslip) -> Share {
  Payslip { statement, unsupported_next_month, corrections } = payslip
  Share {
    payment: Payment {
      chaplain_id: statement.chaplain_id,
      pay: statement.pay,
      arrears_total: payslip.arrears_total(),
      due: payslip.due(),
    },
    late_calls: corrections.unclaimed_calls,
    late_claims: corrections.unsupported_claims,
    own_calls: statement.unclaimed_calls,
    own_claims: statement.unsupported_claims,
    unsupported_next_month,
  }
}

fn Report.new(take overview: Overview, shares: [Share], take pending_swaps: List<Swap>) -> Report {
  Report {
    overview: format.Flat(overview),
    total: shares.sum(share => share.payment.due),
    payments: shares.map(share => share.payment),
    unclaimed_calls: shares.flat_map(share => share.late_calls)
      + shares.flat_map(share => share.own_calls),
    unsupported_claims: shares.flat_map(share => share.late_claims)
      + shares.flat_map(share => share.own_claims),
    unsupported_next_month: shares.flat_map(share => share.unsupported_next_month),
    pending_swaps,
  }
}

data FullStatement is Json { statement: format.Flat<Statement>, arrears: List<Arrears>, due: Money }

fn FullStatement.new(payslip: Payslip) -> FullStatement {
  statement = Statement {
    ..copy payslip.statement,
    unsupported_claims: payslip.unsupported_claims(),
    unclaimed_calls: payslip.unclaimed_calls(),
  }

  FullStatement {
    statement: format.Flat(statement),
    arrears: payslip.corrections.arrears,
    due: payslip.due(),
  }
}

fn chaplain_ids(edit tx: Tx, user: SignedIn<Text>) -> List<Int> {
  tx.all<Int>("select id from {access.payees_of(user)} order by id")
}

fn closed_overview(edit tx: Tx, month: Month) -> Overview? {
  saved = tx.one<json.AsText<Overview>>(
    "select overview from {access.closed_months()} where month = {month}"
  )
  saved?.value
}

fn open_overview(edit tx: Tx, month: Month, open: OpenMonth) -> Overview {
  uncovered = roster.find_uncovered(edit tx, open.span)
  Overview { month, period: open.span, closed_at: none, terms: open.terms(), uncovered }
}

fn show_report(coordinator: Coordinator, edit tx: Tx, month: Month) -> Report {
  if closed_overview(edit tx, month) is some(overview) {
    return closed_report(edit tx, coordinator, overview)
  }

  (user, open) = (http.caller_of_staff(coordinator), open_months.find(edit tx, month))
  var shares = List<Share>()
  for ids in chaplain_ids(edit tx, user).chunks(batch_size) {
    shares.append(
      open_months.work_out(edit tx, user, open, ids).map(reckoning => Share(reckoning.payslip))
    )
  }

  pending_swaps = swaps.pending_before(edit tx, user, open.span.ends_at, Clock.now())
  Report(open_overview(edit tx, month, open), shares, pending_swaps)
}

// This doesn't ask who is a chaplain now, since that could change what a closed month shows.
fn closed_report(edit tx: Tx, coordinator: Coordinator, take overview: Overview) -> Report {
  (user, month) = (http.caller_of_staff(coordinator), overview.month)
  payees = tx.all<Int>(
    "select chaplain_id from {access.closed_statements_of(user)} where month = {month} order by 1"
  )
  var shares = List<Share>()
  for ids in payees.chunks(batch_size) {
    shares.append(closed_months.payslips(edit tx, user, month, ids).map(payslip => Share(payslip)))
  }

  ended = row.required(
    tx.one<json.AsText<List<Swap>>>(
      "select pending_swaps from {access.closed_months_to_edit(coordinator)} where month = {month}"
    )
  )
  Report(overview, shares, ended.value)
}

fn show_statement(
  user: SignedIn<Text>,
  edit tx: Tx,
  month: Month,
  chaplain_id: Int,
) -> FullStatement {
  if closed_overview(edit tx, month) is not none {
    saved = closed_months.payslips(edit tx, user, month, [chaplain_id])
    return FullStatement(error.found(saved.first()))
  }

  if not chaplain_ids(edit tx, user).has(chaplain_id) { fail error.not_found() }
  open = open_months.find(edit tx, month)
  FullStatement(
    error.found(open_months.work_out(edit tx, user, open, [chaplain_id]).first()).payslip
  )
}

fn close(coordinator: Coordinator, edit tx: Tx, month: Month) -> Report {
  if closed_overview(edit tx, month) is not none {
    fail error.conflict("That month is closed already.", code: "already_closed")
  }

  (user, now) = (http.caller_of_staff(coordinator), Clock.now())
  open = open_months.find(edit tx, month)

  // A chaplain claims after leaving, which has to be possible before the month of arrival closes.
  all_have_left = (open.span.ends_at + matching.longest_claim).moment()
  if now < all_have_left {
    fail error.conflict("That month can't be closed until {all_have_left}.", code: "not_over")
  }

  if month_in_the_way(edit tx, user, open) is some(earlier) {
    zero: Literal = if earlier.month < 10 { "0" } else { "" }  // An error can't hold a YearMonth.
    fail error.conflict(
      "{earlier.year}-{zero}{earlier.month} has to be closed first.",
      code: "earlier_month_open",
    )
  }

  overview = Overview { ..open_overview(edit tx, month, open), closed_at: now }
  pending_swaps = swaps.pending_before(edit tx, user, open.span.ends_at, now)
  payees = chaplain_ids(edit tx, user)
  tx.execute("""
    insert into {access.closed_months_to_edit(coordinator)}
      (month, ends_at, closed_by, overview, pending_swaps, statement_count)
    values
      ({month}, {open.span.ends_at}, {access.id_of(user)}, {json.AsText(overview)},
        {json.AsText(pending_swaps)}, {payees.size})
    """)
  var shares = List<Share>()
  for ids in payees.chunks(batch_size) {
    for reckoning in open_months.work_out(edit tx, user, open, ids) {
      save_statement(edit tx, coordinator, month, reckoning)
      shares.push(Share(reckoning.payslip))
    }
  }

  swaps.lapse_before(edit tx, open.span.ends_at)
  Report(overview, shares, pending_swaps)
}

fn save_statement(edit tx: Tx, coordinator: Coordinator, month: Month, reckoning: Reckoning) {
  Payslip { statement, unsupported_next_month, corrections } = reckoning.payslip
  settled = reckoning.newly_settled().map(last => json.AsText(last))
  tx.execute("""
    insert into {access.closed_statements_to_edit(coordinator)}
      (month, chaplain_id, statement, unsupported_next_month, corrections, settled)
    values
      ({month}, {statement.chaplain_id}, {json.AsText(statement)},
        {json.AsText(unsupported_next_month)}, {json.AsText(corrections)}, {settled})
    """)
}

// Months close in order, and nothing may be on record from before the first.
fn month_in_the_way(edit tx: Tx, user: SignedIn<Text>, open: OpenMonth) -> YearMonth? {
  start = open.span.starts_at
  if open.last_closed() is some(last) {
    return if last.period.ends_at == start { none } else { calendar.month_after(last.month) }
  }

  earliest = try tx.one<Minute>("""
    select starts_at from {access.shifts()} where starts_at < {start}
    union all select called_at from {access.slips_of(user)} where called_at < {start}
    union all select arrived_at from {access.claims_of(user)} where arrived_at < {start}
    order by 1 limit 1
    """)
  calendar.month_of(earliest)
}
