// The routes of a month: its report, each chaplain's statement, and its close. While a month is
// open, it's worked out for each request. Closing it saves the result, which is only read from then
// on.
import error
import time { YearMonth }
import server/db { Tx }
import server/http { SignedIn }
import server/verbs { Verbs }
import ./access { Coordinator }
import ./calendar
import ./closed_months
import ./matching
import ./minutes { Minute, Month }
import ./open_months { OpenMonth }
import ./payslips { Payslip }
import ./reckoning { Reckoning }
import ./reports { FullStatement, Overview, Report }
import ./roster
import ./swaps

pub fn add_routes(edit router: http.Router<Text>) {
  // For an open month, these rework the correctable months and then match every open claim up to
  // its end. That can take longer than the usual limit.
  router.with(http.Options { cpu: 10s }, group => {
    group.query("GET /months/:month/statements/:chaplain_id", show_statement)

    // These do that for the whole office. With a time limit, `cpu` is for each chaplain.
    group.with(http.Options { time_limit: 10m, memory: 1 << 30 }, whole_office => {
      whole_office.query("GET /months/:month", show_report)
      whole_office.change("POST /months/:month/close", close)
    })
  })
}

fn chaplain_ids(edit tx: Tx, user: SignedIn<Text>) -> List<Int> {
  tx.all<Int>("select id from {access.payees_of(user)} order by id")
}

fn open_overview(edit tx: Tx, month: Month, open: OpenMonth) -> Overview {
  uncovered = roster.find_uncovered(edit tx, open.span)
  Overview { month, period: open.span, closed_at: none, terms: open.terms(), uncovered }
}

// This moves them, since a copy would double a large batch's memory.
fn payslips_of(take reckonings: List<Reckoning>) -> List<Payslip> {
  var all = List<Payslip>()
  for Reckoning { payslip, .. } in take reckonings { all.push(payslip) }
  all
}

// ## Showing a month

fn show_statement(
  user: SignedIn<Text>,
  edit tx: Tx,
  month: Month,
  chaplain_id: Int,
) -> FullStatement {
  if closed_months.overview(edit tx, month) is not none {
    saved = closed_months.payslips(edit tx, user, month, [chaplain_id])
    return FullStatement(error.found(saved.first()))
  }

  if not chaplain_ids(edit tx, user).has(chaplain_id) { fail error.not_found() }
  open = open_months.find(edit tx, month)
  reckonings = open_months.work_out(edit tx, user, open, [chaplain_id])
  FullStatement(error.found(reckonings.first()).payslip)
}

fn show_report(coordinator: Coordinator, edit tx: Tx, month: Month) -> Report {
  match closed_months.overview(edit tx, month) {
    some(overview) => closed_report(edit tx, coordinator, overview)
    none => open_report(edit tx, http.caller_of_staff(coordinator), month)
  }
}

fn closed_report(edit tx: Tx, coordinator: Coordinator, take overview: Overview) -> Report {
  (user, month) = (http.caller_of_staff(coordinator), overview.month)
  payees = closed_months.payees(edit tx, user, month)
  shares = reports.gather_shares(payees, ids => closed_months.payslips(edit tx, user, month, ids))
  Report(overview, shares, closed_months.ended_swaps(edit tx, coordinator, month))
}

fn open_report(edit tx: Tx, user: SignedIn<Text>, month: Month) -> Report {
  open = open_months.find(edit tx, month)
  payees = chaplain_ids(edit tx, user)
  shares = reports.gather_shares(
    payees,
    ids => payslips_of(open_months.work_out(edit tx, user, open, ids)),
  )
  pending_swaps = swaps.pending_before(edit tx, user, open.span.ends_at, Clock.now())
  Report(open_overview(edit tx, month, open), shares, pending_swaps)
}

// ## Closing a month

fn close(coordinator: Coordinator, edit tx: Tx, month: Month) -> Report {
  if closed_months.overview(edit tx, month) is not none {
    fail error.conflict("That month is closed already.", code: "already_closed")
  }

  (user, now) = (http.caller_of_staff(coordinator), Clock.now())
  open = open_months.find(edit tx, month)
  check_can_close(edit tx, user, open, now)

  overview = Overview { ..open_overview(edit tx, month, open), closed_at: now }
  pending_swaps = swaps.pending_before(edit tx, user, open.span.ends_at, now)
  payees = chaplain_ids(edit tx, user)
  closed_months.save_month(edit tx, coordinator, overview, pending_swaps, payees.size)
  shares = reports.gather_shares(payees, ids => {
    reckonings = open_months.work_out(edit tx, user, open, ids)
    for own in reckonings { closed_months.save_payslip(edit tx, coordinator, month, own) }
    payslips_of(reckonings)
  })

  swaps.lapse_before(edit tx, open.span.ends_at)
  Report(overview, shares, pending_swaps)
}

fn check_can_close(edit tx: Tx, user: SignedIn<Text>, open: OpenMonth, now: Moment) {
  // A chaplain claims after leaving, which has to be possible before the month of arrival closes.
  all_have_left = (open.span.ends_at + matching.longest_claim).moment()
  if now < all_have_left {
    fail error.conflict("That month can't be closed until {all_have_left}.", code: "not_over")
  }

  if month_in_the_way(edit tx, user, open) is some(earlier) {
    zero: Literal = if earlier.month < 10 { "0" } else { "" }  // An error can't hold a YearMonth.
    fail error.conflict(
      "{earlier.year}-{zero}{earlier.month} has to be closed first.",
      code: "earlier_month_open",
    )
  }
}

// Months close in order, and nothing may be on record from before the first.
fn month_in_the_way(edit tx: Tx, user: SignedIn<Text>, open: OpenMonth) -> YearMonth? {
  start = open.span.starts_at
  if open.last_closed() is some(last) {
    return if last.period.ends_at == start { none } else { calendar.month_after(last.month) }
  }

  earliest = try tx.one<Minute>("""
    select starts_at from {access.shifts()} where starts_at < {start}
    union all select called_at from {access.slips_of(user)} where called_at < {start}
    union all select arrived_at from {access.claims_of(user)} where arrived_at < {start}
    order by 1 limit 1
    """)
  calendar.month_of(earliest)
}
