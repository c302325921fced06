// Works out a month's statements, and its uncovered hours, from the rows in the database.
import error
import json { Json }
import settings
import time { YearMonth }
import zone { Zone }
import server/db { Tx }
import server/http { SignedIn }
import ./access
import ./carryover { Carryover }
import ./closed_months
import ./matching { Claim, Slip }
import ./minutes { Minute, Month, Span }
import ./past { ClosedMonth, CorrectableMonth, Past }
import ./pay { Terms }
import ./payslips { Payslip, Statement }
import ./rates { TermsFrom }
import ./reckoning { Reckoning, reckon }
import ./roster { Shift }
import ./statements { DatedTerms, Records }

// Months begin at midnight in the office's time zone. But the first open one begins where the last
// closed one ended, so that no minute is lost or paid twice if the zone is changed.
fn start_of(month: YearMonth, last_closed: ClosedMonth?) -> Minute {
  if last_closed is some(last) and month == month_after(last.month) { return last.period.ends_at }
  minutes.minute_of(settings.Given<Zone>.get().start_of_day(month.first_day()))
}

pub fn month_of(minute: Minute) -> YearMonth {
  settings.Given<Zone>.get().to_local(minute.moment()).date.year_month()
}

pub fn month_after(month: Month) -> YearMonth {
  month.plus_months(1) else panic("a Month is before the year 9999")
}

// A month that isn't closed, with what's needed to work it out.
pub data OpenMonth {
  span: Span,
  history: List<DatedTerms>,
  last_settled: ClosedMonth?,
  correctable: List<ClosedMonth>,  // Oldest first.
  open_since: Minute,  // Claims from here on can lead into the month, so they're all read.
}

pub fn OpenMonth.terms(self) -> Terms { statements.terms_at(@history, @span.starts_at) }

pub fn OpenMonth.last_closed(self) -> ClosedMonth? { @correctable.last() }

pub fn open_month(edit tx: Tx, month: Month) -> OpenMonth {
  correctable = closed_months.correctable(edit tx)
  last_closed = correctable.last()
  if last_closed is some(last) and month <= last.month {
    fail error.not_found("That month is from before the first that was closed.")
  }

  history = tx.all<TermsFrom>("select * from {access.terms()} order by month")
    .map(row => DatedTerms { starts_at: start_of(row.month, last_closed), terms: row.terms })
  span = Span {
    starts_at: start_of(month, last_closed),
    ends_at: start_of(month_after(month), last_closed),
  }

  if history.is_empty() or history[0].starts_at > span.starts_at {
    fail error.conflict("No terms are in force in that month.", code: "no_terms")
  }

  last_settled = if correctable.first() is some(oldest) {
    closed_months.last_before(edit tx, oldest.month)
  } else {
    none
  }

  open_since = last_closed?.period.ends_at else history[0].starts_at
  OpenMonth { span, history, last_settled, correctable, open_since }
}

// What a settled month hands on, given a chaplain's statement for it.
fn load_carryover(
  edit tx: Tx,
  user: SignedIn<Text>,
  settled: ClosedMonth,
  take statement: Statement,
) -> Carryover {
  id = statement.chaplain_id

  // allow(may-not-terminate): each call goes back one closed month
  Carryover(settled.period.ends_at, statement, () => {
    earlier = try closed_months.last_before(edit tx, settled.month)
    own = try closed_months.settled_statements(edit tx, user, earlier.month, [id]).first()
    load_carryover(edit tx, user, earlier, own)
  })
}

// Works the month out for each of these chaplains, whose pay the user has to be allowed to see.
pub fn work_out(
  edit tx: Tx,
  user: SignedIn<Text>,
  month: OpenMonth,
  ids: [Int],
) -> List<Reckoning> {
  records = load_records(edit tx, user, month, ids)
  pasts = load_pasts(edit tx, user, month, ids)
  var reckonings = List<Reckoning>()
  for id in ids {
    ask_for_time(edit tx)
    reckonings.push(reckon(id, month.span, month.open_since, month.history, pasts[id], records[id]))
  }

  reckonings
}

// Each chaplain's records that bear on the month, or on the correctable and open months before it.
fn load_records(
  edit tx: Tx,
  user: SignedIn<Text>,
  month: OpenMonth,
  ids: [Int],
) -> Map<Int, Records> {
  var records = Map.of(ids, id => (id, Records {}))

  // A call in the month's last hours may be answered by a claim from the next.
  since = month.correctable.first()?.period.starts_at else month.open_since
  until = month.span.ends_at + matching.reach
  for entry in tx.all<Claim>("""
    select * from {access.claims_of(user)}
    where chaplain_id = any({ids}) and arrived_at >= {since} and arrived_at < {until}
    """) {
    records[entry.chaplain_id].claims.push(entry)
  }

  (from, to) = (since - matching.reach, until + matching.tolerance)
  for slip in tx.all<Slip>("""
    select * from {access.slips_of(user)}
    where chaplain_id = any({ids}) and called_at >= {from} and called_at < {to}
    """) {
    records[slip.chaplain_id].slips.push(slip)
  }

  for shift in tx.all<Shift>("""
    select * from {access.shifts()}
    where chaplain_id = any({ids}) and ends_at > {from} and starts_at < {to}
    """) {
    records[shift.chaplain_id].shifts.push(shift.span())
  }

  records
}

// Postgres ends a transaction that sends nothing for 3 s, and one chaplain's pay can take longer to
// work out. This gives just this transaction longer than the route's CPU limit. The wait for the
// reply starts both afresh, and lets other requests run.
fn ask_for_time(edit tx: Tx) {
  _ = tx.one<Text>("select set_config('idle_in_transaction_session_timeout', '30s', true)")
}

fn load_pasts(edit tx: Tx, user: SignedIn<Text>, open: OpenMonth, ids: [Int]) -> Map<Int, Past> {
  var pasts = Map.of(ids, id => (id, Past {}))
  if open.last_settled is some(last) {
    for slip in closed_months.calls_listed_by(edit tx, user, last.month, ids) {
      pasts[slip.chaplain_id].last_settled.listed_calls.push(slip)
    }

    for statement in closed_months.settled_statements(edit tx, user, last.month, ids) {
      id = statement.chaplain_id
      pasts[id].last_settled.carryover = load_carryover(edit tx, user, last, statement)
    }
  }

  for closed in open.correctable {
    var saved = Map<Int, Payslip>()
    for payslip in closed_months.payslips(edit tx, user, closed.month, ids) {
      saved[payslip.statement.chaplain_id] = payslip
    }

    for id in ids {
      // A chaplain who joined after the close has no statement, and was paid nothing.
      payslip = saved.swap_remove(id) else Payslip { statement: Statement.blank(id) }
      pasts[id].correctable.push(CorrectableMonth { closed, payslip })
    }
  }

  pasts
}

pub data Uncovered is Json { rota_id: Int, minutes: Int, gaps: List<Span> }

// Lists the rotas that had nobody on call at some time in the month.
pub fn find_uncovered(edit tx: Tx, month: Span) -> List<Uncovered> {
  shifts = tx.all<Shift>("""
    select * from {access.shifts()} where ends_at > {month.starts_at} and starts_at < {month.ends_at}
    """)
  tx.all<Int>("select id from {access.rotas()} order by id").filter_map(rota_id => {
    gaps = minutes.gaps(
      shifts.filter(shift => shift.rota_id == rota_id).map(shift => shift.span()),
      month,
    )
    if gaps.is_empty() { return none }
    Uncovered { rota_id, minutes: gaps.sum(gap => gap.minutes()), gaps }
  })
}
