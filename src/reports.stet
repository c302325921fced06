// Works out a month's statements, and its uncovered hours, from the rows in the database.
import error
import json { Json }
import settings
import time
import zone { Zone }
import server/db { Tx }
import server/http { SignedIn }
import ./access
import ./calls
import ./matching { Claim, Slip }
import ./minutes { Minute, Month, Span }
import ./pay { Terms }
import ./rates { TermsFrom }
import ./roster { Shift }
import ./statements { DatedTerms, Records, Statement }

// A month that isn't closed, with what's needed to work it out.
pub data OpenMonth {
  span: Span,
  history: List<DatedTerms>,
  open_since: Minute,  // Claims from here on can lead into the month, so they're all read.
}

pub fn OpenMonth.terms(self) -> Terms { statements.terms_at(@history, @span.starts_at) }

// Months begin at midnight in the office's time zone.
fn midnight_starting(month: time.YearMonth) -> Minute {
  minutes.minute_of(settings.Given<Zone>.get().start_of_day(month.first_day()))
}

pub fn month_after(month: Month) -> time.YearMonth {
  month.plus_months(1) else panic("a Month is before the year 9999")
}

pub fn open_month(edit tx: Tx, month: Month) -> OpenMonth {
  history = tx.all<TermsFrom>("select * from {access.terms()} order by month")
    .map(row => DatedTerms { starts_at: midnight_starting(row.month), terms: row.terms })
  span = Span {
    starts_at: midnight_starting(month),
    ends_at: midnight_starting(month_after(month)),
  }

  if history.is_empty() or history[0].starts_at > span.starts_at {
    fail error.conflict("No terms are in force in that month.", code: "no_terms")
  }

  OpenMonth { span, open_since: history[0].starts_at, history }
}

// Returns a statement for each chaplain whose pay the user may see.
pub fn draw_up_statements(edit tx: Tx, user: SignedIn<Text>, month: OpenMonth) -> List<Statement> {
  ids = tx.all<Int>("select id from {access.payees_of(user)} order by id")
  var records = Map.of(ids, id => (id, Records {}))

  // A call in the month's last hours may be answered by a claim from the next.
  reach = calls.longest_claim + matching.tolerance
  (since, until) = (month.open_since, month.span.ends_at + reach)
  for entry in tx.all<Claim>("""
    select * from {access.claims_of(user)} where arrived_at >= {since} and arrived_at < {until}
    """) {
    records[entry.chaplain_id].claims.push(entry)
  }

  (from, to) = (since - reach, until + matching.tolerance)
  for slip in tx.all<Slip>("""
    select * from {access.slips_of(user)}
    where chaplain_id = any({ids}) and called_at >= {from} and called_at < {to}
    """) {
    records[slip.chaplain_id].slips.push(slip)
  }

  for shift in tx.all<Shift>("""
    select * from {access.shifts()}
    where chaplain_id = any({ids}) and ends_at > {from} and starts_at < {to}
    """) {
    records[shift.chaplain_id].shifts.push(shift.span())
  }

  records.map((id, own) => statements.draw_up(id, month.span, month.history, own))
}

pub data Uncovered is Json { rota_id: Int, minutes: Int, gaps: List<Span> }

// Lists the rotas that had nobody on call at some time in the month.
pub fn find_uncovered(edit tx: Tx, month: Span) -> List<Uncovered> {
  shifts = tx.all<Shift>("""
    select * from {access.shifts()} where ends_at > {month.starts_at} and starts_at < {month.ends_at}
    """)
  tx.all<Int>("select id from {access.rotas()} order by id").filter_map(rota_id => {
    gaps = minutes.gaps(
      shifts.filter(shift => shift.rota_id == rota_id).map(shift => shift.span()),
      month,
    )
    if gaps.is_empty() { return none }
    Uncovered { rota_id, minutes: gaps.sum(gap => gap.minutes()), gaps }
  })
}
