// Works out a month that isn't closed, from the rows in the database.
import error
import server/db { Tx }
import server/http { SignedIn }
import ./access
import ./calendar
import ./closed_months
import ./loading { load_pasts, load_records }
import ./minutes { Minute, Month, Span }
import ./past { ClosedMonth }
import ./pay { Terms }
import ./rates { TermsFrom }
import ./reckoning { Reckoning, reckon }
import ./statements { DatedTerms }

// A month that isn't closed, with what's needed to work it out.
pub data OpenMonth {
  span: Span,
  history: List<DatedTerms>,
  last_settled: ClosedMonth?,
  correctable: List<ClosedMonth>,  // Oldest first.
  open_since: Minute,  // Claims from here on can lead into the month, so they're all read.
}

pub fn OpenMonth.terms(self) -> Terms { statements.terms_at(@history, @span.starts_at) }

pub fn OpenMonth.last_closed(self) -> ClosedMonth? { @correctable.last() }

pub fn find(edit tx: Tx, month: Month) -> OpenMonth {
  correctable = closed_months.correctable(edit tx)
  last_closed = correctable.last()
  if last_closed is some(last) and month <= last.month {
    fail error.not_found("That month is from before the first that was closed.")
  }

  history = tx.all<TermsFrom>("select * from {access.terms()} order by month")
    .map(row => DatedTerms {
      starts_at: calendar.start_of(row.month, last_closed),
      terms: row.terms,
    })

  span = Span {
    starts_at: calendar.start_of(month, last_closed),
    ends_at: calendar.start_of(calendar.month_after(month), last_closed),
  }

  if history.is_empty() or history[0].starts_at > span.starts_at {
    fail error.conflict("No terms are in force in that month.", code: "no_terms")
  }

  last_settled = if correctable.first() is some(oldest) {
    closed_months.last_before(edit tx, oldest.month)
  } else {
    none
  }

  open_since = last_closed?.period.ends_at else history[0].starts_at
  OpenMonth { span, history, last_settled, correctable, open_since }
}

// Works the month out for each of these chaplains, whose pay the user has to be allowed to see.
pub fn work_out(
  edit tx: Tx,
  user: SignedIn<Text>,
  month: OpenMonth,
  ids: [Int],
) -> List<Reckoning> {
  since = month.correctable.first()?.period.starts_at else month.open_since
  records = load_records(edit tx, user, Span { starts_at: since, ends_at: month.span.ends_at }, ids)
  pasts = load_pasts(edit tx, user, month.last_settled, month.correctable, ids)
  var reckonings = List<Reckoning>()
  for id in ids {
    ask_for_time(edit tx)
    reckonings.push(reckon(id, month.span, month.open_since, month.history, pasts[id], records[id]))
  }

  reckonings
}

// Postgres ends a transaction that sends nothing for 3 s, and one chaplain's pay can take longer to
// work out. This gives just this transaction longer than the route's CPU limit. The wait for the
// reply starts both afresh, and lets other requests run.
fn ask_for_time(edit tx: Tx) {
  _ = tx.one<Text>("select set_config('idle_in_transaction_session_timeout', '30s', true)")
}
