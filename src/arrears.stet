// Works the correctable months out again from one chaplain's records as they now stand, and carries
// what has changed into the first open month. The closed months themselves never change.
import json { Json }
import ./calls
import ./late
import ./matching { Slip }
import ./minutes { Minute, Month, Span }
import ./pay { Money, Pay, Terms }
import ./statements { Closed, DatedTerms, Records, Statement, UnsupportedClaim }
import ./visits { PaidCall }

// `pay` is what's still owed for the month, and `paid_calls` are all of its calls, as reworked.
pub data Arrears is Json { month: Month, pay: Pay, paid_calls: List<PaidCall> }

// What a month settles for those before it, and what still needs chasing in them.
pub data Corrections {
  arrears: List<Arrears> = [],
  unsupported_claims: List<UnsupportedClaim> = [],
  unclaimed_calls: List<Slip> = [],
}

pub Corrections is Json { is_saved = true }

// All that a month has for one chaplain. `statement` is just the month's own part.
pub data Payslip {
  statement: Statement,
  unsupported_next_month: List<UnsupportedClaim> = [],
  corrections: Corrections = Corrections {},
}

pub fn Payslip.arrears_total(self) -> Money { @corrections.arrears.sum(entry => entry.pay.total) }

pub fn Payslip.due(self) -> Money { @statement.pay.total + @arrears_total() }

pub fn Payslip.unsupported_claims(self) -> List<UnsupportedClaim> {
  @corrections.unsupported_claims + @statement.unsupported_claims
}

pub fn Payslip.unclaimed_calls(self) -> List<Slip> {
  @corrections.unclaimed_calls + @statement.unclaimed_calls
}

// A closed month that can still be corrected, with the chaplain's payslip as it closed.
pub data Correctable { month: Month, period: Span, terms: Terms, payslip: Payslip }

// ## Reworking

// How far a claim's arrival can be from its slip.
pub const reach: Minute = calls.longest_claim + matching.tolerance

// Keeps what bears on the claims that arrived in `period`. A call in its last hours may be answered
// by a claim from after it.
fn bearing_on(period: Span, records: Records, last_closed: Closed?) -> Records {
  until = period.ends_at + reach
  Records {
    shifts: records.shifts,
    slips: records.slips.filter(
      slip => period.starts_at - reach <= slip.called_at < until + matching.tolerance
    ),
    claims: records.claims.filter(entry => period.starts_at <= entry.arrived_at < until),
    last_closed,
  }
}

// What the next month starts from, once `statement` has followed `before`.
fn follow(before: Closed?, ends_at: Minute, statement: Statement) -> Closed {
  var closed = Closed { ends_at, statement }
  if before is some(last)
      and last.statement.was_on_site_until(last.ends_at)
      and statement.was_on_site_until(ends_at) {
    closed.earlier_calls = last.earlier_calls + last.statement.paid_calls
  }

  closed
}

// Draws up each month as its close would have, had all the records come on time.
fn rework(chaplain_id: Int, months: [Correctable], records: Records) -> List<Closed> {
  var reworked = List<Closed>()
  for Correctable { period, terms, .. } in months {
    before = reworked.last() else records.last_closed
    history = [DatedTerms { starts_at: period.starts_at, terms }]
    own = statements.draw_up(chaplain_id, period, history, bearing_on(period, records, before))
    reworked.push(follow(before, period.ends_at, own.statement))
  }

  reworked
}

// ## What has changed

// `made_final` is the arrears that the month has had in months since closed, oldest first.
fn still_owed(month: Correctable, made_final: [Arrears], reworked: Statement) -> Arrears? {
  own = month.payslip.statement
  var rest = reworked.pay.minus(own.pay)
  for entry in made_final { rest = rest.minus(entry.pay) }

  final_calls = made_final.last()?.paid_calls else own.paid_calls
  if rest == pay.nothing and reworked.paid_calls == final_calls { return none }
  Arrears { month: month.month, pay: rest, paid_calls: reworked.paid_calls }
}

fn find_arrears(months: [Correctable], reworked: [Closed]) -> List<Arrears> {
  all_final = months.flat_map(month => month.payslip.corrections.arrears)
  var found = List<Arrears>()
  for i, month in months {
    made_final = all_final.filter(entry => entry.month == month.month)
    if still_owed(month, made_final, reworked[i].statement) is some(entry) { found.push(entry) }
  }

  found
}

fn newly_unsupported(months: [Correctable], reworked: [Closed]) -> List<UnsupportedClaim> {
  listed = months.flat_map(month => month.payslip.unsupported_claims())
  ids = Set.of(listed.map(refused => refused.entry.id))
  reworked
    .flat_map(month => month.statement.unsupported_claims)
    .filter(refused => not ids.has(refused.entry.id))
}

spec fn is_taken(slip: Slip, by: [Statement]) -> Bool {
  any statement in by { statement.names(slip.called_at) }
}

spec fn was_listed(slip: Slip, months: [Correctable]) -> Bool {
  any month in months {
    month.payslip.statement.unclaimed_calls.has(slip)
      or month.payslip.corrections.unclaimed_calls.has(slip)
  }
}

// `takers` are the statements whose claims could have one of these months' slips.
fn newly_unclaimed(months: [Correctable], slips: [Slip], takers: [Statement]) -> List<Slip> {
  claim every slip: Slip {
    result.has(slip)
      == (slips.has(slip)
        and (any month in months { month.period.has(slip.called_at) })
        and not is_taken(slip, takers)
        and not was_listed(slip, months))
  }

  listed = Set.of(months.flat_map(month => month.payslip.unclaimed_calls()))
  taken = Set.of(takers.flat_map(statement => statement.slip_times()))
  slips
    .filter(slip => months.any(month => month.period.has(slip.called_at)))
    .filter(slip => not taken.has(slip.called_at) and not listed.has(slip))
    .sorted_by(slip => slip.called_at)
}

// ## An open month

// `reworked` has each correctable month as it now stands, oldest first.
pub data Outcome { payslip: Payslip, reworked: List<Closed> }

// The statement of the month, if any, that can't be corrected once this one has closed.
pub fn Outcome.settled(self) -> Statement? {
  if @reworked.size == late.correctable_count { @reworked[0].statement } else { none }
}

// `months` are oldest first. `records` begin with the first of them, and their `last_closed` is the
// month before that. `open_since` is where the last ends, or where records begin if there's none.
pub fn reckon(
  chaplain_id: Int,
  month: Span,
  open_since: Minute,
  history: [DatedTerms],
  months: [Correctable],
  records: Records,
) -> Outcome {
  reworked = rework(chaplain_id, months, records)
  open_months = Span { starts_at: open_since, ends_at: month.ends_at }
  open_records = bearing_on(open_months, records, reworked.last() else records.last_closed)
  own = statements.draw_up(chaplain_id, month, history, open_records)

  corrections = if month.starts_at == open_since {
    var takers = reworked.map(closed => closed.statement) + [own.statement]
    if records.last_closed is some(settled) { takers.push(settled.statement) }
    Corrections {
      arrears: find_arrears(months, reworked),
      unsupported_claims: newly_unsupported(months, reworked),
      unclaimed_calls: newly_unclaimed(months, records.slips, takers),
    }
  } else {
    Corrections {}
  }

  payslip = Payslip {
    statement: own.statement,
    unsupported_next_month: own.unsupported_next_month,
    corrections,
  }

  Outcome { payslip, reworked }
}
