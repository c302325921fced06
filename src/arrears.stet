// Works the correctable months out again from one chaplain's records as they now stand, and finds
// what's still owed for each. The closed months themselves never change.
import ./carryover { Carryover, carried_from }
import ./matching
import ./minutes { Minute, Span, covers }
import ./past { ClosedMonth, CorrectableMonth, Past }
import ./pay { Terms, is_callout }
import ./payslips { Arrears, Statement }
import ./statements { DatedTerms, Records, has_no_second_minimum }

// ## Reworking

// Whether `statement` does no harm as the month's, given today's records and the month before.
pub spec fn is_sound(
  statement: Statement,
  period: Span,
  terms: Terms,
  before: Carryover?,
  records: Records,
) -> Bool {
  paid = statement.paid_calls
  with_carried = carried_from(before) + paid
  start = period.starts_at
  all = range_list(0, period.minutes())

  is_backed = every call in paid {
    records.claims.has(call.entry)
      and period.has(call.entry.arrived_at)
      and records.slips.has(call.slip)
      and matching.is_near(call.slip, call.entry)
      and covers(records.shifts, call.slip.called_at)
      and not (before is some(closed) and closed.statement.names(call.slip.called_at))
  }

  loses_no_claim = every entry in records.claims {
    not period.has(entry.arrived_at)
      or (any call in paid { call.entry == entry })
      or any refused in statement.unsupported_claims { refused.entry == entry }
  }

  repeats_nothing = every j in 0..paid.size {
    (every first in carried_from(before) { has_no_second_minimum(first, paid[j]) })
      and every i in 0..j {
        paid[i].slip != paid[j].slip and has_no_second_minimum(paid[i], paid[j])
      }
  }

  is_backed
    and loses_no_claim
    and repeats_nothing
    and statement.pay.callout_minutes == all.count(i => is_callout(with_carried, start + Minute(i)))
    and statement.pay.standby_minutes == all.count(
      i => covers(records.shifts, start + Minute(i))
        and not is_callout(with_carried, start + Minute(i))
    )
    and pay.is_priced(statement.pay, terms)
}

// Draws the month up as its close would have, had all the records come on time.
fn redraw(chaplain_id: Int, month: ClosedMonth, before: Carryover?, records: Records) -> Statement {
  claim is_sound(result, month.period, month.terms, before, records)

  history = [DatedTerms { starts_at: month.period.starts_at, terms: month.terms }]
  own = records.bearing_on(month.period)
  statements.draw_up(chaplain_id, month.period, history, before, own).statement
}

pub spec fn are_sound(reworked: [Carryover], past: Past, records: Records) -> Bool {
  reworked.size <= past.correctable.size and every i in 0..reworked.size {
    before = if i == 0 { past.last_settled.carryover } else { some(reworked[i - 1]) }
    month = past.correctable[i].closed
    is_sound(reworked[i].statement, month.period, month.terms, before, records)
  }
}

// Returns each correctable month as it now stands, oldest first.
pub fn rework(chaplain_id: Int, past: Past, records: Records) -> List<Carryover> {
  claim result.size == past.correctable.size and are_sound(result, past, records)

  var reworked = List<Carryover>()
  for month in past.correctable {
    before = reworked.last() else past.last_settled.carryover
    statement = redraw(chaplain_id, month.closed, before, records)
    reworked.push(Carryover(month.closed.period.ends_at, statement, () => before))
  }

  reworked
}

// ## What's still owed

// Whether a month's own statement and its arrears, oldest first, come to exactly `reworked`.
spec fn adds_up(own: Statement, entries: [Arrears], reworked: Statement) -> Bool {
  (was, now) = (own.pay, reworked.pay)
  was.standby_minutes + entries.sum(entry => entry.pay.standby_minutes) == now.standby_minutes
    and was.callout_minutes + entries.sum(entry => entry.pay.callout_minutes) == now.callout_minutes
    and was.miles + entries.sum(entry => entry.pay.miles) == now.miles
    and was.standby + entries.sum(entry => entry.pay.standby) == now.standby
    and was.callout + entries.sum(entry => entry.pay.callout) == now.callout
    and was.mileage + entries.sum(entry => entry.pay.mileage) == now.mileage
    and was.total + entries.sum(entry => entry.pay.total) == now.total
    and reworked.paid_calls == (entries.last()?.paid_calls else own.paid_calls)
}

// `made_final` is the arrears that the month has had in months since closed, oldest first.
fn still_owed(month: CorrectableMonth, made_final: [Arrears], reworked: Statement) -> Arrears? {
  claim (result is none) == adds_up(month.payslip.statement, made_final, reworked)
  claim if result is some(entry) {
    entry.month == month.closed.month
      and adds_up(month.payslip.statement, made_final + [entry], reworked)
  }

  own = month.payslip.statement
  var rest = reworked.pay.minus(own.pay)
  for entry in made_final { rest = rest.minus(entry.pay) }

  final_calls = made_final.last()?.paid_calls else own.paid_calls
  if rest == pay.nothing and reworked.paid_calls == final_calls { return none }
  Arrears { month: month.closed.month, pay: rest, paid_calls: reworked.paid_calls }
}

pub spec fn are_distinct(months: [CorrectableMonth]) -> Bool {
  every j in 0..months.size {
    every i in 0..j { months[i].closed.month != months[j].closed.month }
  }
}

// Whether the month comes to `reworked`, with its entries in the closed months and in `new`.
pub spec fn is_made_up(
  month: CorrectableMonth,
  months: [CorrectableMonth],
  new: [Arrears],
  reworked: Statement,
) -> Bool {
  closed = months.flat_map(other => other.payslip.corrections.arrears)
  entries = closed.filter(entry => entry.month == month.closed.month)
    + new.filter(entry => entry.month == month.closed.month)
  adds_up(month.payslip.statement, entries, reworked)
}

pub fn find_arrears(months: [CorrectableMonth], reworked: [Carryover]) -> List<Arrears> {
  require reworked.size == months.size
  claim if are_distinct(months) {
    every i in 0..months.size { is_made_up(months[i], months, result, reworked[i].statement) }
  }

  claim every entry in result {
    any month in months { month.closed.month == entry.month }
  }

  all_final = months.flat_map(month => month.payslip.corrections.arrears)
  var found = List<Arrears>()
  for i, month in months {
    invariant every entry in found {
      any k in 0..i { months[k].closed.month == entry.month }
    }

    invariant if are_distinct(months) {
      every k in 0..i { is_made_up(months[k], months, found, reworked[k].statement) }
    }

    made_final = all_final.filter(entry => entry.month == month.closed.month)
    if still_owed(month, made_final, reworked[i].statement) is some(entry) { found.push(entry) }
  }

  found
}
