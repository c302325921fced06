// Works the correctable months out again from one chaplain's records as they now stand, and carries
// what has changed into the first open month. The closed months themselves never change.
import ./calls
import ./carryover { Carryover, carried_from }
import ./matching { Slip }
import ./minutes { Minute, Month, Span, covers }
import ./past { CorrectableMonth, Past, correctable_count }
import ./pay { Terms, is_callout }
import ./payslips { Arrears, Corrections, Payslip, Reason, Statement, UnsupportedClaim }
import ./statements { DatedTerms, Records, has_no_second_minimum }

// ## Reworking

// How far a claim's arrival can be from its slip.
pub const reach: Minute = calls.longest_claim + matching.tolerance

// Keeps what bears on the claims that arrived in `period`. A call in its last hours may be answered
// by a claim from after it.
fn bearing_on(period: Span, records: Records) -> Records {
  until = period.ends_at + reach
  Records {
    shifts: records.shifts,
    slips: records.slips.filter(
      slip => period.starts_at - reach <= slip.called_at < until + matching.tolerance
    ),
    claims: records.claims.filter(entry => period.starts_at <= entry.arrived_at < until),
  }
}

// Whether `statement` does no harm as the month's, given today's records and the month before.
spec fn is_sound(
  statement: Statement,
  period: Span,
  terms: Terms,
  before: Carryover?,
  records: Records,
) -> Bool {
  paid = statement.paid_calls
  with_carried = carried_from(before) + paid
  start = period.starts_at
  all = range_list(0, period.minutes())

  is_backed = every call in paid {
    records.claims.has(call.entry)
      and period.has(call.entry.arrived_at)
      and records.slips.has(call.slip)
      and matching.is_near(call.slip, call.entry)
      and covers(records.shifts, call.slip.called_at)
      and not (before is some(closed) and closed.statement.names(call.slip.called_at))
  }

  loses_no_claim = every entry in records.claims {
    not period.has(entry.arrived_at)
      or (any call in paid { call.entry == entry })
      or any refused in statement.unsupported_claims { refused.entry == entry }
  }

  repeats_nothing = every j in 0..paid.size {
    (every first in carried_from(before) { has_no_second_minimum(first, paid[j]) })
      and every i in 0..j {
        paid[i].slip != paid[j].slip and has_no_second_minimum(paid[i], paid[j])
      }
  }

  is_backed
    and loses_no_claim
    and repeats_nothing
    and statement.pay.callout_minutes == all.count(i => is_callout(with_carried, start + Minute(i)))
    and statement.pay.standby_minutes == all.count(
      i => covers(records.shifts, start + Minute(i))
        and not is_callout(with_carried, start + Minute(i))
    )
    and pay.is_priced(statement.pay, terms)
}

// Draws the month up as its close would have, had all the records come on time.
fn redraw(
  chaplain_id: Int,
  month: CorrectableMonth,
  before: Carryover?,
  records: Records,
) -> Statement {
  claim is_sound(result, month.period, month.terms, before, records)

  history = [DatedTerms { starts_at: month.period.starts_at, terms: month.terms }]
  own = bearing_on(month.period, records)
  statements.draw_up(chaplain_id, month.period, history, before, own).statement
}

spec fn are_sound(reworked: [Carryover], past: Past, records: Records) -> Bool {
  months = past.correctable
  reworked.size <= months.size and every i in 0..reworked.size {
    before = if i == 0 { past.last_settled.carryover } else { some(reworked[i - 1]) }
    is_sound(reworked[i].statement, months[i].period, months[i].terms, before, records)
  }
}

// Returns each correctable month as it now stands, oldest first.
fn rework(chaplain_id: Int, past: Past, records: Records) -> List<Carryover> {
  claim result.size == past.correctable.size and are_sound(result, past, records)

  var reworked = List<Carryover>()
  for month in past.correctable {
    before = reworked.last() else past.last_settled.carryover
    statement = redraw(chaplain_id, month, before, records)
    reworked.push(Carryover(month.period.ends_at, statement, () => before))
  }

  reworked
}

// ## What has changed

// Whether a month's own statement and its arrears, oldest first, come to exactly `reworked`.
spec fn adds_up(own: Statement, entries: [Arrears], reworked: Statement) -> Bool {
  (was, now) = (own.pay, reworked.pay)
  was.standby_minutes + entries.sum(entry => entry.pay.standby_minutes) == now.standby_minutes
    and was.callout_minutes + entries.sum(entry => entry.pay.callout_minutes) == now.callout_minutes
    and was.miles + entries.sum(entry => entry.pay.miles) == now.miles
    and was.standby + entries.sum(entry => entry.pay.standby) == now.standby
    and was.callout + entries.sum(entry => entry.pay.callout) == now.callout
    and was.mileage + entries.sum(entry => entry.pay.mileage) == now.mileage
    and was.total + entries.sum(entry => entry.pay.total) == now.total
    and reworked.paid_calls == (entries.last()?.paid_calls else own.paid_calls)
}

// `made_final` is the arrears that the month has had in months since closed, oldest first.
fn still_owed(month: CorrectableMonth, made_final: [Arrears], reworked: Statement) -> Arrears? {
  claim (result is none) == adds_up(month.payslip.statement, made_final, reworked)
  claim if result is some(entry) {
    entry.month == month.month and adds_up(month.payslip.statement, made_final + [entry], reworked)
  }

  own = month.payslip.statement
  var rest = reworked.pay.minus(own.pay)
  for entry in made_final { rest = rest.minus(entry.pay) }

  final_calls = made_final.last()?.paid_calls else own.paid_calls
  if rest == pay.nothing and reworked.paid_calls == final_calls { return none }
  Arrears { month: month.month, pay: rest, paid_calls: reworked.paid_calls }
}

spec fn are_distinct(months: [CorrectableMonth]) -> Bool {
  every j in 0..months.size {
    every i in 0..j { months[i].month != months[j].month }
  }
}

// Whether the month comes to `reworked`, with its entries in the closed months and in `new`.
spec fn is_made_up(
  month: CorrectableMonth,
  months: [CorrectableMonth],
  new: [Arrears],
  reworked: Statement,
) -> Bool {
  closed = months.flat_map(other => other.payslip.corrections.arrears)
  entries = closed.filter(entry => entry.month == month.month)
    + new.filter(entry => entry.month == month.month)
  adds_up(month.payslip.statement, entries, reworked)
}

fn find_arrears(months: [CorrectableMonth], reworked: [Carryover]) -> List<Arrears> {
  require reworked.size == months.size
  claim if are_distinct(months) {
    every i in 0..months.size { is_made_up(months[i], months, result, reworked[i].statement) }
  }

  claim every entry in result {
    any month in months { month.month == entry.month }
  }

  all_final = months.flat_map(month => month.payslip.corrections.arrears)
  var found = List<Arrears>()
  for i, month in months {
    invariant every entry in found {
      any k in 0..i { months[k].month == entry.month }
    }

    invariant if are_distinct(months) {
      every k in 0..i { is_made_up(months[k], months, found, reworked[k].statement) }
    }

    made_final = all_final.filter(entry => entry.month == month.month)
    if still_owed(month, made_final, reworked[i].statement) is some(entry) { found.push(entry) }
  }

  found
}

// ## What still needs chasing

spec fn lists_claim(payslip: Payslip, id: Int, reason: Reason) -> Bool {
  any refused in payslip.corrections.unsupported_claims + payslip.statement.unsupported_claims {
    refused.entry.id == id and refused.reason == reason
  }
}

// Whether it pays the claim, as its own or in arrears, or lists it for any reason.
spec fn has_news_of(payslip: Payslip, id: Int) -> Bool {
  (any call in payslip.statement.paid_calls { call.entry.id == id })
    or (any owed in payslip.corrections.arrears {
      any call in owed.paid_calls { call.entry.id == id }
    })
    or any refused in payslip.corrections.unsupported_claims
        + payslip.statement.unsupported_claims {
          refused.entry.id == id
        }
}

fn claims_with_news(payslip: Payslip) -> Set<Int> {
  claim every id: Int { result.has(id) == has_news_of(payslip, id) }

  var ids = Set.of(payslip.unsupported_claims().map(refused => refused.entry.id))
  ids.extend(payslip.statement.paid_calls.map(call => call.entry.id))
  for owed in payslip.corrections.arrears { ids.extend(owed.paid_calls.map(call => call.entry.id)) }
  ids
}

// Whether the closed months last listed the claim with this reason, and none has paid it since.
spec fn stands_listed(months: [CorrectableMonth], id: Int, reason: Reason) -> Bool {
  any i in 0..months.size {
    lists_claim(months[i].payslip, id, reason)
      and every later in i + 1..months.size { not has_news_of(months[later].payslip, id) }
  }
}

// The id and reason of each claim that stands listed.
fn listed_claims(months: [CorrectableMonth]) -> Set<(Int, Reason)> {
  claim every id: Int {
    every reason: Reason {
      result.has((id, reason)) == stands_listed(months, id, reason)
    }
  }

  var listed = Set<(Int, Reason)>()
  for i, month in months {
    invariant every id: Int {
      every reason: Reason {
        listed.has((id, reason)) == stands_listed(months[..i], id, reason)
      }
    }

    with_news = claims_with_news(month.payslip)
    listed.retain(((id, _)) => not with_news.has(id))
    listed.extend(
      month.payslip.unsupported_claims().map(refused => (refused.entry.id, refused.reason))
    )
  }

  listed
}

spec fn is_newly_unsupported(
  refused: UnsupportedClaim,
  months: [CorrectableMonth],
  reworked: [Carryover],
) -> Bool {
  (any month in reworked { month.statement.unsupported_claims.has(refused) })
    and not stands_listed(months, refused.entry.id, refused.reason)
}

fn newly_unsupported(months: [CorrectableMonth], reworked: [Carryover]) -> List<UnsupportedClaim> {
  claim every refused: UnsupportedClaim {
    result.has(refused) == is_newly_unsupported(refused, months, reworked)
  }

  listed = listed_claims(months)
  var found = List<UnsupportedClaim>()
  for month in reworked {
    found.append(
      month.statement.unsupported_claims.filter(
        refused => not listed.has((refused.entry.id, refused.reason))
      )
    )
  }

  found
}

spec fn lists_call(months: [CorrectableMonth], slip: Slip) -> Bool {
  any month in months {
    month.payslip.corrections.unclaimed_calls.has(slip)
      or month.payslip.statement.unclaimed_calls.has(slip)
  }
}

fn listed_calls(months: [CorrectableMonth]) -> Set<Slip> {
  claim every slip: Slip { result.has(slip) == lists_call(months, slip) }

  var slips = Set<Slip>()
  for month in months { slips.extend(month.payslip.unclaimed_calls()) }
  slips
}

// Whether a claim has the slip from this minute, in the month `before`, a reworked one or `own`.
spec fn is_taken(
  minute: Minute,
  before: Carryover?,
  reworked: [Carryover],
  own: Statement,
) -> Bool {
  (before is some(closed) and closed.statement.names(minute))
    or (any month in reworked { month.statement.names(minute) })
    or own.names(minute)
}

fn taken_slip_times(before: Carryover?, reworked: [Carryover], own: Statement) -> Set<Minute> {
  claim every minute: Minute {
    result.has(minute) == is_taken(minute, before, reworked, own)
  }

  var times = Set.of(own.slip_times())
  if before is some(closed) { times.extend(closed.statement.slip_times()) }
  for month in reworked { times.extend(month.statement.slip_times()) }
  times
}

// A claim that arrives in a correctable month can have its call up to 47 hours and 59 minutes
// earlier, and its slip 15 minutes before that.
spec fn is_newly_unclaimed(
  slip: Slip,
  past: Past,
  records: Records,
  reworked: [Carryover],
  own: Statement,
) -> Bool {
  records.slips.has(slip)
    and (any month in past.correctable {
      month.period.starts_at - (47 * 60 + 59) - 15 <= slip.called_at < month.period.ends_at
    })
    and not is_taken(slip.called_at, past.last_settled.carryover, reworked, own)
    and not lists_call(past.correctable, slip)
    and not past.last_settled.listed_calls.has(slip)
}

// `own` is the first open month's statement, whose claims can have the last closed month's slips.
fn newly_unclaimed(
  past: Past,
  records: Records,
  reworked: [Carryover],
  own: Statement,
) -> List<Slip> {
  claim every slip: Slip {
    result.has(slip) == is_newly_unclaimed(slip, past, records, reworked, own)
  }

  listed = listed_calls(past.correctable).union(Set.of(past.last_settled.listed_calls))
  taken = taken_slip_times(past.last_settled.carryover, reworked, own)
  records.slips
    .filter(
      slip => past.correctable.any(
        month => month.period.starts_at - reach < slip.called_at < month.period.ends_at
      )
    )
    .filter(slip => not taken.has(slip.called_at) and not listed.has(slip))
    .sorted_by(slip => slip.called_at)
}

// ## An open month

// `reworked` has each correctable month as it now stands, oldest first.
pub data Reckoning { payslip: Payslip, reworked: List<Carryover> }

// The statement of the month, if any, that can't be corrected once this one has closed.
pub fn Reckoning.newly_settled(self) -> Statement? {
  if @reworked.size == correctable_count { @reworked[0].statement } else { none }
}

// Works out an open month for one chaplain. `records` begin with the first correctable month.
// `open_since` is where the last one ends, or where records begin if there's none.
pub fn reckon(
  chaplain_id: Int,
  month: Span,
  open_since: Minute,
  history: [DatedTerms],
  past: Past,
  records: Records,
) -> Reckoning {
  spec months = past.correctable
  spec corrected = result.payslip.corrections

  claim result.reworked.size == months.size and are_sound(result.reworked, past, records)

  // Being late gains nothing and loses nothing, and nothing is paid twice.
  claim if month.starts_at == open_since and are_distinct(months) {
    every i in 0..months.size {
      is_made_up(months[i], months, corrected.arrears, result.reworked[i].statement)
    }
  }

  claim every entry in corrected.arrears {
    month.starts_at == open_since and any closed in months { closed.month == entry.month }
  }

  // The first open month follows on from the reworked ones.
  claim if month.starts_at == open_since {
    terms = statements.terms_at(history, open_since)
    is_sound(
      result.payslip.statement,
      month,
      terms,
      result.reworked.last() else past.last_settled.carryover,
      records,
    )
  }

  // No call or claim is hidden from the coordinator, and none is listed again without cause.
  claim every slip: Slip {
    corrected.unclaimed_calls.has(slip)
      == (month.starts_at == open_since
        and is_newly_unclaimed(slip, past, records, result.reworked, result.payslip.statement))
  }

  claim every refused: UnsupportedClaim {
    corrected.unsupported_claims.has(refused)
      == (month.starts_at == open_since and is_newly_unsupported(refused, months, result.reworked))
  }

  reworked = rework(chaplain_id, past, records)
  open_months = Span { starts_at: open_since, ends_at: month.ends_at }
  last_closed = reworked.last() else past.last_settled.carryover
  own = statements.draw_up(
    chaplain_id,
    month,
    history,
    last_closed,
    bearing_on(open_months, records),
  )

  corrections = if month.starts_at == open_since {
    Corrections {
      arrears: find_arrears(past.correctable, reworked),
      unsupported_claims: newly_unsupported(past.correctable, reworked),
      unclaimed_calls: newly_unclaimed(past, records, reworked, own.statement),
    }
  } else {
    Corrections {}
  }

  Reckoning { payslip: Payslip { ..own, corrections }, reworked }
}
