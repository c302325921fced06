// Finds the closed months' claims and calls that newly need chasing, for the first open month to
// list. None is hidden from the coordinator, and none is listed again without cause.
import ./carryover { Carryover }
import ./matching { Slip, reach }
import ./minutes { Minute }
import ./past { CorrectableMonth, Past }
import ./payslips { Payslip, Reason, Statement, UnsupportedClaim }
import ./statements { Records }

// ## Unsupported claims

spec fn lists_claim(payslip: Payslip, id: Int, reason: Reason) -> Bool {
  any refused in payslip.corrections.unsupported_claims + payslip.statement.unsupported_claims {
    refused.entry.id == id and refused.reason == reason
  }
}

// Whether it pays the claim, as its own or in arrears, or lists it for any reason.
spec fn has_news_of(payslip: Payslip, id: Int) -> Bool {
  (any call in payslip.statement.paid_calls { call.entry.id == id })
    or (any owed in payslip.corrections.arrears {
      any call in owed.paid_calls { call.entry.id == id }
    })
    or any refused in payslip.corrections.unsupported_claims
        + payslip.statement.unsupported_claims {
          refused.entry.id == id
        }
}

fn claims_with_news(payslip: Payslip) -> Set<Int> {
  claim every id: Int { result.has(id) == has_news_of(payslip, id) }

  var ids = Set.of(payslip.unsupported_claims().map(refused => refused.entry.id))
  ids.extend(payslip.statement.paid_calls.map(call => call.entry.id))
  for owed in payslip.corrections.arrears { ids.extend(owed.paid_calls.map(call => call.entry.id)) }
  ids
}

// Whether the closed months last listed the claim with this reason, and none has paid it since.
spec fn stands_listed(months: [CorrectableMonth], id: Int, reason: Reason) -> Bool {
  any i in 0..months.size {
    lists_claim(months[i].payslip, id, reason)
      and every later in i + 1..months.size { not has_news_of(months[later].payslip, id) }
  }
}

// The id and reason of each claim that stands listed.
fn listed_claims(months: [CorrectableMonth]) -> Set<(Int, Reason)> {
  claim every id: Int {
    every reason: Reason {
      result.has((id, reason)) == stands_listed(months, id, reason)
    }
  }

  var listed = Set<(Int, Reason)>()
  for i, month in months {
    invariant every id: Int {
      every reason: Reason {
        listed.has((id, reason)) == stands_listed(months[..i], id, reason)
      }
    }

    with_news = claims_with_news(month.payslip)
    listed.retain(((id, _)) => not with_news.has(id))
    listed.extend(
      month.payslip.unsupported_claims().map(refused => (refused.entry.id, refused.reason))
    )
  }

  listed
}

pub spec fn is_newly_unsupported(
  refused: UnsupportedClaim,
  months: [CorrectableMonth],
  reworked: [Carryover],
) -> Bool {
  (any month in reworked { month.statement.unsupported_claims.has(refused) })
    and not stands_listed(months, refused.entry.id, refused.reason)
}

pub fn newly_unsupported(
  months: [CorrectableMonth],
  reworked: [Carryover],
) -> List<UnsupportedClaim> {
  claim every refused: UnsupportedClaim {
    result.has(refused) == is_newly_unsupported(refused, months, reworked)
  }

  listed = listed_claims(months)
  var found = List<UnsupportedClaim>()
  for month in reworked {
    found.append(
      month.statement.unsupported_claims.filter(
        refused => not listed.has((refused.entry.id, refused.reason))
      )
    )
  }

  found
}

// ## Unclaimed calls

spec fn lists_call(months: [CorrectableMonth], slip: Slip) -> Bool {
  any month in months {
    month.payslip.corrections.unclaimed_calls.has(slip)
      or month.payslip.statement.unclaimed_calls.has(slip)
  }
}

fn listed_calls(months: [CorrectableMonth]) -> Set<Slip> {
  claim every slip: Slip { result.has(slip) == lists_call(months, slip) }

  var slips = Set<Slip>()
  for month in months { slips.extend(month.payslip.unclaimed_calls()) }
  slips
}

// Whether a claim has the slip from this minute, in the month `before`, a reworked one or `own`.
spec fn is_taken(
  minute: Minute,
  before: Carryover?,
  reworked: [Carryover],
  own: Statement,
) -> Bool {
  (before is some(closed) and closed.statement.names(minute))
    or (any month in reworked { month.statement.names(minute) })
    or own.names(minute)
}

fn taken_slip_times(before: Carryover?, reworked: [Carryover], own: Statement) -> Set<Minute> {
  claim every minute: Minute {
    result.has(minute) == is_taken(minute, before, reworked, own)
  }

  var times = Set.of(own.slip_times())
  if before is some(closed) { times.extend(closed.statement.slip_times()) }
  for month in reworked { times.extend(month.statement.slip_times()) }
  times
}

// A claim that arrives in a correctable month can have its call up to 47 hours and 59 minutes
// earlier, and its slip 15 minutes before that.
pub spec fn is_newly_unclaimed(
  slip: Slip,
  past: Past,
  records: Records,
  reworked: [Carryover],
  own: Statement,
) -> Bool {
  records.slips.has(slip)
    and (any month in past.correctable {
      month.closed.period.starts_at - (47 * 60 + 59) - 15
        <= slip.called_at
        < month.closed.period.ends_at
    })
    and not is_taken(slip.called_at, past.last_settled.carryover, reworked, own)
    and not lists_call(past.correctable, slip)
    and not past.last_settled.listed_calls.has(slip)
}

// `own` is the first open month's statement, whose claims can have the last closed month's slips.
pub fn newly_unclaimed(
  past: Past,
  records: Records,
  reworked: [Carryover],
  own: Statement,
) -> List<Slip> {
  claim every slip: Slip {
    result.has(slip) == is_newly_unclaimed(slip, past, records, reworked, own)
  }

  listed = listed_calls(past.correctable).union(Set.of(past.last_settled.listed_calls))
  taken = taken_slip_times(past.last_settled.carryover, reworked, own)
  records.slips
    .filter(
      slip => past.correctable.any(
        month => month.closed.period.starts_at - reach
          < slip.called_at
          < month.closed.period.ends_at
      )
    )
    .filter(slip => not taken.has(slip.called_at) and not listed.has(slip))
    .sorted_by(slip => slip.called_at)
}
