// Draws up one chaplain's statement for a month: their claims are matched, joined into visits and
// priced.
//
// A claim belongs to the month in which the chaplain arrived, but each minute is paid in the month
// that it falls in. So a visit can run on into the next month, whose statement starts from this
// one.
import ./carryover { Carryover, carried_from }
import ./matching { Claim, Slip, Verdict, is_near, reach }
import ./minutes { Minute, Span, covers }
import ./pay { Terms, is_callout }
import ./payslips { Payslip, Statement, UnsupportedClaim }
import ./visits { Call, PaidCall }

// What's on record for a chaplain, in any order.
pub data Records { shifts: List<Span> = [], slips: List<Slip> = [], claims: List<Claim> = [] }

// Keeps what bears on the claims that arrived in `period`. A call in its last hours may be answered
// by a claim from after it.
pub fn Records.bearing_on(self, period: Span) -> Records {
  until = period.ends_at + reach
  Records {
    shifts: @shifts,
    slips: @slips.filter(
      slip => period.starts_at - reach <= slip.called_at < until + matching.tolerance
    ),
    claims: @claims.filter(entry => period.starts_at <= entry.arrived_at < until),
  }
}

pub data DatedTerms { starts_at: Minute, terms: Terms }

pub fn terms_at(history: [DatedTerms], minute: Minute) -> Terms {
  // They're the last to have come into force by then.
  claim any dated in history {
    dated.terms == result and dated.starts_at <= minute and every other in history {
      other.starts_at <= dated.starts_at or other.starts_at > minute
    }
  }

  dated = history.filter(dated => dated.starts_at <= minute).max_by(dated => dated.starts_at)
    else panic("the caller gives terms for the month and for every claim")
  dated.terms
}

// ## Matching a chaplain's records
// `before` is what the last closed month hands on, if there is one.

// Whether the switchboard logged this call, and no claim in the closed month took it.
spec fn Records.offers(self, before: Carryover?, slip: Slip) -> Bool {
  @slips.has(slip) and not (before is some(closed) and closed.statement.names(slip.called_at))
}

fn Records.free_slips(self, before: Carryover?) -> List<Slip> {
  claim matching.is_in_order(result)
  claim every slip: Slip { result.has(slip) == @offers(before, slip) }

  var slips = @slips.sorted_by(slip => slip.called_at)
  if before is some(closed) {
    taken = Set.of(closed.statement.slip_times())
    slips.retain(slip => not taken.has(slip.called_at))
  }

  slips
}

spec fn Records.supports(self, before: Carryover?, entry: Claim, slip: Slip) -> Bool {
  @claims.has(entry)
    and @offers(before, slip)
    and is_near(slip, entry)
    and covers(@shifts, slip.called_at)
}

// Whether the reason that's given is true.
spec fn Records.turns_down(self, before: Carryover?, refused: UnsupportedClaim) -> Bool {
  @claims.has(refused.entry) and match refused.slip {
    some(slip) => refused.reason is :not_on_call
      and @offers(before, slip)
      and is_near(slip, refused.entry)
      and not covers(@shifts, slip.called_at)
    none => refused.reason is :no_call_slip
  }
}

// Whether a slip and a shift could support the claim, or else it's listed as unsupported.
spec fn Records.backs_or_lists(
  self,
  before: Carryover?,
  entry: Claim,
  unsupported: [UnsupportedClaim],
) -> Bool {
  (any slip in @slips { @supports(before, entry, slip) })
    or any refused in unsupported { refused.entry == entry }
}

spec fn lists(calls: [Call], unsupported: [UnsupportedClaim], entry: Claim) -> Bool {
  (any call in calls { call.entry == entry })
    or any refused in unsupported { refused.entry == entry }
}

spec fn takes(calls: [Call], unsupported: [UnsupportedClaim], slip: Slip) -> Bool {
  (any call in calls { call.slip == slip })
    or any refused in unsupported { refused.slip == some(slip) }
}

// What became of the claims up to a month's end, in order of arrival. Later claims are matched too,
// since a slip that one of them takes isn't unclaimed.
data Matches {
  calls: List<Call>,
  unsupported_claims: List<UnsupportedClaim>,
  unsupported_later: List<UnsupportedClaim>,
  unclaimed_calls: List<Slip>,
}

fn match_records(
  month: Span,
  history: [DatedTerms],
  before: Carryover?,
  records: Records,
) -> Matches {
  claim every call in result.calls {
    records.supports(before, call.entry, call.slip)
      and call.entry.arrived_at < month.ends_at
      and call.minimum_minutes == terms_at(history, call.entry.arrived_at).minimum_minutes
  }

  claim every j in 0..result.calls.size {
    every i in 0..j {
      result.calls[i].slip != result.calls[j].slip
        and result.calls[i].entry.arrived_at <= result.calls[j].entry.arrived_at
    }
  }

  claim every refused in result.unsupported_claims {
    records.turns_down(before, refused) and refused.entry.arrived_at < month.ends_at
  }

  claim every entry in records.claims {
    entry.arrived_at >= month.ends_at or lists(result.calls, result.unsupported_claims, entry)
  }

  claim result.calls.size + result.unsupported_claims.size
    == records.claims.count(entry => entry.arrived_at < month.ends_at)

  claim every refused in result.unsupported_claims {
    every slip in records.slips {
      if refused.slip is none and records.offers(before, slip) and is_near(slip, refused.entry) {
        takes(result.calls, result.unsupported_claims, slip)
      }
    }
  }

  claim every refused in result.unsupported_later {
    records.turns_down(before, refused) and refused.entry.arrived_at >= month.ends_at
  }

  claim every entry in records.claims {
    entry.arrived_at < month.ends_at
      or records.backs_or_lists(before, entry, result.unsupported_later)
  }

  claim every slip in result.unclaimed_calls {
    records.offers(before, slip) and not takes(result.calls, result.unsupported_claims, slip)
  }

  claim every slip in records.slips {
    if records.offers(before, slip) and not result.unclaimed_calls.has(slip) {
      takes(result.calls, result.unsupported_claims, slip) or any entry in records.claims {
        entry.arrived_at >= month.ends_at and is_near(slip, entry)
      }
    }
  }

  slips = records.free_slips(before)
  claims = records.claims.sorted_by(entry => (entry.arrived_at, entry.called_at))
  verdicts = matching.match_claims(claims, slips, records.shifts)

  var calls = List<Call>()
  var unsupported_claims = List<UnsupportedClaim>(), unsupported_later = List<UnsupportedClaim>()
  for i, entry in claims {
    invariant every call in calls {
      any k in 0..i {
        claims[k] == call.entry and verdicts[k] == :supported(call.slip)
      }
    }

    invariant every refused in unsupported_claims {
      any k in 0..i {
        claims[k] == refused.entry
          and claims[k].arrived_at < month.ends_at
          and verdicts[k].slip() == refused.slip
          and verdicts[k] is not :supported(_)
      } and (refused.reason is :no_call_slip) == (refused.slip is none)
    }

    invariant every k in 0..i {
      if claims[k].arrived_at < month.ends_at {
        lists(calls, unsupported_claims, claims[k])
          and (if verdicts[k].slip() is some(slip) {
            takes(calls, unsupported_claims, slip)
          } else {
            true
          })
      }
    }

    invariant every k in 0..i {
      if claims[k].arrived_at >= month.ends_at and verdicts[k] is not :supported(_) {
        any refused in unsupported_later { refused.entry == claims[k] }
      }
    }

    invariant calls.size + unsupported_claims.size
      == claims[..i].count(other => other.arrived_at < month.ends_at)

    is_later = entry.arrived_at >= month.ends_at
    edit unsupported = if is_later { unsupported_later } else { unsupported_claims }
    match verdicts[i] {
      :supported(slip) => if not is_later {
        minimum_minutes = terms_at(history, entry.arrived_at).minimum_minutes
        calls.push(Call { entry, slip, minimum_minutes })
      }
      :not_on_call(slip) => unsupported.push(UnsupportedClaim { entry, reason: :not_on_call, slip })
      :no_call_slip =>
        unsupported.push(UnsupportedClaim { entry, reason: :no_call_slip, slip: none })
    }
  }

  prove every k in 0..claims.size {
    if verdicts[k].slip() is some(slip) {
      records.claims.has(claims[k]) and is_near(slip, claims[k])
    }
  }

  Matches {
    calls,
    unsupported_claims,
    unsupported_later,
    unclaimed_calls: left_over(slips, verdicts),
  }
}

fn left_over(slips: [Slip], verdicts: [Verdict]) -> List<Slip> {
  claim every slip: Slip {
    result.has(slip) == (slips.has(slip) and not matching.uses(verdicts, slip))
  }

  claimed = Set.of(verdicts.filter_map(verdict => verdict.slip()))
  slips.filter(slip => not claimed.has(slip))
}

// ## The statement

// Whether no claim is waiting in an earlier month, as is always so when a month is closed.
spec fn Records.lead_into(self, month: Span) -> Bool {
  every entry in @claims { entry.arrived_at >= month.starts_at }
}

// Whether `later` starts no minimum if it came during `first`'s, and none that overlaps it.
pub spec fn has_no_second_minimum(first: PaidCall, later: PaidCall) -> Bool {
  (if first.is_in_minimum(later.slip.called_at) { later.minimum_ends_at is none } else { true })
    and every minute: Minute {
      not (first.is_in_minimum(minute) and later.is_in_minimum(minute))
    }
}

// Returns the month's payslip, without corrections to earlier months. `before` is from the last
// closed month before this one. `records` have every claim since that ended, and none from earlier.
pub fn draw_up(
  chaplain_id: Int,
  month: Span,
  history: [DatedTerms],
  before: Carryover?,
  records: Records,
) -> Payslip {
  require month.starts_at <= month.ends_at
  spec start = month.starts_at
  spec all = range_list(0, month.minutes())
  spec statement = result.statement
  spec calls = statement.paid_calls
  spec with_carried = carried_from(before) + statement.paid_calls

  // Each paid claim has a slip of its own, for a call that came while the chaplain was on call.
  claim every call in calls {
    records.supports(before, call.entry, call.slip) and month.has(call.entry.arrived_at)
  }

  claim every j in 0..calls.size {
    every i in 0..j { calls[i].slip != calls[j].slip }
  }

  // A call within a minimum never starts another, even if a closed month began the first.
  claim every later in calls {
    every first in carried_from(before) { has_no_second_minimum(first, later) }
  }

  claim every j in 0..calls.size {
    every i in 0..j {
      calls[i].entry.arrived_at <= calls[j].entry.arrived_at
        and has_no_second_minimum(calls[i], calls[j])
    }
  }

  // Each call joins a visit, or else gets the whole minimum that was in force on arrival, unless
  // it's by phone.
  claim if records.lead_into(month) {
    every j, call in calls {
      minimum_minutes = terms_at(history, call.entry.arrived_at).minimum_minutes
      earlier = carried_from(before) + calls[..j]
      visits.is_right(call, Call { entry: call.entry, slip: call.slip, minimum_minutes }, earlier)
    }
  }

  // No journey is paid short or twice, even if a closed month paid for its first calls.
  claim if records.lead_into(month) {
    visits.journeys_add_up(with_carried, carried_from(before).size)
  }

  // Each minute on site, on the phone or in a minimum earns callout pay once, and each other minute
  // on call earns standby once.
  claim if records.lead_into(month) {
    statement.pay.callout_minutes == all.count(i => is_callout(with_carried, start + Minute(i)))
  }

  claim if records.lead_into(month) {
    statement.pay.standby_minutes == all.count(
      i => covers(records.shifts, start + Minute(i))
        and not is_callout(with_carried, start + Minute(i))
    )
  }

  // No claim is lost or listed twice, and none is turned down without cause.
  claim every entry in records.claims {
    if month.has(entry.arrived_at) {
      (any call in calls { call.entry == entry })
        or any refused in statement.unsupported_claims { refused.entry == entry }
    }
  }

  claim if records.lead_into(month) {
    calls.size + statement.unsupported_claims.size
      == records.claims.count(entry => entry.arrived_at < month.ends_at)
  }

  claim every refused in statement.unsupported_claims {
    records.turns_down(before, refused) and month.has(refused.entry.arrived_at)
  }

  claim if records.lead_into(month) {
    every refused in statement.unsupported_claims {
      every slip in records.slips {
        if refused.slip is none and records.offers(before, slip) and is_near(slip, refused.entry) {
          statement.names(slip.called_at)
        }
      }
    }
  }

  // The unclaimed calls are the month's slips that no claim took.
  claim every slip in statement.unclaimed_calls {
    records.offers(before, slip)
      and month.has(slip.called_at)
      and (every call in calls { call.slip != slip })
  }

  claim if records.lead_into(month) {
    every slip in records.slips {
      if records.offers(before, slip)
          and month.has(slip.called_at)
          and not statement.unclaimed_calls.has(slip) {
        statement.names(slip.called_at) or any entry in records.claims {
          entry.arrived_at >= month.ends_at and is_near(slip, entry)
        }
      }
    }
  }

  // The close gives warning of a later claim for one of its calls, if nothing could support it.
  claim every entry in records.claims {
    if entry.called_at < month.ends_at <= entry.arrived_at {
      records.backs_or_lists(before, entry, result.unsupported_next_month)
    }
  }

  claim every refused in result.unsupported_next_month {
    records.turns_down(before, refused)
      and refused.entry.arrived_at >= month.ends_at
      and min(refused.entry.called_at, refused.slip?.called_at else refused.entry.called_at)
        < month.ends_at
  }

  claim statement.chaplain_id == chaplain_id
  claim statement.pay.miles == calls.sum(call => call.paid_miles)
  claim pay.is_priced(statement.pay, terms_at(history, start))

  matches = match_records(month, history, before, records)
  carried = before?.calls() else []
  all_paid = visits.pay_calls(carried, matches.calls)
  from_earlier_months =
    matches.calls.partition_point(call => call.entry.arrived_at < month.starts_at)
  paid_calls = all_paid[carried.size + from_earlier_months..]
  prove if records.lead_into(month) { all_paid == carried_from(before) + paid_calls }
  prove every k in from_earlier_months..matches.calls.size {
    paid_calls[k - from_earlier_months].entry == matches.calls[k].entry
      and paid_calls[k - from_earlier_months].slip == matches.calls[k].slip
  }

  prove every call in matches.calls {
    if call.entry.arrived_at >= month.starts_at {
      any paid in paid_calls { paid.entry == call.entry and paid.slip == call.slip }
    }
  }

  time = pay.paid_time(month, records.shifts, all_paid)
  miles = paid_calls.sum(call => call.paid_miles)
  unsupported_claims =
    matches.unsupported_claims.filter(refused => month.has(refused.entry.arrived_at))
  prove if records.lead_into(month) { unsupported_claims == matches.unsupported_claims } by {
    filter_all(matches.unsupported_claims, refused => month.has(refused.entry.arrived_at))
  }

  Payslip {
    statement: Statement {
      chaplain_id,
      pay: pay.price(time, miles, terms_at(history, month.starts_at)),
      paid_calls,
      unsupported_claims,
      unclaimed_calls: matches.unclaimed_calls.filter(slip => month.has(slip.called_at)),
    },
    unsupported_next_month: matches.unsupported_later.filter(
      refused => refused.was_called_before(month.ends_at)
    ),
  }
}

// Closing a month loses nothing and repeats nothing. Between them, its statement and the next pay
// once for each minute of either's calls, whatever records or terms change after the close. Nothing
// calls this: it's only proved.
pub fn months_join_up(
  chaplain_id: Int,
  month: Span,
  history: [DatedTerms],
  before: Carryover?,
  records: Records,
  next_month: Span,
  next_history: [DatedTerms],
  next_records: Records,
) -> ProofOnly<Bool> {
  proved require month.ends_at == next_month.starts_at
  proved require records.lead_into(month) and next_records.lead_into(next_month)

  // A claim spans at most 48 hours, so no call runs on through the whole of a month.
  proved require every call in carried_from(before) {
    every minute: Minute { minute < month.ends_at or not call.pays_for(minute) }
  }

  claim result

  first = draw_up(chaplain_id, month, history, before, records).statement
  between = some(Carryover { ends_at: month.ends_at, statement: copy first })
  second = draw_up(chaplain_id, next_month, next_history, between, next_records).statement

  spec calls = carried_from(before) + first.paid_calls + second.paid_calls
  prove carried_from(between) == first.paid_calls and next_records.lead_into(next_month)
  prove every call in second.paid_calls { call.entry.arrived_at >= month.ends_at }
  prove every minute: Minute {
    if minute < month.ends_at {
      is_callout(calls, minute) == is_callout(carried_from(before) + first.paid_calls, minute)
    }
  }

  prove every minute: Minute {
    if minute >= month.ends_at {
      is_callout(calls, minute) == is_callout(carried_from(between) + second.paid_calls, minute)
    }
  }

  proof count_same(
    range_list(0, month.minutes()),
    i => is_callout(calls, month.starts_at + Minute(i)),
    i => is_callout(carried_from(before) + first.paid_calls, month.starts_at + Minute(i)),
  )
  proof count_same(
    range_list(0, next_month.minutes()),
    i => is_callout(calls, next_month.starts_at + Minute(i)),
    i => is_callout(carried_from(between) + second.paid_calls, next_month.starts_at + Minute(i)),
  )
  proof_only(
    first.pay.callout_minutes
        == range_list(0, month.minutes()).count(i => is_callout(calls, month.starts_at + Minute(i)))
      and second.pay.callout_minutes == range_list(0, next_month.minutes())
        .count(i => is_callout(calls, next_month.starts_at + Minute(i)))
      and every earlier in first.paid_calls {
        every later in second.paid_calls {
          earlier.slip.called_at != later.slip.called_at and has_no_second_minimum(earlier, later)
        }
      }
  )
}
