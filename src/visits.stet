// Decides which of one chaplain's calls form one paid visit, and so share one minimum, and which
// form one journey, and so share its miles. A phone call never starts or lengthens either.
import json { Json }
import ./matching { Claim, Miles, Slip, TotalMiles }
import ./minutes { Minute, Span }

pub type MinimumMinutes = Int where 0 <= it <= 1440

// A supported claim, with the minimum that was in force when the chaplain arrived.
pub data Call { entry: Claim, slip: Slip, minimum_minutes: MinimumMinutes }

// A phone claim never earns a minimum or any mileage.
pub data PaidCall {
  entry: Claim,
  slip: Slip,
  visit_id: Int,             // The id of the visit's first claim, or a lone phone claim's own.
  minimum_ends_at: Minute?,  // Only a visit's first call has a minimum, which runs from arrival.
  paid_miles: Miles,
} where not entry.by_phone or (minimum_ends_at is none and paid_miles == 0)

pub PaidCall is Json {
  entry as "claim"
  writes_null = true
}

// On site, or on the phone.
pub spec fn PaidCall.is_attending(self, minute: Minute) -> Bool {
  @entry.arrived_at <= minute < @entry.left_at
}

pub spec fn PaidCall.is_in_minimum(self, minute: Minute) -> Bool {
  @minimum_ends_at is some(ends_at) and @entry.arrived_at <= minute < ends_at
}

pub spec fn PaidCall.pays_for(self, minute: Minute) -> Bool {
  @is_attending(minute) or @is_in_minimum(minute)
}

// The minutes that earn callout pay. Those of one visit's calls may overlap.
pub fn PaidCall.paid_span(self) -> Span {
  claim every minute: Minute {
    (result.starts_at <= minute < result.ends_at) == @pays_for(minute)
  }

  ends_at = if @minimum_ends_at is some(end) { max(end, @entry.left_at) } else { @entry.left_at }
  Span { starts_at: @entry.arrived_at, ends_at }
}

// Whether the chaplain was still in from this call when they began on the next.
fn PaidCall.is_still_in_for(self, next: Call) -> Bool {
  not @entry.by_phone and next.entry.arrived_at <= @entry.left_at
}

// Whether `next` belongs to the same visit as this call, which the chaplain arrived for first.
fn PaidCall.runs_into(self, next: Call) -> Bool {
  if @entry.by_phone { return false }
  paid = @paid_span()
  paid.has(next.slip.called_at) or next.entry.arrived_at < paid.ends_at or @is_still_in_for(next)
}

// Whether a call came during this one's paid time, or the chaplain arrived for it before that ended
// or just as they finished. A phone call takes in no other.
pub spec fn PaidCall.takes_in(self, entry: Claim, slip: Slip) -> Bool {
  not @entry.by_phone
    and (@pays_for(slip.called_at)
      or entry.arrived_at <= @entry.left_at
      or (@minimum_ends_at is some(end) and entry.arrived_at < end))
}

// Whether `paid` is in the visit of the last earlier call that takes it in, or else starts its own.
spec fn is_in_right_visit(paid: PaidCall, earlier: [PaidCall]) -> Bool {
  match earlier.find_last_where(other => other.takes_in(paid.entry, paid.slip)) {
    some(i) => paid.visit_id == earlier[i].visit_id
    none => paid.visit_id == paid.entry.id
  }
}

// ## Journeys

// Whether the chaplain came in for this call, having left after all that they came in for before.
spec fn starts_journey(calls: [PaidCall], at: Int) -> Bool {
  0 <= at < calls.size and not calls[at].entry.by_phone and every other in calls[..at] {
    other.entry.by_phone or other.entry.left_at < calls[at].entry.arrived_at
  }
}

// Whether `calls[from..to]` is one journey, or the first calls of one, and any phone calls since.
spec fn is_journey(calls: [PaidCall], from: Int, to: Int) -> Bool {
  starts_journey(calls, from) and every at in from + 1..to { not starts_journey(calls, at) }
}

spec fn earns_its_largest(journey: [PaidCall]) -> Bool {
  paid = journey.sum(call => call.paid_miles)
  (every call in journey { call.entry.by_phone or call.entry.miles <= paid })
    and any call in journey { not call.entry.by_phone and call.entry.miles == paid }
}

// Whether each journey's paid miles add up to exactly its largest claim's, after each of its calls.
// The first `closed` calls are final, so a journey that began among them has to have been right
// then.
pub spec fn journeys_add_up(calls: [PaidCall], closed: Int) -> Bool {
  0 <= closed and every last in closed..calls.size {
    every first in 0..=last {
      if is_journey(calls, first, last + 1)
          and (first >= closed or earns_its_largest(calls[first..closed])) {
        earns_its_largest(calls[first..last + 1])
      }
    }
  }
}

// The miles that have been paid for the last journey that these calls make.
fn paid_for_last_journey(calls: [PaidCall]) -> TotalMiles {
  claim result >= 0
  claim every first in 0..calls.size {
    if is_journey(calls, first, calls.size) {
      result == calls[first..].sum(call => call.paid_miles)
    }
  }

  var start = 0, on_site_until: Minute? = none
  for at, call in calls {
    invariant match on_site_until {
      some(until) => is_journey(calls, start, at)
        and (every other in calls[..at] { other.entry.by_phone or other.entry.left_at <= until })
        and any other in calls[..at] { not other.entry.by_phone and other.entry.left_at == until }
      none => every other in calls[..at] { other.entry.by_phone }
    }

    if call.entry.by_phone { continue }
    is_still_in = on_site_until is some(until) and call.entry.arrived_at <= until
    if not is_still_in { start = at }
    on_site_until = max(on_site_until else call.entry.left_at, call.entry.left_at)
  }

  calls[start..].sum(call => call.paid_miles)
}

// ## Paying for calls

// Whether `paid` is right for `call`, given the calls that the chaplain arrived for before it.
pub spec fn is_right(paid: PaidCall, call: Call, earlier: [PaidCall]) -> Bool {
  arrived_at = call.entry.arrived_at
  had_left = every other in earlier { other.entry.by_phone or other.entry.left_at < arrived_at }
  is_separate = had_left and every other in earlier {
    other.entry.by_phone
      or (not other.pays_for(call.slip.called_at)
        and if other.minimum_ends_at is some(end) { end <= arrived_at } else { true })
  }

  has_rest_of_miles = every first in 0..earlier.size {
    if is_journey(earlier, first, earlier.size) {
      paid.paid_miles == max(call.entry.miles - earlier[first..].sum(other => other.paid_miles), 0)
    }
  }

  paid.entry == call.entry
    and paid.slip == call.slip
    and is_in_right_visit(paid, earlier)
    and if call.entry.by_phone {
      paid.minimum_ends_at is none and paid.paid_miles == 0
    } else {
      (if had_left { paid.paid_miles == call.entry.miles } else { has_rest_of_miles })
        and match paid.minimum_ends_at {
          some(end) => is_separate and Int(end - arrived_at) == call.minimum_minutes
          none => not is_separate
        }
    }
}

fn pay_call(earlier: [PaidCall], call: Call) -> PaidCall {
  claim is_right(result, call, earlier)

  entry = call.entry
  joined = earlier.last_where(other => other.runs_into(call))
  visit_id = joined?.visit_id else entry.id
  if entry.by_phone {
    return PaidCall { entry, slip: call.slip, visit_id, minimum_ends_at: none, paid_miles: 0 }
  }

  shares_journey = earlier.any(other => other.is_still_in_for(call))
  already_paid: TotalMiles = if shares_journey { paid_for_last_journey(earlier) } else { 0 }
  PaidCall {
    entry,
    slip: call.slip,
    visit_id,
    minimum_ends_at: if joined is none {
      entry.arrived_at + Minute(call.minimum_minutes)
    } else {
      none
    },
    paid_miles: max(entry.miles - already_paid, 0),
  }
}

// Returns `earlier`, which has been paid already, followed by what each of `calls` earns. Both are
// in order of arrival.
pub fn pay_calls(earlier: [PaidCall], calls: [Call]) -> List<PaidCall> {
  claim result.size == earlier.size + calls.size and result[..earlier.size] == earlier
  claim every j in earlier.size..result.size {
    is_right(result[j], calls[j - earlier.size], result[..j])
  }

  claim journeys_add_up(result, earlier.size)

  // A second call within an already paid minimum period never starts another minimum.
  claim every j in earlier.size..result.size {
    every i in 0..j {
      if result[i].is_in_minimum(result[j].slip.called_at) { result[j].minimum_ends_at is none }
    }
  }

  // No minute is in two minimum periods.
  claim every j in earlier.size..result.size {
    every i in 0..j {
      every minute: Minute {
        not (result[i].is_in_minimum(minute) and result[j].is_in_minimum(minute))
      }
    }
  }

  // Each call that the chaplain came in for is in a visit that was given a minimum, or in one from
  // `earlier`.
  claim every j in earlier.size..result.size {
    result[j].entry.by_phone or any i in 0..=j {
      result[i].visit_id == result[j].visit_id
        and not result[i].entry.by_phone
        and (i < earlier.size or result[i].minimum_ends_at is not none)
    }
  }

  var paid = copy earlier
  for call in calls { paid.push(pay_call(paid, call)) }

  paid
}
