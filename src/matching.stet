// Matches one chaplain's claims to the switchboard's call slips, and to the roster.
import json { Json }
import sql { Row }
import ./minutes { Minute, Span, covers }

pub type TotalMiles = Decimal(1)
pub type Miles = TotalMiles where 0 <= it <= 10_000

// What a chaplain submits. There is deliberately nowhere to say who was visited.
pub data Claim is Row {
  id: Int,
  chaplain_id: Int,
  called_at: Minute,
  arrived_at: Minute,
  left_at: Minute,
  miles: Miles,
  by_phone: Bool = false,  // If so, the arrival and departure are the conversation's start and end.
}

pub Claim is Json { omits_defaults = true }

// The switchboard's record that it rang a chaplain.
pub data Slip is Json, Row { id: Int, chaplain_id: Int, called_at: Minute }

// How far a chaplain's memory of a call's time may be from the switchboard's.
pub const tolerance: Minute = 15

// From the call to the departure. This catches a mistyped date, and says how far past a month's
// ends its calls can reach.
pub const longest_claim: Minute = 48 * 60

// How far a claim's arrival can be from its slip.
pub const reach: Minute = longest_claim + tolerance

pub type Verdict = supported(Slip) | not_on_call(Slip) | no_call_slip

pub fn Verdict.slip(self) -> Slip? {
  match self {
    :supported(slip) | :not_on_call(slip) => slip
    :no_call_slip => none
  }
}

fn distance(a: Minute, b: Minute) -> Minute { max(a, b) - min(a, b) }

pub spec fn is_near(slip: Slip, entry: Claim) -> Bool {
  -15 <= slip.called_at - entry.called_at <= 15
}

// Whether `slip` is nearer than `other` to the claim's time, or is as near and no later.
pub spec fn is_preferred(slip: Slip, other: Slip, entry: Claim) -> Bool {
  away = (Int(slip.called_at) - Int(entry.called_at)).abs()
  other_away = (Int(other.called_at) - Int(entry.called_at)).abs()
  away < other_away or (away == other_away and slip.called_at <= other.called_at)
}

pub spec fn is_in_order(slips: [Slip]) -> Bool {
  every j in 0..slips.size {
    every i in 0..j { slips[i].called_at <= slips[j].called_at }
  }
}

pub spec fn uses(verdicts: [Verdict], slip: Slip) -> Bool {
  any verdict in verdicts { verdict.slip() == some(slip) }
}

// Judges a claim by the free slip that's nearest to the time it gives for the call.
fn judge(entry: Claim, free_slips: [Slip], shifts: [Span]) -> Verdict {
  proved require is_in_order(free_slips)
  claim match result {
    :supported(slip) => covers(shifts, slip.called_at)
    :not_on_call(slip) => not covers(shifts, slip.called_at)
    :no_call_slip => every slip in free_slips { not is_near(slip, entry) }
  }

  claim if result.slip() is some(slip) { free_slips.has(slip) and is_near(slip, entry) }
  claim if result.slip() is some(slip) {
    every other in free_slips { is_preferred(slip, other, entry) }
  }

  slip =
    free_slips.min_by(slip => distance(slip.called_at, entry.called_at)) else return :no_call_slip
  if distance(slip.called_at, entry.called_at) > tolerance { return :no_call_slip }
  if shifts.any(shift => shift.has(slip.called_at)) { :supported(slip) } else { :not_on_call(slip) }
}

// Whether `verdict` is right for a claim, given the verdicts on the claims before it.
spec fn is_right(
  verdict: Verdict,
  entry: Claim,
  earlier: [Verdict],
  slips: [Slip],
  shifts: [Span],
) -> Bool {
  match verdict {
    :supported(slip) =>
      is_best_match(slip, entry, earlier, slips) and covers(shifts, slip.called_at)
    :not_on_call(slip) =>
      is_best_match(slip, entry, earlier, slips) and not covers(shifts, slip.called_at)
    :no_call_slip => every slip in slips { not is_free_match(slip, entry, earlier, slips) }
  }
}

spec fn is_free_match(slip: Slip, entry: Claim, earlier: [Verdict], slips: [Slip]) -> Bool {
  slips.has(slip) and is_near(slip, entry) and not uses(earlier, slip)
}

spec fn is_best_match(slip: Slip, entry: Claim, earlier: [Verdict], slips: [Slip]) -> Bool {
  is_free_match(slip, entry, earlier, slips)
    and every other in slips { uses(earlier, other) or is_preferred(slip, other, entry) }
}

// Returns a verdict for each claim. If two could use the same slip, the first in the list gets it.
pub fn match_claims(claims: [Claim], slips: [Slip], shifts: [Span]) -> List<Verdict> {
  proved require is_in_order(slips)
  claim result.size == claims.size
  claim every i in 0..claims.size { is_right(result[i], claims[i], result[..i], slips, shifts) }

  // One call is never paid for twice.
  claim every j in 0..claims.size {
    every i in 0..j {
      if result[j] is :supported(_) { result[i] != result[j] }
    }
  }

  var verdicts = List<Verdict>(), free_slips = copy slips
  for entry in claims {
    invariant every slip: Slip {
      free_slips.has(slip) == (slips.has(slip) and not uses(verdicts, slip))
    }

    verdict = judge(entry, free_slips, shifts)
    if verdict.slip() is some(used) { free_slips.retain(slip => slip != used) }
    verdicts.push(verdict)
  }

  verdicts
}
