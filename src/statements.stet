// One chaplain's statement for a month: their claims are matched, joined into visits and priced.
//
// A claim belongs to the month in which the chaplain arrived, but each minute is paid in the month
// that it falls in. So a visit can run on into the next month, whose statement starts from this
// one.
import json { Json }
import ./matching { Claim, Slip }
import ./minutes { Minute, Span }
import ./pay { Pay, Terms }
import ./visits { Call, PaidCall }

pub type Reason = no_call_slip | not_on_call

pub data UnsupportedClaim { entry: Claim, reason: Reason, slip: Slip? }

pub UnsupportedClaim is Json {
  entry as "claim"
  writes_null = true
}

pub data Statement {
  chaplain_id: Int,
  pay: Pay,
  paid_calls: List<PaidCall>,
  unsupported_claims: List<UnsupportedClaim>,
  unclaimed_calls: List<Slip>,
}

pub Statement is Json { is_saved = true }

// What's on record for a chaplain, in any order. It has every claim since the last closed month,
// and none from before.
pub data Records {
  shifts: List<Span> = [],
  slips: List<Slip> = [],
  claims: List<Claim> = [],
  last_closed: Statement? = none,
}

pub data DatedTerms { starts_at: Minute, terms: Terms }

pub fn terms_at(history: [DatedTerms], minute: Minute) -> Terms {
  dated = history.filter(dated => dated.starts_at <= minute).max_by(dated => dated.starts_at)
    else panic("the caller gives terms for the month and for every claim")
  dated.terms
}

// Slips are known here by their time, since one could be deleted and logged again under a new id.
fn Statement.has_used(self, slip: Slip) -> Bool {
  @paid_calls.any(call => call.slip.called_at == slip.called_at)
    or @unsupported_claims.any(refused => refused.slip?.called_at == some(slip.called_at))
}

pub fn draw_up(
  chaplain_id: Int,
  month: Span,
  history: [DatedTerms],
  records: Records,
) -> Statement {
  require month.starts_at <= month.ends_at

  var slips = records.slips.sorted_by(slip => slip.called_at), carried = List<PaidCall>()
  if records.last_closed is some(closed) {
    slips.retain(slip => not closed.has_used(slip))
    carried = closed.paid_calls
  }

  claims = records.claims.sorted_by(entry => (entry.arrived_at, entry.called_at))
  verdicts = matching.match_claims(claims, slips, records.shifts)

  var calls = List<Call>(), unsupported_claims = List<UnsupportedClaim>()
  for i, entry in claims {
    match verdicts[i] {
      :supported(slip) => {
        minimum_minutes = terms_at(history, entry.arrived_at).minimum_minutes
        calls.push(Call { entry, slip, minimum_minutes })
      }
      :not_on_call(slip) =>
        unsupported_claims.push(UnsupportedClaim { entry, reason: :not_on_call, slip })
      :no_call_slip =>
        unsupported_claims.push(UnsupportedClaim { entry, reason: :no_call_slip, slip: none })
    }
  }

  all_paid = visits.pay_calls(carried, calls)
  paid_calls = all_paid.filter(call => month.has(call.entry.arrived_at))
  time = pay.paid_time(month, records.shifts, all_paid)
  miles = paid_calls.sum(call => call.paid_miles)
  claimed = Set.of(verdicts.filter_map(verdict => verdict.slip()?.id))
  Statement {
    chaplain_id,
    pay: pay.price(time, miles, terms_at(history, month.starts_at)),
    paid_calls,
    unsupported_claims: unsupported_claims.filter(refused => month.has(refused.entry.arrived_at)),
    unclaimed_calls: slips.filter(slip => month.has(slip.called_at) and not claimed.has(slip.id)),
  }
}
