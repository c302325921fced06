// A payslip is all that one month has for one chaplain: the month's own statement, and its
// corrections to earlier months. A close saves it.
import json { Json }
import ./matching { Claim, Slip }
import ./minutes { Minute, Month }
import ./pay { Money, Pay }
import ./visits { PaidCall }

pub data Payslip {
  statement: Statement,
  // Later claims that lack a slip or a shift which may belong in this month. Its close stops such a
  // shift from being added.
  unsupported_next_month: List<UnsupportedClaim> = [],
  // Only the first open month has any, and it keeps them when it closes.
  corrections: Corrections = Corrections {},
}

pub fn Payslip.arrears_total(self) -> Money { @corrections.arrears.sum(entry => entry.pay.total) }

pub fn Payslip.due(self) -> Money { @statement.pay.total + @arrears_total() }

pub fn Payslip.unsupported_claims(self) -> List<UnsupportedClaim> {
  @corrections.unsupported_claims + @statement.unsupported_claims
}

pub fn Payslip.unclaimed_calls(self) -> List<Slip> {
  @corrections.unclaimed_calls + @statement.unclaimed_calls
}

// ## The month's own part

// A month's own pay and calls, which leave out anything that it carries for earlier months.
pub data Statement {
  chaplain_id: Int,
  pay: Pay,
  paid_calls: List<PaidCall>,
  unsupported_claims: List<UnsupportedClaim>,
  unclaimed_calls: List<Slip>,
}

pub Statement is Json { is_saved = true }

pub fn Statement.blank(chaplain_id: Int) -> Statement {
  Statement {
    chaplain_id,
    pay: pay.nothing,
    paid_calls: [],
    unsupported_claims: [],
    unclaimed_calls: [],
  }
}

pub spec fn Statement.names(self, called_at: Minute) -> Bool {
  (any call in @paid_calls { call.slip.called_at == called_at })
    or any refused in @unsupported_claims {
      refused.slip is some(slip) and slip.called_at == called_at
    }
}

// The slips that its claims took. They're known by their time, since one could be deleted and
// logged again under a new id.
pub fn Statement.slip_times(self) -> List<Minute> {
  claim every minute: Minute { result.has(minute) == @names(minute) }

  @paid_calls.map(call => call.slip.called_at)
    + @unsupported_claims.filter_map(refused => refused.slip?.called_at)
}

pub type Reason = no_call_slip | not_on_call

pub data UnsupportedClaim { entry: Claim, reason: Reason, slip: Slip? }

pub UnsupportedClaim is Json {
  entry as "claim"
  writes_null = true
}

pub fn UnsupportedClaim.was_called_before(self, minute: Minute) -> Bool {
  @entry.called_at < minute or (@slip is some(slip) and slip.called_at < minute)
}

// ## Corrections to earlier months

// What a month pays or takes back for those before it, and what still needs chasing in them.
pub data Corrections {
  arrears: List<Arrears> = [],
  unsupported_claims: List<UnsupportedClaim> = [],
  unclaimed_calls: List<Slip> = [],
}

pub Corrections is Json { is_saved = true }

// `pay` is what's still owed for the month, and `paid_calls` are all of its calls, as reworked.
pub data Arrears is Json { month: Month, pay: Pay, paid_calls: List<PaidCall> }
