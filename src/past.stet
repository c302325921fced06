// The closed months, as later ones are worked out from them. The last three are *correctable*:
// claims and slips can still come for them. Older ones are *settled*, and stand as they were last
// reworked.
import ./carryover { Carryover }
import ./matching { Slip }
import ./minutes { Month, Span }
import ./pay { Terms }
import ./payslips { Payslip }

pub const correctable_count = 3

// Any closed month, with the period and terms that it closed with, whatever the time zone is now.
pub data ClosedMonth { month: Month, period: Span, terms: Terms }

// All that one chaplain's open months need of the closed ones. `correctable` is oldest first.
pub data Past {
  last_settled: SettledMonth = SettledMonth {},
  correctable: List<CorrectableMonth> = [],
}

// `payslip` is the chaplain's as the month closed.
pub data CorrectableMonth { closed: ClosedMonth, payslip: Payslip }

// `listed_calls` are those that its close listed as unclaimed. The carryover's statement can't say,
// since a claim may have come or gone since. Both are empty if the chaplain has no such month.
pub data SettledMonth { carryover: Carryover? = none, listed_calls: List<Slip> = [] }
