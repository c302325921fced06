// What a closed month hands on to the next, for one chaplain: the slips that its claims took, and
// the calls whose visit or journey may run on past its end.
import ./minutes { Minute }
import ./payslips { Statement }
import ./visits { PaidCall }

// `statement` is the month's as it was last reworked. `earlier_calls` are from the months before.
pub data Carryover { ends_at: Minute, statement: Statement, earlier_calls: List<PaidCall> = [] }

// Overlapping claims can make one journey of a whole month, and its miles are still paid only once.
// That can only be so if the chaplain was on site at both of the month's ends, and then it hands on
// the calls that it was handed too. Otherwise no earlier call can matter any more. `before` returns
// the month before's carryover, and is only called if it's needed, since it may have to be loaded.
pub fn Carryover.new<E>(
  ends_at: Minute,
  take statement: Statement,
  before: fn() -> Carryover? fails E,
) -> Carryover {
  var own = Carryover { ends_at, statement }
  if own.ends_on_site() and before() is some(last) and last.ends_on_site() {
    own.earlier_calls = take last.earlier_calls
    own.earlier_calls.extend(last.statement.paid_calls)
  }

  own
}

fn Carryover.ends_on_site(self) -> Bool {
  @statement.paid_calls.any(call => not call.entry.by_phone and call.entry.left_at >= @ends_at)
}

// In order of arrival.
pub fn Carryover.calls(self) -> List<PaidCall> { @earlier_calls + @statement.paid_calls }

// The calls that closed months paid for, whose visit or journey may run on past the last one's end.
pub spec fn carried_from(before: Carryover?) -> [PaidCall] {
  if before is some(last) { last.earlier_calls + last.statement.paid_calls } else { [] }
}
