import ./samples { claim_for, slip_at, span }

// The chaplain is on call from minute 100 until minute 500.
fn verdicts(claimed: [Minute], logged: [Minute]) -> List<Verdict> {
  claims = claimed.map(at => claim_for(at, at + 20, at + 50, miles: 0))
  match_claims(claims, logged.map(at => slip_at(at)), [span(100, 500)])
}

test "a slip supports a claim that's up to 15 minutes off, either way" {
  expect verdicts([each(185, 200, 215)], [200]) == [:supported(slip_at(200))]
  expect verdicts([each(184, 216)], [200]) == [:no_call_slip]
}

test "a slip supports only one claim" {
  expect verdicts([200, 201], [200]) == [:supported(slip_at(200)), :no_call_slip]
}

test "each claim gets its nearest slip" {
  expect verdicts([214, 228, 200], [200, 214, 228])
    == [:supported(slip_at(214)), :supported(slip_at(228)), :supported(slip_at(200))]
}

test "a claim can lose its slip to another's, until both give their slips' times" {
  expect verdicts([208, 218], [200, 210]) == [:supported(slip_at(210)), :no_call_slip]
  expect verdicts([200, 210], [200, 210]) == [:supported(slip_at(200)), :supported(slip_at(210))]
}

test "the slip's time, and not the claim's, says whether the chaplain was on call" {
  expect verdicts([95], [100]) == [:supported(slip_at(100))]
  expect verdicts([505], [499]) == [:supported(slip_at(499))]
  expect verdicts([495], [500]) == [:not_on_call(slip_at(500))]
}
