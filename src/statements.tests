// These use two short months, of 300 minutes each, so that much happens at the turn of the month.
const first_month = Span { starts_at: 0, ends_at: 300 }
const second_month = Span { starts_at: 300, ends_at: 600 }

// The minimum is 60 minutes in the first month, and 90 in the second.
fn history() -> List<DatedTerms> {
  terms = Terms { standby_per_hour: 3, callout_per_hour: 30, per_mile: 0.5, minimum_minutes: 60 }
  [
    DatedTerms { starts_at: 0, terms },
    DatedTerms {
      starts_at: 300,
      terms: Terms { ..terms, callout_per_hour: 60, minimum_minutes: 90 },
    },
  ]
}

fn slip_at(called_at: Minute) -> Slip { Slip { id: Int(called_at), chaplain_id: 1, called_at } }

fn claim_for(called_at: Minute, arrived_at: Minute, left_at: Minute) -> Claim {
  Claim { id: Int(called_at), chaplain_id: 1, called_at, arrived_at, left_at, miles: 4 }
}

// Closes the first month, and draws up the second from what that leaves.
fn both_months(records: Records) -> (Statement, Statement) {
  first = draw_up(1, first_month, history(), records)
  claims = records.claims.filter(entry => entry.arrived_at >= 300)
  second =
    draw_up(1, second_month, history(), Records { ..copy records, claims, last_closed: copy first })
  (first, second)
}

fn always_on_call(slips: [Minute], claims: [Claim]) -> Records {
  Records {
    shifts: [Span { starts_at: 0, ends_at: 600 }],
    slips: slips.map(at => slip_at(at)),
    claims,
  }
}

test "a minimum that runs past a closed month is paid once, at each month's rate" {
  (first, second) =
    both_months(always_on_call([270, 320], [claim_for(270, 280, 290), claim_for(320, 330, 345)]))
  expect first.pay.callout_minutes == 20 and first.pay.callout == 10
  expect second.pay.callout_minutes == 45 and second.pay.callout == 45
  expect second.pay.standby_minutes == 255 and second.paid_calls[0].visit_id == 270
}

test "a call that's answered in the next month isn't unclaimed" {
  (first, second) = both_months(always_on_call([100, 295], [claim_for(295, 310, 320)]))
  expect first.unclaimed_calls == [slip_at(100)] and first.paid_calls.is_empty()
  expect second.pay.callout_minutes == 90 and second.pay.mileage == 2
}

test "a slip that a closed month used supports nothing in the next" {
  (_, second) =
    both_months(always_on_call([290], [claim_for(290, 295, 299), claim_for(292, 400, 410)]))
  expect second.unsupported_claims.map(refused => refused.reason) == [:no_call_slip]
}

// ## A plain model, which walks the clock a minute at a time

// Times are in steps of ten minutes, so that they often tie.
type Step = Int where 0 <= it < 60
type FewSteps = Int where 0 <= it <= 9
type Paperwork = both | slip_only | claim_only
data Event { called: Step, wait: FewSteps, stay: FewSteps, paperwork: Paperwork }

fn Event.called_at(self) -> Int { @called * 10 }
fn Event.arrived_at(self) -> Int { (@called + @wait) * 10 }
fn Event.left_at(self) -> Int { (@called + @wait + @stay + 1) * 10 }

// Returns the standby minutes, the callout minutes and the miles of the month that begins at
// `start`.
fn model(events: [Event], shifts: [(Step, Step)], start: Int) -> (Int, Int, Int) {
  on_call =
    List.filled_by(1000, minute => shifts.any(((from, to)) => from * 10 <= minute < to * 10))
  var paid = List.filled(1000, false), on_site = List.filled(1000, false), miles = 0
  for now in 0..600 {
    for event in events
        .filter(event => event.arrived_at() == now)
        .sorted_by(event => event.called) {
      if event.paperwork != :both or not on_call[event.called_at()] { continue }
      has_travelled = not on_site[now]
      if has_travelled and start <= now < start + 300 { miles += 4 }
      if has_travelled and not paid[now] and not paid[event.called_at()] {
        for minute in now..now + (if now < 300 { 60 } else { 90 }) { paid[minute] = true }
      }

      for minute in now..event.left_at() { paid[minute] = true }
      for minute in now..=event.left_at() { on_site[minute] = true }
    }
  }

  var standby = 0, callout = 0
  for minute in start..start + 300 {
    if paid[minute] { callout += 1 } else if on_call[minute] { standby += 1 }
  }

  (standby, callout, miles)
}

test "statements agree with the model, whether or not the month before is closed" (
  drawn: List<Event>,
  shifts: List<(Step, Step)>,
) {
  // Calls are 20 minutes apart or more, so the model needn't choose between slips.
  var events = List<Event>(), records = Records {}
  for event in drawn {
    if events.any(other => (other.called - event.called).abs() < 2) { continue }
    events.push(event)
    called_at = Minute(event.called_at())
    if event.paperwork != :claim_only { records.slips.push(slip_at(called_at)) }
    if event.paperwork != :slip_only {
      records.claims.push(claim_for(called_at, Minute(event.arrived_at()), Minute(event.left_at())))
    }
  }

  for (from, to) in shifts {
    records.shifts.push(Span { starts_at: Minute(from * 10), ends_at: Minute(to * 10) })
  }

  (first, second) = both_months(records)
  expect second == draw_up(1, second_month, history(), records)
  for (start, statement) in [(0, first), (300, second)] {
    (standby, callout, miles) = model(events, shifts, start)
    expect statement.pay.standby_minutes == standby and statement.pay.callout_minutes == callout
    expect statement.pay.miles == matching.TotalMiles(miles)
    expect statement.unclaimed_calls.size == events.count(
      event => event.paperwork == :slip_only and start <= event.called_at() < start + 300
    )
    expect statement.paid_calls.size + statement.unsupported_claims.size == events.count(
      event => event.paperwork != :slip_only and start <= event.arrived_at() < start + 300
    )
  }
}
