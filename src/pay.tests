import ./matching { Claim, Slip }
import ./samples { span }

fn call(arrived_at: Minute, left_at: Minute, minimum_ends_at: Minute?) -> PaidCall {
  PaidCall {
    entry: Claim { id: 1, chaplain_id: 1, called_at: arrived_at, arrived_at, left_at, miles: 0 },
    slip: Slip { id: 1, chaplain_id: 1, called_at: arrived_at },
    visit_id: 1,
    minimum_ends_at,
    paid_miles: 0,
  }
}

fn split(shifts: [Span], calls: [PaidCall]) -> (Int, Int) {
  time = paid_time(span(0, 1000), shifts, calls)
  (time.standby_minutes, time.callout_minutes)
}

test "the whole minimum comes out of standby, even after the chaplain has gone home" {
  expect split([span(0, 600)], [call(100, 110, 220)]) == (480, 120)
}

test "a visit that outlasts the shift is paid in full" {
  expect split([span(0, 600)], [call(590, 600, 710)]) == (590, 120)
}

test "overlapping shifts and overlapping calls are each paid once" {
  expect split([span(0, 600), span(300, 700)], [call(100, 110, 220), call(200, 230, none)])
    == (570, 130)
}

test "only the minutes inside the period count" {
  expect split([span(-500, 2000)], [call(-30, -20, 90), call(990, 995, 1110)]) == (900, 100)
}

test "each amount is rounded to the nearest penny, and a half goes up" {
  terms = Terms {
    standby_per_hour: 2.10,
    callout_per_hour: 25,
    per_mile: 0.655,
    minimum_minutes: 0,
  }

  pay = price(PaidTime { standby_minutes: 1, callout_minutes: 122 }, 12.5, terms)
  expect pay.standby == 0.04 and pay.callout == 50.83 and pay.mileage == 8.19 and pay.total == 59.06
}
