// Each is a call's time, arrival and departure. It claims 10 miles, and the minimum is 120 minutes.
fn paid(times: [(Int, Int, Int)]) -> List<PaidCall> {
  var calls = List<Call>()
  for index, (called, arrived, left) in times {
    (id, called_at) = (index + 1, Minute(called))
    entry = Claim {
      id,
      chaplain_id: 1,
      called_at,
      arrived_at: Minute(arrived),
      left_at: Minute(left),
      miles: 10,
    }

    calls.push(Call { entry, slip: Slip { id, chaplain_id: 1, called_at }, minimum_minutes: 120 })
  }

  pay_calls([], calls)
}

fn visit_ids(times: [(Int, Int, Int)]) -> List<Int> { paid(times).map(call => call.visit_id) }

test "a short visit is paid for the minimum, and a long one for its length" {
  expect paid([(80, 100, 110)])[0].paid_span() == Span { starts_at: 100, ends_at: 220 }
  expect paid([(80, 100, 300)])[0].paid_span() == Span { starts_at: 100, ends_at: 300 }
}

test "a call in the minimum's last minute joins the visit, however late the chaplain arrives" {
  second = paid([(80, 100, 110), (219, 260, 270)])[1]
  expect second.visit_id == 1 and second.minimum_ends_at is none
  expect second.paid_span() == Span { starts_at: 260, ends_at: 270 }
}

test "a call as the minimum ends starts a new visit" {
  second = paid([(80, 100, 110), (220, 260, 270)])[1]
  expect second.visit_id == 2 and second.minimum_ends_at == some(Minute(380))
}

test "calls that run into each other form one visit" {
  expect visit_ids([(80, 100, 110), (200, 230, 300), (290, 320, 330), (330, 350, 360)])
    == [1, 1, 1, 4]
}

test "two calls that both came before the chaplain arrived form one visit" {
  expect visit_ids([(80, 100, 110), (85, 150, 160)]) == [1, 1]
  expect visit_ids([(80, 100, 300), (85, 300, 310)]) == [1, 1]
}

test "a call to come in later has its own minimum, though another visit came between" {
  expect visit_ids([(80, 100, 110), (10, 600, 610)]) == [1, 2]
}

test "mileage is paid for each journey in, and not for a call taken on site" {
  calls = paid([(80, 100, 130), (120, 130, 140), (160, 180, 190)])
  expect calls.map(call => call.paid_miles.text()) == ["10.0", "0.0", "10.0"]
}
