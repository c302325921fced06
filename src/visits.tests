// Each is a call's time, arrival and departure. It claims 10 miles, and the minimum is 120 minutes.
// Ids count from 1. Those `by_phone` claim the miles too, though the server would refuse that.
fn paid(times: [(Int, Int, Int)], by_phone: [Int] = []) -> List<PaidCall> {
  var calls = List<Call>()
  for index, (called, arrived, left) in times {
    (id, called_at) = (index + 1, Minute(called))
    entry = Claim {
      id,
      chaplain_id: 1,
      called_at,
      arrived_at: Minute(arrived),
      left_at: Minute(left),
      miles: 10,
      by_phone: by_phone.has(id),
    }

    calls.push(Call { entry, slip: Slip { id, chaplain_id: 1, called_at }, minimum_minutes: 120 })
  }

  pay_calls([], calls)
}

fn visit_ids(times: [(Int, Int, Int)]) -> List<Int> { paid(times).map(call => call.visit_id) }

test "a short visit is paid for the minimum, and a long one for its length" {
  expect paid([(80, 100, 110)])[0].paid_span() == Span { starts_at: 100, ends_at: 220 }
  expect paid([(80, 100, 300)])[0].paid_span() == Span { starts_at: 100, ends_at: 300 }
}

test "a call in the minimum's last minute joins the visit, however late the chaplain arrives" {
  second = paid([(80, 100, 110), (219, 260, 270)])[1]
  expect second.visit_id == 1 and second.minimum_ends_at is none
  expect second.paid_span() == Span { starts_at: 260, ends_at: 270 }
}

test "a call as the minimum ends starts a new visit" {
  second = paid([(80, 100, 110), (220, 260, 270)])[1]
  expect second.visit_id == 2 and second.minimum_ends_at == some(Minute(380))
}

test "calls that run into each other form one visit" {
  expect visit_ids([(80, 100, 110), (200, 230, 300), (290, 320, 330), (330, 350, 360)])
    == [1, 1, 1, 4]
}

test "two calls that both came before the chaplain arrived form one visit" {
  expect visit_ids([(80, 100, 110), (85, 150, 160)]) == [1, 1]
  expect visit_ids([(80, 100, 300), (85, 300, 310)]) == [1, 1]
}

test "a call that comes before the chaplain has arrived isn't within that visit's minimum" {
  expect visit_ids([(70, 100, 120), (99, 220, 240)]) == [1, 2]
  expect visit_ids([(70, 100, 120), (100, 220, 240)]) == [1, 1]
}

test "a call to come in later has its own minimum, though another visit came between" {
  expect visit_ids([(80, 100, 110), (10, 600, 610)]) == [1, 2]
}

test "mileage is paid for each journey in, and not for a call taken on site" {
  calls = paid([(80, 100, 130), (120, 130, 140), (160, 180, 190)])
  expect calls.map(call => call.paid_miles.text()) == ["10.0", "0.0", "10.0"]
}

// ## Phone calls

// Each call's visit, the end of its minimum and its miles.
fn earnings(calls: [PaidCall]) -> List<(Int, Minute?, Miles)> {
  calls.map(call => (call.visit_id, call.minimum_ends_at, call.paid_miles))
}

test "a phone call is paid for just the conversation" {
  calls = paid([(80, 100, 110)], by_phone: [1])
  expect earnings(calls) == [(1, none, 0)]
  expect calls[0].paid_span() == Span { starts_at: 100, ends_at: 110 }
}

test "a chaplain who is called in during a conversation, or arrives as it ends, gets a minimum" {
  (called, arrived) = each((105, 140), (90, 105), (90, 110))
  expect earnings(paid([(80, 100, 110), (called, arrived, 150)], by_phone: [1]))
    == [(1, none, 0), (2, Minute(arrived + 120), 10)]
}

test "a phone call that outlasts a minimum doesn't lengthen the visit" {
  expect earnings(paid([(80, 100, 110), (210, 210, 240), (230, 260, 270)], by_phone: [2]))
    == [(1, 220, 10), (1, none, 0), (3, 380, 10)]
}

test "a phone call neither joins two journeys nor splits one" {
  expect earnings(paid([(80, 100, 110), (105, 105, 150), (120, 150, 160)], by_phone: [2]))
    == [(1, 220, 10), (1, none, 0), (1, none, 10)]
  expect earnings(paid([(80, 100, 150), (105, 105, 110), (120, 150, 160)], by_phone: [2]))
    == [(1, 220, 10), (1, none, 0), (1, none, 0)]
  expect earnings(
    paid([(80, 100, 110), (105, 105, 155), (120, 150, 160), (130, 160, 170)], by_phone: [2])
  ) == [(1, 220, 10), (1, none, 0), (1, none, 10), (1, none, 0)]
}

// In tens of minutes, so that calls often meet.
type Tens = Int where 0 <= it <= 15
data Drawn { gap: Tens, wait: Tens, stay: Tens, by_phone: Bool }

test "visits are paid just as they would be with no phone claims" (drawn: List<Drawn>) {
  var times = List<(Int, Int, Int)>(), by_phone = List<Int>(), arrived = 0
  for call in drawn {
    arrived += 10 * call.gap
    times.push((arrived - 10 * call.wait, arrived, arrived + 10 * (call.stay + 1)))
    if call.by_phone { by_phone.push(times.size) }
  }

  in_person = paid(times, by_phone).filter(call => not call.entry.by_phone)
  alone = in_person.map(call => Call { entry: call.entry, slip: call.slip, minimum_minutes: 120 })
  expect in_person == pay_calls([], alone)
}
