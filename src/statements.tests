import ./model { Books, Event, Step }
import ./samples { claim_for, history, records_of, slip_at }

// These use two short months, of 300 minutes each, so that much happens at the turn of the month.
const first_month = Span { starts_at: 0, ends_at: 300 }
const second_month = Span { starts_at: 300, ends_at: 600 }

// Closes the first month, and draws up the second from what that leaves.
fn both_months(records: Records) -> (Statement, Statement) {
  first = draw_up(1, first_month, history(), none, records).statement
  claims = records.claims.filter(entry => entry.arrived_at >= 300)
  slips = records.slips.filter(slip => slip.called_at >= 0)
  before = Carryover { ends_at: 300, statement: copy first }
  later_records = Records { ..copy records, claims, slips }
  (first, draw_up(1, second_month, history(), before, later_records).statement)
}

fn always_on_call(slips: [Minute], claims: [Claim]) -> Records {
  Records {
    shifts: [Span { starts_at: 0, ends_at: 600 }],
    slips: slips.map(at => slip_at(at)),
    claims,
  }
}

test "a minimum that runs past a closed month is paid once, at each month's rate" {
  (first, second) =
    both_months(always_on_call([270, 320], [claim_for(270, 280, 290), claim_for(320, 330, 345)]))
  expect first.pay.callout_minutes == 20 and first.pay.callout == 10
  expect second.pay.callout_minutes == 45 and second.pay.callout == 45
  expect second.pay.standby_minutes == 255 and second.paid_calls[0].visit_id == 270
}

test "a call that's answered in the next month isn't unclaimed" {
  (first, second) = both_months(always_on_call([100, 295], [claim_for(295, 310, 320)]))
  expect first.unclaimed_calls == [slip_at(100)] and first.paid_calls.is_empty()
  expect second.pay.callout_minutes == 90 and second.pay.mileage == 4
}

test "a slip that a closed month used supports nothing in the next" {
  (_, second) =
    both_months(always_on_call([290], [claim_for(290, 295, 299), claim_for(292, 400, 410)]))
  expect second.unsupported_claims.map(refused => refused.reason) == [:no_call_slip]
}

test "a claim can take a slip from the other side of a month's end" {
  (first, second) = both_months(always_on_call([305], [claim_for(292, 295, 299)]))
  expect first.paid_calls[0].slip == slip_at(305) and second.unclaimed_calls.is_empty()

  (before, after) = both_months(always_on_call([295], [claim_for(305, 310, 320)]))
  expect before.unclaimed_calls.is_empty() and after.paid_calls[0].slip == slip_at(295)
}

test "the claim that arrived first chooses first, and takes the earlier of two slips that tie" {
  claims = [claim_for(95, 150, 160), claim_for(100, 120, 130)]
  (first, _) = both_months(always_on_call([110, 90], claims))
  expect first.paid_calls.map(call => (call.entry.id, call.slip.id)) == [(100, 90), (95, 110)]
}

test "a later claim is warned of if it's unsupported, and its call or its slip is from the month" {
  (called, slips, is_listed) = each<(Minute, List<Minute>, Bool)>(
    (299, [], true),
    (300, [], false),
    (299, [300], true),
    (300, [299], true),
    (300, [300], false),
    (290, [289], false),
  )
  records = Records {
    ..always_on_call(slips, [claim_for(called, 300, 310)]),
    shifts: [Span { starts_at: 0, ends_at: 290 }],
  }

  warned = draw_up(1, first_month, history(), none, records).unsupported_next_month
  expect warned == if is_listed { both_months(records).1.unsupported_claims } else { [] }
  expect warned.size == if is_listed { 1 } else { 0 }
}

// Calls are drawn over both months, or crowded into the hour around the turn.
test "statements agree with the model, whether or not the month before is closed" (
  events: List<Event>,
  shifts: List<(Step, Step)>,
) {
  (is_crowded, is_always_on_call) = (each(false, true), each(false, true))
  var books = Books { bounds: [0, 300, 600] }
  books.shifts = shifts.map(((from, to)) => (300 + 5 * from, 300 + 5 * to))
  if is_always_on_call { books.shifts.push((-20, 620)) }
  for drawn in events {
    event = if is_crowded { drawn.near_the_turn() } else { drawn }
    if event.slip(300) is some(slip) { books.slips.push_unique(slip) }

    // The database keeps one claim for each minute of call.
    if event.entry(300) is some(entry) and not books.entries.any(other => other.id == entry.id) {
      books.entries.push(entry)
    }
  }

  records = records_of(books)
  (first, second) = both_months(records)
  expect second == draw_up(1, second_month, history(), none, records).statement
  expect model.summary_of(first) == books.summary(0)
  expect model.summary_of(second) == books.summary(1)
  warned = draw_up(1, first_month, history(), none, records).unsupported_next_month
  expect warned.map(refused => refused.entry.id) == books.unsupported_next_month()
}
