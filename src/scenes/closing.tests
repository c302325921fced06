// Closing a month: when it can close, what it freezes, and what happens if the close is disturbed.
import keys { KeyChecks }
import server/scenarios { becomes_true, kill, start }
import ../main { with_server, with_server_in }
import ./office {
  Office, add_person, add_rota, admin, close, february_can_close, is_refused, january_night,
  post_shift, propose, race_close, set_clock, split, usual_terms,
}

with scenarios
with Keys, KeyChecks = office.test_keys()

// ## When a month can close

test "a coordinator closes each month once, in order, after it has ended" {
  with_server(() => {
    set_clock(february_can_close)
    team = Office()
    _ = team.add_shift(team.ann, "01-31 17:00", "02-01 09:00")
    for client in [team.ann.client, team.desk.client] {
      expect client.post("/months/2027-01/close", "").status() == 403
    }

    expect close("2027-02").text_at("code") == "earlier_month_open"
    expect close("2027-01").json_at("total") == "21.00"
    expect close("2027-01").text_at("code") == "already_closed"
    expect close("2027-02").json_at("total") == "27.00"
    expect close("2027-03").text_at("code") == "not_over"
    expect admin().get("/months/2026-12").status() == 404
    expect is_refused(
      each("delete from closed_statement", "update closed_month set overview = '1'")
    )
  })
}

test "a month can't close until 48 hours after its end, and the refusal says when it can" {
  with_server(() => {
    _ = Office()
    for too_soon in ["02-01 00:05", "02-02 23:59"] {
      set_clock(too_soon)
      reply = close("2027-01")
      expect reply.status() == 409 and reply.text_at("code") == "not_over"
      expect reply.contains("2027-02-03T00:00:00")
    }

    set_clock("02-03 00:00")
    expect close("2027-01").status() == 200
  })
}

// This doesn't know how long the close waits. It tries visits of up to the longest that's allowed.
test "however soon a coordinator tries to close, a chaplain can claim as they leave" {
  (time_zone, arrived, left) = each(
    ("UTC", "01-31 23:30", "02-01 00:30"),
    ("UTC", "01-31 00:00", "02-02 00:00"),
    ("UTC", "01-31 23:59", "02-02 23:59"),
    ("America/New_York", "02-01 04:59", "02-03 04:59"),
    ("Asia/Tokyo", "01-31 14:59", "02-02 14:59"),
  )
  with_server_in(time_zone, () => {
    team = Office()
    _ = team.add_shift(team.ann, "01-30 09:00", "02-01 09:00")
    _ = team.desk.ring(team.ann, arrived)
    set_clock(left)
    _ = close("2027-01")
    expect team.ann.submit(arrived, arrived, left).status() == 201

    set_clock("02-10 09:00")
    expect close("2027-01").status() == 200
    expect team.ann.statement("2027-01").int_at("paid_calls.size") == 1
  })
}

test "a close that's out of order names the month that's in the way" {
  with_server(() => {
    set_clock("05-03 00:00")
    ann = Office().ann
    mistyped = ann.client.post(
      "/claims",
      `{"called_at":"2016-01-05T23:00:00Z","arrived_at":"2016-01-05T23:30:00Z",`
        + `"left_at":"2016-01-06T00:10:00Z","miles":12}`,
    )
    reply = close("2027-01")
    expect reply.status() == 409 and reply.text_at("code") == "earlier_month_open"
    expect reply.text_at("error").contains("2016-01")

    expect ann.client.delete("/claims/{mistyped.int_at("id")}").status() == 204
    expect close("2027-01").status() == 200
    expect close("2027-04").text_at("error").contains("2027-02")
  })
}

test "the month that's in the way is written as YYYY-MM" {
  with_server(() => {
    (closed, next) = each(("2026-08", "2026-09"), ("2026-09", "2026-10"))
    expect admin().put("/terms/{closed}", usual_terms).status() == 204
    expect close(closed).status() == 200
    expect close("2027-01").text_at("error") == "{next} has to be closed first."
  })
}

type Earliest = shift | slip | arrival

test "whatever record is earliest, each refusal names the month that has to close next" {
  (time_zone, time, open_months) = each<(Str, Str, List<Str>)>(
    ("UTC", "01-31 23:59", ["2027-01", "2027-02", "2027-03"]),
    ("UTC", "02-01 00:00", ["2027-02", "2027-03"]),
    ("Asia/Tokyo", "01-31 15:00", ["2027-02", "2027-03"]),
    ("America/New_York", "02-01 04:59", ["2027-01", "2027-02", "2027-03"]),
  )
  with_server_in(time_zone, () => {
    set_clock("05-10 00:00")
    team = Office()

    // A cancelled shift is no record, and the others are later.
    expect admin()
        .delete("/shifts/{team.add_shift(team.bo, "01-10 09:00", "01-10 17:00")}")
        .status()
      == 204
    _ = team.add_shift(team.bo, "03-10 09:00", "03-10 17:00")
    _ = team.call_out(team.bo, "03-10 10:00", "03-10 10:20", "03-10 10:50")
    earliest = match each(Earliest.all) {
      :shift => post_shift(team.rota, team.ann, time, "02-01 09:00")
      :slip => team.desk.ring(team.ann, time)
      :arrival => team.ann.submit("01-31 12:00", time, "02-01 09:00")
    }

    expect earliest.status() == 201
    for month in open_months {
      reply = close("2027-04")
      expect reply.text_at("code") == "earlier_month_open"
        and reply.text_at("error").contains(month)
      expect close(month).status() == 200
    }

    expect close("2027-04").status() == 200
  })
}

test "a month with nothing in it can't be skipped once one has closed" {
  with_server(() => {
    set_clock(february_can_close)
    expect admin().put("/terms/2026-12", usual_terms).status() == 204
    expect close("2026-12").status() == 200
    expect close("2027-02").text_at("code") == "earlier_month_open"
  })
}

// ## What a close makes final

test "a closed month's report is what it was when it closed" {
  with_server(() => {
    set_clock(february_can_close)
    team = Office()
    _ = team.add_shift(team.ann, "02-01 17:00", "02-02 09:00")
    _ = team.call_out(team.ann, "02-01 23:00", "02-01 23:20", "02-01 23:50")
    _ = team.call_out(team.bo, "02-01 23:00", "02-01 23:20", "02-01 23:50")
    (statement, report) = (team.ann.statement("2027-02"), close("2027-02"))
    _ = add_rota("Sikh", [add_person("cy").id])
    kill()
    start([])
    expect admin().get("/months/2027-02").body == report.body
    expect team.ann.statement("2027-02").body == statement.body
    expect team.bo.client.get("/months/2027-02/statements/{team.ann.id}").status() == 404
  })
}

test "a closed month still pays someone who is no longer a chaplain" {
  with_server(() => {
    set_clock(february_can_close)
    team = Office()
    _ = team.add_shift(team.ann, "02-01 17:00", "02-02 09:00")
    (statement, report) = (team.ann.statement("2027-02"), close("2027-02"))
    expect not is_refused("update account set role = 'switchboard' where id = {team.ann.id}")
    expect admin().get("/months/2027-02").body == report.body
    expect team.ann.statement("2027-02").body == statement.body
  })
}

test "a closed month's shifts, swaps and terms are frozen, and its slips are kept" {
  with_server(() => {
    team = Office()
    (ann, bo) = (team.ann, team.bo)
    shift = team.add_shift(ann, "01-30 17:00", "01-31 09:00")
    slip = team.desk.ring(ann, "01-30 23:00").int_at("id")
    _ = ann.submit("01-30 23:00", "01-30 23:20", "01-30 23:50")
    swap = propose(ann.client, shift, bo).int_at("id")
    expect close("2027-01").status() == 200

    for reply in [
      team.desk.client.delete("/slips/{slip}"),
      post_shift(team.rota, bo, "01-31 23:59", "02-01 09:00"),
      admin().delete("/shifts/{shift}"),
      split(admin(), shift, "01-30 22:00"),
      propose(ann.client, shift, bo),
      admin().put("/terms/2027-01", usual_terms),
      admin().put("/terms/2026-12", usual_terms),
    ] {
      expect reply.status() == 409 and reply.contains("has been closed")
    }

    expect bo.accept(swap).text_at("code") == "not_pending"
    expect team.desk.ring(ann, "02-01 00:00").status() == 201
    expect ann.submit("02-01 00:00", "02-01 00:00", "02-01 00:30").status() == 201
    expect admin().put("/terms/2027-02", usual_terms).status() == 204
  })
}

// Otherwise it could be logged again a minute later, and claimed for a second time.
test "a slip that a closed month paid for is kept, even if it's from the next month" {
  with_server(() => {
    set_clock(february_can_close)
    team = Office()
    _ = team.add_shift(team.ann, "01-31 17:00", "02-01 09:00")
    paid = team.desk.ring(team.ann, "02-01 00:05").int_at("id")
    spare = team.desk.ring(team.ann, "02-01 00:06").int_at("id")
    _ = team.ann.submit("01-31 23:50", "01-31 23:55", "02-01 00:10")
    expect close("2027-01").int_at("payments.0.pay.callout_minutes") == 5

    reply = team.desk.client.delete("/slips/{paid}")
    expect reply.status() == 409 and reply.contains("has been closed")
    expect is_refused("update slip set called_at = called_at + {5m} where id = {paid}")
    expect team.desk.client.delete("/slips/{spare}").status() == 204

    // Nor does a later month take it for an unclaimed call.
    expect close("2027-02").int_at("unclaimed_calls.size") == 0
    expect admin().get("/months/2027-03").int_at("unclaimed_calls.size") == 0
  })
}

// ## Repeats, races and failures

test "a close that's sent again under its key gets the same report" {
  with_server(() => {
    _ = january_night()
    keyed = admin().with_header("idempotency-key", "k")
    first = keyed.post("/months/2027-01/close", "")
    second = keyed.post("/months/2027-01/close", "")
    expect first.status() == 200 and second.status() == 200 and second.body == first.body
    third = close("2027-01")
    expect third.status() == 409 and third.text_at("code") == "already_closed"
  })
}

test "what races the close is counted, or else a claim is late and an acceptance is refused" {
  with_server(() => {
    set_clock(february_can_close)
    team = Office()
    (ann, bo) = (team.ann, team.bo)
    _ = team.add_shift(ann, "02-01 17:00", "02-02 09:00")
    swap = propose(ann.client, team.add_shift(ann, "02-03 17:00", "02-03 18:00"), bo).int_at("id")
    _ = team.desk.ring(ann, "02-01 23:00")

    (closed, claimed, accepted) = race_close(
      "2027-02",
      () => ann.submit("02-01 23:00", "02-01 23:20", "02-01 23:50"),
      () => bo.accept(swap),
    )
    expect closed.status() == 200 and claimed.status() == 201 and accepted.status() is 200 | 409
    was_in_time = ann.paid_minutes("2027-02").1 == 120
    expect was_in_time or ann.paid_minutes("2027-02").1 == 0
    expect ann.due("2027-03") == if was_in_time { "0.00" } else { "58.50" }
    expect bo.paid_minutes("2027-02").0 == if accepted.status() == 200 { 60 } else { 0 }
  })
}

test "whatever fails, a month is closed whole or not at all" {
  set_time_limit(5m)
  with_server(() => {
    set_clock(february_can_close)
    team = Office()
    _ = team.add_shift(team.ann, "02-01 17:00", "02-02 09:00")
    _ = simulate(() => close("2027-02"))
    expect becomes_true(5m, () => close("2027-02").end is :status(409))
    expect team.ann.paid_minutes("2027-02") == (960, 0)
      and team.bo.paid_minutes("2027-02") == (0, 0)
  })
}
