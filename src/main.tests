import json
import sql
import tasks
import server/access_test { Customer }
import server/db { Schema }
import server/scenarios { Reply, anonymous, becomes_true, checkpoint, kill, start }
import server/test_db
import server/two_worlds
import ./matching { Miles }
import ./pay { Money }
import ./scenes/replay
import ./scenes/office {
  Office, Person, add_person, add_rota, admin, at, close, february_can_close, holders, midnight,
  moment, post_shift, propose, set_clock, split, swap_statuses, usual_terms, close_all, is_refused,
  january_night, race_close, to_chase, usual_claim,
}

with scenarios
with Keys, KeyChecks = office.test_keys()

pub fn with_server(scene: fn()) { test_db.run(main, database.Migrations.steps, scene) }

pub fn with_server_in(time_zone: Str, scene: fn()) {
  test_db.run(main, database.Migrations.steps, settings: ["TIME_ZONE={time_zone}"], scene)
}

const steps_in_first_release = 23

// Starts the server on the first release's tables, once `inserts` have filled them.
pub fn with_upgraded_server(inserts: [Sql], scene: fn()) {
  test_db.run(main, database.Migrations.steps[..steps_in_first_release], inserts: inserts, scene)
}

// ## A month's report

test "a chaplain sees only their own statement" {
  with_server(() => {
    team = Office()
    _ = team.call_out(team.ann, "02-01 23:00", "02-01 23:20", "02-01 23:50")
    for other in [team.bo, team.desk] {
      expect other.client.get("/months/2027-02").status() == 403
      expect other.client.get("/months/2027-02/statements/{team.ann.id}").status() == 404
    }

    expect admin().get("/months/2027-02/statements/{team.ann.id}").status() == 200
    expect team.ann.statement("2026-12").text_at("code") == "no_terms"
  })
}

// ## Closing a month

test "the server pays what the model does, from before a month closes until it's too old to correct" (
  before: replay.Actions,
  after: replay.Actions,
  later: replay.Actions,
) {
  set_time_limit(5m)
  with_server(() => replay.expect_agreement(before, after, later))
}

// ## Late records

test "a late claim is paid as arrears, and so is a correction to it" {
  with_server(() => {
    Office { ann, bo, desk, .. } = january_night()
    _ = desk.ring(ann, "01-05 23:00")
    (january, statement) = (close("2027-01"), ann.statement("2027-01"))
    expect january.json_at("total") == "48.00" and january.int_at("unclaimed_calls.size") == 1
    late = usual_claim(ann)
    expect late.status() == 201

    expect ann.arrears("2027-02") == ["2027-01: -120 120 12.0 -6.00 60.00 5.40 59.40"]
    expect (ann.total("2027-02"), ann.due("2027-02")) == ("0.00", "59.40")
    february = ann.statement("2027-02")
    expect february.int_at("arrears.0.paid_calls.size") == 1
      and february.json_at("arrears.0.paid_calls.0.claim") == late.body
    expect ann.arrears("2027-03").is_empty() and bo.arrears("2027-02").is_empty()
    for report in [admin().get("/months/2027-02"), close("2027-02")] {
      for figure in ["total", "payments.0.arrears_total", "payments.0.due"] {
        expect report.json_at(figure) == "59.40"
      }
    }

    expect ann.arrears("2027-03").is_empty()
    expect ann.client.delete("/claims/{late.int_at("id")}").status() == 204
    expect usual_claim(ann, miles: 20).status() == 201
    expect ann.arrears("2027-03") == ["2027-01: 0 0 8.0 0.00 0.00 3.60 3.60"]
    expect ann.statement("2027-02").body == february.body
    expect admin().get("/months/2027-02").json_at("total") == "59.40"
    expect admin().get("/months/2027-01").body == january.body
    expect ann.statement("2027-01").body == statement.body
  })
}

test "a late slip supports a claim, and can be deleted until the next close" {
  with_server(() => {
    Office { ann, desk, .. } = january_night()
    _ = usual_claim(ann)
    expect close("2027-01").json_at("total") == "48.00"
    mistake = desk.ring(ann, "01-05 23:00").int_at("id")
    expect ann.due("2027-02") == "59.40"

    expect desk.client.delete("/slips/{mistake}").status() == 204
    expect ann.arrears("2027-02").is_empty()
    expect ann.statement("2027-02").json_at("unsupported_claims") == "[]"

    slip = desk.ring(ann, "01-05 23:00").int_at("id")
    expect close("2027-02").json_at("total") == "59.40"
    expect desk.client.delete("/slips/{slip}").status() == 409
  })
}

test "a late call takes over a paid visit's minimum, and the month is rounded as a whole" {
  with_server(() => {
    team = january_night()
    ann = team.ann
    _ = team.call_out(ann, "01-05 22:50", "01-05 23:00", "01-05 23:20", miles: 12.5)
    expect close("2027-01").json_at("total") == "107.63"
    late = team.call_out(ann, "01-05 21:30", "01-05 22:00", "01-05 22:30", miles: 12.5)
    expect ann.arrears("2027-02") == ["2027-01: 0 0 12.5 0.00 0.00 5.62 5.62"]

    february = ann.statement("2027-02")
    expect february.int_at("arrears.0.paid_calls.size") == 2
    for i in 0..2 {
      expect february.int_at("arrears.0.paid_calls.{i}.visit_id") == late
    }

    expect february.text_at("arrears.0.paid_calls.0.minimum_ends_at") == at("01-06 00:00")
    expect february.json_at("arrears.0.paid_calls.1.minimum_ends_at") == "null"
  })
}

test "mistyped miles are taken back, and a negative due isn't carried forward" {
  with_server(() => {
    Office { ann, desk, .. } = january_night()
    slip = desk.ring(ann, "01-05 23:00")
    mistyped = usual_claim(ann, miles: 1200).int_at("id")
    expect close("2027-01").json_at("total") == "642.00"
    expect admin().delete("/claims/{mistyped}").status() == 204
    expect ann.due("2027-02") == "-594.00"
    expect to_chase(ann, "2027-02", "unclaimed_calls") == "[{slip.body}]"

    expect usual_claim(ann).status() == 201
    expect ann.due("2027-02") == "-534.60" and to_chase(ann, "2027-02", "unclaimed_calls") == "[]"
    expect close("2027-02").json_at("total") == "-534.60" and ann.due("2027-03") == "0.00"
  })
}

test "a late visit that runs into the next month is paid there, or in that month's arrears" {
  with_server(() => {
    Office { ann, desk, .. } = january_night("01-31 17:00", "02-01 09:00")
    _ = desk.ring(ann, "01-31 23:00")
    expect close("2027-01").json_at("total") == "21.00"
    has_closed = each(false, true)
    if has_closed { expect close("2027-02").json_at("total") == "27.00" }
    _ = ann.submit("01-31 23:00", "01-31 23:30", "02-01 00:10", miles: 12)

    january: Text = "2027-01: -30 30 12.0 -1.50 15.00 5.40 18.90"
    if has_closed {
      expect ann.arrears("2027-03") == [january, "2027-02: -90 90 0.0 -4.50 60.00 0.00 55.50"]
      expect ann.statement("2027-03").json_at("arrears.1.paid_calls") == "[]"
      expect ann.due("2027-03") == "74.40"
    } else {
      expect ann.arrears("2027-02") == [january]
      expect (ann.total("2027-02"), ann.due("2027-02")) == ("82.50", "101.40")
    }
  })
}

test "a late claim and a late slip that don't match are each listed once, and can still be mended" {
  with_server(() => {
    Office { ann, desk, .. } = january_night()
    close_all(["2027-01"])
    (entry, slip) = (usual_claim(ann), desk.ring(ann, "01-06 04:00"))
    for is_closed in [false, true] {
      if is_closed { close_all(["2027-02"]) }
      expect ann.arrears("2027-02").is_empty()
      expect to_chase(ann, "2027-02", "unclaimed_calls") == "[{slip.body}]"
      expect to_chase(ann, "2027-02", "unsupported_claims")
        == `[{"claim":` + entry.body + `,"reason":"no_call_slip","slip":null}]`
      for list in ["unsupported_claims", "unclaimed_calls"] {
        expect to_chase(ann, "2027-03", list) == "[]"
      }
    }

    _ = desk.ring(ann, "01-05 23:00")
    expect ann.due("2027-03") == "59.40"
  })
}

test "a claim isn't listed again for the same reason if it takes another slip, but the one it left is" {
  with_server(() => {
    Office { bo, desk, .. } = january_night()
    left = desk.ring(bo, "01-31 23:25")
    _ = bo.submit("01-31 23:30", "01-31 23:30", "01-31 23:35")
    expect close("2027-01").text_at("unsupported_claims.0.reason") == "not_on_call"
    _ = desk.ring(bo, "01-31 23:30")
    expect to_chase(bo, "2027-02", "unsupported_claims") == "[]"
    expect to_chase(bo, "2027-02", "unclaimed_calls") == "[{left.body}]"
  })
}

// A list of one unsupported claim, from the replies that made it and the slip that it takes.
fn only_unsupported(entry: Reply, reason: Str, slip: Str = "null") -> Text {
  "[\{\"claim\":{entry.body},\"reason\":\"{reason}\",\"slip\":{slip}}]"
}

test "a claim that was listed and then paid is listed again by the month that takes its pay back" {
  with_server(() => {
    Office { ann, desk, .. } = january_night()
    visit = ann.submit("01-05 19:00", "01-05 19:40", "01-05 20:00", miles: 12)
    listed = only_unsupported(visit, "no_call_slip")
    expect close("2027-01").json_at("unsupported_claims") == listed
    _ = desk.ring(ann, "01-05 19:00")
    expect close("2027-02").json_at("payments.0.due") == "59.40"

    _ = ann.submit_by_phone("01-05 19:10", "01-05 19:10", "01-05 19:15")
    for is_closed in [false, true] {
      if is_closed { close_all(["2027-03"]) }
      expect ann.due("2027-03") == "-57.15"
      expect to_chase(ann, "2027-03", "unsupported_claims") == listed
    }

    expect to_chase(ann, "2027-04", "unsupported_claims") == "[]"
  })
}

test "a claim is listed again if its reason changes" {
  with_server(() => {
    Office { ann, desk, .. } = january_night()
    entry = ann.submit("01-05 16:55", "01-05 17:30", "01-05 18:00", miles: 12)
    close_all(["2027-01"])
    expect to_chase(ann, "2027-02", "unsupported_claims") == "[]"

    slip = desk.ring(ann, "01-05 16:55")
    expect to_chase(ann, "2027-02", "unsupported_claims")
      == only_unsupported(entry, "not_on_call", slip.body)
    expect ann.due("2027-02") == "0.00"
    close_all(["2027-02"])
    expect to_chase(ann, "2027-03", "unsupported_claims") == "[]"
    expect to_chase(ann, "2027-01", "unsupported_claims") == only_unsupported(entry, "no_call_slip")
  })
}

test "a call from a month that's too old to correct is listed if its claim is deleted" {
  with_server(() => {
    set_clock("06-03 00:00")
    team = Office()
    ann = team.ann
    _ = team.add_shift(ann, "01-31 17:00", "02-01 09:00")
    slip = team.desk.ring(ann, "01-31 23:50")
    id = ann.submit("01-31 23:50", "02-01 00:20", "02-01 00:50", miles: 12).int_at("id")
    close_all(["2027-01", "2027-02", "2027-03", "2027-04"])
    expect ann.client.delete("/claims/{id}").status() == 204
    for is_closed in [false, true] {
      if is_closed { close_all(["2027-05"]) }
      expect ann.due("2027-05") == "-59.40"
      expect to_chase(ann, "2027-05", "unclaimed_calls") == "[{slip.body}]"
    }

    expect to_chase(ann, "2027-06", "unclaimed_calls") == "[]"
  })
}

// Her slip is as early as a claim that arrives in February can reach.
test "a call that's too old to correct isn't listed again, whichever closed month listed it" {
  with_server(() => {
    Office { ann, desk, .. } = january_night("01-29 17:00", "01-30 09:00")
    slip = desk.ring(ann, "01-29 23:46")

    // She has a claim for it at every close but one, or at all four.
    lister = each("2027-01", "2027-02", "2027-04", "2027-05")
    for month in ["2027-01", "2027-02", "2027-03", "2027-04", "2027-05"] {
      is_claimed = month != lister and month != "2027-05"
      entry = ann.submit("01-30 00:01", "02-01 00:00", "02-01 00:01").int_at("id")
      if not is_claimed { expect ann.client.delete("/claims/{entry}").status() == 204 }
      expect close(month).json_at("unclaimed_calls")
        == if month == lister { "[{slip.body}]" } else { "[]" }
      if is_claimed { expect ann.client.delete("/claims/{entry}").status() == 204 }
    }
  })
}

test "a report lists everyone's late records ahead of its own" {
  with_server(() => {
    Office { ann, bo, desk, .. } = january_night()
    close_all(["2027-01"])
    in_order = [(ann, "01-20"), (bo, "01-10"), (bo, "01-15"), (ann, "02-10"), (bo, "02-05")]
    for (chaplain, day) in in_order.reversed() {
      _ = desk.ring(chaplain, "{day} 09:00")
      _ = chaplain.submit("{day} 12:00", "{day} 12:00", "{day} 13:00")
    }

    report = close("2027-02")
    for i, (_, day) in in_order {
      expect report.text_at("unclaimed_calls.{i}.called_at") == at("{day} 09:00")
      expect report.text_at("unsupported_claims.{i}.claim.called_at") == at("{day} 12:00")
    }
  })
}

test "a chaplain who joined after a close can have arrears for that month" {
  with_server(() => {
    team = january_night()
    close_all(["2027-01"])
    cy = add_person("cy")
    _ = post_shift(add_rota("Sikh", [cy.id]), cy, "02-01 00:00", "02-01 09:00")
    _ = team.desk.ring(cy, "02-01 00:00")
    _ = cy.submit("01-31 23:50", "01-31 23:58", "02-01 00:30")
    expect cy.arrears("2027-02") == ["2027-01: 0 2 10.0 0.00 1.00 4.50 5.50"]
    close_all(["2027-02", "2027-03", "2027-04"])
    expect cy.arrears("2027-05").is_empty() and cy.statement("2027-01").status() == 404
  })
}

// Each chaplain has their own miles, so that nobody's pay can pass for another's.
test "everyone in a large office is paid once, as a month gets too old to correct" {
  set_time_limit(5m)
  with_server(() => {
    set_clock("06-03 00:00")
    team = Office()
    chaplains = [team.ann, team.bo] + List.filled_by(19, i => add_person("chaplain {i}"))
    for chaplain in chaplains {
      rota = add_rota("Rota {chaplain.id}", [chaplain.id])
      _ = post_shift(rota, chaplain, "01-31 17:00", "02-01 09:00")
    }

    close_all(["2027-01", "2027-02", "2027-03"])
    for i, chaplain in chaplains {
      _ = team.call_out(chaplain, "01-31 23:00", "01-31 23:30", "02-01 00:10", Miles(20 * i))
    }

    for (month, is_owed) in [("2027-04", true), ("2027-05", false)] {
      path = "/months/{month}"
      for report in [admin().get(path), close(month), admin().get(path)] {
        expect report.int_at("payments.size") == chaplains.size
        for i, chaplain in chaplains {
          expect report.int_at("payments.{i}.chaplain_id") == chaplain.id
          expect report.json_at("payments.{i}.due") == "{if is_owed { 54 + 9 * i } else { 0 }}.00"
        }
      }
    }
  })
}

test "a month is reworked over the period that it closed with, if the time zone is changed" {
  with_server(() => {
    team = january_night("01-31 12:00", "02-01 12:00")
    close_all(["2027-01", "2027-02"])
    kill()
    start([each("TIME_ZONE=America/New_York", "TIME_ZONE=Asia/Tokyo")])
    expect team.ann.arrears("2027-03").is_empty()
    _ = team.call_out(team.ann, "01-31 23:00", "01-31 23:30", "02-01 00:10", miles: 12)
    expect team.ann.due("2027-03") == "74.40"
  })
}

test "a claim or a slip from before the last three closed months is too late" {
  with_server(() => {
    team = january_night()
    Office { ann, bo, desk, rota } = team
    _ = desk.ring(ann, "01-05 23:00")
    close_all(["2027-01", "2027-02", "2027-03"])
    id = usual_claim(ann).int_at("id")
    expect close("2027-04").json_at("payments.0.due") == "59.40"

    for reply in [
      ann.client.delete("/claims/{id}"),
      admin().delete("/claims/{id}"),
      usual_claim(ann),
      ann.submit("01-31 12:00", "01-31 12:00", "01-31 13:00"),
      ann.submit("01-31 23:59", "01-31 23:59", "02-01 01:00"),
      desk.ring(ann, "01-31 12:00"),
      desk.ring(ann, "01-31 23:59"),
    ] {
      expect reply.status() == 409 and reply.text_at("code") == "too_late"
    }

    expect bo.client.delete("/claims/{id}").status() == 404
    expect desk.ring(ann, "02-01 00:00").status() == 201
    expect bo.submit("01-31 23:00", "02-01 00:00", "02-01 01:00").status() == 201
    expect post_shift(rota, ann, "02-01 00:00", "02-01 09:00").status() == 409
    expect ann.arrears("2027-05").is_empty()
  })
}

test "a month that's too old to correct stands with its arrears, and the next follows on" {
  with_server(() => {
    team = january_night("01-31 17:00", "02-01 09:00")
    ann = team.ann
    close_all(["2027-01", "2027-02"])
    first = team.call_out(ann, "01-31 23:00", "01-31 23:30", "02-01 00:10", miles: 12)
    close_all(["2027-03", "2027-04"])
    expect ann.arrears("2027-05").is_empty()

    _ = team.call_out(ann, "02-01 00:05", "02-01 00:10", "02-01 00:30", miles: 14)
    expect ann.arrears("2027-05") == ["2027-02: 0 0 2.0 0.00 0.00 0.90 0.90"]
    expect ann.statement("2027-05").int_at("arrears.0.paid_calls.0.visit_id") == first
  })
}

// No arrears show this claim, since it's off duty. If it let go of its slip, the next claim would
// take that, and lose the slip that it was paid for.
test "a late claim that's unsupported keeps its slip when its month gets too old to correct" {
  with_server(() => {
    Office { ann, desk, .. } = january_night("02-01 00:10", "02-01 09:00")
    for time in ["02-01 00:05", "02-01 00:15"] { _ = desk.ring(ann, time) }
    close_all(["2027-01"])
    _ = ann.submit("01-31 23:55", "01-31 23:58", "02-01 00:05")
    _ = ann.submit("02-01 00:06", "02-01 00:30", "02-01 01:00")
    close_all(["2027-02", "2027-03", "2027-04"])
    expect ann.paid_minutes("2027-02").1 == 120 and ann.arrears("2027-05").is_empty()
    expect ann.statement("2027-05").json_at("unclaimed_calls") == "[]"
  })
}

test "a claim or a slip from before the first month that closed is too late" {
  with_server_in("America/New_York", () => {
    Office { ann, desk, .. } = Office()
    close_all(["2027-01"])
    expect desk.ring(ann, "01-01 04:59").text_at("code") == "too_late"
    expect ann.submit("01-01 04:59", "01-01 04:59", "01-01 06:00").text_at("code") == "too_late"
    expect desk.ring(ann, "01-01 05:00").status() == 201
  })
}

test "late records that race the last close to correct their month are each paid or too late" {
  with_server(() => {
    Office { ann, desk, .. } = january_night()
    _ = desk.ring(ann, "01-05 23:00")
    _ = ann.submit("01-06 04:00", "01-06 04:30", "01-06 05:00", miles: 0)
    close_all(["2027-01", "2027-02", "2027-03"])

    (report, claimed, logged) =
      race_close("2027-04", () => usual_claim(ann), () => desk.ring(ann, "01-06 04:00"))
    var pennies = 0
    for (reply, worth) in [(claimed, 5940), (logged, 5400)] {
      if reply.status() == 201 {
        pennies += worth
      } else {
        expect reply.text_at("code") == "too_late"
      }
    }

    expect report.json_at("total") == Money.units(pennies).text()
    expect ann.due("2027-05") == "0.00"
  })
}

// ## Who can reach what

// Each chaplain has a rota of their own, with a colleague to swap with.
fn set_up_chaplain(name: Str) -> Customer {
  (chaplain, colleague) = (add_person(name), add_person("colleague"))
  rota = add_rota(name, [chaplain.id, colleague.id])
  _ = admin().put("/terms/2027-02", usual_terms)

  // A month only closes once, so each chaplain's set-up has its own.
  month = if name == access_test.names[0] { "2026-12" } else { "2027-01" }
  expect admin().put("/terms/{month}", usual_terms).status() == 204
  expect close(month).status() == 200

  for day in ["02-01", "02-02", "02-03"] {
    shift = post_shift(rota, chaplain, "{day} 09:00", "{day} 23:00").int_at("id")
    _ = admin().post(
      "/slips",
      json.object().put("chaplain_id", chaplain.id).put("called_at", at("{day} 10:00")).finish(),
    )
    _ = chaplain.submit("{day} 10:00", "{day} 10:20", "{day} 10:50")
    if day == "02-03" { _ = split(chaplain.client, shift, "{day} 12:00") }
    _ = propose(colleague.client, shift, colleague)
  }

  _ = chaplain.submit_by_phone("02-01 15:00", "02-01 15:05", "02-01 15:25")
  _ = colleague.submit("02-05 10:00", "02-05 10:20", "02-05 10:50")
  given = post_shift(rota, chaplain, "02-04 09:00", "02-04 23:00").int_at("id")
  taken = post_shift(rota, colleague, "02-05 09:00", "02-05 23:00").int_at("id")
  _ = propose(chaplain.client, given, colleague, in_return: taken)
  _ = chaplain.statement("2027-02")
  for list in ["accounts", "shifts", "swaps", "slips", "claims", "terms"] {
    next = chaplain.client.get("/{list}?limit=1").text_at("next")
    expect chaplain.client.get("/{list}?after={next}").status() == 200
  }

  Customer {
    people: [chaplain.client],
    staff: [admin()],
    staff_only: [
      "POST /accounts/*",
      "DELETE /accounts/*",
      "POST PUT DELETE /rotas/*",
      "POST /shifts",
      "DELETE /shifts/:id",
      "POST DELETE /slips/*",
      "PUT /terms/*",
      "GET /months/:month",
      "POST /months/:month/close",
    ],
    never_changes: [
      ([chaplain.client], "select * from closed_statement"),
      ([chaplain.client], "select * from terms"),
      ([chaplain.client], "select * from slip"),
      ([chaplain.client], "select * from claim where chaplain_id <> {chaplain.id}"),
    ],
  }
}

// This finds each route by itself, and fails if one chaplain can see or change another's data.
test "each route keeps chaplains apart" {
  set_time_limit(5m)
  access_test.run(
    with_server,
    set_up_chaplain,
    [
      :shared("GET /accounts"),
      :shared("GET /rotas"),
      :shared("GET /shifts"),
      :shared("GET /terms"),
    ],
    read_rows: test_db.rows,
  )
}

// These compare everything that an outsider is sent, with and without the secret. So they'd notice
// a leak through a count, an id, an order or a refusal.
test "nobody else can tell that a chaplain has claimed, or what they're paid" {
  set_time_limit(5m)
  is_closed = each(false, true)
  two_worlds.run(with_server, worlds => {
    team = Office()
    (ann, bo) = (team.ann, team.bo)
    shift = team.add_shift(ann, "01-31 17:00", "02-01 09:00")
    slip = team.desk.ring(ann, "01-31 23:00").int_at("id")
    hidden = worlds.secretly(
      owner: ann.client,
      outsiders: [bo.client, team.desk.client],
      () => ann.submit("01-31 23:00", "01-31 23:20", "01-31 23:50"),
    )

    _ = team.call_out(bo, "01-31 23:00", "01-31 23:20", "01-31 23:50")
    _ = team.desk.client.delete("/slips/{slip}")
    _ = team.desk.ring(ann, "01-31 23:00")
    for outsider in [bo, team.desk] {
      _ = outsider.client.delete("/claims/{hidden.int_at("id")}")
      _ = split(outsider.client, shift, "01-31 23:30")
    }

    if is_closed { expect close("2027-01").status() == 200 }
    for month in ["2027-01", "2027-02"] {
      worlds.also_get([
        "/months/{month}",
        "/months/{month}/statements/{ann.id}",
        "/months/{month}/statements/{bo.id}",
      ])
    }

    worlds.also_get(["/claims?limit=1", "/claims?chaplain_id={ann.id}"])
  })
}

test "nobody else can tell that a chaplain has claimed late, or has arrears" {
  set_time_limit(5m)
  two_worlds.run(with_server, worlds => {
    Office { ann, bo, desk, .. } = january_night()
    close_all(["2027-01"])
    slip = desk.ring(ann, "01-05 23:00").int_at("id")
    hidden = worlds.secretly(
      owner: ann.client,
      outsiders: [bo.client, desk.client],
      () => usual_claim(ann),
    )
    _ = desk.client.delete("/slips/{slip}")
    _ = desk.ring(ann, "01-05 23:00")
    close_all(["2027-02", "2027-03", "2027-04"])
    for outsider in [bo, desk] {
      _ = outsider.client.delete("/claims/{hidden.int_at("id")}")
      _ = split(outsider.client, 1, "01-05 23:30")
    }

    worlds.also_get(["/months/2027-02/statements/{ann.id}", "/months/2027-02/statements/{bo.id}"])
  })
}

test "a chaplain can't tell that another was called" {
  set_time_limit(5m)
  two_worlds.run(with_server, worlds => {
    Office { ann, bo, desk, rota } = Office()
    shift = post_shift(rota, ann, "02-01 17:00", "02-02 09:00").int_at("id")
    _ = worlds.secretly(
      owner: ann.client,
      outsiders: [bo.client],
      () => desk.ring(ann, "02-01 23:00"),
    )
    _ = desk.ring(bo, "02-01 23:00")
    _ = bo.submit("02-01 23:00", "02-01 23:20", "02-01 23:50")
    _ = split(bo.client, shift, "02-01 23:30")
    worlds.also_get([
      "/slips?limit=1",
      "/slips?chaplain_id={ann.id}",
      "/months/2027-02/statements/{bo.id}",
    ])
  })
}
