// Claims and slips that come after their month has closed, and the arrears that they earn.
import keys { KeyChecks }
import server/scenarios { kill, start }
import ../main { with_server, with_server_in }
import ../matching { Miles }
import ../pay { Money }
import ./office {
  Office, add_person, add_rota, admin, at, close, close_all, january_night, post_shift, race_close,
  set_clock, to_chase, usual_claim,
}

with scenarios
with Keys, KeyChecks = office.test_keys()

// ## Arrears

test "a late claim is paid as arrears, and so is a correction to it" {
  with_server(() => {
    Office { ann, bo, desk, .. } = january_night()
    _ = desk.ring(ann, "01-05 23:00")
    (january, statement) = (close("2027-01"), ann.statement("2027-01"))
    expect january.json_at("total") == "48.00" and january.int_at("unclaimed_calls.size") == 1
    late = usual_claim(ann)
    expect late.status() == 201

    expect ann.arrears("2027-02") == ["2027-01: -120 120 12.0 -6.00 60.00 5.40 59.40"]
    expect (ann.total("2027-02"), ann.due("2027-02")) == ("0.00", "59.40")
    february = ann.statement("2027-02")
    expect february.int_at("arrears.0.paid_calls.size") == 1
      and february.json_at("arrears.0.paid_calls.0.claim") == late.body
    expect ann.arrears("2027-03").is_empty() and bo.arrears("2027-02").is_empty()
    for report in [admin().get("/months/2027-02"), close("2027-02")] {
      for figure in ["total", "payments.0.arrears_total", "payments.0.due"] {
        expect report.json_at(figure) == "59.40"
      }
    }

    expect ann.arrears("2027-03").is_empty()
    expect ann.client.delete("/claims/{late.int_at("id")}").status() == 204
    expect usual_claim(ann, miles: 20).status() == 201
    expect ann.arrears("2027-03") == ["2027-01: 0 0 8.0 0.00 0.00 3.60 3.60"]
    expect ann.statement("2027-02").body == february.body
    expect admin().get("/months/2027-02").json_at("total") == "59.40"
    expect admin().get("/months/2027-01").body == january.body
    expect ann.statement("2027-01").body == statement.body
  })
}

test "a paid claim that's deleted and sent again unchanged gives one entry of zeros" {
  with_server(() => {
    Office { ann, desk, .. } = january_night()
    _ = desk.ring(ann, "01-05 23:00")
    first = usual_claim(ann).int_at("id")
    expect close("2027-01").json_at("total") == "107.40"
    expect ann.client.delete("/claims/{first}").status() == 204
    second = usual_claim(ann).int_at("id")

    expect ann.arrears("2027-02") == ["2027-01: 0 0 0.0 0.00 0.00 0.00 0.00"]
    february = ann.statement("2027-02")
    expect february.int_at("arrears.0.paid_calls.size") == 1
      and february.int_at("arrears.0.paid_calls.0.claim.id") == second
    expect ann.due("2027-02") == "0.00"
    close_all(["2027-02"])
    expect ann.arrears("2027-03").is_empty()
  })
}

test "a late slip supports a claim, and can be deleted until the next close" {
  with_server(() => {
    Office { ann, desk, .. } = january_night()
    _ = usual_claim(ann)
    expect close("2027-01").json_at("total") == "48.00"
    mistake = desk.ring(ann, "01-05 23:00").int_at("id")
    expect ann.due("2027-02") == "59.40"

    expect desk.client.delete("/slips/{mistake}").status() == 204
    expect ann.arrears("2027-02").is_empty()
    expect ann.statement("2027-02").json_at("unsupported_claims") == "[]"

    slip = desk.ring(ann, "01-05 23:00").int_at("id")
    expect close("2027-02").json_at("total") == "59.40"
    expect desk.client.delete("/slips/{slip}").status() == 409
  })
}

test "a late call takes over a paid visit's minimum, and the month is rounded as a whole" {
  with_server(() => {
    team = january_night()
    ann = team.ann
    _ = team.call_out(ann, "01-05 22:50", "01-05 23:00", "01-05 23:20", miles: 12.5)
    expect close("2027-01").json_at("total") == "107.63"
    late = team.call_out(ann, "01-05 21:30", "01-05 22:00", "01-05 22:30", miles: 12.5)
    expect ann.arrears("2027-02") == ["2027-01: 0 0 12.5 0.00 0.00 5.62 5.62"]

    february = ann.statement("2027-02")
    expect february.int_at("arrears.0.paid_calls.size") == 2
    for i in 0..2 {
      expect february.int_at("arrears.0.paid_calls.{i}.visit_id") == late
    }

    expect february.text_at("arrears.0.paid_calls.0.minimum_ends_at") == at("01-06 00:00")
    expect february.json_at("arrears.0.paid_calls.1.minimum_ends_at") == "null"
  })
}

test "mistyped miles are taken back, and a negative due isn't carried forward" {
  with_server(() => {
    Office { ann, desk, .. } = january_night()
    slip = desk.ring(ann, "01-05 23:00")
    mistyped = usual_claim(ann, miles: 1200).int_at("id")
    expect close("2027-01").json_at("total") == "642.00"
    expect admin().delete("/claims/{mistyped}").status() == 204
    expect ann.due("2027-02") == "-594.00"
    expect to_chase(ann, "2027-02", "unclaimed_calls") == "[{slip.body}]"

    expect usual_claim(ann).status() == 201
    expect ann.due("2027-02") == "-534.60" and to_chase(ann, "2027-02", "unclaimed_calls") == "[]"
    expect close("2027-02").json_at("total") == "-534.60" and ann.due("2027-03") == "0.00"
  })
}

test "a late visit that runs into the next month is paid there, or in that month's arrears" {
  with_server(() => {
    Office { ann, desk, .. } = january_night("01-31 17:00", "02-01 09:00")
    _ = desk.ring(ann, "01-31 23:00")
    expect close("2027-01").json_at("total") == "21.00"
    has_closed = each(false, true)
    if has_closed { expect close("2027-02").json_at("total") == "27.00" }
    _ = ann.submit("01-31 23:00", "01-31 23:30", "02-01 00:10", miles: 12)

    january: Text = "2027-01: -30 30 12.0 -1.50 15.00 5.40 18.90"
    if has_closed {
      expect ann.arrears("2027-03") == [january, "2027-02: -90 90 0.0 -4.50 60.00 0.00 55.50"]
      expect ann.statement("2027-03").json_at("arrears.1.paid_calls") == "[]"
      expect ann.due("2027-03") == "74.40"
    } else {
      expect ann.arrears("2027-02") == [january]
      expect (ann.total("2027-02"), ann.due("2027-02")) == ("82.50", "101.40")
    }
  })
}

test "a chaplain who joined after a close can have arrears for that month" {
  with_server(() => {
    team = january_night()
    close_all(["2027-01"])
    cy = add_person("cy")
    _ = post_shift(add_rota("Sikh", [cy.id]), cy, "02-01 00:00", "02-01 09:00")
    _ = team.desk.ring(cy, "02-01 00:00")
    _ = cy.submit("01-31 23:50", "01-31 23:58", "02-01 00:30")
    expect cy.arrears("2027-02") == ["2027-01: 0 2 10.0 0.00 1.00 4.50 5.50"]
    close_all(["2027-02", "2027-03", "2027-04"])
    expect cy.arrears("2027-05").is_empty() and cy.statement("2027-01").status() == 404
  })
}

test "a month is reworked over the period that it closed with, if the time zone is changed" {
  with_server(() => {
    team = january_night("01-31 12:00", "02-01 12:00")
    close_all(["2027-01", "2027-02"])
    kill()
    start([each("TIME_ZONE=America/New_York", "TIME_ZONE=Asia/Tokyo")])
    expect team.ann.arrears("2027-03").is_empty()
    _ = team.call_out(team.ann, "01-31 23:00", "01-31 23:30", "02-01 00:10", miles: 12)
    expect team.ann.due("2027-03") == "74.40"
  })
}

// ## Months that are too old to correct

test "a claim or a slip from before the last three closed months is too late" {
  with_server(() => {
    team = january_night()
    Office { ann, bo, desk, rota } = team
    _ = desk.ring(ann, "01-05 23:00")
    close_all(["2027-01", "2027-02", "2027-03"])
    id = usual_claim(ann).int_at("id")
    expect close("2027-04").json_at("payments.0.due") == "59.40"

    for reply in [
      ann.client.delete("/claims/{id}"),
      admin().delete("/claims/{id}"),
      usual_claim(ann),
      ann.submit("01-31 12:00", "01-31 12:00", "01-31 13:00"),
      ann.submit("01-31 23:59", "01-31 23:59", "02-01 01:00"),
      desk.ring(ann, "01-31 12:00"),
      desk.ring(ann, "01-31 23:59"),
    ] {
      expect reply.status() == 409 and reply.text_at("code") == "too_late"
    }

    expect bo.client.delete("/claims/{id}").status() == 404
    expect desk.ring(ann, "02-01 00:00").status() == 201
    expect bo.submit("01-31 23:00", "02-01 00:00", "02-01 01:00").status() == 201
    expect post_shift(rota, ann, "02-01 00:00", "02-01 09:00").status() == 409
    expect ann.arrears("2027-05").is_empty()
  })
}

test "a claim or a slip from before the first month that closed is too late" {
  with_server_in("America/New_York", () => {
    Office { ann, desk, .. } = Office()
    close_all(["2027-01"])
    expect desk.ring(ann, "01-01 04:59").text_at("code") == "too_late"
    expect ann.submit("01-01 04:59", "01-01 04:59", "01-01 06:00").text_at("code") == "too_late"
    expect desk.ring(ann, "01-01 05:00").status() == 201
  })
}

test "a month that's too old to correct stands with its arrears, and the next follows on" {
  with_server(() => {
    team = january_night("01-31 17:00", "02-01 09:00")
    ann = team.ann
    close_all(["2027-01", "2027-02"])
    first = team.call_out(ann, "01-31 23:00", "01-31 23:30", "02-01 00:10", miles: 12)
    close_all(["2027-03", "2027-04"])
    expect ann.arrears("2027-05").is_empty()

    _ = team.call_out(ann, "02-01 00:05", "02-01 00:10", "02-01 00:30", miles: 14)
    expect ann.arrears("2027-05") == ["2027-02: 0 0 2.0 0.00 0.00 0.90 0.90"]
    expect ann.statement("2027-05").int_at("arrears.0.paid_calls.0.visit_id") == first
  })
}

// No arrears show this claim, since it's off duty. If it let go of its slip, the next claim would
// take that, and lose the slip that it was paid for.
test "a late claim that's unsupported keeps its slip when its month gets too old to correct" {
  with_server(() => {
    Office { ann, desk, .. } = january_night("02-01 00:10", "02-01 09:00")
    for time in ["02-01 00:05", "02-01 00:15"] { _ = desk.ring(ann, time) }
    close_all(["2027-01"])
    _ = ann.submit("01-31 23:55", "01-31 23:58", "02-01 00:05")
    _ = ann.submit("02-01 00:06", "02-01 00:30", "02-01 01:00")
    close_all(["2027-02", "2027-03", "2027-04"])
    expect ann.paid_minutes("2027-02").1 == 120 and ann.arrears("2027-05").is_empty()
    expect ann.statement("2027-05").json_at("unclaimed_calls") == "[]"
  })
}

// Each chaplain has their own miles, so that nobody's pay can pass for another's.
test "everyone in a large office is paid once, as a month gets too old to correct" {
  set_time_limit(5m)
  with_server(() => {
    set_clock("06-03 00:00")
    team = Office()
    chaplains = [team.ann, team.bo] + List.filled_by(19, i => add_person("chaplain {i}"))
    for chaplain in chaplains {
      rota = add_rota("Rota {chaplain.id}", [chaplain.id])
      _ = post_shift(rota, chaplain, "01-31 17:00", "02-01 09:00")
    }

    close_all(["2027-01", "2027-02", "2027-03"])
    for i, chaplain in chaplains {
      _ = team.call_out(chaplain, "01-31 23:00", "01-31 23:30", "02-01 00:10", Miles(20 * i))
    }

    for (month, is_owed) in [("2027-04", true), ("2027-05", false)] {
      path = "/months/{month}"
      for report in [admin().get(path), close(month), admin().get(path)] {
        expect report.int_at("payments.size") == chaplains.size
        for i, chaplain in chaplains {
          expect report.int_at("payments.{i}.chaplain_id") == chaplain.id
          expect report.json_at("payments.{i}.due") == "{if is_owed { 54 + 9 * i } else { 0 }}.00"
        }
      }
    }
  })
}

test "late records that race the last close to correct their month are each paid or too late" {
  with_server(() => {
    Office { ann, desk, .. } = january_night()
    _ = desk.ring(ann, "01-05 23:00")
    _ = ann.submit("01-06 04:00", "01-06 04:30", "01-06 05:00", miles: 0)
    close_all(["2027-01", "2027-02", "2027-03"])

    (report, claimed, logged) =
      race_close("2027-04", () => usual_claim(ann), () => desk.ring(ann, "01-06 04:00"))
    var pennies = 0
    for (reply, worth) in [(claimed, 5940), (logged, 5400)] {
      if reply.status() == 201 {
        pennies += worth
      } else {
        expect reply.text_at("code") == "too_late"
      }
    }

    expect report.json_at("total") == Money.units(pennies).text()
    expect ann.due("2027-05") == "0.00"
  })
}
