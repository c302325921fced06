// Claims for calls that were dealt with by phone.
import keys { KeyChecks }
import zone
import server/scenarios { Reply, kill, start }
import ../main { with_server }
import ../matching { Miles }
import ./office {
  Office, Person, add_person, admin, at, close, close_all, is_refused, january_night, midnight,
  to_chase,
}

with scenarios
with Keys, KeyChecks = office.test_keys()

fn phone_claim(ann: Person, miles: Miles = 0, by_phone: Str = "true") -> Reply {
  ann.submit_by_phone("01-05 19:00", "01-05 19:05", "01-05 19:25", miles, by_phone)
}

test "a phone claim earns just its conversation, and a visit that night earns its minimum" {
  with_server(() => {
    Office { ann, desk, .. } = january_night()
    _ = desk.ring(ann, "01-05 19:00")
    phone = phone_claim(ann)
    expect phone.status() == 201 and phone.json_at("by_phone") == "true"
    expect ann.figures("2027-01") == "940 20 0.0 47.00 10.00 0.00 57.00"
    january = ann.statement("2027-01")
    expect january.json_at("paid_calls.0.claim") == phone.body
    expect january.json_at("paid_calls.0.minimum_ends_at") == "null"
    expect ann.paid_miles("2027-01") == ["0.0"]
      and to_chase(ann, "2027-01", "unclaimed_calls") == "[]"

    _ = desk.ring(ann, "01-06 03:00")
    visit = ann.submit_by_phone("01-06 03:00", "01-06 03:30", "01-06 04:00", 12, by_phone: "false")
    expect visit.status() == 201 and not visit.contains("by_phone")
    expect ann.client.get("/claims").json_at("items") == "[{phone.body},{visit.body}]"
    both = ann.statement("2027-01")
    expect both.json_at("paid_calls.1.claim") == visit.body
    expect both.text_at("paid_calls.1.minimum_ends_at") == at("01-06 05:30")
    expect ann.figures("2027-01") == "820 140 12.0 41.00 70.00 5.40 116.40"
  })
}

test "conversations that overlap are paid once for each minute, and aren't one visit" {
  with_server(() => {
    Office { ann, desk, .. } = january_night()
    for time in ["01-05 19:00", "01-05 19:20"] { _ = desk.ring(ann, time) }
    claims = [phone_claim(ann), ann.submit_by_phone("01-05 19:20", "01-05 19:20", "01-05 19:35")]
    expect ann.paid_minutes("2027-01").1 == 30 and ann.total("2027-01") == "61.50"
    for i, entry in claims {
      expect ann.statement("2027-01").int_at("paid_calls.{i}.visit_id") == entry.int_at("id")
    }
  })
}

test "a phone claim has no miles, is checked as any other is, and is its call's one claim" {
  with_server(() => {
    ann = january_night().ann
    expect phone_claim(ann, miles: 0.1).status() == 400
    for value in [`"ward 7"`, `"true"`, "1", "null"] {
      expect phone_claim(ann, by_phone: value).status() == 400
    }

    expect ann.submit_by_phone("01-05 19:00", "01-05 19:05", "01-05 19:05").status() == 400
    expect phone_claim(ann).status() == 201
    visit = ann.submit("01-05 19:00", "01-05 20:00", "01-05 20:30", miles: 12)
    expect visit.status() == 409 and visit.text_at("code") == "already_claimed"
    expect is_refused("update claim set miles = 0.1")
  })
}

test "a conversation can last four hours, so a mistyped day isn't paid" {
  with_server(() => {
    Office { ann, desk, .. } = january_night()
    _ = desk.ring(ann, "01-05 19:00")
    for ended in ["01-06 19:25", "01-05 23:06"] {
      expect ann.submit_by_phone("01-05 19:00", "01-05 19:05", ended).status() == 400
    }

    if each(true, false) {
      expect ann.submit_by_phone("01-05 19:00", "01-05 19:05", "01-05 23:05").status() == 201
      expect ann.total("2027-01") == "156.00"
    } else {
      expect ann.submit("01-05 19:00", "01-05 19:05", "01-05 23:06", miles: 0).status() == 201
    }
  })
}

test "however long the wait and the stay, a claim is taken just if it's within its kind's limits" {
  with_server(() => {
    ann = add_person("ann")
    by_phone = each(true, false)
    var called = midnight("01-01")
    for waited in [0m, 5m, 4h, 44h, 44h + 1m] {
      for stayed in [1m, 4h - 1m, 4h, 4h + 1m, 24h + 20m, 48h, 48h + 1m, 31 * 24h] {
        called += 1m
        times = [called, called + waited, called + waited + stayed].map(
          time => zone.format("%m-%d %H:%M", time)
        )
        reply = ann.submit_by_phone(times[0], times[1], times[2], by_phone: "{by_phone}")
        if by_phone and stayed > 4h {
          expect reply.status() == 400 and reply.contains("four hours")
        } else {
          expect reply.status() == if waited + stayed > 48h { 400 } else { 201 }
        }
      }
    }
  })
}

test "a longer conversation that's already stored is shown and paid as before" {
  with_server(() => {
    Office { ann, desk, .. } = january_night()
    _ = desk.ring(ann, "01-05 19:00")
    expect not is_refused("""
      insert into claim (chaplain_id, called_at, arrived_at, left_at, miles, by_phone)
      values ({ann.id}, '2027-01-05 19:00Z', '2027-01-05 19:05Z', '2027-01-06 19:25Z', 0, true)
      """)
    expect ann.client.get("/claims").text_at("items.0.left_at") == at("01-06 19:25")
    expect close("2027-01").json_at("total") == "736.25"
    expect ann.total("2027-01") == "736.25" and ann.arrears("2027-02").is_empty()
  })
}

test "an unsupported phone claim earns nothing, and is listed as by phone" {
  with_server(() => {
    Office { ann, desk, .. } = january_night()
    _ = phone_claim(ann)
    _ = desk.ring(ann, "01-06 12:00")
    _ = ann.submit_by_phone("01-06 12:00", "01-06 12:00", "01-06 12:10")
    expect ann.total("2027-01") == "48.00"
    report = admin().get("/months/2027-01")
    expect report.int_at("unsupported_claims.size") == 2
    for i, reason in ["no_call_slip", "not_on_call"] {
      expect report.text_at("unsupported_claims.{i}.reason") == reason
      expect report.json_at("unsupported_claims.{i}.claim.by_phone") == "true"
    }
  })
}

test "a visit that's corrected to a phone claim gives back its minimum as arrears" {
  with_server(() => {
    Office { ann, desk, .. } = january_night()
    _ = desk.ring(ann, "01-05 19:00")
    visit = ann.submit("01-05 19:00", "01-05 19:05", "01-05 19:25", miles: 0).int_at("id")
    expect close("2027-01").json_at("total") == "102.00"
    expect ann.client.delete("/claims/{visit}").status() == 204
    expect phone_claim(ann).status() == 201
    expect ann.arrears("2027-02") == ["2027-01: 100 -100 0.0 5.00 -50.00 0.00 -45.00"]
    february = ann.statement("2027-02")
    expect february.json_at("arrears.0.paid_calls.0.claim.by_phone") == "true"

    close_all(["2027-02"])
    kill()
    start([])
    expect ann.statement("2027-02").body == february.body
    expect ann.total("2027-01") == "102.00" and ann.arrears("2027-03").is_empty()
  })
}

test "a conversation that runs past a month's end is paid in each month, at its rate" {
  with_server(() => {
    Office { ann, desk, .. } = january_night("01-31 17:00", "02-01 09:00")
    _ = desk.ring(ann, "01-31 23:45")
    _ = ann.submit_by_phone("01-31 23:45", "01-31 23:50", "02-01 00:20")
    if each(false, true) { close_all(["2027-01"]) }
    expect ann.figures("2027-01") == "410 10 0.0 20.50 5.00 0.00 25.50"
    expect ann.figures("2027-02") == "520 20 0.0 26.00 13.33 0.00 39.33"
    expect ann.paid_miles("2027-01") == ["0.0"] and ann.paid_miles("2027-02").is_empty()
  })
}

test "a chaplain who is called in during a closed month's conversation gets a minimum and miles" {
  with_server(() => {
    team = january_night("01-31 17:00", "02-01 09:00")
    ann = team.ann
    _ = team.call_out(ann, "01-31 21:30", "01-31 22:00", "01-31 23:55", miles: 12)
    _ = team.desk.ring(ann, "01-31 23:45")
    _ = ann.submit_by_phone("01-31 23:45", "01-31 23:50", "02-01 00:20")
    close_all(["2027-01"])
    _ = team.call_out(ann, "02-01 00:10", "02-01 00:20", "02-01 00:30", miles: 12)
    expect ann.figures("2027-02") == "400 140 12.0 20.00 93.33 5.40 118.73"

    close_all(["2027-02", "2027-03", "2027-04"])
    expect ann.arrears("2027-05").is_empty()
  })
}
