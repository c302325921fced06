// Visits, journeys and calls that cross from one month into the next.
import keys { KeyChecks }
import zone
import server/scenarios { kill, start }
import ../main { with_server }
import ./office { Office, admin, at, close, close_all, february_can_close, moment, set_clock }

with scenarios
with Keys, KeyChecks = office.test_keys()

// ## Visits and journeys

test "a minimum that began in a closed month isn't started again, or paid as standby" {
  with_server(() => {
    team = Office()
    _ = team.add_shift(team.ann, "01-31 17:00", "02-01 09:00")
    first = team.call_out(team.ann, "01-31 23:00", "01-31 23:30", "01-31 23:50")
    expect close("2027-01").status() == 200
    _ = team.call_out(team.ann, "02-01 01:00", "02-01 01:20", "02-01 01:40")
    expect team.ann.paid_minutes("2027-01") == (390, 30)
    expect team.ann.paid_minutes("2027-02") == (440, 100)
    expect team.ann.statement("2027-02").int_at("paid_calls.0.visit_id") == first
  })
}

test "a journey that runs past a closed month is paid the rest of its miles in the next" {
  with_server(() => {
    team = Office()
    ann = team.ann
    _ = team.add_shift(ann, "01-31 17:00", "02-01 09:00")
    _ = team.call_out(ann, "01-31 23:00", "01-31 23:30", "02-01 00:30", miles: 5)
    january = close("2027-01")
    expect january.json_at("payments.0.pay.mileage") == "2.25"

    _ = team.call_out(ann, "02-01 00:10", "02-01 00:30", "02-01 01:00", miles: 12)
    expect ann.paid_miles("2027-02") == ["7.0"]
    expect ann.statement("2027-02").json_at("pay.mileage") == "3.15"
    expect admin().get("/months/2027-01").body == january.body
  })
}

// Her claims overlap from 31 January to 1 April, and only the first and the last have any miles.
test "a journey that outlasts whole months is paid its miles once, however many have closed" {
  with_server(() => {
    set_clock("04-03 00:00")
    team = Office()
    ann = team.ann
    _ = team.add_shift(ann, "01-31 00:00", "04-02 00:00")
    days = List.filled_by(31, i => zone.format("%m-%d %H:%M", moment("01-31 12:00") + 48h * i))
    for i in 0..30 {
      _ = team.call_out(ann, days[i], days[i], days[i + 1], if i == 0 { 5 } else { 0 })
    }

    _ = team.call_out(ann, "04-01 12:00", "04-01 12:00", "04-01 13:00", miles: 12)
    expect ann.paid_miles("2027-04") == ["7.0"]

    for (month, miles) in [("2027-01", "5.0"), ("2027-02", "0.0"), ("2027-03", "0.0")] {
      expect close(month).json_at("payments.0.pay.miles") == miles
      expect ann.paid_miles("2027-04") == ["7.0"]
    }
  })
}

// This journey lasts until 2 June. Its first miles come late, so only arrears have them.
test "a journey's late miles still count once their month is long past correcting" {
  with_server(() => {
    set_clock("06-03 00:00")
    team = Office()
    ann = team.ann
    _ = team.add_shift(ann, "01-31 00:00", "06-03 00:00")
    days = List.filled_by(62, i => zone.format("%m-%d %H:%M", moment("01-31 12:00") + 48h * i))
    for i in 0..61 {
      _ = team.call_out(ann, days[i], days[i], days[i + 1], miles: 0)
    }

    _ = team.call_out(ann, "06-02 12:00", "06-02 12:00", "06-02 13:00", miles: 12)
    close_all(["2027-01"])
    _ = team.call_out(ann, "01-31 13:00", "01-31 13:00", "01-31 14:00", miles: 5)
    for month in ["2027-02", "2027-03", "2027-04", "2027-05"] {
      close_all([month])
      expect ann.paid_miles("2027-06") == ["7.0"]
    }
  })
}

test "no minute is lost or paid twice if the office's time zone is changed" {
  with_server(() => {
    team = Office()
    _ = team.add_shift(team.ann, "01-31 12:00", "02-01 12:00")
    expect close("2027-01").status() == 200
    kill()
    start([each("TIME_ZONE=America/New_York", "TIME_ZONE=Asia/Tokyo")])
    expect team.ann.paid_minutes("2027-01") == (720, 0)
      and team.ann.paid_minutes("2027-02") == (720, 0)
  })
}

// ## Calls and their claims

test "a call from a closed month supports a claim that arrived in the next" {
  with_server(() => {
    team = Office()
    _ = team.add_shift(team.ann, "01-30 09:00", "01-31 09:00")
    _ = team.call_out(team.ann, "01-31 08:00", "02-01 06:00", "02-01 06:30")
    expect close("2027-01").int_at("unclaimed_calls.size") == 0
    expect team.ann.paid_minutes("2027-02") == (0, 120)
  })
}

test "a closed month's call is unclaimed in the next, if its claim there lets go of it" {
  with_server(() => {
    set_clock(february_can_close)
    team = Office()
    _ = team.add_shift(team.ann, "01-31 17:00", "02-01 09:00")
    _ = team.desk.ring(team.ann, "01-31 20:00")
    slip = team.desk.ring(team.ann, "01-31 23:55").int_at("id")
    id = team.ann.submit("02-01 00:05", "02-01 00:20", "02-01 01:00").int_at("id")
    january = close("2027-01")
    expect january.int_at("unclaimed_calls.size") == 1
      and january.text_at("unclaimed_calls.0.called_at") == at("01-31 20:00")

    is_withdrawn = each(true, false)
    if is_withdrawn {
      expect team.ann.client.delete("/claims/{id}").status() == 204
    } else {
      expect team.desk.ring(team.ann, "02-01 00:05").status() == 201  // This slip is nearer.
    }

    expect admin().get("/months/2027-03").int_at("unclaimed_calls.size") == 0
    for report in [admin().get("/months/2027-02"), close("2027-02")] {
      expect report.int_at("unclaimed_calls.size") == 1
        and report.int_at("unclaimed_calls.0.id") == slip
    }

    expect admin().get("/months/2027-03").int_at("unclaimed_calls.size") == 0
    expect admin().get("/months/2027-01").body == january.body
  })
}

test "a month's report shows a claim from the next that its close would leave unsupported" {
  with_server(() => {
    team = Office()
    ann = team.ann
    _ = team.add_shift(ann, "01-31 17:00", "02-01 09:00")
    id = ann.submit("01-31 23:30", "02-01 00:10", "02-01 01:00", miles: 12).int_at("id")
    january = admin().get("/months/2027-01")
    listed = january.json_at("unsupported_next_month")
    expect january.json_at("unsupported_claims") == "[]"
    expect january.int_at("unsupported_next_month.0.claim.id") == id
    expect january.text_at("unsupported_next_month.0.reason") == "no_call_slip"
    expect admin().get("/months/2027-02").json_at("unsupported_claims") == listed

    is_mended = each(true, false)
    if is_mended {
      expect team.desk.ring(ann, "01-31 23:30").status() == 201
      expect admin().get("/months/2027-01").json_at("unsupported_next_month") == "[]"
      expect (ann.total("2027-01"), ann.total("2027-02")) == ("21.00", "86.40")
    } else {
      expect close("2027-01").json_at("unsupported_next_month") == listed
      expect admin().get("/months/2027-02").json_at("unsupported_claims") == listed
      expect ann.client.delete("/claims/{id}").status() == 204
      expect admin().get("/months/2027-01").json_at("unsupported_next_month") == listed
    }

    for month in ["2027-01", "2027-02"] {
      expect admin().get("/months/{month}").json_at("unsupported_claims") == "[]"
    }
  })
}

test "records are loaded from as far either side of a month as a claim can reach" {
  with_server(() => {
    team = Office()
    (ann, bo) = (team.ann, team.bo)

    // Each claim spans the full 48 hours, and is 15 minutes from its slip. Ann's slip is as early
    // as February's can be, and Bo's arrival is as late as one for January's call can be.
    _ = team.add_shift(ann, "01-29 23:46", "01-29 23:47")
    _ = team.desk.ring(ann, "01-29 23:46")
    _ = ann.submit("01-30 00:01", "02-01 00:00", "02-01 00:01")
    _ = team.desk.ring(bo, "01-31 23:59")
    _ = bo.submit("02-01 00:14", "02-03 00:13", "02-03 00:14")
    january = close("2027-01")
    expect january.int_at("unclaimed_calls.size") == 0
    expect january.int_at("unsupported_next_month.size") == 1
      and january.int_at("unsupported_next_month.0.claim.chaplain_id") == bo.id
    expect ann.paid_minutes("2027-02") == (0, 120)
  })
}
