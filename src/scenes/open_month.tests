// An open month's terms, its pay and its report.
import json
import keys { KeyChecks }
import server/scenarios
import ../main { with_server, with_server_in }
import ./office { Office, add_person, admin, at, january_night, usual_claim, usual_terms }

with scenarios
with Keys, KeyChecks = office.test_keys()

test "a coordinator sets and corrects a month's terms, and anyone signed in reads them" {
  with_server(() => {
    ann = add_person("ann")
    expect ann.client.put("/terms/2027-01", usual_terms).status() == 403
    expect admin().put("/terms/2027-13", usual_terms).status() == 404
    expect admin().put("/terms/2027-01", usual_terms.replace("3.00", each("-3", "3.001"))).status()
      == 400
    expect admin().put("/terms/2027-01", usual_terms.replace("120", "60")).status() == 204
    expect admin().put("/terms/2027-01", usual_terms).status() == 204
    expect ann.client.get("/terms").json_at("items")
      == "[\{\"month\":\"2027-01\",\"terms\":{usual_terms}}]"
  })
}

test "a night with two close calls is paid as one visit" {
  with_server(() => {
    team = Office()
    _ = team.add_shift(team.ann, "02-01 17:00", "02-02 09:00")
    first = team.call_out(team.ann, "02-01 23:00", "02-01 23:20", "02-01 23:50")
    _ = team.call_out(team.ann, "02-02 00:50", "02-02 01:10", "02-02 01:40")

    statement = team.ann.statement("2027-02")
    expect statement.int_at("paid_calls.1.visit_id") == first
    expect statement.json_at("pay")
      == `{"standby_minutes":820,"callout_minutes":140,"miles":20.0,`
        + `"standby":41.00,"callout":70.00,"mileage":9.00,"total":120.00}`
    expect admin().get("/months/2027-02").json_at("total") == "120.00"
  })
}

test "with a minimum of 0, a visit earns just its minutes on site" {
  with_server(() => {
    Office { ann, desk, .. } = january_night()
    expect admin().put("/terms/2027-01", usual_terms.replace("120", "0")).status() == 204
    _ = desk.ring(ann, "01-05 23:00")
    _ = usual_claim(ann)
    expect ann.total("2027-01") == "71.40"
    expect ann.statement("2027-01").text_at("paid_calls.0.minimum_ends_at") == at("01-05 23:30")
  })
}

test "a journey earns its largest claim's miles, whichever claim that is" {
  with_server(() => {
    team = Office()
    ann = team.ann
    _ = team.add_shift(ann, "01-05 17:00", "01-06 09:00")
    _ = team.call_out(ann, "01-05 22:00", "01-05 22:30", "01-05 23:00", miles: 0)
    _ = team.call_out(ann, "01-05 22:20", "01-05 23:00", "01-05 23:30", miles: 12)
    _ = team.call_out(ann, "01-05 23:10", "01-05 23:30", "01-05 23:45", miles: 12)
    _ = team.call_out(ann, "01-05 23:55", "01-06 00:15", "01-06 00:25", miles: 5)
    expect ann.paid_miles("2027-01") == ["0.0", "12.0", "0.0", "5.0"]
    expect ann.statement("2027-01").json_at("pay.mileage") == "7.65"
    expect ann.total("2027-01") == "109.65"
  })
}

test "the report shows unclaimed calls, unsupported claims and hours that nobody covered" {
  with_server(() => {
    team = Office()
    (ann, bo) = (team.ann, team.bo)
    _ = team.add_shift(ann, "01-25 09:00", "02-10 09:00")
    _ = team.add_shift(bo, "02-10 17:00", "03-08 09:00")
    unclaimed = team.desk.ring(ann, "02-03 02:00").int_at("id")
    _ = ann.submit("02-05 02:00", "02-05 02:30", "02-05 03:00")
    _ = team.call_out(bo, "02-10 12:00", "02-10 12:30", "02-10 13:00")

    report = admin().get("/months/2027-02")
    expect report.int_at("unclaimed_calls.size") == 1
      and report.int_at("unclaimed_calls.0.id") == unclaimed
    expect report.text_at("unsupported_claims.0.reason") == "no_call_slip"
    expect report.text_at("unsupported_claims.1.reason") == "not_on_call"
    expect report.int_at("uncovered.0.minutes") == 480
    expect report.text_at("uncovered.0.gaps.0.starts_at") == at("02-10 09:00")
    expect ann.paid_minutes("2027-02").1 == 0 and bo.paid_minutes("2027-02").1 == 0

    // Mending the records mends the report.
    _ = admin().post(
      "/slips",
      json.object().put("chaplain_id", ann.id).put("called_at", at("02-05 02:05")).finish(),
    )
    _ = team.add_shift(bo, "02-10 09:00", "02-10 17:00")
    mended = admin().get("/months/2027-02")
    expect mended.int_at("unsupported_claims.size") == 0 and mended.int_at("uncovered.size") == 0
  })
}

test "months follow the office's clocks, even when those change" {
  with_server_in("Europe/London", () => {
    team = Office()
    _ = team.add_shift(team.ann, "02-01 00:00", "05-01 00:00")
    expect admin().get("/months/2027-03").text_at("period.ends_at") == at("03-31 23:00")
    expect team.ann.paid_minutes("2027-03") == (31 * 24 * 60 - 60, 0)
  })
}
