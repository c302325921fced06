// The closed months' claims and slips that the first open month lists for chasing.
import keys { KeyChecks }
import server/scenarios { Reply }
import ../main { with_server }
import ./office {
  Office, add_person, admin, at, close, close_all, january_night, set_clock, to_chase, usual_claim,
}

with scenarios
with Keys, KeyChecks = office.test_keys()

// A list of one unsupported claim, from the replies that made it and the slip that it takes.
fn only_unsupported(entry: Reply, reason: Str, slip: Str = "null") -> Text {
  "[\{\"claim\":{entry.body},\"reason\":\"{reason}\",\"slip\":{slip}}]"
}

test "a late claim and a late slip that don't match are each listed once, and can still be mended" {
  with_server(() => {
    Office { ann, desk, .. } = january_night()
    close_all(["2027-01"])
    (entry, slip) = (usual_claim(ann), desk.ring(ann, "01-06 04:00"))
    for is_closed in [false, true] {
      if is_closed { close_all(["2027-02"]) }
      expect ann.arrears("2027-02").is_empty()
      expect to_chase(ann, "2027-02", "unclaimed_calls") == "[{slip.body}]"
      expect to_chase(ann, "2027-02", "unsupported_claims")
        == `[{"claim":` + entry.body + `,"reason":"no_call_slip","slip":null}]`
      for list in ["unsupported_claims", "unclaimed_calls"] {
        expect to_chase(ann, "2027-03", list) == "[]"
      }
    }

    _ = desk.ring(ann, "01-05 23:00")
    expect ann.due("2027-03") == "59.40"
  })
}

test "a claim isn't listed again for the same reason if it takes another slip, but the one it left is" {
  with_server(() => {
    Office { bo, desk, .. } = january_night()
    left = desk.ring(bo, "01-31 23:25")
    _ = bo.submit("01-31 23:30", "01-31 23:30", "01-31 23:35")
    expect close("2027-01").text_at("unsupported_claims.0.reason") == "not_on_call"
    _ = desk.ring(bo, "01-31 23:30")
    expect to_chase(bo, "2027-02", "unsupported_claims") == "[]"
    expect to_chase(bo, "2027-02", "unclaimed_calls") == "[{left.body}]"
  })
}

test "a claim that was listed and then paid is listed again by the month that takes its pay back" {
  with_server(() => {
    Office { ann, desk, .. } = january_night()
    visit = ann.submit("01-05 19:00", "01-05 19:40", "01-05 20:00", miles: 12)
    listed = only_unsupported(visit, "no_call_slip")
    expect close("2027-01").json_at("unsupported_claims") == listed
    _ = desk.ring(ann, "01-05 19:00")
    expect close("2027-02").json_at("payments.0.due") == "59.40"

    _ = ann.submit_by_phone("01-05 19:10", "01-05 19:10", "01-05 19:15")
    for is_closed in [false, true] {
      if is_closed { close_all(["2027-03"]) }
      expect ann.due("2027-03") == "-57.15"
      expect to_chase(ann, "2027-03", "unsupported_claims") == listed
    }

    expect to_chase(ann, "2027-04", "unsupported_claims") == "[]"
  })
}

test "a claim is listed again if its reason changes" {
  with_server(() => {
    Office { ann, desk, .. } = january_night()
    entry = ann.submit("01-05 16:55", "01-05 17:30", "01-05 18:00", miles: 12)
    close_all(["2027-01"])
    expect to_chase(ann, "2027-02", "unsupported_claims") == "[]"

    slip = desk.ring(ann, "01-05 16:55")
    expect to_chase(ann, "2027-02", "unsupported_claims")
      == only_unsupported(entry, "not_on_call", slip.body)
    expect ann.due("2027-02") == "0.00"
    close_all(["2027-02"])
    expect to_chase(ann, "2027-03", "unsupported_claims") == "[]"
    expect to_chase(ann, "2027-01", "unsupported_claims") == only_unsupported(entry, "no_call_slip")
  })
}

test "a call from a month that's too old to correct is listed if its claim is deleted" {
  with_server(() => {
    set_clock("06-03 00:00")
    team = Office()
    ann = team.ann
    _ = team.add_shift(ann, "01-31 17:00", "02-01 09:00")
    slip = team.desk.ring(ann, "01-31 23:50")
    id = ann.submit("01-31 23:50", "02-01 00:20", "02-01 00:50", miles: 12).int_at("id")
    close_all(["2027-01", "2027-02", "2027-03", "2027-04"])
    expect ann.client.delete("/claims/{id}").status() == 204
    for is_closed in [false, true] {
      if is_closed { close_all(["2027-05"]) }
      expect ann.due("2027-05") == "-59.40"
      expect to_chase(ann, "2027-05", "unclaimed_calls") == "[{slip.body}]"
    }

    expect to_chase(ann, "2027-06", "unclaimed_calls") == "[]"
  })
}

// Her slip is as early as a claim that arrives in February can reach.
test "a call that's too old to correct isn't listed again, whichever closed month listed it" {
  with_server(() => {
    Office { ann, desk, .. } = january_night("01-29 17:00", "01-30 09:00")
    slip = desk.ring(ann, "01-29 23:46")

    // She has a claim for it at every close but one, or at all four.
    lister = each("2027-01", "2027-02", "2027-04", "2027-05")
    for month in ["2027-01", "2027-02", "2027-03", "2027-04", "2027-05"] {
      is_claimed = month != lister and month != "2027-05"
      entry = ann.submit("01-30 00:01", "02-01 00:00", "02-01 00:01").int_at("id")
      if not is_claimed { expect ann.client.delete("/claims/{entry}").status() == 204 }
      expect close(month).json_at("unclaimed_calls")
        == if month == lister { "[{slip.body}]" } else { "[]" }
      if is_claimed { expect ann.client.delete("/claims/{entry}").status() == 204 }
    }
  })
}

test "a report lists everyone's late records ahead of its own" {
  with_server(() => {
    Office { ann, bo, desk, .. } = january_night()
    close_all(["2027-01"])
    in_order = [(ann, "01-20"), (bo, "01-10"), (bo, "01-15"), (ann, "02-10"), (bo, "02-05")]
    for (chaplain, day) in in_order.reversed() {
      _ = desk.ring(chaplain, "{day} 09:00")
      _ = chaplain.submit("{day} 12:00", "{day} 12:00", "{day} 13:00")
    }

    report = close("2027-02")
    for i, (_, day) in in_order {
      expect report.text_at("unclaimed_calls.{i}.called_at") == at("{day} 09:00")
      expect report.text_at("unsupported_claims.{i}.claim.called_at") == at("{day} 12:00")
    }
  })
}

// Twelve chaplains are more than are worked out at once.
test "the last chaplain's late slip is listed ahead of the first's own, in a large office" {
  with_server(() => {
    Office { ann, desk, .. } = january_night()
    others = List.filled_by(10, i => add_person("chaplain {i}"))
    close_all(["2027-01"])
    own = desk.ring(ann, "02-03 10:00")
    late = desk.ring(others[9], "01-20 10:00")
    path = "/months/2027-02"
    for report in [admin().get(path), close("2027-02"), admin().get(path)] {
      expect report.int_at("payments.size") == 12
      expect report.json_at("unclaimed_calls") == "[{late.body},{own.body}]"
    }
  })
}
