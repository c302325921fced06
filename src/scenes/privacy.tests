// Who can see and change what.
import json
import keys { KeyChecks }
import server/access_test { Customer }
import server/scenarios
import server/test_db
import server/two_worlds
import ../main { with_server }
import ./office {
  Office, add_person, add_rota, admin, at, close, close_all, january_night, post_shift, propose,
  split, usual_claim, usual_terms,
}

with scenarios
with Keys, KeyChecks = office.test_keys()

test "a chaplain sees only their own statement" {
  with_server(() => {
    team = Office()
    _ = team.call_out(team.ann, "02-01 23:00", "02-01 23:20", "02-01 23:50")
    for other in [team.bo, team.desk] {
      expect other.client.get("/months/2027-02").status() == 403
      expect other.client.get("/months/2027-02/statements/{team.ann.id}").status() == 404
    }

    expect admin().get("/months/2027-02/statements/{team.ann.id}").status() == 200
    expect team.ann.statement("2026-12").text_at("code") == "no_terms"
  })
}

// ## Every route

// Each chaplain has a rota of their own, with a colleague to swap with.
fn set_up_chaplain(name: Str) -> Customer {
  (chaplain, colleague) = (add_person(name), add_person("colleague"))
  rota = add_rota(name, [chaplain.id, colleague.id])
  _ = admin().put("/terms/2027-02", usual_terms)

  // A month only closes once, so each chaplain's set-up has its own.
  month = if name == access_test.names[0] { "2026-12" } else { "2027-01" }
  expect admin().put("/terms/{month}", usual_terms).status() == 204
  expect close(month).status() == 200

  for day in ["02-01", "02-02", "02-03"] {
    shift = post_shift(rota, chaplain, "{day} 09:00", "{day} 23:00").int_at("id")
    _ = admin().post(
      "/slips",
      json.object().put("chaplain_id", chaplain.id).put("called_at", at("{day} 10:00")).finish(),
    )
    _ = chaplain.submit("{day} 10:00", "{day} 10:20", "{day} 10:50")
    if day == "02-03" { _ = split(chaplain.client, shift, "{day} 12:00") }
    _ = propose(colleague.client, shift, colleague)
  }

  _ = chaplain.submit_by_phone("02-01 15:00", "02-01 15:05", "02-01 15:25")
  _ = colleague.submit("02-05 10:00", "02-05 10:20", "02-05 10:50")
  given = post_shift(rota, chaplain, "02-04 09:00", "02-04 23:00").int_at("id")
  taken = post_shift(rota, colleague, "02-05 09:00", "02-05 23:00").int_at("id")
  _ = propose(chaplain.client, given, colleague, in_return: taken)
  _ = chaplain.statement("2027-02")
  for list in ["accounts", "shifts", "swaps", "slips", "claims", "terms"] {
    next = chaplain.client.get("/{list}?limit=1").text_at("next")
    expect chaplain.client.get("/{list}?after={next}").status() == 200
  }

  Customer {
    people: [chaplain.client],
    staff: [admin()],
    staff_only: [
      "POST /accounts/*",
      "DELETE /accounts/*",
      "POST PUT DELETE /rotas/*",
      "POST /shifts",
      "DELETE /shifts/:id",
      "POST DELETE /slips/*",
      "PUT /terms/*",
      "GET /months/:month",
      "POST /months/:month/close",
    ],
    never_changes: [
      ([chaplain.client], "select * from closed_statement"),
      ([chaplain.client], "select * from terms"),
      ([chaplain.client], "select * from slip"),
      ([chaplain.client], "select * from claim where chaplain_id <> {chaplain.id}"),
    ],
  }
}

// This finds each route by itself, and fails if one chaplain can see or change another's data.
test "each route keeps chaplains apart" {
  set_time_limit(5m)
  access_test.run(
    with_server,
    set_up_chaplain,
    [
      :shared("GET /accounts"),
      :shared("GET /rotas"),
      :shared("GET /shifts"),
      :shared("GET /terms"),
    ],
    read_rows: test_db.rows,
  )
}

// ## What an outsider can tell
// These compare everything that an outsider is sent, with and without the secret. So they'd notice
// a leak through a count, an id, an order or a refusal.

test "nobody else can tell that a chaplain has claimed, or what they're paid" {
  set_time_limit(5m)
  is_closed = each(false, true)
  two_worlds.run(with_server, worlds => {
    team = Office()
    (ann, bo) = (team.ann, team.bo)
    shift = team.add_shift(ann, "01-31 17:00", "02-01 09:00")
    slip = team.desk.ring(ann, "01-31 23:00").int_at("id")
    hidden = worlds.secretly(
      owner: ann.client,
      outsiders: [bo.client, team.desk.client],
      () => ann.submit("01-31 23:00", "01-31 23:20", "01-31 23:50"),
    )

    _ = team.call_out(bo, "01-31 23:00", "01-31 23:20", "01-31 23:50")
    _ = team.desk.client.delete("/slips/{slip}")
    _ = team.desk.ring(ann, "01-31 23:00")
    for outsider in [bo, team.desk] {
      _ = outsider.client.delete("/claims/{hidden.int_at("id")}")
      _ = split(outsider.client, shift, "01-31 23:30")
    }

    if is_closed { expect close("2027-01").status() == 200 }
    for month in ["2027-01", "2027-02"] {
      worlds.also_get([
        "/months/{month}",
        "/months/{month}/statements/{ann.id}",
        "/months/{month}/statements/{bo.id}",
      ])
    }

    worlds.also_get(["/claims?limit=1", "/claims?chaplain_id={ann.id}"])
  })
}

test "nobody else can tell that a chaplain has claimed late, or has arrears" {
  set_time_limit(5m)
  two_worlds.run(with_server, worlds => {
    Office { ann, bo, desk, .. } = january_night()
    close_all(["2027-01"])
    slip = desk.ring(ann, "01-05 23:00").int_at("id")
    hidden = worlds.secretly(
      owner: ann.client,
      outsiders: [bo.client, desk.client],
      () => usual_claim(ann),
    )
    _ = desk.client.delete("/slips/{slip}")
    _ = desk.ring(ann, "01-05 23:00")
    close_all(["2027-02", "2027-03", "2027-04"])
    for outsider in [bo, desk] {
      _ = outsider.client.delete("/claims/{hidden.int_at("id")}")
      _ = split(outsider.client, 1, "01-05 23:30")
    }

    worlds.also_get(["/months/2027-02/statements/{ann.id}", "/months/2027-02/statements/{bo.id}"])
  })
}

test "a chaplain can't tell that another was called" {
  set_time_limit(5m)
  two_worlds.run(with_server, worlds => {
    Office { ann, bo, desk, rota } = Office()
    shift = post_shift(rota, ann, "02-01 17:00", "02-02 09:00").int_at("id")
    _ = worlds.secretly(
      owner: ann.client,
      outsiders: [bo.client],
      () => desk.ring(ann, "02-01 23:00"),
    )
    _ = desk.ring(bo, "02-01 23:00")
    _ = bo.submit("02-01 23:00", "02-01 23:20", "02-01 23:50")
    _ = split(bo.client, shift, "02-01 23:30")
    worlds.also_get([
      "/slips?limit=1",
      "/slips?chaplain_id={ann.id}",
      "/months/2027-02/statements/{bo.id}",
    ])
  })
}
