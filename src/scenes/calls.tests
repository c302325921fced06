// Logging slips and sending claims, and the limits on them.
import json
import keys { KeyChecks }
import server/scenarios { checkpoint }
import server/test_db
import ../main { with_server }
import ./office {
  Office, Person, add_person, admin, at, close, close_all, is_refused, january_night, midnight,
  usual_claim,
}

with scenarios
with Keys, KeyChecks = office.test_keys()

// They go straight into the database, a minute apart, since a request for each would take too long.
fn store_4999_claims(chaplain: Person, first_day: Str) {
  expect not is_refused("""
    insert into claim (chaplain_id, called_at, arrived_at, left_at, miles)
    select {chaplain.id}, at, at, at + interval '1 minute', 0
    from generate_series(1, 4999) n,
      lateral (select {midnight(first_day)}::timestamptz + n * interval '1 minute' as at) call
    """)
}

// ## Slips and claims

test "the switchboard logs each call once, and a chaplain sees only their own" {
  with_server(() => {
    Office { ann, bo, desk, .. } = Office()
    slip = desk.ring(ann, "02-01 23:00").int_at("id")
    expect desk.ring(ann, "02-01 23:00").text_at("code") == "already_logged"
    expect desk.ring(ann, "03-01 09:30").text_at("code") == "in_the_future"
    expect desk.ring(desk, "02-01 23:00").text_at("code") == "not_a_chaplain"
    expect ann.ring(ann, "02-02 23:00").status() == 403
    expect ann.client.get("/slips").int_at("items.size") == 1
    expect bo.client.get("/slips?chaplain_id={ann.id}").int_at("items.size") == 0
    expect ann.client.delete("/slips/{slip}").status() == 403
    expect desk.client.delete("/slips/{slip}").status() == 204
  })
}

test "a claim is seen and withdrawn only by its chaplain or a coordinator" {
  with_server(() => {
    Office { ann, bo, desk, .. } = Office()
    id = ann.submit("02-01 23:00", "02-01 23:20", "02-01 23:50").int_at("id")
    expect desk.submit("02-01 23:00", "02-01 23:20", "02-01 23:50").status() == 403
    for other in [bo, desk] {
      expect other.client.get("/claims").int_at("items.size") == 0
      expect other.client.delete("/claims/{id}").status() == 404
    }

    expect admin().get("/claims?from={at("02-01 23:00")}").int_at("items.size") == 1
    expect admin().get("/claims?to={at("02-01 23:00")}").int_at("items.size") == 0
    expect each(ann.client, admin()).delete("/claims/{id}").status() == 204
  })
}

test "a claim's times are in order, in the past and within 48 hours" {
  with_server(() => {
    ann = add_person("ann")
    expect ann.submit("02-01 23:21", "02-01 23:20", "02-01 23:50").status() == 400
    expect ann.submit("02-01 23:00", "02-01 23:20", "02-01 23:20").status() == 400
    expect ann.submit("03-01 08:00", "03-01 08:20", "03-01 09:30").status() == 400
    expect ann.submit("02-01 23:00", "02-01 23:00", "02-03 23:01").status() == 400
    expect ann.submit("02-01 23:00", "02-01 23:00", "02-03 23:00").status() == 201
    expect ann.submit("02-01 23:00", "02-01 23:20", "02-01 23:50").status() == 409
  })
}

test "a claim that says who was visited is refused, and the name isn't kept" {
  with_server(() => {
    since = checkpoint()
    times = json.object().put("called_at", at("02-01 23:00")).put("arrived_at", at("02-01 23:20"))
    body = times.put("left_at", at("02-01 23:50")).put("miles", 3).put("patient", "Mrs Hale")
    reply = add_person("ann").client.post("/claims", body.finish())
    expect reply.status() == 400
      and not reply.contains("Hale")
      and since.places_reached("Hale").is_empty()
    expect admin().get("/claims").int_at("items.size") == 0
  })
}

test "a slip or a claim has no column that could say who was visited" {
  with_server(() => {
    types = test_db.rows("""
      select distinct data_type::text from information_schema.columns
      where table_name in ('slip', 'claim') order by 1
      """)
    expect types.map(row => row[0] else "")
      == ["bigint", "boolean", "numeric", "timestamp with time zone"]
  })
}

test "a retry gets the first claim, even if a reply is lost" {
  with_server(() => {
    signed_in = add_person("ann")
    ann = Person { ..copy signed_in, client: signed_in.client.with_header("idempotency-key", "k") }

    _ = simulate(only: [:lost_reply], () => ann.submit("02-01 23:00", "02-01 23:20", "02-01 23:50"))
    expect ann.submit("02-01 23:00", "02-01 23:20", "02-01 23:50").status() == 201
    expect admin().get("/claims").int_at("items.size") == 1
  })
}

// ## The limit of 5,000

test "a chaplain can have 5,000 claims open, and closing a month makes room" {
  with_server(() => {
    team = Office()
    store_4999_claims(team.ann, "01-01")
    expect team.ann.submit("02-01 23:00", "02-01 23:20", "02-01 23:50").status() == 201
    expect team.ann.submit("02-02 23:00", "02-02 23:20", "02-02 23:50").text_at("code")
      == "too_many_claims"
    expect close("2027-01").status() == 200
    expect team.ann.submit("02-02 23:00", "02-02 23:20", "02-02 23:50").status() == 201
  })
}

test "a late claim counts toward the 5,000 until the next close" {
  with_server(() => {
    ann = january_night().ann
    _ = ann.submit("01-20 23:00", "01-20 23:20", "01-20 23:50")
    close_all(["2027-01"])
    store_4999_claims(ann, "03-01")
    expect usual_claim(ann).status() == 201
    for day in ["01-10", "02-10"] {
      expect ann.submit("{day} 23:00", "{day} 23:20", "{day} 23:50").text_at("code")
        == "too_many_claims"
    }

    close_all(["2027-02"])
    expect ann.submit("01-10 23:00", "01-10 23:20", "01-10 23:50").status() == 201
  })
}
