// Rotas and their shifts.
import json
import keys { KeyChecks }
import tasks
import server/scenarios { Reply }
import ../main { with_server }
import ./office {
  Office, Person, add_person, add_rota, admin, at, holders, is_refused, january_night, post_shift,
  split, usual_claim,
}

with scenarios
with Keys, KeyChecks = office.test_keys()

fn post_last_shift(rota: Int, chaplain: Person, ends: Str) -> Reply {
  body = json.object().put("rota_id", rota).put("chaplain_id", chaplain.id)
  admin()
    .post("/shifts", body.put("starts_at", "9999-12-31T00:00:00Z").put("ends_at", ends).finish())
}

// An earlier release accepted this shift, which ends in the year 10000. Returns its id.
fn store_overlong_shift(rota: Int, chaplain: Person) -> Int {
  expect not is_refused("""
    insert into shift (rota_id, chaplain_id, starts_at, ends_at)
    values ({rota}, {chaplain.id}, '9999-12-31 00:00Z', '10000-01-01 23:59Z')
    """)
  admin().get("/shifts").int_at("items.0.id")
}

// ## Rotas and shifts

test "a coordinator keeps each rota's list of chaplains" {
  with_server(() => {
    (ann, bo, desk) = (add_person("ann"), add_person("bo"), add_person("desk", "switchboard"))
    rota = add_rota("Muslim", [ann.id, bo.id])
    expect admin().post("/rotas", `{"name":"Muslim"}`).status() == 409
    expect admin().put("/rotas/{rota}/chaplains/{desk.id}", "").status() == 400
    expect admin().put("/rotas/99/chaplains/{ann.id}", "").status() == 404
    expect ann.client.delete("/rotas/{rota}/chaplains/{bo.id}").status() == 403
    expect admin().delete("/rotas/{rota}/chaplains/{ann.id}").status() == 204
    expect desk.client.get("/rotas").json_at("items.0.chaplain_ids") == "[{bo.id}]"
  })
}

test "a rota has one of its own chaplains on call at a time" {
  with_server(() => {
    Office { ann, bo, desk, rota } = Office()
    first = post_shift(rota, ann, "02-01 17:00", "02-02 09:00").int_at("id")
    expect post_shift(rota, bo, "02-02 08:59", "02-02 17:00").text_at("code") == "shifts_overlap"
    expect post_shift(rota, bo, "02-02 09:00", "02-02 17:00").status() == 201
    expect post_shift(rota, desk, "02-03 09:00", "02-03 17:00").text_at("code") == "not_on_rota"
    expect post_shift(rota, bo, "02-03 09:00", "02-03 09:00").status() == 400
    expect post_shift(add_rota("Sikh", [ann.id]), ann, "02-01 17:00", "02-02 09:00").status() == 201

    expect ann.client.delete("/shifts/{first}").status() == 403
    expect admin().delete("/shifts/{first}").status() == 204
    expect post_shift(rota, bo, "02-01 17:00", "02-02 09:00").status() == 201
    expect desk.client.get("/shifts?rota_id={rota}").int_at("items.size") == 2
    expect desk.client.get("/shifts?chaplain_id={ann.id}").int_at("items.size") == 1
    expect desk.client.get("/shifts?from={at("02-02 09:00")}").int_at("items.size") == 1
    expect desk.client.get("/shifts?to={at("02-02 09:00")}").int_at("items.size") == 2
  })
}

test "of two overlapping shifts that are added at once, only one is kept" {
  with_server(() => {
    Office { ann, bo, rota, .. } = Office()
    statuses =
      tasks.map([ann, bo], who => post_shift(rota, who, "02-01 17:00", "02-02 09:00").status())
    expect statuses.sorted() == [201, 409]
  })
}

test "a chaplain splits their own shift, and nobody else's" {
  with_server(() => {
    Office { ann, bo, rota, .. } = Office()
    shift = post_shift(rota, ann, "02-01 17:00", "02-02 09:00").int_at("id")
    expect split(bo.client, shift, "02-01 22:00").status() == 404
    expect split(ann.client, shift, "02-02 09:00").status() == 400

    halves = split(ann.client, shift, "02-01 22:00")
    expect halves.text_at("first.ends_at") == at("02-01 22:00")
    expect halves.text_at("second.starts_at") == at("02-01 22:00")
    expect halves.text_at("second.ends_at") == at("02-02 09:00")
    expect split(admin(), shift, "02-01 20:00").int_at("second.chaplain_id") == ann.id
  })
}

test "a chaplain who is taken off a rota is paid for the shifts that they hold, and gets no more" {
  with_server(() => {
    Office { ann, desk, rota, .. } = january_night()
    expect admin().delete("/rotas/{rota}/chaplains/{ann.id}").status() == 204
    _ = desk.ring(ann, "01-05 23:00")
    expect usual_claim(ann).status() == 201 and ann.total("2027-01") == "107.40"
    reply = post_shift(rota, ann, "01-10 17:00", "01-11 09:00")
    expect reply.status() == 409 and reply.text_at("code") == "not_on_rota"
  })
}

// ## The end of the year 9999

test "a shift can't end after the year 9999 in UTC" {
  with_server(() => {
    Office { ann, rota, .. } = Office()
    for ends in ["9999-12-31T23:59:00-23:00", "9999-12-31T23:59:00-00:01"] {
      expect post_last_shift(rota, ann, ends).status() == 400
    }

    expect post_last_shift(rota, ann, "9999-12-31T23:59:00Z").status() == 201
  })
}

test "no route takes a time that's after the year 9999 in UTC, whatever its offset" {
  with_server(() => {
    Office { ann, rota, .. } = Office()
    shift = store_overlong_shift(rota, ann)
    (time, is_in_9999) = each(
      ("9999-12-31T23:59:00Z", true),
      ("9999-12-31T23:59:00+23:00", true),
      ("9999-12-31T00:59:00-23:00", true),
      ("9999-12-31T01:00:00-23:00", false),
      ("9999-12-31T23:59:00-00:01", false),
      ("9999-12-31T23:59:00-23:00", false),
    )

    // These are the only two that take a time which is still to come.
    expect admin().post("/shifts/{shift}/split", json.object().put("at", time).finish()).status()
      == if is_in_9999 { 200 } else { 400 }
    expect post_last_shift(add_rota("Sikh", [ann.id]), ann, time).status()
      == if is_in_9999 { 201 } else { 400 }

    slip = json.object().put("chaplain_id", ann.id).put("called_at", time)
    expect admin().post("/slips", slip.finish()).status() == 400
    times = json.object().put("called_at", "9999-12-31T00:00:00Z").put("left_at", time)
    entry = times.put("arrived_at", "9999-12-31T00:00:00Z").put("miles", 0)
    expect ann.client.post("/claims", entry.finish()).status() == 400
  })
}

test "a stored shift that ends after the year 9999 can still be listed and cancelled" {
  with_server(() => {
    Office { ann, rota, .. } = Office()
    shift = store_overlong_shift(rota, ann)
    expect holders() == [ann.id]
    expect admin().delete("/shifts/{shift}").status() == 204 and holders().is_empty()
  })
}
