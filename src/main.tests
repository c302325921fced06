import server/db { Schema }
import server/scenarios { anonymous }
import server/test_db
import ./office { add_person, admin }

with scenarios
with Keys, KeyChecks = office.test_keys()

fn with_server(scene: fn()) { test_db.run(main, database.Migrations.steps, scene) }

test "only a coordinator hands out tokens, and a new token ends the last one" {
  with_server(() => {
    (ann, desk) = (add_person("ann"), add_person("desk", "switchboard"))
    expect ann.client.get("/accounts").text_at("items.1.name") == "ann"
    expect anonymous().get("/accounts").status() == 401
    expect ann.client.post("/accounts/{desk.id}/token", "").status() == 403
    expect desk.client.post("/accounts/{ann.id}/token", "").status() == 403
    expect admin().post("/accounts/{ann.id}/token", "").status() == 201
    expect ann.client.get("/accounts").status() == 401
  })
}

test "a revoked token stops working" {
  with_server(() => {
    ann = add_person("ann")
    expect admin().delete("/accounts/{ann.id}/token").status() == 204
    expect ann.client.get("/accounts").status() == 401
  })
}
