import server/db { Schema }
import server/scenarios { anonymous }
import server/test_db
import ./office { add_person, add_rota, admin }

with scenarios
with Keys, KeyChecks = office.test_keys()

fn with_server(scene: fn()) { test_db.run(main, database.Migrations.steps, scene) }

test "only a coordinator hands out tokens, and a new token ends the last one" {
  with_server(() => {
    (ann, desk) = (add_person("ann"), add_person("desk", "switchboard"))
    expect ann.client.get("/accounts").text_at("items.1.name") == "ann"
    expect anonymous().get("/accounts").status() == 401
    expect ann.client.post("/accounts/{desk.id}/token", "").status() == 403
    expect desk.client.post("/accounts/{ann.id}/token", "").status() == 403
    expect admin().post("/accounts/{ann.id}/token", "").status() == 201
    expect ann.client.get("/accounts").status() == 401
  })
}

test "a revoked token stops working" {
  with_server(() => {
    ann = add_person("ann")
    expect admin().delete("/accounts/{ann.id}/token").status() == 204
    expect ann.client.get("/accounts").status() == 401
  })
}

test "a coordinator keeps each rota's list of chaplains" {
  with_server(() => {
    (ann, bo, desk) = (add_person("ann"), add_person("bo"), add_person("desk", "switchboard"))
    rota = add_rota("Muslim", [ann.id, bo.id])
    expect admin().post("/rotas", `{"name":"Muslim"}`).status() == 409
    expect admin().put("/rotas/{rota}/chaplains/{desk.id}", "").status() == 400
    expect admin().put("/rotas/99/chaplains/{ann.id}", "").status() == 404
    expect ann.client.delete("/rotas/{rota}/chaplains/{bo.id}").status() == 403
    expect admin().delete("/rotas/{rota}/chaplains/{ann.id}").status() == 204
    expect desk.client.get("/rotas").json_at("items.0.chaplain_ids") == "[{bo.id}]"
  })
}
