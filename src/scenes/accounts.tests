// Accounts and their tokens.
import keys { KeyChecks }
import server/scenarios { anonymous }
import ../access { Role }
import ../main { with_server }
import ./office { Person, add_person, admin }

with scenarios
with Keys, KeyChecks = office.test_keys()

test "only a coordinator hands out tokens, and a new token ends the last one" {
  with_server(() => {
    (ann, desk) = (add_person("ann"), add_person("desk", "switchboard"))
    expect ann.client.get("/accounts").text_at("items.1.name") == "ann"
    expect anonymous().get("/accounts").status() == 401
    expect ann.client.post("/accounts/{desk.id}/token", "").status() == 403
    expect desk.client.post("/accounts/{ann.id}/token", "").status() == 403
    expect admin().post("/accounts/{ann.id}/token", "").status() == 201
    expect ann.client.get("/accounts").status() == 401
  })
}

test "a revoked token stops working" {
  with_server(() => {
    ann = add_person("ann")
    expect admin().delete("/accounts/{ann.id}/token").status() == 204
    expect ann.client.get("/accounts").status() == 401
  })
}

test "whoever's token it is, it stops working just when a coordinator is told that it has" {
  with_server(() => {
    coordinator = add_person("cy", "coordinator").client
    people = Role.all.map(role => add_person(role.name, role.name))
    holder = each(people + [Person { id: 1, client: admin() }])
    reply = coordinator.call(each("POST", "DELETE"), "/accounts/{holder.id}/token", "")
    expect holder.client.get("/accounts").status() == if reply.status() < 300 { 401 } else { 200 }
  })
}

test "the admin's token is a setting, so no route says that it has replaced or revoked it" {
  with_server(() => {
    coordinator = add_person("cy", "coordinator").client
    expect coordinator.delete("/accounts/1/token").status() == 409
    expect coordinator.post("/accounts/1/token", "").text_at("code") == "token_is_a_setting"
    expect admin().get("/accounts").status() == 200
  })
}
