// A coordinator adds accounts, and hands out their tokens.
import error
import json { Json }
import sql { Row }
import server/auth
import server/db { Page, Tx }
import server/http { Created, SignedIn }
import server/owned
import server/row
import server/row_ids { Id }
import server/verbs { Verbs }
import ./access { Accounts, Coordinator, Role }

pub fn add_routes(edit router: http.Router<Text>) {
  router.read("GET /accounts", list_accounts)
  router.change("POST /accounts", add_account)

  // A token is never stored, so a retry can't be sent the same one. It gets a new one.
  router.change("POST /accounts/:id/token", replace_token, key: :ignored)
  router.change("DELETE /accounts/:id/token", revoke_token)
}

pub type Name = Text where 1 <= it.char_count() <= 100

data NewAccount is Json { name: Name, role: Role }
data Account is Json, Row { id: Id<Accounts>, name: Text, role: Role }

fn list_accounts(_: SignedIn<Text>, paging: owned.Wanted<200>) -> Page<Account> {
  db.page<Account>(access.accounts(), "id", paging.page())
}

fn add_account(coordinator: Coordinator, edit tx: Tx, new: NewAccount) -> Created<Account> {
  Created(row.required(tx.execute_one<Account>("""
    insert into {access.accounts_to_edit(coordinator)} (name, role) values ({new.name}, {new.role})
    returning id, name, role
    """)))
}

// The account's last token stops working.
fn replace_token(coordinator: Coordinator, edit tx: Tx, id: Int) -> http.Response {
  check_token_is_stored(id)
  token = auth.new_token()
  accounts = access.accounts_to_edit(coordinator)
  tx.must_change("update {accounts} set token_hash = {token.hash} where id = {id}")
  http.json_with_token(201, "token", token)
}

fn revoke_token(coordinator: Coordinator, edit tx: Tx, id: Int) {
  check_token_is_stored(id)
  accounts = access.accounts_to_edit(coordinator)
  tx.must_change("update {accounts} set token_hash = null where id = {id}")
}

fn check_token_is_stored(id: Int) {
  if id == access.admin_id {
    fail error.conflict(
      "To end the admin's token, change ADMIN_TOKEN and restart the server.",
      code: "token_is_a_setting",
    )
  }
}

pub fn check_is_chaplain(edit tx: Tx, id: Int) {
  if tx.find<Account>(access.accounts(), id)?.role != some(Role.chaplain) {
    fail error.bad_request("Account {id} isn't a chaplain's.", code: "not_a_chaplain")
  }
}
