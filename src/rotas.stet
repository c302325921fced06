// A rota is one on-call list, such as a faith's. Only its members can hold its shifts.
import error
import json { Json }
import sql { Row }
import server/db { Page, Tx }
import server/http { Created, SignedIn }
import server/owned
import server/row_ids { Id }
import server/verbs { Verbs }
import ./access { Coordinator, Rotas }
import ./accounts { Name }

pub fn add_routes(edit router: http.Router<Text>) {
  router.read("GET /rotas", list_rotas)
  router.change("POST /rotas", add_rota)
  router.change("PUT /rotas/:id/chaplains/:chaplain_id", add_member)
  router.change("DELETE /rotas/:id/chaplains/:chaplain_id", remove_member)
}

data NewRota is Json { name: Name }
data Rota is Json, Row { id: Id<Rotas>, name: Text }
data RotaWithMembers is Json, Row { id: Int, name: Text, chaplain_ids: List<Int> }

fn list_rotas(_: SignedIn<Text>, paging: owned.Wanted<200>) -> Page<RotaWithMembers> {
  rows: sql.Rows<RotaWithMembers> = """
    select id, name, array(
      select chaplain_id from {access.rota_members()} where rota_id = rota.id order by 1
    ) as chaplain_ids
    from {access.rotas()}
    """
  db.page<RotaWithMembers>(rows, "id", paging.page())
}

fn add_rota(coordinator: Coordinator, edit tx: Tx, new: NewRota) -> Created<Rota> {
  added = tx.execute_one<Rota>("""
    insert into {access.rotas_to_edit(coordinator)} (name) values ({new.name})
    on conflict (name) do nothing returning id, name
    """)
  Created(added else fail error.conflict("A rota has that name already.", code: "name_taken"))
}

fn add_member(coordinator: Coordinator, edit tx: Tx, id: Int, chaplain_id: Int) {
  _ = error.found(tx.find<Rota>(access.rotas_to_edit(coordinator), id))
  accounts.check_is_chaplain(edit tx, chaplain_id)
  tx.execute("""
    insert into {access.rota_members_to_edit(coordinator)} (rota_id, chaplain_id)
    values ({id}, {chaplain_id}) on conflict do nothing
    """)
}

// The chaplain keeps the shifts that they hold, and can be given no more.
fn remove_member(coordinator: Coordinator, edit tx: Tx, id: Int, chaplain_id: Int) {
  members = access.rota_members_to_edit(coordinator)
  tx.must_change("delete from {members} where rota_id = {id} and chaplain_id = {chaplain_id}")
}

pub fn check_is_member(edit tx: Tx, rota_id: Int, chaplain_id: Int) {
  _ = tx.one<Int>(
    "select 1 from {access.rota_members()} where rota_id = {rota_id} and chaplain_id = {chaplain_id}"
  ) else fail error.conflict("Chaplain {chaplain_id} isn't on rota {rota_id}.", code: "not_on_rota")
}
