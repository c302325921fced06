// Who is calling, and which rows they may reach. A statement takes each table from one of these
// functions, so a handler can't reach rows that its caller may not.

import error
import json { Json }
import keys
import sql { Row }
import server/auth
import server/http { SignedIn, Staff }
import server/row_ids
import server/tables
import server/verbs

// ## Callers

// In order of rank, since the library knows a role by its number.
pub type Role = chaplain | switchboard | coordinator
pub Role is Json
pub Role is Row

pub type Coordinator = Staff<Text>

// The switchboard, or a coordinator who stands in for it.
pub type Switchboard = verbs.HasRole<Text, 1>

// The first migration adds this account, which is a coordinator's.
pub const admin_id = 1

data TokenOwner is Row { id: Int, role: Role }

// The admin's token is a setting. Every other is stored, as its hash.
pub fn sign_in(request: http.SignInRequest, admin_token: keys.Key) -> auth.SignIn<Text> {
  proof = auth.verify_key("ADMIN_TOKEN", request.bearer(), admin_token) catch e {
    return auth.key_unavailable(e)
  }

  if proof is not none {
    return auth.by_proof_lookup(proof, _ => :found("{admin_id}", Int(Role.coordinator)))
  }

  auth.by_hash(request.bearer(), hash => {
    owner = Accounts.whole().find_by_token<TokenOwner>("token_hash", hash) else return :unknown
    :found("{owner.id}", Int(owner.role))
  })
}

pub check Chaplain { pub user: SignedIn<Text> }

pub Chaplain is verbs.Caller<Text> {
  checks = ["chaplain"]

  fn admit(take by: SignedIn<Text>, _given: (), edit _tx: verbs.NoDatabase) -> Chaplain {
    if by.role != Int(Role.chaplain) { fail error.forbidden("Only a chaplain can do that.") }
    Chaplain { user: by }
  }
}

fn is_coordinator(user: SignedIn<Text>) -> Bool { user.role == Int(Role.coordinator) }

pub fn id_of(user: SignedIn<Text>) -> Int {
  user.id.to_int() else panic("sign_in gives an account's id")
}

// ## Tables
// Anyone who is signed in may read the rows of a function that takes no caller, unless package.stet
// keeps that function for one module.

pub type Editable<T> = sql.Writable<T, sql.Everyone>

pub type Accounts {}

Accounts is tables.Shared {
  name = "account"
  fixed = ["role"]
}

pub Accounts is row_ids.Table {
  Key = Int
  fn column() -> row_ids.Column { Accounts.whole().ids_in("id") }
}

pub fn accounts() -> sql.Rows<Accounts> { Accounts.rows().read_only() }
pub fn accounts_to_edit(_: Coordinator) -> Editable<Accounts> { Accounts.rows() }

// The chaplains whose pay a user may see.
pub fn payees_of(user: SignedIn<Text>) -> sql.Rows<Accounts> {
  chaplains = accounts().where("role = 'chaplain'")
  if is_coordinator(user) { chaplains } else { chaplains.where("id = {id_of(user)}") }
}

pub type Rotas {}
Rotas is tables.Shared { name = "rota" }

pub Rotas is row_ids.Table {
  Key = Int
  fn column() -> row_ids.Column { Rotas.whole().ids_in("id") }
}

pub fn rotas() -> sql.Rows<Rotas> { Rotas.rows().read_only() }
pub fn rotas_to_edit(_: Coordinator) -> Editable<Rotas> { Rotas.rows() }

pub type RotaMembers {}
RotaMembers is tables.Shared { name = "rota_member" }

pub fn rota_members() -> sql.Rows<RotaMembers> { RotaMembers.rows().read_only() }
pub fn rota_members_to_edit(_: Coordinator) -> Editable<RotaMembers> { RotaMembers.rows() }

pub type Shifts {}

Shifts is tables.Shared {
  name = "shift"
  fixed = ["rota_id", "starts_at"]
}

// A cancelled shift is kept for the record, and counts for nothing.
fn live_shifts() -> Editable<Shifts> { Shifts.rows().where("not is_cancelled") }

pub fn shifts() -> sql.Rows<Shifts> { live_shifts().read_only() }
pub fn shifts_to_edit(_: Coordinator) -> Editable<Shifts> { live_shifts() }

pub fn shifts_to_split(user: SignedIn<Text>) -> Editable<Shifts> {
  if is_coordinator(user) { return live_shifts() }
  live_shifts().restrict_to("chaplain_id = {id_of(user)}")
}

// The database refuses to change a shift's chaplain without a swap that both have accepted.
pub fn shifts_to_hand_over() -> Editable<Shifts> { live_shifts() }

pub type Swaps {}

Swaps is tables.Shared {
  name = "swap"
  fixed = ["shift_id", "return_shift_id", "from_chaplain_id", "to_chaplain_id", "proposed_at"]
}

pub fn swaps_of(user: SignedIn<Text>) -> Editable<Swaps> {
  if is_coordinator(user) { return Swaps.rows() }
  Swaps.rows().restrict_to("{id_of(user)} in (from_chaplain_id, to_chaplain_id)")
}

pub fn swaps_to_lapse() -> Editable<Swaps> { Swaps.rows().where("status = 'pending'") }

pub type Slips {}

Slips is tables.Shared {
  name = "slip"
  fixed = ["chaplain_id", "called_at", "came_after"]
}

// A chaplain sees the calls that were made to them, and the other roles see every call.
pub fn slips_of(user: SignedIn<Text>) -> sql.Rows<Slips> {
  if user.role != Int(Role.chaplain) { return Slips.rows().read_only() }
  Slips.rows().where("chaplain_id = {id_of(user)}").read_only()
}

pub fn slips_to_edit(_: Switchboard) -> Editable<Slips> { Slips.rows() }

pub type Claims {}

Claims is tables.Shared {
  name = "claim"
  fixed = ["chaplain_id", "called_at", "arrived_at", "left_at", "miles", "by_phone", "came_after"]
}

pub fn claims_of(user: SignedIn<Text>) -> Editable<Claims> {
  if is_coordinator(user) { return Claims.rows() }
  Claims.rows().restrict_to("chaplain_id = {id_of(user)}")
}

pub type TermsByMonth {}
TermsByMonth is tables.Shared { name = "terms" }

pub fn terms() -> sql.Rows<TermsByMonth> { TermsByMonth.rows().read_only() }
pub fn terms_to_edit(_: Coordinator) -> Editable<TermsByMonth> { TermsByMonth.rows() }

pub type ClosedMonths {}
ClosedMonths is tables.Shared { name = "closed_month" }

// This leaves out a month's pending swaps, which only a coordinator may read.
pub data PublicMonth is Row { month: Text, ends_at: Moment, overview: json.AsText<json.RawJson> }

pub fn closed_months() -> sql.Rows<PublicMonth> {
  "select month, ends_at, overview from {ClosedMonths.rows()}"
}

pub fn closed_months_in_full(_: Coordinator) -> sql.Rows<ClosedMonths> {
  ClosedMonths.rows().read_only()
}

pub fn closed_months_to_edit(_: Coordinator) -> Editable<ClosedMonths> { ClosedMonths.rows() }

pub type ClosedStatements {}
ClosedStatements is tables.Shared { name = "closed_statement" }

pub fn closed_statements_of(user: SignedIn<Text>) -> sql.Rows<ClosedStatements> {
  rows = ClosedStatements.rows().read_only()
  if is_coordinator(user) { rows } else { rows.where("chaplain_id = {id_of(user)}") }
}

pub fn closed_statements_to_edit(_: Coordinator) -> Editable<ClosedStatements> {
  ClosedStatements.rows()
}
