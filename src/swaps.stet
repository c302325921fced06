// A swap hands a shift to another chaplain, perhaps in return for one of theirs. The roster, and so
// the standby pay, only changes when both have accepted.
import error
import json { Json }
import sql { Row }
import server/db { Page, Tx }
import server/http { Created, SignedIn }
import server/owned
import server/row
import server/verbs { Verbs }
import ./access { Chaplain }
import ./minutes { Minute }
import ./rotas

pub fn add_routes(edit router: http.Router<Text>) {
  router.read("GET /swaps", list_swaps)
  router.change("POST /swaps", propose)
  router.change("POST /swaps/:id/accept", accept)
  router.change("POST /swaps/:id/decline", decline)
}

pub type Status = pending | agreed | declined | lapsed
pub Status is Row

pub data Swap is Row {
  id: Int,
  shift_id: Int,
  return_shift_id: Int?,
  from_chaplain_id: Int,
  to_chaplain_id: Int,
  from_accepted_at: Moment?,
  to_accepted_at: Moment?,
  status: Status,
}

pub Swap is Json {
  is_saved = true
  writes_null = true
}

fn Swap.is_accepted_by_both(self) -> Bool {
  @from_accepted_at is not none and @to_accepted_at is not none
}

fn Swap.accepted_by(self, chaplain_id: Int, now: Moment) -> Swap {
  require @status is :pending

  // A chaplain accepts for themselves, and never for the other.
  claim (result.from_accepted_at is not none)
    == (@from_accepted_at is not none or chaplain_id == @from_chaplain_id)
  claim (result.to_accepted_at is not none)
    == (@to_accepted_at is not none or chaplain_id == @to_chaplain_id)
  claim (result.status is :agreed)
    == (result.from_accepted_at is not none and result.to_accepted_at is not none)

  var next = self
  if chaplain_id == @from_chaplain_id { next.from_accepted_at = @from_accepted_at else now }
  if chaplain_id == @to_chaplain_id { next.to_accepted_at = @to_accepted_at else now }
  if next.is_accepted_by_both() { next.status = :agreed }
  next
}

// A user's swaps as they stand. A pending one lapses the first time, after it was proposed, that
// either of its shifts begins or ends. Nothing is written then, so read a swap's status from here.
fn swaps_at(user: SignedIn<Text>, now: Moment) -> sql.Rows<Swap> {
  """
    select id, shift_id, return_shift_id, from_chaplain_id, to_chaplain_id,
      from_accepted_at, to_accepted_at,
      case when status = 'pending' and exists (
        select 1 from {access.shifts()} where shift.id in (swap.shift_id, swap.return_shift_id)
          and (swap.proposed_at < shift.starts_at and shift.starts_at <= {now}
            or swap.proposed_at < shift.ends_at and shift.ends_at <= {now})
      ) then 'lapsed' else status end as status
    from {access.swaps_of(user)}
    """
}

data Filter is http.Query { status: Status? }

fn list_swaps(user: SignedIn<Text>, filter: Filter, paging: owned.Wanted<200>) -> Page<Swap> {
  var rows = swaps_at(user, Clock.now())
  if filter.status is some(status) { rows = rows.where("status = {status}") }
  db.page<Swap>(rows, "id", paging.page())
}

data NewSwap is Json { shift_id: Int, to_chaplain_id: Int, return_shift_id: Int? = none }
data Holding is Row { id: Int, rota_id: Int, chaplain_id: Int }

// Returns who holds a shift, and fails unless `taker_id` is another chaplain on its rota.
fn holder_for(edit tx: Tx, shift_id: Int, taker_id: Int) -> Int {
  shift = error.found(tx.find<Holding>(access.shifts(), shift_id))
  error.check(shift.chaplain_id != taker_id, "Chaplain {taker_id} holds shift {shift_id} already.")
  rotas.check_is_member(edit tx, shift.rota_id, taker_id)
  shift.chaplain_id
}

// A chaplain who proposes a swap accepts it by doing so. A coordinator's proposal waits for both.
fn propose(user: SignedIn<Text>, edit tx: Tx, new: NewSwap) -> Created<Swap> {
  from_id = holder_for(edit tx, new.shift_id, new.to_chaplain_id)
  if new.return_shift_id is some(id) and holder_for(edit tx, id, from_id) != new.to_chaplain_id {
    fail error.bad_request("Chaplain {new.to_chaplain_id} doesn't hold shift {id}.")
  }

  now = Clock.now()
  proposed = row.required(tx.execute_one<Swap>("""
    insert into {access.swaps_of(user)}
      (shift_id, return_shift_id, from_chaplain_id, to_chaplain_id, proposed_at)
    values ({new.shift_id}, {new.return_shift_id}, {from_id}, {new.to_chaplain_id}, {now})
    returning *
    """))
  Created(record_acceptance(edit tx, user, proposed, now))
}

fn accept(chaplain: Chaplain, edit tx: Tx, id: Int) -> Swap {
  now = Clock.now()
  record_acceptance(edit tx, chaplain.user, pending_swap(edit tx, chaplain.user, id, now), now)
}

// Either chaplain can call a swap off until both have accepted, and so can a coordinator.
fn decline(user: SignedIn<Text>, edit tx: Tx, id: Int) -> Swap {
  swap = pending_swap(edit tx, user, id, Clock.now())
  declined = Swap { ..swap, status: :declined }
  tx.save(access.swaps_of(user), swap, declined)
  declined
}

fn pending_swap(edit tx: Tx, user: SignedIn<Text>, id: Int, now: Moment) -> Swap {
  swap = error.found(tx.find<Swap>(swaps_at(user, now), id))
  if swap.status is not :pending {
    fail error.conflict("That swap is no longer pending.", code: "not_pending")
  }

  swap
}

fn record_acceptance(edit tx: Tx, user: SignedIn<Text>, before: Swap, now: Moment) -> Swap {
  after = before.accepted_by(access.id_of(user), now)
  tx.save(access.swaps_of(user), before, after)
  if after.status is :agreed { exchange_shifts(edit tx, after) }
  after
}

fn exchange_shifts(edit tx: Tx, swap: Swap) {
  proved require swap.from_accepted_at is not none and swap.to_accepted_at is not none

  hand_over(edit tx, swap.shift_id, swap.to_chaplain_id)
  if swap.return_shift_id is some(id) { hand_over(edit tx, id, swap.from_chaplain_id) }
}

fn hand_over(edit tx: Tx, shift_id: Int, taker_id: Int) {
  _ = holder_for(edit tx, shift_id, taker_id)  // They may have left the rota since the proposal.
  tx.must_change(
    "update {access.shifts_to_hand_over()} set chaplain_id = {taker_id} where id = {shift_id}"
  )
  lapse_for_shift(edit tx, shift_id)
}

// Call this whenever a shift changes, since it's then no longer what a chaplain agreed to.
pub fn lapse_for_shift(edit tx: Tx, shift_id: Int) {
  tx.execute("""
    update {access.swaps_to_lapse()} set status = 'lapsed'
    where shift_id = {shift_id} or return_shift_id = {shift_id}
    """)
}

fn has_shift_before<T: sql.Named>(minute: Minute) -> sql.Where<T> {
  """
    exists (select 1 from {access.shifts()}
      where shift.id in (swap.shift_id, swap.return_shift_id) and shift.starts_at < {minute})
    """
}

// The swaps that `lapse_before` would end.
pub fn pending_before(edit tx: Tx, user: SignedIn<Text>, until: Minute, now: Moment) -> List<Swap> {
  rows = swaps_at(user, now).where("status = 'pending'").where(has_shift_before(until))
  tx.all<Swap>("select * from {rows} order by id")
}

// Call this when a month closes, since the shifts that began by then can't change hands any more.
pub fn lapse_before(edit tx: Tx, closed_until: Minute) {
  rows = access.swaps_to_lapse().where(has_shift_before(closed_until))
  tx.execute("update {rows} set status = 'lapsed'")
}
