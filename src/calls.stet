// The two records of a call: the switchboard's slip, and the chaplain's claim. Neither has a field
// for text, and a body with any other field is refused, so nobody who was visited can be named.
import error
import json { Json }
import sql
import server/db { Page, Tx }
import server/http { Created, SignedIn }
import server/owned
import server/row
import server/verbs { Verbs }
import ./access { Chaplain, Switchboard }
import ./accounts
import ./closed_months
import ./matching { Claim, Miles, Slip, longest_claim }
import ./minutes { Minute, SentMinute, Span }

pub fn add_routes(edit router: http.Router<Text>) {
  router.read("GET /slips", list_slips)
  router.change("POST /slips", add_slip)
  router.change("DELETE /slips/:id", delete_slip)
  router.read("GET /claims", list_claims)
  router.change("POST /claims", add_claim)
  router.change("DELETE /claims/:id", withdraw_claim)
}

// `from` and `to` go by the time of the call.
data Filter is http.Query { chaplain_id: Int?, from: Moment?, to: Moment? }

fn Filter.narrow<T: sql.Named>(self, take all: sql.Rows<T>) -> sql.Rows<T> {
  var rows = all
  if @chaplain_id is some(id) { rows = rows.where("chaplain_id = {id}") }
  if @from is some(from) { rows = rows.where("called_at >= {from}") }
  if @to is some(to) { rows = rows.where("called_at < {to}") }
  rows
}

fn check_is_past(minute: Minute) {
  error.check(minute.moment() <= Clock.now(), "That time is still to come.", code: "in_the_future")
}

// Refuses a record from before the correctable months, and otherwise returns the time that they
// cover. That's none until a month has closed.
fn check_in_time(edit tx: Tx, minute: Minute) -> Span? {
  months = closed_months.correctable(edit tx)
  starts_at = (try months.first()).period.starts_at
  if minute < starts_at {
    fail error.conflict("That's from before the months that can be corrected.", code: "too_late")
  }

  Span { starts_at, ends_at: months[months.size - 1].period.ends_at }
}

// ## Slips

data NewSlip is Json { chaplain_id: Int, called_at: SentMinute }

fn list_slips(user: SignedIn<Text>, filter: Filter, paging: owned.Wanted<200>) -> Page<Slip> {
  db.page<Slip>(filter.narrow(access.slips_of(user)), "called_at, id", paging.page())
}

fn add_slip(desk: Switchboard, edit tx: Tx, new: NewSlip) -> Created<Slip> {
  check_is_past(new.called_at)
  accounts.check_is_chaplain(edit tx, new.chaplain_id)
  correctable = check_in_time(edit tx, new.called_at)
  added = tx.execute_one<Slip>("""
    insert into {access.slips_to_edit(desk)} (chaplain_id, called_at, came_after)
    values ({new.chaplain_id}, {new.called_at}, {correctable?.ends_at})
    on conflict do nothing returning *
    """)
  Created(added else fail error.conflict("That call is logged already.", code: "already_logged"))
}

fn delete_slip(desk: Switchboard, edit tx: Tx, id: Int) {
  tx.must_change("delete from {access.slips_to_edit(desk)} where id = {id}")
}

// ## Claims

// From a conversation's start to its end, which catches a mistyped day. A stored one may be longer.
const longest_conversation: Minute = 4 * 60

data NewClaim is Json {
  called_at: SentMinute,
  arrived_at: SentMinute,
  left_at: SentMinute,
  miles: Miles,
  by_phone: Bool = false,
}

fn list_claims(user: SignedIn<Text>, filter: Filter, paging: owned.Wanted<200>) -> Page<Claim> {
  db.page<Claim>(filter.narrow(access.claims_of(user).read_only()), "called_at, id", paging.page())
}

// A claim is kept even if nothing supports it yet, since its slip or its swap may come later.
fn add_claim(chaplain: Chaplain, edit tx: Tx, new: NewClaim) -> Created<Claim> {
  error.check(
    new.called_at <= new.arrived_at < new.left_at,
    "The times have to be in order: the call, the arrival and then the departure.",
  )
  error.check(
    not new.by_phone or new.left_at - new.arrived_at <= longest_conversation,
    "A phone claim can't last over four hours (240 minutes), from arrived_at to left_at.",
  )
  error.check(new.left_at - new.called_at <= longest_claim, "A claim can't span over 48 hours.")
  error.check(not new.by_phone or new.miles == 0, "A phone claim's miles have to be 0.")
  check_is_past(new.left_at)

  chaplain_id = access.id_of(chaplain.user)
  correctable = check_in_time(edit tx, new.arrived_at)
  check_quota(edit tx, chaplain, correctable)
  added = tx.execute_one<Claim>("""
    insert into {access.claims_of(chaplain.user)}
      (chaplain_id, called_at, arrived_at, left_at, miles, by_phone, came_after)
    values ({chaplain_id}, {new.called_at}, {new.arrived_at}, {new.left_at}, {new.miles},
      {new.by_phone}, {correctable?.ends_at})
    on conflict do nothing returning *
    """)
  Created(added else fail error.conflict("That call is claimed already.", code: "already_claimed"))
}

// Each report matches all of a chaplain's claims in open and correctable months, so this bounds
// what one chaplain can cost. A late claim counts as open until the next close.
const max_open_claims = 5_000

fn check_quota(edit tx: Tx, chaplain: Chaplain, correctable: Span?) {
  var open_claims = access.claims_of(chaplain.user).read_only()
  if correctable is some(Span { starts_at, ends_at }) {
    open_claims = open_claims.where(
      "arrived_at >= {starts_at} and greatest(arrived_at, came_after) >= {ends_at}"
    )
  }

  if row.required(tx.one<Int>("select count(*) from {open_claims}")) >= max_open_claims {
    fail error.conflict(
      "Too many claims are waiting for a month to close.",
      code: "too_many_claims",
    )
  }
}

fn withdraw_claim(user: SignedIn<Text>, edit tx: Tx, id: Int) {
  claims = access.claims_of(user)
  entry = error.found(tx.find<Claim>(claims, id))
  _ = check_in_time(edit tx, entry.arrived_at)
  tx.delete(claims, entry)
}
