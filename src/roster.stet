// The duty roster: which chaplain is on call for each rota, and when.
import error
import json { Json }
import sql { Row }
import server/db { Page, Tx }
import server/http { Created, SignedIn }
import server/owned
import server/row
import server/verbs { Verbs }
import ./access { Coordinator }
import ./minutes { Minute, SentMinute, Span }
import ./rotas
import ./swaps

pub fn add_routes(edit router: http.Router<Text>) {
  router.read("GET /shifts", list_shifts)
  router.change("POST /shifts", add_shift)
  router.change("DELETE /shifts/:id", cancel_shift)
  router.change("POST /shifts/:id/split", split_shift)
}

pub data Shift is Json, Row {
  id: Int,
  rota_id: Int,
  chaplain_id: Int,
  starts_at: Minute,
  ends_at: Minute,
}

pub fn Shift.span(self) -> Span { Span { starts_at: @starts_at, ends_at: @ends_at } }

data NewShift is Json { rota_id: Int, chaplain_id: Int, starts_at: SentMinute, ends_at: SentMinute }

data Filter is http.Query { rota_id: Int?, chaplain_id: Int?, from: Moment?, to: Moment? }

fn list_shifts(_: SignedIn<Text>, filter: Filter, paging: owned.Wanted<200>) -> Page<Shift> {
  var rows = access.shifts()
  if filter.rota_id is some(id) { rows = rows.where("rota_id = {id}") }
  if filter.chaplain_id is some(id) { rows = rows.where("chaplain_id = {id}") }
  if filter.from is some(from) { rows = rows.where("ends_at > {from}") }
  if filter.to is some(to) { rows = rows.where("starts_at < {to}") }
  db.page<Shift>(rows, "starts_at, id", paging.page())
}

fn add_shift(coordinator: Coordinator, edit tx: Tx, new: NewShift) -> Created<Shift> {
  error.check(new.starts_at < new.ends_at, "A shift has to end after it starts.")
  rotas.check_is_member(edit tx, new.rota_id, new.chaplain_id)
  added = tx.execute_one<Shift>("""
    insert into {access.shifts_to_edit(coordinator)} (rota_id, chaplain_id, starts_at, ends_at)
    values ({new.rota_id}, {new.chaplain_id}, {new.starts_at}, {new.ends_at})
    on conflict do nothing returning *
    """)
  Created(
    added else fail error.conflict("The rota has a shift at that time.", code: "shifts_overlap")
  )
}

fn cancel_shift(coordinator: Coordinator, edit tx: Tx, id: Int) {
  shifts = access.shifts_to_edit(coordinator)
  tx.must_change("update {shifts} set is_cancelled = true where id = {id}")
  swaps.lapse_for_shift(edit tx, id)
}

data Split is Json { at: SentMinute }
data Halves is Json { first: Shift, second: Shift }

// Splitting changes nobody's hours. It lets one part of a shift be swapped or cancelled.
fn split_shift(user: SignedIn<Text>, edit tx: Tx, id: Int, split: Split) -> Halves {
  shifts = access.shifts_to_split(user)
  whole = error.found(tx.find<Shift>(shifts, id))
  error.check(whole.starts_at < split.at < whole.ends_at, "That time isn't inside the shift.")

  first = Shift { ..whole, ends_at: split.at }
  tx.save(shifts, whole, first)
  swaps.lapse_for_shift(edit tx, id)
  second = row.required(tx.execute_one<Shift>("""
    insert into {shifts} (rota_id, chaplain_id, starts_at, ends_at)
    values ({whole.rota_id}, {whole.chaplain_id}, {split.at}, {whole.ends_at}) returning *
    """))
  Halves { first, second }
}

pub data Uncovered is Json { rota_id: Int, minutes: Int, gaps: List<Span> }

// Lists the rotas that had nobody on call at some time in the month.
pub fn find_uncovered(edit tx: Tx, month: Span) -> List<Uncovered> {
  shifts = tx.all<Shift>("""
    select * from {access.shifts()} where ends_at > {month.starts_at} and starts_at < {month.ends_at}
    """)
  tx.all<Int>("select id from {access.rotas()} order by id").filter_map(rota_id => {
    gaps = minutes.gaps(
      shifts.filter(shift => shift.rota_id == rota_id).map(shift => shift.span()),
      month,
    )
    if gaps.is_empty() { return none }
    Uncovered { rota_id, minutes: gaps.sum(gap => gap.minutes()), gaps }
  })
}
