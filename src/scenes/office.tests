// What the scenes share. They run the real server beside an empty database, on a simulated network,
// with a clock that starts on Monday 2027-03-01 just after 09:00 UTC.
import json
import keys { FakeKeys }
import sql
import tasks
import time
import server/db
import server/scenarios { Reply, TestClient, as_user, move_clock, wait }
import server/test_db
import ../matching { Miles }

// ## People

const admin_token: Str = "the admin's token for tests"

// The test database accepts any client, so its password is empty.
pub fn test_keys() -> FakeKeys {
  FakeKeys.with_keys([("DATABASE_URL", "".bytes), ("ADMIN_TOKEN", admin_token.bytes)])
}

fn with_token(name: Str, token: Str) -> TestClient {
  as_user(name).with_header("authorization", "Bearer {token}")
}

pub fn admin() -> TestClient { with_token("admin", admin_token) }

pub data Person { id: Int, client: TestClient }

pub fn add_person(name: Str, role: Str = "chaplain") -> Person {
  body = json.object().put("name", name).put("role", role).finish()
  sign_in(name, admin().post("/accounts", body).int_at("id"))
}

pub fn sign_in(name: Str, id: Int) -> Person {
  Person { id, client: with_token(name, admin().post("/accounts/{id}/token", "").text_at("token")) }
}

// ## Times

// Scenes write a time in 2027 as "02-01 09:00", in UTC.
pub fn at(time: Str) -> Text { "2027-{time.replace(" ", "T")}:00.000Z" }

pub fn moment(when: Str) -> Moment {
  time.parse(at(when)) else panic("a time is written as 02-01 09:00")
}

pub fn midnight(day: Str) -> Moment { moment("{day} 00:00") }

pub fn set_clock(when: Str) { move_clock(moment(when) - Clock.now()) }

// ## The office

// Standby earns 0.05 a minute, and a callout 0.50.
pub const usual_terms: Str =
  `{"standby_per_hour":3.00,"callout_per_hour":30.00,"per_mile":0.450,"minimum_minutes":120}`

// Ann and Bo are chaplains on one rota, and the desk is the switchboard.
pub data Office { ann: Person, bo: Person, desk: Person, rota: Int }

pub fn Office.new() -> Office {
  (ann, bo, desk) = (add_person("ann"), add_person("bo"), add_person("desk", "switchboard"))
  rota = add_rota("Any faith", [ann.id, bo.id])
  expect admin().put("/terms/2027-01", usual_terms).status() == 204
  Office { ann, bo, desk, rota }
}

// Ann holds one night, which alone earns 48.00. Callout rises to 40 an hour in February, and the
// clock is late enough for any month up to May to close.
pub fn january_night(starts: Str = "01-05 17:00", ends: Str = "01-06 09:00") -> Office {
  set_clock("06-03 00:00")
  team = Office()
  expect admin().put("/terms/2027-02", usual_terms.replace("30.00", "40.00")).status() == 204
  _ = team.add_shift(team.ann, starts, ends)
  team
}

// ## The roster and swaps

pub fn add_rota(name: Str, members: [Int]) -> Int {
  id = admin().post("/rotas", json.object().put("name", name).finish()).int_at("id")
  for member in members {
    expect admin().put("/rotas/{id}/chaplains/{member}", "").status() == 204
  }

  id
}

pub fn post_shift(rota: Int, chaplain: Person, starts: Str, ends: Str) -> Reply {
  body = json.object().put("rota_id", rota).put("chaplain_id", chaplain.id)
  admin().post("/shifts", body.put("starts_at", at(starts)).put("ends_at", at(ends)).finish())
}

pub fn Office.add_shift(self, chaplain: Person, starts: Str, ends: Str) -> Int {
  post_shift(@rota, chaplain, starts, ends).int_at("id")
}

pub fn split(client: TestClient, shift: Int, time: Str) -> Reply {
  client.post("/shifts/{shift}/split", json.object().put("at", at(time)).finish())
}

pub fn propose(client: TestClient, shift: Int, taker: Person, in_return: Int? = none) -> Reply {
  var body = json.object().put("shift_id", shift).put("to_chaplain_id", taker.id)
  if in_return is some(id) { body = body.put("return_shift_id", id) }
  client.post("/swaps", body.finish())
}

pub fn Person.accept(self, swap: Int) -> Reply { @client.post("/swaps/{swap}/accept", "") }

// The status of each swap that a query lists, oldest first.
pub fn swap_statuses(query: Str = "") -> List<Text> {
  swaps = admin().get("/swaps{query}")
  List.filled_by(swaps.int_at("items.size"), i => swaps.text_at("items.{i}.status"))
}

// Who holds each shift, earliest first.
pub fn holders() -> List<Int> {
  shifts = admin().get("/shifts")
  List.filled_by(shifts.int_at("items.size"), i => shifts.int_at("items.{i}.chaplain_id"))
}

// ## Slips and claims

pub fn Person.ring(self, chaplain: Person, time: Str) -> Reply {
  body = json.object().put("chaplain_id", chaplain.id).put("called_at", at(time))
  @client.post("/slips", body.finish())
}

pub fn Person.submit(self, called: Str, arrived: Str, left: Str, miles: Miles = 10) -> Reply {
  times = json.object().put("called_at", at(called)).put("arrived_at", at(arrived))
  @client.post("/claims", times.put("left_at", at(left)).put("miles", miles).finish())
}

// `by_phone` is JSON, so that a test can send any value.
pub fn Person.submit_by_phone(
  self,
  called: Str,
  began: Str,
  ended: Str,
  miles: Miles = 0,
  by_phone: Str = "true",
) -> Reply {
  times = json.object().put("called_at", at(called)).put("arrived_at", at(began))
  body = times.put("left_at", at(ended)).put("miles", miles)
  value = json.try_decode<json.RawJson>(by_phone) else panic("by_phone is JSON")
  @client.post("/claims", body.put("by_phone", value).finish())
}

// The switchboard logs a call, and the chaplain claims for it. Returns the claim's id.
pub fn Office.call_out(
  self,
  chaplain: Person,
  called: Str,
  arrived: Str,
  left: Str,
  miles: Miles = 10,
) -> Int {
  expect @desk.ring(chaplain, called).status() == 201
  chaplain.submit(called, arrived, left, miles).int_at("id")
}

// With a slip at 23:00, it adds 59.40 to the pay for `january_night`.
pub fn usual_claim(ann: Person, miles: Miles = 12) -> Reply {
  ann.submit("01-05 23:00", "01-05 23:30", "01-06 00:10", miles)
}

// ## Statements

pub fn Person.statement(self, month: Str) -> Reply {
  @client.get("/months/{month}/statements/{@id}")
}

// The minutes that earn standby pay, and those that earn callout pay.
pub fn Person.paid_minutes(self, month: Str) -> (Int, Int) {
  statement = @statement(month)
  (statement.int_at("pay.standby_minutes"), statement.int_at("pay.callout_minutes"))
}

pub fn Person.paid_miles(self, month: Str) -> List<Text> {
  statement = @statement(month)
  List.filled_by(
    statement.int_at("paid_calls.size"),
    i => statement.json_at("paid_calls.{i}.paid_miles"),
  )
}

pub fn Person.total(self, month: Str) -> Text { @statement(month).json_at("pay.total") }

pub fn Person.due(self, month: Str) -> Text { @statement(month).json_at("due") }

fn seven_figures(statement: Reply, path: Str) -> Text {
  ["standby_minutes", "callout_minutes", "miles", "standby", "callout", "mileage", "total"]
    .map(name => statement.json_at("{path}.{name}"))
    .join(" ")
}

pub fn Person.figures(self, month: Str) -> Text { seven_figures(@statement(month), "pay") }

// Each entry's month, and its seven figures.
pub fn Person.arrears(self, month: Str) -> List<Text> {
  statement = @statement(month)
  List.filled_by(statement.int_at("arrears.size"), i => {
    "{statement.text_at("arrears.{i}.month")}: {seven_figures(statement, "arrears.{i}.pay")}"
  })
}

// A list that a statement has, which is the same in the report if nobody else has anything in it.
pub fn to_chase(chaplain: Person, month: Str, list: Str) -> Text {
  listed = chaplain.statement(month).json_at(list)
  expect admin().get("/months/{month}").json_at(list) == listed
  listed
}

// ## Closing

// The clock starts too soon after February's end for that month to close.
pub const february_can_close: Str = "03-03 00:00"

pub fn close(month: Str) -> Reply { admin().post("/months/{month}/close", "") }

pub fn close_all(months: [Str]) {
  for month in months { expect close(month).status() == 200 }
}

// Sends a month's close, and two other requests while it's under way. The test is run for each of
// several head starts that the close has. Returns the three replies.
pub fn race_close(
  month: Str,
  first: concurrent fn() -> Reply,
  second: concurrent fn() -> Reply,
) -> (Reply, Reply, Reply) {
  head_start = each(0ms, 50ms, 100ms, 150ms, 200ms, 400ms)
  replies = tasks.map_index(3, i => {
    if i == 0 { return close(month) }
    wait(head_start)
    if i == 1 { first() } else { second() }
  })

  (replies[0], replies[1], replies[2])
}

// ## The database

// Sends a statement past the routes, as a faulty new route might, and says whether it was refused.
pub fn is_refused(statement: Sql) -> Bool {
  with db.Pool = db.new_pool(), db.Db = test_db.of_scene() {
    db.transaction(tx => tx.execute(db.unchecked(statement))) catch e {
      // These codes are for a broken rule or constraint, so a mistyped statement doesn't count.
      expect e.code.starts_with("23")
      return true
    }
  }

  false
}
