// Takes the server and the model through the same actions, around the end of January.
import json
import keys { KeyChecks }
import time
import server/scenarios
import ../main { with_server }
import ../minutes { Minute }
import ../model { Books, Event, Step }
import ../pay
import ../payslips { Arrears, Statement, UnsupportedClaim }
import ./office { Office, Person, add_rota, admin, close, midnight, propose }

with scenarios
with Keys, KeyChecks = office.test_keys()

type Who = ann | bo
type Few = Int where 0 <= it <= 7

type Change =
  | add_shift(Step, Step)
  | give_away_shift(Few, Bool)  // The Bool says whether the other chaplain accepts.
  | withdraw_claim(Few)
  | delete_slip(Few)

// Every action has a call, since few would meet another if they were drawn as rarely as changes.
data Action { who: Who, call: Event, change: Change? }
type Actions = List<Action> where 3 <= it.size <= 10

// Sends requests to the server, and keeps each chaplain's books in step with them. `late_slips` has
// the chaplain and the time of each that has come late since the last close.
type Replay {
  team: Office,
  people: List<Person>,
  books: List<Books>,
  late_slips: List<(Int, Int)> = [],
}

fn minute_at(day: Str) -> Int { Int(minutes.minute_of(midnight(day))) }
fn stamp(minute: Int) -> Text { time.format(Minute(minute).moment()) }

fn Replay.is_open(self, minute: Int) -> Bool { minute >= @books[0].bounds[@books[0].closed.size] }

fn Replay.is_in_time(self, minute: Int) -> Bool {
  minute >= @books[0].bounds[@books[0].first_correctable()]
}

fn Replay.ring(edit self, who: Int, minute: Int) {
  body = json.object().put("chaplain_id", @people[who].id).put("called_at", stamp(minute))
  is_valid = @is_in_time(minute) and not @books[who].slips.has(minute)
  expect @team.desk.client.post("/slips", body.finish()).status()
    == if is_valid { 201 } else { 409 }
  if is_valid { @books[who].slips.push(minute) }
  if is_valid and not @is_open(minute) { @late_slips.push((who, minute)) }
}

fn Replay.submit(edit self, who: Int, entry: model.Entry) {
  body = json.object()
    .put("called_at", stamp(entry.called))
    .put("arrived_at", stamp(entry.arrived))
    .put("left_at", stamp(entry.left))
    .put("miles", entry.miles)
    .put("by_phone", entry.by_phone)
  reply = @people[who].client.post("/claims", body.finish())
  is_valid =
    @is_in_time(entry.arrived) and @books[who].entries.all(other => other.called != entry.called)
  expect reply.status() == if is_valid { 201 } else { 409 }
  if is_valid {
    @books[who].entries.push(model.Entry { ..entry, id: reply.int_at("id") })
  }
}

// Each shift has a rota to itself, so that shifts may overlap.
fn Replay.add_shift(edit self, who: Int, from: Int, to: Int) {
  rota =
    add_rota("Rota {admin().get("/rotas").int_at("items.size")}", @people.map(person => person.id))
  body = json.object()
    .put("rota_id", rota)
    .put("chaplain_id", @people[who].id)
    .put("starts_at", stamp(from))
    .put("ends_at", stamp(to))
  expect admin().post("/shifts", body.finish()).status() == if @is_open(from) { 201 } else { 409 }
  if @is_open(from) { @books[who].shifts.push((from, to)) }
}

fn Replay.give_away_shift(edit self, who: Int, pick: Int, is_accepted: Bool) {
  (giver, taker) = (@people[who], @people[1 - who])
  if @books[who].shifts.is_empty() { return }
  shift = giver.client.get("/shifts?chaplain_id={giver.id}")
  item = "items.{pick % @books[who].shifts.size}"
  span = json.decode<minutes.Span>(shift.json_at(item))
  (from, to) = (Int(span.starts_at), Int(span.ends_at))

  swap = propose(giver.client, shift.int_at("{item}.id"), taker)
  expect swap.status() == if @is_open(from) { 201 } else { 409 }
  if not @is_open(from) or not is_accepted { return }
  expect taker.accept(swap.int_at("id")).status() == 200
  @books[who].shifts.remove(@books[who].shifts.find((from, to)) else panic("they held that shift"))
  @books[1 - who].shifts.push((from, to))
}

fn Replay.withdraw_claim(edit self, who: Int, pick: Int) {
  if @books[who].entries.is_empty() { return }
  entry = @books[who].entries[pick % @books[who].entries.size]
  status = @people[who].client.delete("/claims/{entry.id}").status()
  expect status == if @is_in_time(entry.arrived) { 204 } else { 409 }
  if status == 204 { @books[who].entries.retain(other => other != entry) }
}

fn Replay.delete_slip(edit self, who: Int, pick: Int) {
  if @books[who].slips.is_empty() { return }
  minute = @books[who].slips[pick % @books[who].slips.size]
  id = @people[who].client.get("/slips?from={stamp(minute)}").int_at("items.0.id")
  is_paid = @books[who].closed.any(month => month.own.paid.any(call => call.slip == minute))
  status = @team.desk.client.delete("/slips/{id}").status()
  can_delete = @late_slips.has((who, minute)) or (@is_open(minute) and not is_paid)
  expect status == if can_delete { 204 } else { 409 }
  if status == 204 { @books[who].slips.retain(other => other != minute) }
}

fn name_of(month: Int) -> Text { "2027-0{month + 1}" }

fn shown_to(person: Person, month: Int) -> model.Summary {
  reply = person.statement(name_of(month))
  owed = json.decode<List<Arrears>>(reply.json_at("arrears"))
  summary = model.summary_of(json.decode<Statement>(reply.body), owed)
  expect reply.json_at("due") == pay.Money.units(summary.due()).text()
  summary
}

fn Replay.expect_month(self, month: Int) {
  var pennies = 0
  for who, person in @people {
    expected = @books[who].statement(month)
    expect shown_to(person, month) == expected
    pennies += expected.due()
  }

  expect admin().get("/months/{name_of(month)}").json_at("total") == pay.Money.units(pennies).text()
}

// This doesn't ask the model where a call belongs, so it can't share the model's mistakes.
fn Replay.expect_every_call_shown(self) {
  for who, person in @people {
    var claimed = List<Int>(), unclaimed = List<Int>()
    for month in 0..@books[who].closed.size {
      summary = shown_to(person, month)
      claimed.append(summary.own.paid.map(call => call.slip))
      claimed.append(summary.arrears.flat_map(((_, owed)) => owed.paid.map(call => call.slip)))
      claimed.append(summary.unsupported.filter_map(((_, slip)) => slip))
      unclaimed.extend(summary.unclaimed)
    }

    // A claim that's listed as not on call isn't listed again if it takes another such slip.
    january = json.decode<Statement>(person.statement("2027-01").body)
    for slip in @books[who].slips {
      is_off_duty = @books[who].shifts.all(((from, to)) => not (from <= slip < to))
      is_near_listed_claim = january.unsupported_claims.any(
        refused => refused.reason is :not_on_call
          and (Int(refused.entry.called_at) - slip).abs() <= 15
      )
      expect claimed.has(slip) or unclaimed.has(slip) or (is_off_duty and is_near_listed_claim)
      expect unclaimed.count(other => other == slip) <= 1
    }
  }
}

fn listed_in(month: Str, list: Str) -> List<UnsupportedClaim> {
  json.decode<List<UnsupportedClaim>>(admin().get("/months/{month}").json_at(list))
}

// Closing January stops a shift from being added there, though a slip can still come late. Its
// report has to show each of February's unsupported claims that might need either.
fn expect_fair_warning(turn: Minute) {
  at_risk = listed_in("2027-02", "unsupported_claims").filter(
    refused => refused.entry.called_at < turn
      or (refused.slip is some(slip) and slip.called_at < turn)
  )
  expect listed_in("2027-01", "unsupported_next_month") == at_risk
}

fn Replay.act(edit self, action: Action) {
  (who, turn) = (Int(action.who), @books[0].turn())
  call = action.call.near_the_turn()
  if call.slip(turn) is some(minute) { @ring(who, minute) }
  if call.entry(turn) is some(entry) { @submit(who, entry) }
  change = action.change else return
  match change {
    :add_shift(a, b) => @add_shift(who, turn + 5 * min(a, b), turn + 5 * (max(a, b) + 1))
    :give_away_shift(pick, is_accepted) => @give_away_shift(who, pick, is_accepted)
    :withdraw_claim(pick) => @withdraw_claim(who, pick)
    :delete_slip(pick) => @delete_slip(who, pick)
  }
}

// Returns the month's report.
fn Replay.close_next(edit self) -> Text {
  month = @books[0].closed.size
  @expect_month(month)
  report = close(name_of(month))
  expect report.status() == 200
  for edit books in @books { books.close() }
  @late_slips.clear()
  @expect_month(month)
  report.body
}

// January is closed between the first two lists of actions, and then February. The later actions
// are spread over the next three closes, so January gets too old to correct before the last of
// them.
fn expect_agreement(before: [Action], after: [Action], later: [Action]) {
  office.set_clock("06-03 00:00")
  team = Office()
  expect admin().put("/terms/2027-01", model.first_terms).status() == 204
  expect admin().put("/terms/2027-02", model.second_terms).status() == 204
  books = Books { bounds: List.filled_by(8, month => minute_at("0{month + 1}-01")) }
  turn = books.turn()
  var replay = Replay { team, people: [team.ann, team.bo], books: [books, books] }
  replay.add_shift(0, turn - 20, turn + 120)
  replay.add_shift(1, turn - 120, turn)

  for action in before { replay.act(action) }
  replay.expect_month(1)
  expect_fair_warning(Minute(turn))
  var reports: List<Text> = [replay.close_next()]
  expect_fair_warning(Minute(turn))

  for action in after { replay.act(action) }
  reports.push(replay.close_next())
  replay.expect_every_call_shown()

  for round in 0..3 {
    for i in round..later.size by 3 { replay.act(later[i]) }
    reports.push(replay.close_next())
  }

  for month, report in reports {
    expect admin().get("/months/{name_of(month)}").body == report
  }
}

test "the server pays what the model does, from before a month closes until it's too old to correct" (
  before: Actions,
  after: Actions,
  later: Actions,
) {
  set_time_limit(5m)
  with_server(() => expect_agreement(before, after, later))
}
