// Starting on a database that an earlier release wrote.
import json
import keys { KeyChecks }
import sql
import server/scenarios
import server/test_db
import ../main { with_upgraded_server }
import ../matching { Miles }
import ./office {
  Person, add_person, admin, at, close, february_can_close, is_refused, set_clock, swap_statuses,
  usual_terms,
}

with scenarios
with Keys, KeyChecks = office.test_keys()

// Ann made one journey for two calls, and that release paid her only the first claim's 0 miles.
const old_statement: Str = """
  \{"chaplain_id":2,"pay":\{"standby_minutes":330,"callout_minutes":90,"miles":0.0,
  "standby":16.50,"callout":45.00,"mileage":0.00,"total":61.50},"paid_calls":[
  \{"claim":\{"id":1,"chaplain_id":2,"called_at":"2027-01-31T22:00:00.000Z",
  "arrived_at":"2027-01-31T22:30:00.000Z","left_at":"2027-01-31T23:00:00.000Z","miles":0.0},
  "slip":\{"id":1,"chaplain_id":2,"called_at":"2027-01-31T22:00:00.000Z"},
  "visit_id":1,"minimum_ends_at":"2027-02-01T00:30:00.000Z","paid_miles":0.0},
  \{"claim":\{"id":2,"chaplain_id":2,"called_at":"2027-01-31T22:20:00.000Z",
  "arrived_at":"2027-01-31T23:00:00.000Z","left_at":"2027-02-01T00:30:00.000Z","miles":12.0},
  "slip":\{"id":2,"chaplain_id":2,"called_at":"2027-01-31T22:20:00.000Z"},
  "visit_id":1,"minimum_ends_at":null,"paid_miles":0.0}],
  "unsupported_claims":[],"unclaimed_calls":[]}
  """

// A row for a month that an earlier release closed. `month` is 1 for January 2027.
fn old_month(month: Int) -> Sql {
  (name, starts, ends) = ("2027-0{month}", at("0{month}-01 00:00"), at("0{month + 1}-01 00:00"))
  period = json.object().put("starts_at", starts).put("ends_at", ends).finish()
  overview = "\{\"month\":\"{name}\",\"closed_at\":\"{ends}\",\"uncovered\":[],"
    + "\"period\":{period},\"terms\":{usual_terms}}"
  "insert into closed_month values ({name}, {ends}::timestamptz, 1, {overview}::jsonb)"
}

// Upgrades a database in which an earlier release closed January with that statement. The scene is
// given Ann, who is on call from 17:00 on the 31st until 09:00. `later` adds to the database.
fn with_old_january(later: [Sql] = [], scene: fn(Person)) {
  january: List<Sql> = [
    "insert into account (name, role) values ('ann', 'chaplain')",
    "insert into rota (name) values ('Any faith')",
    "insert into terms values ('2027-01', 3, 30, 0.45, 120)",
    "insert into shift values (1, 1, 2, '2027-01-31 17:00Z', '2027-02-01 09:00Z')",
    "insert into slip values (1, 2, '2027-01-31 22:00Z'), (2, 2, '2027-01-31 22:20Z')",
    """
      insert into claim values
        (1, 2, '2027-01-31 22:00Z', '2027-01-31 22:30Z', '2027-01-31 23:00Z', 0),
        (2, 2, '2027-01-31 22:20Z', '2027-01-31 23:00Z', '2027-02-01 00:30Z', 12)
      """,
    old_month(1),
    "insert into closed_statement values ('2027-01', 2, {old_statement}::jsonb)",
  ]
  with_upgraded_server(january + later, () => scene(office.sign_in("ann", 2)))
}

// ## Tokens and swaps

test "a token that an earlier release stored for the admin is revoked" {
  inserts: List<Sql> = [
    "insert into account (name, role) values ('ann', 'chaplain')",
    "update account set token_hash = name::bytea",
  ]
  with_upgraded_server(inserts, () => {
    holding = test_db.rows("select name from account where token_hash is not null")
    expect holding.map(row => row[0] else "") == ["ann"]
    expect is_refused("update account set token_hash = 'another' where id = 1")
  })
}

test "a swap that's pending at the upgrade counts as proposed before its shifts began" {
  inserts: List<Sql> = [
    "insert into account (name, role) values ('ann', 'chaplain'), ('bo', 'chaplain')",
    "insert into rota (name) values ('Any faith')",
    """
      insert into shift (rota_id, chaplain_id, starts_at, ends_at) values
        (1, 2, '2027-02-01Z', '2027-02-02Z'),
        (1, 2, '2027-03-01Z', '2027-03-02Z'),
        (1, 2, '2027-03-05Z', '2027-03-06Z')
      """,
    "insert into swap (shift_id, from_chaplain_id, to_chaplain_id) select id, 2, 3 from shift order by id",
  ]
  with_upgraded_server(inserts, () => {
    expect swap_statuses() == ["lapsed", "lapsed", "pending"]
    set_clock("03-05 00:00")
    expect swap_statuses() == ["lapsed", "lapsed", "lapsed"]
  })
}

// ## Closed months

test "a month that an earlier release closed can't be given another statement" {
  with_upgraded_server([old_month(1)], () => {
    set_clock(february_can_close)
    expect is_refused("insert into closed_statement values ('2027-01', 1, '1')")
    expect admin().put("/terms/2027-02", usual_terms).status() == 204
    expect add_person("ann").id == close("2027-02").int_at("payments.0.chaplain_id")
  })
}

test "a month that an earlier release closed is as it was, with no arrears or warnings" {
  with_old_january(ann => {
    expect ann.submit("01-31 23:30", "02-01 00:10", "02-01 01:00").status() == 201
    report = admin().get("/months/2027-01")
    expect report.json_at("unsupported_next_month") == "[]" and report.json_at("total") == "61.50"
    expect report.json_at("pending_swaps") == "[]"
    expect report.json_at("payments.0.arrears_total") == "0.00"
      and report.json_at("payments.0.due") == "61.50"
    expect ann.statement("2027-01").body
      == old_statement.replace("\n", "").trim_suffix("}") + `,"arrears":[],"due":61.50}`
  })
}

test "a journey that an earlier release paid short is made up by arrears" {
  with_old_january(ann => {
    (miles, paid) = each<(Miles, Str)>((20, "8.0"), (12, "0.0"), (5, "0.0"))
    _ = add_person("desk", "switchboard").ring(ann, "02-01 00:10")
    _ = ann.submit("02-01 00:10", "02-01 00:30", "02-01 01:00", miles)
    expect ann.paid_miles("2027-02") == [paid] and ann.paid_miles("2027-01") == ["0.0", "0.0"]
    expect ann.arrears("2027-02") == ["2027-01: 0 0 12.0 0.00 0.00 5.40 5.40"]
  })
}

test "a short journey that's too old to correct counts only the miles that it was paid" {
  with_old_january([old_month(2), old_month(3), old_month(4)], ann => {
    set_clock("05-10 00:00")
    (miles, paid) = each<(Miles, Str)>((12, "12.0"), (5, "5.0"))
    _ = add_person("desk", "switchboard").ring(ann, "02-01 00:10")
    _ = ann.submit("02-01 00:10", "02-01 00:30", "02-01 01:00", miles)
    may = ann.statement("2027-05")
    expect may.int_at("arrears.size") == 1 and may.text_at("arrears.0.month") == "2027-02"
    expect may.json_at("arrears.0.pay.miles") == paid
  })
}
