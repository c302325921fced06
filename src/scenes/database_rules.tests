// The rules that the database keeps by itself, tried with statements that no route sends.
import keys { KeyChecks }
import server/scenarios
import server/test_db
import ../database
import ../main { with_server }
import ./office {
  Office, add_person, admin, close, close_all, holders, is_refused, january_night, midnight, moment,
  propose, set_clock, usual_claim, usual_terms,
}

with scenarios
with Keys, KeyChecks = office.test_keys()

// Each rule is a few triggers, named as in st_rule_closed_month_is_final_1.
test "the rules that are listed as in force are just those that the database has" {
  with_server(() => {
    names = test_db.rows("""
      select distinct substring(tgname::text from '^st_rule_(.*)_[0-9]+$') from pg_trigger
      where starts_with(tgname::text, 'st_rule_')
      """)
    expect names.filter_map(row => row[0]).sorted() == database.rules_in_force.sorted()
  })
}

// ## Swaps

test "the database itself refuses to move a shift that one chaplain hasn't accepted" {
  with_server(() => {
    team = Office()
    _ = propose(team.ann.client, team.add_shift(team.ann, "02-01 17:00", "02-02 09:00"), team.bo)
    expect is_refused("update shift set chaplain_id = {team.bo.id}")
    expect is_refused("update swap set status = 'agreed'")
    expect not is_refused("update swap set status = 'agreed', to_accepted_at = now()")
    expect not is_refused("update shift set chaplain_id = {team.bo.id}")
  })
}

test "the database itself refuses to move a shift on the strength of an earlier swap" {
  with_server(() => {
    team = Office()
    (ann, bo) = (team.ann, team.bo)
    monday = team.add_shift(ann, "02-01 17:00", "02-02 09:00")
    tuesday = team.add_shift(bo, "02-02 17:00", "02-03 09:00")
    expect bo.accept(propose(ann.client, monday, bo, in_return: tuesday).int_at("id")).status()
      == 200
    expect is_refused("update shift set chaplain_id = {ann.id} where id = {monday}")
    expect is_refused("update shift set chaplain_id = {bo.id} where id = {tuesday}")

    (given, taken) = each((monday, tuesday), (tuesday, monday))
    (giver, taker) = if given == monday { (bo, ann) } else { (ann, bo) }
    back = propose(giver.client, given, taker, in_return: taken).int_at("id")
    expect taker.accept(back).status() == 200 and holders() == [ann.id, bo.id]
    expect is_refused("update shift set chaplain_id = {bo.id} where id = {monday}")
    expect is_refused("update shift set chaplain_id = {ann.id} where id = {tuesday}")

    // Nor can the swap back be undone, to make the first one the latest again.
    expect is_refused("delete from swap where id = {back}")
    expect is_refused(
      "update swap set status = 'declined', to_accepted_at = null where id = {back}"
    )

    expect bo.accept(propose(ann.client, monday, bo).int_at("id")).status() == 200
    expect holders() == [bo.id, bo.id]
  })
}

test "the database itself refuses to change what a chaplain accepted, or to revive a swap" {
  with_server(() => {
    (team, cy) = (Office(), add_person("cy"))
    monday = team.add_shift(team.ann, "02-01 17:00", "02-02 09:00")
    tuesday = team.add_shift(team.ann, "02-02 17:00", "02-03 09:00")
    swap = propose(team.ann.client, monday, team.bo).int_at("id")
    expect is_refused("update swap set shift_id = {tuesday}")
    expect is_refused("update swap set return_shift_id = {tuesday}")
    expect is_refused("update swap set from_chaplain_id = {cy.id}")
    expect is_refused("update swap set to_chaplain_id = {cy.id}")
    expect team.ann.client.post("/swaps/{swap}/decline", "").status() == 200
    expect is_refused("update swap set status = 'pending'")
  })
}

test "the database itself refuses an offer that's agreed once its shift has begun" {
  with_server(() => {
    set_clock("02-01 12:00")
    team = Office()
    monday = team.add_shift(team.ann, "02-01 17:00", "02-02 09:00")
    tuesday = team.add_shift(team.bo, "02-02 17:00", "02-03 09:00")
    (given, taker, taken) = each((monday, team.bo, tuesday), (tuesday, team.ann, monday))
    _ = propose(admin(), given, taker, in_return: taken)

    (early, late) = (moment("02-01 16:59"), moment("02-01 17:00"))
    expect is_refused("update swap set proposed_at = {late}")
    for (from, to) in [(early, late), (late, early), (early, early)] {
      expect is_refused(
        "update swap set status = 'agreed', from_accepted_at = {from}, to_accepted_at = {to}"
      ) == (from == late or to == late)
    }
  })
}

// ## Closed months

test "the database itself refuses to edit a closed month or its records, or to move one in or out" {
  with_server(() => {
    team = Office()
    for day in ["01-30", "02-10"] {
      _ = team.add_shift(team.ann, "{day} 09:00", "{day} 17:00")
      _ = team.call_out(team.ann, "{day} 10:00", "{day} 10:20", "{day} 10:50")
    }

    expect admin().put("/terms/2027-02", usual_terms).status() == 204
    report = close("2027-01")
    cy = add_person("cy")
    expect is_refused(
      "insert into closed_statement select month, {cy.id}, statement from closed_statement limit 1"
    )
    expect is_refused("update closed_statement set statement = '1'")
    expect is_refused("""
      insert into closed_month (month, ends_at, closed_by, overview, statement_count)
      values ('2027-02', '2027-03-01Z', 1, '1', 2)
      """)
    expect is_refused("update terms set callout_per_hour = 99 where month = '2027-01'")
    expect is_refused("update claim set miles = 99 where arrived_at < '2027-02-01Z'")
    expect is_refused("update slip set chaplain_id = {cy.id} where called_at < '2027-02-01Z'")
    expect is_refused("delete from shift where starts_at < '2027-02-01Z'")

    // Nor can a record be moved out of it, or into it.
    expect is_refused("update terms set month = '2027-03' where month = '2027-01'")
    expect is_refused("update terms set month = '2026-12' where month = '2027-02'")
    for (from, to) in [("01-30", "02-11"), ("02-10", "01-31")] {
      (day, moved) = (midnight(from), midnight(to))
      expect is_refused("""
        update claim set called_at = {moved}, arrived_at = {moved}, left_at = {moved}::timestamptz + {1h}
        where arrived_at between {day} and {day + 24h}
        """)
      expect is_refused(
        "update slip set called_at = {moved} where called_at between {day} and {day + 24h}"
      )
      expect is_refused("""
        update shift set starts_at = {moved}, ends_at = {moved}::timestamptz + {1h}
        where starts_at between {day} and {day + 24h}
        """)
    }

    expect admin().get("/months/2027-01").body == report.body
  })
}

test "the database itself refuses a claim or a slip that's too late" {
  with_server(() => {
    ann = january_night().ann
    _ = usual_claim(ann)
    (months, first_day) = each<(List<Str>, Str)>(
      (["2027-01"], "01-01"),
      (["2027-01", "2027-02", "2027-03", "2027-04"], "02-01"),
    )
    close_all(months)
    for (time, is_too_late) in [(midnight(first_day) - 1m, true), (midnight(first_day), false)] {
      expect is_refused("insert into slip (chaplain_id, called_at) values ({ann.id}, {time})")
        == is_too_late
      expect is_refused("""
        insert into claim (chaplain_id, called_at, arrived_at, left_at, miles)
        values ({ann.id}, {time}, {time}, {time + 1h}, 0)
        """)
        == is_too_late
    }

    expect is_refused("delete from claim") == (months.size > 3)
  })
}
