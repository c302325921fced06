// Swaps: agreeing them, when they lapse, and those that a close ends.
import keys { KeyChecks }
import tasks
import server/scenarios { kill, start }
import ../main { with_server, with_server_in }
import ./office {
  Office, add_person, add_rota, admin, close, holders, post_shift, propose, race_close, set_clock,
  split, swap_statuses,
}

with scenarios
with Keys, KeyChecks = office.test_keys()

fn pending_swaps(month: Str) -> Text { admin().get("/months/{month}").json_at("pending_swaps") }

// Each swap that's pending, as `GET /swaps` shows it.
fn swaps_now_pending() -> List<Text> {
  swaps = admin().get("/swaps?status=pending&limit=200")
  List.filled_by(swaps.int_at("items.size"), i => swaps.json_at("items.{i}"))
}

// ## Agreeing a swap

test "shifts change hands only when both chaplains have accepted" {
  with_server(() => {
    team = Office()
    (ann, bo, cy) = (team.ann, team.bo, add_person("cy"))
    monday = team.add_shift(ann, "02-01 17:00", "02-02 09:00")
    tuesday = team.add_shift(bo, "02-02 17:00", "02-03 09:00")
    swap = propose(admin(), monday, bo, in_return: tuesday).int_at("id")
    expect admin().post("/swaps/{swap}/accept", "").status() == 403
    expect cy.accept(swap).status() == 404 and cy.client.get("/swaps").int_at("items.size") == 0
    expect bo.accept(swap).text_at("status") == "pending"
    expect bo.accept(swap).text_at("status") == "pending"
    expect holders() == [ann.id, bo.id]

    expect ann.accept(swap).text_at("status") == "agreed"
    expect holders() == [bo.id, ann.id]
    expect ann.client.post("/swaps/{swap}/decline", "").text_at("code") == "not_pending"
  })
}

test "a swap is between two chaplains on the rota, and proposed by one of them or a coordinator" {
  with_server(() => {
    team = Office()
    (ann, bo, cy) = (team.ann, team.bo, add_person("cy"))
    shift = team.add_shift(ann, "02-01 17:00", "02-02 09:00")
    expect propose(ann.client, shift, ann).status() == 400
    expect propose(ann.client, shift, bo, in_return: shift).status() == 400
    expect propose(ann.client, shift, cy).text_at("code") == "not_on_rota"
    expect propose(each(cy, team.desk).client, shift, bo).status() == 403

    swap = propose(bo.client, shift, bo).int_at("id")
    expect admin().delete("/rotas/{team.rota}/chaplains/{bo.id}").status() == 204
    expect ann.accept(swap).text_at("code") == "not_on_rota" and holders() == [ann.id]
  })
}

test "a swap moves the standby pay, and the right to claim, only after both have accepted" {
  with_server(() => {
    team = Office()
    (ann, bo) = (team.ann, team.bo)
    swap = propose(ann.client, team.add_shift(ann, "02-01 17:00", "02-02 09:00"), bo).int_at("id")
    _ = team.call_out(bo, "02-01 23:00", "02-01 23:20", "02-01 23:50")
    expect ann.paid_minutes("2027-02") == (960, 0) and bo.paid_minutes("2027-02") == (0, 0)
    _ = bo.accept(swap)
    expect ann.paid_minutes("2027-02") == (0, 0) and bo.paid_minutes("2027-02") == (840, 120)
  })
}

test "a shift that's offered to two chaplains goes to one, even if they accept at once" {
  with_server(() => {
    (team, cy) = (Office(), add_person("cy"))
    _ = admin().put("/rotas/{team.rota}/chaplains/{cy.id}", "")
    shift = team.add_shift(team.ann, "02-01 17:00", "02-02 09:00")
    takers = [team.bo, cy]
    offers = takers.map(taker => propose(team.ann.client, shift, taker).int_at("id"))
    statuses = tasks.map_index(2, i => takers[i].accept(offers[i]).status())
    expect statuses.sorted() == [200, 409]
    expect holders() == [takers[if statuses[0] == 200 { 0 } else { 1 }].id]
    expect admin().get("/swaps?status=lapsed").int_at("items.size") == 1
  })
}

test "the rest of a shift that began in a closed month can be split off and swapped" {
  with_server(() => {
    team = Office()
    shift = team.add_shift(team.ann, "01-31 17:00", "02-01 09:00")
    expect close("2027-01").status() == 200
    expect split(team.ann.client, shift, "01-31 23:59").status() == 409
    rest = split(team.ann.client, shift, "02-01 00:00").int_at("second.id")
    expect team.bo.accept(propose(team.ann.client, rest, team.bo).int_at("id")).status() == 200
    expect team.ann.paid_minutes("2027-02") == (0, 0)
      and team.bo.paid_minutes("2027-02") == (540, 0)
  })
}

test "cancelling one shift of an agreed swap doesn't return the other" {
  with_server(() => {
    set_clock("01-12 12:00")
    team = Office()
    (ann, bo) = (team.ann, team.bo)
    night = team.add_shift(ann, "01-05 17:00", "01-06 09:00")
    evening = team.add_shift(bo, "01-10 17:00", "01-10 21:00")
    expect bo.accept(propose(ann.client, night, bo, in_return: evening).int_at("id")).status()
      == 200
    expect admin().delete("/shifts/{evening}").status() == 204
    expect (ann.total("2027-01"), bo.total("2027-01")) == ("0.00", "48.00")
    expect swap_statuses() == ["agreed"]
  })
}

// ## Lapsing

type Setback = declined | split | cancelled

test "a swap can't be accepted once it's declined, or its shift has changed" {
  with_server(() => {
    team = Office()
    shift = team.add_shift(team.ann, "02-01 17:00", "02-02 09:00")
    swap = propose(team.ann.client, shift, team.bo).int_at("id")
    _ = match each(Setback.all) {
      :declined => team.ann.client.post("/swaps/{swap}/decline", "")
      :split => split(admin(), shift, "02-01 22:00")
      :cancelled => admin().delete("/shifts/{shift}")
    }

    expect team.bo.accept(swap).text_at("code") == "not_pending" and not holders().has(team.bo.id)
  })
}

test "a forgotten offer lapses as its shift begins, so the chaplain who did the night is paid" {
  with_server(() => {
    set_clock("01-05 12:00")
    team = Office()
    (ann, bo) = (team.ann, team.bo)
    swap = propose(ann.client, team.add_shift(ann, "01-05 17:00", "01-06 09:00"), bo).int_at("id")
    set_clock("01-05 17:00")
    lapsed = swap_statuses("?status=lapsed")
    pending = swap_statuses("?status=pending")

    set_clock("01-07 12:00")
    _ = team.call_out(ann, "01-05 23:00", "01-05 23:30", "01-06 00:10", miles: 12)
    reply = bo.accept(swap)
    expect (ann.total("2027-01"), bo.total("2027-01")) == ("107.40", "0.00")
    expect reply.status() == 409 and reply.text_at("code") == "not_pending"
    expect lapsed == ["lapsed"] and pending.is_empty()
  })
}

test "an offer is open until its shift next begins or ends, and stays open if that's all past" {
  (offered, answered, is_open) = each(
    ("01-05 12:00", "01-05 16:59", true),
    ("01-05 17:00", "01-06 08:59", true),
    ("01-05 17:00", "01-06 09:00", false),
    ("01-07 12:00", "01-20 12:00", true),
  )
  with_server(() => {
    team = Office()
    shift = team.add_shift(team.ann, "01-05 17:00", "01-06 09:00")
    set_clock(offered)
    swap = propose(team.ann.client, shift, team.bo).int_at("id")
    set_clock(answered)
    expect team.bo.accept(swap).status() == if is_open { 200 } else { 409 }
    expect team.bo.total("2027-01") == if is_open { "48.00" } else { "0.00" }
  })
}

test "a swap lapses when the shift that's given in return begins" {
  with_server(() => {
    set_clock("01-04 12:00")
    team = Office()
    (ann, bo) = (team.ann, team.bo)
    given = team.add_shift(ann, "01-20 17:00", "01-21 09:00")
    taken = team.add_shift(bo, "01-10 17:00", "01-11 09:00")
    swap = propose(admin(), given, bo, in_return: taken).int_at("id")
    expect ann.accept(swap).text_at("status") == "pending"
    set_clock("01-10 17:00")
    reply = bo.accept(swap)
    expect reply.status() == 409 and reply.text_at("code") == "not_pending"
    expect holders() == [bo.id, ann.id]
  })
}

fn hour(number: Int) -> Text { "02-01 {number.zero_pad(2)}:00" }

// Offers are made at 02:00. These shifts' hours begin and end before then, just then, and after.
const offer_hour = 2
const shift_hours: List<(Int, Int)> = [(0, 1), (1, 2), (1, 3), (2, 4), (3, 4), (4, 5)]

// Ann's shift is first, and then any of Bo's that she'd take in return.
data Offer { swap: Int, rotas: List<Int>, hours: List<(Int, Int)> }

fn Office.offer(self, hours: [(Int, Int)]) -> Offer {
  var rotas = List<Int>(), shifts = List<Int>()
  for i, (starts, ends) in hours {
    rota = add_rota("Shift {i} of {hours}", [@ann.id, @bo.id])
    rotas.push(rota)
    shifts.push(post_shift(rota, [@ann, @bo][i], hour(starts), hour(ends)).int_at("id"))
  }

  swap = propose(@ann.client, shifts[0], @bo, in_return: shifts.get(1)).int_at("id")
  Offer { swap, rotas, hours }
}

fn Offer.has_lapsed(self, now: Int) -> Bool {
  @hours.any(((starts, ends)) => offer_hour < starts <= now or offer_hour < ends <= now)
}

test "whenever its shifts are, an offer can be answered just until one of them begins or ends" {
  set_time_limit(5m)
  (now, (verb, outcome)) =
    (each(offer_hour..=4), each(("accept", "agreed"), ("decline", "declined")))
  with_server(() => {
    team = Office()
    set_clock(hour(offer_hour))
    var offers = List<Offer>()
    for given in shift_hours {
      offers.push(team.offer([given]))
      for taken in shift_hours { offers.push(team.offer([given, taken])) }
    }

    set_clock(hour(now))
    statuses: List<Text> =
      offers.map(offer => if offer.has_lapsed(now) { "lapsed" } else { "pending" })
    expect swap_statuses() == statuses
    for status in ["lapsed", "pending"] {
      expect swap_statuses("?status={status}") == statuses.filter(other => other == status)
    }

    for offer in offers {
      reply = team.bo.client.post("/swaps/{offer.swap}/{verb}", "")
      expect if offer.has_lapsed(now) {
        reply.text_at("code") == "not_pending"
      } else {
        reply.status() == 200
      }

      // However swaps lapse, an offer made before a shift began never moves it once it has begun.
      for i, (starts, _) in offer.hours {
        if offer_hour < starts <= now {
          expect admin().get("/shifts?rota_id={offer.rotas[i]}").int_at("items.0.chaplain_id")
            == [team.ann, team.bo][i].id
        }
      }
    }

    // An answer that came in time stands.
    set_clock(hour(12))
    for i, status in swap_statuses() {
      expect status == if offers[i].has_lapsed(now) { "lapsed" } else { outcome }
    }
  })
}

// ## Swaps that a close would end

test "a report lists a swap that its close would end, and keeps the list once it has closed" {
  with_server(() => {
    set_clock("01-07 12:00")
    team = Office()
    swap = propose(team.ann.client, team.add_shift(team.ann, "01-05 17:00", "01-06 09:00"), team.bo)
    listed = admin().get("/swaps").json_at("items")
    expect listed == "[{swap.body}]" and swap.text_at("status") == "pending"
    expect pending_swaps("2027-01") == listed

    is_accepted = each(true, false)
    if is_accepted {
      expect team.bo.accept(swap.int_at("id")).status() == 200
      expect pending_swaps("2027-01") == "[]" and team.bo.total("2027-01") == "48.00"
    } else {
      set_clock("02-03 00:00")
      expect close("2027-01").json_at("pending_swaps") == listed
      kill()
      start([])
      expect pending_swaps("2027-01") == listed
      expect swap_statuses() == ["lapsed"] and pending_swaps("2027-02") == "[]"
    }
  })
}

test "a swap is listed by each month that ends after either of its shifts starts" {
  with_server(() => {
    set_clock("01-20 12:00")
    team = Office()
    (ann, bo) = (team.ann, team.bo)
    night = team.add_shift(ann, "01-05 17:00", "01-06 09:00")
    first = propose(bo.client, team.add_shift(bo, "02-01 00:00", "02-01 09:00"), ann)
    second = propose(bo.client, team.add_shift(bo, "02-10 17:00", "02-11 09:00"), ann, night)
    set_clock("01-21 12:00")
    expect pending_swaps("2027-01") == "[{second.body}]"
    expect pending_swaps("2027-02") == "[{first.body},{second.body}]"

    expect ann.client.post("/swaps/{second.int_at("id")}/decline", "").status() == 200
    expect pending_swaps("2027-01") == "[]"
  })
}

// This doesn't know which swaps a close ends. It looks at what's pending before and after. The
// offers are made on 2 February, so those for that evening's shift have lapsed by the close.
test "wherever its shifts are, a swap is in a month's report just if that close ends it" {
  set_time_limit(5m)
  time_zone = each("UTC", "America/New_York", "Asia/Tokyo")
  with_server_in(time_zone, () => {
    set_clock("02-02 12:00")
    team = Office()
    (ann, bo) = (team.ann, team.bo)
    var given = List<Int>(), taken = List<Int?>()
    for starts in ["02-10 09:00", "01-10 09:00", "01-31 23:59", "02-01 00:00", "02-02 18:00"] {
      for holder in [ann, bo] {
        rota = add_rota("{holder.id} from {starts}", [ann.id, bo.id])
        shift = post_shift(rota, holder, starts, "02-11 09:00").int_at("id")
        if holder.id == ann.id { given.push(shift) } else { taken.push(shift) }
      }
    }

    taken.push(none)
    for shift in given {
      for in_return in taken {
        expect propose(ann.client, shift, bo, in_return).status() == 201
      }

      declined = propose(ann.client, shift, bo).int_at("id")
      expect bo.client.post("/swaps/{declined}/decline", "").status() == 200
    }

    set_clock("02-04 00:00")
    (before, preview) = (swaps_now_pending(), pending_swaps("2027-01"))
    report = close("2027-01")
    after = swaps_now_pending()
    ended = before.filter(swap => not after.has(swap))
    expect not ended.is_empty() and not after.is_empty()
    for listed in [preview, report.json_at("pending_swaps"), pending_swaps("2027-01")] {
      expect listed == "[{ended.join(",")}]"
    }
  })
}

test "a swap that races the close is listed just if the close ends it" {
  with_server(() => {
    team = Office()
    (ann, bo) = (team.ann, team.bo)
    offered = propose(ann.client, team.add_shift(ann, "01-05 17:00", "01-06 09:00"), bo)
    shift = team.add_shift(ann, "01-07 17:00", "01-08 09:00")

    (report, accepted, proposed) = race_close(
      "2027-01",
      () => bo.accept(offered.int_at("id")),
      () => propose(ann.client, shift, bo),
    )
    expect accepted.status() is 200 | 409 and proposed.status() is 201 | 409
    var ended = List<Text>()
    if accepted.status() == 409 { ended.push(offered.body) }
    if proposed.status() == 201 { ended.push(proposed.body) }
    expect report.json_at("pending_swaps") == "[{ended.join(",")}]"
    expect swaps_now_pending().is_empty()
  })
}
