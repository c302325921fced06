// A plain model of one chaplain's pay, written from README.md and NOTES.md. It marks single
// minutes, and shares no code with the service. Months are numbered from 0, and the terms change as
// the first one ends.
import ./pay { Pay }
import ./payslips { Arrears, Statement }
import ./visits { PaidCall }

pub data Entry { id: Int, called: Int, arrived: Int, left: Int, miles: Int, by_phone: Bool }
pub data Judged { entry: Entry, slip: Int?, is_supported: Bool }

pub data Books {
  bounds: List<Int>,  // Where each month begins.
  longest_claim: Int = 48 * 60,
  shifts: List<(Int, Int)> = [],
  slips: List<Int> = [],
  entries: List<Entry> = [],
  closed: List<Summary> = [],  // Each closed month's statement.
  settled: List<Judged> = [],  // The claims of months too old to correct, as they last stood.
}

pub fn Books.turn(self) -> Int { @bounds[1] }

pub fn Books.first_correctable(self) -> Int { max(@closed.size - 3, 0) }

pub data Paid { id: Int, slip: Int, visit_id: Int, minimum_end: Int?, miles: Int }

// A month's own pay, or its arrears.
pub data Earned {
  standby_minutes: Int = 0,
  callout_minutes: Int = 0,
  miles: Int = 0,
  pennies: Int = 0,
  paid: List<Paid> = [],
}

pub data Summary {
  own: Earned = Earned {},
  arrears: List<(Int, Earned)> = [],    // Each has its month.
  unsupported: List<(Int, Int?)> = [],  // Each claim's id, and the slip that it took.
  unclaimed: List<Int> = [],
}

pub fn Summary.due(self) -> Int { @own.pennies + @arrears.sum(((_, owed)) => owed.pennies) }

// These are the terms that the model pays by, before the turn and from then on.
pub const first_terms: Str =
  `{"standby_per_hour":3,"callout_per_hour":30,"per_mile":0.5,"minimum_minutes":60}`

pub const second_terms: Str =
  `{"standby_per_hour":6,"callout_per_hour":60,"per_mile":1,"minimum_minutes":90}`

fn Books.on_call(self) -> Set<Int> {
  var on_call = Set<Int>()
  for (from, to) in @shifts {
    for minute in from..to { on_call.add(minute) }
  }

  on_call
}

// Each claim looks outward from its own time for a free slip, trying the earlier side first.
fn Books.judge(self) -> List<Judged> {
  on_call = @on_call()
  var judged = copy @settled
  for entry in @entries.sorted_by(entry => (entry.arrived, entry.called)) {
    if judged.any(other => other.entry == entry) { continue }
    var slip: Int? = none
    for away in 0..=15 {
      for minute in [entry.called - away, entry.called + away] {
        is_free = @slips.has(minute) and not judged.any(other => other.slip == some(minute))
        if slip is none and is_free { slip = minute }
      }
    }

    judged.push(Judged { entry, slip, is_supported: slip is some(minute) and on_call.has(minute) })
  }

  judged
}

// The ids of the second month's unsupported claims that the first month's report lists.
pub fn Books.unsupported_next_month(self) -> List<Int> {
  turn = @turn()
  @judge()
    .filter(judged => not judged.is_supported and judged.entry.arrived >= turn)
    .filter(judged => judged.entry.called < turn or (judged.slip else turn) < turn)
    .map(judged => judged.entry.id)
}

// What a month comes to from the records as they stand, as if all had come on time.
pub fn Books.summary(self, month: Int) -> Summary {
  (from, to, judged) = (@bounds[month], @bounds[month + 1], @judge())
  var summary = Summary {}, visit_ids = List<Int>()

  // For each minute, the latest visit's call that pays for it, and the latest that had the chaplain
  // in. Conversations are kept apart from those.
  var paid_by = Map<Int, Int>(), in_for = Map<Int, Int>()
  var on_the_phone = Set<Int>()
  var largest_miles = 0  // of the claims so far on this journey
  for Judged { entry, slip, is_supported } in judged {
    (now, is_in_month) = (entry.arrived, from <= entry.arrived < to)
    if not is_supported {
      if is_in_month { summary.unsupported.push((entry.id, slip)) }
      continue
    }

    rung = slip else panic("a supported claim has a slip")
    joined = max(paid_by.get(rung) else -1, max(paid_by.get(now) else -1, in_for.get(now) else -1))
    visit_id = if joined < 0 { entry.id } else { visit_ids[joined] }
    if entry.by_phone {
      if is_in_month {
        summary.own.paid.push(Paid {
          id: entry.id,
          slip: rung,
          visit_id,
          minimum_end: none,
          miles: 0,
        })
      }

      for minute in now..entry.left { on_the_phone.add(minute) }
      continue
    }

    minimum_end = if joined < 0 {
      some(now + (if now < @turn() { 60 } else { 90 }))
    } else {
      none
    }

    if not in_for.has(now) { largest_miles = 0 }
    miles = max(entry.miles, largest_miles) - largest_miles
    largest_miles += miles
    if is_in_month {
      summary.own.paid.push(Paid { id: entry.id, slip: rung, visit_id, minimum_end, miles })
      summary.own.miles += miles
    }

    for minute in now..(minimum_end else now) { paid_by[minute] = visit_ids.size }
    for minute in now..entry.left { paid_by[minute] = visit_ids.size }
    for minute in now..=entry.left { in_for[minute] = visit_ids.size }
    visit_ids.push(visit_id)
  }

  called_out = on_the_phone.union(Set.of(paid_by.keys()))
  summary.own.callout_minutes = called_out.count(minute => from <= minute < to)
  summary.own.standby_minutes =
    @on_call().count(minute => from <= minute < to and not called_out.has(minute))
  summary.own.pennies = (if month == 0 { 1 } else { 2 })
    * (5 * summary.own.standby_minutes + 50 * summary.own.callout_minutes + 50 * summary.own.miles)
  summary.unclaimed = @slips.sorted()
    .filter(slip => from <= slip < to)
    .filter(slip => not judged.any(other => other.slip == some(slip)))
  summary
}

fn Books.arrears_for(self, month: Int) -> Earned? {
  var final = List<Earned>()
  for number, statement in @closed {
    if number == month { final.push(statement.own) }
    for (other, entry) in statement.arrears {
      if other == month { final.push(entry) }
    }
  }

  now = @summary(month).own
  owed = Earned {
    standby_minutes: now.standby_minutes - final.sum(part => part.standby_minutes),
    callout_minutes: now.callout_minutes - final.sum(part => part.callout_minutes),
    miles: now.miles - final.sum(part => part.miles),
    pennies: now.pennies - final.sum(part => part.pennies),
    paid: now.paid,
  }

  if owed == (Earned { paid: final[final.size - 1].paid }) { none } else { owed }
}

// Whether the last that a closed month said of this claim was that it's unsupported, and for the
// same reason.
fn Books.has_said(self, id: Int, slip: Int?) -> Bool {
  for closed in reverse @closed {
    paid = closed.own.paid + closed.arrears.flat_map(((_, owed)) => owed.paid)
    if paid.any(call => call.id == id) { return false }
    for (listed, taken) in closed.unsupported {
      if listed == id { return (taken is none) == (slip is none) }
    }
  }

  false
}

// What a month's statement shows.
pub fn Books.statement(self, month: Int) -> Summary {
  if month < @closed.size { return @closed[month] }
  var statement = @summary(month)
  if month > @closed.size { return statement }

  for earlier in reverse @first_correctable()..month {
    if @arrears_for(earlier) is some(owed) { statement.arrears.insert(0, (earlier, owed)) }
    statement.unsupported = @summary(earlier).unsupported
        .filter(((id, slip)) => not @has_said(id, slip))
      + statement.unsupported
  }

  // The earliest call that can still be claimed is for a one-minute stay, as correcting begins.
  earliest_call = @bounds[@first_correctable()] + 1 - @longest_claim
  listed_slips = @closed.flat_map(closed => closed.unclaimed)
  judged = @judge()
  statement.unclaimed = @slips.sorted()
      .filter(slip => earliest_call - 15 <= slip < @bounds[month] and not listed_slips.has(slip))
      .filter(slip => not judged.any(other => other.slip == some(slip)))
    + statement.unclaimed
  statement
}

pub fn Books.close(edit self) {
  statement = @statement(@closed.size)
  @closed.push(statement)
  @settled = @judge().filter(judged => judged.entry.arrived < @bounds[@first_correctable()])
}

fn earned(figures: Pay, calls: [PaidCall]) -> Earned {
  Earned {
    standby_minutes: figures.standby_minutes,
    callout_minutes: figures.callout_minutes,
    miles: figures.miles.units / 10,
    pennies: figures.total.units,
    paid: calls.map(call => Paid {
      id: call.entry.id,
      slip: Int(call.slip.called_at),
      visit_id: call.visit_id,
      minimum_end: call.minimum_ends_at.map(end => Int(end)),
      miles: call.paid_miles.units / 10,
    }),
  }
}

// Puts a real statement in the model's terms. Its first month is a January.
pub fn summary_of(statement: Statement, owed: [Arrears] = []) -> Summary {
  Summary {
    own: earned(statement.pay, statement.paid_calls),
    arrears: owed.map(entry => (entry.month.month - 1, earned(entry.pay, entry.paid_calls))),
    unsupported: statement.unsupported_claims.map(
      refused => (refused.entry.id, refused.slip.map(slip => Int(slip.called_at)))
    ),
    unclaimed: statement.unclaimed_calls.map(slip => Int(slip.called_at)),
  }
}

// ## Calls to generate

// Times are in steps of five minutes from the turn, so that they often tie, compete for a slip, or
// fall on opposite sides of it.
pub type Step = Int where -60 <= it < 60
pub type Error = Int where -4 <= it <= 4
pub type Length = Int where 0 <= it <= 19
pub type Paperwork = both | slip_only | claim_only
pub type Response = short_trip | long_trip | phone

pub data Event {
  called: Step,
  error: Error,
  wait: Length,
  stay: Length,
  paperwork: Paperwork,
  response: Response,
}

// Moves the call into the hour around the turn.
pub fn Event.near_the_turn(self) -> Event {
  Event { ..self, called: (@called + 6).floor_mod(13) - 6 }
}

pub fn Event.slip(self, turn: Int) -> Int? {
  if @paperwork is :claim_only { none } else { turn + 5 * (@called + @error) }
}

pub fn Event.entry(self, turn: Int) -> Entry? {
  if @paperwork is :slip_only { return none }
  called = turn + 5 * @called
  arrived = called + 5 * @wait
  left = arrived + 5 * (@stay + 1)
  miles = match @response {
    :short_trip => 1 + @wait
    :long_trip => 11 + @wait
    :phone => 0
  }

  Entry { id: called, called, arrived, left, miles, by_phone: @response is :phone }
}
