import time { YearMonth }
import ./matching { Miles }
import ./model { Books, Event }
import ./past { ClosedMonth, CorrectableMonth, SettledMonth }
import ./pay { Money }
import ./samples { claim_for, history, records_of, slip_at }

// Months are 300 minutes long here, so that much happens as they turn.
const month_minutes = 300

// The server loads slips from as far back as a claim can reach, which is never a whole month.
const longest_claim = 200

fn period(month: Int) -> Span {
  Span { starts_at: Minute(month * month_minutes), ends_at: Minute((month + 1) * month_minutes) }
}

// One chaplain's records, and their closed months.
type Ledger { records: Records, past: Past = Past {}, closes: Int = 0 }

fn always_on_call() -> Ledger {
  Ledger { records: Records { shifts: [Span { starts_at: 0, ends_at: 3000 }] } }
}

fn Ledger.reckon(self, month: Int) -> Reckoning {
  since =
    period(@closes - @past.correctable.size).starts_at - Minute(longest_claim) - matching.tolerance
  loaded = Records {
    ..copy @records,
    slips: @records.slips.filter(slip => slip.called_at >= since),
  }

  reckon(1, period(month), period(@closes).starts_at, history(), @past, loaded)
}

fn Ledger.payslip(self) -> Payslip { @reckon(@closes).payslip }

fn Ledger.close(edit self) {
  (reckoning, closing) = (@reckon(@closes), period(@closes))
  if reckoning.newly_settled() is not none {
    listed_calls = @past.correctable.remove(0).payslip.statement.unclaimed_calls
    @past.last_settled = SettledMonth { carryover: reckoning.reworked[0], listed_calls }
  }

  closed = ClosedMonth {
    month: YearMonth { year: 2027, month: @closes + 1 },
    period: closing,
    terms: statements.terms_at(history(), closing.starts_at),
  }

  @past.correctable.push(CorrectableMonth { closed, payslip: reckoning.payslip })
  @closes += 1
}

fn Ledger.submit(edit self, called_at: Minute, left_at: Minute, miles: Miles = 4) {
  @records.claims.push(claim_for(called_at, called_at, left_at, miles))
}

fn Ledger.call_out(edit self, called_at: Minute, left_at: Minute, miles: Miles = 4) {
  @records.slips.push(slip_at(called_at))
  @submit(called_at, left_at, miles)
}

// Each entry's month of the year, callout minutes and total.
fn Ledger.arrears(self) -> List<(Int, Int, Money)> {
  @payslip().corrections.arrears
    .map(entry => (Int(entry.month.month), entry.pay.callout_minutes, entry.pay.total))
}

test "a late call is paid once, at its own month's terms, in the first open month" {
  var ledger = always_on_call()
  ledger.close()
  ledger.call_out(100, 110)
  expect ledger.arrears() == [(1, 60, 29)] and ledger.payslip().due() == 59
  expect ledger.reckon(2).payslip.corrections.arrears.is_empty()

  ledger.close()
  expect ledger.arrears().is_empty()
  ledger.records.claims.clear()
  expect ledger.arrears() == [(1, -60, -29)] and ledger.payslip().due() == 1
}

test "a late visit that runs on is paid in each month that it reaches" {
  var ledger = always_on_call()
  ledger.close()
  var later = copy ledger
  ledger.call_out(280, 290)
  expect ledger.arrears() == [(1, 20, 11)] and ledger.payslip().statement.pay.callout_minutes == 40

  later.close()
  later.call_out(280, 290)
  expect later.arrears() == [(1, 20, 11), (2, 40, 36)]
}

test "a month whose calls have changed has an entry, even if its pay hasn't" {
  var ledger = always_on_call()
  ledger.call_out(100, 110)
  ledger.close()
  ledger.call_out(120, 130, miles: 0)
  expect ledger.arrears() == [(1, 0, 0)]
  expect ledger.payslip().corrections.arrears[0].paid_calls.map(call => call.visit_id) == [100, 100]

  ledger.close()
  expect ledger.arrears().is_empty()
}

test "a late claim's miles count toward a journey that outlasts the correctable months" {
  var ledger = always_on_call()
  for start in 200..1000 by 100 {
    ledger.call_out(Minute(start), Minute(start + 100), miles: 0)
  }

  ledger.call_out(1000, 1010, miles: 12)
  for _ in 0..3 { ledger.close() }
  ledger.call_out(250, 260, miles: 5)
  expect ledger.arrears() == [(1, 0, 2.50)] and ledger.payslip().statement.pay.miles == 7
}

// The times of the calls that are listed as unsupported claims, and as unclaimed.
fn Ledger.to_chase(self) -> (List<Minute>, List<Minute>) {
  payslip = @payslip()
  (
    payslip.unsupported_claims().map(refused => refused.entry.called_at),
    payslip.unclaimed_calls().map(slip => slip.called_at),
  )
}

test "what a correctable month has newly to chase is listed once, ahead of the month's own" {
  var ledger = always_on_call()
  ledger.submit(10, 20)
  ledger.records.slips.push(slip_at(50))
  ledger.close()
  ledger.close()
  for start in [600, 300, 100] {
    ledger.submit(Minute(start + 10), Minute(start + 20))
    ledger.records.slips.push(slip_at(Minute(start + 50)))
  }

  expect ledger.to_chase() == ([110, 310, 610], [150, 350, 650])
  expect ledger.reckon(3).payslip.corrections == Corrections {}
  ledger.close()
  expect ledger.to_chase() == ([], [])
}

test "a paid claim that loses its slip to a late one is listed as unsupported" {
  var ledger = always_on_call()
  ledger.call_out(100, 110)
  ledger.close()
  ledger.submit(95, 110)
  expect ledger.to_chase() == ([100], [])
}

test "a slip from a month that's too old to correct is listed only if a claim could still take it" {
  var ledger = always_on_call()
  for _ in 0..4 { ledger.close() }

  // A claim that arrives at 300 and leaves at 301 can be called at -2579.
  records = Records { ..copy ledger.records, slips: [slip_at(-2595), slip_at(-2594)] }
  reckoning = reckon(1, period(4), period(4).starts_at, history(), ledger.past, records)
  expect reckoning.payslip.unclaimed_calls() == [slip_at(-2594)]
}

// ## Any order of calls, corrections and closes

type Few = Int where 0 <= it <= 4
type Change = close | withdraw_claim(Few) | delete_slip(Few)

// The call is around the end of the first open month, or of one up to four before it.
data Move { months_back: Few, call: Event, change: Change? }
type Moves = List<Move> where 5 <= it.size <= 30

const most_closes = 7

// `paid` is the sum of the closed months' dues. A slip has `moved_too_late` if it came or went when
// a claim from a month that's too old to correct might have had it.
type Game { ledger: Ledger, books: Books, paid: Money = 0, moved_too_late: Bool = false }

fn Game.correctable_since(self) -> Int { @books.bounds[@books.first_correctable()] }

fn Game.toggle_slip(edit self, minute: Int) {
  if minute < @correctable_since() { return }
  if @ledger.closes > 3 and minute < @correctable_since() + 15 { @moved_too_late = true }
  if @books.slips.has(minute) {
    @books.slips.retain(other => other != minute)
  } else {
    @books.slips.push(minute)
  }
}

fn Game.play(edit self, id: Int, move: Move) {
  turn = @books.bounds[max(@ledger.closes + 1 - move.months_back, 1)]
  call = move.call.near_the_turn()
  if call.slip(turn) is some(minute) and not @books.slips.has(minute) { @toggle_slip(minute) }
  if call.entry(turn) is some(entry)
      and entry.arrived >= @correctable_since()
      and @books.entries.all(other => other.called != entry.called) {
    @books.entries.push(model.Entry { ..entry, id })
  }

  match move.change {
    some(:close) if @ledger.closes < most_closes => {
      @ledger.records = records_of(@books)
      @paid += @ledger.payslip().due()
      @ledger.close()
      @books.close()
    }
    some(:withdraw_claim(pick)) => {
      if @books.entries.last_items(pick + 1).first() is some(entry)
          and entry.arrived >= @correctable_since() {
        @books.entries.retain(other => other != entry)
      }
    }
    some(:delete_slip(pick)) => {
      if @books.slips.last_items(pick + 1).first() is some(minute) and not @is_final(minute) {
        @toggle_slip(minute)
      }
    }
    else => {}
  }

  @ledger.records = records_of(@books)
}

// The server keeps these slips, and others too.
fn Game.is_final(self, minute: Int) -> Bool {
  @books.settled.any(judged => judged.slip == some(minute))
}

fn Game.expect_what_the_model_shows(self) {
  for month in @ledger.closes..@ledger.closes + 2 {
    payslip = @ledger.reckon(month).payslip
    shown = Statement {
      ..copy payslip.statement,
      unsupported_claims: payslip.unsupported_claims(),
      unclaimed_calls: payslip.unclaimed_calls(),
    }

    expect model.summary_of(shown, payslip.corrections.arrears) == @books.statement(month)
  }
}

// This knows nothing of reworking or arrears. It asks what the same records would earn if no month
// had closed.
fn Game.expect_lateness_to_cost_nothing(self) {
  if @moved_too_late { return }
  var earned: Money = 0
  for month in 0..=@ledger.closes {
    on_time = statements.draw_up(1, period(month), history(), none, @ledger.records)
    earned += on_time.statement.pay.total
  }

  expect @paid + @ledger.payslip().due() == earned
}

// This knows nothing of when a record is listed again. If a call's pay is taken back, its claim has
// to be listed unless it was deleted, and its slip unless it was deleted, is paid or was listed.
fn Game.expect_nothing_taken_back_unseen(self) {
  reckoning = @ledger.reckon(@ledger.closes)
  (payslip, records) = (reckoning.payslip, @ledger.records)
  paid_now =
    reckoning.reworked.flat_map(month => month.statement.paid_calls) + payslip.statement.paid_calls
  made_final = @ledger.past.correctable.flat_map(month => month.payslip.corrections.arrears)
  for month in @ledger.past.correctable {
    last = made_final.last_where(entry => entry.month == month.closed.month)
    for call in last?.paid_calls else month.payslip.statement.paid_calls {
      if records.claims.has(call.entry) and paid_now.all(other => other.entry != call.entry) {
        expect payslip.unsupported_claims().any(refused => refused.entry == call.entry)
      }

      if records.slips.has(call.slip) and paid_now.all(other => other.slip != call.slip) {
        expect payslip.unclaimed_calls().has(call.slip)
          or @books.closed.any(closed => closed.unclaimed.has(Int(call.slip.called_at)))
      }
    }
  }
}

// The chaplain is off duty for some minutes around each month's end.
test "however late records come, the dues are the model's, and add up to what's earned on time" (
  moves: Moves,
  off_duty: (model.Error, model.Error),
) {
  set_time_limit(5m)
  bounds = List.filled_by(most_closes + 3, month => month * month_minutes)
  (leaves, returns) = (5 * min(off_duty.0, off_duty.1), 5 * max(off_duty.0, off_duty.1))
  shifts = bounds.map(start => (start + returns, start + month_minutes + leaves))
  books = Books { bounds, longest_claim, shifts }
  var game = Game { ledger: Ledger { records: records_of(books) }, books }

  // Closes are drawn too rarely for many months to get too old, so some come at a steady pace too.
  pace = each(2, 4, 100)
  for id, move in moves {
    game.play(id, if id % pace == 1 { Move { ..move, change: :close } } else { move })
    game.expect_nothing_taken_back_unseen()
    game.expect_what_the_model_shows()
    game.expect_lateness_to_cost_nothing()
  }
}
