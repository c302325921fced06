import time { YearMonth }
import ./matching { Claim, Miles }
import ./model

// Months are 300 minutes long here, so that much happens as they turn. The first has a minimum of
// 60 minutes. The rest have one of 90, and twice the rates.
const month_minutes = 300

fn period(month: Int) -> Span {
  Span { starts_at: Minute(month * month_minutes), ends_at: Minute((month + 1) * month_minutes) }
}

fn history() -> List<DatedTerms> {
  [
    DatedTerms { starts_at: 0, terms: json.decode<Terms>(model.first_terms) },
    DatedTerms { starts_at: 300, terms: json.decode<Terms>(model.second_terms) },
  ]
}

// One chaplain's records, and the months that can be corrected.
type Ledger { records: Records, months: List<Correctable> = [], closes: Int = 0 }

fn always_on_call() -> Ledger {
  Ledger { records: Records { shifts: [Span { starts_at: 0, ends_at: 3000 }] } }
}

fn Ledger.outcome(self, month: Int) -> Outcome {
  reckon(1, period(month), period(@closes).starts_at, history(), @months, @records)
}

fn Ledger.payslip(self) -> Payslip { @outcome(@closes).payslip }

fn Ledger.close(edit self) {
  (outcome, closing) = (@outcome(@closes), period(@closes))
  if @months.size == 3 {
    @months.remove(0)
    @records.last_closed = outcome.reworked[0]
  }

  @months.push(Correctable {
    month: YearMonth { year: 2027, month: @closes + 1 },
    period: closing,
    terms: statements.terms_at(history(), closing.starts_at),
    payslip: outcome.payslip,
  })

  @closes += 1
}

fn slip_at(called_at: Minute) -> Slip { Slip { id: Int(called_at), chaplain_id: 1, called_at } }

fn Ledger.submit(edit self, called_at: Minute, left_at: Minute, miles: Miles = 4) {
  id = Int(called_at)
  @records.claims.push(Claim {
    id,
    chaplain_id: 1,
    called_at,
    arrived_at: called_at,
    left_at,
    miles,
  })
}

fn Ledger.call_out(edit self, called_at: Minute, left_at: Minute, miles: Miles = 4) {
  @records.slips.push(slip_at(called_at))
  @submit(called_at, left_at, miles)
}

// Each entry's month of the year, callout minutes and total.
fn Ledger.arrears(self) -> List<(Int, Int, Money)> {
  @payslip().corrections.arrears
    .map(entry => (Int(entry.month.month), entry.pay.callout_minutes, entry.pay.total))
}

test "a late call is paid once, at its own month's terms, in the first open month" {
  var ledger = always_on_call()
  ledger.close()
  ledger.call_out(100, 110)
  expect ledger.arrears() == [(1, 60, 29)] and ledger.payslip().due() == 59
  expect ledger.outcome(2).payslip.corrections.arrears.is_empty()

  ledger.close()
  expect ledger.arrears().is_empty()
  ledger.records.claims.clear()
  expect ledger.arrears() == [(1, -60, -29)] and ledger.payslip().due() == 1
}

test "a late visit that runs on is paid in each month that it reaches" {
  var ledger = always_on_call()
  ledger.close()
  var later = copy ledger
  ledger.call_out(280, 290)
  expect ledger.arrears() == [(1, 20, 11)] and ledger.payslip().statement.pay.callout_minutes == 40

  later.close()
  later.call_out(280, 290)
  expect later.arrears() == [(1, 20, 11), (2, 40, 36)]
}

test "a month whose calls have changed has an entry, even if its pay hasn't" {
  var ledger = always_on_call()
  ledger.call_out(100, 110)
  ledger.close()
  ledger.call_out(120, 130, miles: 0)
  expect ledger.arrears() == [(1, 0, 0)]
  expect ledger.payslip().corrections.arrears[0].paid_calls.map(call => call.visit_id) == [100, 100]

  ledger.close()
  expect ledger.arrears().is_empty()
}

test "a late claim's miles count toward a journey that outlasts the correctable months" {
  var ledger = always_on_call()
  for start in 200..1000 by 100 {
    ledger.call_out(Minute(start), Minute(start + 100), miles: 0)
  }

  ledger.call_out(1000, 1010, miles: 12)
  for _ in 0..3 { ledger.close() }
  ledger.call_out(250, 260, miles: 5)
  expect ledger.arrears() == [(1, 0, 2.50)] and ledger.payslip().statement.pay.miles == 7
}

// The times of the calls that are listed as unsupported claims, and as unclaimed.
fn Ledger.to_chase(self) -> (List<Minute>, List<Minute>) {
  payslip = @payslip()
  (
    payslip.unsupported_claims().map(refused => refused.entry.called_at),
    payslip.unclaimed_calls().map(slip => slip.called_at),
  )
}

test "what a correctable month has newly to chase is listed once, ahead of the month's own" {
  var ledger = always_on_call()
  ledger.submit(10, 20)
  ledger.records.slips.push(slip_at(50))
  ledger.close()
  ledger.close()
  for start in [600, 300, 100] {
    ledger.submit(Minute(start + 10), Minute(start + 20))
    ledger.records.slips.push(slip_at(Minute(start + 50)))
  }

  expect ledger.to_chase() == ([110, 310, 610], [150, 350, 650])
  expect ledger.outcome(3).payslip.corrections == Corrections {}
  ledger.close()
  expect ledger.to_chase() == ([], [])
}

test "a paid claim that loses its slip to a late one is listed as unsupported" {
  var ledger = always_on_call()
  ledger.call_out(100, 110)
  ledger.close()
  ledger.submit(95, 110)
  expect ledger.to_chase() == ([100], [])
}
