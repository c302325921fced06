// What's shown of a month: the coordinator's report, and a chaplain's statement. Both are made from
// payslips, whether those were just worked out or saved at a close.
import format
import json { Json }
import ./matching { Slip }
import ./minutes { Month, Span }
import ./pay { Money, Pay, Terms }
import ./payslips { Arrears, Payslip, Statement, UnsupportedClaim }
import ./roster { Uncovered }
import ./swaps { Swap }

// ## The report

// The part of a report that has nothing private in it.
pub data Overview {
  month: Month,
  period: Span,
  closed_at: Moment?,
  terms: Terms,
  uncovered: List<Uncovered>,
}

pub Overview is Json {
  is_saved = true
  writes_null = true
}

pub data Payment is Json { chaplain_id: Int, pay: Pay, arrears_total: Money, due: Money }

pub data Report is Json {
  overview: format.Flat<Overview>,
  total: Money,
  payments: List<Payment>,
  unclaimed_calls: List<Slip>,
  unsupported_claims: List<UnsupportedClaim>,
  unsupported_next_month: List<UnsupportedClaim>,
  pending_swaps: List<Swap>,
}

pub fn Report.new(
  take overview: Overview,
  shares: [Share],
  take pending_swaps: List<Swap>,
) -> Report {
  Report {
    overview: format.Flat(overview),
    total: shares.sum(share => share.payment.due),
    payments: shares.map(share => share.payment),
    unclaimed_calls: shares.flat_map(share => share.late_calls)
      + shares.flat_map(share => share.own_calls),
    unsupported_claims: shares.flat_map(share => share.late_claims)
      + shares.flat_map(share => share.own_claims),
    unsupported_next_month: shares.flat_map(share => share.unsupported_next_month),
    pending_swaps,
  }
}

// A chaplain's part of a report, which is small enough to keep since it has no paid calls.
pub data Share {
  payment: Payment,
  late_calls: List<Slip>,
  late_claims: List<UnsupportedClaim>,
  own_calls: List<Slip>,
  own_claims: List<UnsupportedClaim>,
  unsupported_next_month: List<UnsupportedClaim>,
}

fn Share.new(payslip: Payslip) -> Share {
  Payslip { statement, unsupported_next_month, corrections } = payslip
  Share {
    payment: Payment {
      chaplain_id: statement.chaplain_id,
      pay: statement.pay,
      arrears_total: payslip.arrears_total(),
      due: payslip.due(),
    },
    late_calls: corrections.unclaimed_calls,
    late_claims: corrections.unsupported_claims,
    own_calls: statement.unclaimed_calls,
    own_claims: statement.unsupported_claims,
    unsupported_next_month,
  }
}

// How many chaplains' records and payslips are in memory at once.
const batch_size = 10

// Returns these chaplains' shares, in order. `payslips_for` is asked for a batch of them at a time.
pub fn gather_shares<E>(
  ids: [Int],
  payslips_for: fn([Int]) -> List<Payslip> fails E,
) -> List<Share> {
  var shares = List<Share>()
  for batch in ids.chunks(batch_size) {
    shares.append(payslips_for(batch).map(payslip => Share(payslip)))
  }

  shares
}

// ## A chaplain's statement

// A payslip as its chaplain sees it, with the late records to chase ahead of the month's own.
pub data FullStatement is Json {
  statement: format.Flat<Statement>,
  arrears: List<Arrears>,
  due: Money,
}

pub fn FullStatement.new(payslip: Payslip) -> FullStatement {
  statement = Statement {
    ..copy payslip.statement,
    unsupported_claims: payslip.unsupported_claims(),
    unclaimed_calls: payslip.unclaimed_calls(),
  }

  FullStatement {
    statement: format.Flat(statement),
    arrears: payslip.corrections.arrears,
    due: payslip.due(),
  }
}
