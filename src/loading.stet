// Loads what a month is worked out from, for each of some chaplains.
import server/db { Tx }
import server/http { SignedIn }
import ./access
import ./carryover { Carryover }
import ./closed_months
import ./matching { Claim, Slip }
import ./minutes { Span }
import ./past { ClosedMonth, CorrectableMonth, Past }
import ./payslips { Payslip, Statement }
import ./roster { Shift }
import ./statements { Records }

// The records that bear on the claims that arrived in `period`.
pub fn load_records(
  edit tx: Tx,
  user: SignedIn<Text>,
  period: Span,
  ids: [Int],
) -> Map<Int, Records> {
  var records = Map.of(ids, id => (id, Records {}))

  // A call in the period's last hours may be answered by a claim from after it.
  (since, until) = (period.starts_at, period.ends_at + matching.reach)
  for entry in tx.all<Claim>("""
    select * from {access.claims_of(user)}
    where chaplain_id = any({ids}) and arrived_at >= {since} and arrived_at < {until}
    """) {
    records[entry.chaplain_id].claims.push(entry)
  }

  (from, to) = (since - matching.reach, until + matching.tolerance)
  for slip in tx.all<Slip>("""
    select * from {access.slips_of(user)}
    where chaplain_id = any({ids}) and called_at >= {from} and called_at < {to}
    """) {
    records[slip.chaplain_id].slips.push(slip)
  }

  for shift in tx.all<Shift>("""
    select * from {access.shifts()}
    where chaplain_id = any({ids}) and ends_at > {from} and starts_at < {to}
    """) {
    records[shift.chaplain_id].shifts.push(shift.span())
  }

  records
}

// What the user may see of each chaplain's closed months.
pub fn load_pasts(
  edit tx: Tx,
  user: SignedIn<Text>,
  last_settled: ClosedMonth?,
  correctable: [ClosedMonth],
  ids: [Int],
) -> Map<Int, Past> {
  var pasts = Map.of(ids, id => (id, Past {}))
  if last_settled is some(last) {
    for slip in closed_months.calls_listed_by(edit tx, user, last.month, ids) {
      pasts[slip.chaplain_id].last_settled.listed_calls.push(slip)
    }

    for statement in closed_months.settled_statements(edit tx, user, last.month, ids) {
      id = statement.chaplain_id
      pasts[id].last_settled.carryover = load_carryover(edit tx, user, last, statement)
    }
  }

  for closed in correctable {
    var saved = Map<Int, Payslip>()
    for payslip in closed_months.payslips(edit tx, user, closed.month, ids) {
      saved[payslip.statement.chaplain_id] = payslip
    }

    for id in ids {
      // A chaplain who joined after the close has no statement, and was paid nothing.
      payslip = saved.swap_remove(id) else Payslip { statement: Statement.blank(id) }
      pasts[id].correctable.push(CorrectableMonth { closed, payslip })
    }
  }

  pasts
}

// What a settled month hands on, given a chaplain's statement for it.
fn load_carryover(
  edit tx: Tx,
  user: SignedIn<Text>,
  settled: ClosedMonth,
  take statement: Statement,
) -> Carryover {
  id = statement.chaplain_id

  // allow(may-not-terminate): each call goes back one closed month
  Carryover(settled.period.ends_at, statement, () => {
    earlier = try closed_months.last_before(edit tx, settled.month)
    own = try closed_months.settled_statements(edit tx, user, earlier.month, [id]).first()
    load_carryover(edit tx, user, earlier, own)
  })
}
