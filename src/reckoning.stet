// Works out an open month for one chaplain, from their records and their closed months. It reworks
// the correctable months, draws up the month's own statement, and adds the corrections.
import ./arrears { are_distinct, are_sound, is_made_up, is_sound }
import ./carryover { Carryover }
import ./chasing { is_newly_unclaimed, is_newly_unsupported }
import ./matching { Slip }
import ./minutes { Minute, Span }
import ./past { Past, correctable_count }
import ./payslips { Corrections, Payslip, Statement, UnsupportedClaim }
import ./statements { DatedTerms, Records }

// `reworked` has each correctable month as it now stands, oldest first.
pub data Reckoning { payslip: Payslip, reworked: List<Carryover> }

// The statement of the month, if any, that can't be corrected once this one has closed.
pub fn Reckoning.newly_settled(self) -> Statement? {
  if @reworked.size == correctable_count { @reworked[0].statement } else { none }
}

// `records` begin with the first correctable month. `open_since` is where the last one ends, or
// where records begin if there's none.
pub fn reckon(
  chaplain_id: Int,
  month: Span,
  open_since: Minute,
  history: [DatedTerms],
  past: Past,
  records: Records,
) -> Reckoning {
  spec months = past.correctable
  spec corrected = result.payslip.corrections

  claim result.reworked.size == months.size and are_sound(result.reworked, past, records)

  // Being late gains nothing and loses nothing, and nothing is paid twice.
  claim if month.starts_at == open_since and are_distinct(months) {
    every i in 0..months.size {
      is_made_up(months[i], months, corrected.arrears, result.reworked[i].statement)
    }
  }

  claim every entry in corrected.arrears {
    month.starts_at == open_since and any earlier in months { earlier.closed.month == entry.month }
  }

  // The first open month follows on from the reworked ones.
  claim if month.starts_at == open_since {
    terms = statements.terms_at(history, open_since)
    is_sound(
      result.payslip.statement,
      month,
      terms,
      result.reworked.last() else past.last_settled.carryover,
      records,
    )
  }

  // No call or claim is hidden from the coordinator, and none is listed again without cause.
  claim every slip: Slip {
    corrected.unclaimed_calls.has(slip)
      == (month.starts_at == open_since
        and is_newly_unclaimed(slip, past, records, result.reworked, result.payslip.statement))
  }

  claim every refused: UnsupportedClaim {
    corrected.unsupported_claims.has(refused)
      == (month.starts_at == open_since and is_newly_unsupported(refused, months, result.reworked))
  }

  reworked = arrears.rework(chaplain_id, past, records)
  open_months = Span { starts_at: open_since, ends_at: month.ends_at }
  last_closed = reworked.last() else past.last_settled.carryover
  own = statements.draw_up(
    chaplain_id,
    month,
    history,
    last_closed,
    records.bearing_on(open_months),
  )

  corrections = if month.starts_at == open_since {
    Corrections {
      arrears: arrears.find_arrears(past.correctable, reworked),
      unsupported_claims: chasing.newly_unsupported(past.correctable, reworked),
      unclaimed_calls: chasing.newly_unclaimed(past, records, reworked, own.statement),
    }
  } else {
    Corrections {}
  }

  Reckoning { payslip: Payslip { ..own, corrections }, reworked }
}
