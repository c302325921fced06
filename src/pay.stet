// Turns one chaplain's shifts and calls into paid minutes, and those into money.
import json { Json }
import sql { Row }
import ./matching { TotalMiles }
import ./minutes { Minute, Span, covers }
import ./visits { MinimumMinutes, PaidCall }

pub type Money = Decimal(2)
pub type HourlyRate = Money where 0 <= it <= 1_000_000
pub type MileageRate = Decimal(3) where 0 <= it <= 100_000

pub data Terms is Json, Row {
  standby_per_hour: HourlyRate,
  callout_per_hour: HourlyRate,
  per_mile: MileageRate,
  minimum_minutes: MinimumMinutes,
}

pub data PaidTime { standby_minutes: Size, callout_minutes: Size }

pub spec fn is_callout(calls: [PaidCall], minute: Minute) -> Bool {
  any call in calls { call.is_attending(minute) or call.is_in_minimum(minute) }
}

// Counts the minutes of `period` that earn each rate. Shifts may overlap, and so may calls.
pub fn paid_time(period: Span, shifts: [Span], calls: [PaidCall]) -> PaidTime {
  require period.starts_at <= period.ends_at
  spec start = period.starts_at
  spec all = range_list(0, period.minutes())

  claim result.callout_minutes == all.count(i => is_callout(calls, start + Minute(i)))
  claim result.standby_minutes == all.count(
    i => covers(shifts, start + Minute(i)) and not is_callout(calls, start + Minute(i))
  )

  // No minute earns both rates, or either of them twice, and none that's owed is left unpaid.
  claim result.standby_minutes + result.callout_minutes
    == all.count(i => covers(shifts, start + Minute(i)) or is_callout(calls, start + Minute(i)))

  on_call = minutes.coverage(shifts, period)
  called_out = minutes.coverage(calls.map(call => call.paid_span()), period)
  var standby_minutes = 0, callout_minutes = 0
  for i in 0..period.minutes() {
    if called_out[i] { callout_minutes += 1 } else if on_call[i] { standby_minutes += 1 }
  }

  PaidTime { standby_minutes, callout_minutes }
}

pub data Pay is Json {
  standby_minutes: Int,
  callout_minutes: Int,
  miles: TotalMiles,
  standby: Money,
  callout: Money,
  mileage: Money,
  total: Money,
}

pub const nothing = Pay {
  standby_minutes: 0,
  callout_minutes: 0,
  miles: 0,
  standby: 0,
  callout: 0,
  mileage: 0,
  total: 0,
}

pub fn Pay.minus(self, other: Pay) -> Pay {
  Pay {
    standby_minutes: @standby_minutes - other.standby_minutes,
    callout_minutes: @callout_minutes - other.callout_minutes,
    miles: @miles - other.miles,
    standby: @standby - other.standby,
    callout: @callout - other.callout,
    mileage: @mileage - other.mileage,
    total: @total - other.total,
  }
}

// Whether `amount` is `exact / divisor` pennies, to the nearest, with a half rounded up.
spec fn rounds(amount: Money, exact: Int, divisor: Int) -> Bool {
  -divisor < 2 * (amount.units * divisor - exact) <= divisor
}

pub spec fn is_priced(pay: Pay, terms: Terms) -> Bool {
  rounds(pay.standby, terms.standby_per_hour.units * pay.standby_minutes, 60)
    and rounds(pay.callout, terms.callout_per_hour.units * pay.callout_minutes, 60)
    and rounds(pay.mileage, terms.per_mile.units * pay.miles.units, 100)
    and pay.total == pay.standby + pay.callout + pay.mileage
}

// Each of the three amounts is rounded once, for the whole month.
pub fn price(time: PaidTime, miles: TotalMiles, terms: Terms) -> Pay {
  require miles >= 0
  claim result.standby_minutes == time.standby_minutes
    and result.callout_minutes == time.callout_minutes
    and result.miles == miles
  claim is_priced(result, terms)

  standby = by_the_hour(terms.standby_per_hour, time.standby_minutes)
  callout = by_the_hour(terms.callout_per_hour, time.callout_minutes)
  mileage = Money.units(terms.per_mile.units * miles.units).div(100, :half_up)
  Pay {
    standby_minutes: time.standby_minutes,
    callout_minutes: time.callout_minutes,
    miles,
    standby,
    callout,
    mileage,
    total: standby + callout + mileage,
  }
}

fn by_the_hour(rate: Money, minutes_paid: Size) -> Money { (rate * minutes_paid).div(60, :half_up) }
