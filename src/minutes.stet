// Time as the office counts it, in whole minutes.
import json { Json }
import sql { Row }
import time { YearMonth }

// Minutes since 1970 began in UTC. JSON and SQL see it as a timestamp.
pub type Minute = distinct Int

pub Minute is StandIn {
  rejection = "must be a whole minute, in 1970 or later"

  fn stand_in(self) -> Moment { @moment() }

  fn from_stand_in(take value: Moment) -> Minute? {
    if value < Moment.epoch() or value.micros() % 60_000_000 != 0 { return none }
    minute_of(value)
  }
}

pub fn Minute.moment(self) -> Moment { Moment.from_seconds(Int(self) * 60) }

// Returns the minute that `moment` falls in.
pub fn minute_of(moment: Moment) -> Minute { Minute(moment.micros().floor_div(60_000_000)) }

const start_of_year_10000: Minute = 253_402_300_800 / 60

// A time in a request's body, which RFC 3339 can give back in UTC. A stored shift's may be later.
pub type SentMinute = Minute where it < start_of_year_10000, "can't be after the year 9999 in UTC"

// Every such month's bounds are Minutes, in any time zone.
pub type Month = YearMonth where 1971 <= it.year <= 9998

// A span includes the minute at its start, and not the one at its end.
pub data Span is Json, Row { starts_at: Minute, ends_at: Minute }

pub fn Span.has(self, minute: Minute) -> Bool { @starts_at <= minute < @ends_at }

pub fn Span.minutes(self) -> Int { Int(@ends_at - @starts_at) }

pub spec fn covers(spans: [Span], minute: Minute) -> Bool {
  any span in spans { span.starts_at <= minute < span.ends_at }
}

// Says for each minute of `period` whether any of the spans has it. They may overlap, and be in any
// order.
pub fn coverage(spans: [Span], period: Span) -> List<Bool> {
  require period.starts_at <= period.ends_at
  claim result.size == period.minutes()
  claim every i in 0..result.size { result[i] == covers(spans, period.starts_at + Minute(i)) }

  var is_covered = List.filled(period.minutes(), false)
  for span in spans {
    from = Int(max(span.starts_at, period.starts_at) - period.starts_at)
    to = Int(min(span.ends_at, period.ends_at) - period.starts_at)
    for i in from..to { is_covered[i] = true }
  }

  is_covered
}

// Returns the stretches of `period` that none of the spans cover, earliest first.
pub fn gaps(spans: [Span], period: Span) -> List<Span> {
  require period.starts_at <= period.ends_at
  claim every minute: Minute {
    covers(result, minute)
      == (period.starts_at <= minute < period.ends_at and not covers(spans, minute))
  }

  var found = List<Span>()
  for i, is_covered in coverage(spans, period) {
    if not is_covered { add_minute(edit found, period.starts_at + Minute(i)) }
  }

  found
}

// Lengthens the last span if it ends just before `minute`, and otherwise starts a new one.
fn add_minute(edit spans: List<Span>, minute: Minute) {
  proved require every span in spans { span.starts_at < span.ends_at }
  claim every span in spans { span.starts_at < span.ends_at }
  claim every other: Minute {
    covers(spans, other) == (covers(old spans, other) or other == minute)
  }

  if edit spans.last() is some(last) and last.ends_at == minute {
    last.ends_at = minute + 1
  } else {
    spans.push(Span { starts_at: minute, ends_at: minute + 1 })
  }
}
