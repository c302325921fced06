// When the office's months begin and end.
import settings
import time { YearMonth }
import zone { Zone }
import ./minutes { Minute, Month }
import ./past { ClosedMonth }

// Months begin at midnight in the office's time zone. But the first open one begins where the last
// closed one ended, so that no minute is lost or paid twice if the zone is changed.
pub fn start_of(month: YearMonth, last_closed: ClosedMonth?) -> Minute {
  if last_closed is some(last) and month == month_after(last.month) { return last.period.ends_at }
  minutes.minute_of(settings.Given<Zone>.get().start_of_day(month.first_day()))
}

pub fn month_of(minute: Minute) -> YearMonth {
  settings.Given<Zone>.get().to_local(minute.moment()).date.year_month()
}

pub fn month_after(month: Month) -> YearMonth {
  month.plus_months(1) else panic("a Month is before the year 9999")
}
