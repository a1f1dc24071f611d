// Periods that are counted in calendar months. A period includes its first and its last day.
import time { Date }

pub type Months = Int where it >= 1

// The last day of something that never expires. It's the calendar's last day, so such a pass is
// valid on every date, and so is one whose lifetime runs past the year 9999.
pub const for_good = Date { year: 9999, month: 12, day: 31 }

// Returns the last day of a period that begins on `first`. That's the day before the same date in a
// later month, or the end of that month if it has no such date, as in Japan's Civil Code (art.
// 143).
pub fn last_day(first: Date, months: Months) -> Date {
  claim result >= first

  anniversary = first.plus_months(months) else return for_good
  if anniversary.day < first.day { return anniversary }
  anniversary.plus_days(-1) else panic("the period's first day is earlier")
}

// Returns the new last day of a period that was to end on `last`.
pub fn extended(last: Date, months: Months) -> Date {
  claim result >= last

  first_added = last.plus_days(1) else return for_good
  last_day(first_added, months)
}
