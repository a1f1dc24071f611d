// Periods that are counted in calendar months. A period includes its first and its last day.
import time { Date }

pub type Months = Int where it >= 1

// The last day of something that never expires. It's the calendar's last day, so such a pass is
// valid on every date, and so is one whose lifetime runs past the year 9999.
pub const for_good = Date { year: 9999, month: 12, day: 31 }

// Returns the last day of a period that begins on `first`. That's the day before the same date in a
// later month, or the end of that month if it has no such date, as in Japan's Civil Code (art.
// 143).
pub fn last_day(first: Date, months: Months) -> Date {
  claim never panics
  claim result >= first
  claim every date: Date {
    (date <= result) == is_before_anniversary(date, first, months)
  }

  proof days_are_counted_in_order()
  anniversary = first.plus_months(months) else return for_good
  if anniversary.day < first.day { return anniversary }
  anniversary.plus_days(-1) else panic("the period's first day is earlier")
}

// Returns the new last day of a period that was to end on `last`.
pub fn extended(last: Date, months: Months) -> Date {
  claim never panics
  claim result >= last
  claim result > last or result == for_good
  claim if last.plus_days(1) is some(next) { result == last_day(next, months) }

  first_added = last.plus_days(1) else return for_good
  last_day(first_added, months)
}

// The anniversary needn't be a real date: every day of February is before February 31.
spec fn is_before_anniversary(date: Date, first: Date, months: Int) -> Bool {
  elapsed = (date.year - first.year) * 12 + date.month - first.month
  elapsed < months or (elapsed == months and date.day < first.day)
}

// A period that begins later never ends earlier. The search for a route depends on this.
pub proof fn later_start_ends_no_earlier(first: Date, later: Date, months: Months) {
  require first <= later
  claim last_day(first, months) <= last_day(later, months)
}

proof fn days_are_counted_in_order() {
  claim every a: Date {
    every b: Date { (a < b) == (time.epoch_day(a) < time.epoch_day(b)) }
  }

  claim every a: Date { -719_528 <= time.epoch_day(a) <= 2_932_896 }
}
