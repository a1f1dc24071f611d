// Why recording one entry at a time gives what history.stet says of them all.
part of standing

// It's enough to look for the award on the days that have an entry.
proof fn award_after_entry(rules: Programme, entries: [Entry], at: Int, was: Date?, now: Date?) {
  require 0 <= at < entries.size
  require every earlier in entries[..at] { earlier.date <= entries[at].date }
  require is_award_day(rules, entries[..at], was)
  require if was is some(day) {
    now == was and day <= entries[at].date
  } else if all_last_until(rules, entries[..at + 1], entries[at].date) {
    now == entries[at].date
  } else {
    now is none
  }

  claim is_award_day(rules, entries[..at + 1], now)

  after = entries[..at + 1]
  date = entries[at].date

  // The new entry changes nothing about earlier days, and counts on all the rest.
  prove every day: Date {
    if day < date { on_or_before(after, day) == on_or_before(entries[..at], day) }
  }

  prove every day: Date {
    if day >= date { on_or_before(after, day) == after }
  }
}

// She has each of these sittings on record, and her latest failure in each exam.
spec fn Standing.remembers(self, entries: [Entry]) -> Bool {
  opaque
  every name: Text {
    is_latest(@progress(name).last_failure, entries.filter(entry => is_failure_in(entry, name)))
      and every date: Date {
        @is_recorded(name, date)
          == any entry in entries { is_sitting_of(entry, name) and entry.date == date }
      }
  }
}

// From the `first` day on, her latest passes are enough to say which prerequisites she meets.
spec fn Standing.knows_prerequisites(self, entries: [Entry], first: Date) -> Bool {
  every name: Text {
    every day: Date {
      if day >= first {
        @meets_prerequisite(name, day) == was_gained_before(@programme, entries, name, day)
      }
    }
  }
}

spec fn is_latest(latest: Date?, entries: [Entry]) -> Bool {
  day = latest else return entries.is_empty()
  (every entry in entries { entry.date <= day }) and any entry in entries { entry.date == day }
}

proof fn prerequisites_after_entry(before: Standing, after: Standing, entries: [Entry], at: Int) {
  require 0 <= at < entries.size, identical(after.programme, before.programme)
  require every earlier in entries[..at] { earlier.date <= entries[at].date }
  require before.knows_prerequisites(entries[..at], entries[at].date)
  require after.has_no_pass_after(entries[at].date)
  require every name: Text {
    after.meets_prerequisite(name, entries[at].date)
        == before.meets_prerequisite(name, entries[at].date)
      and after.progress(name).pass?.until == pass_end(after.programme, entries[..at + 1], name)
  }

  claim after.knows_prerequisites(entries[..at + 1], entries[at].date)

  date = entries[at].date
  prove strictly_before(entries[..at + 1], date) == strictly_before(entries[..at], date)
  prove every day: Date {
    if day > date { strictly_before(entries[..at + 1], day) == entries[..at + 1] }
  }
}

// An absence that's excused in advance changes nothing about the days before it, or those after.
proof fn prerequisites_after_excuse(before: Standing, after: Standing, entries: [Entry], at: Int) {
  require 0 <= at < entries.size, identical(after.programme, before.programme)
  require every earlier in entries[..at] { earlier.date <= entries[at].date }
  require entries[at].outcome is :excused
  require before.knows_prerequisites(entries[..at], before.today)
  require every name: Text { after.progress(name).pass == before.progress(name).pass }
  claim after.knows_prerequisites(entries[..at + 1], before.today)

  date = entries[at].date
  prove every day: Date {
    if day > date {
      strictly_before(entries[..at + 1], day) == entries[..at + 1]
        and strictly_before(entries[..at], day) == entries[..at]
    }
  }

  prove every name: Text {
    pass_end(after.programme, entries[..at + 1], name)
      == pass_end(after.programme, entries[..at], name)
  }
}

proof fn judged_alike(standing: Standing, first_stay: Date, earlier: [Entry], entry: Entry) {
  require standing.remembers(earlier), standing.knows_prerequisites(earlier, entry.date)
  require standing.follows_from(first_stay, earlier)
  require standing.progress(entry.exam).attempts == attempts_in(earlier, entry.exam)
  claim standing.accepts(entry) == is_allowed(standing.programme, first_stay, earlier, entry)

  unfold standing.remembers(earlier)
  progress = standing.progress(entry.exam)
  prove is_latest(progress.last_failure, earlier.filter(other => is_failure_in(other, entry.exam)))
  if progress.last_failure is some(failed) {
    prove every other in earlier {
      if is_failure_in(other, entry.exam) { time.epoch_day(other.date) <= time.epoch_day(failed) }
    } by {
      time.epoch_day_is_monotonic(failed, other.date)
    }

    prove any other in earlier { is_failure_in(other, entry.exam) and other.date == failed }
  }
}
