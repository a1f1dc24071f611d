// Why recording one entry at a time gives what history.stet says of them all.
part of standing

// It's enough to look for the award on the days that have an entry.
proof fn award_after_entry(rules: Programme, entries: [Entry], at: Int, was: Date?, now: Date?) {
  require 0 <= at < entries.size
  require every earlier in entries[..at] { earlier.date <= entries[at].date }
  require is_award_day(rules, entries[..at], was)
  require if was is some(day) {
    now == was and day <= entries[at].date
  } else if all_last_until(rules, entries[..at + 1], entries[at].date) {
    now == entries[at].date
  } else {
    now is none
  }

  claim is_award_day(rules, entries[..at + 1], now)

  after = entries[..at + 1]
  date = entries[at].date

  // The new entry changes nothing about earlier days, and counts on all the rest.
  prove every day: Date {
    if day < date { through(after, day) == through(entries[..at], day) }
  }

  prove every day: Date {
    if day >= date { through(after, day) == after }
  }
}

// What she has on record is enough to judge an entry from `date` on, without reading these again.
spec fn Standing.remembers(self, entries: [Entry], date: Date) -> Bool {
  opaque
  every name: Text {
    is_latest(@progress(name).last_sitting, entries.filter(entry => is_sitting_of(entry, name)))
      and is_latest(
        @progress(name).last_failure,
        entries.filter(entry => is_failure_in(entry, name)),
      )
      and @meets_prerequisite(name, date) == was_gained_before(@programme, entries, name, date)
  }
}

spec fn is_latest(latest: Date?, entries: [Entry]) -> Bool {
  day = latest else return entries.is_empty()
  (every entry in entries { entry.date <= day }) and any entry in entries { entry.date == day }
}

proof fn remembers_on_later_day(standing: Standing, entries: [Entry], date: Date, later: Date) {
  require standing.remembers(entries, date), date <= later, standing.has_no_pass_after(date)
  require every entry in entries { entry.date <= date }
  require every name: Text {
    standing.progress(name).pass?.until == pass_end(standing.programme, entries, name)
  }

  claim standing.remembers(entries, later)

  prove if date < later { up_to(entries, later) == entries }
}

proof fn judged_alike(standing: Standing, first_stay: Date, earlier: [Entry], entry: Entry) {
  require standing.remembers(earlier, entry.date), standing.follows_from(first_stay, earlier)
  require standing.progress(entry.exam).attempts == attempts_in(earlier, entry.exam)
  require every other in earlier { other.date <= entry.date }
  require standing.excused_ahead.is_empty()
  claim standing.accepts(entry) == is_allowed(standing.programme, first_stay, earlier, entry)

  unfold standing.remembers(earlier, entry.date)
  progress = standing.progress(entry.exam)
  prove is_latest(progress.last_sitting, earlier.filter(other => is_sitting_of(other, entry.exam)))
  prove is_latest(progress.last_failure, earlier.filter(other => is_failure_in(other, entry.exam)))
  prove (progress.last_sitting != entry.date) == every other in earlier {
    not (is_sitting_of(other, entry.exam) and other.date == entry.date)
  }

  if progress.last_failure is some(failed) {
    prove every other in earlier {
      if is_failure_in(other, entry.exam) { time.epoch_day(other.date) <= time.epoch_day(failed) }
    } by {
      time.epoch_day_is_monotonic(failed, other.date)
    }

    prove any other in earlier { is_failure_in(other, entry.exam) and other.date == failed }
  }
}

proof fn closed_by_excuses(before: Standing, after: Standing, excuses: [Entry], entry: Entry) {
  require before.excused_ahead.is_empty()
  require identical(after, Standing { ..before, excused_ahead: after.excused_ahead })
  require (after.excused_ahead.get(entry.exam) is some(dates) and dates.has(entry.date))
    == has_sitting(excuses, entry.exam, entry.date)
  claim after.accepts(entry) == (before.accepts(entry) and not is_closed_by(excuses, entry))
}
