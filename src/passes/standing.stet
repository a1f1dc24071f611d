// Where one candidate stands on a given day. It's always worked out from her whole history, so a
// correction, such as an absence that's excused afterwards, is just a changed entry.
part entries, refusals, recording, history, history_lemmas

import time { Date }
import ./periods
import ./programme { Exam, NearMiss, Positive, Programme }

// An unbroken period for which an exam counts as passed.
pub data Pass { since: Date, until: Date, is_exemption: Bool = false }

// A candidate's record in one exam.
pub data Progress {
  pass: Pass? = none,  // Her latest, which may have expired.
  attempts: Int = 0,
  extensions: Int = 0,  // Those that near misses in this exam have earned.
  last_failure: Date? = none,
}

pub type Standing {
  pub readonly programme: Frozen<Programme>,
  pub readonly today: Date,
  pub readonly stay_ends: Date,  // This includes the extensions that she has earned.
  pub readonly awarded: Date? = none,
  by_exam: Map<Text, Progress> = Map(),
  earned_today: List<NearMiss> = [],
  // By exam, the sittings that have a result or an absence. An excused one may be after today.
  recorded: Map<Text, Set<Date>> = Map(),
}
  // However her history went, she has never used more attempts than an exam allows.
  claim every name, progress in @by_exam {
    if @programme.exams.get(name) is some(exam) and exam.attempt_limit is some(limit) {
      progress.attempts <= limit
    }
  }
  claim every _, progress in @by_exam {
    if progress.pass is some(pass) { pass.since <= @today }
  }

// Works out a candidate's standing at the end of `today`. `stay_ends` is the last day of the stay
// that she was first given. Her history can be in any order, and entries after today are left out,
// apart from excused absences. It fails at the earliest entry that the rules don't allow, since all
// that follows may rest on it.
pub fn Standing.new(
  programme: Frozen<Programme>,
  stay_ends: Date,
  history: [Entry],
  today: Date,
) -> Standing {
  claim if succeeds {
    identical(result.programme, programme) and result.today == today
  }

  // A history is accepted exactly when the rules allow each of its entries.
  claim succeeds == are_allowed(programme, stay_ends, in_order(history, today))

  // A result that's awaited is never taken for a pass, a failure or a sitting that she didn't
  // enter.
  claim if succeeds {
    every entry in history { entry.date > today or entry.outcome is not :awaited }
  }

  // A sitting from which she's excused is closed to her, however far ahead it is. Whatever offers a
  // sitting, or puts one in a route or a way, needs it to be unbarred.
  claim if succeeds {
    every entry in history {
      if entry.outcome is :excused and entry.date >= today {
        programme.exams.get(entry.exam) is some(exam) and not result.is_unbarred(exam, entry.date)
      }
    }
  }

  // Her attempts are her passes, failures and unexcused absences, and nothing else.
  claim if succeeds {
    every name: Text {
      result.progress(name).attempts == attempts_in(on_or_before(history, today), name)
    }
  }

  // Whatever else is in her history, each pass or exemption lasts for at least its whole term.
  claim if succeeds {
    every entry in history { entry.date > today or result.honours(entry) }
  }

  // Her passes and her stay have exactly the extensions that her near misses earned.
  claim if succeeds { result.follows_from(stay_ends, in_order(history, today)) }

  // She's qualified from the first day on which all her required passes were valid, and only then.
  claim if succeeds {
    is_award_day(programme, in_order(history, today), result.awarded)
  }

  // From today on, she may sit an exam exactly when her history would allow a result in it.
  claim if succeeds {
    every entry: Entry {
      if entry.date >= today {
        result.accepts(entry) == is_allowed(programme, stay_ends, in_order(history, today), entry)
      }
    }
  }

  var standing = Standing { programme, today, stay_ends }
  entries = in_order(history, today)
  for at, entry in entries {
    invariant standing.has_no_pass_after(entries.get(at)?.date else today)
    invariant identical(standing.programme, programme) and standing.today == today
    invariant every name: Text {
      standing.progress(name).attempts == attempts_in(entries[..at], name)
    }

    invariant every done in entries[..at] { standing.honours(done) }
    invariant standing.follows_from(stay_ends, entries[..at])
    invariant standing.remembers(entries[..at])
    invariant standing.knows_prerequisites(
      entries[..at],
      min(entries.get(at)?.date else today, today),
    )
    invariant every done in 0..at {
      is_allowed(programme, stay_ends, entries[..done], entries[done])
    }

    invariant is_award_day(programme, entries[..at], standing.awarded)
    invariant if standing.awarded is some(day) and at < entries.size { day <= entries[at].date }

    proof judged_alike(standing, stay_ends, entries[..at], entry)
    spec before = standing
    standing.record(entry) catch reason { fail RefusedEntry { entry, reason } }
    prove standing.follows_from(stay_ends, entries[..at + 1])
    prove standing.holds_all_on(entry.date)
      == all_last_until(programme, entries[..at + 1], entry.date)
    proof award_after_entry(programme, entries, at, before.awarded, standing.awarded)
    prove standing.remembers(entries[..at + 1])
    prove standing.knows_prerequisites(entries[..at + 1], min(entry.date, today)) by {
      if entry.date <= today {
        prerequisites_after_entry(before, standing, entries, at)
      } else {
        prerequisites_after_excuse(before, standing, entries, at)
      }
    }
  }

  prove every entry: Entry {
    if entry.date >= today {
      standing.accepts(entry) == is_allowed(programme, stay_ends, entries, entry)
    }
  } by {
    judged_alike(standing, stay_ends, entries, entry)
  }

  standing
}

pub fn Standing.progress(self, exam: Str) -> Progress { @by_exam.get(exam) else Progress {} }

// This goes by her latest pass, so it knows nothing of one that lapsed before that was gained.
pub fn Standing.has_valid_pass(self, exam: Str, date: Date) -> Bool {
  @progress(exam).pass is some(pass) and pass.since <= date <= pass.until
}

// A pass opens the next stage from the day after it was gained.
pub fn Standing.meets_prerequisite(self, prerequisite: Str, sitting: Date) -> Bool {
  @progress(prerequisite).pass is some(pass) and pass.since < sitting <= pass.until
}

// Returns the last day of the pass that she'd gain at a sitting that's still to come. A pass today
// would count before today's near misses, which would extend it, so it may outlast a later one.
pub fn Standing.next_pass_end(self, exam: Exam, sitting: Date) -> Date {
  claim never panics
  claim sitting == @today or result == exam.pass_valid_until(sitting)

  var end = exam.pass_valid_until(sitting)
  if sitting != @today { return end }
  for rule in @earned_today {
    if rule.extends_passes.has(exam.name) { end = periods.extended(end, rule.months) }
  }

  end
}

pub fn Standing.has_attempt_left(self, exam: Exam) -> Bool {
  limit = exam.attempt_limit else return true
  @progress(exam.name).attempts < limit
}

// Says whether a sitting has a result or an absence.
fn Standing.is_recorded(self, exam: Str, date: Date) -> Bool {
  @recorded.get(exam) is some(dates) and dates.has(date)
}
