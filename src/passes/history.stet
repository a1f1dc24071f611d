// The terms in which `Standing.new` and `Standing.record` are specified. Those that take a list of
// entries have it in the order in which they take effect. The terms for a whole history come first,
// and then those for a standing and one more entry.
part of standing

// Her entries through today count, and so does an excused absence whatever its date.
spec fn counted(history: [Entry], today: Date) -> [Entry] {
  history.filter(entry => entry.date <= today or entry.outcome is :excused)
}

spec fn attempts_in(entries: [Entry], exam: Str) -> Int {
  entries.count(entry => entry.exam == exam and is_attempt(entry.outcome))
}

// The last day of her latest pass in an exam, with its extensions.
spec fn pass_end(rules: Programme, entries: [Entry], name: Str) -> Date? {
  decreases (entries.size, 0)

  last = entries.last() else return none
  earlier = entries[..entries.size - 1]
  held = pass_end(rules, earlier, name)
  if last.exam == name
      and rules.exams.get(name) is some(exam)
      and term_end(exam, last) is some(end) {
    return max(end, held else end)
  }

  rule = earned_by(rules, earlier, last) else return held
  if held is some(end) and end >= last.date and rule.extends_passes.has(name) {
    periods.extended(end, rule.months)
  } else {
    held
  }
}

// The extension that an entry earns, if it follows these.
spec fn earned_by(rules: Programme, earlier: [Entry], entry: Entry) -> NearMiss? {
  decreases (earlier.size, 3)

  if entry.outcome is :failed(some(points))
      and rules.exams.get(entry.exam) is some(exam)
      and exam.near_miss is some(rule)
      and points <= rule.within_points
      and times_earned(rules, earlier, entry.exam) < rule.times
      and not (pass_end(rules, earlier, entry.exam) is some(end) and end >= entry.date)
      and not (any day: Date { day < entry.date and was_complete_on(rules, earlier, day) }) {
    rule
  } else {
    none
  }
}

spec fn times_earned(rules: Programme, entries: [Entry], name: Str) -> Int {
  decreases (entries.size, 0)

  last = entries.last() else return 0
  earlier = entries[..entries.size - 1]
  times_earned(rules, earlier, name)
    + if last.exam == name and earned_by(rules, earlier, last) is not none { 1 } else { 0 }
}

spec fn stay_end(rules: Programme, first_stay: Date, entries: [Entry]) -> Date {
  last = entries.last() else return first_stay
  earlier = entries[..entries.size - 1]
  stay_after(stay_end(rules, first_stay, earlier), earned_by(rules, earlier, last))
}

// Her passes, her stay and her count of extensions are what these entries give.
spec fn Standing.follows_from(self, first_stay: Date, entries: [Entry]) -> Bool {
  @stay_ends == stay_end(@programme, first_stay, entries) and every name: Text {
    @progress(name).pass?.until == pass_end(@programme, entries, name)
      and @progress(name).extensions == times_earned(@programme, entries, name)
  }
}

spec fn on_or_before(entries: [Entry], day: Date) -> [Entry] {
  entries.filter(entry => entry.date <= day)
}

// Every required exam has a pass from these entries that lasts until `day`.
spec fn all_last_until(rules: Programme, entries: [Entry], day: Date) -> Bool {
  decreases (entries.size, 1)

  every name in rules.required { pass_end(rules, entries, name) is some(end) and day <= end }
}

spec fn was_complete_on(rules: Programme, entries: [Entry], day: Date) -> Bool {
  decreases (entries.size, 2)

  all_last_until(rules, on_or_before(entries, day), day)
}

// `awarded` is the first day on which all her required passes were valid, or none if there's none.
spec fn is_award_day(rules: Programme, entries: [Entry], awarded: Date?) -> Bool {
  (if awarded is some(day) { was_complete_on(rules, entries, day) } else { true })
    and every day: Date {
      if was_complete_on(rules, entries, day) { awarded is some(first) and first <= day }
    }
}

// The rules allow an entry, if it follows these.
spec fn is_allowed(rules: Programme, first_stay: Date, earlier: [Entry], entry: Entry) -> Bool {
  exam = rules.exams.get(entry.exam) else return false
  date = entry.date
  if entry.outcome is :awaited { return false }
  if entry.outcome is :exempt(until) { return date <= (until else date) }

  is_unrecorded = exam.sittings.has(date) and every other in earlier {
    not (is_sitting_of(other, entry.exam) and other.date == date)
  }

  if entry.outcome is :excused { return is_unrecorded }

  is_unrecorded
    and date <= stay_end(rules, first_stay, earlier)
    and not (exam.attempt_limit is some(limit) and attempts_in(earlier, entry.exam) >= limit)
    and (every name in exam.prerequisites { was_gained_before(rules, earlier, name, date) })
    and every other in earlier {
      if is_failure_in(other, entry.exam) {
        time.epoch_day(date) >= time.epoch_day(other.date) + exam.wait_days
      }
    }
}

spec fn are_allowed(rules: Programme, first_stay: Date, entries: [Entry]) -> Bool {
  every at in 0..entries.size { is_allowed(rules, first_stay, entries[..at], entries[at]) }
}

spec fn is_sitting_of(entry: Entry, exam: Str) -> Bool {
  entry.exam == exam and entry.outcome is not :exempt(_)
}

spec fn is_failure_in(entry: Entry, exam: Str) -> Bool {
  entry.exam == exam and entry.outcome is :failed(_)
}

spec fn strictly_before(entries: [Entry], day: Date) -> [Entry] {
  entries.filter(entry => entry.date < day)
}

// The entries of earlier days give her a pass that's still valid on `day`.
spec fn was_gained_before(rules: Programme, entries: [Entry], name: Str, day: Date) -> Bool {
  pass_end(rules, strictly_before(entries, day), name) is some(end) and day <= end
}

spec fn is_attempt(outcome: Outcome) -> Bool { outcome is :passed | :failed(_) | :absent }

// The last day of the pass that an entry gives, if it gives one.
spec fn term_end(exam: Exam, entry: Entry) -> Date? {
  match entry.outcome {
    :passed => exam.pass_valid_until(entry.date)
    :exempt(until) => until else periods.for_good
    :failed(_) | :absent | :excused | :awaited => none
  }
}

spec fn Standing.honours(self, entry: Entry) -> Bool {
  if @programme.exams.get(entry.exam) is some(exam) and term_end(exam, entry) is some(end) {
    @progress(entry.exam).pass is some(pass) and pass.until >= end
  } else {
    true
  }
}

spec fn Standing.has_no_pass_after(self, date: Date) -> Bool {
  every name: Text {
    if @progress(name).pass is some(pass) { pass.since <= date }
  }
}

spec fn Standing.holds_all_on(self, date: Date) -> Bool {
  every name in @programme.required {
    @by_exam.get(name) is some(progress)
      and progress.pass is some(pass)
      and pass.since <= date <= pass.until
  }
}

// An excused absence needs only a listed sitting with no entry, and an exemption only a term.
spec fn Standing.accepts(self, entry: Entry) -> Bool {
  exam = @programme.exams.get(entry.exam) else return false
  match entry.outcome {
    :passed | :failed(_) | :absent => @may_sit(exam, entry.date)
    :excused => exam.sittings.has(entry.date) and not @is_recorded(entry.exam, entry.date)
    :exempt(until) => entry.date <= (until else entry.date)
    :awaited => false
  }
}

pub spec fn Standing.may_sit(self, exam: Exam, date: Date) -> Bool {
  exam.sittings.has(date) and @is_unbarred(exam, date) and every name in exam.prerequisites {
    @progress(name).pass is some(pass) and pass.since < date <= pass.until
  }
}

pub spec fn Standing.is_unbarred(self, exam: Exam, date: Date) -> Bool {
  progress = @progress(exam.name)
  date <= @stay_ends
    and not @is_recorded(exam.name, date)
    and (if exam.attempt_limit is some(limit) { progress.attempts < limit } else { true })
    and (if progress.last_failure is some(failed) {
      time.epoch_day(date) >= time.epoch_day(failed) + exam.wait_days
    } else {
      true
    })
}

// The extension that an entry should earn: she narrowly failed an exam in which she had no valid
// pass, no later than the day of her award, and hasn't yet earned it as often as she can.
spec fn Standing.extension_due(self, entry: Entry) -> NearMiss? {
  progress = @progress(entry.exam)
  if entry.outcome is :failed(some(points))
      and @programme.exams.get(entry.exam) is some(exam)
      and exam.near_miss is some(rule)
      and points <= rule.within_points
      and progress.extensions < rule.times
      and not (progress.pass is some(pass) and pass.until >= entry.date)
      and entry.date <= (@awarded else entry.date) {
    rule
  } else {
    none
  }
}

spec fn stay_after(stay_ends: Date, earned: NearMiss?) -> Date {
  if earned is some(rule) and rule.extends_stay {
    periods.extended(stay_ends, rule.months)
  } else {
    stay_ends
  }
}

// An extension on `date` lengthens just the passes that it names, and only if they're still valid.
spec fn pass_after(held: Pass?, exam: Str, date: Date, earned: NearMiss?) -> Pass? {
  if earned is some(rule)
      and rule.extends_passes.has(exam)
      and held is some(pass)
      and pass.until >= date {
    Pass { ..pass, until: periods.extended(pass.until, rule.months) }
  } else {
    held
  }
}

spec fn is_extended(
  before: Progress,
  after: Progress,
  exam: Str,
  rule: NearMiss,
  entry: Entry,
) -> Bool {
  after.pass == pass_after(before.pass, exam, entry.date, rule)
    and after.extensions == before.extensions + (if exam == entry.exam { 1 } else { 0 })
    and after.attempts == before.attempts
    and after.last_failure == before.last_failure
}
