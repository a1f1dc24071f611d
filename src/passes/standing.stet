// Where one candidate stands on a given day. It's always worked out from her whole history, so a
// correction, such as an absence that's excused afterwards, is just a changed entry.
part history, history_lemmas

import time { Date }
import ./periods
import ./programme { Exam, NearMiss, Positive, Programme }

pub type Outcome =
  | passed
  | failed(missed_by: Positive?)  // The points that she lacked, if they're known.
  | absent
  | excused
  | exempt(until: Date?)  // This counts as a pass. It's dated when it was granted, on any day.
  // She sat, and the result isn't out. A Standing refuses this, since it holds only facts.
  | awaited

pub data Entry { date: Date, exam: Text, outcome: Outcome }

// An entry after today is left out. But an absence can be excused in advance, so that counts
// whatever its date.
pub fn Entry.counts_on(self, today: Date) -> Bool { @date <= today or @outcome is :excused }

// An unbroken period for which an exam counts as passed.
pub data Pass { since: Date, until: Date, is_exemption: Bool = false }

// A candidate's record in one exam.
pub data Progress {
  pass: Pass? = none,  // Her latest, which may have expired.
  attempts: Int = 0,
  extensions: Int = 0,  // Those that near misses in this exam have earned.
  last_failure: Date? = none,
}

pub type Standing {
  pub readonly programme: Frozen<Programme>,
  pub readonly today: Date,
  pub readonly stay_ends: Date,  // This includes the extensions that she has earned.
  pub readonly awarded: Date? = none,
  by_exam: Map<Text, Progress> = Map(),
  earned_today: List<NearMiss> = [],
  // By exam, the sittings that have a result or an absence, including any that's excused in
  // advance.
  recorded: Map<Text, Set<Date>> = Map(),
}
  // However her history went, she has never used more attempts than an exam allows.
  claim every name, progress in @by_exam {
    if @programme.exams.get(name) is some(exam) and exam.attempt_limit is some(limit) {
      progress.attempts <= limit
    }
  }
  claim every _, progress in @by_exam {
    if progress.pass is some(pass) { pass.since <= @today }
  }

pub type Refusal =
  | unknown_exam
  | no_such_sitting
  | sitting_over
  | already_recorded
  | stay_ended(Date)
  | no_attempts_left
  | waiting(failed_on: Date)
  | missing_prerequisite(Text)
  | ends_before_granted
  | result_awaited

pub Refusal is Shown {
  fn text(self) -> Text {
    match self {
      :unknown_exam => "the programme has no such exam"
      :no_such_sitting => "no sitting is listed on that day"
      :sitting_over => "that sitting is over"
      :already_recorded => "that sitting already has a result or an absence"
      :stay_ended(date) => "the stay ended on {date}"
      :no_attempts_left => "no attempts are left"
      :waiting(failed_on) => "the wait after the failure on {failed_on} isn't over"
      :missing_prerequisite(name) => "it needs a valid pass in {name} from an earlier day"
      :ends_before_granted => "the exemption ends before it was granted"
      :result_awaited => "its result is still awaited"
    }
  }
}

pub data RefusedEntry { entry: Entry, reason: Refusal }

pub RefusedEntry is Shown {
  fn text(self) -> Text { "{@entry.exam} on {@entry.date}: {@reason}" }
}

// Works out a candidate's standing at the end of `today`. `stay_ends` is the last day of the stay
// that she was first given. Her history can be in any order, and entries after today are left out,
// apart from excused absences. It fails at the earliest entry that the rules don't allow, since all
// that follows may rest on it.
pub fn Standing.new(
  programme: Frozen<Programme>,
  stay_ends: Date,
  history: [Entry],
  today: Date,
) -> Standing {
  claim if succeeds {
    identical(result.programme, programme) and result.today == today
  }

  // A history is accepted exactly when the rules allow each of its entries.
  claim succeeds == are_allowed(programme, stay_ends, in_order(history, today))

  // A result that's awaited is never taken for a pass, a failure or a sitting that she didn't
  // enter.
  claim if succeeds {
    every entry in history { entry.date > today or entry.outcome is not :awaited }
  }

  // A sitting from which she's excused is closed to her, however far ahead it is. Whatever offers a
  // sitting, or puts one in a route or a way, needs it to be unbarred.
  claim if succeeds {
    every entry in history {
      if entry.outcome is :excused and entry.date >= today {
        programme.exams.get(entry.exam) is some(exam) and not result.is_unbarred(exam, entry.date)
      }
    }
  }

  // Her attempts are her passes, failures and unexcused absences, and nothing else.
  claim if succeeds {
    every name: Text {
      result.progress(name).attempts == attempts_in(through(history, today), name)
    }
  }

  // Whatever else is in her history, each pass or exemption lasts for at least its whole term.
  claim if succeeds {
    every entry in history { entry.date > today or result.honours(entry) }
  }

  // Her passes and her stay have exactly the extensions that her near misses earned.
  claim if succeeds { result.follows_from(stay_ends, in_order(history, today)) }

  // She's qualified from the first day on which all her required passes were valid, and only then.
  claim if succeeds {
    is_award_day(programme, in_order(history, today), result.awarded)
  }

  // From today on, she may sit an exam exactly when her history would allow a result in it.
  claim if succeeds {
    every entry: Entry {
      if entry.date >= today {
        result.accepts(entry) == is_allowed(programme, stay_ends, in_order(history, today), entry)
      }
    }
  }

  var standing = Standing { programme, today, stay_ends }
  entries = in_order(history, today)
  for at, entry in entries {
    invariant standing.has_no_pass_after(entries.get(at)?.date else today)
    invariant identical(standing.programme, programme) and standing.today == today
    invariant every name: Text {
      standing.progress(name).attempts == attempts_in(entries[..at], name)
    }

    invariant every done in entries[..at] { standing.honours(done) }
    invariant standing.follows_from(stay_ends, entries[..at])
    invariant standing.remembers(entries[..at])
    invariant standing.knows_prerequisites(
      entries[..at],
      min(entries.get(at)?.date else today, today),
    )
    invariant every done in 0..at {
      is_allowed(programme, stay_ends, entries[..done], entries[done])
    }

    invariant is_award_day(programme, entries[..at], standing.awarded)
    invariant if standing.awarded is some(day) and at < entries.size { day <= entries[at].date }

    proof judged_alike(standing, stay_ends, entries[..at], entry)
    spec before = standing
    standing.record(entry) catch reason { fail RefusedEntry { entry, reason } }
    prove standing.follows_from(stay_ends, entries[..at + 1])
    prove standing.holds_all_on(entry.date)
      == all_last_until(programme, entries[..at + 1], entry.date)
    proof award_after_entry(programme, entries, at, before.awarded, standing.awarded)
    prove standing.remembers(entries[..at + 1])
    prove standing.knows_prerequisites(entries[..at + 1], min(entry.date, today)) by {
      if entry.date <= today {
        prerequisites_after_entry(before, standing, entries, at)
      } else {
        prerequisites_after_excuse(before, standing, entries, at)
      }
    }
  }

  prove every entry: Entry {
    if entry.date >= today {
      standing.accepts(entry) == is_allowed(programme, stay_ends, entries, entry)
    }
  } by {
    judged_alike(standing, stay_ends, entries, entry)
  }

  standing
}

// Returns the entries that count, in the order in which they take effect.
fn in_order(history: [Entry], today: Date) -> List<Entry> {
  claim is_permutation(result, counted(history, today))
  claim every entry in result { entry.date <= today or entry.outcome is :excused }
  claim every at in 0..result.size {
    every earlier in 0..at { result[earlier].date <= result[at].date }
  }

  // On one day, exemptions come first, and then passes.
  claim every at, entry in result {
    every earlier in result[..at] {
      earlier.date < entry.date or match entry.outcome {
        :exempt(_) => earlier.outcome is :exempt(_)
        :passed => earlier.outcome is :exempt(_) | :passed
        :failed(_) | :absent | :excused | :awaited => true
      }
    }
  }

  history.filter(entry => entry.counts_on(today)).sorted_by(entry => order(entry))
}

// Entries of one day are put in a fixed order, so that the order of the history never matters.
// Passes come before failures, so a near miss extends a pass from the same day.
fn order(entry: Entry) -> (Date, Int, Str) {
  rank = match entry.outcome {
    :exempt(_) => 0
    :passed => 1
    :failed(_) | :absent | :excused | :awaited => 2
  }

  (entry.date, rank, entry.exam[..])
}

pub fn Standing.progress(self, exam: Str) -> Progress { @by_exam.get(exam) else Progress {} }

// This goes by her latest pass, so it knows nothing of one that lapsed before that was gained.
pub fn Standing.has_valid_pass(self, exam: Str, date: Date) -> Bool {
  @progress(exam).pass is some(pass) and pass.since <= date <= pass.until
}

// A pass opens the next stage from the day after it was gained.
pub fn Standing.meets_prerequisite(self, prerequisite: Str, sitting: Date) -> Bool {
  @progress(prerequisite).pass is some(pass) and pass.since < sitting <= pass.until
}

// Returns the last day of the pass that she'd gain at a sitting that's still to come. A pass today
// would count before today's near misses, which would extend it, so it may outlast a later one.
pub fn Standing.next_pass_end(self, exam: Exam, sitting: Date) -> Date {
  claim never panics
  claim sitting == @today or result == exam.pass_valid_until(sitting)

  var end = exam.pass_valid_until(sitting)
  if sitting != @today { return end }
  for rule in @earned_today {
    if rule.extends_passes.has(exam.name) { end = periods.extended(end, rule.months) }
  }

  end
}

pub fn Standing.has_attempt_left(self, exam: Exam) -> Bool {
  limit = exam.attempt_limit else return true
  @progress(exam.name).attempts < limit
}

// Says whether a sitting has a result or an absence.
fn Standing.is_recorded(self, exam: Str, date: Date) -> Bool {
  @recorded.get(exam) is some(dates) and dates.has(date)
}

// Says why she may not sit an exam on a day, whatever passes she holds by then.
internal fn Standing.bar(self, exam: Exam, date: Date) -> Refusal? {
  claim (result is none) == @is_unbarred(exam, date)

  progress = @progress(exam.name)
  if @is_recorded(exam.name, date) { return :already_recorded }
  if not @has_attempt_left(exam) { return :no_attempts_left }
  if date > @stay_ends { return :stay_ended(@stay_ends) }
  if progress.last_failure is some(failed) and time.days_between(failed, date) < exam.wait_days {
    return :waiting(failed)
  }

  none
}

// Says why she may not sit an exam on a day, with the passes that she holds now.
pub fn Standing.refusal(self, exam: Exam, date: Date) -> Refusal? {
  claim (result is none) == (date >= @today and @may_sit(exam, date))

  if date < @today and exam.sittings.has(date) { return :sitting_over }
  @sitting_refusal(exam, date)
}

// She keeps only her latest pass and failure, so `date` can't be before either.
fn Standing.sitting_refusal(self, exam: Exam, date: Date) -> Refusal? {
  claim (result is none) == @may_sit(exam, date)

  if not exam.sittings.has(date) { return :no_such_sitting }
  if @bar(exam, date) is some(reason) { return reason }
  :missing_prerequisite(
    try exam.prerequisites.first_where(name => not @meets_prerequisite(name, date))
  )
}

// Returns the sittings from today on that she may enter, if nothing changes before them.
pub fn Standing.open_sittings(self, exam: Exam) -> List<Date> {
  claim every date in result { date >= @today and @may_sit(exam, date) }
  claim every date in exam.sittings {
    if date >= @today and @may_sit(exam, date) { result.has(date) }
  }

  exam.sittings.filter(date => date >= @today and @refusal(exam, date) is none)
}

fn Standing.entry_refusal(self, exam: Exam, entry: Entry) -> Refusal? {
  match entry.outcome {
    :passed | :failed(_) | :absent => @sitting_refusal(exam, entry.date)
    // It costs nothing, so it doesn't matter whether she could have sat.
    :excused => {
      if not exam.sittings.has(entry.date) { return :no_such_sitting }
      if @is_recorded(exam.name, entry.date) { :already_recorded } else { none }
    }
    :exempt(until) => if until is some(last) and last < entry.date {
      :ends_before_granted
    } else {
      none
    }
    :awaited => :result_awaited
  }
}

// Entries have to come in order of date.
fn Standing.record(edit self, entry: Entry) {
  proved require entry.date <= @today or entry.outcome is :excused
  proved require @has_no_pass_after(entry.date)
  claim @has_no_pass_after(entry.date)
  claim if fails { identical(self, old self) }

  // She's qualified exactly when all her required passes are valid on one day, and stays so.
  claim if old @awarded is not none { @awarded == old @awarded }
  claim if succeeds and old @awarded is none {
    if @holds_all_on(entry.date) { @awarded == entry.date } else { @awarded is none }
  }

  // Only a sitting that she took, or missed with no excuse, uses an attempt.
  claim if succeeds {
    every name: Text {
      @progress(name).attempts
        == (old self).progress(name).attempts
          + if name == entry.exam and is_attempt(entry.outcome) { 1 } else { 0 }
    }
  }

  // No entry takes a day from a pass that's still valid.
  claim every name: Text {
    if (old self).progress(name).pass is some(held) and held.until >= entry.date {
      @progress(name).pass is some(kept) and kept.since == held.since and kept.until >= held.until
    }
  }

  // Only passing an exam, or being exempted from it, gives a pass or brings one back.
  claim every name: Text {
    if not (old self).has_valid_pass(name, entry.date) and @has_valid_pass(name, entry.date) {
      name == entry.exam and entry.outcome is :passed | :exempt(_)
    }
  }

  // A pass or an exemption is valid from its day, for its whole term.
  claim if succeeds and @programme.exams.get(entry.exam) is some(exam) {
    if term_end(exam, entry) is some(end) {
      @progress(entry.exam).pass is some(pass) and pass.since <= entry.date <= end <= pass.until
    }
  }

  // It's never backdated, so no entry opens or closes a later stage on its own day.
  claim every name: Text {
    @meets_prerequisite(name, entry.date) == (old self).meets_prerequisite(name, entry.date)
  }

  // A result or an absence marks its sitting as recorded, and an exemption marks none.
  claim if succeeds {
    every name: Text {
      every date: Date {
        @is_recorded(name, date)
          == ((old self).is_recorded(name, date)
            or (is_sitting_of(entry, name) and date == entry.date))
      }
    }
  }

  // A sitting counts exactly when she was allowed to take it, and no fair excuse or exemption is
  // refused.
  claim succeeds == (old self).accepts(entry)

  // A failure starts a wait, and nothing else starts or ends one.
  claim if succeeds {
    every name: Text {
      if name == entry.exam and entry.outcome is :failed(_) {
        @progress(name).last_failure == entry.date
      } else {
        @progress(name).last_failure == (old self).progress(name).last_failure
      }
    }
  }

  // After the day of her award, no failure changes her stay or any pass.
  claim if old @awarded is some(day) and day < entry.date and entry.outcome is :failed(_) {
    @stay_ends == old @stay_ends
      and every name: Text { @progress(name).pass == (old self).progress(name).pass }
  }

  // A near miss earns exactly the extension that was promised, and nothing else earns one.
  spec due = (old self).extension_due(entry)

  claim if succeeds { @stay_ends == stay_after(old @stay_ends, due) }
  claim if succeeds {
    every name: Text {
      @progress(name).extensions
        == (old self).progress(name).extensions
          + if name == entry.exam and due is not none { 1 } else { 0 }
    }
  }

  // Only that extension, or the term of a new pass, makes a pass last longer.
  claim if succeeds and @programme.exams.get(entry.exam) is some(exam) {
    every name: Text {
      held = (old self).progress(name).pass
      if name == entry.exam and term_end(exam, entry) is some(end) {
        @progress(name).pass?.until == max(end, held?.until else end)
      } else {
        @progress(name).pass == pass_after(held, name, entry.date, due)
      }
    }
  }

  exam = @programme.exams.get(entry.exam) else fail Refusal.unknown_exam
  if @entry_refusal(exam, entry) is some(reason) { fail reason }

  earned = @extension_earned(exam, entry)
  @by_exam[entry.exam] = @progress(entry.exam).after(exam, entry)
  if entry.outcome is not :exempt(_) {
    _ = @recorded.get_or_insert(entry.exam, Set()).add(entry.date)
  }

  if earned is some(rule) {
    @extend(rule, entry)
    if entry.date == @today { @earned_today.push(rule) }
  }

  if @awarded is none and @programme.required.all(name => @has_valid_pass(name, entry.date)) {
    @awarded = entry.date
  }
}

// A voluntary retake earns nothing, or she could gain time by failing on purpose. Nor does a
// sitting after the day of her award, since an extension is there to let her finish.
fn Standing.extension_earned(self, exam: Exam, entry: Entry) -> NearMiss? {
  rule = try exam.near_miss
  :failed(some(missed_by)) = entry.outcome else return none
  if missed_by > rule.within_points or @progress(exam.name).extensions >= rule.times { return none }
  if @awarded is some(day) and day < entry.date { return none }
  if @has_valid_pass(exam.name, entry.date) { none } else { rule }
}

fn Standing.extend(edit self, rule: NearMiss, entry: Entry) {
  proved require @by_exam.has(entry.exam)
  claim identical(self, Standing { ..old self, stay_ends: @stay_ends, by_exam: @by_exam })
  claim @stay_ends == stay_after(old @stay_ends, rule)
  claim every name: Text {
    is_extended((old self).progress(name), @progress(name), name, rule, entry)
  }

  if rule.extends_stay { @stay_ends = periods.extended(@stay_ends, rule.months) }
  for name, edit progress in @by_exam {
    invariant every other: Text {
      before = (old self).progress(other)
      now = @by_exam.get(other) else Progress {}
      if _rest.has(other) { now == before } else { is_extended(before, now, other, rule, entry) }
    }

    if name == entry.exam { progress.extensions += 1 }
    if progress.pass is some(pass) and pass.until >= entry.date and rule.extends_passes.has(name) {
      progress.pass = Pass { ..pass, until: periods.extended(pass.until, rule.months) }
    }
  }
}

fn Progress.after(self, exam: Exam, entry: Entry) -> Progress {
  date = entry.date
  attempted = Progress { ..self, attempts: @attempts + 1 }
  match entry.outcome {
    :passed => attempted.with_pass(Pass { since: date, until: exam.pass_valid_until(date) })
    :failed(_) => Progress { ..attempted, last_failure: date }
    :absent => attempted
    :excused => self
    :exempt(until) =>
      @with_pass(Pass { since: date, until: until else periods.for_good, is_exemption: true })
    :awaited => panic("an awaited result is refused before it's recorded")
  }
}

// A pass that's gained while another is valid can only make it last longer.
fn Progress.with_pass(self, gained: Pass) -> Progress {
  held = @pass else return Progress { ..self, pass: gained }
  if held.until < gained.since { return Progress { ..self, pass: gained } }
  if held.until >= gained.until { return self }
  Progress { ..self, pass: Pass { ..gained, since: held.since } }
}
