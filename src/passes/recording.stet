// How one entry changes a standing: her attempts, passes, waits, extensions and award.
part of standing

// Entries have to come in order of date.
fn Standing.record(edit self, entry: Entry) {
  proved require entry.date <= @today or entry.outcome is :excused
  proved require @has_no_pass_after(entry.date)
  claim @has_no_pass_after(entry.date)
  claim if fails { identical(self, old self) }

  // She's qualified exactly when all her required passes are valid on one day, and stays so.
  claim if old @awarded is not none { @awarded == old @awarded }
  claim if succeeds and old @awarded is none {
    if @holds_all_on(entry.date) { @awarded == entry.date } else { @awarded is none }
  }

  // Only a sitting that she took, or missed with no excuse, uses an attempt.
  claim if succeeds {
    every name: Text {
      @progress(name).attempts
        == (old self).progress(name).attempts
          + if name == entry.exam and is_attempt(entry.outcome) { 1 } else { 0 }
    }
  }

  // No entry takes a day from a pass that's still valid.
  claim every name: Text {
    if (old self).progress(name).pass is some(held) and held.until >= entry.date {
      @progress(name).pass is some(kept) and kept.since == held.since and kept.until >= held.until
    }
  }

  // Only passing an exam, or being exempted from it, gives a pass or brings one back.
  claim every name: Text {
    if not (old self).has_valid_pass(name, entry.date) and @has_valid_pass(name, entry.date) {
      name == entry.exam and entry.outcome is :passed | :exempt(_)
    }
  }

  // A pass or an exemption is valid from its day, for its whole term.
  claim if succeeds and @programme.exams.get(entry.exam) is some(exam) {
    if term_end(exam, entry) is some(end) {
      @progress(entry.exam).pass is some(pass) and pass.since <= entry.date <= end <= pass.until
    }
  }

  // It's never backdated, so no entry opens or closes a later stage on its own day.
  claim every name: Text {
    @meets_prerequisite(name, entry.date) == (old self).meets_prerequisite(name, entry.date)
  }

  // A result or an absence marks its sitting as recorded, and an exemption marks none.
  claim if succeeds {
    every name: Text {
      every date: Date {
        @is_recorded(name, date)
          == ((old self).is_recorded(name, date)
            or (is_sitting_of(entry, name) and date == entry.date))
      }
    }
  }

  // A sitting counts exactly when she was allowed to take it, and no fair excuse or exemption is
  // refused.
  claim succeeds == (old self).accepts(entry)

  // A failure starts a wait, and nothing else starts or ends one.
  claim if succeeds {
    every name: Text {
      if name == entry.exam and entry.outcome is :failed(_) {
        @progress(name).last_failure == entry.date
      } else {
        @progress(name).last_failure == (old self).progress(name).last_failure
      }
    }
  }

  // After the day of her award, no failure changes her stay or any pass.
  claim if old @awarded is some(day) and day < entry.date and entry.outcome is :failed(_) {
    @stay_ends == old @stay_ends
      and every name: Text { @progress(name).pass == (old self).progress(name).pass }
  }

  // A near miss earns exactly the extension that was promised, and nothing else earns one.
  spec due = (old self).extension_due(entry)

  claim if succeeds { @stay_ends == stay_after(old @stay_ends, due) }
  claim if succeeds {
    every name: Text {
      @progress(name).extensions
        == (old self).progress(name).extensions
          + if name == entry.exam and due is not none { 1 } else { 0 }
    }
  }

  // Only that extension, or the term of a new pass, makes a pass last longer.
  claim if succeeds and @programme.exams.get(entry.exam) is some(exam) {
    every name: Text {
      held = (old self).progress(name).pass
      if name == entry.exam and term_end(exam, entry) is some(end) {
        @progress(name).pass?.until == max(end, held?.until else end)
      } else {
        @progress(name).pass == pass_after(held, name, entry.date, due)
      }
    }
  }

  exam = @programme.exams.get(entry.exam) else fail Refusal.unknown_exam
  if @entry_refusal(exam, entry) is some(reason) { fail reason }

  earned = @extension_earned(exam, entry)
  @by_exam[entry.exam] = @progress(entry.exam).after(exam, entry)
  if entry.outcome is not :exempt(_) {
    _ = @recorded.get_or_insert(entry.exam, Set()).add(entry.date)
  }

  if earned is some(rule) {
    @extend(rule, entry)
    if entry.date == @today { @earned_today.push(rule) }
  }

  if @awarded is none and @programme.required.all(name => @has_valid_pass(name, entry.date)) {
    @awarded = entry.date
  }
}

// A voluntary retake earns nothing, or she could gain time by failing on purpose. Nor does a
// sitting after the day of her award, since an extension is there to let her finish. A renewal that
// she needs is no exception: need shifts when dates are added, and a granted extension mustn't.
fn Standing.extension_earned(self, exam: Exam, entry: Entry) -> NearMiss? {
  rule = try exam.near_miss
  :failed(some(missed_by)) = entry.outcome else return none
  if missed_by > rule.within_points or @progress(exam.name).extensions >= rule.times { return none }
  if @awarded is some(day) and day < entry.date { return none }
  if @has_valid_pass(exam.name, entry.date) { none } else { rule }
}

fn Standing.extend(edit self, rule: NearMiss, entry: Entry) {
  proved require @by_exam.has(entry.exam)
  claim identical(self, Standing { ..old self, stay_ends: @stay_ends, by_exam: @by_exam })
  claim @stay_ends == stay_after(old @stay_ends, rule)
  claim every name: Text {
    is_extended((old self).progress(name), @progress(name), name, rule, entry)
  }

  if rule.extends_stay { @stay_ends = periods.extended(@stay_ends, rule.months) }
  for name, edit progress in @by_exam {
    invariant every other: Text {
      before = (old self).progress(other)
      now = @by_exam.get(other) else Progress {}
      if _rest.has(other) { now == before } else { is_extended(before, now, other, rule, entry) }
    }

    if name == entry.exam { progress.extensions += 1 }
    if progress.pass is some(pass) and pass.until >= entry.date and rule.extends_passes.has(name) {
      progress.pass = Pass { ..pass, until: periods.extended(pass.until, rule.months) }
    }
  }
}

fn Progress.after(self, exam: Exam, entry: Entry) -> Progress {
  date = entry.date
  attempted = Progress { ..self, attempts: @attempts + 1 }
  match entry.outcome {
    :passed => attempted.with_pass(Pass { since: date, until: exam.pass_valid_until(date) })
    :failed(_) => Progress { ..attempted, last_failure: date }
    :absent => attempted
    :excused => self
    :exempt(until) =>
      @with_pass(Pass { since: date, until: until else periods.for_good, is_exemption: true })
    :awaited => panic("an awaited result is refused before it's recorded")
  }
}

// A pass that's gained while another is valid can only make it last longer.
fn Progress.with_pass(self, gained: Pass) -> Progress {
  held = @pass else return Progress { ..self, pass: gained }
  if held.until < gained.since { return Progress { ..self, pass: gained } }
  if held.until >= gained.until { return self }
  Progress { ..self, pass: Pass { ..gained, since: held.since } }
}
