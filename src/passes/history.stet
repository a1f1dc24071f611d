// The terms in which `Standing.new` is specified. Each reads only the programme and a list of
// entries, in the order in which they take effect.
part of standing

spec fn attempts_in(entries: [Entry], exam: Str) -> Int {
  entries.count(entry => entry.exam == exam and is_attempt(entry.outcome))
}

// The last day of her latest pass in an exam, with its extensions.
spec fn pass_end(rules: Programme, entries: [Entry], name: Str) -> Date? {
  decreases (entries.size, 0)

  last = entries.last() else return none
  earlier = entries[..entries.size - 1]
  held = pass_end(rules, earlier, name)
  if last.exam == name
      and rules.exams.get(name) is some(exam)
      and term_end(exam, last) is some(end) {
    return max(end, held else end)
  }

  rule = earned_by(rules, earlier, last) else return held
  if held is some(end) and end >= last.date and rule.extends_passes.has(name) {
    periods.extended(end, rule.months)
  } else {
    held
  }
}

// The extension that an entry earns, if it follows these.
spec fn earned_by(rules: Programme, earlier: [Entry], entry: Entry) -> NearMiss? {
  decreases (earlier.size, 1)

  if entry.outcome is :failed(some(points))
      and rules.exams.get(entry.exam) is some(exam)
      and exam.near_miss is some(rule)
      and points <= rule.within_points
      and times_earned(rules, earlier, entry.exam) < rule.times
      and not (pass_end(rules, earlier, entry.exam) is some(end) and end >= entry.date) {
    rule
  } else {
    none
  }
}

spec fn times_earned(rules: Programme, entries: [Entry], name: Str) -> Int {
  decreases (entries.size, 0)

  last = entries.last() else return 0
  earlier = entries[..entries.size - 1]
  times_earned(rules, earlier, name)
    + if last.exam == name and earned_by(rules, earlier, last) is not none { 1 } else { 0 }
}

spec fn stay_end(rules: Programme, first_stay: Date, entries: [Entry]) -> Date {
  last = entries.last() else return first_stay
  earlier = entries[..entries.size - 1]
  stay_after(stay_end(rules, first_stay, earlier), earned_by(rules, earlier, last))
}

// Her passes, her stay and her count of extensions are what these entries give.
spec fn Standing.follows_from(self, first_stay: Date, entries: [Entry]) -> Bool {
  @stay_ends == stay_end(@programme, first_stay, entries) and every name: Text {
    @progress(name).pass?.until == pass_end(@programme, entries, name)
      and @progress(name).extensions == times_earned(@programme, entries, name)
  }
}
