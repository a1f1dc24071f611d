// A slow version of the rules, written from SPEC.md and NOTES.md. It keeps every pass as a span of
// its own, and counts in the history each time. It calls nothing of the library's.
import random
import time { Date }
import ./programme { Programme }
import ./standing { Entry, RefusedEntry, Standing }
import ./worlds

data Span { exam: Text, first: Date, last: Date? }

data Model {
  rules: Programme,
  stay_ends: Date,
  history: List<Entry> = [],
  spans: List<Span> = [],
  rewarded: List<Text> = [],
}

fn next_day(date: Date) -> Date { date.plus_days(1) else panic("the tests' dates are early") }

fn end_of_months(first: Date, months: Int) -> Date {
  var last = first
  while (next_day(last).year * 12 + next_day(last).month, next_day(last).day)
      < (first.year * 12 + first.month + months, first.day) {
    last = next_day(last)
  }

  last
}

fn Span.covers(self, exam: Str, date: Date) -> Bool {
  @exam == exam and @first <= date and date <= (@last else date)
}

fn Model.holds(self, exam: Str, date: Date) -> Bool { @spans.any(span => span.covers(exam, date)) }

fn Model.attempts(self, exam: Str) -> Int {
  @history.count(entry => entry.exam == exam and entry.outcome is :passed | :failed(_) | :absent)
}

fn Model.allows(self, entry: Entry) -> Bool {
  if entry.outcome is :exempt(until) { return entry.date <= (until else entry.date) }
  if entry.outcome is :excused { return true }

  exam = @rules.exams[entry.exam]
  is_waiting = @history.any(
    earlier => earlier.exam == exam.name
      and earlier.outcome is :failed(_)
      and time.days_between(earlier.date, entry.date) < exam.wait_days
  )
  is_prepared = exam.prerequisites.all(
    name => @spans.any(span => span.covers(name, entry.date) and span.first < entry.date)
  )
  has_attempt = @attempts(exam.name) < (exam.attempt_limit else Int.max_value())
  is_prepared and has_attempt and not is_waiting and entry.date <= @stay_ends
}

fn Model.add(edit self, entry: Entry) {
  exam = copy @rules.exams[entry.exam]
  @history.push(entry)
  if entry.outcome is :exempt(until) {
    @spans.push(Span { exam: exam.name, first: entry.date, last: until })
  }

  if entry.outcome is :passed {
    last = exam.valid_months.map(months => end_of_months(entry.date, months))
    @spans.push(Span { exam: exam.name, first: entry.date, last })
  }

  :failed(some(points)) = entry.outcome else return
  rule = exam.near_miss else return
  if points > rule.within_points or @holds(exam.name, entry.date) { return }
  if @rewarded.count(name => name == exam.name) == rule.times { return }
  if @awarded() is some(day) and day < entry.date { return }

  @rewarded.push(exam.name)
  if rule.extends_stay {
    @stay_ends = end_of_months(next_day(@stay_ends), rule.months)
  }

  for edit span in @spans {
    if rule.extends_passes.any(name => span.covers(name, entry.date)) {
      span.last = span.last.map(last => end_of_months(next_day(last), rule.months))
    }
  }
}

fn Model.awarded(self) -> Date? {
  worlds.dates.first_where(date => @rules.required.all(name => @holds(name, date)))
}

test "a standing agrees with the model, in whatever order its history comes" (seed: u64) {
  var rng = random.new(seed)
  rules = worlds.draw_programme(edit rng)
  stay_ends = worlds.one_of(edit rng, worlds.dates[10..])
  var model = Model { rules, stay_ends }
  for entry in worlds.draw_entries(edit rng, rules) {
    var history = model.history + [entry]
    rng.shuffle(edit history)
    if not model.allows(entry) {
      expect Standing(rules, stay_ends, history, entry.date) fails RefusedEntry { .. }
      continue
    }

    model.add(entry)
    standing = Standing(rules, stay_ends, history, entry.date)
    expect (standing.awarded, standing.stay_ends) == (model.awarded(), model.stay_ends)
    for name, _ in rules.exams {
      expect standing.progress(name).attempts == model.attempts(name)
      for date in worlds.dates.filter(date => date >= entry.date) {
        expect standing.has_valid_pass(name, date) == model.holds(name, date)
      }
    }
  }
}
