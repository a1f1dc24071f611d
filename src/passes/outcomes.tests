import ./programme { Exam, NearMiss }
import ./samples { day, days, entry }

const language = Exam {
  name: "language",
  sittings: days("2026-01-10 2026-02-10 2026-03-10 2026-04-10 2026-05-10 2026-08-10"),
  wait_days: 40,
}

// This is listed after language, though its name sorts first.
const care = Exam {
  name: "care",
  sittings: days("2026-02-10 2026-03-10 2026-08-10"),
  prerequisites: ["language"],
  near_miss: NearMiss { within_points: 5, months: 6, extends_stay: true },
}

// The stay ends on 2026-06-30.
fn outcomes_of(history: [Entry], today: Str = "2026-12-31") -> List<PossibleOutcome> {
  rules = Programme("Nurse", ["care"], [language, care])
  of(Frozen.of(rules), day("2026-06-30"), history, day(today))
}

fn choices_in(history: [Entry]) -> List<Text> {
  outcomes_of(history).map(outcome => outcome.choices.map(each => each.choice.name).join(" "))
}

fn complaint(history: [Entry], today: Str = "2026-12-31") -> Text {
  _ = outcomes_of(history, today) catch refused { return "{refused}" }
  "accepted"
}

fn awaited(date: Str, exam: Str) -> Entry { entry(date, exam, :awaited) }

const language_pass = entry("2026-01-10", "language", :passed)
const language_awaited = awaited("2026-01-10", "language")

test "a result isn't awaited before its date" {
  expect outcomes_of([language_awaited], "2026-01-09").map(outcome => outcome.choices) == [[]]
  expect outcomes_of([language_awaited], "2026-01-10").size == 2
}

test "a sitting that the earlier choices wouldn't allow is void, and uses no attempt" {
  history = [awaited("2026-02-10", "care"), language_awaited]
  expect choices_in(history)
    == ["passed passed", "passed narrowly_failed", "passed failed", "failed void"]
  expect outcomes_of(history).map(outcome => outcome.standing_if_so.progress("care").attempts)
    == [1, 1, 1, 0]
  expect choices_in([language_awaited, awaited("2026-02-10", "language")])
    == ["passed passed", "passed failed", "failed void"]
}

test "one day's sittings go in the programme's order" {
  history = [awaited("2026-02-10", "care"), awaited("2026-02-10", "language"), language_pass]
  expect outcomes_of(history)[1].choices.map(each => "{each.exam} {each.choice.name}")
    == ["language passed", "care narrowly_failed"]
}

test "a narrow failure is a choice only where it would earn the extension" {
  earlier = each(
    entry("2026-02-10", "care", :failed(5)),
    entry("2026-02-10", "care", :passed),
    entry("2026-03-10", "care", :exempt(none)),
  )
  expect choices_in([language_pass, earlier, awaited("2026-03-10", "care")]) == ["passed", "failed"]
}

test "only a narrow failure allows a sitting after the first stay" {
  history = [language_pass, awaited("2026-02-10", "care"), awaited("2026-08-10", "care")]
  expect choices_in(history)
    == ["passed void", "narrowly_failed passed", "narrowly_failed failed", "failed void"]
}

test "a sitting that's void in every outcome gets the reason that a pass would" {
  others: List<Entry> = [language_awaited, entry("2026-03-10", "language", :excused)]
  (date, exam, reason) = each(
    ("2026-02-10", "law", "the programme has no such exam"),
    ("2026-02-11", "care", "no sitting is listed on that day"),
    ("2026-08-10", "language", "the stay ended on 2026-06-30"),
  )
  expect complaint(others + [awaited(date, exam)]) == "{exam} on {date}: {reason}"
  expect complaint(others + [entry(date, exam, :passed)]) == "{exam} on {date}: {reason}"
}

test "an awaited sitting has no other line, even if it's void in some outcomes" {
  other = entry("2026-02-10", "care", each(:passed, :failed(none), :absent, :excused, :awaited))
  expect complaint([language_awaited, awaited("2026-02-10", "care"), other])
    == "care on 2026-02-10: that sitting already has a result or an absence"
}

test "an entry that only some outcomes allow rests on an awaited result" {
  expect complaint([language_awaited, entry("2026-02-10", "care", each(:passed, :absent))])
    == "care on 2026-02-10: it rests on an awaited result"

  // The last sitting is void if the first is passed, which is the only way to allow the second.
  history = [
    language_awaited,
    entry("2026-02-10", "language", :failed(none)),
    awaited("2026-03-10", "language"),
  ]
  expect complaint(history) == "language on 2026-02-10: it rests on an awaited result"
}

test "if no outcome allows all her entries, the one to mend is named" {
  resting: List<Entry> = [language_awaited, entry("2026-02-10", "care", :failed(none))]
  expect complaint(resting + [entry("2026-03-11", "care", :passed)])
    == "care on 2026-03-11: no sitting is listed on that day"

  // The later entry is refused only because of the mistyped date.
  expect complaint([awaited("2026-01-11", "language"), entry("2026-02-10", "care", :passed)])
    == "language on 2026-01-11: no sitting is listed on that day"
  expect complaint([entry("2026-01-11", "language", :passed), awaited("2026-02-10", "care")])
    == "language on 2026-01-11: no sitting is listed on that day"
}

test "at most four counted results are awaited" {
  five = language.sittings[..5].map(date => Entry { date, exam: "language", outcome: :awaited })
  expect outcomes_of(five, "2026-05-09").all(outcome => outcome.choices.size == 4)
  expect complaint(five) == "5 results are awaited, and at most 4 may be"
}

test "a faulty excuse is named, and not a sound entry between it and an awaited result" {
  history = [
    language_awaited,
    entry("2026-02-10", "care", :failed(none)),
    entry("2026-08-11", "care", :excused),
  ]
  expect complaint(history, each("2026-03-01", "2026-12-31"))
    == "care on 2026-08-11: no sitting is listed on that day"
}
