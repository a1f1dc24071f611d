import random
import ./samples { day, days, entry, requiring_all }
import ./worlds { World }

const language = Exam {
  name: "language",
  sittings: days("2025-07-01 2025-12-01 2026-02-15 2026-06-30 2026-07-01 2026-12-01 2027-07-01"),
  valid_months: 12,
}

const nursing = Exam {
  name: "nursing",
  sittings: days("2026-02-15 2026-05-15 2026-05-16 2026-06-30 2026-07-01 2027-02-15 2028-02-15"),
  prerequisites: ["language"],
  attempt_limit: 2,
  wait_days: 90,
}

const ethics = Exam {
  name: "ethics",
  sittings: days("2026-06-30 2026-07-01 2027-12-31 2028-01-01"),
}

// The stay ends on 2027-12-31.
fn after(history: [Entry], today: Str = "2030-01-01") -> Standing {
  Standing(requiring_all([language, nursing, ethics]), day("2027-12-31"), history, day(today))
}

// This is valid until 2026-06-30.
const language_pass = entry("2025-07-01", "language", :passed)

test "the award needs every pass to be valid on one day" {
  two: List<Entry> = [language_pass, entry("2026-02-15", "nursing", :passed)]
  expect after(two).awarded is none
  expect after(two + [entry("2026-06-30", "ethics", :passed)]).awarded == day("2026-06-30")

  a_day_late = two + [entry("2026-07-01", "ethics", :passed)]
  expect after(a_day_late).awarded is none
  expect after(a_day_late + [entry("2026-12-01", "language", :passed)]).awarded == day("2026-12-01")
}

test "exemptions count as passes, even after the stay" {
  history = [
    entry("2025-01-01", "language", :exempt(none)),
    entry("2027-02-15", "nursing", :passed),
    entry("2029-03-03", "ethics", :exempt(day("2029-03-03"))),
  ]
  expect after(history).awarded == day("2029-03-03")
  expect after(history).progress("language").attempts == 0
}

test "an excused absence uses no attempt, and any other does" {
  for (outcome, attempts) in [
    (Outcome.excused, 0),
    (:absent, 1),
    (:failed(none), 1),
    (:passed, 1),
  ] {
    standing = after([language_pass, entry("2026-02-15", "nursing", outcome)])
    expect standing.progress("nursing").attempts == attempts
  }
}

test "a voluntary retake never costs a pass" {
  outcome = each(Outcome.failed(1), :absent, :excused, :exempt(day("2025-12-02")))
  standing = after([language_pass, entry("2025-12-01", "language", outcome)])
  expect standing.progress("language").pass
    == Pass { since: day("2025-07-01"), until: day("2026-06-30") }
}

test "passing a retake renews a pass" {
  standing = after([language_pass, entry("2025-12-01", "language", :passed)])
  expect standing.progress("language").pass
    == Pass { since: day("2025-07-01"), until: day("2026-11-30") }
}

test "a failure starts a wait, and an absence doesn't" {
  failed = after([language_pass, entry("2026-02-15", "nursing", :failed(none))], "2026-02-15")
  expect failed.open_sittings(nursing) == days("2026-05-16 2026-06-30")
  expect failed.refusal(nursing, day("2026-05-15")) == :waiting(day("2026-02-15"))

  absent = after([language_pass, entry("2026-02-15", "nursing", :absent)], "2026-02-15")
  expect absent.open_sittings(nursing) == days("2026-05-15 2026-05-16 2026-06-30")
}

fn refusal_text(standing: Standing, exam: Exam, date: Str) -> Text {
  reason = standing.refusal(exam, day(date)) else return "she may sit"
  "{reason}"
}

test "a sitting before today is refused for being over" {
  history = [
    language_pass,
    entry("2025-12-01", "language", :passed),
    entry("2026-05-15", "nursing", :failed(none)),
  ]
  standing = after(history, "2026-06-01")

  // She took the first of these, and the other came before her failure and its wait.
  expect refusal_text(standing, language, "2025-07-01") == "that sitting is over"
  expect refusal_text(standing, nursing, "2026-02-15") == "that sitting is over"
}

test "she may sit on the last day of her stay" {
  expect after([], "2027-12-31").open_sittings(ethics) == days("2027-12-31")
  expect after([entry("2028-01-01", "ethics", :passed)]) fails RefusedEntry {
    reason: :stay_ended(_),
    ..,
  }
}

test "a prerequisite has to be passed on an earlier day, and still be valid" {
  same_day: List<Entry> = [
    entry("2026-02-15", "language", :passed),
    entry("2026-02-15", "nursing", :passed),
  ]
  expect after(same_day) fails RefusedEntry { reason: :missing_prerequisite("language"), .. }
  expect after(same_day + [language_pass]).has_valid_pass("nursing", day("2026-02-15"))
  expect after([language_pass, entry("2026-07-01", "nursing", :passed)]) fails RefusedEntry {
    reason: :missing_prerequisite("language"),
    ..,
  }
}

test "the attempt limit holds" {
  used: List<Entry> = [
    language_pass,
    entry("2026-02-15", "nursing", :absent),
    entry("2026-05-15", "nursing", :absent),
  ]
  expect after(used, "2026-05-15").open_sittings(nursing).is_empty()
  expect after(used + [entry("2026-06-30", "nursing", :passed)]) fails RefusedEntry {
    reason: :no_attempts_left,
    ..,
  }
}

test "entries that can't be right are refused" {
  expect after([entry("2026-02-15", "law", :passed)]) fails RefusedEntry {
    reason: :unknown_exam,
    ..,
  }

  expect after([entry("2026-02-16", "ethics", each(Outcome.passed, :excused))]) fails RefusedEntry {
    reason: :no_such_sitting,
    ..,
  }

  expect after([
    language_pass,
    entry("2025-07-01", "language", each(Outcome.passed, :excused)),
  ]) fails RefusedEntry { reason: :already_recorded, .. }
  expect after([entry("2026-02-15", "ethics", :exempt(day("2026-02-14")))]) fails RefusedEntry {
    reason: :ends_before_granted,
    ..,
  }
}

test "entries after today are left out" {
  expect after([language_pass], "2025-06-30").progress("language") == Progress {}
  expect after([language_pass], "2025-06-30").recorded.is_empty()
  expect after([language_pass], "2025-07-01").progress("language").attempts == 1
}

test "an absence that's excused in advance closes just its sitting, and uses no attempt" {
  standing = after([entry("2026-07-01", "ethics", :excused)], "2026-01-01")
  expect standing.open_sittings(ethics) == days("2026-06-30 2027-12-31")
  expect standing.refusal(ethics, day("2026-07-01")) == :already_recorded
  expect standing.refusal(language, day("2026-07-01")) is none
  expect standing.progress("ethics").attempts == 0
}

test "an excused absence is checked whatever its date, and other later entries aren't" {
  today = each("2026-01-01", "2026-07-01", "2026-12-31")
  excuse = entry("2026-07-01", "ethics", :excused)
  for (other, expected) in [
    (Entry { ..excuse, exam: "law" }, Refusal.unknown_exam),
    (Entry { ..excuse, date: day("2026-07-02") }, Refusal.no_such_sitting),
    (excuse, Refusal.already_recorded),
  ] {
    expect after([excuse, other], today) fails RefusedEntry { entry: other, reason: expected }
  }

  expect after([excuse, Entry { ..excuse, outcome: :passed }], "2026-06-30").progress("ethics")
    == Progress {}
}

test "a standing holds only facts, so it refuses an awaited result once that counts" {
  history = [entry("2025-07-01", "language", :awaited)]
  expect after(history, "2025-06-30").progress("language") == Progress {}
  expect after(history, "2025-06-30").recorded.is_empty()
  expect after(history, "2025-07-01") fails RefusedEntry { reason: :result_awaited, .. }
}

const stay_and_language = NearMiss {
  within_points: 10,
  months: 6,
  extends_stay: true,
  extends_passes: ["language"],
}

// Returns when her stay and her language pass end, where nursing has this rule and no other.
fn ends_after(rule: NearMiss, history: [Entry]) -> List<Date> {
  open = Exam { name: "nursing", sittings: nursing.sittings, near_miss: rule }
  rules = Frozen.of(Programme("Nurse", ["nursing"], [language, open]))
  standing = Standing(rules, day("2027-12-31"), [language_pass] + history, day("2030-01-01"))
  pass = standing.progress("language").pass else panic("she passed it")
  [standing.stay_ends, pass.until]
}

fn missed(date: Str, points: Positive?) -> Entry { entry(date, "nursing", :failed(points)) }

const not_extended = days("2027-12-31 2026-06-30")

test "a near miss extends what its rule names" {
  history = [missed("2026-06-30", 10)]
  expect ends_after(stay_and_language, history) == days("2028-06-30 2026-12-31")
  expect ends_after(NearMiss { ..stay_and_language, extends_stay: false }, history)
    == days("2027-12-31 2026-12-31")
  expect ends_after(NearMiss { ..stay_and_language, extends_passes: [] }, history)
    == days("2028-06-30 2026-06-30")
}

test "a wider miss, an unknown one and a voluntary retake earn nothing" {
  expect ends_after(stay_and_language, [missed("2026-02-15", 11)]) == not_extended
  expect ends_after(stay_and_language, [missed("2026-02-15", none)]) == not_extended
  expect ends_after(stay_and_language, [
    entry("2026-02-15", "nursing", :passed),
    missed("2026-05-15", 1),
  ]) == not_extended
}

test "a near miss doesn't bring back a pass that has expired" {
  expect ends_after(stay_and_language, [missed("2026-07-01", 1)]) == days("2028-06-30 2026-06-30")
}

test "an extension is earned only as often as its rule says" {
  history = [missed("2026-02-15", 1), missed("2026-07-01", 1), missed("2028-02-15", 1)]
  expect ends_after(stay_and_language, history) == days("2028-06-30 2026-12-31")
  expect ends_after(NearMiss { ..stay_and_language, times: 2 }, history)
    == days("2028-12-31 2027-06-30")
}

test "every near-miss rule that's accepted can extend something" {
  exam_lists: List<List<Text>> = [
    [],
    ["language"],
    ["nursing"],
    ["nursing", "language"],
    ["nursing", "nursing"],
  ]
  rule = NearMiss {
    ..stay_and_language,
    extends_stay: each(false, true),
    extends_passes: exam_lists[each(0..exam_lists.size)],
  }

  open = Exam { name: "nursing", sittings: nursing.sittings, near_miss: rule }
  rules = Frozen.of(Programme("Nurse", ["nursing"], [language, open]) catch _ { return })

  // She holds each set of passes in turn, and then narrowly fails.
  end = day("2027-12-31")
  expect exam_lists.any(held => {
    exemptions = held.map(name => entry("2026-01-01", name, :exempt(end)))
    standing = Standing(rules, end, exemptions + [missed("2026-02-15", 1)], end)
    standing.stay_ends > end or held.any(name => standing.has_valid_pass(name, day("2028-01-01")))
  })
}

test "after the day of her award, a failure is the same however narrow it is" (seed: u64) {
  set_time_limit(120s)
  var rng = random.new(seed)
  last_day = worlds.dates.last_items(1)
  for _ in 0..5 {
    rules = worlds.draw_programme(edit rng)
    world = worlds.draw_nurse(edit rng, rules, last_day, last_day)
    standing = world.standing()
    award = standing.awarded else continue
    wide = world.history.map(done => if done.date > award and done.outcome is :failed(_) {
      Entry { ..done, outcome: :failed(none) }
    } else {
      done
    })

    other = World { ..world, history: wide }.standing()
    expect standing.stay_ends == other.stay_ends and standing.recorded == other.recorded
    for name, _ in rules.exams { expect standing.progress(name) == other.progress(name) }
  }
}
