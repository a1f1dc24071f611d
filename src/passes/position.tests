import ./programme { NearMiss }
import ./samples { day, days, entry, language_pass, position_of }

const language = Exam {
  name: "language",
  sittings: days("2025-07-06 2026-12-06 2027-07-04 2027-12-05"),
  valid_months: 24,
}

const nursing = Exam {
  name: "nursing",
  sittings: days("2027-01-03 2028-02-13"),
  prerequisites: ["language"],
}

const stay = "2028-06-14"
const language_awaited = entry("2026-12-06", "language", :awaited)
const nursing_awaited = entry("2027-01-03", "nursing", :awaited)

test "a caller gets a standing as fact only if nothing is awaited" {
  expect position_of([language], stay, [language_pass]).ahead is :known(_, _)
  expect position_of([language], stay, [entry("2027-07-04", "language", :awaited)]).ahead
    is :known(_, _)
  expect position_of([language], stay, [language_awaited]).ahead is :awaiting([_, _])
}

test "she relies on no pass that's awaited, and on no attempt that may have been used" {
  exams = position_of([language, nursing], stay, [language_awaited, nursing_awaited]).exams
  expect exams.map(each => (each.pass, each.is_awaited, each.attempts))
    == [(none, true, 1), (none, true, 1)]
  expect position_of([language], stay, [language_pass, language_awaited]).exams[0].pass
    == SurePass { until: day("2027-07-05"), is_exemption: false }
}

test "an exemption is shown in place of an awaited pass that would last as long" {
  history = [language_awaited, entry("2026-12-20", "language", :exempt(day("2028-12-05")))]
  expect position_of([language], stay, history).exams[0].pass
    == SurePass { until: day("2028-12-05"), is_exemption: true }
}

test "the shortest stay may be the one in which she passes" {
  // A pass would make her later near miss a retake, which earns nothing.
  near_miss = NearMiss { within_points: 5, months: 6, extends_stay: true }
  history = [entry("2025-07-06", "language", :awaited), entry("2026-12-06", "language", :failed(2))]
  found = position_of([Exam { ..language, near_miss }], stay, history)
  expect found.stay_ends == day("2028-06-14")
  expect found.ahead is :awaiting(possible)
    and possible.map(each => each.standing_if_so.stay_ends)
      == days("2028-06-14 2028-12-14 2028-12-14")
}

test "a retake is voluntary only if it is in every outcome" {
  history = [language_pass, language_awaited]
  expect position_of([language], stay, history).exams[0].next
    == :sitting(day("2027-07-04"), :voluntary)
  expect position_of([language, nursing], stay, history).exams[0].next
    == :sitting(day("2027-07-04"), :renewal)

  // A failure would make her wait until her old pass has expired.
  expect position_of([Exam { ..language, wait_days: 300 }], stay, history).exams[0].next
    == :sitting(day("2027-12-05"), none)
}

test "a sitting that's too early if she has passed isn't marked if she may need it for a way" {
  // If she has failed, she needs language in July for skills, and again in 2028 for the award.
  short = Exam { ..language, valid_months: 12, sittings: days("2026-12-06 2027-07-04 2028-12-03") }
  skills = Exam { ..nursing, name: "skills", sittings: days("2027-10-03") }
  late = Exam { name: "nursing", sittings: days("2029-02-18") }
  expect position_of([short, skills, late], "2029-06-14", [language_awaited]).exams[0].next
    == :sitting(day("2027-07-04"), none)

  // With two attempts, there's no such way.
  twice = Exam { ..short, attempt_limit: 2 }
  expect position_of([twice, skills, late], "2029-06-14", [language_awaited]).exams[0].next
    == :sitting(day("2027-07-04"), :too_early)
}

test "a reason is given only if every outcome gives it" {
  expect position_of([language, nursing], stay, [language_awaited]).exams[1].next
    == :depends_on_result
  expect position_of([Exam { ..language, attempt_limit: 1 }], stay, [
    language_awaited,
  ]).exams[0].next == :closed(:no_attempts_left)

  // She'd have no attempts left if she passed the first, and no language pass if she didn't.
  once = Exam { ..nursing, attempt_limit: 1 }
  expect position_of([language, once], stay, [language_awaited, nursing_awaited]).exams[1].next
    == :depends_on_result

  // A near miss would make her stay longer, but not long enough.
  near_miss = NearMiss { within_points: 5, months: 1, extends_stay: true }
  expect position_of([Exam { ..language, near_miss }], "2027-01-31", [
    language_awaited,
  ]).exams[0].next == :closed(:nothing_within_stay)
}
