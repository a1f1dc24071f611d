import ./programme { NearMiss }
import ./samples { day, days, entry, language, language_pass, nursing, standing_of }
import ./standing { Entry }

fn listed(route: Route) -> Text {
  route.sittings.map((name, date) => "{name} {date}").sorted().join(", ")
}

test "a route takes the stages in order" {
  standing = standing_of([language, nursing], "2029-12-31")
  expect listed(earliest(standing)) == "language 2027-07-04, nursing 2028-02-13"
}

test "a route has a retake only once a pass would have expired" {
  standing = standing_of([language, nursing], "2029-12-31", [language_pass])
  route = earliest(standing)
  expect listed(route) == "nursing 2027-02-14"
  expect listed(route.after_missing("nursing")) == "language 2027-07-04, nursing 2028-02-13"
}

test "a route skips a sitting whose pass would expire too soon" {
  standing = standing_of([Exam { ..language, valid_months: 3 }, nursing], "2029-12-31")
  expect listed(earliest(standing)) == "language 2027-12-05, nursing 2028-02-13"
}

test "what stands in the way is named" {
  short_stay = standing_of([language, nursing], "2028-02-12")
  expect earliest(short_stay) fails :stay_ends("nursing")

  few_dates =
    standing_of([language, Exam { ..nursing, sittings: days("2027-02-14") }], "2029-12-31")
  expect earliest(few_dates) fails :no_sitting_listed("nursing")

  one_try =
    standing_of([Exam { ..language, attempt_limit: 1 }, nursing], "2029-12-31", [language_pass])
  expect earliest(one_try).after_missing("nursing") fails :no_attempts_left("language")
}

test "a sitting today is no reason to retake a prerequisite that was gained today" {
  today = Exam { ..nursing, sittings: days("2027-01-08 2027-02-14") }
  standing =
    standing_of([language, today], "2029-12-31", [entry("2027-01-08", "language", :exempt(none))])
  expect listed(earliest(standing)) == "nursing 2027-02-14"
}

test "she isn't written off if passing an exam twice would do" {
  practical = Exam { name: "practical", sittings: days("2029-03-01"), prerequisites: ["nursing"] }
  first_only = Exam { ..nursing, sittings: days("2028-02-13") }
  standing =
    standing_of([Exam { ..language, valid_months: 12 }, first_only, practical], "2029-12-31")
  expect earliest(standing) fails :needs_repeats(_)
}

// Each stage needs the language pass, which lasts a month, and they're half a year apart.
fn needing_three_passes(attempt_limit: Int, history: [Entry] = []) -> Standing {
  sittings = days("2026-12-01 2027-02-01 2027-08-01 2028-02-01")
  standing_of(
    [
      Exam { name: "language", sittings, valid_months: 1, attempt_limit },
      Exam { name: "theory", sittings: days("2027-02-14"), prerequisites: ["language"] },
      Exam { name: "nursing", sittings: days("2027-08-14"), prerequisites: ["language"] },
      Exam { name: "practical", sittings: days("2028-02-14"), prerequisites: ["language"] },
    ],
    "2029-12-31",
    history,
  )
}

test "repeats are suggested only if she has an attempt for each" {
  excused = [entry("2026-12-01", "language", :excused)]
  for standing in [needing_three_passes(3), needing_three_passes(3, excused)] {
    expect earliest(standing) fails :needs_repeats(_)
  }

  absent = [entry("2026-12-01", "language", :absent)]
  for standing in [
    needing_three_passes(1),
    needing_three_passes(2),
    needing_three_passes(3, absent),
  ] {
    expect earliest(standing) fails :too_few_attempts
  }
}

test "a check of repeats that's cut short doesn't rule them out" {
  standing = needing_three_passes(3)
  calendar = Map.of(
    standing.programme.exams.values(),
    exam => (exam.name, exam.sittings.filter(date => could_enter(standing, exam, date))),
  )
  expect repeats.within_limits(standing, calendar, 0) is :undecided
  expect repeats.within_limits(standing, calendar, each(1..200)) is :undecided | :found(_)
  expect repeats.within_limits(standing, calendar, 200) is :found(_)
}

test "repeats can start from a pass today that today's near miss would extend" {
  near_miss = NearMiss { within_points: 5, months: 6, extends_passes: ["language"] }
  exams = [
    Exam { name: "language", sittings: days("2027-01-08 2027-02-01 2028-02-01"), valid_months: 1 },
    Exam { name: "theory", sittings: days("2027-01-08 2028-02-14"), near_miss },
    Exam { name: "nursing", sittings: days("2027-06-01"), prerequisites: ["language"] },
  ]
  standing = standing_of(exams, "2029-12-31", [entry("2027-01-08", "theory", :failed(5))])
  expect earliest(standing) fails :needs_repeats(_)
}
