import ./programme { Exam, NearMiss }
import ./samples { day, days, entry, language, language_pass, nursing, position_of, requiring_all }
import ./standing { Entry }

fn urgency_of(exams: [Exam], stay_ends: Str, history: [Entry] = []) -> Urgency {
  of(requiring_all(exams), position_of(exams, stay_ends, history).ahead)
}

test "with a route, her earliest last chance counts" {
  expect urgency_of([language, nursing], "2028-06-14", [language_pass])
    == :last_chance(day("2027-02-14"), :exam("nursing"))
}

test "a last chance to retake an exam ahead of need counts too" {
  early = Exam { ..language, sittings: days("2025-07-06 2027-01-24") }
  expect urgency_of([early, nursing], "2028-06-14", [language_pass])
    == :last_chance(day("2027-01-24"), :exam("language"))
}

test "on one day, the exam that's first in the programme is named, wherever her page has it" {
  // Her page lists the retake of language after the nursing exam that it keeps open.
  same_day = Exam { ..language, sittings: days("2025-07-06 2027-02-14") }
  expect urgency_of([same_day, nursing], "2028-06-14", [language_pass])
    == :last_chance(day("2027-02-14"), :exam("language"))
}

test "a deadline isn't a last chance" {
  expect urgency_of([language, nursing], "2027-12-31") == :no_route
}

test "she needs repeats only if she has the attempts for them" {
  once = Exam { ..nursing, sittings: days("2028-02-13") }
  practical = Exam { name: "practical", sittings: days("2029-03-01"), prerequisites: ["nursing"] }
  for (attempt_limit, expected) in [(2, Urgency.needs_repeats), (1, :no_route)] {
    exams = [Exam { ..language, valid_months: 12, attempt_limit }, once, practical]
    expect urgency_of(exams, "2029-12-31") == expected
  }
}

const recent = Exam { ..language, sittings: days("2025-07-06 2026-12-06 2027-07-04") }
const recent_awaited = entry("2026-12-06", "language", :awaited)

test "she's qualified only if she is in every outcome" {
  expect urgency_of([recent], "2027-12-31", [language_pass, recent_awaited]) == :qualified
  expect urgency_of([recent], "2027-12-31", [recent_awaited])
    == :last_chance(day("2027-07-04"), :exam("language"))
}

test "if outcomes tie, the exam that's first in the programme is named" {
  // If she has passed, only nursing is left. If she has failed, both are, on the same day.
  same_day = Exam { name: "nursing", sittings: days("2027-07-04") }
  expect urgency_of([recent, same_day], "2027-12-31", [recent_awaited])
    == :last_chance(day("2027-07-04"), :exam("language"))
}

test "she has no route outright only if no result would give her one" {
  history = [recent_awaited]
  if_failed = Supposition { date: day("2026-12-06"), exam: "language", choice: :failed }
  expect urgency_of([recent, nursing], "2027-01-31", history) == :no_route
  expect urgency_of([recent, nursing], "2027-06-14", history) == :no_route_if([if_failed])

  // A narrow failure leaves her no route either, since a month isn't enough.
  near_miss = NearMiss { within_points: 5, months: 1, extends_stay: true }
  expect urgency_of([Exam { ..recent, near_miss }, nursing], "2027-06-14", history)
    == :no_route_if([if_failed])
}

test "a last chance with several names ties by the first of them" {
  // On 2027-07-04 she has to pass ethics, and either language or skills.
  ethics = Exam { name: "ethics", sittings: days("2027-07-04") }
  skills = Exam { ..nursing, name: "skills", sittings: days("2027-07-04 2027-10-03") }
  late = Exam { ..nursing, sittings: days("2028-02-13") }
  expect urgency_of([ethics, language, skills, late], "2028-06-14", [language_pass])
    == :last_chance(day("2027-07-04"), :exam("ethics"))
  expect urgency_of([language, ethics, skills, late], "2028-06-14", [language_pass])
    == :last_chance(day("2027-07-04"), :any_of(["language", "skills"]))
}
