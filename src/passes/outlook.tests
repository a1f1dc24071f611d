// Worked examples. trials.tests compares drawn nurses' outlooks with a trial of every route.
import ./programme { NearMiss }
import ./samples { day, days, entry, language, language_pass, nursing, standing_of }

fn chance(date: Str, exam: Str, loss: Loss) -> LastChance {
  LastChance { date: day(date), to_pass: :exam(exam), loss }
}

test "there's one last chance before a pass expires, and another before the stay ends" {
  expect of(standing_of([language, nursing], "2028-06-14", [language_pass])) == Outlook {
    prospect: :on_course([Stage { exam: "nursing", sittings: days("2027-02-14 2028-02-13") }]),
    last_chances: [
      chance("2027-02-14", "nursing", :passes_expire(["language"])),
      chance("2028-02-13", "nursing", :blocked(:stay_ends("nursing"))),
    ],
  }
}

test "an early stage's last chance leaves time for the later ones" {
  // The language exam on 2028-07-02 is within her stay, but no nursing exam after it is.
  expect of(standing_of([language, nursing], "2028-12-31")).last_chances == [
    chance("2027-12-05", "language", :blocked(:stay_ends("nursing"))),
    chance("2028-02-13", "nursing", :blocked(:stay_ends("nursing"))),
  ]
}

test "with no route, her deadlines are the expiries that she's up against" {
  unscheduled = Exam { name: "practical", sittings: [] }
  expect of(standing_of([language, nursing, unscheduled], "2028-06-14", [language_pass]))
    == Outlook {
      prospect: :off_course(:no_sitting_listed("practical")),
      last_chances: [chance("2027-02-14", "nursing", :passes_expire(["language"]))],
    }

  expect of(standing_of([language, nursing], "2027-12-31")).last_chances
    == [chance("2027-12-05", "language", :blocked(:stay_ends("language")))]
}

test "a sitting today is in time if today's near miss would extend its pass" {
  near_miss = NearMiss { within_points: 5, months: 6, extends_passes: ["language"] }
  exams = [
    Exam { name: "language", sittings: days("2027-01-08 2027-02-01 2027-03-01"), valid_months: 1 },
    Exam { name: "nursing", sittings: days("2027-01-08 2027-06-01"), near_miss },
  ]
  expect of(standing_of(exams, "2028-06-14", [entry("2027-01-08", "nursing", :failed(5))])).prospect
    == :on_course([
      Stage { exam: "language", sittings: days("2027-01-08") },
      Stage { exam: "nursing", sittings: days("2027-06-01") },
    ])
  expect of(standing_of(exams, "2028-06-14", [entry("2027-01-08", "nursing", :failed(6))])).prospect
    == :off_course(:no_sitting_listed("language"))
}

test "a way goes by date and then by the programme's order, and has a shared pass once" {
  spring = days("2027-02-14")
  exams = [
    Exam { name: "language", sittings: days("2027-02-01 2027-08-01"), valid_months: 1 },
    Exam { name: "theory", sittings: spring, prerequisites: ["language"] },
    Exam { name: "ethics", sittings: spring, prerequisites: ["language"] },
    Exam { name: "practical", sittings: spring, prerequisites: ["language"] },
    Exam { name: "nursing", sittings: days("2027-08-14"), prerequisites: ["language"] },
  ]
  way: List<Sitting> = [
    Sitting { exam: "language", date: day("2027-02-01") },
    Sitting { exam: "theory", date: day("2027-02-14") },
    Sitting { exam: "ethics", date: day("2027-02-14") },
    Sitting { exam: "practical", date: day("2027-02-14") },
    Sitting { exam: "language", date: day("2027-08-01") },
    Sitting { exam: "nursing", date: day("2027-08-14") },
  ]
  expect of(standing_of(exams, "2029-12-31")).prospect == :off_course(:needs_repeats(way))
}

test "a way has no pass that another one makes needless" {
  // The search takes language in April for nursing, though the pass from May covers that too.
  exams = [
    Exam { name: "language", sittings: days("2027-02-01 2027-04-01 2027-05-01"), valid_months: 3 },
    Exam { name: "theory", sittings: days("2027-04-01"), prerequisites: ["language"] },
    Exam { name: "nursing", sittings: days("2027-06-01"), prerequisites: ["language", "theory"] },
    Exam { name: "practical", sittings: days("2027-07-01"), prerequisites: ["nursing"] },
  ]
  way: List<Sitting> = [
    Sitting { exam: "language", date: day("2027-02-01") },
    Sitting { exam: "theory", date: day("2027-04-01") },
    Sitting { exam: "language", date: day("2027-05-01") },
    Sitting { exam: "nursing", date: day("2027-06-01") },
    Sitting { exam: "practical", date: day("2027-07-01") },
  ]
  expect of(standing_of(exams, "2029-12-31")).prospect == :off_course(:needs_repeats(way))
}

test "a qualified nurse has no last chances" {
  history = [entry("2027-01-08", "language", :exempt(day("2027-01-08")))]
  expect of(standing_of([language], "2028-06-14", history))
    == Outlook { prospect: :qualified(day("2027-01-08")) }
}
