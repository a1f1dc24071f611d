import ./samples { day, days }

fn exam(name: Str, prerequisites: [Text] = []) -> Exam {
  Exam { name, sittings: [], prerequisites: copy prerequisites }
}

test "sittings are put in order" {
  n3 = Exam { name: "N3", sittings: days("2027-12-05 2027-07-04") }
  expect Programme("Nurse", ["N3"], [n3]).exams["N3"].sittings == days("2027-07-04 2027-12-05")
}

test "rules that make no sense are refused" {
  expect Programme("Nurse", [], [exam("a")]) fails :nothing_required
  expect Programme("Nurse", ["b"], [exam("a")]) fails :unknown_exam("b")
  expect Programme("Nurse", ["a"], [exam("a", ["b"])]) fails :unknown_exam("b")
  expect Programme("Nurse", ["a"], [exam("a"), exam("a")]) fails :repeated_exam("a")

  twice = Exam { name: "a", sittings: days("2027-07-04 2027-01-01 2027-07-04") }
  expect Programme("Nurse", ["a"], [twice]) fails :repeated_sitting("a", _)
}

test "a near miss has to extend something that exists" {
  nothing = NearMiss { within_points: 5, months: 12 }
  expect Programme(
    "Nurse",
    ["a"],
    [Exam { ..exam("a"), near_miss: nothing }],
  ) fails :extends_nothing("a")

  unknown = NearMiss { ..nothing, extends_passes: ["b"] }
  expect Programme("Nurse", ["a"], [Exam { ..exam("a"), near_miss: unknown }]) fails :unknown_exam(
    "b"
  )
}

test "a near miss that could only extend its own exam's pass is refused" {
  own_pass = NearMiss { within_points: 5, months: 6, extends_passes: ["a"] }
  a = Exam { ..exam("a"), valid_months: 24, near_miss: own_pass }
  expect Programme("Nurse", ["a"], [a]) fails :extends_nothing("a")
}

test "a circle of prerequisites is refused" {
  expect Programme("Nurse", ["a"], [exam("a", ["a"])]) fails :misplaced_prerequisite("a", "a")
  expect Programme(
    "Nurse",
    ["a"],
    [exam("a", ["b"]), exam("b", ["a"])],
  ) fails :misplaced_prerequisite("a", "b")
}

test "a pass lasts for its lifetime, or else for good" {
  sat = day("2027-07-04")
  expect Exam { ..exam("a"), valid_months: 24 }.pass_valid_until(sat) == day("2029-07-03")
  expect exam("a").pass_valid_until(sat) == periods.for_good
}
