import random { Rng }
import ./passes/programme { Exam, Programme }
import ./passes/samples { day, days, entry, language, language_pass, nursing, position_of }
import ./passes/standing { Entry }
import ./passes/worlds { World }

fn page_for(exams: [Exam], stay_ends: Str, history: [Entry] = [], name: Str = "Ana") -> Text {
  nurse = Candidate { name, stay_ends: day(stay_ends), history: copy history }
  page(nurse, position_of(exams, stay_ends, history))
}

pub fn page_in(world: World) -> Text {
  nurse = Candidate { name: "Ana", stay_ends: world.stay_ends, history: world.history }
  page(nurse, world.position())
}

test "a pass that can't be earned again is named with its last day" {
  text = page_for([Exam { ..language, attempt_limit: 1 }, nursing], "2029-12-31", [language_pass])
  expect text.contains("1 of 1    no attempts left\n")
  expect text.ends_with(
    "  2027-02-14  nursing  after this, the language pass ends on 2027-07-05, and no attempts at language are left\n"
  )
}

test "she's warned of a retake that can't be left until she knows that she needs it" {
  // Nursing on 2028-02-13 needs a new language pass, and its only sitting is before 2027-02-14.
  early = Exam { ..language, sittings: days("2025-07-06 2027-01-24") }
  expected = """
    Last chances:
      2027-01-24  language  after this, no sitting of nursing after 2027-02-14 is in time
      2027-02-14  nursing   after this, the language pass ends on 2027-07-05
      2028-02-13  nursing   after this, the stay ends on 2028-06-14, too soon for nursing
    """
  expect page_for([early, nursing], "2028-06-14", [language_pass]).ends_with("\n{expected}\n")
}

test "a retake that she can't qualify without isn't called voluntary" {
  // Her language pass is still valid at its next sitting, but not at the nursing exam.
  once = Exam { ..language, sittings: days("2025-07-06 2027-07-04") }
  late = Exam { ..nursing, sittings: days("2028-02-13") }
  text = page_for([once, late], "2028-06-14", [language_pass])
  expect text.contains("in time:\n  language  2027-07-04\n")
  expect text.contains("1 of 3    2027-07-04 (renewal)\n")
}

// Says whether she'd be qualified, or have a route, if this exam were only held again on these
// days.
fn can_do_with(world: World, name: Str, kept: [Date]) -> Bool {
  standing = world.standing()
  exams = world.rules.exams.map((_, exam) => Exam {
    ..exam,
    sittings: exam.sittings.filter(
      date => exam.name != name
        or date < world.today
        or standing.refusal(exam, date) is some(:already_recorded)
        or kept.has(date)
    ),
  })

  rules = Frozen.of(Programme("Nurse", world.rules.required, exams))
  outlook.of(World { ..world, rules }.standing()).prospect is not :off_course(_)
}

test "a sitting is too early if she needs another, and else voluntary if she can do without it" (
  seed: u64,
) {
  var rng = random.new(seed)
  rules = worlds.draw_programme(edit rng)
  world = worlds.draw_nurse(edit rng, rules, worlds.dates[..20])
  standing = world.standing()
  lines = page_in(world).lines()
  for name, exam in rules.exams {
    row = lines.first_where(line => line.starts_with("  {name} ")) else panic("each exam has a row")
    next = standing.open_sittings(exam).first()
    is_too_early = next is some(date)
      and can_do_with(world, name, exam.sittings)
      and not can_do_with(world, name, [date])
    is_retake = next is some(date) and standing.has_valid_pass(name, date) and not is_too_early
    is_needless = standing.has_valid_pass(name, periods.for_good) or can_do_with(world, name, [])
    expect row.ends_with("(too early)") == is_too_early
    expect row.ends_with("(voluntary)") == (is_retake and is_needless)
    expect row.ends_with("(renewal)") == (is_retake and not is_needless)
  }
}

// Draws nurses until one can qualify only by repeats. trials.tests checks who that's said of.
fn draw_repeater(edit rng: Rng, is_chain: Bool) -> World {
  loop {
    rules = if is_chain { worlds.draw_chain(edit rng) } else { worlds.draw_programme(edit rng) }
    world = worlds.draw_nurse(edit rng, rules, worlds.dates[..8], worlds.dates[20..])
    if outlook.of(world.standing()).prospect is :off_course(:needs_repeats(_)) { return world }
  }
}

// Reads the way back from a page, as the results that she'd have if she passed each sitting.
fn way_on(text: Str) -> List<Entry> {
  (_, rest) = text.cut_text("\nNurse takes two or more further passes in one exam. One way:\n")
  var passes = List<Entry>()
  for line in (rest else "").lines() {
    [date, exam] = line.words().list() else break
    passes.push(entry(date, exam, :passed))
  }

  passes
}

// Says whether the rules accept all of these results, and award the qualification.
fn qualifies_by(world: World, passes: [Entry]) -> Bool {
  after = Standing(world.rules, world.stay_ends, world.history + passes, periods.for_good) catch _ {
    return false
  }

  after.awarded is not none
}

test "a nurse who can qualify by repeats is shown a way that works, with nothing to spare" (
  seed: u64,
) {
  set_time_limit(120s)
  var rng = random.new(seed)
  world = draw_repeater(edit rng, is_chain: seed % 4 != 0)
  text = page_in(world)
  expect not text.contains("No route")

  way = way_on(text)
  expect qualifies_by(world, way)
  expect way.all(pass => pass.date >= world.today)
  expect way == way.sorted_by(
    pass => (pass.date, world.rules.exams.position(pass.exam) else panic("she passed it"))
  )
  for at in 0..way.size { expect not qualifies_by(world, way[..at] + way[at + 1..]) }
}

test "a wait is given as the reason only if nothing else is in the way" {
  slow = Exam { ..language, sittings: days("2026-12-06 2027-07-04 2027-12-05"), wait_days: 365 }
  failure = [entry("2026-12-06", "language", :failed(none))]
  expect page_for([slow], "2027-12-31", failure).contains("waiting after 2026-12-06")
  expect page_for([slow], "2027-10-31", failure).contains("nothing within the stay")

  excuse = entry("2027-12-05", "language", :excused)
  expect page_for([slow], "2027-12-31", failure + [excuse]).contains("waiting after 2026-12-06")
}

test "a second pass is suggested only to a nurse who has the attempts for it" {
  first_only = Exam { ..nursing, sittings: days("2028-02-13") }
  practical = Exam { name: "practical", sittings: days("2029-03-01"), prerequisites: ["nursing"] }
  for (attempt_limit, line) in [
    (2, "Nurse takes two or more further passes in one exam. One way:"),
    (
      1,
      "No route to Nurse was found: too few attempts are left to renew a pass that would expire.",
    ),
  ] {
    exams = [Exam { ..language, valid_months: 12, attempt_limit }, first_only, practical]
    expect page_for(exams, "2029-12-31").contains("\n{line}\n")
  }
}

test "a nurse who has a route is only warned of repeats" {
  exams = [
    Exam { ..language, valid_months: 12 },
    Exam { ..nursing, sittings: days("2028-02-13") },
    Exam { name: "practical", sittings: days("2028-03-01 2029-03-01"), prerequisites: ["nursing"] },
  ]
  text = page_for(exams, "2029-12-31")
  expect text.contains("\nLast chances:\n") and not text.contains("One way")
  expect text.ends_with(
    "  2028-03-01  practical  after this, it would take two or more further passes in one exam\n"
  )
}

test "a stay that's over, and an exam that's no longer held, are given as reasons" {
  expect page_for([language], "2027-01-07")
    .ends_with("was found: the stay ended on 2027-01-07, too soon for language.\n")
  expect page_for([Exam { ..language, sittings: days("2025-07-06") }], "2027-01-08").ends_with(
    "no sitting listed\nNo route to Nurse was found: no sitting of language is listed that would do.\n"
  )
}

test "results after today are pointed out" {
  history = [entry("2027-07-04", "language", :passed), entry("2027-12-05", "language", :excused)]
  expect page_for([language], "2027-12-31", history)
    .contains("\nNot counted yet: 1 later result.\n")
}

test "a name can't send commands to the terminal" {
  expect page_for([language], "2027-12-31", name: "Peña\u{1b}[2J")
    .starts_with("Peña\u{fffd}[2J, on")
}

test "with a route, a sitting from which she's excused is as good as not listed" (seed: u64) {
  var rng = random.new(seed)
  rules = worlds.draw_programme(edit rng)

  // Her stay is named as the obstacle if the exam is listed after it, even on an excused day.
  world = worlds.draw_nurse(edit rng, rules, worlds.dates[..14], worlds.dates.last_items(1))
  var history = copy world.history
  if history.size > 0 and rng.below(2) == 0 { history[history.size - 1].outcome = :awaited }
  excuses = worlds.draw_entries(edit rng, rules)
    .filter(drawn => drawn.date > world.today and drawn.outcome is :excused | :absent)
    .map(drawn => Entry { ..drawn, outcome: :excused })
  fewer = rules.exams.map((name, exam) => Exam {
    ..exam,
    sittings: exam.sittings.filter(date => not excuses.has(Entry {
      date,
      exam: name,
      outcome: :excused,
    })),
  })

  unlisted = World { ..world, rules: Frozen.of(Programme("Nurse", rules.required, fewer)), history }
  expected = page_in(unlisted) catch _ { return }
  found = page_in(World { ..world, history: history + excuses })

  // Deadlines go by the listed sittings (rule 7), and only a nurse with no route has any.
  if expected.contains("No route") or expected.contains("One way") {
    expect found.lines()[..6] == expected.lines()[..6]
  } else {
    expect found == expected
  }
}
