// Compares a drawn cohort's summary with its pages. What it expects is worked out from rules 11, 13
// and 14 in NOTES.md and from what README.md says of a summary, and only from the pages' text.
import random { Rng }
import ./passes/standing { Entry }
import ./passes/worlds

// What one outcome's lines on a page call for. `kind` is its place in a summary: 1 for no route, 2
// for repeats, 3 for a last chance and 4 for qualified.
data Reading { kind: Int, words: Text, date: Text = "", exam_at: Int = 0, condition: Text = "" }

// Splits a page at each "If". The top of a page that has any is left out.
fn outcomes_on(page: Str) -> List<Text> {
  parts = page.split_text("\nIf ").map(part => "{part}")
  if parts.size == 1 { parts } else { copy parts[1..] }
}

fn last_chances_in(rules: Programme, outcome: Str) -> List<Reading> {
  (_, rows) = outcome.cut_text("Last chances:\n")
  (rows else "").lines().map(row => {
    [date, exam, ..] = row.words().list() else panic("a last chance has a date and an exam")
    names = row.cut_text("after this").0.trim().trim_prefix(date).trim()
    exam_at = rules.exams.position(exam) else panic("the exam is in the programme")
    Reading { kind: 3, words: "last chance {date} {names}", date, exam_at }
  })
}

fn readings_of(rules: Programme, outcome: Str) -> List<Reading> {
  if outcome.contains("No route to") {
    return [Reading { kind: 1, words: "no route", condition: outcome.cut(':').0 }]
  }

  if outcome.contains("One way:") { return [Reading { kind: 2, words: "needs repeats" }] }
  if outcome.contains(" awarded on ") { return [Reading { kind: 4, words: "qualified" }] }
  last_chances_in(rules, outcome)
}

fn reading_of(rules: Programme, page: Str) -> Reading {
  readings = outcomes_on(page).flat_map(outcome => readings_of(rules, outcome))
  var worst = readings[0]
  for each in readings {
    // Of those that tie, the first last chance is named, but the last outcome with no route.
    if each.kind == 1
        or (each.kind, each.date, each.exam_at) < (worst.kind, worst.date, worst.exam_at) {
      worst = each
    }
  }

  if worst.kind == 1 and readings.any(each => each.kind != 1) {
    worst.words.add(" if {worst.condition}")
  }

  if page.contains("result awaited") { worst.words.add(", result awaited") }
  worst
}

// Her history may then be refused.
fn await_latest_results(edit rng: Rng, edit history: List<Entry>) {
  for at in max(history.size - rng.below(3), 0)..history.size { history[at].outcome = :awaited }
}

test "each nurse's line, and her place in the list, follow from her page" (seed: u64) {
  set_time_limit(120s)
  var rng = random.new(seed)
  rules = if seed % 2 == 0 { worlds.draw_chain(edit rng) } else { worlds.draw_programme(edit rng) }
  today = worlds.one_of(edit rng, worlds.dates[..14])
  var lines = List<Line>(), expected = List<(Int, Text, Int, Text)>()
  for at, name in ["Mia", "Ana", "Zoe", "Bea", "Luz", "Joy"] {
    var world = worlds.draw_nurse(edit rng, rules, [today])
    await_latest_results(edit rng, edit world.history)
    found = world.position() catch _ { continue }
    page = report.page_in(world)
    reading = reading_of(rules, page)
    expected.push((reading.kind, reading.date, at, "\n  {name}  {reading.words}"))

    line = Line(name, rules, found.ahead)
    if line.urgency is :last_chance(date, _) {
      chances = outcomes_on(page).flat_map(outcome => last_chances_in(rules, outcome))
      expect chances.all(chance => chance.date >= "{date}")
    }

    lines.push(line)
  }

  expect text(today, lines) == "Summary on {today}" + expected.sorted().map(row => row.3).join("")
}
