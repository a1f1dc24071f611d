// Compares the page of a nurse who awaits results with the pages that she'd get once they came.
// What it expects is worked out from rules 10 to 12 in NOTES.md and from what README.md says of an
// awaited result, and only from histories with nothing awaited.
import random { Rng }
import time { Date }
import ./passes/outcomes { RefusedHistory }
import ./passes/standing { Entry, Outcome, Standing }
import ./passes/worlds { World }
import ./report

// Her history once the results are entered and void lines removed, and the words for those results.
data Ending { history: List<Entry>, clauses: List<Text> = [] }

// Her awaited entries come last, by date and then in the programme's order.
fn draw_awaiting(edit rng: Rng) -> World {
  rules = worlds.draw_programme(edit rng)
  world = worlds.draw_nurse(edit rng, rules, worlds.dates[4..20], worlds.dates[10..])
  today = world.today
  var known = copy world.history, awaited = List<Entry>()
  first_day = worlds.one_of(edit rng, worlds.dates.filter(date => date <= today))
  for date in worlds.dates.filter(date => first_day <= date <= today) {
    for name, exam in rules.exams {
      if not exam.sittings.has(date) or awaited.size == 4 or rng.below(3) == 0 { continue }
      known.retain(entry => entry.date != date or entry.exam != name or entry.outcome is :exempt(_))
      awaited.push(Entry { date, exam: name, outcome: :awaited })
    }
  }

  World { ..world, history: known + awaited }
}

fn World.known(self) -> List<Entry> { @history.filter(entry => entry.outcome is not :awaited) }

fn World.awaited(self) -> List<Entry> { @history.filter(entry => entry.outcome is :awaited) }

// Returns none if that history is refused.
fn World.standing_with(self, history: [Entry], day: Date) -> Standing? {
  Standing(@rules, @stay_ends, history, day) catch _ { none }
}

fn World.page_with(self, history: [Entry]) -> List<Text> {
  report.page_in(World { ..self, history: copy history }).lines().map(line => "{line}")
}

// Tries real results, so a failure by 2 points that earns nothing has the same words as a wide one.
fn World.endings(self) -> List<Ending> {
  var endings: List<Ending> = [Ending { history: @known() }]
  for sitting in @awaited() {
    var longer = List<Ending>()
    for ending in endings {
      start = "{sitting.exam} on {sitting.date} is"
      before = @standing_with(ending.history, sitting.date)
      if not (before is some(nurse)
          and nurse.refusal(@rules.exams[sitting.exam], sitting.date) is none) {
        longer.push(Ending { ..ending, clauses: ending.clauses + ["{start} void"] })
        continue
      }

      for outcome in [Outcome.passed, :failed(2), :failed(3)] {
        history = ending.history + [Entry { ..sitting, outcome }]
        earns = @standing_with(history, sitting.date)?.progress(sitting.exam).extensions
          != before?.progress(sitting.exam).extensions
        word = if outcome is :passed {
          "passed"
        } else if earns {
          "narrowly failed"
        } else {
          "failed"
        }

        longer.push(Ending { history, clauses: ending.clauses + ["{start} {word}"] })
      }
    }

    endings = longer
  }

  endings
}

fn World.is_refused(self, endings: [Ending]) -> Bool {
  endings.any(ending => @standing_with(ending.history, @today) is none)
    or endings[0].clauses.any(
      clause => clause.ends_with("void") and endings.all(each => each.clauses.has(clause))
    )
}

// Draws until her history should be accepted, and checks that the others aren't.
fn draw_accepted(edit rng: Rng) -> World {
  loop {
    world = draw_awaiting(edit rng)
    if world.awaited().is_empty() { continue }
    if not world.is_refused(world.endings()) { return world }
    expect world.page_with(world.history) fails RefusedHistory
  }
}

// A page has her name, her stay, the table's heading and a row for each of three exams.
const top_size = 6

test "each outcome has the lines that she gets once those results are entered" (seed: u64) {
  var rng = random.new(seed)
  world = draw_accepted(edit rng)
  var history = copy world.history
  rng.shuffle(edit history)
  page = world.page_with(history)

  var blocks = Map<Text, List<Text>>()
  for ending in world.endings() {
    later = world.page_with(ending.history)
    block = later[1..2].filter(stay => stay != page[1]) + later[top_size..]
    expect blocks.get_or_insert("If {ending.clauses.join(" and ")}:", block) == block
  }

  var expected = copy blocks.values()[0]
  if blocks.any((_, block) => block != expected) {
    expected.clear()
    for heading, block in blocks {
      expected.push(heading)
      expected.extend(block.map(line => "  {line.replace("was awarded", "would be awarded")}"))
    }
  }

  expect page[top_size..] == expected
}

fn cells(row: Str) -> List<Text> {
  row.split_text("  ").filter(cell => not cell.is_blank()).map(cell => "{cell.trim()}")
}

// Says whether a page with nothing awaited has this exam as still to pass.
fn is_still_to_pass(page: [Text], exam: Str) -> Bool {
  page[top_size..].any(line => line.starts_with("  {exam}  "))
}

// Says whether it has this sitting among those in time, in a way, or as a last chance or deadline.
fn lists(page: [Text], exam: Str, date: Date) -> Bool {
  page[top_size..].any(line => {
    [first, second, ..] = cells(line) else return false
    (first == exam and second.contains("{date}"))
      or (first == "{date}" and second.words().has(exam))
  })
}

test "the top of her page says all that no result takes back, and no more" (seed: u64) {
  var rng = random.new(seed)
  world = draw_accepted(edit rng)
  page = world.page_with(world.history)
  laters = world.endings().map(
    ending => (
      Standing(world.rules, world.stay_ends, ending.history, world.today),
      world.page_with(ending.history),
    )
  )

  expect page[1] == laters.sorted_by(((nurse, _)) => nurse.stay_ends)[0].1[1]
  for at, exam in world.rules.exams.values() {
    [_, pass, attempts, next] = cells(page[3 + at]) else panic("a row has four cells")
    rows = laters.map(((nurse, later)) => (nurse, cells(later[3 + at])))

    // An outcome with no pass sorts first.
    weakest = rows.sorted_by(
      ((nurse, row)) => (
        row[1] != "none",
        nurse.progress(exam.name).pass?.until else world.today,
        row[1],
      )
    )[0].1[1]
    is_awaited = world.awaited().any(entry => entry.exam == exam.name)
    expect pass == if is_awaited { "{weakest}, result awaited" } else { weakest }
    expect attempts == rows.sorted_by(((nurse, _)) => -nurse.progress(exam.name).attempts)[0].1[2]

    open =
      exam.sittings.first_where(date => rows.all(((nurse, _)) => nurse.refusal(exam, date) is none))
    if open is some(date) {
      is_retake = rows.all(((nurse, _)) => nurse.has_valid_pass(exam.name, date))
      is_voluntary = rows.all(((_, row)) => row[3].ends_with("(voluntary)"))
      mark = if not is_retake { "" } else if is_voluntary { " (voluntary)" } else { " (renewal)" }
      is_too_early = laters.any(((_, later)) => is_still_to_pass(later, exam.name))
        and not laters.any(((_, later)) => lists(later, exam.name, date))
      expect next == if is_too_early { "{date} (too early)" } else { "{date}{mark}" }
    } else {
      reason = rows[0].1[3]
      expect next
        == if rows.all(((_, row)) => row[3] == reason) { reason } else { "depends on a result" }
    }
  }
}
