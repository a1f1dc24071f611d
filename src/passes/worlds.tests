// Small, crowded programmes and the nurses in them, which the model tests draw from a seed.
import random { Rng }
import time { Date }
import ./position { Position }
import ./programme { Exam, NearMiss, Programme }
import ./samples { day }
import ./standing { Entry, Outcome, Standing }

// These are the first and last days of 15 months, so a sitting often falls on the day that a pass
// or a stay ends, or on the day after.
pub const dates: List<Date> = day("2027-01-01")
  .through(day("2028-03-31"))
  .filter(date => date.day == 1 or date == date.year_month().last_day())

pub fn one_of<T: Copy>(edit rng: Rng, choices: [T]) -> T { choices[rng.below(choices.size)] }

fn some_of<T: Copy>(edit rng: Rng, choices: [T], percent: Int) -> List<T> {
  var chosen = List<T>()
  for choice in choices {
    if rng.below(100) < percent { chosen.push(choice) }
  }

  chosen
}

pub fn draw_programme(edit rng: Rng) -> Frozen<Programme> {
  names: List<Text> = ["a", "b", "c"]
  var exams = List<Exam>()
  for at, name in names {
    near_miss = NearMiss {
      within_points: 2,
      months: 1 + rng.below(3),
      extends_stay: rng.below(2) == 0,
      extends_passes: some_of(edit rng, names, 50) + [one_of(edit rng, names)],
      times: 1 + rng.below(2),
    }

    can_extend = near_miss.extends_stay or near_miss.extends_passes.any(other => other != name)
    exams.push(Exam {
      name,
      sittings: some_of(edit rng, dates, 25),
      prerequisites: some_of(edit rng, names[..at], 50),
      attempt_limit: if rng.below(2) == 0 { none } else { 1 + rng.below(4) },
      valid_months: if rng.below(4) == 0 { none } else { 1 + rng.below(8) },
      wait_days: one_of(edit rng, [0, 1, 30, 31, 61]),
      near_miss: if rng.below(3) == 0 or not can_extend { none } else { near_miss },
    })
  }

  Frozen.of(Programme("Nurse", some_of(edit rng, names[..2], 60) + [names[2]], exams))
}

// A chain of short-lived passes with few attempts, in which an exam often has to be passed again.
pub fn draw_chain(edit rng: Rng) -> Frozen<Programme> {
  names: List<Text> = ["a", "b", "c", "d"]
  var exams = List<Exam>()
  for at, name in names {
    var prerequisites = some_of(edit rng, names[..at], 40)
    if at > 0 { _ = prerequisites.push_unique(names[at - 1]) }
    exams.push(Exam {
      name,
      sittings: some_of(edit rng, dates, 35),
      prerequisites,
      attempt_limit: if rng.below(4) == 0 { none } else { 1 + rng.below(3) },
      valid_months: 1 + rng.below(3),
    })
  }

  Frozen.of(Programme("Nurse", some_of(edit rng, names[..3], 70) + [names[3]], exams))
}

// Four exams that share five days, so that she often has a choice of what to sit on one of them.
pub fn draw_crowded(edit rng: Rng) -> Frozen<Programme> {
  names: List<Text> = ["a", "b", "c", "d"]
  var shared = copy dates[1..]
  rng.shuffle(edit shared)
  var exams = List<Exam>()
  for at, name in names {
    exams.push(Exam {
      name,
      sittings: some_of(edit rng, shared[..5], 60),
      prerequisites: some_of(edit rng, names[..at], 60),
      attempt_limit: if rng.below(2) == 0 { none } else { 1 + rng.below(2) },
      valid_months: one_of(edit rng, [3, 6, 12, 24]),
    })
  }

  Frozen.of(Programme("Nurse", some_of(edit rng, names[..3], 40) + [names[3]], exams))
}

// Returns an entry for each sitting, and a few exemptions, in the order in which they take effect.
// The rules may refuse any of them.
pub fn draw_entries(edit rng: Rng, rules: Programme) -> List<Entry> {
  outcomes: List<Outcome> = [
    :passed,
    :passed,
    :failed(none),
    :failed(2),
    :failed(2),
    :failed(3),
    :absent,
    :excused,
  ]
  var entries = List<Entry>()
  for date in dates {
    var sat = List<Entry>()
    for name, exam in rules.exams {
      if exam.sittings.has(date) {
        sat.push(Entry { date, exam: name, outcome: one_of(edit rng, outcomes) })
      }

      if rng.below(60) == 0 {
        until: Date? = if rng.below(4) == 0 { none } else { one_of(edit rng, dates) }
        entries.push(Entry { date, exam: name, outcome: :exempt(until) })
      }
    }

    entries.append(sat.sorted_by(entry => entry.outcome != :passed))
  }

  entries
}

// One nurse on one day. `stay_ends` is the last day of the stay that she was first given.
pub data World { rules: Frozen<Programme>, stay_ends: Date, today: Date, history: List<Entry> }

pub fn World.standing(self) -> Standing { Standing(@rules, @stay_ends, @history, @today) }

pub fn World.position(self) -> Position { Position(@rules, @stay_ends, @history, @today) }

// Draws one of the days for her report, one for the end of her stay, and a history through the day
// of her report that the rules accept.
pub fn draw_nurse(
  edit rng: Rng,
  rules: Frozen<Programme>,
  report_days: [Date],
  stay_days: [Date] = dates[12..],
) -> World {
  today = one_of(edit rng, report_days)
  stay_ends = one_of(edit rng, stay_days)
  var history = List<Entry>()
  for drawn in draw_entries(edit rng, rules) {
    if drawn.date > today or rng.below(4) == 0 { continue }
    _ = Standing(rules, stay_ends, history + [drawn], today) catch _ { continue }
    history.push(drawn)
  }

  World { rules, stay_ends, today, history }
}
