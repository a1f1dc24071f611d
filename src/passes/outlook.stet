// What's ahead of a candidate: the sittings that remain, and which of them are last chances.
import time { Date }
import ./programme { Exam }
import ./routes { Obstacle, Route }
import ./standing { Standing }

// An exam that she can't finish without passing, and each sitting at which that would be in time.
pub data Stage { exam: Text, sittings: List<Date> }

pub type Prospect = qualified(Date) | on_course(List<Stage>) | off_course(Obstacle)

pub type Loss =
  | passes_expire(List<Text>)  // She holds these now, but they'd expire while she still needs them.
  | blocked(Obstacle)

// `loss` is what happens if she hasn't passed the exam by this sitting.
pub data LastChance { date: Date, exam: Text, loss: Loss }

pub data Outlook { prospect: Prospect, last_chances: List<LastChance> = [] }

// The last chances are in order of date. They suppose that she passes when she sits, so each new
// failure, with its wait and its attempt, can change them.
pub fn of(standing: Standing) -> Outlook {
  if standing.awarded is some(date) { return Outlook { prospect: :qualified(date) } }

  route = routes.earliest(standing) catch obstacle {
    return Outlook {
      prospect: :off_course(obstacle),
      last_chances: by_date(direct_chances(standing)),
    }
  }

  var stages = List<Stage>(), chances = List<LastChance>()
  for name, _ in standing.programme.exams {
    if route.sittings.has(name) { stages.push(follow(standing, route, name, edit chances)) }
  }

  Outlook { prospect: :on_course(stages), last_chances: by_date(chances) }
}

fn by_date(chances: [LastChance]) -> List<LastChance> { chances.sorted_by(chance => chance.date) }

// Lets one exam's sittings go by in turn, and notes each one after which she's worse off.
fn follow(
  standing: Standing,
  take earliest: Route,
  exam: Str,
  edit chances: List<LastChance>,
) -> Stage {
  var route = earliest, sittings = List<Date>()
  loop {
    date = route.sittings[exam]
    sittings.push(date)
    needed = Set.of(route.sittings.keys())
    route = route.after_missing(exam) catch obstacle {
      chances.push(LastChance { date, exam, loss: :blocked(obstacle) })
      return Stage { exam, sittings }
    }

    lost = standing.programme.exams.keys().filter(name => {
      route.sittings.has(name)
        and not needed.has(name)
        and standing.has_valid_pass(name, standing.today)
    })

    if not lost.is_empty() {
      chances.push(LastChance { date, exam, loss: :passes_expire(lost) })
    }
  }
}

// With no route, there's no end to work back from. But more dates or an extension may yet open one,
// so she's still told when something runs out between an exam's open sitting and its next.
fn direct_chances(standing: Standing) -> List<LastChance> {
  var chances = List<LastChance>()
  for name, exam in standing.programme.exams {
    if standing.has_valid_pass(name, standing.today) { continue }
    for date in standing.open_sittings(exam) {
      next = exam.sittings.first_where(sitting => sitting > date) else break
      if loss_between(standing, exam, date, next) is some(loss) {
        chances.push(LastChance { date, exam: name, loss })
      }
    }
  }

  chances
}

fn loss_between(standing: Standing, exam: Exam, date: Date, next: Date) -> Loss? {
  if next > standing.stay_ends { return :blocked(:stay_ends(exam.name)) }

  required = standing.programme.required
  lost = standing.programme.exams.keys().filter(name => {
    is_needed = exam.prerequisites.has(name) or (required.has(exam.name) and required.has(name))
    is_needed and standing.has_valid_pass(name, date) and not standing.has_valid_pass(name, next)
  })

  if lost.is_empty() { none } else { :passes_expire(lost) }
}
