// What's ahead of a candidate: the sittings that remain, and which of them are last chances.
import time { Date }
import ./plans { Plan, is_route }
import ./programme { Exam }
import ./routes { Obstacle, Route }
import ./standing { Standing }

// An exam that she can't finish without passing, and each sitting at which that would be in time.
pub data Stage { exam: Text, sittings: List<Date> }

pub type Prospect = qualified(Date) | on_course(List<Stage>) | off_course(Obstacle)

pub type Loss =
  | passes_expire(List<Text>)  // She holds these now, but they'd expire while she still needs them.
  | blocked(Obstacle)

// `loss` is what happens if she hasn't passed the exam by this sitting.
pub data LastChance { date: Date, exam: Text, loss: Loss }

pub data Outlook { prospect: Prospect, last_chances: List<LastChance> = [] }

// The last chances are in order of date. They suppose that she passes when she sits, so each new
// failure, with its wait and its attempt, can change them.
pub fn of(standing: Standing) -> Outlook {
  claim match result.prospect {
    :qualified(date) => standing.awarded == date and result.last_chances.is_empty()
    :on_course(_) => standing.awarded is none and any plan: Plan { is_route(standing, plan) }
    :off_course(_) => standing.awarded is none and every plan: Plan { not is_route(standing, plan) }
  }

  // If she passes at a last chance she's still in time, and if she lets it go by, its loss follows.
  claim if result.prospect is :on_course(_) {
    every chance in result.last_chances { is_last_chance(standing, chance) }
  }

  // Each stage has exactly the sittings that are in time, and she's warned of the final one.
  claim if result.prospect is :on_course(stages) {
    every stage in stages {
      is_stage(standing, stage) and has_final_chance(result.last_chances, stage.exam)
    }
  }

  if standing.awarded is some(date) { return Outlook { prospect: :qualified(date) } }

  route = routes.earliest(standing) catch obstacle {
    return Outlook {
      prospect: :off_course(obstacle),
      last_chances: by_date(direct_chances(standing)),
    }
  }

  var stages = List<Stage>(), chances = List<LastChance>()
  for name, _ in standing.programme.exams {
    invariant every chance in chances { is_last_chance(standing, chance) }
    invariant every stage in stages {
      is_stage(standing, stage) and has_final_chance(chances, stage.exam)
    }

    if route.sittings.has(name) { stages.push(follow(standing, route, name, edit chances)) }
  }

  Outlook { prospect: :on_course(stages), last_chances: by_date(chances) }
}

spec fn is_in_time(standing: Standing, exam: Str, date: Date) -> Bool {
  any plan: Plan { is_route(standing, plan) and plan.get(exam) == date }
}

spec fn is_stage(standing: Standing, stage: Stage) -> Bool {
  (every date in stage.sittings { is_in_time(standing, stage.exam, date) }) and every plan: Plan {
    if is_route(standing, plan) {
      plan.get(stage.exam) is some(date) and stage.sittings.has(date)
    }
  }
}

// Some route takes this sitting and avoids the loss, and no route that lets it go by does.
spec fn is_last_chance(standing: Standing, chance: LastChance) -> Bool {
  (any plan: Plan {
    is_route(standing, plan)
      and plan.get(chance.exam) == chance.date
      and avoids(standing, plan, chance.loss)
  })
    and every plan: Plan {
      if is_route(standing, plan) {
        plan.get(chance.exam) is some(date) and (date <= chance.date or suffers(plan, chance.loss))
      }
    }
}

// She holds the passes that are at stake, and doesn't take any of those exams again.
spec fn avoids(standing: Standing, plan: Plan, loss: Loss) -> Bool {
  :passes_expire(names) = loss else return true
  not names.is_empty() and every name in names {
    standing.has_valid_pass(name, standing.today) and not plan.has(name)
  }
}

// She takes all of those exams again. No route survives a loss that blocks her.
spec fn suffers(plan: Plan, loss: Loss) -> Bool {
  loss is :passes_expire(names) and every name in names { plan.has(name) }
}

spec fn has_final_chance(chances: [LastChance], exam: Str) -> Bool {
  any chance in chances { chance.exam == exam and chance.loss is :blocked(_) }
}

fn by_date(chances: [LastChance]) -> List<LastChance> { chances.sorted_by(chance => chance.date) }

// Lets one exam's sittings go by in turn, and notes each one after which she's worse off.
fn follow(
  standing: Standing,
  take earliest: Route,
  exam: Str,
  edit chances: List<LastChance>,
) -> Stage {
  proved require identical(earliest.standing, standing), is_route(standing, earliest.sittings)
  proved require every plan: Plan {
    if is_route(standing, plan) { earliest.leads_to(plan) }
  }

  proved require every chance in chances { is_last_chance(standing, chance) }
  claim result.exam == exam and is_stage(standing, result)
  claim every chance in chances { is_last_chance(standing, chance) }
  claim (old chances).is_prefix_of(chances) and has_final_chance(chances, exam)

  var route = earliest, sittings = List<Date>()
  loop {
    invariant identical(route.standing, standing), is_route(standing, route.sittings)
    invariant every date in sittings { is_in_time(standing, exam, date) }
    invariant every chance in chances { is_last_chance(standing, chance) }
    invariant (old chances).is_prefix_of(chances)
    invariant every plan: Plan {
      if is_route(standing, plan) and not route.leads_to(plan) {
        plan.get(exam) is some(missed)
          and sittings.has(missed)
          and route.sittings.get(exam) is some(next)
          and missed < next
      }
    }

    date = route.sittings[exam]
    sittings.push(date)
    needed = Set.of(route.sittings.keys())
    spec in_time = route.sittings
    route = route.after_missing(exam) catch obstacle {
      prove is_last_chance(standing, LastChance { date, exam, loss: :blocked(obstacle) })
      chances.push(LastChance { date, exam, loss: :blocked(obstacle) })
      return Stage { exam, sittings }
    }

    lost = standing.programme.exams.keys().filter(name => {
      route.sittings.has(name)
        and not needed.has(name)
        and standing.has_valid_pass(name, standing.today)
    })

    if not lost.is_empty() {
      prove avoids(standing, in_time, :passes_expire(lost))
      prove is_last_chance(standing, LastChance { date, exam, loss: :passes_expire(lost) })
      chances.push(LastChance { date, exam, loss: :passes_expire(lost) })
    }
  }
}

// With no route, there's no end to work back from. But more dates or an extension may yet open one,
// so she's still told when something runs out between an exam's open sitting and its next.
fn direct_chances(standing: Standing) -> List<LastChance> {
  var chances = List<LastChance>()
  for name, exam in standing.programme.exams {
    if standing.has_valid_pass(name, standing.today) { continue }
    for date in standing.open_sittings(exam) {
      next = exam.sittings.first_where(sitting => sitting > date) else break
      if loss_between(standing, exam, date, next) is some(loss) {
        chances.push(LastChance { date, exam: name, loss })
      }
    }
  }

  chances
}

fn loss_between(standing: Standing, exam: Exam, date: Date, next: Date) -> Loss? {
  if next > standing.stay_ends { return :blocked(:stay_ends(exam.name)) }

  required = standing.programme.required
  lost = standing.programme.exams.keys().filter(name => {
    is_needed = exam.prerequisites.has(name) or (required.has(exam.name) and required.has(name))
    is_needed and standing.has_valid_pass(name, date) and not standing.has_valid_pass(name, next)
  })

  if lost.is_empty() { none } else { :passes_expire(lost) }
}
