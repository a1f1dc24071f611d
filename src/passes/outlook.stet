// What's ahead of a candidate: the sittings that remain, and which of them are last chances.
part chances, deadlines, joint, joint_terms

import time { Date }
import ./lacks
import ./plans { Plan, Sitting, is_route }
import ./programme { Exam, is_rising }
import ./routes { Obstacle, Route }
import ./standing { Standing }

// An exam that she can't finish without passing, and each sitting at which that would be in time.
pub data Stage { exam: Text, sittings: List<Date> }

pub type Prospect = qualified(Date) | on_course(List<Stage>) | off_course(Obstacle)

pub type Loss =
  | passes_expire(List<Text>)  // She holds these now, but they'd expire while she still needs them.
  | blocked(Obstacle)
  | cuts_short(exam: Text, last: Date)  // No sitting of this other exam after `last` is in time.
  | no_route  // She has let several exams' sittings go by, so no one obstacle is named.

// What she has to pass at a last chance. It's one `exam`, except at a joint chance (joint.stet),
// which has one or more names in the programme's order.
pub type ToPass = exam(Text) | any_of(List<Text>) | all_of(List<Text>)

pub fn ToPass.names(self) -> List<Text> {
  match self {
    :exam(name) => [name]
    :any_of(names) | :all_of(names) => names
  }
}

// `loss` is what happens if she hasn't passed that by this day.
pub data LastChance { date: Date, to_pass: ToPass, loss: Loss }

// If she's off course, `last_chances` has her deadlines instead (deadlines.stet).
pub data Outlook { prospect: Prospect, last_chances: List<LastChance> = [] }

internal fn Outlook.is_still_to_pass(self, exam: Str) -> Bool {
  @prospect is :on_course(stages) and stages.any(stage => stage.exam == exam)
}

// Says whether the sitting is among those in time, in a way, or a last chance or a deadline.
internal fn Outlook.lists(self, exam: Str, date: Date) -> Bool {
  @last_chances.any(chance => chance.date == date and chance.to_pass.names().has(exam))
    or match @prospect {
      :on_course(stages) => stages.any(stage => stage.exam == exam and stage.sittings.has(date))
      :off_course(:needs_repeats(way)) =>
        way.any(sitting => sitting.exam == exam and sitting.date == date)
      :off_course(_) | :qualified(_) => false
    }
}

// The last chances are in order of date. They suppose that she passes when she sits, so each new
// failure, with its wait and its attempt, can change them.
pub fn of(standing: Standing) -> Outlook {
  claim match result.prospect {
    :qualified(date) => standing.awarded == date and result.last_chances.is_empty()
    :on_course(_) => standing.awarded is none and any plan: Plan { is_route(standing, plan) }
    :off_course(obstacle) => standing.awarded is none
      and obstacle.applies_to(standing)
      and every plan: Plan { not is_route(standing, plan) }
  }

  // If she has no attempts left at an exam that she lacks, that's the reason that she's given.
  claim if standing.awarded is none and lacks.has_spent_exam(standing) {
    result.prospect is :off_course(:no_attempts_left(name)) and lacks.is_first_spent(standing, name)
  }

  // If she passes at a last chance she's still in time, and if she lets it go by, its loss follows.
  claim if result.prospect is :on_course(_) {
    every at, chance in result.last_chances {
      is_last_chance(standing, chance)
        or (at == 0 and is_joint_chance(standing, chance, result.last_chances[1..]))
    }
  }

  // Each stage has exactly the sittings that are in time, and she's warned of the final one.
  claim if result.prospect is :on_course(stages) {
    every stage in stages {
      is_stage(standing, stage) and has_final_chance(result.last_chances, stage.exam)
    }
  }

  // If she sits nothing before her first last chance, she still has a route, and each stage's last
  // sitting is still in time.
  claim if result.prospect is :on_course(stages) {
    result.last_chances.first() is some(first)
      and every stage in stages { can_wait(standing, stage, first.date) }
  }

  // No stage is left out: passing each at its first sitting is a route.
  claim if result.prospect is :on_course(stages) {
    any plan: Plan {
      is_route(standing, plan) and every name, date in plan { starts_stage(stages, name, date) }
    }
  }

  // With no route, she has a deadline at each open sitting that's its exam's last before something
  // runs out, and at no other.
  claim if result.prospect is :off_course(_) {
    (every deadline in result.last_chances { is_deadline(standing, deadline) })
      and every _, exam in standing.programme.exams {
        warns_of_all(standing, result.last_chances, exam)
      }
  }

  if standing.awarded is some(date) { return Outlook { prospect: :qualified(date) } }

  route = routes.earliest(standing) catch obstacle {
    return Outlook {
      prospect: :off_course(obstacle),
      last_chances: by_date(deadlines_of(standing)),
    }
  }

  var stages = List<Stage>(), chances = List<LastChance>()
  for name, _ in standing.programme.exams {
    invariant every stage in stages {
      is_stage(standing, stage) and has_final_chance(chances, stage.exam)
    }

    invariant every done, date in route.sittings {
      _rest.has(done) or starts_stage(stages, done, date)
    }

    if route.sittings.has(name) { stages.push(follow(standing, route, name, edit chances)) }
  }

  var last_chances = by_date(chances)
  if joint_chance(route, stages, last_chances) is some(joint) { last_chances.insert(0, joint) }
  Outlook { prospect: :on_course(stages), last_chances }
}

fn by_date(chances: [LastChance]) -> List<LastChance> { chances.sorted_by(chance => chance.date) }

// Lets one exam's sittings go by in turn, and notes each one after which she's worse off.
fn follow(
  standing: Standing,
  take earliest: Route,
  exam: Str,
  edit chances: List<LastChance>,
) -> Stage {
  proved require identical(earliest.standing, standing), is_route(standing, earliest.sittings)
  proved require every plan: Plan {
    if is_route(standing, plan) { earliest.leads_to(plan) }
  }

  proved require every chance in chances { is_last_chance(standing, chance) }
  claim result.sittings.first() == earliest.sittings.get(exam)
  claim result.exam == exam and is_stage(standing, result)
  claim every chance in chances { is_last_chance(standing, chance) }
  claim (old chances).is_prefix_of(chances) and has_final_chance(chances, exam)

  var route = earliest, sittings = List<Date>()
  loop {
    invariant identical(route.standing, standing), is_route(standing, route.sittings)
    invariant every date in sittings { is_in_time(standing, exam, date) }
    invariant is_rising(sittings)
    invariant every date in sittings { route.sittings.get(exam) is some(next) and date < next }
    invariant (sittings.first() else route.sittings.get(exam)) == (old earliest).sittings.get(exam)
    invariant every plan: Plan {
      if is_route(standing, plan) and not route.leads_to(plan) {
        plan.get(exam) is some(missed)
          and sittings.has(missed)
          and route.sittings.get(exam) is some(next)
          and missed < next
      }
    }

    date = route.sittings[exam]
    sittings.push(date)
    needed = Set.of(route.sittings.keys())
    spec in_time = route.sittings
    route = route.after_missing(exam) catch obstacle {
      final = LastChance { date, to_pass: :exam(exam), loss: :blocked(obstacle) }
      prove is_last_chance(standing, final)
      chances.push(final)
      return Stage { exam, sittings }
    }

    lost = standing.programme.exams.keys().filter(name => {
      route.sittings.has(name)
        and not needed.has(name)
        and standing.has_valid_pass(name, standing.today)
    })

    if not lost.is_empty() {
      chance = LastChance { date, to_pass: :exam(exam), loss: :passes_expire(lost) }
      prove avoids(standing, in_time, chance.loss)
      prove is_last_chance(standing, chance)
      chances.push(chance)
      warn_of_retakes(route, Sitting { exam, date }, needed, edit chances)
    }
  }
}

// This route is what's left once she has `missed` a sitting, and has exams that weren't `needed`
// before. If one of them can't wait until then, she has to be told of it beforehand.
fn warn_of_retakes(
  route: Route,
  missed: Sitting,
  needed: Set<Text>,
  edit chances: List<LastChance>,
) {
  proved require is_route(route.standing, route.sittings)
  proved require route.sittings.get(missed.exam) is some(next) and next > missed.date
  proved require every plan: Plan {
    if is_route(route.standing, plan) and not route.leads_to(plan) {
      plan.get(missed.exam) is some(date) and date <= missed.date
    }
  }

  proved require every chance in chances { is_last_chance(route.standing, chance) }
  claim every chance in chances { is_last_chance(route.standing, chance) }
  claim (old chances).is_prefix_of(chances)

  for exam, _ in route.sittings {
    invariant every chance in chances { is_last_chance(route.standing, chance) }

    if needed.has(exam) { continue }
    date = route.latest_in_time(exam)
    if date <= missed.date {
      chances.push(LastChance {
        date,
        to_pass: :exam(exam),
        loss: :cuts_short(missed.exam, missed.date),
      })
    }
  }
}
