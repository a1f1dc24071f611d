// She lacks an exam if she has no valid pass in it today, and it's either required or a
// prerequisite of an exam that she lacks. If she has no attempts left at one, a longer stay or more
// dates can't help.
import ./plans { Plan, is_route }
import ./standing { Standing }

// Returns the first exam in the programme that she lacks and has no attempts left at.
pub fn first_spent(standing: Standing) -> Text? {
  claim (result is not none) == has_spent_exam(standing)
  claim if result is some(name) { is_first_spent(standing, name) }

  exams = standing.programme.exams.values()
  var needed = Set.of(standing.programme.required), first: Int? = none
  for at, exam in reverse exams {
    invariant every name: Text {
      needed.has(name)
        == (standing.programme.required.has(name) or any later in at..exams.size {
          exams[later].prerequisites.has(name) and lacks(standing, later)
        })
    }

    invariant if first is some(found) { at <= found and is_spent(standing, found) }
    invariant every later in at..(first else exams.size) { not is_spent(standing, later) }

    if not needed.has(exam.name) or standing.has_valid_pass(exam.name, standing.today) { continue }
    needed.extend(exam.prerequisites)
    if not standing.has_attempt_left(exam) { first = at }
  }

  exams[try first].name
}

// `at` is the exam's position in the programme, where the exams that need it come later.
spec fn lacks(standing: Standing, at: Int) -> Bool {
  decreases standing.programme.exams.size - at

  exams = standing.programme.exams.values()
  exam = exams.get(at) else return false
  not standing.has_valid_pass(exam.name, standing.today)
    and (standing.programme.required.has(exam.name) or any later in at + 1..exams.size {
      exams[later].prerequisites.has(exam.name) and lacks(standing, later)
    })
}

// She lacks the exam at this position, and has no attempts left at it.
spec fn is_spent(standing: Standing, at: Int) -> Bool {
  standing.programme.exams.values().get(at) is some(exam)
    and lacks(standing, at)
    and not standing.has_attempt_left(exam)
}

pub spec fn has_spent_exam(standing: Standing) -> Bool {
  any at in 0..standing.programme.exams.size { is_spent(standing, at) }
}

pub spec fn is_first_spent(standing: Standing, name: Str) -> Bool {
  any at, exam in standing.programme.exams.values() {
    exam.name == name
      and is_spent(standing, at)
      and every earlier in 0..at { not is_spent(standing, earlier) }
  }
}

pub proof fn spent_exam_leaves_no_route(standing: Standing, plan: Plan) {
  require is_route(standing, plan)
  claim not has_spent_exam(standing)

  prove every at in 0..standing.programme.exams.size { not is_spent(standing, at) } by {
    route_has_lacked_exam(standing, plan, at)
  }
}

proof fn route_has_lacked_exam(standing: Standing, plan: Plan, at: Int) {
  require is_route(standing, plan), 0 <= at < standing.programme.exams.size
  claim if lacks(standing, at) { plan.has(standing.programme.exams.values()[at].name) }
  decreases standing.programme.exams.size - at

  exams = standing.programme.exams.values()
  prove every later in at + 1..exams.size {
    if lacks(standing, later) { plan.has(exams[later].name) }
  } by {
    route_has_lacked_exam(standing, plan, later)
  }
}
