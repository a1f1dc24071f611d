// She lacks an exam if she has no valid pass in it today, and it's either required or a
// prerequisite of an exam that she lacks. If she has no attempts left at one, a longer stay or more
// dates can't help.
import ./standing { Standing }

// `at` is the exam's position in the programme, where the exams that need it come later.
spec fn lacks(standing: Standing, at: Int) -> Bool {
  decreases standing.programme.exams.size - at

  exams = standing.programme.exams.values()
  exam = exams.get(at) else return false
  not standing.has_valid_pass(exam.name, standing.today)
    and (standing.programme.required.has(exam.name) or any later in at + 1..exams.size {
      exams[later].prerequisites.has(exam.name) and lacks(standing, later)
    })
}

// She lacks the exam at this position, and has no attempts left at it.
spec fn is_spent(standing: Standing, at: Int) -> Bool {
  standing.programme.exams.values().get(at) is some(exam)
    and lacks(standing, at)
    and not standing.has_attempt_left(exam)
}

pub spec fn has_spent_exam(standing: Standing) -> Bool {
  any at in 0..standing.programme.exams.size { is_spent(standing, at) }
}

pub spec fn is_first_spent(standing: Standing, name: Str) -> Bool {
  any at, exam in standing.programme.exams.values() {
    exam.name == name
      and is_spent(standing, at)
      and every earlier in 0..at { not is_spent(standing, earlier) }
  }
}
