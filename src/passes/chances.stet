// What the claims of `outlook.of` mean by a stage and a last chance.
part of outlook

spec fn is_in_time(standing: Standing, exam: Str, date: Date) -> Bool {
  any plan: Plan { is_route(standing, plan) and plan.get(exam) == date }
}

spec fn is_stage(standing: Standing, stage: Stage) -> Bool {
  is_rising(stage.sittings)
    and (every date in stage.sittings { is_in_time(standing, stage.exam, date) })
    and every plan: Plan {
      if is_route(standing, plan) {
        plan.get(stage.exam) is some(date) and stage.sittings.has(date)
      }
    }
}

spec fn starts_stage(stages: [Stage], exam: Str, date: Date) -> Bool {
  any stage in stages { stage.exam == exam and stage.sittings.first() == date }
}

// Some route takes the stage's last sitting, and takes nothing before `day`.
spec fn can_wait(standing: Standing, stage: Stage, day: Date) -> Bool {
  any plan: Plan {
    is_route(standing, plan)
      and plan.get(stage.exam) == stage.sittings.last()
      and every _, date in plan { date >= day }
  }
}

// Some route takes this sitting and avoids the loss, and no route that lets it go by does.
spec fn is_last_chance(standing: Standing, chance: LastChance) -> Bool {
  :exam(exam) = chance.to_pass else return false
  if chance.loss is :no_route { return false }
  if chance.loss is :cuts_short(other, last) {
    return keeps_open(standing, exam, chance.date, other, last)
  }

  if chance.loss is :blocked(obstacle) and not obstacle.applies_to(standing) { return false }
  (any plan: Plan {
    is_route(standing, plan)
      and plan.get(exam) == chance.date
      and avoids(standing, plan, chance.loss)
  })
    and every plan: Plan {
      if is_route(standing, plan) {
        plan.get(exam) is some(date) and (date <= chance.date or suffers(plan, chance.loss))
      }
    }
}

// Some route takes this sitting, and the `other` exam after `last`. Every route that leaves the
// other exam so late has this one by this sitting.
spec fn keeps_open(standing: Standing, exam: Str, day: Date, other: Str, last: Date) -> Bool {
  (any plan: Plan {
    is_route(standing, plan)
      and plan.get(exam) == day
      and plan.get(other) is some(date)
      and date > last
  })
    and every plan: Plan {
      if is_route(standing, plan) {
        (plan.get(other) is some(date) and date <= last)
          or (plan.get(exam) is some(date) and date <= day)
      }
    }
}

// If she takes nothing through this day but the `others` that are on it, the loss follows. She
// avoids it by adding any one of the names, or all of them, as the chance says.
spec fn is_joint_chance(standing: Standing, chance: LastChance, others: [LastChance]) -> Bool {
  not is_enough(standing, chance, others, []) and match chance.to_pass {
    :exam(_) => false
    :any_of(names) => not names.is_empty()
      and every name in names { is_enough(standing, chance, others, [name]) }
    :all_of(names) => is_enough(standing, chance, others, names)
  }
}

spec fn is_enough(
  standing: Standing,
  chance: LastChance,
  others: [LastChance],
  names: [Text],
) -> Bool {
  any plan: Plan {
    is_route(standing, plan) and escapes(plan, chance.loss) and every exam, date in plan {
      date > chance.date
        or (date == chance.date and (names.has(exam) or has_chance(others, exam, date)))
    }
  }
}

spec fn escapes(plan: Plan, loss: Loss) -> Bool {
  if loss is :cuts_short(exam, last) {
    plan.get(exam) is some(date) and date > last
  } else {
    loss is :no_route
  }
}

spec fn has_chance(chances: [LastChance], exam: Str, date: Date) -> Bool {
  any chance in chances {
    chance.date == date and chance.to_pass is :exam(name) and name == exam
  }
}

// She holds the passes that are at stake, and doesn't take any of those exams again.
spec fn avoids(standing: Standing, plan: Plan, loss: Loss) -> Bool {
  :passes_expire(names) = loss else return true
  not names.is_empty() and every name in names {
    standing.has_valid_pass(name, standing.today) and not plan.has(name)
  }
}

// She takes all of those exams again. No route survives a loss that blocks her.
spec fn suffers(plan: Plan, loss: Loss) -> Bool {
  loss is :passes_expire(names) and every name in names { plan.has(name) }
}

spec fn has_final_chance(chances: [LastChance], exam: Str) -> Bool {
  any chance in chances {
    chance.to_pass is :exam(name) and name == exam and chance.loss is :blocked(_)
  }
}

// She may take this sitting as things stand, and its loss comes before the exam is held again.
spec fn is_direct_chance(standing: Standing, chance: LastChance) -> Bool {
  chance.to_pass is :exam(name)
    and standing.programme.exams.get(name) is some(exam)
    and is_open_and_unpassed(standing, exam, chance.date)
    and runs_out_after(standing, exam, chance.date)
    and is_loss_after(standing, exam, chance.date, chance.loss)
}

spec fn warns_of_all(standing: Standing, chances: [LastChance], exam: Exam) -> Bool {
  every date in exam.sittings { warns_of(standing, chances, exam, date) }
}

spec fn warns_of(standing: Standing, chances: [LastChance], exam: Exam, date: Date) -> Bool {
  not (is_open_and_unpassed(standing, exam, date) and runs_out_after(standing, exam, date))
    or any chance in chances { chance.to_pass == :exam(exam.name) and chance.date == date }
}

spec fn is_open_and_unpassed(standing: Standing, exam: Exam, date: Date) -> Bool {
  date >= standing.today
    and standing.may_sit(exam, date)
    and not standing.has_valid_pass(exam.name, standing.today)
}

// The exam is listed again after `date`, but her stay or a pass that it needs ends first.
spec fn runs_out_after(standing: Standing, exam: Exam, date: Date) -> Bool {
  (any later in exam.sittings { later > date })
    and (stay_ends_first(standing, exam, date) or any name: Text {
      is_needed_with(standing, exam, name) and pass_ends_first(standing, exam, date, name)
    })
}

spec fn is_loss_after(standing: Standing, exam: Exam, date: Date, loss: Loss) -> Bool {
  if stay_ends_first(standing, exam, date) {
    return loss is :blocked(:stay_ends(name)) and name == exam.name
  }

  loss is :passes_expire(names) and every name: Text {
    names.has(name)
      == (is_needed_with(standing, exam, name) and pass_ends_first(standing, exam, date, name))
  }
}

spec fn stay_ends_first(standing: Standing, exam: Exam, date: Date) -> Bool {
  every later in exam.sittings { later <= date or later > standing.stay_ends }
}

spec fn pass_ends_first(standing: Standing, exam: Exam, date: Date, name: Str) -> Bool {
  standing.has_valid_pass(name, date)
    and every later in exam.sittings { later <= date or not standing.has_valid_pass(name, later) }
}

// It's a prerequisite of the exam, or the qualification requires them both.
spec fn is_needed_with(standing: Standing, exam: Exam, name: Str) -> Bool {
  required = standing.programme.required
  standing.programme.exams.has(name)
    and (exam.prerequisites.has(name) or (required.has(exam.name) and required.has(name)))
}
