// What the claims of `outlook.of` mean by a stage and a last chance.
part of outlook

spec fn is_in_time(standing: Standing, exam: Str, date: Date) -> Bool {
  any plan: Plan { is_route(standing, plan) and plan.get(exam) == date }
}

spec fn is_stage(standing: Standing, stage: Stage) -> Bool {
  is_rising(stage.sittings)
    and (every date in stage.sittings { is_in_time(standing, stage.exam, date) })
    and every plan: Plan {
      if is_route(standing, plan) {
        plan.get(stage.exam) is some(date) and stage.sittings.has(date)
      }
    }
}

spec fn starts_stage(stages: [Stage], exam: Str, date: Date) -> Bool {
  any stage in stages { stage.exam == exam and stage.sittings.first() == date }
}

// Some route takes the stage's last sitting, and takes nothing before `day`.
spec fn can_wait(standing: Standing, stage: Stage, day: Date) -> Bool {
  any plan: Plan {
    is_route(standing, plan)
      and plan.get(stage.exam) == stage.sittings.last()
      and every _, date in plan { date >= day }
  }
}

// Some route takes this sitting and avoids the loss, and no route that lets it go by does.
spec fn is_last_chance(standing: Standing, chance: LastChance) -> Bool {
  :exam(exam) = chance.to_pass else return false
  if chance.loss is :no_route { return false }
  if chance.loss is :cuts_short(other, last) {
    return keeps_open(standing, exam, chance.date, other, last)
  }

  if chance.loss is :blocked(obstacle) and not obstacle.applies_to(standing) { return false }
  (any plan: Plan {
    is_route(standing, plan)
      and plan.get(exam) == chance.date
      and avoids(standing, plan, chance.loss)
  })
    and every plan: Plan {
      if is_route(standing, plan) {
        plan.get(exam) is some(date) and (date <= chance.date or suffers(plan, chance.loss))
      }
    }
}

// Some route takes this sitting, and the `other` exam after `last`. Every route that leaves the
// other exam so late has this one by this sitting.
spec fn keeps_open(standing: Standing, exam: Str, day: Date, other: Str, last: Date) -> Bool {
  (any plan: Plan {
    is_route(standing, plan)
      and plan.get(exam) == day
      and plan.get(other) is some(date)
      and date > last
  })
    and every plan: Plan {
      if is_route(standing, plan) {
        (plan.get(other) is some(date) and date <= last)
          or (plan.get(exam) is some(date) and date <= day)
      }
    }
}

// If she takes nothing through this day but the `others` that are on it, the loss follows. She
// avoids it by adding any one of the names, or all of them, as the chance says.
spec fn is_joint_chance(standing: Standing, chance: LastChance, others: [LastChance]) -> Bool {
  not is_enough(standing, chance, others, []) and match chance.to_pass {
    :exam(_) => false
    :any_of(names) => not names.is_empty()
      and every name in names { is_enough(standing, chance, others, [name]) }
    :all_of(names) => is_enough(standing, chance, others, names)
  }
}

spec fn is_enough(
  standing: Standing,
  chance: LastChance,
  others: [LastChance],
  names: [Text],
) -> Bool {
  any plan: Plan {
    is_route(standing, plan) and escapes(plan, chance.loss) and every exam, date in plan {
      date > chance.date
        or (date == chance.date and (names.has(exam) or has_chance(others, exam, date)))
    }
  }
}

spec fn escapes(plan: Plan, loss: Loss) -> Bool {
  if loss is :cuts_short(exam, last) {
    plan.get(exam) is some(date) and date > last
  } else {
    loss is :no_route
  }
}

spec fn has_chance(chances: [LastChance], exam: Str, date: Date) -> Bool {
  any chance in chances {
    chance.date == date and chance.to_pass is :exam(name) and name == exam
  }
}

// She holds the passes that are at stake, and doesn't take any of those exams again.
spec fn avoids(standing: Standing, plan: Plan, loss: Loss) -> Bool {
  :passes_expire(names) = loss else return true
  not names.is_empty() and every name in names {
    standing.has_valid_pass(name, standing.today) and not plan.has(name)
  }
}

// She takes all of those exams again. No route survives a loss that blocks her.
spec fn suffers(plan: Plan, loss: Loss) -> Bool {
  loss is :passes_expire(names) and every name in names { plan.has(name) }
}

spec fn has_final_chance(chances: [LastChance], exam: Str) -> Bool {
  any chance in chances {
    chance.to_pass is :exam(name) and name == exam and chance.loss is :blocked(_)
  }
}
