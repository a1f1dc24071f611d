// The terms in which joint.stet's own functions are specified. What `outlook.of` promises of a
// joint chance is in chances.stet.
part of outlook

spec fn is_earliest(route: Route) -> Bool {
  every plan: Plan {
    if is_route(route.standing, plan) { route.leads_to(plan) }
  }
}

// A stake names only an exam that every route has.
spec fn is_hers(standing: Standing, stake: Stake) -> Bool {
  :sittings_from(exam, _) = stake else return true
  every plan: Plan {
    if is_route(standing, plan) { plan.has(exam) }
  }
}

spec fn is_stake_of(stake: Stake, stage: Stage) -> Bool {
  stake is :sittings_from(exam, first) and exam == stage.exam and stage.sittings.last() == first
}

spec fn can_keep(standing: Standing, skip: Skip, stake: Stake, also_kept: [Text]) -> Bool {
  any plan: Plan {
    is_route(standing, plan) and every exam, date in plan {
      skip.leaves(exam, date, also_kept) and stake.allows(exam, date)
    }
  }
}

// She keeps it though she takes nothing before `day`.
spec fn can_keep_until(standing: Standing, stake: Stake, day: Date) -> Bool {
  any plan: Plan {
    is_route(standing, plan)
      and every exam, date in plan { date >= day and stake.allows(exam, date) }
  }
}
