// Each exam's own last chances suppose that she may still take any sitting of the others. So she
// could miss none of them and still be caught out, by letting several sittings go by that could
// each stand in for another. The joint chance warns of the first day on which that would happen.
part of outlook

// She lets every sitting through `day` go by, except that day's sittings of the `kept` exams.
data Skip { day: Date, kept: List<Text> }

fn Skip.leaves(self, exam: Str, date: Date, also_kept: [Text]) -> Bool {
  date > @day or (date == @day and (@kept.has(exam) or also_kept.has(exam)))
}

// What she could lose: all her routes, or all that take a stage's exam on or after a day.
type Stake = any_route | sittings_from(exam: Text, first: Date)

fn Stake.allows(self, exam: Str, date: Date) -> Bool {
  :sittings_from(name, first) = self else return true
  exam != name or date >= first
}

// `chances` are her exams' own, in order of date.
fn joint_chance(route: Route, stages: [Stage], chances: [LastChance]) -> LastChance? {
  proved require is_earliest(route), every stage in stages { is_stage(route.standing, stage) }
  proved require is_route(route.standing, route.sittings)
  proved require every chance in chances { chances[0].date <= chance.date }
  claim if result is some(joint) { is_joint_chance(route.standing, joint, chances) }
  claim every stage in stages {
    can_wait(route.standing, stage, result?.date else chances[0].date)
  }

  stakes = stakes_of(route.standing, stages)
  costly = first_costly_day(route, stakes, chances)
  spec safe_until = costly else chances[0].date
  prove every at, stage in stages { can_wait(route.standing, stage, safe_until) } by {
    last_sitting_can_wait(route.standing, stage, stakes[at + 1], safe_until)
  }

  skip = skip_through(try costly, chances)
  stake = first_lost(route, skip, stakes) else panic("that day costs her something")
  joint = LastChance {
    date: skip.day,
    to_pass: ways_to_keep(route, skip, stake),
    loss: loss_of(route, skip, stake),
  }

  prove every names: List<Text> {
    if can_keep(route.standing, skip, stake, names) {
      is_enough(route.standing, joint, chances, names)
    }
  }

  joint
}

proof fn last_sitting_can_wait(standing: Standing, stage: Stage, stake: Stake, day: Date) {
  require is_stage(standing, stage), is_stake_of(stake, stage), can_keep_until(standing, stake, day)
  claim can_wait(standing, stage, day)
}

// Returns them in the order in which a loss is named.
fn stakes_of(standing: Standing, stages: [Stage]) -> List<Stake> {
  proved require every stage in stages { is_stage(standing, stage) }
  proved require any plan: Plan { is_route(standing, plan) }
  claim every stake in result {
    is_hers(standing, stake) and can_keep_until(standing, stake, standing.today)
  }

  claim result.size == stages.size + 1
    and every at, stage in stages { is_stake_of(result[at + 1], stage) }

  [Stake.any_route] + stages.map(stage => stake_of(stage))
}

// What's at stake in a stage is its last sitting in time.
fn stake_of(stage: Stage) -> Stake {
  :sittings_from(stage.exam, stage.sittings.last() else panic("a stage has a sitting"))
}

// Looks no further than the day of her earliest last chance.
fn first_costly_day(route: Route, stakes: [Stake], chances: [LastChance]) -> Date? {
  proved require is_earliest(route)
  proved require every chance in chances { chances[0].date <= chance.date }
  proved require every stake in stakes {
    can_keep_until(route.standing, stake, route.standing.today)
  }

  claim every stake in stakes {
    can_keep_until(route.standing, stake, result else chances[0].date)
  }

  // What's lost stays lost, so most nurses need only this check, and the rest a binary search.
  earliest = chances[0].date
  if costs_nothing(route, stakes, chances, earliest) { return none }
  days = sitting_days(route.standing, earliest)
  at = days.partition_point(day => costs_nothing(route, stakes, chances, day))
  day = days[at]
  prove every date in days { date >= day or (at > 0 and date <= days[at - 1]) }
  prove every plan: Plan {
    if is_route(route.standing, plan) {
      every _, date in plan { date >= day or (at > 0 and date <= days[at - 1]) }
    }
  }

  prove if at > 0 {
    every stake in stakes { can_keep_until(route.standing, stake, day) }
  } by {
    spec eve = skip_through(days[at - 1], chances)
    prove every stake in stakes { can_keep(route.standing, eve, stake, []) }
  }

  day
}

fn costs_nothing(route: Route, stakes: [Stake], chances: [LastChance], day: Date) -> Bool {
  first_lost(route, skip_through(day, chances), stakes) is none
}

// She may still take the last chances that she has been told of.
fn skip_through(day: Date, chances: [LastChance]) -> Skip {
  claim result.day == day
  claim every exam: Text { result.kept.has(exam) == has_chance(chances, exam, day) }

  kept = chances.filter_map(chance => {
    if chance.date == day and chance.to_pass is :exam(name) { copy name } else { none }
  })

  Skip { day, kept }
}

fn sitting_days(standing: Standing, last: Date) -> List<Date> {
  claim every at in 0..result.size {
    every earlier in 0..at { result[earlier] <= result[at] }
  }

  claim every date in result { date <= last }
  claim every name: Text {
    every date: Date {
      if plans.may_enter(standing, name, date) and date <= last { result.has(date) }
    }
  }

  listed = standing.programme.exams.values().flat_map(exam => exam.sittings)
  listed.filter(date => standing.today <= date <= last).sorted()
}

fn first_lost(route: Route, skip: Skip, stakes: [Stake]) -> Stake? {
  stakes.first_where(stake => not keeps(route, skip, stake))
}

fn keeps(route: Route, skip: Skip, stake: Stake, also_kept: [Text] = []) -> Bool {
  claim if is_earliest(route) { result == can_keep(route.standing, skip, stake, also_kept) }

  route.has_route_among(
    (exam, date) => skip.leaves(exam, date, also_kept) and stake.allows(exam, date)
  )
}

fn ways_to_keep(route: Route, skip: Skip, stake: Stake) -> ToPass {
  proved require is_earliest(route), can_keep_until(route.standing, stake, skip.day)
  claim match result {
    :exam(_) => false
    :any_of(names) => not names.is_empty()
      and every name in names { can_keep(route.standing, skip, stake, [name]) }
    :all_of(names) => can_keep(route.standing, skip, stake, names)
  }

  exams = route.standing.programme.exams.keys()
  enough = exams.filter(name => keeps(route, skip, stake, [name]))
  if not enough.is_empty() { return :any_of(enough) }

  // All of them together would do, since she had lost nothing by the day before. Each that she can
  // spare is left out in turn.
  var needed = copy exams
  for name in exams {
    invariant can_keep(route.standing, skip, stake, needed)

    fewer = needed.filter(other => other != name)
    if keeps(route, skip, stake, fewer) { needed = fewer }
  }

  :all_of(needed)
}

fn loss_of(route: Route, skip: Skip, stake: Stake) -> Loss {
  proved require is_earliest(route),
    is_hers(route.standing, stake),
    not can_keep(route.standing, skip, stake, [])
  claim every plan: Plan {
    if is_route(route.standing, plan)
        and (every exam, date in plan { skip.leaves(exam, date, []) }) {
      not escapes(plan, result)
    }
  }

  claim every plan: Plan {
    if is_route(route.standing, plan) and (every exam, date in plan { stake.allows(exam, date) }) {
      escapes(plan, result)
    }
  }

  :sittings_from(exam, _) = stake else return :no_route

  // She still has a route, or that would have been her first loss. So some sitting is in time.
  dates = route.standing.programme.exams[exam].sittings
  at = dates.partition_point(date => keeps(route, skip, :sittings_from(exam, date)))
  last = dates[at - 1]
  prove can_keep(route.standing, skip, :sittings_from(exam, last), [])
  prove if at < dates.size {
    not can_keep(route.standing, skip, :sittings_from(exam, dates[at]), [])
  }

  prove every date in dates { date <= last or (at < dates.size and date >= dates[at]) }
  :cuts_short(exam, last)
}
