// Plans, calendars and sittings, which both searches use, and what the claims mean by a route. It's
// written from the rules, and knows nothing of either search.
import time { Date }
import ./standing { Standing }

// One future sitting for each of some exams.
pub type Plan = Map<Text, Date>

// She may take each of these sittings if she passes the earlier ones, and then she qualifies.
pub spec fn is_route(standing: Standing, plan: Plan) -> Bool {
  (every name, date in plan {
    may_enter(standing, name, date) and is_prepared(standing, plan, name, date)
  }) and any day: Date { finishes_on(standing, plan, day) }
}

// The sitting is still to come, and nothing but a prerequisite could keep her from it.
pub spec fn may_enter(standing: Standing, name: Str, date: Date) -> Bool {
  standing.programme.exams.get(name) is some(exam)
    and date >= standing.today
    and exam.sittings.has(date)
    and standing.is_unbarred(exam, date)
}

// For each exam, the sittings that she could enter if she had its prerequisites, in order.
pub type Calendar = Map<Text, List<Date>>

pub spec fn is_calendar_of(standing: Standing, calendar: Calendar) -> Bool {
  every name, dates in calendar {
    every date in dates { may_enter(standing, name, date) }
  }
}

pub spec fn is_prepared(standing: Standing, plan: Plan, name: Str, date: Date) -> Bool {
  standing.programme.exams.get(name) is some(exam)
    and every prerequisite in exam.prerequisites { has_gained(standing, plan, prerequisite, date) }
}

// By `date` she has a pass from an earlier day, which is still valid.
pub spec fn has_gained(standing: Standing, plan: Plan, name: Str, date: Date) -> Bool {
  standing.meets_prerequisite(name, date)
    or (plan.get(name) is some(sat) and sat < date and lasts_until(standing, name, sat, date))
}

// Every sitting is over by `day`, and all the required passes are valid on it.
pub spec fn finishes_on(standing: Standing, plan: Plan, day: Date) -> Bool {
  day >= standing.today
    and (every _, date in plan { date <= day })
    and every name in standing.programme.required { stays_valid(standing, plan, name, day) }
}

pub spec fn stays_valid(standing: Standing, plan: Plan, name: Str, day: Date) -> Bool {
  standing.has_valid_pass(name, day)
    or (plan.get(name) is some(sat) and lasts_until(standing, name, sat, day))
}

pub spec fn lasts_until(standing: Standing, name: Str, sat: Date, day: Date) -> Bool {
  standing.programme.exams.get(name) is some(exam) and day <= standing.next_pass_end(exam, sat)
}

// `later` has each of this plan's exams, and none of them any sooner.
pub spec fn is_no_later(plan: Plan, later: Plan) -> Bool {
  every name: Text {
    if plan.get(name) is some(date) { later.get(name) is some(other) and date <= other }
  }
}

pub data Sitting { exam: Text, date: Date }

// Like a route, except that it can have an exam as often as she has attempts left for it.
pub spec fn is_route_with_repeats(standing: Standing, sittings: [Sitting]) -> Bool {
  is_within_limits(standing, sittings)
    and (every sitting in sittings {
      may_enter(standing, sitting.exam, sitting.date)
        and is_prepared_by(standing, sittings, sitting)
    })
    and any day: Date {
      day >= standing.today and all_hold_on(standing, sittings, day)
    }
}

pub spec fn is_within_limits(standing: Standing, sittings: [Sitting]) -> Bool {
  every name, exam in standing.programme.exams {
    if exam.attempt_limit is some(limit) {
      standing.progress(name).attempts + sittings.count(sitting => sitting.exam == name) <= limit
    }
  }
}

pub spec fn is_prepared_by(standing: Standing, sittings: [Sitting], next: Sitting) -> Bool {
  standing.programme.exams.get(next.exam) is some(exam) and every name in exam.prerequisites {
    standing.meets_prerequisite(name, next.date) or any sat in sittings {
      sat.exam == name and sat.date < next.date and lasts_until(standing, name, sat.date, next.date)
    }
  }
}

pub spec fn all_hold_on(standing: Standing, sittings: [Sitting], day: Date) -> Bool {
  every name in standing.programme.required {
    standing.has_valid_pass(name, day) or any sat in sittings {
      sat.exam == name and sat.date <= day and lasts_until(standing, name, sat.date, day)
    }
  }
}

// A route with repeats, in order of date, from which no sitting could be left out.
pub spec fn is_way(standing: Standing, way: [Sitting]) -> Bool {
  is_route_with_repeats(standing, way)
    and is_in_order(way)
    and every at in 0..way.size { is_needed(standing, way, at) }
}

pub spec fn is_in_order(way: [Sitting]) -> Bool {
  every at in 0..way.size {
    every earlier in 0..at { way[earlier].date <= way[at].date }
  }
}

pub spec fn is_needed(standing: Standing, way: [Sitting], at: Int) -> Bool {
  0 <= at < way.size and not is_route_with_repeats(standing, way[..at] + way[at + 1..])
}
