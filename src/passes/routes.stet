// Finds the earliest route to the qualification. A route has at most one future sitting of each
// exam, and supposes that she passes it.
//
// The search starts with no sittings, and only ever adds or postpones one when every route would
// have to. So the route that it settles on has no needless retake, no other route has any of its
// exams earlier, and if it runs out of sittings then there's no route.
import time { Date }
import ./lacks
import ./plans { Calendar, Plan, Sitting, is_no_later, is_route }
import ./programme { Exam, is_rising }
import ./repeats
import ./standing { Standing }

pub type Obstacle =
  | no_attempts_left(exam: Text)
  | stay_ends(exam: Text)          // Any sitting that would do is after her stay.
  | no_sitting_listed(exam: Text)  // More dates in the programme might open a route.
  // She can finish, but only by passing one exam two or more times from here. This is one way.
  | needs_repeats(way: List<Sitting>)
  | too_few_attempts   // Such repeats would do, but her attempt limits rule them out.
  | repeats_unchecked  // They'd do, but there are too many ways to check against her limits.

// What an obstacle says of her attempts, her stay and the listed sittings is so.
pub spec fn Obstacle.applies_to(self, standing: Standing) -> Bool {
  exams = standing.programme.exams
  match self {
    :no_attempts_left(name) => exams.get(name) is some(exam) and not standing.has_attempt_left(exam)
    :stay_ends(name) => exams.get(name) is some(exam)
      and standing.has_attempt_left(exam)
      and (standing.today > standing.stay_ends
        or any date in exam.sittings { date > standing.stay_ends })
    :no_sitting_listed(name) => exams.get(name) is some(exam)
      and standing.has_attempt_left(exam)
      and standing.today <= standing.stay_ends
    :needs_repeats(way) => plans.is_way(standing, way)
    :too_few_attempts | :repeats_unchecked => true  // These are only tested.
  }
}

pub type Route {
  pub readonly standing: read Standing,
  calendar: Calendar,
  pub readonly sittings: Plan = Map(),
}
  claim every name, dates in @calendar {
    is_rising(dates) and every date in dates { is_plannable(@standing, name, date) }
  }
  claim every name, date in @sittings { is_plannable(@standing, name, date) }

// The search may use this sitting. It may plan for a later sitting's prerequisites, but she has to
// hold those of one that's today.
spec fn is_plannable(standing: Standing, name: Str, date: Date) -> Bool {
  plans.may_enter(standing, name, date)
    and (date > standing.today
      or (standing.programme.exams.get(name) is some(exam) and standing.may_sit(exam, date)))
}

// Fails with an Obstacle if there's no route.
pub fn earliest(standing: Standing) -> Route {
  claim if fails obstacle { obstacle.applies_to(standing) }
  claim if lacks.has_spent_exam(standing) {
    fails obstacle and obstacle is :no_attempts_left(name) and lacks.is_first_spent(standing, name)
  }

  claim if succeeds {
    identical(result.standing, standing) and is_route(standing, result.sittings)
  }

  claim every plan: Plan {
    if is_route(standing, plan) { succeeds and result.leads_to(plan) }
  }

  // The search names the first obstacle that it meets, which may be one that she could get past.
  if lacks.first_spent(standing) is some(name) {
    prove every plan: Plan { not is_route(standing, plan) } by {
      if is_route(standing, plan) { lacks.spent_exam_leaves_no_route(standing, plan) }
    }

    fail Obstacle.no_attempts_left(name)
  }

  var calendar = Calendar()
  for name, exam in standing.programme.exams {
    invariant every done: Text {
      every date: Date {
        if not _rest.has(done) and is_plannable(standing, done, date) {
          calendar.get(done) is some(dates) and dates.has(date)
        }
      }
    }

    calendar[name] = exam.sittings.filter(date => could_enter(standing, exam, date))
  }

  var route = Route { standing, calendar }
  prove every plan: Plan {
    if is_route(standing, plan) { route.leads_to(plan) }
  } by {
    sittings_are_plannable(standing, plan)
  }

  route.settle() catch obstacle { fail route.explain(obstacle) }
  route
}

// Returns the earliest route that's left if she lets this one's sitting of `exam` go by.
pub fn Route.after_missing(take self, exam: Str) -> Route {
  require @sittings.has(exam)
  claim if fails obstacle { obstacle.applies_to(@standing) }
  claim if succeeds {
    identical(result.standing, @standing) and is_route(@standing, result.sittings)
  }

  claim if succeeds {
    is_no_later(@sittings, result.sittings) and result.sittings.get(exam) != @sittings.get(exam)
  }

  claim every plan: Plan {
    if @leads_to(plan) and plan.get(exam) != @sittings.get(exam) {
      succeeds and result.leads_to(plan)
    }
  }

  missed = @sittings[exam]
  var later = self
  later.calendar[exam].retain(date => date > missed)
  prove every plan: Plan {
    if (old self).leads_to(plan) and plan.get(exam) != missed { later.leads_to(plan) }
  }

  {
    later.choose(exam, date => date > missed)
    later.settle()
  } catch obstacle {
    fail later.explain(obstacle)
  }

  later
}

// Says whether she has a route that takes only the sittings that are allowed.
pub fn Route.has_route_among(self, is_allowed: fn(Str, Date) -> Bool) -> Bool {
  claim if result {
    any plan: Plan {
      is_route(@standing, plan) and every name, date in plan { is_allowed(name, date) }
    }
  }

  claim every plan: Plan {
    if @leads_to(plan) and (every name, date in plan { is_allowed(name, date) }) { result }
  }

  var calendar = Calendar()
  for name, dates in @calendar {
    invariant every done, kept in calendar {
      is_rising(kept) and every date in kept {
        is_plannable(@standing, done, date) and is_allowed(done, date)
      }
    }

    invariant every done, listed in @calendar {
      every date in listed {
        if not _rest.has(done) and is_allowed(done, date) {
          calendar.get(done) is some(kept) and kept.has(date)
        }
      }
    }

    calendar[name] = dates.filter(date => is_allowed(name, date))
  }

  var route = Route { standing: @standing, calendar }
  prove every plan: Plan {
    if @leads_to(plan) and (every name, date in plan { is_allowed(name, date) }) {
      route.leads_to(plan)
    }
  }

  route.settle() catch _ { return false }
  prove every name, date in route.sittings { is_allowed(name, date) }
  true
}

// Returns the last sitting at which one of this route's exams would still be in time.
pub fn Route.latest_in_time(self, exam: Str) -> Date {
  proved require @sittings.has(exam), is_route(@standing, @sittings)
  claim any plan: Plan {
    is_route(@standing, plan) and is_no_later(@sittings, plan) and plan.get(exam) == result
  }

  claim every plan: Plan {
    if @leads_to(plan) { plan.get(exam) is some(date) and date <= result }
  }

  var route = copy self
  loop {
    invariant identical(route.standing, @standing)
    invariant is_no_later(@sittings, route.sittings)
    invariant every plan: Plan {
      if @leads_to(plan) and not route.leads_to(plan) {
        plan.get(exam) is some(missed) and route.sittings.get(exam) is some(next) and missed < next
      }
    }

    date = route.sittings[exam]
    route = route.after_missing(exam) catch _ { return date }
  }
}

fn could_enter(standing: Standing, exam: Exam, date: Date) -> Bool {
  // It's too late to gain a prerequisite for a sitting that's held today.
  if date == standing.today { return standing.refusal(exam, date) is none }
  date > standing.today and standing.bar(exam, date) is none
}

// The plan is a route that the search can still reach from here.
pub spec fn Route.leads_to(self, plan: Plan) -> Bool {
  is_route(@standing, plan)
    and is_no_later(@sittings, plan)
    and every name, date in plan { @calendar.get(name) is some(dates) and dates.has(date) }
}

proof fn sittings_are_plannable(standing: Standing, plan: Plan) {
  require is_route(standing, plan)
  claim every name, date in plan { is_plannable(standing, name, date) }
}

// What a later route needs on its dates, it also has on these earlier ones.
proof fn needs_are_shared(standing: Standing, sittings: Plan, award_day: Date) {
  require every _, date in sittings { date >= standing.today }
  require award_day == standing.today or any _, date in sittings { date == award_day }
  claim every plan: Plan {
    if is_route(standing, plan) and is_no_later(sittings, plan) {
      every name in standing.programme.required {
        plans.stays_valid(standing, plan, name, award_day)
      }
    }
  }
}

// Nothing has changed, except that sittings were added or put off, to days in the calendar.
spec fn Route.is_postponed(self, before: Route) -> Bool {
  identical(@standing, before.standing)
    and identical(@calendar, before.calendar)
    and is_no_later(before.sittings, @sittings)
    and every name, date in @sittings {
      before.sittings.get(name) == date or (@calendar.get(name) is some(dates) and dates.has(date))
    }
}

spec fn Route.keeps_routes_of(self, before: Route) -> Bool {
  every plan: Plan {
    if before.leads_to(plan) { @leads_to(plan) }
  }
}

// The exam is in the route, at this plannable sitting or a later one.
spec fn Route.has_reached(self, exam: Str, date: Date) -> Bool {
  is_plannable(@standing, exam, date) and @sittings.get(exam) is some(chosen) and date <= chosen
}

fn Route.exam(self, name: Str) -> read Exam { @standing.programme.exams[name] }

fn Route.settle(edit self) {
  claim @is_postponed(old self)
  claim if fails obstacle { obstacle.applies_to(@standing) }
  claim if succeeds { is_route(@standing, @sittings) }
  claim every plan: Plan {
    if (old self).leads_to(plan) { succeeds and @leads_to(plan) }
  }

  loop {
    invariant @is_postponed(old self), @keeps_routes_of(old self)

    before = copy @sittings
    award_day = before.values().max() else @standing.today
    proof needs_are_shared(@standing, before, award_day)
    prove every plan: Plan {
      if (old self).leads_to(plan) {
        every name in @standing.programme.required {
          plans.stays_valid(@standing, plan, name, award_day)
        }
      }
    }

    for at, name in copy @standing.programme.required {
      invariant @keeps_routes_of(old self)
      invariant @is_postponed(old self), is_no_later(before, @sittings)
      invariant if is_no_later(@sittings, before) {
        every done in @standing.programme.required[..at] {
          plans.stays_valid(@standing, before, done, award_day)
        }
      }

      @keep_valid(name, award_day)
    }

    for name, date in before {
      invariant @keeps_routes_of(old self)
      invariant @is_postponed(old self), is_no_later(before, @sittings)
      invariant if is_no_later(@sittings, before) {
        plans.finishes_on(@standing, before, award_day)
      }

      invariant if is_no_later(@sittings, before) {
        every done, sat in before {
          _rest.has(done) or plans.is_prepared(@standing, before, done, sat)
        }
      }

      @prepare_all(name, date)
    }

    prove if @sittings == before { plans.finishes_on(@standing, @sittings, award_day) }
    prove if @sittings == before {
      every name: Text { @sittings.get(name) == before.get(name) }
    }

    prove if @sittings == before {
      every name, date in @sittings { plans.is_prepared(@standing, before, name, date) }
    }

    if @sittings == before { return }
  }
}

fn Route.prepare_all(edit self, exam: Str, date: Date) {
  proved require @has_reached(exam, date)
  claim every plan: Plan {
    if (old self).leads_to(plan) { succeeds and @leads_to(plan) }
  }

  claim @is_postponed(old self)
  claim if fails obstacle { obstacle.applies_to(@standing) }
  claim if succeeds and is_no_later(@sittings, old @sittings) and @sittings.get(exam) == date {
    plans.is_prepared(@standing, old @sittings, exam, date)
  }

  prerequisites = copy @exam(exam).prerequisites
  for at, prerequisite in prerequisites {
    invariant @is_postponed(old self), @keeps_routes_of(old self)
    invariant if is_no_later(@sittings, old @sittings) and @sittings.get(exam) == date {
      every done in prerequisites[..at] { plans.has_gained(@standing, old @sittings, done, date) }
    }

    @prepare(exam, date, prerequisite)
  }
}

// Sees that the prerequisite is passed before the exam, and doesn't expire before `date`.
fn Route.prepare(edit self, exam: Str, date: Date, prerequisite: Str) {
  proved require @has_reached(exam, date)
    and @standing.programme.exams[exam].prerequisites.has(prerequisite)
  claim every plan: Plan {
    if (old self).leads_to(plan) { succeeds and @leads_to(plan) }
  }

  claim @is_postponed(old self)
  claim if fails obstacle { obstacle.applies_to(@standing) }
  claim if succeeds and is_no_later(@sittings, old @sittings) and @sittings.get(exam) == date {
    plans.has_gained(@standing, @sittings, prerequisite, date)
  }

  if @standing.meets_prerequisite(prerequisite, date) { return }
  prove not @standing.has_valid_pass(prerequisite, date)
  prove every plan: Plan {
    if @leads_to(plan) {
      plan.get(prerequisite) is some(first)
        and plan.get(exam) is some(second)
        and first < second
        and plans.lasts_until(@standing, prerequisite, first, date)
    }
  }

  @keep_valid(prerequisite, date)
  gained = @sittings[prerequisite]
  @choose(exam, sitting => sitting > gained)
}

// Sees that she holds, or will gain, a pass in this exam that doesn't expire before `date`.
fn Route.keep_valid(edit self, name: Str, date: Date) {
  claim @is_postponed(old self)
  claim if fails obstacle { obstacle.applies_to(@standing) }
  claim if succeeds { plans.stays_valid(@standing, @sittings, name, date) }
  claim every plan: Plan {
    if (old self).leads_to(plan) and plans.stays_valid(@standing, plan, name, date) {
      succeeds and @leads_to(plan)
    }
  }

  if @standing.has_valid_pass(name, date) { return }
  standing = @standing
  exam = standing.programme.exams[name]

  // This is why a binary search finds the first sitting that will do.
  proof programme.later_pass_ends_no_earlier(exam)
  @choose(name, sitting => standing.next_pass_end(exam, sitting) >= date)
}

// Puts the exam in the route at its first sitting that's late enough, unless it's there already.
fn Route.choose(edit self, name: Str, is_late_enough: fn(Date) -> Bool) {
  proved require every date: Date {
    every later: Date {
      if @standing.today < date <= later and is_late_enough(date) { is_late_enough(later) }
    }
  }

  claim @is_postponed(old self)
  claim if fails obstacle { obstacle.applies_to(@standing) }
  claim if succeeds { @sittings.get(name) is some(date) and is_late_enough(date) }
  claim every plan: Plan {
    if (old self).leads_to(plan) and plan.get(name) is some(date) and is_late_enough(date) {
      succeeds and @leads_to(plan)
    }
  }

  if @sittings.get(name) is some(chosen) and is_late_enough(chosen) { return }

  dates = @calendar[name]

  // A sitting today may do where the next ones wouldn't, so it's kept out of the binary search.
  first_will_do = not @sittings.has(name) and dates.first() is some(first) and is_late_enough(first)
  at = if first_will_do {
    0
  } else {
    dates.partition_point(date => date == @standing.today or not is_late_enough(date))
  }

  if dates.get(at) is some(date) {
    @sittings[name] = date
    return
  }

  exam = @exam(name)
  if not @standing.has_attempt_left(exam) { fail Obstacle.no_attempts_left(name) }
  is_after_stay =
    exam.sittings.last() is some(last) and last > @standing.stay_ends and is_late_enough(last)
  if is_after_stay or @standing.today > @standing.stay_ends { fail Obstacle.stay_ends(name) }
  fail Obstacle.no_sitting_listed(name)
}

// The search also runs out of sittings if she'd have to pass an exam more than once, and it would
// be wrong to tell her then that she can't finish.
fn Route.explain(self, take obstacle: Obstacle) -> Obstacle {
  reachable = repeats.reachable(@standing, @calendar)
  if not repeats.would_qualify(@standing, reachable) { return obstacle }
  match repeats.within_limits(@standing, reachable) {
    :found(sittings) => :needs_repeats(repeats.trimmed(@standing, sittings))
    :ruled_out => :too_few_attempts
    :undecided => :repeats_unchecked
  }
}
