// A short-lived pass may be needed at two stages that no one sitting can cover. There's then no
// route, but she may still finish by passing an exam more than once. This finds out if she can.
import time { Date }
import ./plans { Calendar, Sitting, is_calendar_of }
import ./programme { Exam }
import ./standing { Standing }

// Returns the sittings that she'd have the prerequisites for, if she passed every one that she
// could.
pub fn reachable(standing: Standing, calendar: Calendar) -> Calendar {
  claim if is_calendar_of(standing, calendar) { is_calendar_of(standing, result) }

  var passed = Calendar()
  for name, exam in standing.programme.exams {
    passed[name] = calendar[name].filter(date => exam.prerequisites.all(prerequisite => {
      standing.meets_prerequisite(prerequisite, date)
        or covers(standing, prerequisite, passed[prerequisite], sat => sat < date, date)
    }))
  }

  passed
}

// Says whether she'd qualify with all of these passes, however many attempts they'd take.
pub fn would_qualify(standing: Standing, passed: Calendar) -> Bool {
  passed.any((_, dates) => dates.any(date => standing.programme.required.all(name => {
    standing.has_valid_pass(name, date)
      or covers(standing, name, passed[name], sat => sat <= date, date)
  })))
}

// Says whether one of these passes is early enough, and still valid on `date`. The latest lasts
// longest, unless the first is today's and is extended.
fn covers(
  standing: Standing,
  name: Str,
  passed: [Date],
  is_early_enough: fn(Date) -> Bool,
  date: Date,
) -> Bool {
  exam = standing.programme.exams[name]
  passed[..passed.partition_point(is_early_enough)].last() is some(latest)
    and [latest, passed[0]].any(sat => standing.next_pass_end(exam, sat) >= date)
}

pub type Finding = found(List<Sitting>) | ruled_out | undecided

// The ways to share passes grow exponentially with the number of exams, so the search has a limit.
// A step is one check of a link, and this many take under a second.
const default_max_steps = 5_000_000

// Looks for passes that would qualify her and that she has the attempts for.
//
// There are far too many sets of dates to try. So this only chooses which needs share a pass, and
// the dates follow from that: as in a route, each is put off just as far as it has to be.
pub fn within_limits(
  standing: Standing,
  calendar: Calendar,
  max_steps: Int = default_max_steps,
) -> Finding {
  proved require is_calendar_of(standing, calendar)
  claim if result is :found(sittings) { plans.is_route_with_repeats(standing, sittings) }

  var steps_left = max_steps
  Draft { standing, calendar }.completed(edit steps_left)
}

// Puts sittings that would qualify her in order, and leaves out each one that she can do without.
// The search can leave some to spare, or even have one twice, since it puts each off by itself.
pub fn trimmed(standing: Standing, sittings: [Sitting]) -> List<Sitting> {
  proved require plans.is_route_with_repeats(standing, sittings)
  claim plans.is_way(standing, result)

  var way = sittings.sorted_by(
    sitting => (
      sitting.date,
      standing.programme.exams.position(sitting.exam) else panic("she may enter it"),
    )
  )

  // Only later sittings can need an earlier one, so one pass from the end is enough.
  for at in reverse 0..sittings.size {
    invariant at <= way.size, plans.is_route_with_repeats(standing, way)
    invariant every kept in at..way.size { plans.is_needed(standing, way, kept) }

    shorter = way[..at] + way[at + 1..]
    if are_enough(standing, shorter) {
      prove every kept in at..shorter.size { plans.is_needed(standing, shorter, kept) } by {
        stays_needed(standing, way, at, kept + 1)
      }

      way = shorter
    }
  }

  way
}

// Leaving out an earlier sitting never lets her do without a later one that she needed.
proof fn stays_needed(standing: Standing, way: [Sitting], gone: Int, kept: Int) {
  require 0 <= gone < kept < way.size, plans.is_in_order(way)
  require plans.is_route_with_repeats(standing, way), plans.is_needed(standing, way, kept)
  claim plans.is_needed(standing, way[..gone] + way[gone + 1..], kept - 1)
}

// Says whether she'd have the prerequisites for each of these sittings, and would qualify.
fn are_enough(standing: Standing, sittings: [Sitting]) -> Bool {
  proved require plans.is_within_limits(standing, sittings)
  proved require every sitting in sittings { plans.may_enter(standing, sitting.exam, sitting.date) }
  claim result == plans.is_route_with_repeats(standing, sittings)

  for sitting in sittings {
    prerequisites = standing.programme.exams[sitting.exam].prerequisites
    if not prerequisites.all(name => has_gained(standing, sittings, name, sitting.date)) {
      return false
    }
  }

  days = [standing.today] + sittings.map(sitting => sitting.date)

  // If she holds them all on some day, she did on the last of these before it.
  prove every day: Date {
    if day >= standing.today and plans.all_hold_on(standing, sittings, day) {
      days.filter(date => date <= day).max() is some(last)
        and days.has(last)
        and plans.all_hold_on(standing, sittings, last)
    }
  }

  days.any(day => holds_all(standing, sittings, day))
}

fn holds_all(standing: Standing, sittings: [Sitting], day: Date) -> Bool {
  claim result == plans.all_hold_on(standing, sittings, day)

  standing.programme.required.all(name => holds(standing, sittings, name, day))
}

fn holds(standing: Standing, sittings: [Sitting], name: Str, day: Date) -> Bool {
  standing.has_valid_pass(name, day)
    or sittings.any(
      sat => sat.exam == name
        and sat.date <= day <= standing.next_pass_end(standing.programme.exams[name], sat.date)
    )
}

fn has_gained(standing: Standing, sittings: [Sitting], name: Str, day: Date) -> Bool {
  standing.meets_prerequisite(name, day)
    or sittings.any(
      sat => sat.exam == name
        and sat.date < day <= standing.next_pass_end(standing.programme.exams[name], sat.date)
    )
}

// What a pass is needed for. A sitting is given by its position in the draft.
type Purpose = award | sitting(Size)

data Need { exam: Text, purpose: Purpose }

// The pass from the sitting at this position has been chosen for this purpose.
data Link { position: Size, purpose: Purpose }

type Draft {
  standing: read Standing,
  calendar: read Calendar,
  sittings: List<Sitting> = [],
  links: List<Link> = [],
}
  claim is_calendar_of(@standing, @calendar), plans.is_within_limits(@standing, @sittings)
  claim every sitting in @sittings { plans.may_enter(@standing, sitting.exam, sitting.date) }

fn Draft.exam(self, name: Str) -> read Exam { @standing.programme.exams[name] }

fn Draft.award_day(self) -> Date {
  @sittings.map(sitting => sitting.date).max() else @standing.today
}

fn Draft.completed(self, edit steps_left: Int) -> Finding {
  claim if result is :found(sittings) { plans.is_route_with_repeats(@standing, sittings) }

  need = @unmet_need() else return :found(@sittings)
  if steps_left <= 0 { return :undecided }
  for way in @ways_to_meet(need, edit steps_left) {
    finding = way.completed(edit steps_left)
    if finding is not :ruled_out { return finding }
  }

  :ruled_out
}

// This follows the longest chain of prerequisites first, since that's what forces passes apart. In
// other orders, a hopeless draft can take hundreds of times as long to rule out.
fn Draft.unmet_need(self) -> Need? {
  claim if result is none { plans.is_route_with_repeats(@standing, @sittings) }

  for position, sitting in reverse @sittings {
    prerequisites = @exam(sitting.exam).prerequisites
    if prerequisites.last_where(name => not has_gained(@standing, @sittings, name, sitting.date))
        is some(exam) {
      return Need { exam, purpose: :sitting(position) }
    }
  }

  day = @award_day()
  Need {
    exam: try @standing.programme.required.last_where(
      name => not holds(@standing, @sittings, name, day)
    ),
    purpose: :award,
  }
}

// A need can share a pass that's in the draft, or have its own. With no limit, sharing gains
// nothing.
fn Draft.ways_to_meet(self, need: Need, edit steps_left: Int) -> List<Draft> {
  claim every way in result { identical(way.standing, @standing) }

  var ways = List<Draft>()
  if @exam(need.exam).attempt_limit is some(limit) {
    for position, sitting in @sittings {
      if sitting.exam == need.exam
          and (copy self).linked(position, need.purpose, edit steps_left) is some(way) {
        ways.push(way)
      }
    }

    planned = @sittings.count(sitting => sitting.exam == need.exam)
    if @standing.progress(need.exam).attempts + planned >= limit { return ways }
  }

  date = @calendar[need.exam].first() else return ways
  longer = Draft { ..self, sittings: @sittings + [Sitting { exam: need.exam, date }] }
  if longer.linked(@sittings.size, need.purpose, edit steps_left) is some(way) { ways.push(way) }
  ways
}

// Adds a link, and puts sittings off until all the links hold. Returns none if the dates run out.
fn Draft.linked(take self, position: Size, purpose: Purpose, edit steps_left: Int) -> Draft? {
  claim if result is some(draft) { identical(draft.standing, @standing) }

  var draft = self
  draft.links.push(Link { position, purpose })
  loop {
    steps_left -= draft.links.size
    before = copy draft.sittings
    for link in copy draft.links {
      if not draft.keep(link) { return none }
    }

    if draft.sittings == before { return draft }
  }
}

// Sees that the linked pass lasts long enough, and comes before any sitting that needs it.
fn Draft.keep(edit self, link: Link) -> Bool {
  standing = @standing
  exam = standing.programme.exams[@sittings[link.position].exam]
  day = if link.purpose is :sitting(next) { @sittings[next].date } else { @award_day() }
  if not @put_off(link.position, date => standing.next_pass_end(exam, date) >= day) { return false }

  :sitting(next) = link.purpose else return true
  gained = @sittings[link.position].date
  @put_off(next, date => date > gained)
}

// Returns false if no sitting of that exam is late enough.
fn Draft.put_off(edit self, position: Size, is_late_enough: fn(Date) -> Bool) -> Bool {
  planned = @sittings[position].date
  if is_late_enough(planned) { return true }

  dates = @calendar[@sittings[position].exam]
  first = dates.get(dates.partition_point(date => date <= planned or not is_late_enough(date)))
    else return false
  @sittings[position].date = first
  true
}
