// Finds the earliest route to the qualification. A route has at most one future sitting of each
// exam, and supposes that she passes it.
//
// The search starts with no sittings, and only ever adds or postpones one when every route would
// have to. So the route that it settles on has no needless retake, no other route has any of its
// exams earlier, and if it runs out of sittings then there's no route.
import time { Date }
import ./programme { Exam }
import ./standing { Standing }

pub type Obstacle =
  | no_attempts_left(exam: Text)
  | stay_ends(exam: Text)          // A sitting that would do is listed, but it's after her stay.
  | no_sitting_listed(exam: Text)  // More dates in the programme might open a route.
  // She could finish only by passing one exam two or more times from here, if its limit allows.
  | needs_repeats

// For each exam, the sittings that she could enter if she had its prerequisites, in order.
type Calendar = Map<Text, List<Date>>

pub type Route {
  standing: read Standing,
  calendar: Calendar,
  pub readonly sittings: Map<Text, Date> = Map(),
}

// Fails with an Obstacle if there's no route.
pub fn earliest(standing: Standing) -> Route {
  var calendar = Calendar()
  for name, exam in standing.programme.exams {
    calendar[name] = exam.sittings.filter(date => could_enter(standing, exam, date))
  }

  var route = Route { standing, calendar }
  route.settle() catch obstacle { fail route.explain(obstacle) }
  route
}

// Returns the earliest route that's left if she lets this one's sitting of `exam` go by.
pub fn Route.after_missing(take self, exam: Str) -> Route {
  require @sittings.has(exam)

  missed = @sittings[exam]
  var later = self
  later.calendar[exam].retain(date => date > missed)
  {
    later.choose(exam, date => date > missed)
    later.settle()
  } catch obstacle {
    fail later.explain(obstacle)
  }

  later
}

fn could_enter(standing: Standing, exam: Exam, date: Date) -> Bool {
  // It's too late to gain a prerequisite for a sitting that's held today.
  if date == standing.today { return standing.refusal(exam, date) is none }
  date > standing.today and standing.bar(exam, date) is none
}

fn Route.exam(self, name: Str) -> read Exam { @standing.programme.exams[name] }

fn Route.settle(edit self) {
  loop {
    before = copy @sittings
    award_day = before.values().max() else @standing.today
    for name in copy @standing.programme.required { @keep_valid(name, award_day) }

    for name, date in before {
      for prerequisite in copy @exam(name).prerequisites { @prepare(name, date, prerequisite) }
    }

    if @sittings == before { return }
  }
}

// Sees that the prerequisite is passed before the exam, and doesn't expire before `date`.
fn Route.prepare(edit self, exam: Str, date: Date, prerequisite: Str) {
  if @standing.meets_prerequisite(prerequisite, date) { return }
  @keep_valid(prerequisite, date)
  gained = @sittings[prerequisite]
  @choose(exam, sitting => sitting > gained)
}

// Sees that she holds, or will gain, a pass in this exam that doesn't expire before `date`.
fn Route.keep_valid(edit self, name: Str, date: Date) {
  if @standing.has_valid_pass(name, date) { return }
  exam = copy @exam(name)
  @choose(name, sitting => exam.pass_valid_until(sitting) >= date)
}

// Puts the exam in the route at its first sitting that's late enough, unless it's there already.
fn Route.choose(edit self, name: Str, is_late_enough: fn(Date) -> Bool) {
  if @sittings.get(name) is some(chosen) and is_late_enough(chosen) { return }

  dates = @calendar[name]
  if dates.get(dates.partition_point(date => not is_late_enough(date))) is some(date) {
    @sittings[name] = date
    return
  }

  exam = @exam(name)
  if not @standing.has_attempt_left(exam) { fail Obstacle.no_attempts_left(name) }
  is_after_stay =
    exam.sittings.last() is some(last) and last > @standing.stay_ends and is_late_enough(last)
  if is_after_stay or @standing.today > @standing.stay_ends { fail Obstacle.stay_ends(name) }
  fail Obstacle.no_sitting_listed(name)
}

// A short-lived pass may be needed at two stages that no one sitting can cover. The search then
// runs out of sittings, but it would be wrong to tell her that she can't finish.
fn Route.explain(self, take obstacle: Obstacle) -> Obstacle {
  var passed = Calendar()
  for name, exam in @standing.programme.exams {
    passed[name] = @calendar[name].filter(date => exam.prerequisites.all(prerequisite => {
      @standing.meets_prerequisite(prerequisite, date)
        or @covers(prerequisite, passed[prerequisite], sat => sat < date, date)
    }))
  }

  can_finish = passed.any((_, dates) => dates.any(date => @standing.programme.required.all(name => {
    @standing.has_valid_pass(name, date) or @covers(name, passed[name], sat => sat <= date, date)
  })))

  if can_finish { :needs_repeats } else { obstacle }
}

// Says whether the latest of these passes that's early enough is still valid on `date`.
fn Route.covers(
  self,
  exam: Str,
  passed: [Date],
  is_early_enough: fn(Date) -> Bool,
  date: Date,
) -> Bool {
  passed[..passed.partition_point(is_early_enough)].last() is some(latest)
    and @exam(exam).pass_valid_until(latest) >= date
}
