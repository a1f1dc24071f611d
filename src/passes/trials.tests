// Compares the outlooks of drawn nurses with trials of every route, and of every way with repeats.
// A trial uses nothing of the search: it enters the passes, and lets `Standing.new` judge them.
import random { Rng }
import time { Date }
import ./outlook { LastChance, Loss, Outlook, Stage }
import ./plans { Plan, Sitting }
import ./programme { Exam, NearMiss, Programme }
import ./routes { Obstacle }
import ./samples { day, days, entry }
import ./standing { Entry, Standing }
import ./worlds { World }

fn LastChance.is_joint(self) -> Bool { @to_pass is not :exam(_) }

fn Outlook.own_chances(self) -> List<LastChance> {
  @last_chances.filter(last => not last.is_joint())
}

fn LastChance.sitting(self) -> Sitting {
  :exam(exam) = @to_pass else panic("this is a chance at one exam")
  Sitting { exam, date: @date }
}

fn draw_world(edit rng: Rng) -> World {
  rules = worlds.draw_programme(edit rng)
  worlds.draw_nurse(edit rng, rules, worlds.dates[..14])
}

fn draw_chain_world(edit rng: Rng) -> World {
  rules = worlds.draw_chain(edit rng)
  worlds.draw_nurse(edit rng, rules, worlds.dates[..6])
}

// She starts with exemptions that may run out.
fn draw_crowded_world(edit rng: Rng) -> World {
  rules = worlds.draw_crowded(edit rng)
  today = worlds.dates[0]
  var history = List<Entry>()
  for exam in rules.exams.keys()[..3] {
    until = worlds.one_of(edit rng, worlds.dates)
    if rng.below(4) > 0 {
      history.push(Entry { date: today, exam, outcome: :exempt(until) })
    }
  }

  stay_ends = worlds.one_of(edit rng, worlds.dates[25..])
  World { rules, stay_ends, today, history }
}

// Says whether the rules accept these passes, and award the qualification at the last of them.
fn World.qualifies_by(self, plan: Plan) -> Bool {
  end = plan.values().max() else return false
  passes = plan.map((exam, date) => Entry { date, exam, outcome: :passed })
  outcome = Standing(@rules, @stay_ends, @history + passes, end) catch _ { return false }

  outcome.awarded == end
}

// Tries each way to pick at most one future sitting of each exam.
fn World.every_route(self) -> List<Plan> {
  var plans: List<Plan> = [Plan()]
  for name, exam in @rules.exams {
    for plan in copy plans {
      for date in exam.sittings.filter(date => date >= @today) {
        var longer = copy plan
        longer[name] = date
        plans.push(longer)
      }
    }
  }

  plans.filter(plan => @qualifies_by(plan))
}

// The last chances in one exam, as (date, passes lost), where none means that no route is left.
fn World.chances_among(self, plans: [Plan], exam: Str) -> List<(Date, List<Text>?)> {
  standing = @standing()
  held = @rules.exams.keys().filter(name => standing.has_valid_pass(name, @today))
  dates = Set.of(plans.map(plan => plan[exam])).keys().sorted()
  var chances = List<(Date, List<Text>?)>()
  for date in dates {
    lost = held.filter(name => {
      plans.any(plan => plan[exam] == date and not plan.has(name))
        and not plans.any(plan => plan[exam] > date and not plan.has(name))
    })

    if dates.last() == date {
      chances.push((date, none))
    } else if not lost.is_empty() {
      chances.push((date, lost))
    }
  }

  chances
}

// If she lets a stage's sitting go by, the routes that are left may all need another exam. This
// returns the last sitting of each such exam that she could no longer take by then.
fn World.sittings_gone_when_needed(self, plans: [Plan], stage: Stage) -> List<Sitting> {
  var gone = List<Sitting>()
  for missed in stage.sittings {
    before = plans.filter(plan => plan[stage.exam] >= missed)
    left = plans.filter(plan => plan[stage.exam] > missed)
    for exam, _ in @rules.exams {
      if before.all(plan => plan.has(exam)) or not left.all(plan => plan.has(exam)) { continue }
      if left.map(plan => plan[exam]).max() is some(date) and date <= missed {
        gone.push(Sitting { exam, date })
      }
    }
  }

  gone
}

fn check_against_every_route(world: World) {
  found = outlook.of(world.standing())
  if found.prospect is :qualified(_) { return }

  plans = world.every_route()
  :on_course(stages) = found.prospect else {
    expect plans.is_empty()
    return
  }

  expect stages.map(stage => stage.exam)
    == world.rules.exams.keys().filter(name => plans.all(plan => plan.has(name)))
  expect world.qualifies_by(Map.of(stages, stage => (stage.exam, stage.sittings[0])))
  for stage in stages {
    expect stage.sittings == Set.of(plans.map(plan => plan[stage.exam])).keys().sorted()

    var chances = List<(Date, List<Text>?)>()
    for last in found.own_chances().filter(last => last.sitting().exam == stage.exam) {
      chances.push((last.date, if last.loss is :passes_expire(names) { names } else { none }))
    }

    expect chances == world.chances_among(plans, stage.exam)
  }

  others =
    found.own_chances().filter(last => not stages.any(stage => stage.exam == last.sitting().exam))
  gone = stages.flat_map(stage => world.sittings_gone_when_needed(plans, stage))

  // No rule orders the retakes of one day. cases/last_chances.tests pins the order that they have.
  expect others.map(last => (last.date, last.sitting().exam)).sorted()
    == gone.map(sitting => (sitting.date, sitting.exam)).sorted()
  expect found.last_chances.map(last => last.date).is_sorted()
  check_joint_chance(found, stages, plans)
}

// The routes that have no sitting through `day`, other than that day's sittings of these exams.
fn routes_left(plans: [Plan], day: Date, taken: [Text]) -> List<Plan> {
  plans.filter(plan => plan.all((exam, date) => date > day or (date == day and taken.has(exam))))
}

fn loss_among(left: [Plan], stages: [Stage]) -> Loss? {
  for stage in stages {
    last = left.map(plan => plan[stage.exam]).max() else return :no_route
    if last != stage.sittings.last() { return :cuts_short(stage.exam, last) }
  }

  none
}

// Lets each day go by in turn, through that of her earliest last chance.
fn check_joint_chance(found: Outlook, stages: [Stage], plans: [Plan]) {
  own = found.own_chances()
  for day in worlds.dates.filter(day => day <= own[0].date) {
    told = own.filter(last => last.date == day).map(last => last.sitting().exam)
    loss = loss_among(routes_left(plans, day, told), stages) else continue
    joint = found.last_chances[0]
    expect (joint.date, joint.loss) == (day, loss) and found.last_chances[1..] == own

    // These are the routes that avoid that loss.
    wanted = plans.filter(plan => {
      :cuts_short(exam, _) = loss else return true
      stages.any(stage => stage.exam == exam and stage.sittings.last() == plan[exam])
    })

    exams: List<Text> = ["a", "b", "c", "d"]
    enough = exams.filter(exam => not routes_left(wanted, day, told + [exam]).is_empty())
    if not enough.is_empty() {
      expect joint.to_pass == :any_of(enough)
      return
    }

    names = joint.to_pass.names()
    expect joint.to_pass == :all_of(exams.filter(exam => names.has(exam)))
    expect not routes_left(wanted, day, told + names).is_empty()
    for spare in names {
      expect routes_left(wanted, day, told + names.filter(name => name != spare)).is_empty()
    }

    return
  }

  expect found.last_chances == own
}

test "the outlook agrees with a trial of every route" (seed: u64) {
  var rng = random.new(seed)

  // Only about one world in twenty has a pass that she could lose.
  for _ in 0..5 { check_against_every_route(draw_world(edit rng)) }
}

fn World.has_pass_at_stake(self) -> Bool {
  found = outlook.of(@standing())
  found.prospect is :on_course(_) and found.last_chances.any(last => last.loss is :passes_expire(_))
}

test "a nurse with a pass at stake is warned of each sitting that she may come to need" (
  seed: u64,
) {
  set_time_limit(120s)
  var rng = random.new(seed), world = draw_world(edit rng)
  while not world.has_pass_at_stake() { world = draw_world(edit rng) }
  check_against_every_route(world)
}

test "a nurse whose exams share days is told of the first that she can't let go by" (seed: u64) {
  set_time_limit(120s)
  var rng = random.new(seed), world = draw_crowded_world(edit rng)
  check_against_every_route(world)

  // Few have a joint chance, and far fewer have to pass several exams at it.
  loop {
    world = draw_crowded_world(edit rng)
    first = outlook.of(world.standing()).last_chances.first() else continue
    if first.to_pass is :all_of(_) or (first.is_joint() and seed % 8 != 0) { break }
  }

  check_against_every_route(world)
}

// Follows her from day to day, while she sits nothing.
fn check_idle_nurse(world: World) {
  var before = outlook.of(world.standing())
  for at in 1..worlds.dates.size {
    (eve, today) = (worlds.dates[at - 1], worlds.dates[at])
    if today <= world.today { continue }
    :on_course(stages) = before.prospect else return
    after = outlook.of(World { ..world, today }.standing())
    if not before.last_chances.any(last => last.date == eve) {
      expect after.prospect is :on_course(left)
        and stages.all(
          stage => left.any(
            later => later.exam == stage.exam and later.sittings.last() == stage.sittings.last()
          )
        )
    }

    before = after
  }
}

test "only on a last chance's day does she lose her route, or an exam's last sitting in time" (
  seed: u64,
) {
  set_time_limit(120s)
  var rng = random.new(seed)
  check_idle_nurse(draw_world(edit rng))
  for _ in 0..10 { check_idle_nurse(draw_crowded_world(edit rng)) }
}

test "a nurse who'd qualify by passing every sitting is never told that she can't" (seed: u64) {
  var rng = random.new(seed)
  for _ in 0..5 {
    world = draw_world(edit rng)
    :off_course(obstacle) = outlook.of(world.standing()).prospect else continue
    rules = world.rules
    var history = copy world.history
    for date in worlds.dates.filter(date => date >= world.today) {
      for exam, _ in rules.exams {
        pass = Entry { date, exam, outcome: :passed }
        outcome = Standing(rules, world.stay_ends, history + [pass], date) catch _ { continue }

        expect outcome.awarded is none or obstacle is :needs_repeats(_)
        history.push(pass)
      }
    }
  }
}

// The same nurse and history, under rules that allow more.
fn World.eased(self, stay_ends: Date, ease: fn(Exam) -> Exam) -> World {
  exams = @rules.exams.map((_, exam) => ease(exam))
  rules = Frozen.of(Programme("Nurse", @rules.required, exams))
  eased = World { ..self, rules, stay_ends }
  _ = eased.standing()  // A trial would find nothing if her history were now refused.
  eased
}

// An obstacle that she's told of. It stands in her way now, or once she has `missed` a final
// chance.
data Reason { obstacle: Obstacle, missed: Sitting? = none }

fn Reason.leaves(self, exam: Str, date: Date) -> Bool {
  not (@missed is some(missed) and missed.exam == exam and date <= missed.date)
}

fn World.reasons(self) -> List<Reason> {
  found = outlook.of(@standing())
  if found.prospect is :off_course(obstacle) { return [Reason { obstacle }] }
  found.last_chances.filter_map(last => {
    :blocked(obstacle) = last.loss else return none
    Reason { obstacle, missed: last.sitting() }
  })
}

// Tries passing and skipping each sitting that's left, and lets the rules say what comes of it.
fn World.can_qualify_despite(self, reason: Reason) -> Bool {
  // Histories that leave her with the same passes and attempts are only followed once.
  var histories: List<List<Entry>> = [@history], seen = Set<List<(Date?, Bool, Int)>>()
  for date in worlds.dates.filter(date => date >= @today) {
    for name, exam in @rules.exams {
      if not exam.sittings.has(date) or not reason.leaves(name, date) { continue }
      for history in copy histories {
        longer = history + [Entry { date, exam: name, outcome: :passed }]
        after = Standing(@rules, @stay_ends, longer, date) catch _ { continue }
        if after.awarded is not none { return true }
        if seen.add(position(after)) { histories.push(longer) }
      }
    }
  }

  false
}

// A renewed pass opens today's sittings, and one that was regained today doesn't.
fn position(standing: Standing) -> List<(Date?, Bool, Int)> {
  standing.programme.exams.map((name, exam) => {
    progress = standing.progress(name)
    attempts = if exam.attempt_limit is none { 0 } else { progress.attempts }
    (progress.pass?.until, standing.meets_prerequisite(name, standing.today), attempts)
  })
}

fn check_repeats(world: World) {
  standing = world.standing()
  unlimited = world.eased(world.stay_ends, exam => {
    if standing.has_attempt_left(exam) { Exam { ..exam, attempt_limit: none } } else { exam }
  })

  for reason in world.reasons() {
    expect world.can_qualify_despite(reason) == (reason.obstacle is :needs_repeats(_))
    expect unlimited.can_qualify_despite(reason)
      == (reason.obstacle is :needs_repeats(_) | :too_few_attempts)
  }
}

test "she's told of repeats exactly when they'd do, and whether she has the attempts" (seed: u64) {
  set_time_limit(120s)
  var rng = random.new(seed)
  for world in [draw_world(edit rng), draw_chain_world(edit rng)] { check_repeats(world) }
}

// Returns the routes that she'd have, once the reason applies.
fn World.routes_despite(self, reason: Reason) -> List<Plan> {
  @every_route().filter(plan => plan.all((exam, date) => reason.leaves(exam, date)))
}

// Takes away every obstacle at once, and expects each route that opens to need this one gone.
fn check_reasons(world: World) {
  standing = world.standing()
  extra = days("2028-04-01 2028-04-02 2028-04-03")
  free = world.eased(day("2030-01-01"), exam => Exam { ..exam, attempt_limit: none })
  with_more_dates =
    free.eased(free.stay_ends, exam => Exam { ..exam, sittings: exam.sittings + extra })
  for reason in world.reasons() {
    match reason.obstacle {
      :no_attempts_left(name) => {
        expect standing.programme.exams[name].attempt_limit == standing.progress(name).attempts
        for plan in with_more_dates.routes_despite(reason) { expect plan.has(name) }
      }
      :stay_ends(name) => {
        for plan in with_more_dates.routes_despite(reason) {
          expect plan[name] > standing.stay_ends
        }
      }
      :no_sitting_listed(name) => {
        expect free.routes_despite(reason).is_empty()
        for plan in with_more_dates.routes_despite(reason) { expect extra.has(plan[name]) }
      }
      :needs_repeats(_) | :too_few_attempts => expect world.routes_despite(reason).is_empty()
      :repeats_unchecked => panic("a programme this small can be checked in full")
    }
  }
}

test "what's said to be in her way really is, with no route or after a final chance" (seed: u64) {
  set_time_limit(120s)
  var rng = random.new(seed)
  check_reasons(draw_world(edit rng))
}

// She has narrowly failed one exam today, and may still sit another.
fn World.is_between_sittings(self) -> Bool {
  @history.any(done => done.date == @today and done.outcome == :failed(2))
    and @rules.exams.any((_, exam) => @standing().refusal(exam, @today) is none)
}

test "the outlook is right on the day of a near miss too" (seed: u64) {
  set_time_limit(120s)
  var rng = random.new(seed), world = draw_world(edit rng)
  while not world.is_between_sittings() { world = draw_world(edit rng) }
  check_against_every_route(world)
  check_repeats(world)
  check_reasons(world)
}

// The exams that she lacks and has no attempts left at, in the programme's order.
fn World.spent_exams(self) -> List<Text> {
  standing = @standing()
  exams = @rules.exams
  var wanted = copy @rules.required, lacked = Set<Text>()
  while wanted.pop() is some(name) {
    if not standing.has_valid_pass(name, @today) and lacked.add(name) {
      wanted.extend(exams[name].prerequisites)
    }
  }

  exams.keys().filter(
    name => lacked.has(name) and exams[name].attempt_limit == standing.progress(name).attempts
  )
}

test "a nurse with no attempts left at an exam that she lacks is told of the first" (seed: u64) {
  var rng = random.new(seed)
  for rules in [worlds.draw_programme(edit rng), worlds.draw_chain(edit rng)] {
    world = worlds.draw_nurse(edit rng, rules, worlds.dates)
    if world.standing().awarded is none and world.spent_exams().first() is some(name) {
      expect outlook.of(world.standing()).prospect == :off_course(:no_attempts_left(name))
    }
  }
}

// The drawn tests above once failed in each of these worlds.

test "a sitting that only today's pass would reach is in time, if today's near miss extends that" {
  // A pass in b today lasts until c on 2027-07-01 only because of her near miss in a.
  exams = [
    Exam {
      name: "a",
      sittings: days(
        "2027-03-31 2027-04-30 2027-05-01 2027-08-01 2027-10-31 2027-12-31 2028-02-29"
      ),
      valid_months: 8,
      wait_days: 30,
      near_miss: NearMiss {
        within_points: 2,
        months: 2,
        extends_stay: true,
        extends_passes: ["b", "c", "c"],
        times: 2,
      },
    },
    Exam {
      name: "b",
      sittings: days("2027-03-31 2027-05-01 2027-07-31 2027-08-31 2027-09-01 2027-09-30")
        + days("2027-12-01 2028-01-31 2028-03-01"),
      valid_months: 2,
      wait_days: 31,
    },
    Exam {
      name: "c",
      sittings: days("2027-02-28 2027-07-01 2027-08-31 2027-10-01 2027-11-01 2027-12-01")
        + days("2028-01-01 2028-02-01"),
      prerequisites: ["b"],
      attempt_limit: 1,
      valid_months: 1,
      wait_days: 31,
      near_miss: NearMiss {
        within_points: 2,
        months: 2,
        extends_stay: true,
        extends_passes: ["c", "c"],
      },
    },
  ]
  rules = Frozen.of(Programme("Nurse", ["a", "c"], exams))
  history: List<Entry> = [entry("2027-02-28", "c", :excused), entry("2027-03-31", "a", :failed(2))]
  world = World { rules, stay_ends: day("2027-08-31"), today: day("2027-03-31"), history }

  expect outlook.of(world.standing()).prospect is :on_course([_, b, c])
    and (b.sittings[0], c.sittings[0]) == (day("2027-03-31"), day("2027-07-01"))
  check_against_every_route(world)
}

test "repeats can renew a pass on the day of a sitting that needs it" {
  // After any final chance, she could still qualify by repeats if she had the attempts. The trial
  // missed one such way, while it took a renewed pass for one that was regained that day.
  exams = [
    Exam {
      name: "a",
      sittings: days("2027-02-28 2027-03-01 2027-03-31 2027-04-30 2027-06-30 2027-07-31")
        + days("2027-08-31 2027-09-30 2027-11-01 2027-12-01 2028-01-01"),
      attempt_limit: 3,
      valid_months: 3,
    },
    Exam {
      name: "b",
      sittings: days(
        "2027-03-31 2027-04-30 2027-08-01 2027-09-30 2027-10-31 2027-12-01 2028-03-01"
      ),
      prerequisites: ["a"],
      attempt_limit: 1,
      valid_months: 2,
    },
    Exam {
      name: "c",
      sittings: days("2027-01-01 2027-02-01 2027-03-31 2027-05-01 2027-06-30 2027-07-01")
        + days("2027-08-31 2027-09-01 2027-09-30 2027-11-01 2027-12-01 2027-12-31")
        + days("2028-01-01 2028-01-31 2028-02-29"),
      prerequisites: ["b"],
      attempt_limit: 2,
      valid_months: 1,
    },
    Exam {
      name: "d",
      sittings: days("2027-01-31 2027-04-01 2027-05-01 2027-09-01 2027-11-01 2027-12-31")
        + days("2028-01-01 2028-02-01 2028-02-29"),
      prerequisites: ["c"],
      valid_months: 3,
    },
  ]
  rules = Frozen.of(Programme("Nurse", ["a", "b", "d"], exams))
  history: List<Entry> = [
    entry("2027-01-01", "b", :exempt(day("2027-03-01"))),
    entry("2027-02-01", "c", :failed(none)),
  ]
  world = World { rules, stay_ends: day("2027-12-31"), today: day("2027-02-01"), history }

  expect world.reasons().map(reason => reason.obstacle is :too_few_attempts) == [true; 4]
  check_repeats(world)
}
