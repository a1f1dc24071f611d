// Puts positions and outlooks into words.
import printf
import time { Date }
import unicode
import ./passes/outcomes { Choice, PossibleOutcome, Supposition }
import ./passes/outlook { LastChance, Loss, Outlook, Prospect, ToPass }
import ./passes/periods
import ./passes/position { Next, Position, SurePass }
import ./passes/routes { Obstacle }
import ./passes/standing { Standing }
import ./inputs { Candidate }

// Returns one candidate's page.
pub fn page(candidate: Candidate, position: Position) -> Text {
  today = position.today
  var lines: List<Text> = [
    "{candidate.name}, on {today}",
    stay_text(candidate, position.stay_ends, today),
  ]
  left_out = candidate.history.count(entry => not entry.counts_on(today))
  if left_out > 0 {
    lines.push("Not counted yet: {left_out.with_noun("later result", "later results")}.")
  }

  lines.extend(indented(exam_rows(position)))
  lines.extend(match position.ahead {
    :known(standing, outlook) => outlook_lines(standing, outlook, "was")
    :awaiting(possible) => awaiting_lines(candidate, position.stay_ends, possible)
  })

  lines.map(line => printf.replace_control_chars(line) + "\n").join("")
}

pub fn indented(rows: [List<Text>]) -> List<Text> {
  unicode.format_table(rows, []).lines().map(line => "  {line}")
}

fn ends_text(last_day: Date, today: Date) -> Text {
  if last_day < today { "ended on {last_day}" } else { "ends on {last_day}" }
}

fn stay_text(candidate: Candidate, stay_ends: Date, today: Date) -> Text {
  stay = "The stay {ends_text(stay_ends, today)}"
  if stay_ends == candidate.stay_ends { return "{stay}." }
  "{stay}, extended from {candidate.stay_ends}."
}

fn exam_rows(position: Position) -> List<List<Text>> {
  var rows: List<List<Text>> = [["Exam", "Pass", "Attempts", "May sit next"]]
  for row in position.exams {
    pass = pass_text(row.pass, position.today)
      + if row.is_awaited { ", result awaited" } else { "" }
    used = row.attempts
    attempts = if row.exam.attempt_limit is some(limit) { "{used} of {limit}" } else { "{used}" }
    rows.push([row.exam.name, pass, attempts, next_text(row.next)])
  }

  rows
}

fn pass_text(held: SurePass?, today: Date) -> Text {
  pass = held else return "none"
  if pass.until < today { return "expired after {pass.until}" }
  kind = if pass.is_exemption { "exempt" } else { "valid" }
  if pass.until == periods.for_good { "{kind} for good" } else { "{kind} through {pass.until}" }
}

fn next_text(next: Next) -> Text {
  match next {
    :sitting(date, none) => "{date}"
    :sitting(date, some(:too_early)) => "{date} (too early)"
    :sitting(date, some(:voluntary)) => "{date} (voluntary)"
    :sitting(date, some(:renewal)) => "{date} (renewal)"
    :closed(:no_attempts_left) => "no attempts left"
    :closed(:nothing_within_stay) => "nothing within the stay"
    :closed(:waiting(failed_on)) => "waiting after {failed_on}"
    :closed(:needs(name)) => "needs {name}"
    :closed(:no_sitting_listed) => "no sitting listed"
    :depends_on_result => "depends on a result"
  }
}

// Puts each outcome's lines under a heading, unless no result would make a difference to them.
fn awaiting_lines(
  candidate: Candidate,
  sure_stay: Date,
  possible: [PossibleOutcome],
) -> List<Text> {
  blocks = possible.map(outcome => outcome_lines(candidate, sure_stay, outcome))
  if blocks.all(block => block == blocks[0]) {
    return outlook_lines(possible[0].standing_if_so, possible[0].outlook_if_so, "was")
  }

  var lines = List<Text>()
  for at, outcome in possible {
    lines.push("If {choices_text(outcome.choices)}:")
    lines.extend(blocks[at].map(line => "  {line}"))
  }

  lines
}

pub fn choices_text(choices: [Supposition]) -> Text {
  choices.map(each => "{each.exam} on {each.date} is {choice_text(each.choice)}").join(" and ")
}

table choice_text(choice: Choice) -> Str {
  :passed          => "passed"
  :narrowly_failed => "narrowly failed"
  :failed          => "failed"
  :void            => "void"
}

fn outcome_lines(candidate: Candidate, sure_stay: Date, outcome: PossibleOutcome) -> List<Text> {
  standing = outcome.standing_if_so
  lines = outlook_lines(standing, outcome.outlook_if_so, "would be")
  if standing.stay_ends == sure_stay { return lines }
  [stay_text(candidate, standing.stay_ends, standing.today)] + lines
}

// `award_verb` says whether the qualification "was" or "would be" awarded.
fn outlook_lines(standing: Standing, outlook: Outlook, award_verb: Str) -> List<Text> {
  var lines = prospect_lines(standing, outlook.prospect, award_verb)
  if not outlook.last_chances.is_empty() {
    lines.push(chances_heading(outlook.prospect))
    lines.extend(indented(outlook.last_chances.map(chance => chance_row(standing, chance))))
  }

  lines
}

fn prospect_lines(standing: Standing, prospect: Prospect, award_verb: Str) -> List<Text> {
  title = standing.programme.qualification
  match prospect {
    :qualified(date) => ["{title} {award_verb} awarded on {date}."]
    :off_course(:needs_repeats(way)) => {
      var lines: List<Text> = ["{title} takes two or more further passes in one exam. One way:"]
      lines.extend(indented(way.map(sitting => ["{sitting.date}", sitting.exam])))
      lines
    }
    :off_course(obstacle) => ["No route to {title} was found: {obstacle_text(standing, obstacle)}."]
    :on_course(stages) => {
      var lines: List<Text> = ["Still to pass for {title}, with the sittings that are in time:"]
      lines.extend(indented(stages.map(stage => [
        stage.exam,
        stage.sittings.map(date => "{date}").join(", "),
      ])))
      lines
    }
  }
}

fn chances_heading(prospect: Prospect) -> Str {
  if prospect is :off_course(_) {
    "Deadlines (meeting them may not be enough):"
  } else {
    "Last chances:"
  }
}

fn chance_row(standing: Standing, chance: LastChance) -> List<Text> {
  ["{chance.date}", to_pass_text(chance.to_pass), "after this, {loss_text(standing, chance.loss)}"]
}

pub fn to_pass_text(to_pass: ToPass) -> Text {
  match to_pass {
    :exam(name) => name
    :any_of(names) => names.join(" or ")
    :all_of(names) => names.join(" and ")
  }
}

fn loss_text(standing: Standing, loss: Loss) -> Text {
  match loss {
    :blocked(obstacle) => obstacle_text(standing, obstacle)
    :passes_expire(names) => names.map(name => expiry_text(standing, name)).join(" and ")
    :cuts_short(exam, last) => "no sitting of {exam} after {last} is in time"
    :no_route => "no route is left"
  }
}

fn expiry_text(standing: Standing, exam: Str) -> Text {
  pass = standing.progress(exam).pass else panic("only a pass that she holds can expire")
  "the {exam} pass ends on {pass.until}"
}

fn obstacle_text(standing: Standing, obstacle: Obstacle) -> Text {
  (exam, problem) = match obstacle {
    :no_attempts_left(name) => (name, "no attempts at {name} are left")
    :stay_ends(name) =>
      (name, "the stay {ends_text(standing.stay_ends, standing.today)}, too soon for {name}")
    :no_sitting_listed(name) => (name, "no sitting of {name} is listed that would do")
    :needs_repeats(_) => return "it would take two or more further passes in one exam"
    :too_few_attempts => return "too few attempts are left to renew a pass that would expire"
    :repeats_unchecked => return "repeating exams might do, but there are too many ways to check against the attempt limits"
  }

  // If she holds this pass, it's in the way only because it will expire.
  if standing.has_valid_pass(exam, standing.today) {
    "{expiry_text(standing, exam)}, and {problem}"
  } else {
    problem
  }
}
