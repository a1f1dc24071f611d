// Puts standings and outlooks into words.
import printf
import time { Date }
import unicode
import ./passes/outlook { LastChance, Loss, Prospect }
import ./passes/periods
import ./passes/programme { Exam }
import ./passes/routes { Obstacle }
import ./passes/standing { Standing }
import ./inputs { Candidate }

// Returns one candidate's page.
pub fn page(candidate: Candidate, standing: Standing) -> Text {
  ahead = outlook.of(standing)
  var lines: List<Text> = ["{candidate.name}, on {standing.today}", stay_text(candidate, standing)]
  left_out = candidate.history.count(entry => entry.date > standing.today)
  if left_out > 0 {
    lines.push("Not counted yet: {left_out.with_noun("later result", "later results")}.")
  }

  lines.extend(indented(exam_rows(standing, ahead.prospect)))
  lines.extend(prospect_lines(standing, ahead.prospect))
  if not ahead.last_chances.is_empty() {
    lines.push(chances_heading(ahead.prospect))
    lines.extend(indented(ahead.last_chances.map(chance => chance_row(standing, chance))))
  }

  lines.map(line => printf.replace_control_chars(line) + "\n").join("")
}

fn indented(rows: [List<Text>]) -> List<Text> {
  unicode.format_table(rows, []).lines().map(line => "  {line}")
}

fn ends_text(standing: Standing, last_day: Date) -> Text {
  if last_day < standing.today { "ended on {last_day}" } else { "ends on {last_day}" }
}

fn stay_text(candidate: Candidate, standing: Standing) -> Text {
  stay = "The stay {ends_text(standing, standing.stay_ends)}"
  if standing.stay_ends == candidate.stay_ends { return "{stay}." }
  "{stay}, extended from {candidate.stay_ends}."
}

fn exam_rows(standing: Standing, prospect: Prospect) -> List<List<Text>> {
  var rows: List<List<Text>> = [["Exam", "Pass", "Attempts", "May sit next"]]
  for name, exam in standing.programme.exams {
    used = standing.progress(name).attempts
    attempts = if exam.attempt_limit is some(limit) { "{used} of {limit}" } else { "{used}" }
    rows.push([name, pass_text(standing, name), attempts, next_text(standing, prospect, exam)])
  }

  rows
}

fn pass_text(standing: Standing, exam: Str) -> Text {
  pass = standing.progress(exam).pass else return "none"
  if pass.until < standing.today { return "expired after {pass.until}" }
  kind = if pass.is_exemption { "exempt" } else { "valid" }
  if pass.until == periods.for_good { "{kind} for good" } else { "{kind} through {pass.until}" }
}

// A retake is called voluntary only if it's known that she can do without it.
fn retake_text(standing: Standing, prospect: Prospect, exam: Str) -> Str {
  may_be_needed = match prospect {
    :qualified(_) => false
    :on_course(stages) => stages.any(stage => stage.exam == exam)
    :off_course(_) => not standing.has_valid_pass(exam, periods.for_good)
  }

  if may_be_needed { "renewal" } else { "voluntary" }
}

fn next_text(standing: Standing, prospect: Prospect, exam: Exam) -> Text {
  if standing.open_sittings(exam).first() is some(date) {
    if not standing.has_valid_pass(exam.name, date) { return "{date}" }
    return "{date} ({retake_text(standing, prospect, exam.name)})"
  }

  upcoming = exam.sittings.filter(date => date >= standing.today)
  reasons = upcoming.filter_map(date => standing.refusal(exam, date))

  // A reason that passes by itself would suggest that a later sitting is open.
  reason =
    reasons.first_where(each => each is not :waiting(_) | :already_recorded) else reasons.last()
  match reason {
    some(:no_attempts_left) => "no attempts left"
    some(:stay_ended(_)) => "nothing within the stay"
    some(:waiting(failed_on)) => "waiting after {failed_on}"
    some(:missing_prerequisite(name)) => "needs {name}"
    else => "no sitting listed"
  }
}

fn prospect_lines(standing: Standing, prospect: Prospect) -> List<Text> {
  title = standing.programme.qualification
  match prospect {
    :qualified(date) => ["{title} was awarded on {date}."]
    :off_course(:needs_repeats(way)) => {
      var lines: List<Text> = ["{title} takes two or more further passes in one exam. One way:"]
      lines.extend(indented(way.map(sitting => ["{sitting.date}", sitting.exam])))
      lines
    }
    :off_course(obstacle) => ["No route to {title} was found: {obstacle_text(standing, obstacle)}."]
    :on_course(stages) => {
      var lines: List<Text> = ["Still to pass for {title}, with the sittings that are in time:"]
      lines.extend(indented(stages.map(stage => [
        stage.exam,
        stage.sittings.map(date => "{date}").join(", "),
      ])))
      lines
    }
  }
}

fn chances_heading(prospect: Prospect) -> Str {
  if prospect is :off_course(_) {
    "Deadlines (meeting them may not be enough):"
  } else {
    "Last chances:"
  }
}

fn chance_row(standing: Standing, chance: LastChance) -> List<Text> {
  ["{chance.date}", chance.exam, "after this, {loss_text(standing, chance.loss)}"]
}

fn loss_text(standing: Standing, loss: Loss) -> Text {
  match loss {
    :blocked(obstacle) => obstacle_text(standing, obstacle)
    :passes_expire(names) => names.map(name => expiry_text(standing, name)).join(" and ")
    :cuts_short(exam, last) => "no sitting of {exam} after {last} is in time"
  }
}

fn expiry_text(standing: Standing, exam: Str) -> Text {
  pass = standing.progress(exam).pass else panic("only a pass that she holds can expire")
  "the {exam} pass ends on {pass.until}"
}

fn obstacle_text(standing: Standing, obstacle: Obstacle) -> Text {
  (exam, problem) = match obstacle {
    :no_attempts_left(name) => (name, "no attempts at {name} are left")
    :stay_ends(name) =>
      (name, "the stay {ends_text(standing, standing.stay_ends)}, too soon for {name}")
    :no_sitting_listed(name) => (name, "no sitting of {name} is listed that would do")
    :needs_repeats(_) => return "it would take two or more further passes in one exam"
    :too_few_attempts => return "too few attempts are left to renew a pass that would expire"
    :repeats_unchecked => return "repeating exams might do, but there are too many ways to check against the attempt limits"
  }

  // If she holds this pass, it's in the way only because it will expire.
  if standing.has_valid_pass(exam, standing.today) {
    "{expiry_text(standing, exam)}, and {problem}"
  } else {
    problem
  }
}
