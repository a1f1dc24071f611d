// What a candidate can rely on, however her awaited results turn out, and what's ahead of her.
import time { Date }
import ./outcomes { PossibleOutcome }
import ./outlook { Outlook, Prospect }
import ./periods
import ./programme { Exam, Programme, is_rising }
import ./standing { Entry, Standing }

// All but `ahead` holds in every outcome.
pub data Position {
  today: Date,
  stay_ends: Date,            // The shortest of any outcome.
  exams: List<ExamPosition>,  // In the programme's order.
  ahead: Ahead,
}

// A caller has to tell these apart, so it can't take one outcome for fact by mistake.
pub type Ahead = known(standing: Standing, outlook: Outlook) | awaiting(List<PossibleOutcome>)

pub data ExamPosition {
  exam: Exam,
  pass: SurePass?,  // The one that ends soonest, or none if some outcome has none.
  is_awaited: Bool,
  attempts: Int,  // The most of any outcome.
  next: Next,
}

// It may have expired. It has no first day, since that may depend on a result.
pub data SurePass { until: Date, is_exemption: Bool }

pub type Next = sitting(date: Date, mark: Mark?) | closed(Reason) | depends_on_result

// A sitting is too early if its exam is still to pass, but it isn't in time. Otherwise it's marked
// only if it's a retake, at which she'd hold the pass in every outcome.
pub type Mark = too_early | voluntary | renewal

// Why no sitting of an exam is open to her.
pub type Reason =
  | no_attempts_left
  | nothing_within_stay
  | waiting(failed_on: Date)
  | needs(prerequisite: Text)
  | no_sitting_listed

// Takes what `Standing.new` does, but her results may be awaited. It fails with a RefusedHistory.
pub fn Position.new(
  programme: Frozen<Programme>,
  stay_ends: Date,
  history: [Entry],
  today: Date,
) -> Position {
  // No outcome takes back her stay, a pass or a sitting that she's offered.
  claim if succeeds {
    every standing in result.ahead.standings() {
      result.stay_ends <= standing.stay_ends
        and every row in result.exams { row.is_kept_in(standing) }
    }
  }

  // She's given a standing as fact exactly when none of her counted results is awaited.
  claim if succeeds {
    (result.ahead is :known(_, _))
      == every entry in history { entry.date > today or entry.outcome is not :awaited }
  }

  possible = outcomes.of(programme, stay_ends, history, today)
  Position {
    today,
    stay_ends: shortest_stay(possible),
    exams: programme.exams.map((_, exam) => exam_position(possible, exam)),
    ahead: ahead_of(possible),
  }
}

fn ahead_of(take possible: List<PossibleOutcome>) -> Ahead {
  if possible.size == 1 and possible[0].choices.is_empty() {
    only = possible.remove(0)  // This saves copying her standing.
    return :known(only.standing_if_so, only.outlook_if_so)
  }

  :awaiting(possible)
}

fn shortest_stay(possible: [PossibleOutcome]) -> Date {
  claim every each in possible { result <= each.standing_if_so.stay_ends }
  claim any each in possible { result == each.standing_if_so.stay_ends }

  possible.map(each => each.standing_if_so.stay_ends).min() else panic("there's always an outcome")
}

fn exam_position(possible: [PossibleOutcome], exam: Exam) -> ExamPosition {
  claim every each in possible { result.is_kept_in(each.standing_if_so) }

  ExamPosition {
    exam,
    pass: soonest_pass(possible, exam.name),
    is_awaited: possible[0].choices.any(each => each.exam == exam.name),
    attempts: most_attempts(possible, exam.name),
    next: next_sitting(possible, exam),
  }
}

// An exemption wins a tie, since she has it whatever the result.
fn soonest_pass(possible: [PossibleOutcome], exam: Str) -> SurePass? {
  claim (result is none)
    == (possible.is_empty()
      or any each in possible { each.standing_if_so.progress(exam).pass is none })
  claim if result is some(sure) {
    (every each in possible {
      each.standing_if_so.progress(exam).pass is some(pass) and pass.until >= sure.until
    }) and any each in possible { each.standing_if_so.progress(exam).pass?.until == sure.until }
  }

  passes = possible.filter_map(each => each.standing_if_so.progress(exam).pass)
  if passes.size < possible.size { return none }
  soonest = try passes.min_by(pass => (pass.until, not pass.is_exemption))
  SurePass { until: soonest.until, is_exemption: soonest.is_exemption }
}

fn most_attempts(possible: [PossibleOutcome], exam: Str) -> Int {
  claim every each in possible { result >= each.standing_if_so.progress(exam).attempts }
  claim any each in possible { result == each.standing_if_so.progress(exam).attempts }

  attempts = possible.map(each => each.standing_if_so.progress(exam).attempts)
  attempts.max() else panic("there's always an outcome")
}

fn next_sitting(possible: [PossibleOutcome], exam: Exam) -> Next {
  claim if result is :sitting(date, _) {
    every each in possible { is_open_sitting(each.standing_if_so, exam, date) }
  }

  // No sitting that every outcome allows is passed over.
  claim if is_rising(exam.sittings) {
    every date in exam.sittings {
      if (every each in possible { is_open_sitting(each.standing_if_so, exam, date) }) {
        result is :sitting(next, _) and next <= date
      }
    }
  }

  first = possible[0].standing_if_so
  open = first.open_sittings(exam)
  if open.first_where(date => is_always_open(possible, exam, date)) is some(date) {
    return :sitting(date, mark_on(possible, exam.name, date))
  }

  reason = closing_reason(first, exam) else return :depends_on_result
  if possible.all(each => closing_reason(each.standing_if_so, exam) == reason) {
    :closed(reason)
  } else {
    :depends_on_result
  }
}

fn is_always_open(possible: [PossibleOutcome], exam: Exam, date: Date) -> Bool {
  possible.all(each => each.standing_if_so.refusal(exam, date) is none)
}

fn mark_on(possible: [PossibleOutcome], exam: Str, date: Date) -> Mark? {
  if possible.any(each => each.outlook_if_so.is_still_to_pass(exam))
      and not possible.any(each => each.outlook_if_so.lists(exam, date)) {
    return :too_early
  }

  if not possible.all(each => each.standing_if_so.has_valid_pass(exam, date)) { return none }
  if possible.any(each => may_be_needed(each, exam)) { :renewal } else { :voluntary }
}

// A retake is called voluntary only if it's known that she can do without it.
fn may_be_needed(outcome: PossibleOutcome, exam: Str) -> Bool {
  match outcome.outlook_if_so.prospect {
    :qualified(_) => false
    :on_course(_) => outcome.outlook_if_so.is_still_to_pass(exam)
    :off_course(_) => not outcome.standing_if_so.has_valid_pass(exam, periods.for_good)
  }
}

// Returns none if a sitting is open.
fn closing_reason(standing: Standing, exam: Exam) -> Reason? {
  upcoming = exam.sittings.filter(date => date >= standing.today)
  refusals = upcoming.filter_map(date => standing.refusal(exam, date))
  if refusals.size < upcoming.size { return none }

  // A reason that passes by itself would suggest that a later sitting is open.
  unrecorded = refusals.filter(each => each is not :already_recorded)
  refusal = unrecorded.first_where(each => each is not :waiting(_)) else unrecorded.last()
  match refusal {
    some(:no_attempts_left) => :no_attempts_left
    some(:stay_ended(_)) => :nothing_within_stay
    some(:waiting(failed_on)) => :waiting(failed_on)
    some(:missing_prerequisite(name)) => :needs(name)
    else => :no_sitting_listed
  }
}

spec fn Ahead.standings(self) -> [Standing] {
  match self {
    :known(standing, _) => [standing]
    :awaiting(possible) => possible.map(each => each.standing_if_so)
  }
}

// She may take it with the passes that she holds now, as in `Standing.open_sittings`.
spec fn is_open_sitting(standing: Standing, exam: Exam, date: Date) -> Bool {
  date >= standing.today and standing.may_sit(exam, date)
}

// With this standing she has at least the pass, has used no more attempts, and may take the
// sitting.
spec fn ExamPosition.is_kept_in(self, standing: Standing) -> Bool {
  progress = standing.progress(@exam.name)
  (if @pass is some(sure) {
    progress.pass is some(pass) and pass.until >= sure.until
  } else {
    true
  })
    and progress.attempts <= @attempts
    and (if @next is :sitting(date, _) { is_open_sitting(standing, @exam, date) } else { true })
}
