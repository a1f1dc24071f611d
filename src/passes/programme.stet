// The coordinator's rules: the exams, when they're held, and which of them make the qualification.
import json { Json }
import time { Date }
import ./periods { Months }

pub type Positive = Int where it >= 1
pub type Days = Int where it >= 0

// What a narrow failure earns.
pub data NearMiss {
  within_points: Positive,
  months: Months,
  extends_stay: Bool = false,
  extends_passes: List<Text> = [],  // Only those that are still valid on the day are extended.
  times: Positive = 1,              // How often one candidate can earn this.
}

pub data Exam {
  name: Text,
  sittings: List<Date>,
  prerequisites: List<Text> = [],  // Each needs a pass from an earlier day that's still valid.
  attempt_limit: Positive? = none,
  valid_months: Months? = none,  // Without this, a pass never expires.
  wait_days: Days = 0,           // From a failure to the first day on which she may sit again.
  near_miss: NearMiss? = none,
}

pub Exam is Json

// Rules that have been checked. The exams keep the coordinator's order, in which each comes after
// its prerequisites, and their sittings are in order of date.
pub type Programme {
  pub readonly qualification: Text,
  pub readonly required: List<Text>,
  pub readonly exams: Map<Text, Exam>,
}
  claim not @required.is_empty()
  claim every name, exam in @exams { exam.name == name }
  claim every _, exam in @exams { is_rising(exam.sittings) }

pub spec fn is_rising(dates: [Date]) -> Bool {
  every at in 0..dates.size {
    every earlier in 0..at { dates[earlier] < dates[at] }
  }
}

pub type InvalidProgramme =
  | nothing_required
  | unknown_exam(Text)
  | repeated_exam(Text)
  | repeated_sitting(exam: Text, date: Date)
  | misplaced_prerequisite(exam: Text, prerequisite: Text)
  | extends_nothing(Text)

pub InvalidProgramme is Shown {
  fn text(self) -> Text {
    match self {
      :nothing_required => "the qualification has to require at least one exam"
      :unknown_exam(name) => "no exam is named {name}"
      :repeated_exam(name) => "two exams are named {name}"
      :repeated_sitting(exam, date) => "{exam} has two sittings on {date}"
      :misplaced_prerequisite(exam, prerequisite) =>
        "{exam} needs {prerequisite}, which has to be listed before it"
      :extends_nothing(exam) =>
        "a near miss in {exam} extends neither the stay nor another exam's pass"
    }
  }
}

// Each exam has to be listed after its prerequisites, which also rules out a circle of them.
pub fn Programme.new(qualification: Str, required: [Text], exams: [Exam]) -> Programme {
  // The rules that are enforced are the ones that were given.
  claim if succeeds { result.required == required }
  claim if succeeds {
    every exam in exams {
      result.exams.get(exam.name) is some(kept) and is_same_exam(kept, exam)
    }
  }

  if required.is_empty() { fail InvalidProgramme.nothing_required }

  names = Set.of(exams.map(exam => exam.name))
  for name in required + exams.flat_map(exam => exam.named_exams()) {
    if not names.has(name) { fail InvalidProgramme.unknown_exam(name) }
  }

  var checked = Map<Text, Exam>()
  for exam in exams {
    if checked.has(exam.name) { fail InvalidProgramme.repeated_exam(exam.name) }
    if exam.prerequisites.first_where(name => not checked.has(name)) is some(prerequisite) {
      fail InvalidProgramme.misplaced_prerequisite(exam.name, prerequisite)
    }

    // A near miss earns nothing while she holds the exam's own pass, so it never extends that one.
    if exam.near_miss is some(rule)
        and not rule.extends_stay
        and rule.extends_passes.all(name => name == exam.name) {
      fail InvalidProgramme.extends_nothing(exam.name)
    }

    checked[exam.name] = Exam { ..exam, sittings: ordered_sittings(exam) }
  }

  Programme { qualification, required: copy required, exams: checked }
}

fn Exam.named_exams(self) -> List<Text> {
  if @near_miss is some(rule) { @prerequisites + rule.extends_passes } else { @prerequisites }
}

spec fn is_same_exam(kept: Exam, given: Exam) -> Bool {
  kept == Exam { ..given, sittings: kept.sittings }
    and is_permutation(kept.sittings, given.sittings)
}

fn ordered_sittings(exam: Exam) -> List<Date> {
  claim if succeeds { is_rising(result) and is_permutation(result, exam.sittings) }

  dates = exam.sittings.sorted()
  for at in 1..dates.size {
    // This is more likely to be a mistyped date than a harmless copy.
    if dates[at - 1] == dates[at] { fail InvalidProgramme.repeated_sitting(exam.name, dates[at]) }
  }

  dates
}

// Returns the last day on which a pass from a sitting on `date` is valid.
pub fn Exam.pass_valid_until(self, date: Date) -> Date {
  claim never panics
  claim result >= date
  claim if @valid_months is some(months) { result == periods.last_day(date, months) }
  claim if @valid_months is none {
    every later: Date { later <= result }
  }

  if @valid_months is some(months) { periods.last_day(date, months) } else { periods.for_good }
}

pub proof fn later_pass_ends_no_earlier(exam: Exam) {
  claim every date: Date {
    every later: Date {
      if date <= later { exam.pass_valid_until(date) <= exam.pass_valid_until(later) }
    }
  }
}
