// Why a candidate may not take a sitting, or why an entry in her history can't be right.
part of standing

pub type Refusal =
  | unknown_exam
  | no_such_sitting
  | sitting_over
  | already_recorded
  | stay_ended(Date)
  | no_attempts_left
  | waiting(failed_on: Date)
  | missing_prerequisite(Text)
  | ends_before_granted
  | result_awaited

pub Refusal is Shown {
  fn text(self) -> Text {
    match self {
      :unknown_exam => "the programme has no such exam"
      :no_such_sitting => "no sitting is listed on that day"
      :sitting_over => "that sitting is over"
      :already_recorded => "that sitting already has a result or an absence"
      :stay_ended(date) => "the stay ended on {date}"
      :no_attempts_left => "no attempts are left"
      :waiting(failed_on) => "the wait after the failure on {failed_on} isn't over"
      :missing_prerequisite(name) => "it needs a valid pass in {name} from an earlier day"
      :ends_before_granted => "the exemption ends before it was granted"
      :result_awaited => "its result is still awaited"
    }
  }
}

pub data RefusedEntry { entry: Entry, reason: Refusal }

pub RefusedEntry is Shown {
  fn text(self) -> Text { "{@entry.exam} on {@entry.date}: {@reason}" }
}

// Says why she may not sit an exam on a day, whatever passes she holds by then.
internal fn Standing.bar(self, exam: Exam, date: Date) -> Refusal? {
  claim (result is none) == @is_unbarred(exam, date)

  progress = @progress(exam.name)
  if @is_recorded(exam.name, date) { return :already_recorded }
  if not @has_attempt_left(exam) { return :no_attempts_left }
  if date > @stay_ends { return :stay_ended(@stay_ends) }
  if progress.last_failure is some(failed) and time.days_between(failed, date) < exam.wait_days {
    return :waiting(failed)
  }

  none
}

// Says why she may not sit an exam on a day, with the passes that she holds now.
pub fn Standing.refusal(self, exam: Exam, date: Date) -> Refusal? {
  claim (result is none) == (date >= @today and @may_sit(exam, date))

  if date < @today and exam.sittings.has(date) { return :sitting_over }
  @sitting_refusal(exam, date)
}

// She keeps only her latest pass and failure, so `date` can't be before either.
fn Standing.sitting_refusal(self, exam: Exam, date: Date) -> Refusal? {
  claim (result is none) == @may_sit(exam, date)

  if exam.sittings.has(date) { @listed_refusal(exam, date) } else { :no_such_sitting }
}

// The same, for a day on which the exam is known to be held.
fn Standing.listed_refusal(self, exam: Exam, date: Date) -> Refusal? {
  if @bar(exam, date) is some(reason) { return reason }
  :missing_prerequisite(
    try exam.prerequisites.first_where(name => not @meets_prerequisite(name, date))
  )
}

// Returns the sittings from today on that she may enter, if nothing changes before them.
pub fn Standing.open_sittings(self, exam: Exam) -> List<Date> {
  claim every date in result { date >= @today and @may_sit(exam, date) }
  claim every date in exam.sittings {
    if date >= @today and @may_sit(exam, date) { result.has(date) }
  }

  exam.sittings.filter(date => date >= @today and @listed_refusal(exam, date) is none)
}

fn Standing.entry_refusal(self, exam: Exam, entry: Entry) -> Refusal? {
  match entry.outcome {
    :passed | :failed(_) | :absent => @sitting_refusal(exam, entry.date)
    // It costs nothing, so it doesn't matter whether she could have sat.
    :excused => {
      if not exam.sittings.has(entry.date) { return :no_such_sitting }
      if @is_recorded(exam.name, entry.date) { :already_recorded } else { none }
    }
    :exempt(until) => if until is some(last) and last < entry.date {
      :ends_before_granted
    } else {
      none
    }
    :awaited => :result_awaited
  }
}
