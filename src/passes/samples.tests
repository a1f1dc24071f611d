// Helpers that the tests share.
import time { Date }
import ./position { Position }
import ./programme { Exam, Programme }
import ./standing { Entry, Outcome, Standing }

pub fn day(text: Str) -> Date { Date.parse(text) else panic("a test has a mistyped date") }

pub fn days(texts: Str) -> List<Date> { texts.words().map(word => day(word)) }

pub fn entry(date: Str, exam: Str, outcome: Outcome) -> Entry {
  Entry { date: day(date), exam, outcome }
}

// Nursing needs a language pass, which lasts two years. The qualification needs both.
pub const language = Exam {
  name: "language",
  sittings: days("2025-07-06 2027-07-04 2027-12-05 2028-07-02 2028-12-03"),
  valid_months: 24,
  attempt_limit: 3,
}

pub const nursing = Exam {
  name: "nursing",
  sittings: days("2027-02-14 2028-02-13 2029-02-18"),
  prerequisites: ["language"],
}

// This is valid through 2027-07-05.
pub const language_pass = entry("2025-07-06", "language", :passed)

pub fn requiring_all(exams: [Exam]) -> Frozen<Programme> {
  Frozen.of(Programme("Nurse", exams.map(exam => exam.name), exams))
}

const report_day = day("2027-01-08")

// These two give a nurse on 2027-01-08, in a programme that requires all of the exams.
pub fn standing_of(exams: [Exam], stay_ends: Str, history: [Entry] = []) -> Standing {
  Standing(requiring_all(exams), day(stay_ends), history, report_day)
}

pub fn position_of(exams: [Exam], stay_ends: Str, history: [Entry] = []) -> Position {
  Position(requiring_all(exams), day(stay_ends), history, report_day)
}
