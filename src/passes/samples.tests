// Helpers that the tests share.
import time { Date }
import ./standing { Entry, Outcome }

pub fn day(text: Str) -> Date { Date.parse(text) else panic("a test has a mistyped date") }

pub fn days(texts: Str) -> List<Date> { texts.words().map(word => day(word)) }

pub fn entry(date: Str, exam: Str, outcome: Outcome) -> Entry {
  Entry { date: day(date), exam, outcome }
}
