// Reads the coordinator's three files. Each reader fails with an Invalid that says what to mend.
import csv
import json { Json }
import time { Date }
import ./passes/programme { Exam, Positive, Programme }
import ./passes/standing { Entry, Outcome }

pub data Invalid { message: Text }
pub data Candidate { name: Text, stay_ends: Date, history: List<Entry> = [] }

data ProgrammeFile { qualification: Text, required: List<Text>, exams: List<Exam> }
ProgrammeFile is Json

data CandidateRow { candidate: Text, stay_ends: Date }
CandidateRow is csv.Csv

type ResultWord = passed | failed | absent | excused | exempt | awaited

// The file has to have every column, or a misspelled heading would lose extensions and expiries.
data ResultRow {
  candidate: Text,
  date: Date,
  exam: Text,
  result: ResultWord,
  missed_by: Positive?,
  until: Date?,
}

ResultRow is csv.Csv

pub fn read_programme(text: Str) -> Programme {
  // It's read strictly, since a misspelled rule would otherwise be no rule.
  file = json.decode_strict<ProgrammeFile>(text) catch e { fail Invalid { message: "{e}" } }
  Programme(file.qualification, file.required, file.exams) catch e {
    fail Invalid { message: "{e}" }
  }
}

// Returns the candidates by name, in the file's order, with empty histories.
pub fn read_candidates(text: Str) -> Map<Text, Candidate> {
  var candidates = Map<Text, Candidate>()
  for (line, row) in rows<CandidateRow>(text) {
    name = row.candidate
    if name.is_empty() { fail on_line(line, "the candidate has no name") }
    if candidates.has(name) { fail on_line(line, "{name} is listed twice") }
    candidates[name] = Candidate { name, stay_ends: row.stay_ends }
  }

  candidates
}

pub fn add_results(edit candidates: Map<Text, Candidate>, text: Str) {
  for (line, row) in rows<ResultRow>(text) {
    edit candidate =
      candidates.get(row.candidate) else fail on_line(line, "no candidate is named {row.candidate}")
    candidate.history.push(Entry { date: row.date, exam: row.exam, outcome: outcome(row, line) })
  }
}

fn outcome(row: ResultRow, line: Int) -> Outcome {
  if row.missed_by is not none and row.result != :failed {
    fail on_line(line, "missed_by is only for a failure")
  }

  if row.until is not none and row.result != :exempt {
    fail on_line(line, "until is only for an exemption")
  }

  match row.result {
    :passed => :passed
    :failed => :failed(row.missed_by)
    :absent => :absent
    :excused => :excused
    :exempt => :exempt(row.until)
    :awaited => :awaited
  }
}

// Returns each row with the number of its line.
fn rows<T: csv.Csv + Owned>(text: Str) -> List<(Int, T)> {
  require_one_line_per_row(text)
  var reader = csv.named_reader(text, ',') catch e { fail Invalid { message: "{e}" } }
  require_columns(reader.names, csv.column_names<T>())

  var found = List<(Int, T)>()
  {
    while reader.next() {
      found.push((reader.line, reader.decode<T>(csv.RecordOptions { trim_cells: true })))
    }
  } catch e {
    fail Invalid { message: "{e}" }
  }

  found
}

// CSV takes all that's between two stray quotes, such as ditto marks, for one cell. The rows that
// it swallowed would be lost without a word.
fn require_one_line_per_row(text: Str) {
  var reader = csv.line_reader(',')
  reader.max_row_bytes = Size.largest()  // Or a long line would end the check.
  for at, line in text.lines() {
    step = reader.add_line(line)
    if step is :invalid(_) { return }  // Reading the rows says what's wrong.

    // `lines` doesn't split at a CR that has no LF, and the reader allows one only inside quotes.
    // So a CR that's still here is a line break in a cell.
    if reader.is_mid_row() or line.has('\r') {
      fail on_line(at + 1, "a quoted cell has to end on the line where it begins")
    }
  }
}

// Decoding a row checks this too, but a file that's empty, or has one result and no heading, has no
// rows. It would pass for a file in which nobody has sat anything.
fn require_columns(heading: [Text], columns: [Text]) {
  if not columns.all(column => heading.any(name => name.trim() == column)) {
    fail Invalid { message: "the first line has to name the columns {columns.join(", ")}" }
  }
}

fn on_line(line: Int, problem: Str) -> Invalid { Invalid { message: "line {line}: {problem}" } }
