import ./passes/samples { day, entry }

fn programme_with(rule: Str) -> Programme {
  read_programme(
    `{"qualification": "Nurse", "required": ["N3"], "exams": [{"name": "N3", "sittings": ["2027-07-04"], `
      + rule
      + "}]}"
  )
}

fn history(lines: Str, heading: Str = "candidate,date,exam,result,missed_by,until") -> List<Entry> {
  var candidates = read_candidates("candidate,stay_ends\nAna,2028-06-14\n")
  add_results(edit candidates, "{heading}\n{lines}")
  candidates["Ana"].history
}

test "a programme is read" {
  expect programme_with(`"valid_months": 24`).exams["N3"]
    == Exam { name: "N3", sittings: [day("2027-07-04")], valid_months: 24 }
}

test "a misspelled or impossible rule is refused" {
  rule = each(
    `"valid_month": 24`,
    `"valid_months": 0`,
    `"attempt_limit": 0`,
    `"wait_days": -1`,
    `"prerequisites": ["N4"]`,
  )
  expect programme_with(rule) fails Invalid { .. }
}

test "each kind of result is read" {
  lines = """
    Ana,2026-01-01,N3,passed,,
    Ana, 2026-01-02, N3, failed, 4,
    Ana,2026-01-03,N3,absent,,
    Ana,2026-01-04,N3,excused,,
    Ana,2026-01-05,N3,exempt,,2027-01-01
    Ana,2026-01-06,N3,awaited,,
    """
  expect history(lines) == [
    entry("2026-01-01", "N3", :passed),
    entry("2026-01-02", "N3", :failed(4)),
    entry("2026-01-03", "N3", :absent),
    entry("2026-01-04", "N3", :excused),
    entry("2026-01-05", "N3", :exempt(day("2027-01-01"))),
    entry("2026-01-06", "N3", :awaited),
  ]
}

test "a result that can't be understood is refused" {
  expect history("Bea,2026-01-01,N3,passed,,") fails Invalid {
    message: "line 2: no candidate is named Bea",
  }

  expect history("Ana,2026-01-01,N3,{each("passed", "awaited")},3,") fails Invalid {
    message: "line 2: missed_by is only for a failure",
  }

  expect history("Ana,2026-01-01,N3,{each("passed", "awaited")},,2027-01-01") fails Invalid {
    message: "line 2: until is only for an exemption",
  }

  expect history(
    each("Ana,2026-02-30,N3,passed,,", "Ana,2026-01-01,N3,won,,", "Ana,2026-01-01,N3,failed,0,")
  ) fails Invalid { .. }
  expect history(
    "Ana,2026-01-01,N3,failed,3,",
    "candidate,date,exam,result,missed by,until",
  ) fails Invalid { .. }
}

test "each candidate needs a name of her own" {
  expect read_candidates("candidate,stay_ends\nAna,2028-06-14\nAna,2029-06-14\n") fails Invalid {
    message: "line 3: Ana is listed twice",
  }

  expect read_candidates("candidate,stay_ends\n,2028-06-14\n") fails Invalid {
    message: "line 2: the candidate has no name",
  }
}

test "a file with no heading is refused" {
  expect history("", each("", "Ana,2026-01-01,N3,passed,,")) fails Invalid {
    message: "the first line has to name the columns candidate, date, exam, result, missed_by, until",
  }

  expect history("", "candidate, date, exam, result, missed_by, until, notes").is_empty()
}

type Note = blank | plain | quoted | ditto | opened | closed | broken | broken_by_cr

table note_text(note: Note) -> Str {
  :blank        => ""
  :plain        => "by post"
  :quoted       => `"late, and ""ill"""`
  :ditto        => `"`
  :opened       => `"by post`
  :closed       => `by post"`
  :broken       => "\"by\npost\""
  :broken_by_cr => "\"by\rpost\""
}

// Returns how many rows are read from a candidates' or a results' file.
fn rows_read(text: Str, is_results: Bool) -> Int {
  if not is_results { return read_candidates(text).size }
  var candidates = read_candidates("candidate,stay_ends\nAna,2028-06-14\n")
  add_results(edit candidates, text)
  candidates["Ana"].history.size
}

test "every line is read, or else the first that can't be a row by itself is named" (
  top: Note,
  notes: List<Note>,
  is_results: Bool,
  is_crlf: Bool,
  has_mark: Bool,
) {
  all_notes = [top] + notes
  var text: Text = if has_mark { "\u{feff}" } else { "" }
  for at, note in all_notes {
    cells: Text = match (at, is_results) {
      (0, true) => "candidate,date,exam,result,missed_by,until"
      (0, false) => "candidate,stay_ends"
      (_, true) => "Ana,2026-01-01,N3,passed,,"
      (_, false) => "nurse {at},2028-06-14"
    }

    text.add("{note_text(note)},{cells}" + if is_crlf { "\r\n" } else { "\n" })
  }

  fault = all_notes.find_where(note => note is not :blank | :plain | :quoted)
  count = rows_read(text, is_results) catch e {
    expect fault is some(at)
      and (e.message.starts_with("line {at + 1}: ")
        or (all_notes[at] is :closed and e.message.contains("on line {at + 1}")))
    return
  }

  expect fault is none and count == notes.size
}

test "a long note doesn't hide the ditto marks after it" {
  row = "Ana,2026-01-01,N3,passed,,,"
  lines = "{row}{"x".repeat(2_000_000)}\n{row}\"\n{row}\""
  expect history(lines, "candidate,date,exam,result,missed_by,until,note") fails Invalid {
    message: "line 3: a quoted cell has to end on the line where it begins",
  }
}
