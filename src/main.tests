// The helpers that run the whole command, and the tests of its options, input and exit codes. The
// tests of what it reports are in cases/, with a file for each subject.
import tasks
import server/scenarios { CommandResult, run_command, write_file }

pub const demo_programme: [u8] = embed "../demo/programme.json"
const demo_candidates: [u8] = embed "../demo/candidates.csv"
const demo_results: [u8] = embed "../demo/results.csv"

// Runs the scene with the demo's files as p, c and r.
pub fn with_demo(scene: fn()) {
  scenarios.run(
    main,
    autostart: false,
    files: [("p", demo_programme), ("c", demo_candidates), ("r", demo_results)],
    scene,
  )
}

pub fn add_demo_results(results: Str) { write_file("r", concat([demo_results, results])) }

pub const heading = "candidate,date,exam,result,missed_by,until\n"

pub fn printed(lines: Str) -> CommandResult { CommandResult { stdout: "{lines}\n" } }

// Some histories were refused with these errors, and the other candidates were reported on.
pub fn printed_despite(errors: Str, lines: Str) -> CommandResult {
  CommandResult { ..printed(lines), exit_code: 1, stderr: "{errors}\n" }
}

// The input couldn't be used.
pub fn refused(message: Str) -> CommandResult {
  CommandResult { exit_code: 2, stderr: "exam-passes: {message}\n" }
}

// Expects this of the command on a day. Here and in the next two, the candidates and the results
// are given without their headings.
pub fn expect_on(
  day: Str,
  programme: [u8],
  candidates: Str,
  results: Str,
  expected: CommandResult,
  options: Str = "",
) {
  with_demo(() => {
    write_file("p", programme)
    write_file("c", "candidate,stay_ends\n{candidates}")
    write_file("r", "{heading}{results}")
    expect run_command("p c r --on {day} {options}") == expected
  })
}

pub fn expect_pages(day: Str, programme: [u8], candidates: Str, results: Str, pages: Str) {
  expect_on(day, programme, candidates, results, printed(pages))
}

pub fn expect_summary(day: Str, programme: [u8], candidates: Str, results: Str, lines: Str) {
  expect_on(day, programme, candidates, results, printed(lines), options: "--summary")
}

test "one candidate's report" with scenarios {
  expected = """
    Maria Santos, on 2027-01-08
    The stay ends on 2028-06-14.
      Exam     Pass                      Attempts  May sit next
      JLPT N5  valid for good            1         2027-07-04 (voluntary)
      JLPT N3  valid through 2027-07-05  2         2027-07-04 (voluntary)
      Nursing  none                      0 of 3    2027-02-14
    Still to pass for Registered Nurse, with the sittings that are in time:
      Nursing  2027-02-14, 2028-02-13
    Last chances:
      2027-02-14  Nursing  after this, the JLPT N3 pass ends on 2027-07-05
      2028-02-13  Nursing  after this, the stay ends on 2028-06-14, too soon for Nursing
    """
  with_demo(() => {
    expect run_command(`p c r --on 2027-01-08 --only "Maria Santos"`) == printed(expected)
  })
}

test "everyone is reported on" with scenarios {
  with_demo(() => {
    output = run_command("p c r --on 2027-01-08").stdout
    expect output.count(", on 2027-01-08\n") == 5
    expect output.contains(
      "\n\nJoy Reyes, on 2027-01-08\nThe stay ends on 2028-06-14, extended from 2027-06-14.\n"
    )
    expect output.contains("\nRegistered Nurse was awarded on 2026-02-15.\n")
    expect output.ends_with(
      "\nNo route to Registered Nurse was found: the stay ends on 2027-12-14, too soon for Nursing.\n"
    )
  })
}

test "the day is Japan's, unless one is given" with scenarios {
  with_demo(() => {
    // This is 16:00 in UTC, and 01:00 the next morning in Japan.
    evening = time.date(Clock.now()).start_of_day() + 40h
    _ = tasks.sleep(evening - Clock.now())
    expect run_command("p c r").stdout.starts_with("Maria Santos, on {time.date(evening + 24h)}\n")
  })
}

test "a history that breaks the rules holds up only its own report" with scenarios {
  with_demo(() => {
    write_file("r", heading + "Joy Reyes,2026-02-15,Nursing,passed,,\n")
    result = run_command("p c r --on 2027-01-08")
    expect result.exit_code == 1
    expect result.stderr
      == "exam-passes: Joy Reyes: Nursing on 2026-02-15: it needs a valid pass in JLPT N3 from an earlier day\n"
    expect result.stdout.count(", on 2027-01-08\n") == 4 and not result.stdout.contains("Joy")
  })
}

test "input that can't be used stops the run" with scenarios {
  with_demo(() => {
    expect run_command("p c x") == refused("x: no such file or folder")
    expect run_command("p c r --only Peña") == refused("no candidate is named Peña")
    write_file("r", heading + "Bea,2026-02-15,Nursing,passed,,\n")
    expect run_command("p c r") == refused("r: line 2: no candidate is named Bea")
    expect run_command("p c").exit_code == 2
  })
}

test "a programme that lists an exam before its prerequisite stops the run" with scenarios {
  programme = """
    \{"qualification": "Nurse", "required": ["Nursing"], "exams": [
      \{"name": "Nursing", "prerequisites": ["N3"], "sittings": ["2028-02-13"]},
      \{"name": "N3", "sittings": ["2027-07-04"]}]}
    """
  expected = refused("p: Nursing needs N3, which has to be listed before it")
  expect_on("2027-01-09", programme, "Ana,2028-06-14", "", expected)
}

test "ditto marks in a column of notes stop the run" with scenarios {
  results = """
    candidate,date,exam,result,missed_by,until,note
    Maria Santos,2024-12-01,JLPT N5,passed,,,
    Maria Santos,2025-07-06,JLPT N3,passed,,,
    Maria Santos,2026-02-15,Nursing,excused,,,
    Maria Santos,2026-12-06,JLPT N3,failed,3,,
    Joy Reyes,2024-12-01,JLPT N5,passed,,,by post
    Joy Reyes,2025-07-06,JLPT N3,passed,,,"
    Joy Reyes,2026-02-15,Nursing,failed,4,,"
    Liza Cruz,2026-03-02,JLPT N5,exempt,,,
    Liza Cruz,2026-07-05,JLPT N3,failed,21,,
    Grace Dizon,2025-06-16,JLPT N3,exempt,,2026-06-15,
    Grace Dizon,2026-02-15,Nursing,passed,,,
    Ana Bautista,2026-12-06,JLPT N5,absent,,,
    """
  with_demo(() => {
    write_file("r", "{results}\n")
    expect run_command("p c r --on 2027-01-08 --summary")
      == refused("r: line 7: a quoted cell has to end on the line where it begins")
  })
}
