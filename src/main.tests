import tasks
import server/scenarios { CommandResult, run_command, write_file }

const demo_programme: [u8] = embed "../demo/programme.json"
const demo_candidates: [u8] = embed "../demo/candidates.csv"
const demo_results: [u8] = embed "../demo/results.csv"

// Runs the scene with the demo's files as p, c and r.
fn with_demo(scene: fn()) {
  scenarios.run(
    main,
    autostart: false,
    files: [("p", demo_programme), ("c", demo_candidates), ("r", demo_results)],
    scene,
  )
}

fn add_demo_results(results: Str) { write_file("r", concat([demo_results, results])) }

const heading = "candidate,date,exam,result,missed_by,until\n"

fn printed(lines: Str) -> CommandResult { CommandResult { stdout: "{lines}\n" } }

// Some histories were refused with these errors, and the other candidates were reported on.
fn printed_despite(errors: Str, lines: Str) -> CommandResult {
  CommandResult { ..printed(lines), exit_code: 1, stderr: "{errors}\n" }
}

// The input couldn't be used.
fn refused(message: Str) -> CommandResult {
  CommandResult { exit_code: 2, stderr: "exam-passes: {message}\n" }
}

// Expects this of the command on a day. Here and in the next two, the candidates and the results
// are given without their headings.
fn expect_on(
  day: Str,
  programme: [u8],
  candidates: Str,
  results: Str,
  expected: CommandResult,
  options: Str = "",
) {
  with_demo(() => {
    write_file("p", programme)
    write_file("c", "candidate,stay_ends\n{candidates}")
    write_file("r", "{heading}{results}")
    expect run_command("p c r --on {day} {options}") == expected
  })
}

fn expect_pages(day: Str, programme: [u8], candidates: Str, results: Str, pages: Str) {
  expect_on(day, programme, candidates, results, printed(pages))
}

fn expect_summary(day: Str, programme: [u8], candidates: Str, results: Str, lines: Str) {
  expect_on(day, programme, candidates, results, printed(lines), options: "--summary")
}

test "one candidate's report" with scenarios {
  expected = """
    Maria Santos, on 2027-01-08
    The stay ends on 2028-06-14.
      Exam     Pass                      Attempts  May sit next
      JLPT N5  valid for good            1         2027-07-04 (voluntary)
      JLPT N3  valid through 2027-07-05  2         2027-07-04 (voluntary)
      Nursing  none                      0 of 3    2027-02-14
    Still to pass for Registered Nurse, with the sittings that are in time:
      Nursing  2027-02-14, 2028-02-13
    Last chances:
      2027-02-14  Nursing  after this, the JLPT N3 pass ends on 2027-07-05
      2028-02-13  Nursing  after this, the stay ends on 2028-06-14, too soon for Nursing
    """
  with_demo(() => {
    expect run_command(`p c r --on 2027-01-08 --only "Maria Santos"`) == printed(expected)
  })
}

test "everyone is reported on" with scenarios {
  with_demo(() => {
    output = run_command("p c r --on 2027-01-08").stdout
    expect output.count(", on 2027-01-08\n") == 5
    expect output.contains(
      "\n\nJoy Reyes, on 2027-01-08\nThe stay ends on 2028-06-14, extended from 2027-06-14.\n"
    )
    expect output.contains("\nRegistered Nurse was awarded on 2026-02-15.\n")
    expect output.ends_with(
      "\nNo route to Registered Nurse was found: the stay ends on 2027-12-14, too soon for Nursing.\n"
    )
  })
}

test "with no route, a deadline is only the last sitting before something runs out" with scenarios {
  expected = """
    No route to Registered Nurse was found: the stay ends on 2027-12-31, too soon for Nursing.
    Deadlines (meeting them may not be enough):
      2027-12-05  JLPT N3  after this, the stay ends on 2027-12-31, too soon for JLPT N3
    """
  with_demo(() => {
    write_file("c", "candidate,stay_ends\nBea,2027-12-31\n")
    write_file("r", heading + "Bea,2024-12-01,JLPT N5,passed,,\n")
    expect run_command("p c r --on 2027-01-08").stdout.ends_with("\n{expected}\n")
  })
}

test "the day is Japan's, unless one is given" with scenarios {
  with_demo(() => {
    // This is 16:00 in UTC, and 01:00 the next morning in Japan.
    evening = time.date(Clock.now()).start_of_day() + 40h
    _ = tasks.sleep(evening - Clock.now())
    expect run_command("p c r").stdout.starts_with("Maria Santos, on {time.date(evening + 24h)}\n")
  })
}

test "a history that breaks the rules holds up only its own report" with scenarios {
  with_demo(() => {
    write_file("r", heading + "Joy Reyes,2026-02-15,Nursing,passed,,\n")
    result = run_command("p c r --on 2027-01-08")
    expect result.exit_code == 1
    expect result.stderr
      == "exam-passes: Joy Reyes: Nursing on 2026-02-15: it needs a valid pass in JLPT N3 from an earlier day\n"
    expect result.stdout.count(", on 2027-01-08\n") == 4 and not result.stdout.contains("Joy")
  })
}

test "input that can't be used stops the run" with scenarios {
  with_demo(() => {
    expect run_command("p c x") == refused("x: no such file or folder")
    expect run_command("p c r --only Peña") == refused("no candidate is named Peña")
    write_file("r", heading + "Bea,2026-02-15,Nursing,passed,,\n")
    expect run_command("p c r") == refused("r: line 2: no candidate is named Bea")
    expect run_command("p c").exit_code == 2
  })
}

test "a qualified nurse gains no time by failing" with scenarios {
  programme = """
    \{"qualification": "Registered Nurse", "required": ["N3", "Nursing"], "exams": [
      \{"name": "N3", "valid_months": 12, "sittings": ["2025-07-06", "2026-12-06"], "near_miss":
        \{"within_points": 5, "months": 6, "extends_stay": true, "extends_passes": ["Nursing"]}},
      \{"name": "Nursing", "prerequisites": ["N3"], "valid_months": 60, "sittings": ["2026-02-15"]}]}
    """
  results = """
    Gina,2025-07-06,N3,passed,,
    Gina,2026-02-15,Nursing,passed,,
    Gina,2026-12-06,N3,failed,2,
    """
  expected = """
    Gina, on 2027-01-08
    The stay ends on 2027-06-14.
      Exam     Pass                      Attempts  May sit next
      N3       expired after 2026-07-05  2         no sitting listed
      Nursing  valid through 2031-02-14  1         no sitting listed
    Registered Nurse was awarded on 2026-02-15.
    """
  expect_pages("2027-01-08", programme, "Gina,2027-06-14", results, expected)
}

test "a near miss counts through the day of the award" with scenarios {
  programme = """
    \{"qualification": "Registered Nurse", "required": ["Nursing"], "exams": [
      \{"name": "N2", "sittings": ["2026-02-14", "2026-02-15", "2026-02-16"],
        "near_miss": \{"within_points": 5, "months": 6, "extends_stay": true}},
      \{"name": "Nursing", "sittings": ["2026-02-15"]}]}
    """
  results = """
    Bea,2026-02-15,Nursing,passed,,
    Dina,2026-02-15,Nursing,passed,,
    Luz,2026-02-15,Nursing,passed,,
    Bea,2026-02-14,N2,failed,2,
    Dina,2026-02-15,N2,failed,2,
    Luz,2026-02-16,N2,failed,2,
    """
  rest = """
      Exam     Pass            Attempts  May sit next
      N2       none            1         no sitting listed
      Nursing  valid for good  1         no sitting listed
    Registered Nurse was awarded on 2026-02-15.
    """
  expected = """
    Bea, on 2027-01-08
    The stay ends on 2027-12-14, extended from 2027-06-14.
    {rest}

    Dina, on 2027-01-08
    The stay ends on 2027-12-14, extended from 2027-06-14.
    {rest}

    Luz, on 2027-01-08
    The stay ends on 2027-06-14.
    {rest}
    """
  expect_pages(
    "2027-01-08",
    programme,
    "Bea,2027-06-14\nDina,2027-06-14\nLuz,2027-06-14",
    results,
    expected,
  )
}

test "a nurse who has used her attempts isn't told that her stay is too short" with scenarios {
  programme = """
    \{"qualification": "Registered Nurse", "required": ["N3", "Nursing"], "exams": [
      \{"name": "N3", "valid_months": 24, "sittings": ["2024-12-01", "2027-07-04"]},
      \{"name": "Nursing", "prerequisites": ["N3"], "attempt_limit": 2,
        "sittings": ["2025-02-16", "2026-02-15", "2027-02-14", "2028-02-13"]}]}
    """
  results = """
    Tess,2024-12-01,N3,passed,,
    Tess,2025-02-16,Nursing,failed,,
    Tess,2026-02-15,Nursing,failed,,
    """
  expected = """
    Tess, on 2027-01-08
    The stay ends on 2027-06-14.
      Exam     Pass                      Attempts  May sit next
      N3       expired after 2026-11-30  1         nothing within the stay
      Nursing  none                      2 of 2    no attempts left
    No route to Registered Nurse was found: no attempts at Nursing are left.
    """
  expect_pages("2027-01-08", programme, "Tess,2027-06-14", results, expected)
}

test "she lacks a prerequisite only while she lacks the exam that needs it" with scenarios {
  programme = """
    \{"qualification": "Registered Nurse", "required": ["N3", "Nursing"], "exams": [
      \{"name": "N5", "attempt_limit": 1, "sittings": ["2026-07-05", "2027-07-04"]},
      \{"name": "N3", "sittings": ["2027-07-04"]},
      \{"name": "Skills", "prerequisites": ["N5"], "sittings": ["2027-10-03"]},
      \{"name": "Nursing", "prerequisites": ["Skills"], "sittings": ["2027-02-14", "2028-02-13"]}]}
    """
  results = """
    Nina,2026-07-05,N5,failed,,
    Cora,2026-07-05,N5,failed,,
    Cora,2026-08-01,Skills,exempt,,
    """
  expected = """
    Nina, on 2027-01-08
    The stay ends on 2027-06-14.
      Exam     Pass  Attempts  May sit next
      N5       none  1 of 1    no attempts left
      N3       none  0         nothing within the stay
      Skills   none  0         nothing within the stay
      Nursing  none  0         needs Skills
    No route to Registered Nurse was found: no attempts at N5 are left.

    Cora, on 2027-01-08
    The stay ends on 2027-06-14.
      Exam     Pass             Attempts  May sit next
      N5       none             1 of 1    no attempts left
      N3       none             0         nothing within the stay
      Skills   exempt for good  0         nothing within the stay
      Nursing  none             0         2027-02-14
    No route to Registered Nurse was found: the stay ends on 2027-06-14, too soon for N3.
    Deadlines (meeting them may not be enough):
      2027-02-14  Nursing  after this, the stay ends on 2027-06-14, too soon for Nursing
    """
  expect_pages("2027-01-08", programme, "Nina,2027-06-14\nCora,2027-06-14", results, expected)
}

// Rosa's programme: no one pass in N3 lasts from Skills until Nursing.
const n3_needed_twice = """
  \{"qualification": "Registered Nurse", "required": ["N3", "Nursing"], "exams": [
    \{"name": "N3", "valid_months": 12, "sittings": ["2027-07-04", "2028-12-03"]},
    \{"name": "Skills", "prerequisites": ["N3"], "sittings": ["2027-10-03"]},
    \{"name": "Nursing", "prerequisites": ["Skills"], "sittings": ["2029-02-18"]}]}
  """

const rosas_way = """
  Registered Nurse takes two or more further passes in one exam. One way:
    2027-07-04  N3
    2027-10-03  Skills
    2028-12-03  N3
    2029-02-18  Nursing
  """

test "a nurse who has to pass an exam twice more is shown a way" with scenarios {
  expected = """
    Rosa, on 2027-01-08
    The stay ends on 2029-06-14.
      Exam     Pass  Attempts  May sit next
      N3       none  0         2027-07-04
      Skills   none  0         needs N3
      Nursing  none  0         needs Skills
    {rosas_way}
    """
  expect_pages("2027-01-08", n3_needed_twice, "Rosa,2029-06-14", "", expected)
}

test "she's shown a way only if she has the attempts, and has deadlines either way" with scenarios {
  programme = """
    \{"qualification": "Registered Nurse", "required": ["N3", "Nursing"], "exams": [
      \{"name": "N3", "valid_months": 12, "attempt_limit": 2,
        "sittings": ["2026-12-06", "2027-07-04", "2028-12-03", "2029-07-01"]},
      \{"name": "Skills", "prerequisites": ["N3"], "sittings": ["2027-10-03"]},
      \{"name": "Nursing", "prerequisites": ["Skills"], "sittings": ["2029-02-18"]}]}
    """
  results = """
    Rosa,2026-12-06,N3,excused,,
    Mila,2026-12-06,N3,absent,,
    """
  expected = """
    Rosa, on 2027-01-08
    The stay ends on 2029-06-14.
      Exam     Pass  Attempts  May sit next
      N3       none  0 of 2    2027-07-04
      Skills   none  0         needs N3
      Nursing  none  0         needs Skills
    {rosas_way}
    Deadlines (meeting them may not be enough):
      2028-12-03  N3  after this, the stay ends on 2029-06-14, too soon for N3

    Mila, on 2027-01-08
    The stay ends on 2029-06-14.
      Exam     Pass  Attempts  May sit next
      N3       none  1 of 2    2027-07-04
      Skills   none  0         needs N3
      Nursing  none  0         needs Skills
    No route to Registered Nurse was found: too few attempts are left to renew a pass that would expire.
    Deadlines (meeting them may not be enough):
      2028-12-03  N3  after this, the stay ends on 2029-06-14, too soon for N3
    """
  expect_pages("2027-01-08", programme, "Rosa,2029-06-14\nMila,2029-06-14", results, expected)
}

const two_stages = """
  \{"qualification": "Registered Nurse", "required": ["N3", "Nursing"], "exams": [
    \{"name": "N3", "valid_months": 24, "sittings": ["2026-12-06", "2027-07-04", "2027-12-05"]},
    \{"name": "Nursing", "prerequisites": ["N3"], "attempt_limit": 2,
      "near_miss": \{"within_points": 10, "months": 12, "extends_stay": true},
      "sittings": ["2027-01-17", "2028-01-16", "2029-01-14"]}]}
  """

const five_sittings = """
  \{"qualification": "Registered Nurse", "required": ["N3"], "exams": [\{"name": "N3",
    "sittings": ["2026-07-05", "2026-08-02", "2026-09-06", "2026-10-04", "2026-11-01"]}]}
  """

test "a nurse whose last attempt is awaited isn't told that she has no route" with scenarios {
  results = """
    Joy,2024-12-01,JLPT N5,passed,,
    Joy,2025-07-06,JLPT N3,passed,,
    Joy,2026-02-15,Nursing,failed,4,
    Joy,2027-02-14,Nursing,failed,30,
    Joy,2028-02-13,Nursing,awaited,,
    """
  pages = """
    Joy, on 2028-02-14
    The stay ends on 2028-06-14, extended from 2027-06-14.
      Exam     Pass                      Attempts  May sit next
      JLPT N5  valid for good            1         no sitting listed
      JLPT N3  valid through 2028-07-05  1         nothing within the stay
      Nursing  none, result awaited      3 of 3    no attempts left
    If Nursing on 2028-02-13 is passed:
      Registered Nurse would be awarded on 2028-02-13.
    If Nursing on 2028-02-13 is failed:
      No route to Registered Nurse was found: no attempts at Nursing are left.
    """
  expect_pages("2028-02-14", demo_programme, "Joy,2027-06-14", results, pages)
}

test "a narrow failure is shown with the stay that it would earn" with scenarios {
  results = """
    Maria,2024-12-01,JLPT N5,passed,,
    Maria,2025-07-06,JLPT N3,passed,,
    Maria,2026-02-15,Nursing,excused,,
    Maria,2027-02-14,Nursing,awaited,,
    """
  pages = """
    Maria, on 2027-02-20
    The stay ends on 2027-06-14.
      Exam     Pass                      Attempts  May sit next
      JLPT N5  valid for good            1         depends on a result
      JLPT N3  valid through 2027-07-05  1         depends on a result
      Nursing  none, result awaited      1 of 3    depends on a result
    If Nursing on 2027-02-14 is passed:
      Registered Nurse would be awarded on 2027-02-14.
    If Nursing on 2027-02-14 is narrowly failed:
      The stay ends on 2028-06-14, extended from 2027-06-14.
      Still to pass for Registered Nurse, with the sittings that are in time:
        Nursing  2028-02-13
      Last chances:
        2028-02-13  Nursing  after this, the stay ends on 2028-06-14, too soon for Nursing
    If Nursing on 2027-02-14 is failed:
      No route to Registered Nurse was found: the stay ends on 2027-06-14, too soon for Nursing.
    """
  expect_pages("2027-02-20", demo_programme, "Maria,2027-06-14", results, pages)
}

test "the next sitting is one that she may take even if she has failed today" with scenarios {
  results = """
    Liza,2026-03-02,JLPT N5,exempt,,
    Liza,2026-07-05,JLPT N3,failed,21,
    Liza,2027-07-04,JLPT N3,awaited,,
    """
  pages = """
    Liza, on 2027-07-04
    The stay ends on 2028-12-14.
      Exam     Pass                  Attempts  May sit next
      JLPT N5  exempt for good       0         2027-07-04 (voluntary)
      JLPT N3  none, result awaited  2         2028-07-02
      Nursing  none                  0 of 3    depends on a result
    If JLPT N3 on 2027-07-04 is passed:
      Still to pass for Registered Nurse, with the sittings that are in time:
        Nursing  2028-02-13
      Last chances:
        2028-02-13  Nursing  after this, the stay ends on 2028-12-14, too soon for Nursing
    If JLPT N3 on 2027-07-04 is failed:
      No route to Registered Nurse was found: the stay ends on 2028-12-14, too soon for Nursing.
    """
  expect_pages("2027-07-04", demo_programme, "Liza,2028-12-14", results, pages)
}

test "outcomes have headings only if their lines differ" with scenarios {
  results = """
    Gina,2024-12-01,JLPT N5,passed,,
    Gina,2025-07-06,JLPT N3,passed,,
    Gina,2026-02-15,Nursing,passed,,
    Gina,2026-12-06,JLPT N3,awaited,,
    Tess,2024-12-01,JLPT N5,passed,,
    Tess,2025-07-06,JLPT N3,passed,,
    Tess,2026-12-06,JLPT N3,awaited,,
    Ana,2024-12-01,JLPT N5,passed,,
    Ana,2026-07-05,JLPT N3,passed,,
    Ana,2026-12-06,JLPT N5,awaited,,
    Ana,2027-02-14,Nursing,awaited,,
    """
  pages = """
    Gina, on 2027-01-09
    The stay ends on 2028-12-14.
      Exam     Pass                                      Attempts  May sit next
      JLPT N5  valid for good                            1         2027-07-04 (voluntary)
      JLPT N3  valid through 2027-07-05, result awaited  2         2027-07-04 (voluntary)
      Nursing  valid for good                            1 of 3    2027-02-14 (voluntary)
    Registered Nurse was awarded on 2026-02-15.

    Tess, on 2027-01-09
    The stay ends on 2028-06-14.
      Exam     Pass                                      Attempts  May sit next
      JLPT N5  valid for good                            1         2027-07-04 (voluntary)
      JLPT N3  valid through 2027-07-05, result awaited  2         2027-07-04 (voluntary)
      Nursing  none                                      0 of 3    2027-02-14
    If JLPT N3 on 2026-12-06 is passed:
      Still to pass for Registered Nurse, with the sittings that are in time:
        Nursing  2027-02-14, 2028-02-13
      Last chances:
        2028-02-13  Nursing  after this, the stay ends on 2028-06-14, too soon for Nursing
    If JLPT N3 on 2026-12-06 is failed:
      Still to pass for Registered Nurse, with the sittings that are in time:
        Nursing  2027-02-14, 2028-02-13
      Last chances:
        2027-02-14  Nursing  after this, the JLPT N3 pass ends on 2027-07-05
        2028-02-13  Nursing  after this, the stay ends on 2028-06-14, too soon for Nursing

    Ana, on 2027-01-09
    The stay ends on 2028-06-14.
    Not counted yet: 1 later result.
      Exam     Pass                            Attempts  May sit next
      JLPT N5  valid for good, result awaited  2         2027-07-04 (voluntary)
      JLPT N3  valid through 2028-07-04        1         2027-07-04 (voluntary)
      Nursing  none                            0 of 3    2027-02-14
    Still to pass for Registered Nurse, with the sittings that are in time:
      Nursing  2027-02-14, 2028-02-13
    Last chances:
      2028-02-13  Nursing  after this, the stay ends on 2028-06-14, too soon for Nursing
    """
  expect_pages(
    "2027-01-09",
    demo_programme,
    "Gina,2028-12-14\nTess,2028-06-14\nAna,2028-06-14",
    results,
    pages,
  )
}

test "a sitting that she took while waiting is void if she turns out to have failed"
    with scenarios {
  results = """
    Rosa,2027-01-17,Nursing,awaited,,
    Rosa,2026-12-06,N3,awaited,,
    """
  pages = """
    Rosa, on 2027-01-20
    The stay ends on 2028-06-14.
      Exam     Pass                  Attempts  May sit next
      N3       none, result awaited  1         2027-07-04
      Nursing  none, result awaited  1 of 2    depends on a result
    If N3 on 2026-12-06 is passed and Nursing on 2027-01-17 is passed:
      Registered Nurse would be awarded on 2027-01-17.
    If N3 on 2026-12-06 is passed and Nursing on 2027-01-17 is narrowly failed:
      The stay ends on 2029-06-14, extended from 2028-06-14.
      Still to pass for Registered Nurse, with the sittings that are in time:
        Nursing  2028-01-16, 2029-01-14
      Last chances:
        2027-12-05  N3       after this, no sitting of Nursing after 2028-01-16 is in time
        2028-01-16  Nursing  after this, the N3 pass ends on 2028-12-05
        2029-01-14  Nursing  after this, no sitting of Nursing is listed that would do
    If N3 on 2026-12-06 is passed and Nursing on 2027-01-17 is failed:
      Still to pass for Registered Nurse, with the sittings that are in time:
        Nursing  2028-01-16
      Last chances:
        2028-01-16  Nursing  after this, the stay ends on 2028-06-14, too soon for Nursing
    If N3 on 2026-12-06 is failed and Nursing on 2027-01-17 is void:
      Still to pass for Registered Nurse, with the sittings that are in time:
        N3       2027-07-04, 2027-12-05
        Nursing  2028-01-16
      Last chances:
        2027-12-05  N3       after this, no sitting of N3 is listed that would do
        2028-01-16  Nursing  after this, the stay ends on 2028-06-14, too soon for Nursing
    """
  expect_pages("2027-01-20", two_stages, "Rosa,2028-06-14", results, pages)
}

test "a result that rests on an awaited one is refused, and an excused absence isn't"
    with scenarios {
  results = """
    Bea,2026-12-06,N3,awaited,,
    Bea,2027-01-17,Nursing,passed,,
    Luz,2026-12-06,N3,awaited,,
    Luz,2027-01-17,Nursing,excused,,
    """
  pages = """
    Luz, on 2027-01-20
    The stay ends on 2028-06-14.
      Exam     Pass                  Attempts  May sit next
      N3       none, result awaited  1         2027-07-04
      Nursing  none                  0 of 2    depends on a result
    If N3 on 2026-12-06 is passed:
      Still to pass for Registered Nurse, with the sittings that are in time:
        Nursing  2028-01-16
      Last chances:
        2028-01-16  Nursing  after this, the stay ends on 2028-06-14, too soon for Nursing
    If N3 on 2026-12-06 is failed:
      Still to pass for Registered Nurse, with the sittings that are in time:
        N3       2027-07-04, 2027-12-05
        Nursing  2028-01-16
      Last chances:
        2027-12-05  N3       after this, no sitting of N3 is listed that would do
        2028-01-16  Nursing  after this, the stay ends on 2028-06-14, too soon for Nursing
    """
  errors = """
    exam-passes: Bea: Nursing on 2027-01-17: it rests on an awaited result
    """
  expected = printed_despite(errors, pages)
  expect_on("2027-01-20", two_stages, "Bea,2028-06-14\nLuz,2028-06-14", results, expected)
}

test "too many awaited results, a second line and a sitting after her stay are refused"
    with scenarios {
  results = """
    Dina,2026-07-05,N3,awaited,,
    Dina,2026-08-02,N3,awaited,,
    Dina,2026-09-06,N3,awaited,,
    Dina,2026-10-04,N3,awaited,,
    Dina,2026-11-01,N3,awaited,,
    Eva,2026-07-05,N3,awaited,,
    Eva,2026-07-05,N3,passed,,
    Fe,2026-07-05,N3,awaited,,
    Nina,2026-01-05,N3,exempt,,
    Nina,2026-07-05,N3,awaited,,
    Nina,2026-08-02,N3,awaited,,
    Nina,2026-09-06,N3,awaited,,
    Nina,2026-10-04,N3,awaited,,
    """
  pages = """
    Nina, on 2026-11-02
    The stay ends on 2028-06-14.
      Exam  Pass                             Attempts  May sit next
      N3    exempt for good, result awaited  4         no sitting listed
    Registered Nurse was awarded on 2026-01-05.
    """
  errors = """
    exam-passes: Dina: 5 results are awaited, and at most 4 may be
    exam-passes: Eva: N3 on 2026-07-05: that sitting already has a result or an absence
    exam-passes: Fe: N3 on 2026-07-05: the stay ended on 2026-07-04
    """
  expected = printed_despite(errors, pages)
  expect_on(
    "2026-11-02",
    five_sittings,
    "Dina,2028-06-14\nEva,2028-06-14\nFe,2026-07-04\nNina,2028-06-14",
    results,
    expected,
  )
}

test "an awaited result has no missed_by" with scenarios {
  results = "Eva,2026-07-05,N3,awaited,3,"
  expected = refused("r: line 2: missed_by is only for a failure")
  expect_on("2026-11-02", five_sittings, "Eva,2028-06-14", results, expected)
}

test "a summary has one line for each nurse, with the most urgent first" with scenarios {
  expected = """
    Summary on 2027-01-08
      Ana Bautista  no route
      Maria Santos  last chance 2027-02-14 Nursing
      Liza Cruz     last chance 2027-12-05 JLPT N3
      Joy Reyes     last chance 2028-02-13 Nursing
      Grace Dizon   qualified
    """
  with_demo(() => {
    expect run_command("p c r --on 2027-01-08 --summary") == printed(expected)
    expect run_command(`p c r --on 2027-01-08 --summary --only "Joy Reyes"`).stdout
      == "Summary on 2027-01-08\n  Joy Reyes  last chance 2028-02-13 Nursing\n"
  })
}

test "a summary plans for the worst of the awaited results that count" with scenarios {
  results = """
    Maria Santos,2027-02-14,Nursing,awaited,,
    Joy Reyes,2027-02-14,Nursing,awaited,,
    Liza Cruz,2027-07-04,JLPT N3,awaited,,
    """
  expected = """
    Summary on 2027-02-20
      Ana Bautista  no route
      Maria Santos  last chance 2027-12-05 JLPT N3, result awaited
      Liza Cruz     last chance 2027-12-05 JLPT N3
      Joy Reyes     last chance 2028-02-13 Nursing, result awaited
      Grace Dizon   qualified
    """
  with_demo(() => {
    add_demo_results(results)
    expect run_command("p c r --on 2027-02-20 --summary") == printed(expected)
  })
}

test "a nurse whose history is refused has no line in a summary" with scenarios {
  results = """
    Maria Santos,2027-02-14,Nursing,passed,,
    Ana Bautista,2026-12-06,JLPT N3,passed,,
    """
  expected = """
    Summary on 2027-03-01
      Liza Cruz     last chance 2027-12-05 JLPT N3
      Joy Reyes     last chance 2028-02-13 Nursing
      Maria Santos  qualified
      Grace Dizon   qualified
    """
  errors = "exam-passes: Ana Bautista: JLPT N3 on 2026-12-06: it needs a valid pass in JLPT N5 from an earlier day"
  with_demo(() => {
    add_demo_results(results)
    expect run_command("p c r --on 2027-03-01 --summary") == printed_despite(errors, expected)
    expect run_command(`p c r --on 2027-03-01 --summary --only "Ana Bautista"`)
      == printed_despite(errors, "Summary on 2027-03-01")
  })
}

test "input that can't be used gets no summary's heading" with scenarios {
  with_demo(() => {
    expect run_command("p c r --on 2027-01-08 --summary --only Liza")
      == refused("no candidate is named Liza")
    expect run_command("p c x --summary") == refused("x: no such file or folder")
  })
}

test "a summary of nobody is just its heading" with scenarios {
  expect_summary("2027-01-08", two_stages, "", "", "Summary on 2027-01-08")
}

test "a summary goes by kind, and then by the candidates' file" with scenarios {
  candidates = """
    Tess,2029-06-14
    Luz,2029-06-14
    Vilma,2028-06-14
    Rosa,2029-06-14
    Bea,2027-03-31
    Cora,2029-06-14
    """
  results = """
    Tess,2026-09-01,N3,exempt,,
    Tess,2026-09-01,Nursing,exempt,,
    Luz,2026-05-01,Skills,exempt,,
    Cora,2026-03-01,N3,exempt,,
    Cora,2026-03-01,Nursing,exempt,,
    """
  expected = """
    Summary on 2027-01-08
      Vilma  no route
      Bea    no route
      Rosa   needs repeats
      Luz    last chance 2028-12-03 N3
      Tess   qualified
      Cora   qualified
    """
  expect_summary("2027-01-08", n3_needed_twice, candidates, results, expected)
}

test "the programme's order picks a nurse's exam, but not her place in a summary" with scenarios {
  programme = """
    \{"qualification": "Registered Nurse", "required": ["Care", "Speaking"], "exams": [
      \{"name": "Speaking", "sittings": ["2026-06-07", "2027-06-06", "2028-06-04"]},
      \{"name": "Care", "sittings": ["2026-06-07", "2027-06-06", "2028-06-04"]}]}
    """
  candidates = """
    Nina,2028-12-31
    Rita,2027-12-31
    Dina,2027-06-06
    Alma,2027-12-31
    """
  results = """
    Dina,2026-06-07,Speaking,passed,,
    Alma,2026-06-07,Care,passed,,
    """
  expected = """
    Summary on 2027-01-08
      Rita  last chance 2027-06-06 Speaking
      Dina  last chance 2027-06-06 Care
      Alma  last chance 2027-06-06 Speaking
      Nina  last chance 2028-06-04 Speaking
    """
  expect_summary("2027-01-08", programme, candidates, results, expected)
}

test "a line says that a result is awaited, even if no result would change it" with scenarios {
  programme = """
    \{"qualification": "Registered Nurse", "required": ["N3", "Nursing"], "exams": [
      \{"name": "N3", "valid_months": 12, "sittings": ["2026-12-06", "2027-07-04", "2027-12-05"]},
      \{"name": "Nursing", "prerequisites": ["N3"], "sittings": ["2027-02-14", "2028-02-13"]}]}
    """
  candidates = """
    Gina,2028-06-14
    Lea,2028-06-14
    Mila,2028-06-14
    Perla,2027-01-31
    """
  results = """
    Gina,2026-03-01,N3,exempt,,
    Gina,2026-04-01,Nursing,exempt,,
    Gina,2026-12-06,N3,awaited,,
    Mila,2026-12-06,N3,awaited,,
    Perla,2026-12-06,N3,awaited,,
    """
  expected = """
    Summary on 2027-01-08
      Perla  no route, result awaited
      Mila   last chance 2027-02-14 Nursing, result awaited
      Lea    last chance 2027-12-05 N3
      Gina   qualified, result awaited
    """
  expect_summary("2027-01-08", programme, candidates, results, expected)
}

test "a summary doesn't say outright that a nurse who may have passed has no route" with scenarios {
  candidates = """
    Lea,2028-06-14
    Joy,2027-06-14
    Bea,2027-01-16
    """
  expected = """
    Summary on 2027-01-08
      Joy  no route if N3 on 2026-12-06 is failed, result awaited
      Bea  no route
      Lea  last chance 2027-12-05 N3
    """
  expect_summary("2027-01-08", two_stages, candidates, "Joy,2026-12-06,N3,awaited,,", expected)
}

test "a summary's columns line up for any name, which can't send commands to the terminal"
    with scenarios {
  expected = """
    Summary on 2027-01-08
      Peña     no route
      山田     no route
      Ana\u{fffd}[2J  no route
    """
  candidates = "Peña,2027-01-01\n山田,2027-01-01\nAna\u{1b}[2J,2027-01-01"
  expect_summary("2027-01-08", two_stages, candidates, "", expected)
}

const n3_or_skills = """
  \{"name": "N3", "valid_months": 24, "sittings": ["2025-07-06", "2027-07-04", "2027-12-05"]},
  \{"name": "Skills", "prerequisites": ["N3"], "sittings": ["2027-07-04", "2027-10-03"]},
  \{"name": "Nursing", "prerequisites": ["N3"], "sittings": ["2028-02-13"]}
  """

test "a day on which she has to pass one of two exams is a last chance" with scenarios {
  programme = """
    \{"qualification": "Nurse", "required": ["Skills", "Nursing"], "exams": [{n3_or_skills}]}
    """
  page = """
    Ana, on 2027-06-01
    The stay ends on 2028-06-14.
      Exam     Pass                      Attempts  May sit next
      N3       valid through 2027-07-05  1         2027-07-04 (renewal)
      Skills   none                      0         2027-07-04
      Nursing  none                      0         needs N3
    Still to pass for Nurse, with the sittings that are in time:
      N3       2027-07-04, 2027-12-05
      Skills   2027-07-04, 2027-10-03
      Nursing  2028-02-13
    Last chances:
      2027-07-04  N3 or Skills  after this, no route is left
      2027-10-03  Skills        after this, no sitting of Skills is listed that would do
      2027-12-05  N3            after this, the N3 pass ends on 2027-07-05, and no sitting of N3 is listed that would do
      2028-02-13  Nursing       after this, no sitting of Nursing is listed that would do
    """
  expect_pages("2027-06-01", programme, "Ana,2028-06-14", "Ana,2025-07-06,N3,passed,,", page)
}

test "she's told if that day's other last chance isn't enough" with scenarios {
  programme = """
    \{"qualification": "Nurse", "required": ["Ethics", "Skills", "Nursing"], "exams": [
      \{"name": "Ethics", "sittings": ["2027-07-04"]}, {n3_or_skills}]}
    """
  page = """
    Ana, on 2027-07-04
    The stay ends on 2028-06-14.
      Exam     Pass                      Attempts  May sit next
      Ethics   none                      0         2027-07-04
      N3       valid through 2027-07-05  1         2027-07-04 (renewal)
      Skills   none                      0         2027-07-04
      Nursing  none                      0         needs N3
    Still to pass for Nurse, with the sittings that are in time:
      Ethics   2027-07-04
      N3       2027-07-04, 2027-12-05
      Skills   2027-07-04, 2027-10-03
      Nursing  2028-02-13
    Last chances:
      2027-07-04  N3 or Skills  after this, no route is left
      2027-07-04  Ethics        after this, no sitting of Ethics is listed that would do
      2027-10-03  Skills        after this, no sitting of Skills is listed that would do
      2027-12-05  N3            after this, the N3 pass ends on 2027-07-05, and no sitting of N3 is listed that would do
      2028-02-13  Nursing       after this, no sitting of Nursing is listed that would do
    """
  expect_pages("2027-07-04", programme, "Ana,2028-06-14", "Ana,2025-07-06,N3,passed,,", page)
}

test "either of two retakes that can't wait is a last chance" with scenarios {
  programme = """
    \{"qualification": "Nurse", "required": ["Nursing"], "exams": [
      \{"name": "N5", "valid_months": 30, "sittings": ["2024-12-01", "2026-12-06"]},
      \{"name": "N3", "prerequisites": ["N5"], "valid_months": 24,
        "sittings": ["2025-07-06", "2026-12-06", "2027-07-04"]},
      \{"name": "Nursing", "prerequisites": ["N3"], "sittings": ["2027-02-14", "2028-02-13"]}]}
    """
  results = """
    Ana,2024-12-01,N5,passed,,
    Ana,2025-07-06,N3,passed,,
    """
  page = """
    Ana, on 2026-11-01
    The stay ends on 2028-06-14.
      Exam     Pass                      Attempts  May sit next
      N5       valid through 2027-05-31  1         2026-12-06 (voluntary)
      N3       valid through 2027-07-05  1         2026-12-06 (voluntary)
      Nursing  none                      0         2027-02-14
    Still to pass for Nurse, with the sittings that are in time:
      Nursing  2027-02-14, 2028-02-13
    Last chances:
      2026-12-06  N5 or N3  after this, no sitting of Nursing after 2027-02-14 is in time
      2027-02-14  Nursing   after this, the N3 pass ends on 2027-07-05
      2028-02-13  Nursing   after this, no sitting of Nursing is listed that would do
    """
  expect_pages("2026-11-01", programme, "Ana,2028-06-14", results, page)
}

test "a summary names all that she has to pass on the day" with scenarios {
  programme = """
    \{"qualification": "Nurse", "required": ["Nursing"], "exams": [
      \{"name": "N5", "valid_months": 30, "sittings": ["2024-12-01", "2026-11-29"]},
      \{"name": "N3", "prerequisites": ["N5"], "valid_months": 24,
        "sittings": ["2025-07-06", "2026-12-06", "2027-07-04"]},
      \{"name": "Skills", "prerequisites": ["N5"], "valid_months": 24,
        "sittings": ["2025-07-06", "2026-12-06", "2027-07-04"]},
      \{"name": "Nursing", "prerequisites": ["N3", "Skills"],
        "sittings": ["2027-02-14", "2028-02-13"]}]}
    """
  candidates = "Ana,2028-06-14\nBea,2028-06-14\nCora,2028-06-14"
  results = """
    Ana,2024-12-01,N5,exempt,,
    Ana,2025-07-06,N3,passed,,
    Ana,2025-07-06,Skills,passed,,
    Bea,2024-12-01,N5,passed,,
    Bea,2025-07-06,N3,passed,,
    Bea,2025-07-06,Skills,passed,,
    Cora,2024-12-01,N5,passed,,
    Cora,2025-07-06,N3,passed,,
    Cora,2025-07-06,Skills,exempt,,
    """
  lines = """
    Summary on 2026-11-01
      Bea   last chance 2026-12-06 N3 and Skills
      Cora  last chance 2026-12-06 N3
      Ana   last chance 2027-02-14 Nursing
    """
  expect_summary("2026-11-01", programme, candidates, results, lines)
}

test "a sitting from which she's excused in advance isn't her last chance" with scenarios {
  expected = """
    Joy Reyes, on 2027-01-08
    The stay ends on 2028-06-14, extended from 2027-06-14.
      Exam     Pass                      Attempts  May sit next
      JLPT N5  valid for good            1         2027-07-04 (voluntary)
      JLPT N3  valid through 2028-07-05  1         2027-07-04 (voluntary)
      Nursing  none                      1 of 3    2027-02-14
    Still to pass for Registered Nurse, with the sittings that are in time:
      Nursing  2027-02-14
    Last chances:
      2027-02-14  Nursing  after this, the stay ends on 2028-06-14, too soon for Nursing
    """
  with_demo(() => {
    add_demo_results("Joy Reyes,2028-02-13,Nursing,excused,,\n")
    expect run_command(`p c r --on 2027-01-08 --only "Joy Reyes"`) == printed(expected)
  })
}

test "an absence that's excused in advance counts in a summary, and is checked" with scenarios {
  results = """
    Joy Reyes,2028-02-13,Nursing,excused,,
    Liza Cruz,2027-07-04,JLPT N3,awaited,,
    Ana Bautista,2028-02-14,Nursing,excused,,
    """
  expected = """
    Summary on 2027-07-20
      Joy Reyes     no route
      Liza Cruz     no route if JLPT N3 on 2027-07-04 is failed, result awaited
      Maria Santos  last chance 2027-12-05 JLPT N3
      Grace Dizon   qualified
    """
  errors = "exam-passes: Ana Bautista: Nursing on 2028-02-14: no sitting is listed on that day"
  with_demo(() => {
    add_demo_results(results)
    expect run_command("p c r --on 2027-07-20 --summary") == printed_despite(errors, expected)
  })
}

test "a sitting whose pass would expire too soon is marked too early" with scenarios {
  programme = """
    \{"qualification": "Nurse", "required": ["Nursing"], "exams": [
      \{"name": "N3", "valid_months": 12, "attempt_limit": 2,
        "sittings": ["2026-07-05", "2027-01-10", "2027-07-04"]},
      \{"name": "Nursing", "prerequisites": ["N3"], "sittings": ["2028-02-13"]}]}
    """
  candidates = "Ana,2028-06-14\nBea,2028-06-14\nCora,2028-06-14"
  results = """
    Ana,2026-07-05,N3,passed,,
    Cora,2026-07-05,N3,awaited,,
    """
  pages = """
    Ana, on 2027-01-09
    The stay ends on 2028-06-14.
      Exam     Pass                      Attempts  May sit next
      N3       valid through 2027-07-04  1 of 2    2027-01-10 (too early)
      Nursing  none                      0         needs N3
    Still to pass for Nurse, with the sittings that are in time:
      N3       2027-07-04
      Nursing  2028-02-13
    Last chances:
      2027-07-04  N3       after this, the N3 pass ends on 2027-07-04, and no sitting of N3 is listed that would do
      2028-02-13  Nursing  after this, no sitting of Nursing is listed that would do

    Bea, on 2027-01-09
    The stay ends on 2028-06-14.
      Exam     Pass  Attempts  May sit next
      N3       none  0 of 2    2027-01-10 (too early)
      Nursing  none  0         needs N3
    Still to pass for Nurse, with the sittings that are in time:
      N3       2027-07-04
      Nursing  2028-02-13
    Last chances:
      2027-07-04  N3       after this, no sitting of N3 is listed that would do
      2028-02-13  Nursing  after this, no sitting of Nursing is listed that would do

    Cora, on 2027-01-09
    The stay ends on 2028-06-14.
      Exam     Pass                  Attempts  May sit next
      N3       none, result awaited  1 of 2    2027-01-10 (too early)
      Nursing  none                  0         needs N3
    If N3 on 2026-07-05 is passed:
      Still to pass for Nurse, with the sittings that are in time:
        N3       2027-07-04
        Nursing  2028-02-13
      Last chances:
        2027-07-04  N3       after this, the N3 pass ends on 2027-07-04, and no sitting of N3 is listed that would do
        2028-02-13  Nursing  after this, no sitting of Nursing is listed that would do
    If N3 on 2026-07-05 is failed:
      Still to pass for Nurse, with the sittings that are in time:
        N3       2027-07-04
        Nursing  2028-02-13
      Last chances:
        2027-07-04  N3       after this, no sitting of N3 is listed that would do
        2028-02-13  Nursing  after this, no sitting of Nursing is listed that would do
    """
  expect_pages("2027-01-09", programme, candidates, results, pages)
}

test "ditto marks in a column of notes stop the run" with scenarios {
  results = """
    candidate,date,exam,result,missed_by,until,note
    Maria Santos,2024-12-01,JLPT N5,passed,,,
    Maria Santos,2025-07-06,JLPT N3,passed,,,
    Maria Santos,2026-02-15,Nursing,excused,,,
    Maria Santos,2026-12-06,JLPT N3,failed,3,,
    Joy Reyes,2024-12-01,JLPT N5,passed,,,by post
    Joy Reyes,2025-07-06,JLPT N3,passed,,,"
    Joy Reyes,2026-02-15,Nursing,failed,4,,"
    Liza Cruz,2026-03-02,JLPT N5,exempt,,,
    Liza Cruz,2026-07-05,JLPT N3,failed,21,,
    Grace Dizon,2025-06-16,JLPT N3,exempt,,2026-06-15,
    Grace Dizon,2026-02-15,Nursing,passed,,,
    Ana Bautista,2026-12-06,JLPT N5,absent,,,
    """
  with_demo(() => {
    write_file("r", "{results}\n")
    expect run_command("p c r --on 2027-01-08 --summary")
      == refused("r: line 7: a quoted cell has to end on the line where it begins")
  })
}
