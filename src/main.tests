import tasks
import server/scenarios { CommandResult, run_command, write_file }

const demo_programme: [u8] = embed "../demo/programme.json"
const demo_candidates: [u8] = embed "../demo/candidates.csv"
const demo_results: [u8] = embed "../demo/results.csv"

fn with_demo(scene: fn()) {
  scenarios.run(
    main,
    autostart: false,
    files: [("p", demo_programme), ("c", demo_candidates), ("r", demo_results)],
    scene,
  )
}

const heading = "candidate,date,exam,result,missed_by,until\n"

test "one candidate's report" with scenarios {
  expected = """
    Maria Santos, on 2027-01-08
    The stay ends on 2028-06-14.
      Exam     Pass                      Attempts  May sit next
      JLPT N5  valid for good            1         2027-07-04 (voluntary)
      JLPT N3  valid through 2027-07-05  2         2027-07-04 (voluntary)
      Nursing  none                      0 of 3    2027-02-14
    Still to pass for Registered Nurse, with the sittings that are in time:
      Nursing  2027-02-14, 2028-02-13
    Last chances:
      2027-02-14  Nursing  after this, the JLPT N3 pass ends on 2027-07-05
      2028-02-13  Nursing  after this, the stay ends on 2028-06-14, too soon for Nursing
    """
  with_demo(() => {
    expect run_command(`p c r --on 2027-01-08 --only "Maria Santos"`)
      == CommandResult { stdout: "{expected}\n" }
  })
}

test "everyone is reported on" with scenarios {
  with_demo(() => {
    output = run_command("p c r --on 2027-01-08").stdout
    expect output.count(", on 2027-01-08\n") == 5
    expect output.contains(
      "\n\nJoy Reyes, on 2027-01-08\nThe stay ends on 2028-06-14, extended from 2027-06-14.\n"
    )
    expect output.contains("\nRegistered Nurse was awarded on 2026-02-15.\n")
    expect output.ends_with(
      "\nNo route to Registered Nurse was found: the stay ends on 2027-12-14, too soon for Nursing.\n"
    )
  })
}

test "with no route, a deadline is only the last sitting before something runs out" with scenarios {
  expected = """
    No route to Registered Nurse was found: the stay ends on 2027-12-31, too soon for Nursing.
    Deadlines (meeting them may not be enough):
      2027-12-05  JLPT N3  after this, the stay ends on 2027-12-31, too soon for JLPT N3
    """
  with_demo(() => {
    write_file("c", "candidate,stay_ends\nBea,2027-12-31\n")
    write_file("r", heading + "Bea,2024-12-01,JLPT N5,passed,,\n")
    expect run_command("p c r --on 2027-01-08").stdout.ends_with("\n{expected}\n")
  })
}

test "the day is Japan's, unless one is given" with scenarios {
  with_demo(() => {
    // This is 16:00 in UTC, and 01:00 the next morning in Japan.
    evening = time.date(Clock.now()).start_of_day() + 40h
    _ = tasks.sleep(evening - Clock.now())
    expect run_command("p c r").stdout.starts_with("Maria Santos, on {time.date(evening + 24h)}\n")
  })
}

test "a history that breaks the rules holds up only its own report" with scenarios {
  with_demo(() => {
    write_file("r", heading + "Joy Reyes,2026-02-15,Nursing,passed,,\n")
    result = run_command("p c r --on 2027-01-08")
    expect result.exit_code == 1
    expect result.stderr
      == "exam-passes: Joy Reyes: Nursing on 2026-02-15: it needs a valid pass in JLPT N3 from an earlier day\n"
    expect result.stdout.count(", on 2027-01-08\n") == 4 and not result.stdout.contains("Joy")
  })
}

fn refused(message: Str) -> CommandResult {
  CommandResult { exit_code: 2, stderr: "exam-passes: {message}\n" }
}

test "input that can't be used stops the run" with scenarios {
  with_demo(() => {
    expect run_command("p c x") == refused("x: no such file or folder")
    expect run_command("p c r --only Peña") == refused("no candidate is named Peña")
    write_file("r", heading + "Bea,2026-02-15,Nursing,passed,,\n")
    expect run_command("p c r") == refused("r: line 2: no candidate is named Bea")
    expect run_command("p c").exit_code == 2
  })
}

// Expects these pages on 2027-01-08. The candidates and the results are given without their
// headings.
fn expect_pages(programme: Str, candidates: Str, results: Str, pages: Str) {
  with_demo(() => {
    write_file("p", programme)
    write_file("c", "candidate,stay_ends\n{candidates}")
    write_file("r", "{heading}{results}")
    expect run_command("p c r --on 2027-01-08") == CommandResult { stdout: "{pages}\n" }
  })
}

test "a qualified nurse gains no time by failing" with scenarios {
  programme = """
    \{"qualification": "Registered Nurse", "required": ["N3", "Nursing"], "exams": [
      \{"name": "N3", "valid_months": 12, "sittings": ["2025-07-06", "2026-12-06"], "near_miss":
        \{"within_points": 5, "months": 6, "extends_stay": true, "extends_passes": ["Nursing"]}},
      \{"name": "Nursing", "prerequisites": ["N3"], "valid_months": 60, "sittings": ["2026-02-15"]}]}
    """
  results = """
    Gina,2025-07-06,N3,passed,,
    Gina,2026-02-15,Nursing,passed,,
    Gina,2026-12-06,N3,failed,2,
    """
  expected = """
    Gina, on 2027-01-08
    The stay ends on 2027-06-14.
      Exam     Pass                      Attempts  May sit next
      N3       expired after 2026-07-05  2         no sitting listed
      Nursing  valid through 2031-02-14  1         no sitting listed
    Registered Nurse was awarded on 2026-02-15.
    """
  expect_pages(programme, "Gina,2027-06-14", results, expected)
}

test "a near miss counts through the day of the award" with scenarios {
  programme = """
    \{"qualification": "Registered Nurse", "required": ["Nursing"], "exams": [
      \{"name": "N2", "sittings": ["2026-02-14", "2026-02-15", "2026-02-16"],
        "near_miss": \{"within_points": 5, "months": 6, "extends_stay": true}},
      \{"name": "Nursing", "sittings": ["2026-02-15"]}]}
    """
  results = """
    Bea,2026-02-15,Nursing,passed,,
    Dina,2026-02-15,Nursing,passed,,
    Luz,2026-02-15,Nursing,passed,,
    Bea,2026-02-14,N2,failed,2,
    Dina,2026-02-15,N2,failed,2,
    Luz,2026-02-16,N2,failed,2,
    """
  rest = """
      Exam     Pass            Attempts  May sit next
      N2       none            1         no sitting listed
      Nursing  valid for good  1         no sitting listed
    Registered Nurse was awarded on 2026-02-15.
    """
  expected = """
    Bea, on 2027-01-08
    The stay ends on 2027-12-14, extended from 2027-06-14.
    {rest}

    Dina, on 2027-01-08
    The stay ends on 2027-12-14, extended from 2027-06-14.
    {rest}

    Luz, on 2027-01-08
    The stay ends on 2027-06-14.
    {rest}
    """
  expect_pages(programme, "Bea,2027-06-14\nDina,2027-06-14\nLuz,2027-06-14", results, expected)
}

test "a nurse who has used her attempts isn't told that her stay is too short" with scenarios {
  programme = """
    \{"qualification": "Registered Nurse", "required": ["N3", "Nursing"], "exams": [
      \{"name": "N3", "valid_months": 24, "sittings": ["2024-12-01", "2027-07-04"]},
      \{"name": "Nursing", "prerequisites": ["N3"], "attempt_limit": 2,
        "sittings": ["2025-02-16", "2026-02-15", "2027-02-14", "2028-02-13"]}]}
    """
  results = """
    Tess,2024-12-01,N3,passed,,
    Tess,2025-02-16,Nursing,failed,,
    Tess,2026-02-15,Nursing,failed,,
    """
  expected = """
    Tess, on 2027-01-08
    The stay ends on 2027-06-14.
      Exam     Pass                      Attempts  May sit next
      N3       expired after 2026-11-30  1         nothing within the stay
      Nursing  none                      2 of 2    no attempts left
    No route to Registered Nurse was found: no attempts at Nursing are left.
    """
  expect_pages(programme, "Tess,2027-06-14", results, expected)
}

test "she lacks a prerequisite only while she lacks the exam that needs it" with scenarios {
  programme = """
    \{"qualification": "Registered Nurse", "required": ["N3", "Nursing"], "exams": [
      \{"name": "N5", "attempt_limit": 1, "sittings": ["2026-07-05", "2027-07-04"]},
      \{"name": "N3", "sittings": ["2027-07-04"]},
      \{"name": "Skills", "prerequisites": ["N5"], "sittings": ["2027-10-03"]},
      \{"name": "Nursing", "prerequisites": ["Skills"], "sittings": ["2027-02-14", "2028-02-13"]}]}
    """
  results = """
    Nina,2026-07-05,N5,failed,,
    Cora,2026-07-05,N5,failed,,
    Cora,2026-08-01,Skills,exempt,,
    """
  expected = """
    Nina, on 2027-01-08
    The stay ends on 2027-06-14.
      Exam     Pass  Attempts  May sit next
      N5       none  1 of 1    no attempts left
      N3       none  0         nothing within the stay
      Skills   none  0         nothing within the stay
      Nursing  none  0         needs Skills
    No route to Registered Nurse was found: no attempts at N5 are left.

    Cora, on 2027-01-08
    The stay ends on 2027-06-14.
      Exam     Pass             Attempts  May sit next
      N5       none             1 of 1    no attempts left
      N3       none             0         nothing within the stay
      Skills   exempt for good  0         nothing within the stay
      Nursing  none             0         2027-02-14
    No route to Registered Nurse was found: the stay ends on 2027-06-14, too soon for N3.
    Deadlines (meeting them may not be enough):
      2027-02-14  Nursing  after this, the stay ends on 2027-06-14, too soon for Nursing
    """
  expect_pages(programme, "Nina,2027-06-14\nCora,2027-06-14", results, expected)
}

const rosas_way = """
  Registered Nurse takes two or more further passes in one exam. One way:
    2027-07-04  N3
    2027-10-03  Skills
    2028-12-03  N3
    2029-02-18  Nursing
  """

test "a nurse who has to pass an exam twice more is shown a way" with scenarios {
  programme = """
    \{"qualification": "Registered Nurse", "required": ["N3", "Nursing"], "exams": [
      \{"name": "N3", "valid_months": 12, "sittings": ["2027-07-04", "2028-12-03"]},
      \{"name": "Skills", "prerequisites": ["N3"], "sittings": ["2027-10-03"]},
      \{"name": "Nursing", "prerequisites": ["Skills"], "sittings": ["2029-02-18"]}]}
    """
  expected = """
    Rosa, on 2027-01-08
    The stay ends on 2029-06-14.
      Exam     Pass  Attempts  May sit next
      N3       none  0         2027-07-04
      Skills   none  0         needs N3
      Nursing  none  0         needs Skills
    {rosas_way}
    """
  expect_pages(programme, "Rosa,2029-06-14", "", expected)
}

test "she's shown a way only if she has the attempts, and has deadlines either way" with scenarios {
  programme = """
    \{"qualification": "Registered Nurse", "required": ["N3", "Nursing"], "exams": [
      \{"name": "N3", "valid_months": 12, "attempt_limit": 2,
        "sittings": ["2026-12-06", "2027-07-04", "2028-12-03", "2029-07-01"]},
      \{"name": "Skills", "prerequisites": ["N3"], "sittings": ["2027-10-03"]},
      \{"name": "Nursing", "prerequisites": ["Skills"], "sittings": ["2029-02-18"]}]}
    """
  results = """
    Rosa,2026-12-06,N3,excused,,
    Mila,2026-12-06,N3,absent,,
    """
  expected = """
    Rosa, on 2027-01-08
    The stay ends on 2029-06-14.
      Exam     Pass  Attempts  May sit next
      N3       none  0 of 2    2027-07-04
      Skills   none  0         needs N3
      Nursing  none  0         needs Skills
    {rosas_way}
    Deadlines (meeting them may not be enough):
      2028-12-03  N3  after this, the stay ends on 2029-06-14, too soon for N3

    Mila, on 2027-01-08
    The stay ends on 2029-06-14.
      Exam     Pass  Attempts  May sit next
      N3       none  1 of 2    2027-07-04
      Skills   none  0         needs N3
      Nursing  none  0         needs Skills
    No route to Registered Nurse was found: too few attempts are left to renew a pass that would expire.
    Deadlines (meeting them may not be enough):
      2028-12-03  N3  after this, the stay ends on 2029-06-14, too soon for N3
    """
  expect_pages(programme, "Rosa,2029-06-14\nMila,2029-06-14", results, expected)
}
