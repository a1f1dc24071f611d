// What a nurse with no route is told: what's in her way, her deadlines, and any way with repeats.
import server/scenarios { run_command, write_file }
import ../main { expect_pages, heading, with_demo }
import ./programmes { n3_needed_twice }

test "a nurse who has used her attempts isn't told that her stay is too short" with scenarios {
  programme = """
    \{"qualification": "Registered Nurse", "required": ["N3", "Nursing"], "exams": [
      \{"name": "N3", "valid_months": 24, "sittings": ["2024-12-01", "2027-07-04"]},
      \{"name": "Nursing", "prerequisites": ["N3"], "attempt_limit": 2,
        "sittings": ["2025-02-16", "2026-02-15", "2027-02-14", "2028-02-13"]}]}
    """
  results = """
    Tess,2024-12-01,N3,passed,,
    Tess,2025-02-16,Nursing,failed,,
    Tess,2026-02-15,Nursing,failed,,
    """
  expected = """
    Tess, on 2027-01-08
    The stay ends on 2027-06-14.
      Exam     Pass                      Attempts  May sit next
      N3       expired after 2026-11-30  1         nothing within the stay
      Nursing  none                      2 of 2    no attempts left
    No route to Registered Nurse was found: no attempts at Nursing are left.
    """
  expect_pages("2027-01-08", programme, "Tess,2027-06-14", results, expected)
}

test "she lacks a prerequisite only while she lacks the exam that needs it" with scenarios {
  programme = """
    \{"qualification": "Registered Nurse", "required": ["N3", "Nursing"], "exams": [
      \{"name": "N5", "attempt_limit": 1, "sittings": ["2026-07-05", "2027-07-04"]},
      \{"name": "N3", "sittings": ["2027-07-04"]},
      \{"name": "Skills", "prerequisites": ["N5"], "sittings": ["2027-10-03"]},
      \{"name": "Nursing", "prerequisites": ["Skills"], "sittings": ["2027-02-14", "2028-02-13"]}]}
    """
  results = """
    Nina,2026-07-05,N5,failed,,
    Cora,2026-07-05,N5,failed,,
    Cora,2026-08-01,Skills,exempt,,
    """
  expected = """
    Nina, on 2027-01-08
    The stay ends on 2027-06-14.
      Exam     Pass  Attempts  May sit next
      N5       none  1 of 1    no attempts left
      N3       none  0         nothing within the stay
      Skills   none  0         nothing within the stay
      Nursing  none  0         needs Skills
    No route to Registered Nurse was found: no attempts at N5 are left.

    Cora, on 2027-01-08
    The stay ends on 2027-06-14.
      Exam     Pass             Attempts  May sit next
      N5       none             1 of 1    no attempts left
      N3       none             0         nothing within the stay
      Skills   exempt for good  0         nothing within the stay
      Nursing  none             0         2027-02-14
    No route to Registered Nurse was found: the stay ends on 2027-06-14, too soon for N3.
    Deadlines (meeting them may not be enough):
      2027-02-14  Nursing  after this, the stay ends on 2027-06-14, too soon for Nursing
    """
  expect_pages("2027-01-08", programme, "Nina,2027-06-14\nCora,2027-06-14", results, expected)
}

test "a wait that outlasts the listed sittings leaves no route, as does a stay that's over"
    with scenarios {
  programme = """
    \{"qualification": "Nurse", "required": ["N3"], "exams": [
      \{"name": "N5", "sittings": ["2027-07-04"]},
      \{"name": "N3", "wait_days": 211, "sittings": ["2026-12-06", "2027-07-04"]}]}
    """
  results = """
    Dina,2026-03-02,N5,exempt,,2027-03-01
    Dina,2026-12-06,N3,failed,,
    Dina,2027-07-04,N5,passed,,
    Dina,2027-08-01,N3,exempt,,
    """
  expected = """
    Dina, on 2027-01-09
    The stay ends on 2027-12-31.
    Not counted yet: 2 later results.
      Exam  Pass                       Attempts  May sit next
      N5    exempt through 2027-03-01  0         2027-07-04
      N3    none                       1         waiting after 2026-12-06
    No route to Nurse was found: no sitting of N3 is listed that would do.

    Eva, on 2027-01-09
    The stay ended on 2027-01-08.
      Exam  Pass  Attempts  May sit next
      N5    none  0         nothing within the stay
      N3    none  0         nothing within the stay
    No route to Nurse was found: the stay ended on 2027-01-08, too soon for N3.
    """
  expect_pages("2027-01-09", programme, "Dina,2027-12-31\nEva,2027-01-08", results, expected)
}

test "with no route, a deadline is only the last sitting before something runs out" with scenarios {
  expected = """
    No route to Registered Nurse was found: the stay ends on 2027-12-31, too soon for Nursing.
    Deadlines (meeting them may not be enough):
      2027-12-05  JLPT N3  after this, the stay ends on 2027-12-31, too soon for JLPT N3
    """
  with_demo(() => {
    write_file("c", "candidate,stay_ends\nBea,2027-12-31\n")
    write_file("r", heading + "Bea,2024-12-01,JLPT N5,passed,,\n")
    expect run_command("p c r --on 2027-01-08").stdout.ends_with("\n{expected}\n")
  })
}

const rosas_way = """
  Registered Nurse takes two or more further passes in one exam. One way:
    2027-07-04  N3
    2027-10-03  Skills
    2028-12-03  N3
    2029-02-18  Nursing
  """

test "a nurse who has to pass an exam twice more is shown a way" with scenarios {
  expected = """
    Rosa, on 2027-01-08
    The stay ends on 2029-06-14.
      Exam     Pass  Attempts  May sit next
      N3       none  0         2027-07-04
      Skills   none  0         needs N3
      Nursing  none  0         needs Skills
    {rosas_way}
    """
  expect_pages("2027-01-08", n3_needed_twice, "Rosa,2029-06-14", "", expected)
}

test "she's shown a way only if she has the attempts, and has deadlines either way" with scenarios {
  programme = """
    \{"qualification": "Registered Nurse", "required": ["N3", "Nursing"], "exams": [
      \{"name": "N3", "valid_months": 12, "attempt_limit": 2,
        "sittings": ["2026-12-06", "2027-07-04", "2028-12-03", "2029-07-01"]},
      \{"name": "Skills", "prerequisites": ["N3"], "sittings": ["2027-10-03"]},
      \{"name": "Nursing", "prerequisites": ["Skills"], "sittings": ["2029-02-18"]}]}
    """
  results = """
    Rosa,2026-12-06,N3,excused,,
    Mila,2026-12-06,N3,absent,,
    """
  expected = """
    Rosa, on 2027-01-08
    The stay ends on 2029-06-14.
      Exam     Pass  Attempts  May sit next
      N3       none  0 of 2    2027-07-04
      Skills   none  0         needs N3
      Nursing  none  0         needs Skills
    {rosas_way}
    Deadlines (meeting them may not be enough):
      2028-12-03  N3  after this, the stay ends on 2029-06-14, too soon for N3

    Mila, on 2027-01-08
    The stay ends on 2029-06-14.
      Exam     Pass  Attempts  May sit next
      N3       none  1 of 2    2027-07-04
      Skills   none  0         needs N3
      Nursing  none  0         needs Skills
    No route to Registered Nurse was found: too few attempts are left to renew a pass that would expire.
    Deadlines (meeting them may not be enough):
      2028-12-03  N3  after this, the stay ends on 2029-06-14, too soon for N3
    """
  expect_pages("2027-01-08", programme, "Rosa,2029-06-14\nMila,2029-06-14", results, expected)
}
