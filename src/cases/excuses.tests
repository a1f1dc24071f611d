// Absences that are excused in advance.
import server/scenarios { run_command }
import ../main { add_demo_results, expect_on, expect_pages, printed, printed_despite, with_demo }

test "a sitting from which she's excused in advance isn't her last chance" with scenarios {
  expected = """
    Joy Reyes, on 2027-01-08
    The stay ends on 2028-06-14, extended from 2027-06-14.
      Exam     Pass                      Attempts  May sit next
      JLPT N5  valid for good            1         2027-07-04 (voluntary)
      JLPT N3  valid through 2028-07-05  1         2027-07-04 (voluntary)
      Nursing  none                      1 of 3    2027-02-14
    Still to pass for Registered Nurse, with the sittings that are in time:
      Nursing  2027-02-14
    Last chances:
      2027-02-14  Nursing  after this, the stay ends on 2028-06-14, too soon for Nursing
    """
  with_demo(() => {
    add_demo_results("Joy Reyes,2028-02-13,Nursing,excused,,\n")
    expect run_command(`p c r --on 2027-01-08 --only "Joy Reyes"`) == printed(expected)
  })
}

test "an absence that's excused in advance counts in a summary, and is checked" with scenarios {
  results = """
    Joy Reyes,2028-02-13,Nursing,excused,,
    Liza Cruz,2027-07-04,JLPT N3,awaited,,
    Ana Bautista,2028-02-14,Nursing,excused,,
    """
  expected = """
    Summary on 2027-07-20
      Joy Reyes     no route
      Liza Cruz     no route if JLPT N3 on 2027-07-04 is failed, result awaited
      Maria Santos  last chance 2027-12-05 JLPT N3
      Grace Dizon   qualified
    """
  errors = "exam-passes: Ana Bautista: Nursing on 2028-02-14: no sitting is listed on that day"
  with_demo(() => {
    add_demo_results(results)
    expect run_command("p c r --on 2027-07-20 --summary") == printed_despite(errors, expected)
  })
}

test "a deadline goes by the next listed sitting, even one from which she's excused"
    with scenarios {
  programme = """
    \{"qualification": "Nurse", "required": ["Nursing"], "exams": [
      \{"name": "N3", "sittings": ["2027-07-04", "2027-12-05", "2028-07-02"]},
      \{"name": "Nursing", "prerequisites": ["N3"], "sittings": ["2028-02-13"]}]}
    """
  expected = """
    Bea, on 2027-01-09
    The stay ends on 2027-12-31.
      Exam     Pass  Attempts  May sit next
      N3       none  0         2027-07-04
      Nursing  none  0         nothing within the stay
    No route to Nurse was found: the stay ends on 2027-12-31, too soon for Nursing.
    Deadlines (meeting them may not be enough):
      2027-12-05  N3  after this, the stay ends on 2027-12-31, too soon for N3

    Cora, on 2027-01-09
    The stay ends on 2027-12-31.
      Exam     Pass  Attempts  May sit next
      N3       none  0         2027-07-04
      Nursing  none  0         nothing within the stay
    No route to Nurse was found: the stay ends on 2027-12-31, too soon for Nursing.
    """
  expect_pages(
    "2027-01-09",
    programme,
    "Bea,2027-12-31\nCora,2027-12-31",
    "Cora,2027-12-05,N3,excused,,",
    expected,
  )
}

test "a sitting has one advance excuse at most, and a later result isn't checked against it"
    with scenarios {
  programme = """
    \{"qualification": "Nurse", "required": ["N3"], "exams": [
      \{"name": "N3", "sittings": ["2027-07-04", "2027-12-05"]}]}
    """
  results = """
    Gina,2027-12-05,N3,excused,,
    Gina,2027-12-05,N3,excused,,
    Luz,2027-12-05,N3,passed,,
    Luz,2027-12-05,N3,excused,,
    """
  pages = """
    Luz, on 2027-01-09
    The stay ends on 2027-12-31.
    Not counted yet: 1 later result.
      Exam  Pass  Attempts  May sit next
      N3    none  0         2027-07-04
    Still to pass for Nurse, with the sittings that are in time:
      N3  2027-07-04
    Last chances:
      2027-07-04  N3  after this, no sitting of N3 is listed that would do
    """
  errors = "exam-passes: Gina: N3 on 2027-12-05: that sitting already has a result or an absence"
  expect_on(
    "2027-01-09",
    programme,
    "Gina,2027-12-31\nLuz,2027-12-31",
    results,
    printed_despite(errors, pages),
  )
}
