// Absences that are excused in advance.
import server/scenarios { run_command }
import ../main { add_demo_results, printed, printed_despite, with_demo }

test "a sitting from which she's excused in advance isn't her last chance" with scenarios {
  expected = """
    Joy Reyes, on 2027-01-08
    The stay ends on 2028-06-14, extended from 2027-06-14.
      Exam     Pass                      Attempts  May sit next
      JLPT N5  valid for good            1         2027-07-04 (voluntary)
      JLPT N3  valid through 2028-07-05  1         2027-07-04 (voluntary)
      Nursing  none                      1 of 3    2027-02-14
    Still to pass for Registered Nurse, with the sittings that are in time:
      Nursing  2027-02-14
    Last chances:
      2027-02-14  Nursing  after this, the stay ends on 2028-06-14, too soon for Nursing
    """
  with_demo(() => {
    add_demo_results("Joy Reyes,2028-02-13,Nursing,excused,,\n")
    expect run_command(`p c r --on 2027-01-08 --only "Joy Reyes"`) == printed(expected)
  })
}

test "an absence that's excused in advance counts in a summary, and is checked" with scenarios {
  results = """
    Joy Reyes,2028-02-13,Nursing,excused,,
    Liza Cruz,2027-07-04,JLPT N3,awaited,,
    Ana Bautista,2028-02-14,Nursing,excused,,
    """
  expected = """
    Summary on 2027-07-20
      Joy Reyes     no route
      Liza Cruz     no route if JLPT N3 on 2027-07-04 is failed, result awaited
      Maria Santos  last chance 2027-12-05 JLPT N3
      Grace Dizon   qualified
    """
  errors = "exam-passes: Ana Bautista: Nursing on 2028-02-14: no sitting is listed on that day"
  with_demo(() => {
    add_demo_results(results)
    expect run_command("p c r --on 2027-07-20 --summary") == printed_despite(errors, expected)
  })
}
