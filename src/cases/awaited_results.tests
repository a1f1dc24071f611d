// The page of a nurse who awaits results, and the histories that are refused because of them.
import server/scenarios
import ../main { demo_programme, expect_on, expect_pages, printed_despite, refused }
import ./programmes { two_stages }

test "a nurse whose last attempt is awaited isn't told that she has no route" with scenarios {
  results = """
    Joy,2024-12-01,JLPT N5,passed,,
    Joy,2025-07-06,JLPT N3,passed,,
    Joy,2026-02-15,Nursing,failed,4,
    Joy,2027-02-14,Nursing,failed,30,
    Joy,2028-02-13,Nursing,awaited,,
    """
  pages = """
    Joy, on 2028-02-14
    The stay ends on 2028-06-14, extended from 2027-06-14.
      Exam     Pass                      Attempts  May sit next
      JLPT N5  valid for good            1         no sitting listed
      JLPT N3  valid through 2028-07-05  1         nothing within the stay
      Nursing  none, result awaited      3 of 3    no attempts left
    If Nursing on 2028-02-13 is passed:
      Registered Nurse would be awarded on 2028-02-13.
    If Nursing on 2028-02-13 is failed:
      No route to Registered Nurse was found: no attempts at Nursing are left.
    """
  expect_pages("2028-02-14", demo_programme, "Joy,2027-06-14", results, pages)
}

test "a narrow failure is shown with the stay that it would earn" with scenarios {
  results = """
    Maria,2024-12-01,JLPT N5,passed,,
    Maria,2025-07-06,JLPT N3,passed,,
    Maria,2026-02-15,Nursing,excused,,
    Maria,2027-02-14,Nursing,awaited,,
    """
  pages = """
    Maria, on 2027-02-20
    The stay ends on 2027-06-14.
      Exam     Pass                      Attempts  May sit next
      JLPT N5  valid for good            1         depends on a result
      JLPT N3  valid through 2027-07-05  1         depends on a result
      Nursing  none, result awaited      1 of 3    depends on a result
    If Nursing on 2027-02-14 is passed:
      Registered Nurse would be awarded on 2027-02-14.
    If Nursing on 2027-02-14 is narrowly failed:
      The stay ends on 2028-06-14, extended from 2027-06-14.
      Still to pass for Registered Nurse, with the sittings that are in time:
        Nursing  2028-02-13
      Last chances:
        2028-02-13  Nursing  after this, the stay ends on 2028-06-14, too soon for Nursing
    If Nursing on 2027-02-14 is failed:
      No route to Registered Nurse was found: the stay ends on 2027-06-14, too soon for Nursing.
    """
  expect_pages("2027-02-20", demo_programme, "Maria,2027-06-14", results, pages)
}

test "the next sitting is one that she may take even if she has failed today" with scenarios {
  results = """
    Liza,2026-03-02,JLPT N5,exempt,,
    Liza,2026-07-05,JLPT N3,failed,21,
    Liza,2027-07-04,JLPT N3,awaited,,
    """
  pages = """
    Liza, on 2027-07-04
    The stay ends on 2028-12-14.
      Exam     Pass                  Attempts  May sit next
      JLPT N5  exempt for good       0         2027-07-04 (voluntary)
      JLPT N3  none, result awaited  2         2028-07-02
      Nursing  none                  0 of 3    depends on a result
    If JLPT N3 on 2027-07-04 is passed:
      Still to pass for Registered Nurse, with the sittings that are in time:
        Nursing  2028-02-13
      Last chances:
        2028-02-13  Nursing  after this, the stay ends on 2028-12-14, too soon for Nursing
    If JLPT N3 on 2027-07-04 is failed:
      No route to Registered Nurse was found: the stay ends on 2028-12-14, too soon for Nursing.
    """
  expect_pages("2027-07-04", demo_programme, "Liza,2028-12-14", results, pages)
}

test "outcomes have headings only if their lines differ" with scenarios {
  results = """
    Gina,2024-12-01,JLPT N5,passed,,
    Gina,2025-07-06,JLPT N3,passed,,
    Gina,2026-02-15,Nursing,passed,,
    Gina,2026-12-06,JLPT N3,awaited,,
    Tess,2024-12-01,JLPT N5,passed,,
    Tess,2025-07-06,JLPT N3,passed,,
    Tess,2026-12-06,JLPT N3,awaited,,
    Ana,2024-12-01,JLPT N5,passed,,
    Ana,2026-07-05,JLPT N3,passed,,
    Ana,2026-12-06,JLPT N5,awaited,,
    Ana,2027-02-14,Nursing,awaited,,
    """
  pages = """
    Gina, on 2027-01-09
    The stay ends on 2028-12-14.
      Exam     Pass                                      Attempts  May sit next
      JLPT N5  valid for good                            1         2027-07-04 (voluntary)
      JLPT N3  valid through 2027-07-05, result awaited  2         2027-07-04 (voluntary)
      Nursing  valid for good                            1 of 3    2027-02-14 (voluntary)
    Registered Nurse was awarded on 2026-02-15.

    Tess, on 2027-01-09
    The stay ends on 2028-06-14.
      Exam     Pass                                      Attempts  May sit next
      JLPT N5  valid for good                            1         2027-07-04 (voluntary)
      JLPT N3  valid through 2027-07-05, result awaited  2         2027-07-04 (voluntary)
      Nursing  none                                      0 of 3    2027-02-14
    If JLPT N3 on 2026-12-06 is passed:
      Still to pass for Registered Nurse, with the sittings that are in time:
        Nursing  2027-02-14, 2028-02-13
      Last chances:
        2028-02-13  Nursing  after this, the stay ends on 2028-06-14, too soon for Nursing
    If JLPT N3 on 2026-12-06 is failed:
      Still to pass for Registered Nurse, with the sittings that are in time:
        Nursing  2027-02-14, 2028-02-13
      Last chances:
        2027-02-14  Nursing  after this, the JLPT N3 pass ends on 2027-07-05
        2028-02-13  Nursing  after this, the stay ends on 2028-06-14, too soon for Nursing

    Ana, on 2027-01-09
    The stay ends on 2028-06-14.
    Not counted yet: 1 later result.
      Exam     Pass                            Attempts  May sit next
      JLPT N5  valid for good, result awaited  2         2027-07-04 (voluntary)
      JLPT N3  valid through 2028-07-04        1         2027-07-04 (voluntary)
      Nursing  none                            0 of 3    2027-02-14
    Still to pass for Registered Nurse, with the sittings that are in time:
      Nursing  2027-02-14, 2028-02-13
    Last chances:
      2028-02-13  Nursing  after this, the stay ends on 2028-06-14, too soon for Nursing
    """
  expect_pages(
    "2027-01-09",
    demo_programme,
    "Gina,2028-12-14\nTess,2028-06-14\nAna,2028-06-14",
    results,
    pages,
  )
}

test "a sitting that she took while waiting is void if she turns out to have failed"
    with scenarios {
  results = """
    Rosa,2027-01-17,Nursing,awaited,,
    Rosa,2026-12-06,N3,awaited,,
    """
  pages = """
    Rosa, on 2027-01-20
    The stay ends on 2028-06-14.
      Exam     Pass                  Attempts  May sit next
      N3       none, result awaited  1         2027-07-04
      Nursing  none, result awaited  1 of 2    depends on a result
    If N3 on 2026-12-06 is passed and Nursing on 2027-01-17 is passed:
      Registered Nurse would be awarded on 2027-01-17.
    If N3 on 2026-12-06 is passed and Nursing on 2027-01-17 is narrowly failed:
      The stay ends on 2029-06-14, extended from 2028-06-14.
      Still to pass for Registered Nurse, with the sittings that are in time:
        Nursing  2028-01-16, 2029-01-14
      Last chances:
        2027-12-05  N3       after this, no sitting of Nursing after 2028-01-16 is in time
        2028-01-16  Nursing  after this, the N3 pass ends on 2028-12-05
        2029-01-14  Nursing  after this, no sitting of Nursing is listed that would do
    If N3 on 2026-12-06 is passed and Nursing on 2027-01-17 is failed:
      Still to pass for Registered Nurse, with the sittings that are in time:
        Nursing  2028-01-16
      Last chances:
        2028-01-16  Nursing  after this, the stay ends on 2028-06-14, too soon for Nursing
    If N3 on 2026-12-06 is failed and Nursing on 2027-01-17 is void:
      Still to pass for Registered Nurse, with the sittings that are in time:
        N3       2027-07-04, 2027-12-05
        Nursing  2028-01-16
      Last chances:
        2027-12-05  N3       after this, no sitting of N3 is listed that would do
        2028-01-16  Nursing  after this, the stay ends on 2028-06-14, too soon for Nursing
    """
  expect_pages("2027-01-20", two_stages, "Rosa,2028-06-14", results, pages)
}

test "a result that rests on an awaited one is refused, and an excused absence isn't"
    with scenarios {
  results = """
    Bea,2026-12-06,N3,awaited,,
    Bea,2027-01-17,Nursing,passed,,
    Luz,2026-12-06,N3,awaited,,
    Luz,2027-01-17,Nursing,excused,,
    """
  pages = """
    Luz, on 2027-01-20
    The stay ends on 2028-06-14.
      Exam     Pass                  Attempts  May sit next
      N3       none, result awaited  1         2027-07-04
      Nursing  none                  0 of 2    depends on a result
    If N3 on 2026-12-06 is passed:
      Still to pass for Registered Nurse, with the sittings that are in time:
        Nursing  2028-01-16
      Last chances:
        2028-01-16  Nursing  after this, the stay ends on 2028-06-14, too soon for Nursing
    If N3 on 2026-12-06 is failed:
      Still to pass for Registered Nurse, with the sittings that are in time:
        N3       2027-07-04, 2027-12-05
        Nursing  2028-01-16
      Last chances:
        2027-12-05  N3       after this, no sitting of N3 is listed that would do
        2028-01-16  Nursing  after this, the stay ends on 2028-06-14, too soon for Nursing
    """
  errors = """
    exam-passes: Bea: Nursing on 2027-01-17: it rests on an awaited result
    """
  expected = printed_despite(errors, pages)
  expect_on("2027-01-20", two_stages, "Bea,2028-06-14\nLuz,2028-06-14", results, expected)
}

const five_sittings = """
  \{"qualification": "Registered Nurse", "required": ["N3"], "exams": [\{"name": "N3",
    "sittings": ["2026-07-05", "2026-08-02", "2026-09-06", "2026-10-04", "2026-11-01"]}]}
  """

test "too many awaited results, a second line and a sitting after her stay are refused"
    with scenarios {
  results = """
    Dina,2026-07-05,N3,awaited,,
    Dina,2026-08-02,N3,awaited,,
    Dina,2026-09-06,N3,awaited,,
    Dina,2026-10-04,N3,awaited,,
    Dina,2026-11-01,N3,awaited,,
    Eva,2026-07-05,N3,awaited,,
    Eva,2026-07-05,N3,passed,,
    Fe,2026-07-05,N3,awaited,,
    Nina,2026-01-05,N3,exempt,,
    Nina,2026-07-05,N3,awaited,,
    Nina,2026-08-02,N3,awaited,,
    Nina,2026-09-06,N3,awaited,,
    Nina,2026-10-04,N3,awaited,,
    """
  pages = """
    Nina, on 2026-11-02
    The stay ends on 2028-06-14.
      Exam  Pass                             Attempts  May sit next
      N3    exempt for good, result awaited  4         no sitting listed
    Registered Nurse was awarded on 2026-01-05.
    """
  errors = """
    exam-passes: Dina: 5 results are awaited, and at most 4 may be
    exam-passes: Eva: N3 on 2026-07-05: that sitting already has a result or an absence
    exam-passes: Fe: N3 on 2026-07-05: the stay ended on 2026-07-04
    """
  expected = printed_despite(errors, pages)
  expect_on(
    "2026-11-02",
    five_sittings,
    "Dina,2028-06-14\nEva,2028-06-14\nFe,2026-07-04\nNina,2028-06-14",
    results,
    expected,
  )
}

test "an awaited result has no missed_by" with scenarios {
  results = "Eva,2026-07-05,N3,awaited,3,"
  expected = refused("r: line 2: missed_by is only for a failure")
  expect_on("2026-11-02", five_sittings, "Eva,2028-06-14", results, expected)
}
