// The last chances of a nurse who has a route, and the sittings that are in time.
import server/scenarios
import ../main { expect_pages }

test "a sitting whose pass would expire too soon is marked too early" with scenarios {
  programme = """
    \{"qualification": "Nurse", "required": ["Nursing"], "exams": [
      \{"name": "N3", "valid_months": 12, "attempt_limit": 2,
        "sittings": ["2026-07-05", "2027-01-10", "2027-07-04"]},
      \{"name": "Nursing", "prerequisites": ["N3"], "sittings": ["2028-02-13"]}]}
    """
  candidates = "Ana,2028-06-14\nBea,2028-06-14\nCora,2028-06-14"
  results = """
    Ana,2026-07-05,N3,passed,,
    Cora,2026-07-05,N3,awaited,,
    """
  pages = """
    Ana, on 2027-01-09
    The stay ends on 2028-06-14.
      Exam     Pass                      Attempts  May sit next
      N3       valid through 2027-07-04  1 of 2    2027-01-10 (too early)
      Nursing  none                      0         needs N3
    Still to pass for Nurse, with the sittings that are in time:
      N3       2027-07-04
      Nursing  2028-02-13
    Last chances:
      2027-07-04  N3       after this, the N3 pass ends on 2027-07-04, and no sitting of N3 is listed that would do
      2028-02-13  Nursing  after this, no sitting of Nursing is listed that would do

    Bea, on 2027-01-09
    The stay ends on 2028-06-14.
      Exam     Pass  Attempts  May sit next
      N3       none  0 of 2    2027-01-10 (too early)
      Nursing  none  0         needs N3
    Still to pass for Nurse, with the sittings that are in time:
      N3       2027-07-04
      Nursing  2028-02-13
    Last chances:
      2027-07-04  N3       after this, no sitting of N3 is listed that would do
      2028-02-13  Nursing  after this, no sitting of Nursing is listed that would do

    Cora, on 2027-01-09
    The stay ends on 2028-06-14.
      Exam     Pass                  Attempts  May sit next
      N3       none, result awaited  1 of 2    2027-01-10 (too early)
      Nursing  none                  0         needs N3
    If N3 on 2026-07-05 is passed:
      Still to pass for Nurse, with the sittings that are in time:
        N3       2027-07-04
        Nursing  2028-02-13
      Last chances:
        2027-07-04  N3       after this, the N3 pass ends on 2027-07-04, and no sitting of N3 is listed that would do
        2028-02-13  Nursing  after this, no sitting of Nursing is listed that would do
    If N3 on 2026-07-05 is failed:
      Still to pass for Nurse, with the sittings that are in time:
        N3       2027-07-04
        Nursing  2028-02-13
      Last chances:
        2027-07-04  N3       after this, no sitting of N3 is listed that would do
        2028-02-13  Nursing  after this, no sitting of Nursing is listed that would do
    """
  expect_pages("2027-01-09", programme, candidates, results, pages)
}

test "a last chance can warn that she'd need repeats" with scenarios {
  programme = """
    \{"qualification": "Nurse", "required": ["N3", "Nursing"], "exams": [
      \{"name": "N3", "valid_months": 12, "sittings": ["2027-07-04", "2028-12-03"]},
      \{"name": "Skills", "prerequisites": ["N3"], "sittings": ["2027-10-03"]},
      \{"name": "Nursing", "prerequisites": ["Skills"],
        "sittings": ["2028-02-13", "2029-02-18"]}]}
    """
  expected = """
    Rosa, on 2027-01-09
    The stay ends on 2029-06-14.
      Exam     Pass  Attempts  May sit next
      N3       none  0         2027-07-04
      Skills   none  0         needs N3
      Nursing  none  0         needs Skills
    Still to pass for Nurse, with the sittings that are in time:
      N3       2027-07-04
      Skills   2027-10-03
      Nursing  2028-02-13
    Last chances:
      2027-07-04  N3       after this, no sitting of Skills is listed that would do
      2027-10-03  Skills   after this, no sitting of Skills is listed that would do
      2028-02-13  Nursing  after this, it would take two or more further passes in one exam
    """
  expect_pages("2027-01-09", programme, "Rosa,2029-06-14", "", expected)
}

test "one day's retakes keep the order in which the search finds them" with scenarios {
  // It meets the required exams before their prerequisites, so Ethics comes before N3.
  programme = """
    \{"qualification": "Nurse", "required": ["Ethics", "Nursing"], "exams": [
      \{"name": "N3", "valid_months": 24, "sittings": ["2025-07-06", "2026-12-06"]},
      \{"name": "Ethics", "valid_months": 24, "sittings": ["2025-07-06", "2026-12-06"]},
      \{"name": "Nursing", "prerequisites": ["N3"], "sittings": ["2027-02-14", "2028-02-13"]}]}
    """
  results = """
    Ana,2025-07-06,N3,passed,,
    Ana,2025-07-06,Ethics,passed,,
    """
  expected = """
    Ana, on 2026-11-01
    The stay ends on 2028-06-14.
      Exam     Pass                      Attempts  May sit next
      N3       valid through 2027-07-05  1         2026-12-06 (voluntary)
      Ethics   valid through 2027-07-05  1         2026-12-06 (voluntary)
      Nursing  none                      0         2027-02-14
    Still to pass for Nurse, with the sittings that are in time:
      Nursing  2027-02-14, 2028-02-13
    Last chances:
      2026-12-06  Ethics   after this, no sitting of Nursing after 2027-02-14 is in time
      2026-12-06  N3       after this, no sitting of Nursing after 2027-02-14 is in time
      2027-02-14  Nursing  after this, the N3 pass ends on 2027-07-05 and the Ethics pass ends on 2027-07-05
      2028-02-13  Nursing  after this, no sitting of Nursing is listed that would do
    """
  expect_pages("2026-11-01", programme, "Ana,2028-06-14", results, expected)
}

const n3_or_skills = """
  \{"name": "N3", "valid_months": 24, "sittings": ["2025-07-06", "2027-07-04", "2027-12-05"]},
  \{"name": "Skills", "prerequisites": ["N3"], "sittings": ["2027-07-04", "2027-10-03"]},
  \{"name": "Nursing", "prerequisites": ["N3"], "sittings": ["2028-02-13"]}
  """

test "a day on which she has to pass one of two exams is a last chance" with scenarios {
  programme = """
    \{"qualification": "Nurse", "required": ["Skills", "Nursing"], "exams": [{n3_or_skills}]}
    """
  page = """
    Ana, on 2027-06-01
    The stay ends on 2028-06-14.
      Exam     Pass                      Attempts  May sit next
      N3       valid through 2027-07-05  1         2027-07-04 (renewal)
      Skills   none                      0         2027-07-04
      Nursing  none                      0         needs N3
    Still to pass for Nurse, with the sittings that are in time:
      N3       2027-07-04, 2027-12-05
      Skills   2027-07-04, 2027-10-03
      Nursing  2028-02-13
    Last chances:
      2027-07-04  N3 or Skills  after this, no route is left
      2027-10-03  Skills        after this, no sitting of Skills is listed that would do
      2027-12-05  N3            after this, the N3 pass ends on 2027-07-05, and no sitting of N3 is listed that would do
      2028-02-13  Nursing       after this, no sitting of Nursing is listed that would do
    """
  expect_pages("2027-06-01", programme, "Ana,2028-06-14", "Ana,2025-07-06,N3,passed,,", page)
}

test "she's told if that day's other last chance isn't enough" with scenarios {
  programme = """
    \{"qualification": "Nurse", "required": ["Ethics", "Skills", "Nursing"], "exams": [
      \{"name": "Ethics", "sittings": ["2027-07-04"]}, {n3_or_skills}]}
    """
  page = """
    Ana, on 2027-07-04
    The stay ends on 2028-06-14.
      Exam     Pass                      Attempts  May sit next
      Ethics   none                      0         2027-07-04
      N3       valid through 2027-07-05  1         2027-07-04 (renewal)
      Skills   none                      0         2027-07-04
      Nursing  none                      0         needs N3
    Still to pass for Nurse, with the sittings that are in time:
      Ethics   2027-07-04
      N3       2027-07-04, 2027-12-05
      Skills   2027-07-04, 2027-10-03
      Nursing  2028-02-13
    Last chances:
      2027-07-04  N3 or Skills  after this, no route is left
      2027-07-04  Ethics        after this, no sitting of Ethics is listed that would do
      2027-10-03  Skills        after this, no sitting of Skills is listed that would do
      2027-12-05  N3            after this, the N3 pass ends on 2027-07-05, and no sitting of N3 is listed that would do
      2028-02-13  Nursing       after this, no sitting of Nursing is listed that would do
    """
  expect_pages("2027-07-04", programme, "Ana,2028-06-14", "Ana,2025-07-06,N3,passed,,", page)
}

test "either of two retakes that can't wait is a last chance" with scenarios {
  programme = """
    \{"qualification": "Nurse", "required": ["Nursing"], "exams": [
      \{"name": "N5", "valid_months": 30, "sittings": ["2024-12-01", "2026-12-06"]},
      \{"name": "N3", "prerequisites": ["N5"], "valid_months": 24,
        "sittings": ["2025-07-06", "2026-12-06", "2027-07-04"]},
      \{"name": "Nursing", "prerequisites": ["N3"], "sittings": ["2027-02-14", "2028-02-13"]}]}
    """
  results = """
    Ana,2024-12-01,N5,passed,,
    Ana,2025-07-06,N3,passed,,
    """
  page = """
    Ana, on 2026-11-01
    The stay ends on 2028-06-14.
      Exam     Pass                      Attempts  May sit next
      N5       valid through 2027-05-31  1         2026-12-06 (voluntary)
      N3       valid through 2027-07-05  1         2026-12-06 (voluntary)
      Nursing  none                      0         2027-02-14
    Still to pass for Nurse, with the sittings that are in time:
      Nursing  2027-02-14, 2028-02-13
    Last chances:
      2026-12-06  N5 or N3  after this, no sitting of Nursing after 2027-02-14 is in time
      2027-02-14  Nursing   after this, the N3 pass ends on 2027-07-05
      2028-02-13  Nursing   after this, no sitting of Nursing is listed that would do
    """
  expect_pages("2026-11-01", programme, "Ana,2028-06-14", results, page)
}
