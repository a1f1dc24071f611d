// What a near miss earns, as the command prints it.
import server/scenarios
import ../main { expect_pages }

test "a qualified nurse gains no time by failing" with scenarios {
  programme = """
    \{"qualification": "Registered Nurse", "required": ["N3", "Nursing"], "exams": [
      \{"name": "N3", "valid_months": 12, "sittings": ["2025-07-06", "2026-12-06"], "near_miss":
        \{"within_points": 5, "months": 6, "extends_stay": true, "extends_passes": ["Nursing"]}},
      \{"name": "Nursing", "prerequisites": ["N3"], "valid_months": 60, "sittings": ["2026-02-15"]}]}
    """
  results = """
    Gina,2025-07-06,N3,passed,,
    Gina,2026-02-15,Nursing,passed,,
    Gina,2026-12-06,N3,failed,2,
    """
  expected = """
    Gina, on 2027-01-08
    The stay ends on 2027-06-14.
      Exam     Pass                      Attempts  May sit next
      N3       expired after 2026-07-05  2         no sitting listed
      Nursing  valid through 2031-02-14  1         no sitting listed
    Registered Nurse was awarded on 2026-02-15.
    """
  expect_pages("2027-01-08", programme, "Gina,2027-06-14", results, expected)
}

test "a near miss counts through the day of the award" with scenarios {
  programme = """
    \{"qualification": "Registered Nurse", "required": ["Nursing"], "exams": [
      \{"name": "N2", "sittings": ["2026-02-14", "2026-02-15", "2026-02-16"],
        "near_miss": \{"within_points": 5, "months": 6, "extends_stay": true}},
      \{"name": "Nursing", "sittings": ["2026-02-15"]}]}
    """
  results = """
    Bea,2026-02-15,Nursing,passed,,
    Dina,2026-02-15,Nursing,passed,,
    Luz,2026-02-15,Nursing,passed,,
    Bea,2026-02-14,N2,failed,2,
    Dina,2026-02-15,N2,failed,2,
    Luz,2026-02-16,N2,failed,2,
    """
  rest = """
      Exam     Pass            Attempts  May sit next
      N2       none            1         no sitting listed
      Nursing  valid for good  1         no sitting listed
    Registered Nurse was awarded on 2026-02-15.
    """
  expected = """
    Bea, on 2027-01-08
    The stay ends on 2027-12-14, extended from 2027-06-14.
    {rest}

    Dina, on 2027-01-08
    The stay ends on 2027-12-14, extended from 2027-06-14.
    {rest}

    Luz, on 2027-01-08
    The stay ends on 2027-06-14.
    {rest}
    """
  expect_pages(
    "2027-01-08",
    programme,
    "Bea,2027-06-14\nDina,2027-06-14\nLuz,2027-06-14",
    results,
    expected,
  )
}

test "two near misses extend her stay and a pass to a leap day, and a third earns nothing"
    with scenarios {
  programme = """
    \{"qualification": "Nurse", "required": ["Nursing"], "exams": [
      \{"name": "N3", "valid_months": 24, "sittings": ["2025-03-01", "2027-12-05"]},
      \{"name": "Nursing", "prerequisites": ["N3"],
        "near_miss": \{"within_points": 5, "months": 6, "extends_stay": true,
          "extends_passes": ["N3"], "times": 2},
        "sittings": ["2025-08-03", "2026-02-15", "2026-08-02", "2028-02-29", "2028-08-06"]}]}
    """
  results = """
    Fe,2025-03-01,N3,passed,,
    Fe,2025-08-03,Nursing,failed,5,
    Fe,2026-02-15,Nursing,failed,1,
    Fe,2026-08-02,Nursing,failed,1,
    """
  expected = """
    Fe, on 2027-01-09
    The stay ends on 2028-02-29, extended from 2027-02-28.
      Exam     Pass                      Attempts  May sit next
      N3       valid through 2028-02-29  1         2027-12-05 (voluntary)
      Nursing  none                      3         2028-02-29
    Still to pass for Nurse, with the sittings that are in time:
      Nursing  2028-02-29
    Last chances:
      2028-02-29  Nursing  after this, the stay ends on 2028-02-29, too soon for Nursing
    """
  expect_pages("2027-01-09", programme, "Fe,2027-02-28", results, expected)
}
