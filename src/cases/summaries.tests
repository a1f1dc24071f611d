// What --summary prints.
import server/scenarios { run_command }
import ../main { add_demo_results, expect_summary, printed, printed_despite, refused, with_demo }
import ./programmes { n3_needed_twice, two_stages }

test "a summary has one line for each nurse, with the most urgent first" with scenarios {
  expected = """
    Summary on 2027-01-08
      Ana Bautista  no route
      Maria Santos  last chance 2027-02-14 Nursing
      Liza Cruz     last chance 2027-12-05 JLPT N3
      Joy Reyes     last chance 2028-02-13 Nursing
      Grace Dizon   qualified
    """
  with_demo(() => {
    expect run_command("p c r --on 2027-01-08 --summary") == printed(expected)
    expect run_command(`p c r --on 2027-01-08 --summary --only "Joy Reyes"`).stdout
      == "Summary on 2027-01-08\n  Joy Reyes  last chance 2028-02-13 Nursing\n"
  })
}

test "a summary of nobody is just its heading" with scenarios {
  expect_summary("2027-01-08", two_stages, "", "", "Summary on 2027-01-08")
}

test "a summary goes by kind, and then by the candidates' file" with scenarios {
  candidates = """
    Tess,2029-06-14
    Luz,2029-06-14
    Vilma,2028-06-14
    Rosa,2029-06-14
    Bea,2027-03-31
    Cora,2029-06-14
    """
  results = """
    Tess,2026-09-01,N3,exempt,,
    Tess,2026-09-01,Nursing,exempt,,
    Luz,2026-05-01,Skills,exempt,,
    Cora,2026-03-01,N3,exempt,,
    Cora,2026-03-01,Nursing,exempt,,
    """
  expected = """
    Summary on 2027-01-08
      Vilma  no route
      Bea    no route
      Rosa   needs repeats
      Luz    last chance 2028-12-03 N3
      Tess   qualified
      Cora   qualified
    """
  expect_summary("2027-01-08", n3_needed_twice, candidates, results, expected)
}

test "the programme's order picks a nurse's exam, but not her place in a summary" with scenarios {
  programme = """
    \{"qualification": "Registered Nurse", "required": ["Care", "Speaking"], "exams": [
      \{"name": "Speaking", "sittings": ["2026-06-07", "2027-06-06", "2028-06-04"]},
      \{"name": "Care", "sittings": ["2026-06-07", "2027-06-06", "2028-06-04"]}]}
    """
  candidates = """
    Nina,2028-12-31
    Rita,2027-12-31
    Dina,2027-06-06
    Alma,2027-12-31
    """
  results = """
    Dina,2026-06-07,Speaking,passed,,
    Alma,2026-06-07,Care,passed,,
    """
  expected = """
    Summary on 2027-01-08
      Rita  last chance 2027-06-06 Speaking
      Dina  last chance 2027-06-06 Care
      Alma  last chance 2027-06-06 Speaking
      Nina  last chance 2028-06-04 Speaking
    """
  expect_summary("2027-01-08", programme, candidates, results, expected)
}

test "a summary names all that she has to pass on the day" with scenarios {
  programme = """
    \{"qualification": "Nurse", "required": ["Nursing"], "exams": [
      \{"name": "N5", "valid_months": 30, "sittings": ["2024-12-01", "2026-11-29"]},
      \{"name": "N3", "prerequisites": ["N5"], "valid_months": 24,
        "sittings": ["2025-07-06", "2026-12-06", "2027-07-04"]},
      \{"name": "Skills", "prerequisites": ["N5"], "valid_months": 24,
        "sittings": ["2025-07-06", "2026-12-06", "2027-07-04"]},
      \{"name": "Nursing", "prerequisites": ["N3", "Skills"],
        "sittings": ["2027-02-14", "2028-02-13"]}]}
    """
  candidates = "Ana,2028-06-14\nBea,2028-06-14\nCora,2028-06-14"
  results = """
    Ana,2024-12-01,N5,exempt,,
    Ana,2025-07-06,N3,passed,,
    Ana,2025-07-06,Skills,passed,,
    Bea,2024-12-01,N5,passed,,
    Bea,2025-07-06,N3,passed,,
    Bea,2025-07-06,Skills,passed,,
    Cora,2024-12-01,N5,passed,,
    Cora,2025-07-06,N3,passed,,
    Cora,2025-07-06,Skills,exempt,,
    """
  lines = """
    Summary on 2026-11-01
      Bea   last chance 2026-12-06 N3 and Skills
      Cora  last chance 2026-12-06 N3
      Ana   last chance 2027-02-14 Nursing
    """
  expect_summary("2026-11-01", programme, candidates, results, lines)
}

test "a summary's columns line up for any name, which can't send commands to the terminal"
    with scenarios {
  expected = """
    Summary on 2027-01-08
      Peña     no route
      山田     no route
      Ana\u{fffd}[2J  no route
    """
  candidates = "Peña,2027-01-01\n山田,2027-01-01\nAna\u{1b}[2J,2027-01-01"
  expect_summary("2027-01-08", two_stages, candidates, "", expected)
}

test "a summary plans for the worst of the awaited results that count" with scenarios {
  results = """
    Maria Santos,2027-02-14,Nursing,awaited,,
    Joy Reyes,2027-02-14,Nursing,awaited,,
    Liza Cruz,2027-07-04,JLPT N3,awaited,,
    """
  expected = """
    Summary on 2027-02-20
      Ana Bautista  no route
      Maria Santos  last chance 2027-12-05 JLPT N3, result awaited
      Liza Cruz     last chance 2027-12-05 JLPT N3
      Joy Reyes     last chance 2028-02-13 Nursing, result awaited
      Grace Dizon   qualified
    """
  with_demo(() => {
    add_demo_results(results)
    expect run_command("p c r --on 2027-02-20 --summary") == printed(expected)
  })
}

test "a line has one outcome's joint chance, which may not hold in another" with scenarios {
  // If Ana has failed, she needs N3 that day, as Bea does.
  programme = """
    \{"qualification": "Nurse", "required": ["Skills", "Nursing"], "exams": [
      \{"name": "N3", "valid_months": 24,
        "sittings": ["2025-07-06", "2027-07-04", "2027-12-05"]},
      \{"name": "Skills", "prerequisites": ["N3"], "sittings": ["2027-07-04", "2027-10-03"]},
      \{"name": "Nursing", "prerequisites": ["N3"], "sittings": ["2028-02-13"]}]}
    """
  results = """
    Ana,2025-07-06,N3,awaited,,
    Bea,2025-07-06,N3,failed,,
    """
  lines = """
    Summary on 2025-07-20
      Ana  last chance 2027-07-04 N3 or Skills, result awaited
      Bea  last chance 2027-07-04 N3
    """
  expect_summary("2025-07-20", programme, "Ana,2028-06-14\nBea,2028-06-14", results, lines)
}

test "a line says that a result is awaited, even if no result would change it" with scenarios {
  programme = """
    \{"qualification": "Registered Nurse", "required": ["N3", "Nursing"], "exams": [
      \{"name": "N3", "valid_months": 12, "sittings": ["2026-12-06", "2027-07-04", "2027-12-05"]},
      \{"name": "Nursing", "prerequisites": ["N3"], "sittings": ["2027-02-14", "2028-02-13"]}]}
    """
  candidates = """
    Gina,2028-06-14
    Lea,2028-06-14
    Mila,2028-06-14
    Perla,2027-01-31
    """
  results = """
    Gina,2026-03-01,N3,exempt,,
    Gina,2026-04-01,Nursing,exempt,,
    Gina,2026-12-06,N3,awaited,,
    Mila,2026-12-06,N3,awaited,,
    Perla,2026-12-06,N3,awaited,,
    """
  expected = """
    Summary on 2027-01-08
      Perla  no route, result awaited
      Mila   last chance 2027-02-14 Nursing, result awaited
      Lea    last chance 2027-12-05 N3
      Gina   qualified, result awaited
    """
  expect_summary("2027-01-08", programme, candidates, results, expected)
}

test "a summary doesn't say outright that a nurse who may have passed has no route" with scenarios {
  candidates = """
    Lea,2028-06-14
    Joy,2027-06-14
    Bea,2027-01-16
    """
  expected = """
    Summary on 2027-01-08
      Joy  no route if N3 on 2026-12-06 is failed, result awaited
      Bea  no route
      Lea  last chance 2027-12-05 N3
    """
  expect_summary("2027-01-08", two_stages, candidates, "Joy,2026-12-06,N3,awaited,,", expected)
}

test "a nurse whose history is refused has no line in a summary" with scenarios {
  results = """
    Maria Santos,2027-02-14,Nursing,passed,,
    Ana Bautista,2026-12-06,JLPT N3,passed,,
    """
  expected = """
    Summary on 2027-03-01
      Liza Cruz     last chance 2027-12-05 JLPT N3
      Joy Reyes     last chance 2028-02-13 Nursing
      Maria Santos  qualified
      Grace Dizon   qualified
    """
  errors = "exam-passes: Ana Bautista: JLPT N3 on 2026-12-06: it needs a valid pass in JLPT N5 from an earlier day"
  with_demo(() => {
    add_demo_results(results)
    expect run_command("p c r --on 2027-03-01 --summary") == printed_despite(errors, expected)
    expect run_command(`p c r --on 2027-03-01 --summary --only "Ana Bautista"`)
      == printed_despite(errors, "Summary on 2027-03-01")
  })
}

test "input that can't be used gets no summary's heading" with scenarios {
  with_demo(() => {
    expect run_command("p c r --on 2027-01-08 --summary --only Liza")
      == refused("no candidate is named Liza")
    expect run_command("p c x --summary") == refused("x: no such file or folder")
  })
}
