#!/bin/sh
# Runs the built program on far more than a real cohort: 500 candidates, and a chain of 8 exams that
# are each held monthly for 10 years.
set -eu
calendar=$(cat "$(dirname "$0")/calendar.awk")

awk "$calendar"'
BEGIN {
  printf "{\"qualification\": \"Nurse\", \"required\": [\"e1\", \"e8\"], \"exams\": ["
  for (exam = 1; exam <= 8; exam++) {
    printf "%s{\"name\": \"e%d\", \"valid_months\": 24, ", (exam > 1 ? "," : ""), exam
    if (exam > 1) printf "\"prerequisites\": [\"e%d\"], ", exam - 1
    printf "\"sittings\": %s}", monthly()
  }
  print "]}"
}' > programme.json

awk 'BEGIN {
  print "candidate,stay_ends" > "candidates.csv"
  print "candidate,date,exam,result,missed_by,until" > "results.csv"
  for (n = 1; n <= 500; n++) {
    print "nurse " n ",2034-12-31" > "candidates.csv"
    for (month = 1; month <= 11; month++)
      printf "nurse %d,2026-%02d-15,e1,failed,%d,\n", n, month, n > "results.csv"
    print "nurse " n ",2026-12-15,e1,passed,," > "results.csv"
  }
}'

"$PROGRAM" programme.json candidates.csv results.csv --on 2027-01-08 > out

expect_for_everyone() {
  count=$(grep -cF -- "$1" out || true)
  [ "$count" = 500 ] || { echo "expected 500 lines with '$1', but found $count"; exit 1; }
}

# Six more exams follow e2, a month apart, and the last has to be passed by the deadline.
expect_for_everyone '2028-05-15  e2  after this, the e1 pass ends on 2028-12-14'
expect_for_everyone '2034-06-15  e2  after this, the stay ends on 2034-12-31'

# They all tie, so the summary has them in the file's order.
"$PROGRAM" programme.json candidates.csv results.csv --on 2027-01-08 --summary > out
awk 'BEGIN {
  print "Summary on 2027-01-08"
  for (n = 1; n <= 500; n++) printf "  nurse %-3d  last chance 2028-05-15 e2\n", n
}' | diff - out
