#!/bin/sh
# Runs the built program on the most outcomes that a nurse can have: four awaited results with three
# choices each. There are 10 such nurses, and 8 exams that are each held monthly for 10 years.
set -eu
calendar=$(cat "$(dirname "$0")/calendar.awk")

awk "$calendar"'
BEGIN {
  printf "{\"qualification\": \"Nurse\", \"required\": [\"e1\", \"e2\", \"e3\", \"e8\"], \"exams\": ["
  for (exam = 1; exam <= 8; exam++) {
    printf "%s{\"name\": \"e%d\", \"valid_months\": 24, ", (exam > 1 ? "," : ""), exam
    if (exam > 4) printf "\"prerequisites\": [\"e%d\"], ", exam - 1
    printf "\"near_miss\": {\"within_points\": 5, \"months\": 1, \"extends_stay\": true}, \"sittings\": %s}", monthly()
  }
  print "]}"
}' > programme.json

awk 'BEGIN {
  print "candidate,stay_ends" > "candidates.csv"
  print "candidate,date,exam,result,missed_by,until" > "results.csv"
  for (n = 1; n <= 10; n++) {
    print "nurse " n ",2034-12-31" > "candidates.csv"
    for (exam = 1; exam <= 4; exam++)
      printf "nurse %d,2026-12-15,e%d,awaited,,\n", n, exam > "results.csv"
  }
}'

"$PROGRAM" programme.json candidates.csv results.csv --on 2027-01-08 > out

expect_lines() {
  count=$(grep -c -- "$2" out || true)
  [ "$count" = "$1" ] || { echo "expected $1 lines that match '$2', but found $count"; exit 1; }
}

expect_lines 810 '^If '
expect_lines 10 '^The stay ends on 2034-12-31\.$'

# Only one of her outcomes has all four near misses.
expect_lines 10 '^  The stay ends on 2035-04-30, extended from 2034-12-31\.$'

earliest=$(awk '/ after this, / { print $1 }' out | sort | head -n 1)
"$PROGRAM" programme.json candidates.csv results.csv --on 2027-01-08 --summary > out
expect_lines 10 "^  nurse [0-9]*  *last chance $earliest e[1-8], result awaited\$"
