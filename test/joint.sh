#!/bin/sh
# Runs the built program where a joint chance is years away, among many sittings. There are 50
# nurses, and 7 exams that are each held on 28 days of every month for 4 years.
set -eu

awk 'function often(  month, day) {
  for (month = 0; month < 48; month++)
    for (day = 1; day <= 28; day++) printf "\"%d-%02d-%02d\",", 2027 + int(month / 12), month % 12 + 1, day
}
BEGIN {
  printf "{\"qualification\": \"Nurse\", \"exams\": [{\"name\": \"N3\", \"valid_months\": 24, \"sittings\": ["
  often()
  printf "\"2031-12-05\"]}"
  for (exam = 1; exam <= 6; exam++) {
    printf ",{\"name\": \"e%d\", \"prerequisites\": [\"N3\"], \"sittings\": [", exam
    often()
    printf "\"2031-10-03\"]}"
    required = required "\"e" exam "\","
  }
  printf ",{\"name\": \"Nursing\", \"prerequisites\": [\"N3\"], \"sittings\": [\"2032-02-13\"]}]"
  printf ", \"required\": [%s\"Nursing\"]}\n", required
}' > programme.json

awk 'BEGIN {
  print "candidate,stay_ends" > "candidates.csv"
  print "candidate,date,exam,result,missed_by,until" > "results.csv"
  for (n = 1; n <= 50; n++) {
    print "nurse " n ",2034-12-31" > "candidates.csv"
    print "nurse " n ",2026-01-01,N3,exempt,,2031-06-01" > "results.csv"
  }
}'

timeout 60 "$PROGRAM" programme.json candidates.csv results.csv --on 2027-01-08 > out

# She could pass all six of the others that day instead, but N3 is enough by itself.
count=$(grep -c '^  2030-12-28  N3  *after this, no route is left$' out || true)
[ "$count" = 50 ] || { echo "expected 50 joint chances, but found $count"; exit 1; }
