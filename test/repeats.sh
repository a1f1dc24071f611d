#!/bin/sh
# Runs the built program where there are very many ways to repeat exams: 8 of them, held monthly for
# 10 years, whose passes last 3 months, and each of which needs all those before it.
set -eu

echo 'candidate,date,exam,result,missed_by,until' > results.csv
printf 'candidate,stay_ends\nAna,2034-12-31\n' > candidates.csv

expect_with_limit() {
  awk -v limit="$1" 'BEGIN {
    printf "{\"qualification\": \"Nurse\", \"required\": [\"e8\"], \"exams\": ["
    for (exam = 1; exam <= 8; exam++) {
      printf "%s{\"name\": \"e%d\", \"valid_months\": 3, ", (exam > 1 ? "," : ""), exam
      printf "\"attempt_limit\": %d, \"prerequisites\": [%s], \"sittings\": [", limit, earlier
      for (month = 0; month < 120; month++)
        printf "%s\"%d-%02d-15\"", (month ? "," : ""), 2026 + int(month / 12), month % 12 + 1
      printf "]}"
      earlier = earlier (exam > 1 ? "," : "") "\"e" exam "\""
    }
    print "]}"
  }' > programme.json

  "$PROGRAM" programme.json candidates.csv results.csv --on 2027-01-08 > out
  grep -qF -- "$2" out || { echo "with a limit of $1, expected '$2' in:"; cat out; exit 1; }
}

# A pass in e1 covers the next two sittings, and seven exams need it, so it takes four.
expect_with_limit 4 'it would take two or more further passes in one exam'
expect_with_limit 3 'too few attempts are left to renew a pass that would expire'
