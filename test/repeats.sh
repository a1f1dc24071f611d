#!/bin/sh
# Runs the built program where there are very many ways to repeat exams. They're held monthly for 10
# years, their passes last 3 months, and each needs all those before it.
set -eu
calendar=$(cat "$(dirname "$0")/calendar.awk")

echo 'candidate,date,exam,result,missed_by,until' > results.csv
printf 'candidate,stay_ends\nAna,2034-12-31\n' > candidates.csv

# Takes the number of exams, the attempt limit of each, and what the report should say.
expect() {
  awk -v exams="$1" -v limit="$2" "$calendar"'
  BEGIN {
    printf "{\"qualification\": \"Nurse\", \"required\": [\"e%d\"], \"exams\": [", exams
    for (exam = 1; exam <= exams; exam++) {
      printf "%s{\"name\": \"e%d\", \"valid_months\": 3, ", (exam > 1 ? "," : ""), exam
      printf "\"attempt_limit\": %s, \"prerequisites\": [%s], \"sittings\": %s}", limit, earlier, monthly()
      earlier = earlier (exam > 1 ? "," : "") "\"e" exam "\""
    }
    print "]}"
  }' > programme.json

  timeout 20 "$PROGRAM" programme.json candidates.csv results.csv --on 2027-01-08 > out ||
    { echo "with $1 exams and a limit of $2, it failed or took too long"; exit 1; }
  grep -qF -- "$3" out || { echo "with $1 exams and a limit of $2, expected '$3' in:"; cat out; exit 1; }
}

# A pass in e1 covers the next two sittings, and seven exams need it, so it takes four.
expect 8 4 'Nurse takes two or more further passes in one exam. One way:'
expect 8 3 'too few attempts are left to renew a pass that would expire'

# With 12 exams it takes six. Ruling out every way to do it in five would take many minutes.
expect 12 6 'Nurse takes two or more further passes in one exam. One way:'
expect 12 5 'repeating exams might do, but there are too many ways to check against the attempt limits'

# With no limit, 24 exams make a way of about 100 sittings, and each is checked for being needed.
expect 24 null 'Nurse takes two or more further passes in one exam. One way:'
