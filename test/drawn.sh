#!/bin/sh
# Runs the built program on 200 large programmes, and expects a page from each within seconds. They
# have up to 16 exams, with attempt limits, passes that expire and up to 10 years of sittings.
set -eu

echo 'candidate,date,exam,result,missed_by,until' > results.csv
printf 'candidate,stay_ends\nAna,2035-06-01\n' > candidates.csv

for seed in $(seq 200); do
  # It has its own generator, since each awk's rand gives different numbers.
  awk -v state="$seed" '
    function below(n) { state = state * 48271 % 2147483647; return int(state / 256) % n }
    BEGIN {
      below(1)
      exams = 9 + below(8)
      percent_needed = 10 + below(91)
      shortest_life = 3 * (1 + below(4))
      split("1 1 3 6 12", gaps)
      printf "{\"qualification\": \"Nurse\", \"exams\": ["
      for (exam = 1; exam <= exams; exam++) {
        printf "%s{\"name\": \"e%d\", \"attempt_limit\": %d, ", (exam > 1 ? "," : ""), exam, 1 + below(6)
        printf "\"valid_months\": %d, \"prerequisites\": [", shortest_life * (1 + below(3))
        for (earlier = 1; earlier < exam - 1; earlier++)
          if (below(100) < percent_needed) printf "\"e%d\",", earlier
        if (exam > 1) printf "\"e%d\"", exam - 1
        printf "], \"sittings\": ["
        gap = gaps[1 + below(5)]
        day = 1 + below(28)
        for (month = below(gap); month < 120; month += gap)
          printf "%s\"%d-%02d-%02d\"", (month >= gap ? "," : ""), 2027 + int(month / 12), month % 12 + 1, day
        printf "]}"
        if (exam < exams && below(2)) required = required "\"e" exam "\","
      }
      printf "], \"required\": [%s\"e%d\"]}\n", required, exams
    }' > programme.json

  timeout 20 "$PROGRAM" programme.json candidates.csv results.csv --on 2027-01-08 > out ||
    { echo "programme $seed failed or took too long"; exit 1; }
  grep -qE '^(Still to pass for Nurse|No route to Nurse|Nurse takes two or more)' out ||
    { echo "programme $seed has no outlook:"; cat out; exit 1; }
done
