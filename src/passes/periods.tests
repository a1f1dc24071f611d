import ./samples { day }

expect last_day(day("2026-07-05"), 24) == day("2028-07-04")
expect last_day(day("2026-01-01"), 12) == day("2026-12-31")
expect last_day(day("2028-02-29"), 12) == day("2029-02-28")
expect last_day(day("2027-01-28"), 1) == day("2027-02-27")
expect last_day(day("2027-01-31"), 1) == day("2027-02-28")

expect extended(day("2027-06-14"), 12) == day("2028-06-14")
expect extended(day("2027-02-28"), 12) == day("2028-02-29")
expect extended(day("2027-04-30"), 1) == day("2027-05-31")

test "a period that runs past the calendar lasts for good" {
  expect last_day(day("9999-06-01"), 12) == for_good
  expect last_day(day("2027-01-01"), Int.max_value()) == for_good
  expect extended(for_good, 1) == for_good
}

// The search for a route depends on this.
test "a period that begins later never ends earlier" {
  months = each(1, 2, 11, 12, 24, 48)
  days = day("2027-01-01").through(day("2029-01-01"))
  for at in 1..days.size {
    expect last_day(days[at - 1], months) <= last_day(days[at], months)
  }
}
