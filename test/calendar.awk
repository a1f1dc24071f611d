# The scripts here put this in front of their own awk programs.

# Returns the 15th of each month from 2026 through 2035, as a JSON list.
function monthly(  month, dates) {
  for (month = 0; month < 120; month++)
    dates = dates sprintf("%s\"%d-%02d-15\"", (month ? "," : ""), 2026 + int(month / 12), month % 12 + 1)
  return "[" dates "]"
}
