// The entries of a candidate's history: which of them count, and in what order.
part of standing

pub type Outcome =
  | passed
  | failed(missed_by: Positive?)  // The points that she lacked, if they're known.
  | absent
  | excused
  | exempt(until: Date?)  // This counts as a pass. It's dated when it was granted, on any day.
  // She sat, and the result isn't out. A Standing refuses this, since it holds only facts.
  | awaited

pub data Entry { date: Date, exam: Text, outcome: Outcome }

// An entry after today is left out. But an absence can be excused in advance, so that counts
// whatever its date.
pub fn Entry.counts_on(self, today: Date) -> Bool { @date <= today or @outcome is :excused }

// Returns the entries that count, in the order in which they take effect.
fn in_order(history: [Entry], today: Date) -> List<Entry> {
  claim is_permutation(result, counted(history, today))
  claim every entry in result { entry.date <= today or entry.outcome is :excused }
  claim every at in 0..result.size {
    every earlier in 0..at { result[earlier].date <= result[at].date }
  }

  // On one day, exemptions come first, and then passes.
  claim every at, entry in result {
    every earlier in result[..at] {
      earlier.date < entry.date or match entry.outcome {
        :exempt(_) => earlier.outcome is :exempt(_)
        :passed => earlier.outcome is :exempt(_) | :passed
        :failed(_) | :absent | :excused | :awaited => true
      }
    }
  }

  history.filter(entry => entry.counts_on(today)).sorted_by(entry => order(entry))
}

// Entries of one day are put in a fixed order, so that the order of the history never matters.
// Passes come before failures, so a near miss extends a pass from the same day.
fn order(entry: Entry) -> (Date, Int, Str) {
  rank = match entry.outcome {
    :exempt(_) => 0
    :passed => 1
    :failed(_) | :absent | :excused | :awaited => 2
  }

  (entry.date, rank, entry.exam[..])
}
