// The ways in which a candidate's awaited results could turn out. Each is judged by `Standing.new`,
// as a history with those results entered, so no rule of the programme is repeated here.
import time { Date }
import ./outlook { Outlook }
import ./programme { Programme }
import ./standing { Entry, RefusedEntry, Standing }

const max_awaited = 4

// A narrow failure is one that earns the near miss's extension. A sitting is void if the earlier
// choices wouldn't have allowed it.
pub type Choice = passed | narrowly_failed | failed | void

pub data Supposition { date: Date, exam: Text, choice: Choice }

// What would be so if each awaited result went as `choices` says. None of it is known to be so.
pub data PossibleOutcome {
  choices: List<Supposition>,  // By date, and then in the programme's order.
  standing_if_so: Standing,
  outlook_if_so: Outlook,
}

pub type RefusedHistory =
  | not_allowed(RefusedEntry)
  | rests_on_awaited(Entry)  // One outcome doesn't allow this, and another allows all her entries.
  | too_many_awaited(Int)

pub RefusedHistory is Shown {
  fn text(self) -> Text {
    match self {
      :not_allowed(refused) => "{refused}"
      :rests_on_awaited(entry) => "{entry.exam} on {entry.date}: it rests on an awaited result"
      :too_many_awaited(count) => "{count} results are awaited, and at most {max_awaited} may be"
    }
  }
}

// Returns every outcome, with the first choice varying slowest. If nothing is awaited through
// `today`, there's just one, which has no choices.
internal fn of(
  programme: Frozen<Programme>,
  stay_ends: Date,
  history: [Entry],
  today: Date,
) -> List<PossibleOutcome> fails RefusedHistory {
  // Each outcome is just what she gets once its results are entered and its void lines removed.
  claim if succeeds {
    every each in result {
      identical(
        each.standing_if_so,
        Standing(programme, stay_ends, entered(history, each.choices), today),
      ) and identical(each.outlook_if_so, outlook.of(each.standing_if_so))
    }
  }

  // It has one choice for each awaited result that counts.
  claim if succeeds {
    every each in result {
      each.choices.size == history.count(entry => entry.outcome is :awaited and entry.date <= today)
    }
  }

  claim if succeeds { not result.is_empty() }
  claim if succeeds
      and history.count(entry => entry.outcome is :awaited and entry.date <= today) == 0 {
    result.size == 1
  }

  awaited = history
    .filter(entry => entry.outcome is :awaited and entry.counts_on(today))
    .sorted_by(
      entry => (entry.date, programme.exams.position(entry.exam) else programme.exams.size)
    )
  if awaited.size > max_awaited { fail RefusedHistory.too_many_awaited(awaited.size) }

  var tree = Tree { programme, stay_ends, history }
  for at, sitting in awaited {
    invariant not tree.branches.is_empty() and (at > 0 or tree.branches.size == 1)
    invariant every branch in tree.branches { branch.size == at }

    tree.branch_at(sitting)
  }

  var allowed = List<(List<Supposition>, Standing)>(), refusals = List<RefusedEntry>()
  for at, choices in tree.branches {
    invariant allowed.size + refusals.size == at
    invariant every each in allowed { each.0.size == awaited.size }
    invariant every each in allowed {
      identical(each.1, Standing(programme, stay_ends, entered(history, each.0), today))
    }

    found = Standing(programme, stay_ends, entered(history, choices), today) catch refused {
      refusals.push(refused)
      continue
    }

    allowed.push((choices, found))
  }

  if fault(tree.always_void, refusals, not allowed.is_empty()) is some(reason) { fail reason }
  allowed.map(((choices, found)) => PossibleOutcome {
    choices,
    standing_if_so: found,
    outlook_if_so: outlook.of(found),
  })
}

// Returns her history as it would be with these results entered, and no other awaited lines.
fn entered(history: [Entry], choices: [Supposition]) -> List<Entry> {
  history.filter(entry => entry.outcome is not :awaited) + choices.filter_map(each => each.entry())
}

fn Supposition.entry(self) -> Entry? {
  outcome: standing.Outcome = match @choice {
    :passed => :passed
    :narrowly_failed => :failed(1)  // One point is within every near miss's margin.
    :failed => :failed(none)
    :void => return none
  }

  Entry { date: @date, exam: @exam, outcome }
}

// The choices that have been made so far.
type Tree {
  programme: Frozen<Programme>,
  stay_ends: Date,
  history: [Entry],
  branches: List<List<Supposition>> = [[]],
  always_void: RefusedEntry? = none,  // The first sitting that no branch allows.
}

// Gives each branch its choices for one more sitting. The sittings have to come in order of date.
fn Tree.branch_at(edit self, sitting: Entry) {
  claim if succeeds { @branches.size >= (old @branches).size }
  claim if succeeds {
    every branch in @branches {
      any earlier in old @branches { branch.size == earlier.size + 1 }
    }
  }

  var longer = List<List<Supposition>>(), first_refusal: RefusedEntry? = none, is_allowed = false
  for at, earlier in @branches {
    invariant longer.size >= at

    choices = @choices_after(earlier, sitting) catch refused {
      // If another entry was refused, that happens again when the whole branch is judged.
      if refused.entry.date == sitting.date and refused.entry.exam == sitting.exam {
        if refused.reason is :already_recorded { fail RefusedHistory.not_allowed(refused) }
        first_refusal = first_refusal else refused
      }

      longer.push(supposing(earlier, sitting, :void))
      continue
    }

    is_allowed = true
    for choice in choices { longer.push(supposing(earlier, sitting, choice)) }
  }

  @branches = longer
  if not is_allowed { @always_void = @always_void else first_refusal }
}

// Fails as a pass at this sitting would, or at an earlier entry that these choices don't allow.
fn Tree.choices_after(self, earlier: [Supposition], sitting: Entry) -> List<Choice> {
  if_passed = @standing_on(sitting.date, supposing(earlier, sitting, :passed))
  if_narrow = @standing_on(sitting.date, supposing(earlier, sitting, :narrowly_failed))
  if if_narrow.progress(sitting.exam).extensions > if_passed.progress(sitting.exam).extensions {
    [:passed, :narrowly_failed, :failed]
  } else {
    [:passed, :failed]
  }
}

// Later excuses are left out, or a fault in one would make this sitting seem void.
fn Tree.standing_on(self, date: Date, choices: [Supposition]) -> Standing {
  so_far = entered(@history, choices).into_filtered(entry => entry.date <= date)
  Standing(@programme, @stay_ends, so_far, date)
}

fn supposing(earlier: [Supposition], sitting: Entry, choice: Choice) -> List<Supposition> {
  earlier + [Supposition { date: sitting.date, exam: sitting.exam, choice }]
}

// Says why a history is refused, if it is. `refusals` has the entry at which each outcome stopped,
// for those that did.
fn fault(
  always_void: RefusedEntry?,
  refusals: [RefusedEntry],
  is_any_allowed: Bool,
) -> RefusedHistory? {
  if is_any_allowed and refusals.min_by(refused => refused.entry.date) is some(first) {
    // A later sitting may seem always void only because the outcomes that allow it stopped here.
    is_void_first = always_void is some(void) and void.entry.date < first.entry.date
    if not is_void_first { return :rests_on_awaited(first.entry) }
  }

  // An entry that a longer outcome got past isn't the one to mend.
  :not_allowed(try (always_void else refusals.max_by(refused => refused.entry.date)))
}
