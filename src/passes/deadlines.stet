// With no route, there's no end to work back from. But more dates or an extension may yet open one,
// so she's still told when something runs out between an exam's open sitting and its next. That
// sitting is a deadline (rule 7 in NOTES.md). It has the form of a LastChance, but meeting it
// doesn't mean that she can qualify.
part of outlook

fn deadlines_of(standing: Standing) -> List<LastChance> {
  claim every deadline in result { is_deadline(standing, deadline) }
  claim every _, exam in standing.programme.exams { warns_of_all(standing, result, exam) }

  var deadlines = List<LastChance>()
  for name, exam in standing.programme.exams {
    invariant every deadline in deadlines { is_deadline(standing, deadline) }
    invariant every other, done in standing.programme.exams {
      _rest.has(other) or warns_of_all(standing, deadlines, done)
    }

    if standing.has_valid_pass(name, standing.today) { continue }
    spec earlier = deadlines
    open = standing.open_sittings(exam)
    for at, date in open {
      invariant earlier.is_prefix_of(deadlines)
      invariant every deadline in deadlines { is_deadline(standing, deadline) }
      invariant every done in open[..at] { warns_of(standing, deadlines, exam, done) }

      if loss_after(standing, exam, date) is some(loss) {
        deadlines.push(LastChance { date, to_pass: :exam(name), loss })
      }
    }
  }

  deadlines
}

fn loss_after(standing: Standing, exam: Exam, date: Date) -> Loss? {
  proved require is_rising(exam.sittings)
  claim (result is not none) == runs_out_after(standing, exam, date)
  claim if result is some(loss) { is_loss_after(standing, exam, date, loss) }

  next = try exam.sittings.first_where(sitting => sitting > date)
  prove exam.sittings.has(next) and every later in exam.sittings { later <= date or later >= next }
  prove every name: Text {
    pass_ends_first(standing, exam, date, name)
      == (standing.has_valid_pass(name, date) and not standing.has_valid_pass(name, next))
  }

  if next > standing.stay_ends { return :blocked(:stay_ends(exam.name)) }

  required = standing.programme.required
  lost = standing.programme.exams.keys().filter(name => {
    is_needed = exam.prerequisites.has(name) or (required.has(exam.name) and required.has(name))
    is_needed and standing.has_valid_pass(name, date) and not standing.has_valid_pass(name, next)
  })

  if lost.is_empty() { none } else { :passes_expire(lost) }
}

// She may take this sitting as things stand, and its loss comes before the exam is held again.
spec fn is_deadline(standing: Standing, deadline: LastChance) -> Bool {
  deadline.to_pass is :exam(name)
    and standing.programme.exams.get(name) is some(exam)
    and is_open_and_unpassed(standing, exam, deadline.date)
    and runs_out_after(standing, exam, deadline.date)
    and is_loss_after(standing, exam, deadline.date, deadline.loss)
}

spec fn warns_of_all(standing: Standing, deadlines: [LastChance], exam: Exam) -> Bool {
  every date in exam.sittings { warns_of(standing, deadlines, exam, date) }
}

spec fn warns_of(standing: Standing, deadlines: [LastChance], exam: Exam, date: Date) -> Bool {
  not (is_open_and_unpassed(standing, exam, date) and runs_out_after(standing, exam, date))
    or any deadline in deadlines {
      deadline.to_pass == :exam(exam.name) and deadline.date == date
    }
}

spec fn is_open_and_unpassed(standing: Standing, exam: Exam, date: Date) -> Bool {
  date >= standing.today
    and standing.may_sit(exam, date)
    and not standing.has_valid_pass(exam.name, standing.today)
}

// The exam is listed again after `date`, but her stay or a pass that it needs ends first.
spec fn runs_out_after(standing: Standing, exam: Exam, date: Date) -> Bool {
  (any later in exam.sittings { later > date })
    and (stay_ends_first(standing, exam, date) or any name: Text {
      is_needed_with(standing, exam, name) and pass_ends_first(standing, exam, date, name)
    })
}

spec fn is_loss_after(standing: Standing, exam: Exam, date: Date, loss: Loss) -> Bool {
  if stay_ends_first(standing, exam, date) {
    return loss is :blocked(:stay_ends(name)) and name == exam.name
  }

  loss is :passes_expire(names) and every name: Text {
    names.has(name)
      == (is_needed_with(standing, exam, name) and pass_ends_first(standing, exam, date, name))
  }
}

spec fn stay_ends_first(standing: Standing, exam: Exam, date: Date) -> Bool {
  every later in exam.sittings { later <= date or later > standing.stay_ends }
}

spec fn pass_ends_first(standing: Standing, exam: Exam, date: Date, name: Str) -> Bool {
  standing.has_valid_pass(name, date)
    and every later in exam.sittings { later <= date or not standing.has_valid_pass(name, later) }
}

// It's a prerequisite of the exam, or the qualification requires them both.
spec fn is_needed_with(standing: Standing, exam: Exam, name: Str) -> Bool {
  required = standing.programme.required
  standing.programme.exams.has(name)
    and (exam.prerequisites.has(name) or (required.has(exam.name) and required.has(name)))
}
