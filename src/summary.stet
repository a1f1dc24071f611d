// Lists a cohort with one line for each candidate, and the most urgent first.
import time { Date }
import ./passes/position { Ahead }
import ./passes/programme { Programme }
import ./passes/urgency { Urgency }
import ./report

pub data Line { name: Text, urgency: Urgency, is_awaited: Bool }

pub fn Line.new(name: Str, programme: Programme, ahead: Ahead) -> Line {
  Line { name, urgency: urgency.of(programme, ahead), is_awaited: ahead is :awaiting(_) }
}

// Candidates who tie keep the order that they have in `lines`.
pub fn text(today: Date, lines: [Line]) -> Text {
  rows = most_urgent_first(lines).map(line => row(line))
  (["Summary on {today}"] + report.indented(rows)).join("\n")
}

fn most_urgent_first(lines: [Line]) -> List<Line> {
  // Nobody's line is lost or repeated.
  claim is_permutation(result, lines)
  claim every at in 0..result.size {
    every earlier in 0..at { may_precede(result[earlier].urgency, result[at].urgency) }
  }

  lines.sorted_by(line => line.urgency.rank())
}

spec fn may_precede(first: Urgency, second: Urgency) -> Bool {
  match first {
    :no_route | :no_route_if(_) => true
    :needs_repeats => second is :needs_repeats | :last_chance(_, _) | :qualified
    :last_chance(date, _) =>
      second is :qualified or (second is :last_chance(later, _) and date <= later)
    :qualified => second is :qualified
  }
}

fn row(line: Line) -> List<Text> {
  [line.name, urgency_text(line.urgency) + if line.is_awaited { ", result awaited" } else { "" }]
}

fn urgency_text(need: Urgency) -> Text {
  match need {
    :no_route => "no route"
    :no_route_if(choices) => "no route if {report.choices_text(choices)}"
    :needs_repeats => "needs repeats"
    :last_chance(date, to_pass) => "last chance {date} {report.to_pass_text(to_pass)}"
    :qualified => "qualified"
  }
}
