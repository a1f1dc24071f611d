// The command that drives the library in passes/.
import cli
import io
import system
import time { Date }
import ./inputs { Candidate, Invalid }
import ./passes/position { Position }
import ./report
import ./summary

// Shows what each candidate may sit next, and which sittings are her last chances.
data Options {
  programme: cli.File,   // the rules and sitting dates, as JSON
  candidates: cli.File,  // CSV with the columns candidate and stay_ends
  results: cli.File,     // CSV with the columns candidate, date, exam, result, missed_by and until
  on: Date?,             // report as of this day, and not today in Japan
  only: Text?,           // report on just this candidate
  summary: Bool,         // print one line for each candidate, with the most urgent first
}

Options is cli.Cli {
  programme as "PROGRAMME"
  candidates as "CANDIDATES"
  results as "RESULTS"
  on as "--on DATE"
  only as "--only NAME"
}

fn read_file<T: Owned>(file: cli.File, parse: fn(Str) -> T fails Invalid) -> T {
  text = io.read_text(file.path()) catch e { fail Invalid { message: e.unquoted() } }
  parse(text) catch e { fail Invalid { message: "{file.path()}: {e.message}" } }
}

fn chosen_candidates(options: Options) -> List<Candidate> {
  var candidates = read_file(options.candidates, text => inputs.read_candidates(text))
  read_file(options.results, text => inputs.add_results(edit candidates, text))
  name = options.only else return candidates.values()
  [candidates.get(name) else fail Invalid { message: "no candidate is named {name}" }]
}

// Sittings and stays go by Japan's calendar, wherever the coordinator is. Its clocks never change.
fn date_in_japan() -> Date { time.date(Clock.now() + 9h) }

fn complain(exit_code: u8, message: Str) -> u8 {
  io.report(exit_code, "exam-passes: {system.unquoted_line(message)}")
}

// A history that breaks the rules holds up only that candidate's report.
fn run(options: Options) -> u8 {
  rules = Frozen.of(read_file(options.programme, text => inputs.read_programme(text)))
  today = options.on else date_in_japan()
  var exit_code: u8 = 0, separator = "", lines = List<summary.Line>()
  for candidate in chosen_candidates(options) {
    found = Position(rules, candidate.stay_ends, candidate.history, today) catch refused {
      exit_code = complain(1, "{candidate.name}: {refused}")
      continue
    }

    if options.summary {
      lines.push(summary.Line(candidate.name, rules, found.ahead))
    } else {
      Console.print(separator + report.page(candidate, found).trim_end())
      separator = "\n"
    }
  }

  if options.summary { Console.print(summary.text(today, lines)) }
  exit_code
}

fn main() -> u8 {
  options = cli.read<Options>("exam-passes") catch e { return cli.report(e) }
  run(options) catch e { complain(2, e.message) }
}
