// The command line of `leads`. Only this module reads and prints.
import cli
import io
import system
import ./advice
import ./forecast
import ./funnel { Funnel, Step }
import ./layout { Answer, Layout, Output }
import ./notation
import ./percent { Percent }
import ./report
import ./scores { Goal }
import ./style { Style }

// Solves a sales funnel with return paths exactly. Its file has lines like these:
//
//   Lead -> Demo: 400    how many times that move was made
//   cost Demo: 80        what one visit costs
//   outcome Won          a final outcome
//   value Won: 1500      what one lead brings by ending in that outcome
//   leads Demo: 40       how many leads are in that stage now
data Options {
  from: Text?,     // where leads start (default: where the first move is from)
  outcome: Text?,  // the outcome that you want (default: the first)
  places: u8 = 2,  // how many decimal places to print
  exact: Bool,     // print fractions, with no rounding
  csv: Bool,       // print just the table, for a spreadsheet (not with target or --exact)
  command: Command,
}

Options is cli.Cli {
  from as "--from STAGE", outcome as "--outcome NAME", command as "COMMAND"
}

fn Options.style(self) -> Style {
  if @exact { :exact } else { :rounded(@places) }
}

fn Options.layout(self) -> Layout {
  if @csv { :csv } else { :text }
}

type Command =
  | solve(file: cli.FileOrDash)  // show each stage's eventual outcomes, visits and cost
  | steps(file: cli.FileOrDash, StepsOptions)  // rank the value of raising or cutting each rate
  | target(file: cli.FileOrDash, TargetOptions)  // find the rate that one step needs for a target
  // show what your leads will bring in (takes no --from or --outcome)
  | forecast(file: cli.FileOrDash)

fn Command.file(self) -> cli.FileOrDash {
  (:solve(file) | :steps(file, _) | :target(file, _) | :forecast(file)) = self
  file
}

// A command follows the leads from one start, or else counts all of them, wherever they are now.
// `asked_by` is the word on the command line that asks for that.
type Scope = one_start | all_leads(asked_by: Text)

fn Command.scope(self) -> Scope {
  match self {
    :steps(_, steps) if steps.profit => :all_leads("--profit")
    :forecast(_) => :all_leads("forecast")
    :solve(_) | :steps(_, _) | :target(_, _) => :one_start
  }
}

data StepsOptions {
  by: Percent?,  // how many points to move each rate, the way that helps (default: 1%)
  profit: Bool,  // rank by the profit of the leads that you have now (takes no --from or --outcome)
}

StepsOptions is cli.Cli { by as "--by PERCENT" }

fn StepsOptions.points(self) -> Percent { @by else percent.one_point() }

data TargetOptions {
  step: Text,      // the step to change, in quotes, as in "Demo -> Won"
  share: Percent,  // the share of leads that should end in the outcome, as in 12%
}

TargetOptions is cli.Cli { step as "--step STEP", share as "--share PERCENT" }

// The ways that a run can fail. Each one holds the message for the user.
type Failure = bad_funnel(Text) | bad_request(Text) | write_failed(Text)

fn read_funnel(file: cli.FileOrDash) -> Funnel {
  bytes = io.reader_or_stdin(file.path()).read_all() catch e { fail Failure.bad_request("{e}") }
  text = bytes.utf8() else fail Failure.bad_funnel("the funnel isn't UTF-8 text")
  notation.parse(text) catch mistake { fail Failure.bad_funnel(mistake.message()) }
}

fn find_place(funnel: Funnel, name: Str) -> Size {
  funnel.find(name) else fail Failure.bad_request("the funnel has nothing called '{name}'")
}

fn find_stage(funnel: Funnel, name: Str) -> Size {
  place = find_place(funnel, name)
  if funnel.is_outcome(place) {
    fail Failure.bad_request("'{name}' is an outcome, not a stage")
  }

  place
}

fn find_outcome(funnel: Funnel, name: Str) -> Size {
  place = find_place(funnel, name)
  if not funnel.is_outcome(place) {
    fail Failure.bad_request("'{name}' is a stage, not an outcome")
  }

  place
}

fn find_step(funnel: Funnel, text: Str) -> Step {
  named = notation.parse_step(text) catch _ {
    fail Failure.bad_request("--step takes two names and an arrow, in quotes: 'Demo -> Won'")
  }

  Step { from: find_stage(funnel, named.from), to: find_place(funnel, named.to) }
}

// By default, it's the first stage and the first outcome.
fn find_goal(funnel: Funnel, options: Options) -> Goal {
  start = if options.from is some(name) { find_stage(funnel, name) } else { funnel.outcome_count }
  outcome = if options.outcome is some(name) { find_outcome(funnel, name) } else { 0 }
  Goal { start, outcome }
}

// Refuses options that don't go together, whatever the funnel is.
fn refuse_conflicts(options: Options) {
  if options.csv { refuse_csv(options) }
  if options.command.scope() is :all_leads(asked_by) { refuse_goal(options, asked_by) }
}

// `request` is about all of the leads and outcomes, so it can't be given one of either.
fn refuse_goal(options: Options, request: Str) {
  var given = List<Text>()
  if options.from is not none { given.push("--from") }
  if options.outcome is not none { given.push("--outcome") }
  if given.is_empty() { return }
  fail Failure.bad_request(
    "{request} counts all of your leads and outcomes, so it can't take {given.join(" or ")}"
  )
}

fn refuse_csv(options: Options) {
  if options.command is :target(_, _) {
    fail Failure.bad_request("target has no table, so it can't take --csv")
  }

  if options.exact {
    fail Failure.bad_request("--csv can't take --exact, as a spreadsheet would read 1/2 as a date")
  }
}

fn require_lines(funnel: Funnel, needs_value: Bool) {
  var lacks = List<Text>(), lines = List<Text>()
  if forecast.stages_with_leads(funnel).is_empty() {
    lacks.push("no stage has more than 0 leads")
    lines.push("a line such as 'leads Demo: 40'")
  }

  if needs_value and not funnel.has_values() {
    lacks.push("no outcome has a value")
    lines.push("a line such as 'value Won: 1500'")
  }

  if lacks.is_empty() { return }
  fail Failure.bad_funnel("{lacks.join(", and ")}. Add {lines.join(", and ")}")
}

fn answer(funnel: Funnel, goal: Goal, options: Options) -> Answer {
  style = options.style()
  match options.command {
    :solve(_) => report.solution(funnel, goal, style)
    :steps(_, steps) if steps.profit => {
      require_lines(funnel, needs_value: true)
      report.profit_steps(funnel, steps.points(), style)
    }
    :steps(_, steps) =>
      report.steps(funnel, goal, steps.points(), style, options.layout().gain_unit)
    :target(_, target) => {
      step = find_step(funnel, target.step)
      :no_table(advice.verdict(funnel, goal, step, target.share, style))
    }
    :forecast(_) => {
      require_lines(funnel, needs_value: false)
      report.pipeline(funnel, style)
    }
  }
}

fn print(output: Output) {
  if not output.aside.is_empty() { io.print_error(output.aside.join("\n")) }
  match output.ending {
    :printed(text) => io.with_stdout(add => add(text)) catch e {
      fail Failure.write_failed("the output is incomplete: {e.text()}")
    }
    :refused(reason) => fail Failure.bad_funnel(reason)
  }
}

fn run(options: Options) {
  refuse_conflicts(options)
  funnel = read_funnel(options.command.file())
  goal = find_goal(funnel, options)
  start: Size? = if options.command.scope() is :one_start { goal.start } else { none }
  print(options.layout().arrange(report.warnings(funnel, start), answer(funnel, goal, options)))
}

// Prints the message on standard error, with any control characters escaped, and returns the code.
fn report_error(exit_code: u8, message: Str) -> u8 {
  io.report(exit_code, "leads: {system.unquoted_line(message)}")
}

fn main() -> u8 {
  options = cli.read<Options>("leads") catch e { return cli.report(e) }
  run(options) catch failure {
    return match failure {
      :bad_funnel(message) => report_error(1, message)
      :bad_request(message) => report_error(2, message)
      :write_failed(message) => report_error(3, message)
    }
  }

  0
}
