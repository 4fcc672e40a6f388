// These tests, and those in commands/, run the real main on a simulated machine. This file has the
// funnels and helpers that they share, and the tests of the help and of the tool as a whole.
import server/scenarios { CommandResult, run_command, start_command, write_file }

// Multiplying the rates says that 1/4 of the leads are won, but those who return make it 1/3.
pub const looping = """
  outcome Won
  outcome Lost
  Lead -> Demo: 50
  Lead -> Lost: 50
  Demo -> Won: 25
  Demo -> Lead: 25
  cost Lead: 3
  cost Demo: 30
  """

pub const snagged = """
  outcome Won
  Lead -> Won: 2
  Lead -> Legal: 1
  Lead -> Ping: 1
  Ping -> Pong: 1
  Pong -> Ping: 1
  cost Legal: 8
  cost Won: 10
  """

pub const chasing = """
  outcome Big
  outcome Small
  outcome Lost
  Lead -> Big: 1
  Lead -> Small: 2
  Lead -> Lost: 3
  Lead -> Lead: 1
  Trial -> Big: 1
  Trial -> Chase: 1
  Chase -> Chase: 4
  cost Lead: 30
  cost Chase: 1
  cost Big: 10
  value Big: 100
  value Small: 20.50
  leads Lead: 5
  leads Trial: 3
  """

pub const quarter = """
  outcome Won
  outcome Lost
  Lead -> Sales demo: 40
  Lead -> Lost: 60
  Sales demo -> Won: 10
  Sales demo -> Lead: 10
  Sales demo -> Lost: 20
  cost Lead: 5
  cost Sales demo: 80
  value Won: 1500
  leads Lead: 100
  leads Sales demo: 7
  """

pub const costly_trap = """
  outcome Won
  outcome Lost
  Lead -> Won: 3
  Lead -> Lost: 3
  Lead -> Legal: 1
  Lead -> Email: 1
  Email -> Call: 2
  Call -> Email: 5
  cost Lead: 4
  cost Call: 2
  cost Won: 16
  """

pub const mixed_case = """
  # Names ignore case, and a repeated move is added up.
  outcome Won
  outcome Lost
  Lead -> Demo: 20
  lead -> DEMO: 10
  Lead -> Lost: 30
  Demo -> Won: 10
  Demo -> Lead: 20
  cost lead: 6
  cost Demo: 12
  """

pub const software: Str = embed "../examples/software.funnel"

pub fn with_tool(scene: fn()) {
  scenarios.run(main, autostart: false, files: [("looping", looping), ("snagged", snagged)], scene)
}

pub fn printed(text: Str) -> CommandResult { CommandResult { stdout: "{text}\n" } }

pub fn refused(exit_code: u8, message: Str) -> CommandResult {
  CommandResult { exit_code, stderr: "leads: {message}\n" }
}

const readme: Str = embed "../README.md"

test "each example in README.md has its command's whole output" with scenarios {
  examples = readme.split_text("\n    $ tmp/leads ").list()[1..]
  expect examples.size == 6
  with_tool(() => {
    write_file("examples/software.funnel", software)
    for example in examples {
      lines = example.lines()
      end = lines[1..].find_where(line => not line.is_empty() and not line.starts_with("    "))
        else panic("a paragraph follows it")
      shown = lines[1..end].map(line => "{line.trim_prefix("    ")}\n").join("")
      answer = run_command(lines[0])
      expect answer.exit_code == 0 and answer.stderr + answer.stdout == shown
    }
  })
}

test "steps and target take a start and an outcome" with scenarios {
  with_tool(() => {
    options = "--from Demo --outcome Lost --exact"
    today = "Today, 1/3 of leads from Demo end in Lost, at a cost of 126 each."
    expect run_command("steps looping --by 25% {options}") == printed("""
      {today}
      With one rate moved by 25% the way that helps, best first:

      Step          Rate  New rate  Lost   Gain  Cost per Lost  Lost at 0%  Lost at 100%
      Demo -> Won    1/2       1/4   3/5  +4/15             86           1             0
      Demo -> Lead   1/2       3/4   3/5  +4/15             86           0             1
      Lead -> Demo   1/2       1/4   3/7  +2/21             84         1/2             0
      Lead -> Lost   1/2       3/4   3/7  +2/21             84           0           1/2
      """)
    expect run_command("target looping --step Demo->Won --share 60% {options}") == printed("""
      {today}
      The target of 60% is reachable.
      Demo -> Won has to fall from 1/2 to 1/4 (-1/4).
      Then 3/5 of leads from Demo end in Lost, at a cost of 86 each.
      """)
  })
}

test "values and leads change nothing in solve, plain steps or target" with scenarios {
  with_tool(() => {
    priced = "leads Demo: 7\nvalue Lost: 90\n{looping}"
    for command in ["solve -", "steps -", "target - --step Lead->Demo --share 40%"] {
      expect run_command(command, input: priced) == run_command(command, input: looping)
    }
  })
}

test "the help has the lines, the command and the option for money" with scenarios {
  with_tool(() => {
    help = run_command("--help").stdout
    expect ["value Won: 1500", "leads Demo: 40", "forecast FILE"].all(text => help.contains(text))
    expect run_command("steps --help").stdout.contains("--profit")
  })
}

test "the help has --csv" with scenarios {
  with_tool(() => {
    expect run_command("{each("", "solve ", "steps ", "forecast ")}--help").stdout.contains("--csv")
  })
}

test "a reader that goes away ends the tool with 141" with scenarios {
  with_tool(() => {
    process = start_command("solve looping")
    process.close_output()
    expect process.wait_for_exit(1m) == 141
  })
}
