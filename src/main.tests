// These tests run the real main on a simulated machine.
import server/scenarios { CommandResult, run_command, start_command, write_file }

// Multiplying the rates says that 1/4 of the leads are won, but those who return make it 1/3.
pub const looping = """
  outcome Won
  outcome Lost
  Lead -> Demo: 50
  Lead -> Lost: 50
  Demo -> Won: 25
  Demo -> Lead: 25
  cost Lead: 3
  cost Demo: 30
  """

pub const snagged = """
  outcome Won
  Lead -> Won: 2
  Lead -> Legal: 1
  Lead -> Ping: 1
  Ping -> Pong: 1
  Pong -> Ping: 1
  cost Legal: 8
  cost Won: 10
  """

pub fn with_tool(scene: fn()) {
  scenarios.run(main, autostart: false, files: [("looping", looping), ("snagged", snagged)], scene)
}

pub fn printed(text: Str) -> CommandResult { CommandResult { stdout: "{text}\n" } }

pub fn refused(exit_code: u8, message: Str) -> CommandResult {
  CommandResult { exit_code, stderr: "leads: {message}\n" }
}

test "solve counts the return paths" with scenarios {
  with_tool(() => {
    expect run_command("solve looping") == printed("""
      Where a lead ends up, and its average visits and cost on the way:

      From     Won    Lost  (stuck)  Visits   Cost  Cost per Won
      Lead  33.33%  66.67%    0.00%    2.00  24.00         72.00
      Demo  66.67%  33.33%    0.00%    2.00  42.00         63.00

      The average lead that starts at Lead:

      At    Visits  Cost per visit   Cost
      Lead    1.33            3.00   4.00
      Demo    0.67           30.00  20.00
      """)
  })
}

test "solve takes standard input, a start and an outcome, and prints fractions" with scenarios {
  with_tool(() => {
    expect run_command("solve - --from demo --outcome lost --exact", input: looping) == printed("""
      Where a lead ends up, and its average visits and cost on the way:

      From  Won  Lost  (stuck)  Visits  Cost  Cost per Lost
      Lead  1/3   2/3        0       2    24             36
      Demo  2/3   1/3        0       2    42            126

      The average lead that starts at Demo:

      At    Visits  Cost per visit  Cost
      Lead     2/3               3     2
      Demo     4/3              30    40
      """)
  })
}

test "steps ranks the value of moving each rate" with scenarios {
  with_tool(() => {
    expect run_command("steps looping --by 25%") == printed("""
      Today, 33.33% of leads from Lead end in Won, at a cost of 72.00 each.
      With one rate moved by 25% the way that helps, best first:

      Step            Rate  New rate     Won       Gain  Cost per Won  Won at 0%  Won at 100%
      Lead -> Demo  50.00%    75.00%  60.00%  +26.67 pt         68.00      0.00%      100.00%
      Lead -> Lost  50.00%    25.00%  60.00%  +26.67 pt         68.00    100.00%        0.00%
      Demo -> Won   50.00%    75.00%  42.86%   +9.52 pt         48.00      0.00%       50.00%
      Demo -> Lead  50.00%    25.00%  42.86%   +9.52 pt         48.00     50.00%        0.00%
      """)
    expect run_command("steps looping") == run_command("steps looping --by 1%")
    expect run_command("steps looping --by 0.5").exit_code == 2
    expect run_command("steps snagged").stdout.starts_with("Warning: Legal has no recorded exits")
  })
}

test "steps cuts a leak, and a way back that loses leads" with scenarios {
  with_tool(() => {
    leaky = """
      Lead -> Demo: 40
      Lead -> Lost: 60
      Demo -> Won: 10
      Demo -> Lead: 10
      Demo -> Lost: 20
      cost Lead: 5
      cost Demo: 80
      outcome Won
      outcome Lost
      """
    expect run_command("steps -", input: leaky) == printed("""
      Today, 11.11% of leads from Lead end in Won, at a cost of 370.00 each.
      With one rate moved by 1% the way that helps, best first:

      Step            Rate  New rate     Won      Gain  Cost per Won  Won at 0%  Won at 100%
      Demo -> Won   25.00%    26.00%  11.54%  +0.43 pt        355.77      0.00%       40.00%
      Lead -> Demo  40.00%    41.00%  11.42%  +0.31 pt        368.78      0.00%       33.33%
      Lead -> Lost  60.00%    59.00%  11.42%  +0.31 pt        368.78     33.33%        0.00%
      Demo -> Lost  50.00%    49.00%  11.36%  +0.25 pt        362.75     25.00%        0.00%
      Demo -> Lead  25.00%    24.00%  11.21%  +0.10 pt        365.13     13.33%        0.00%
      """)
  })
}

test "steps stops a cut at 0%, and raises a rate that makes no difference" with scenarios {
  with_tool(() => {
    delayed = """
      Lead -> Demo: 10
      Demo -> Won: 12
      Demo -> Demo: 7
      Demo -> Lost: 1
      Lead -> Lost: 0
      cost Demo: 60
      outcome Won
      outcome Lost
      """
    expect run_command("steps - --by 10%", input: delayed) == printed("""
      Today, 92.31% of leads from Lead end in Won, at a cost of 100.00 each.
      With one rate moved by 10% the way that helps, best first:

      Step             Rate  New rate      Won      Gain  Cost per Won  Won at 0%  Won at 100%
      Demo -> Lost    5.00%     0.00%  100.00%  +7.69 pt         95.00    100.00%        0.00%
      Demo -> Won    60.00%    70.00%   94.92%  +2.61 pt         85.71      0.00%      100.00%
      Lead -> Demo  100.00%   100.00%   92.31%   0.00 pt        100.00      0.00%       92.31%
      Demo -> Demo   35.00%    45.00%   92.31%   0.00 pt        118.18     92.31%        0.00%
      Lead -> Lost    0.00%     0.00%   92.31%   0.00 pt        100.00     92.31%        0.00%
      """)
  })
}

pub const software: Str = embed "../examples/software.funnel"

test "the example gives the answers that README.md shows" with scenarios {
  with_tool(() => {
    write_file("software", software)
    expect run_command("solve software").stdout
      .contains("Lead       9.41%  89.41%    1.18%    2.42   96.00       1020.00")
    expect run_command("steps software").stdout
      .contains("Demo -> Proposal   44.44%    45.44%  9.64%  +0.23 pt       1008.34")
    expect run_command("steps software").stdout.lines()[9].starts_with("Demo -> Lost ")
    expect run_command("steps software --profit").stdout
      .contains("Proposal -> Won    40.00%    41.00%  174550.50  109985.31  64565.19  +4122.68")
    expect run_command("target software --step Demo->Proposal --share 12%").stdout
      .contains("Demo -> Proposal has to rise from 44.44% to 55.35% (+10.91 pt).")
  })
}

test "forecast has a row for each stage with leads, and a total" with scenarios {
  with_tool(() => {
    expect run_command("forecast -", input: software) == printed("""
      Warning: Legal has no recorded exits, so its leads count as stuck.

      What becomes of the leads that you have now:

      From      Leads     Won    Lost  (stuck)    Revenue       Cost    Profit
      Lead       1000   94.12  894.12    11.76  141176.47   96000.00  45176.47
      Demo         40    8.35   30.60     1.05   12529.41    7975.00   4554.41
      Proposal     25   11.31   12.28     1.41   16957.72    6246.09  10711.63
      Total      1065  113.78  937.00    14.22  170663.60  110221.09  60442.51
      """)

    // The rows are in the order of the stages, and not of their `leads` lines.
    last_line = "leads Proposal: 25\n"
    write_file("reordered", last_line + software.replace(last_line, ""))
    expect run_command("forecast reordered") == run_command("forecast -", input: software)
  })
}

test "forecast rounds each row by itself, and needs a value for a profit" with scenarios {
  with_tool(() => {
    sources = """
      outcome Won
      outcome Lost
      Lead -> Won: 1
      Lead -> Lost: 1
      Webinar -> Lead: 1
      Referral -> Lead: 1
      Laed -> Lost: 1
      cost Lead: 2.50
      leads Lead: 1
      leads Webinar: 3
      leads Referral: 0
      """
    expect run_command("forecast - --places 0", input: sources) == printed("""
      Warning: no move leads to Laed, so check the spelling unless leads start there.

      What becomes of the leads that you have now:

      From     Leads  Won  Lost  (stuck)  Cost
      Lead         1    1     0        0     3
      Webinar      3    2     1        0     8
      Total        4    2     2        0    10
      """)
  })
}

pub const chasing = """
  outcome Big
  outcome Small
  outcome Lost
  Lead -> Big: 1
  Lead -> Small: 2
  Lead -> Lost: 3
  Lead -> Lead: 1
  Trial -> Big: 1
  Trial -> Chase: 1
  Chase -> Chase: 4
  cost Lead: 30
  cost Chase: 1
  cost Big: 10
  value Big: 100
  value Small: 20.50
  leads Lead: 5
  leads Trial: 3
  """

test "an endless cost makes the total's endless too" with scenarios {
  with_tool(() => {
    expect run_command("forecast - --exact", input: chasing) == printed("""
      Warning: leads circle forever in Chase, so they count as stuck.

      What becomes of the leads that you have now:

      From   Leads  Big  Small  Lost  (stuck)  Revenue     Cost        Profit
      Lead       5  5/6    5/3   5/2        0    235/2    550/3        -395/6
      Trial      3  3/2      0     0      3/2      150  endless  endless loss
      Total      8  7/3    5/3   5/2      3/2    535/2  endless  endless loss
      """)
  })
}

test "a value of 0 gives a profit, and the smallest loss has a minus sign" with scenarios {
  with_tool(() => {
    tiny = "outcome Won\nA -> Won: 1\ncost A: 0.001\nvalue Won: 0\nleads A: 1"
    expect run_command("forecast -", input: tiny) == printed("""
      What becomes of the leads that you have now:

      From   Leads   Won  (stuck)  Revenue  Cost  Profit
      A          1  1.00     0.00     0.00  0.00   -0.00
      Total      1  1.00     0.00     0.00  0.00   -0.00
      """)
  })
}

test "steps --profit ranks every move by the total profit" with scenarios {
  with_tool(() => {
    expect run_command("steps - --profit", input: software) == printed("""
      Warning: Legal has no recorded exits, so its leads count as stuck.

      Today, your leads bring a profit of 60442.51.
      With one rate moved by 1% the way that pays, best first:

      Step                 Rate  New rate    Revenue       Cost    Profit      Gain
      Proposal -> Won    40.00%    41.00%  174550.50  109985.31  64565.19  +4122.68
      Proposal -> Lost   30.00%    29.00%  173425.00  110424.01  63001.00  +2558.49
      Demo -> Proposal   44.44%    45.44%  174507.77  111594.91  62912.86  +2470.35
      Proposal -> Demo   25.00%    24.00%  172040.96  109656.94  62384.02  +1941.52
      Proposal -> Legal   5.00%     4.00%  172697.32  110370.54  62326.78  +1884.27
      Demo -> Lost       33.33%    32.33%  173413.52  111269.10  62144.42  +1701.91
      Demo -> Nurture    22.22%    21.22%  172616.56  110835.39  61781.17  +1338.66
      Lead -> Demo       40.00%    41.00%  174048.20  112352.96  61695.24  +1252.74
      Lead -> Lost       30.00%    29.00%  173052.63  111761.02  61291.61   +849.10
      Lead -> Nurture    30.00%    29.00%  172147.37  111120.75  61026.62   +584.11
      Nurture -> Lead    37.50%    38.50%  171350.40  110688.12  60662.28   +219.77
      Nurture -> Lost    62.50%    61.50%  171350.40  110688.12  60662.28   +219.77
      """)
  })
}

test "steps --profit cuts a costly way to win, and opens no costly trap" with scenarios {
  with_tool(() => {
    visits = """
      outcome Won
      outcome Lost
      Lead -> Won: 2
      Lead -> Visit: 3
      Lead -> Lost: 5
      Lead -> Chase: 0
      Visit -> Won: 1
      Visit -> Lost: 1
      Visit -> Visit: 2
      Chase -> Chase: 1
      cost Visit: 40
      cost Chase: 1
      value Won: 100
      leads Lead: 100
      """
    expect run_command("steps - --profit --by 10%", input: visits) == printed("""
      Warning: leads circle forever in Chase, so they count as stuck.

      Today, your leads bring a profit of 1100.00.
      With one rate moved by 10% the way that pays, best first:

      Step               Rate  New rate  Revenue     Cost   Profit      Gain
      Lead -> Won      20.00%    30.00%  4312.50  2100.00  2212.50  +1112.50
      Visit -> Won     25.00%    35.00%  3852.94  2117.65  1735.29   +635.29
      Lead -> Visit    30.00%    20.00%  3285.71  1600.00  1685.71   +585.71
      Visit -> Visit   50.00%    40.00%  3500.00  2000.00  1500.00   +400.00
      Lead -> Lost     50.00%    40.00%  4200.00  2880.00  1320.00   +220.00
      Visit -> Lost    25.00%    15.00%  3961.54  2769.23  1192.31    +92.31
      Lead -> Chase     0.00%     0.00%  3500.00  2400.00  1100.00      0.00
      Chase -> Chase  100.00%   100.00%  3500.00  2400.00  1100.00      0.00
      """)
  })
}

test "steps --profit ranks nothing if today's cost is endless" with scenarios {
  with_tool(() => {
    expect run_command("steps - --profit", input: chasing) == printed("""
      Warning: leads circle forever in Chase, so they count as stuck.

      Today, your leads have an endless cost, so no step can be ranked.
      """)
  })
}

test "the help has the lines, the command and the option for money" with scenarios {
  with_tool(() => {
    help = run_command("--help").stdout
    expect ["value Won: 1500", "leads Demo: 40", "forecast FILE"].all(text => help.contains(text))
    expect run_command("steps --help").stdout.contains("--profit")
  })
}

test "steps and target take a start and an outcome" with scenarios {
  with_tool(() => {
    options = "--from Demo --outcome Lost --exact"
    today = "Today, 1/3 of leads from Demo end in Lost, at a cost of 126 each."
    expect run_command("steps looping --by 25% {options}") == printed("""
      {today}
      With one rate moved by 25% the way that helps, best first:

      Step          Rate  New rate  Lost   Gain  Cost per Lost  Lost at 0%  Lost at 100%
      Demo -> Won    1/2       1/4   3/5  +4/15             86           1             0
      Demo -> Lead   1/2       3/4   3/5  +4/15             86           0             1
      Lead -> Demo   1/2       1/4   3/7  +2/21             84         1/2             0
      Lead -> Lost   1/2       3/4   3/7  +2/21             84           0           1/2
      """)
    expect run_command("target looping --step Demo->Won --share 60% {options}") == printed("""
      {today}
      The target of 60% is reachable.
      Demo -> Won has to fall from 1/2 to 1/4 (-1/4).
      Then 3/5 of leads from Demo end in Lost, at a cost of 86 each.
      """)
  })
}

test "values and leads change nothing in solve, plain steps or target" with scenarios {
  with_tool(() => {
    priced = "leads Demo: 7\nvalue Lost: 90\n{looping}"
    for command in ["solve -", "steps -", "target - --step Lead->Demo --share 40%"] {
      expect run_command(command, input: priced) == run_command(command, input: looping)
    }
  })
}

pub const quarter = """
  outcome Won
  outcome Lost
  Lead -> Sales demo: 40
  Lead -> Lost: 60
  Sales demo -> Won: 10
  Sales demo -> Lead: 10
  Sales demo -> Lost: 20
  cost Lead: 5
  cost Sales demo: 80
  value Won: 1500
  leads Lead: 100
  leads Sales demo: 7
  """

test "the help has --csv" with scenarios {
  with_tool(() => {
    expect run_command("{each("", "solve ", "steps ", "forecast ")}--help").stdout.contains("--csv")
  })
}

test "a reader that goes away ends the tool with 141" with scenarios {
  with_tool(() => {
    process = start_command("solve looping")
    process.close_output()
    expect process.wait_for_exit(1m) == 141
  })
}
