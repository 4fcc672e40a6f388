// These tests run the real main on a simulated machine.
import server/scenarios { CommandResult, run_command, start_command, write_file }
import ./model { Drawing, Pick }

// Multiplying the rates says that 1/4 of the leads are won, but those who return make it 1/3.
pub const looping = """
  outcome Won
  outcome Lost
  Lead -> Demo: 50
  Lead -> Lost: 50
  Demo -> Won: 25
  Demo -> Lead: 25
  cost Lead: 3
  cost Demo: 30
  """

const snagged = """
  outcome Won
  Lead -> Won: 2
  Lead -> Legal: 1
  Lead -> Ping: 1
  Ping -> Pong: 1
  Pong -> Ping: 1
  cost Legal: 8
  cost Won: 10
  """

pub fn with_tool(scene: fn()) {
  scenarios.run(main, autostart: false, files: [("looping", looping), ("snagged", snagged)], scene)
}

pub fn printed(text: Str) -> CommandResult { CommandResult { stdout: "{text}\n" } }

// `aside` is what goes to standard error.
fn printed_with_aside(aside: Str, text: Str) -> CommandResult {
  CommandResult { stdout: "{text}\n", stderr: "{aside}\n" }
}

pub fn refused(exit_code: u8, message: Str) -> CommandResult {
  CommandResult { exit_code, stderr: "leads: {message}\n" }
}

test "solve counts the return paths" with scenarios {
  with_tool(() => {
    expect run_command("solve looping") == printed("""
      Where a lead ends up, and its average visits and cost on the way:

      From     Won    Lost  (stuck)  Visits   Cost  Cost per Won
      Lead  33.33%  66.67%    0.00%    2.00  24.00         72.00
      Demo  66.67%  33.33%    0.00%    2.00  42.00         63.00

      The average lead that starts at Lead:

      At    Visits  Cost per visit   Cost
      Lead    1.33            3.00   4.00
      Demo    0.67           30.00  20.00
      """)
  })
}

test "solve takes standard input, a start and an outcome, and prints fractions" with scenarios {
  with_tool(() => {
    expect run_command("solve - --from demo --outcome lost --exact", input: looping) == printed("""
      Where a lead ends up, and its average visits and cost on the way:

      From  Won  Lost  (stuck)  Visits  Cost  Cost per Lost
      Lead  1/3   2/3        0       2    24             36
      Demo  2/3   1/3        0       2    42            126

      The average lead that starts at Demo:

      At    Visits  Cost per visit  Cost
      Lead     2/3               3     2
      Demo     4/3              30    40
      """)
  })
}

test "steps ranks the value of moving each rate" with scenarios {
  with_tool(() => {
    expect run_command("steps looping --by 25%") == printed("""
      Today, 33.33% of leads from Lead end in Won, at a cost of 72.00 each.
      With one rate moved by 25% the way that helps, best first:

      Step            Rate  New rate     Won       Gain  Cost per Won  Won at 0%  Won at 100%
      Lead -> Demo  50.00%    75.00%  60.00%  +26.67 pt         68.00      0.00%      100.00%
      Lead -> Lost  50.00%    25.00%  60.00%  +26.67 pt         68.00    100.00%        0.00%
      Demo -> Won   50.00%    75.00%  42.86%   +9.52 pt         48.00      0.00%       50.00%
      Demo -> Lead  50.00%    25.00%  42.86%   +9.52 pt         48.00     50.00%        0.00%
      """)
    expect run_command("steps looping") == run_command("steps looping --by 1%")
    expect run_command("steps looping --by 0.5").exit_code == 2
    expect run_command("steps snagged").stdout.starts_with("Warning: Legal has no recorded exits")
  })
}

test "steps cuts a leak, and a way back that loses leads" with scenarios {
  with_tool(() => {
    leaky = """
      Lead -> Demo: 40
      Lead -> Lost: 60
      Demo -> Won: 10
      Demo -> Lead: 10
      Demo -> Lost: 20
      cost Lead: 5
      cost Demo: 80
      outcome Won
      outcome Lost
      """
    expect run_command("steps -", input: leaky) == printed("""
      Today, 11.11% of leads from Lead end in Won, at a cost of 370.00 each.
      With one rate moved by 1% the way that helps, best first:

      Step            Rate  New rate     Won      Gain  Cost per Won  Won at 0%  Won at 100%
      Demo -> Won   25.00%    26.00%  11.54%  +0.43 pt        355.77      0.00%       40.00%
      Lead -> Demo  40.00%    41.00%  11.42%  +0.31 pt        368.78      0.00%       33.33%
      Lead -> Lost  60.00%    59.00%  11.42%  +0.31 pt        368.78     33.33%        0.00%
      Demo -> Lost  50.00%    49.00%  11.36%  +0.25 pt        362.75     25.00%        0.00%
      Demo -> Lead  25.00%    24.00%  11.21%  +0.10 pt        365.13     13.33%        0.00%
      """)
  })
}

test "steps stops a cut at 0%, and raises a rate that makes no difference" with scenarios {
  with_tool(() => {
    delayed = """
      Lead -> Demo: 10
      Demo -> Won: 12
      Demo -> Demo: 7
      Demo -> Lost: 1
      Lead -> Lost: 0
      cost Demo: 60
      outcome Won
      outcome Lost
      """
    expect run_command("steps - --by 10%", input: delayed) == printed("""
      Today, 92.31% of leads from Lead end in Won, at a cost of 100.00 each.
      With one rate moved by 10% the way that helps, best first:

      Step             Rate  New rate      Won      Gain  Cost per Won  Won at 0%  Won at 100%
      Demo -> Lost    5.00%     0.00%  100.00%  +7.69 pt         95.00    100.00%        0.00%
      Demo -> Won    60.00%    70.00%   94.92%  +2.61 pt         85.71      0.00%      100.00%
      Lead -> Demo  100.00%   100.00%   92.31%   0.00 pt        100.00      0.00%       92.31%
      Demo -> Demo   35.00%    45.00%   92.31%   0.00 pt        118.18     92.31%        0.00%
      Lead -> Lost    0.00%     0.00%   92.31%   0.00 pt        100.00     92.31%        0.00%
      """)
  })
}

pub const software: Str = embed "../examples/software.funnel"

test "the example gives the answers that README.md shows" with scenarios {
  with_tool(() => {
    write_file("software", software)
    expect run_command("solve software").stdout
      .contains("Lead       9.41%  89.41%    1.18%    2.42   96.00       1020.00")
    expect run_command("steps software").stdout
      .contains("Demo -> Proposal   44.44%    45.44%  9.64%  +0.23 pt       1008.34")
    expect run_command("steps software").stdout.lines()[9].starts_with("Demo -> Lost ")
    expect run_command("steps software --profit").stdout
      .contains("Proposal -> Won    40.00%    41.00%  174550.50  109985.31  64565.19  +4122.68")
    expect run_command("target software --step Demo->Proposal --share 12%").stdout
      .contains("Demo -> Proposal has to rise from 44.44% to 55.35% (+10.91 pt).")
  })
}

test "forecast has a row for each stage with leads, and a total" with scenarios {
  with_tool(() => {
    expect run_command("forecast -", input: software) == printed("""
      Warning: Legal has no recorded exits, so its leads count as stuck.

      What becomes of the leads that you have now:

      From      Leads     Won    Lost  (stuck)    Revenue       Cost    Profit
      Lead       1000   94.12  894.12    11.76  141176.47   96000.00  45176.47
      Demo         40    8.35   30.60     1.05   12529.41    7975.00   4554.41
      Proposal     25   11.31   12.28     1.41   16957.72    6246.09  10711.63
      Total      1065  113.78  937.00    14.22  170663.60  110221.09  60442.51
      """)

    // The rows are in the order of the stages, and not of their `leads` lines.
    last_line = "leads Proposal: 25\n"
    write_file("reordered", last_line + software.replace(last_line, ""))
    expect run_command("forecast reordered") == run_command("forecast -", input: software)
  })
}

test "forecast rounds each row by itself, and needs a value for a profit" with scenarios {
  with_tool(() => {
    sources = """
      outcome Won
      outcome Lost
      Lead -> Won: 1
      Lead -> Lost: 1
      Webinar -> Lead: 1
      Referral -> Lead: 1
      Laed -> Lost: 1
      cost Lead: 2.50
      leads Lead: 1
      leads Webinar: 3
      leads Referral: 0
      """
    expect run_command("forecast - --places 0", input: sources) == printed("""
      Warning: no move leads to Laed, so check the spelling unless leads start there.

      What becomes of the leads that you have now:

      From     Leads  Won  Lost  (stuck)  Cost
      Lead         1    1     0        0     3
      Webinar      3    2     1        0     8
      Total        4    2     2        0    10
      """)
  })
}

const chasing = """
  outcome Big
  outcome Small
  outcome Lost
  Lead -> Big: 1
  Lead -> Small: 2
  Lead -> Lost: 3
  Lead -> Lead: 1
  Trial -> Big: 1
  Trial -> Chase: 1
  Chase -> Chase: 4
  cost Lead: 30
  cost Chase: 1
  cost Big: 10
  value Big: 100
  value Small: 20.50
  leads Lead: 5
  leads Trial: 3
  """

test "an endless cost makes the total's endless too" with scenarios {
  with_tool(() => {
    expect run_command("forecast - --exact", input: chasing) == printed("""
      Warning: leads circle forever in Chase, so they count as stuck.

      What becomes of the leads that you have now:

      From   Leads  Big  Small  Lost  (stuck)  Revenue     Cost        Profit
      Lead       5  5/6    5/3   5/2        0    235/2    550/3        -395/6
      Trial      3  3/2      0     0      3/2      150  endless  endless loss
      Total      8  7/3    5/3   5/2      3/2    535/2  endless  endless loss
      """)
  })
}

test "a value of 0 gives a profit, and the smallest loss has a minus sign" with scenarios {
  with_tool(() => {
    tiny = "outcome Won\nA -> Won: 1\ncost A: 0.001\nvalue Won: 0\nleads A: 1"
    expect run_command("forecast -", input: tiny) == printed("""
      What becomes of the leads that you have now:

      From   Leads   Won  (stuck)  Revenue  Cost  Profit
      A          1  1.00     0.00     0.00  0.00   -0.00
      Total      1  1.00     0.00     0.00  0.00   -0.00
      """)
  })
}

test "steps --profit ranks every move by the total profit" with scenarios {
  with_tool(() => {
    expect run_command("steps - --profit", input: software) == printed("""
      Warning: Legal has no recorded exits, so its leads count as stuck.

      Today, your leads bring a profit of 60442.51.
      With one rate moved by 1% the way that pays, best first:

      Step                 Rate  New rate    Revenue       Cost    Profit      Gain
      Proposal -> Won    40.00%    41.00%  174550.50  109985.31  64565.19  +4122.68
      Proposal -> Lost   30.00%    29.00%  173425.00  110424.01  63001.00  +2558.49
      Demo -> Proposal   44.44%    45.44%  174507.77  111594.91  62912.86  +2470.35
      Proposal -> Demo   25.00%    24.00%  172040.96  109656.94  62384.02  +1941.52
      Proposal -> Legal   5.00%     4.00%  172697.32  110370.54  62326.78  +1884.27
      Demo -> Lost       33.33%    32.33%  173413.52  111269.10  62144.42  +1701.91
      Demo -> Nurture    22.22%    21.22%  172616.56  110835.39  61781.17  +1338.66
      Lead -> Demo       40.00%    41.00%  174048.20  112352.96  61695.24  +1252.74
      Lead -> Lost       30.00%    29.00%  173052.63  111761.02  61291.61   +849.10
      Lead -> Nurture    30.00%    29.00%  172147.37  111120.75  61026.62   +584.11
      Nurture -> Lead    37.50%    38.50%  171350.40  110688.12  60662.28   +219.77
      Nurture -> Lost    62.50%    61.50%  171350.40  110688.12  60662.28   +219.77
      """)
  })
}

test "steps --profit cuts a costly way to win, and opens no costly trap" with scenarios {
  with_tool(() => {
    visits = """
      outcome Won
      outcome Lost
      Lead -> Won: 2
      Lead -> Visit: 3
      Lead -> Lost: 5
      Lead -> Chase: 0
      Visit -> Won: 1
      Visit -> Lost: 1
      Visit -> Visit: 2
      Chase -> Chase: 1
      cost Visit: 40
      cost Chase: 1
      value Won: 100
      leads Lead: 100
      """
    expect run_command("steps - --profit --by 10%", input: visits) == printed("""
      Warning: leads circle forever in Chase, so they count as stuck.

      Today, your leads bring a profit of 1100.00.
      With one rate moved by 10% the way that pays, best first:

      Step               Rate  New rate  Revenue     Cost   Profit      Gain
      Lead -> Won      20.00%    30.00%  4312.50  2100.00  2212.50  +1112.50
      Visit -> Won     25.00%    35.00%  3852.94  2117.65  1735.29   +635.29
      Lead -> Visit    30.00%    20.00%  3285.71  1600.00  1685.71   +585.71
      Visit -> Visit   50.00%    40.00%  3500.00  2000.00  1500.00   +400.00
      Lead -> Lost     50.00%    40.00%  4200.00  2880.00  1320.00   +220.00
      Visit -> Lost    25.00%    15.00%  3961.54  2769.23  1192.31    +92.31
      Lead -> Chase     0.00%     0.00%  3500.00  2400.00  1100.00      0.00
      Chase -> Chase  100.00%   100.00%  3500.00  2400.00  1100.00      0.00
      """)
  })
}

test "steps --profit ranks nothing if today's cost is endless" with scenarios {
  with_tool(() => {
    expect run_command("steps - --profit", input: chasing) == printed("""
      Warning: leads circle forever in Chase, so they count as stuck.

      Today, your leads have an endless cost, so no step can be ranked.
      """)
  })
}

test "the help has the lines, the command and the option for money" with scenarios {
  with_tool(() => {
    help = run_command("--help").stdout
    expect ["value Won: 1500", "leads Demo: 40", "forecast FILE"].all(text => help.contains(text))
    expect run_command("steps --help").stdout.contains("--profit")
  })
}

fn answered(verdict: Str) -> CommandResult {
  printed("Today, 33.33% of leads from Lead end in Won, at a cost of 72.00 each.\n{verdict}")
}

test "target rounds a required rate so that it's enough" with scenarios {
  with_tool(() => {
    // The exact rates are 4/7, which is 57.143%, and 3/7, which is 42.857%.
    expect run_command("target looping --step Lead->Demo --share 40%") == answered("""
      The target of 40% is reachable.
      Lead -> Demo has to rise from 50.00% to 57.15% (+7.15 pt).
      Then 40.01% of leads from Lead end in Won, at a cost of 70.50 each.
      """)
    expect run_command("target looping --step Lead->Lost --share 40%") == answered("""
      The target of 40% is reachable.
      Lead -> Lost has to fall from 50.00% to 42.85% (-7.15 pt).
      Then 40.01% of leads from Lead end in Won, at a cost of 70.50 each.
      """)
  })
}

test "the share and the cost after Then are those of the rate that's told" with scenarios {
  with_tool(() => {
    rare = """
      outcome Won
      outcome Lost
      Ad -> Lead: 30
      Ad -> Lost: 999970
      Lead -> Won: 1
      Lead -> Lost: 1
      cost Ad: 0.01
      """
    expect run_command("target - --step Ad->Lead --share 0.002%", input: rare) == printed("""
      Today, 0.00% of leads from Ad end in Won, at a cost of 666.67 each.
      The target of 0.002% is reachable.
      Ad -> Lead has to rise from 0.00% to 0.01% (+0.01 pt).
      Then 0.01% of leads from Ad end in Won, at a cost of 200.00 each.
      """)
    expect run_command("target - --step Demo->Lost --share 12% --places 0", input: software)
      == printed("""
        Warning: Legal has no recorded exits, so its leads count as stuck.

        Today, 9% of leads from Lead end in Won, at a cost of 1020 each.
        The target of 12% is reachable.
        Demo -> Lost has to fall from 34% to 18% (-16 pt).
        Then 12% of leads from Lead end in Won, at a cost of 922 each.
        """)
  })
}

test "the rate, the change and the required rate agree as they're printed" with scenarios {
  with_tool(() => {
    two_thirds = "outcome Won\nA -> Won: 2\nA -> B: 1"
    cases: List<(Text, Text)> = [
      ("--step A->Won --share 100%", "rise from 66.66% to 100.00% (+33.34 pt)"),
      ("--step A->Won --share 66.67%", "rise from 66.66% to 66.67% (+0.01 pt)"),
      ("--step A->B --share 100%", "fall from 33.34% to 0.00% (-33.34 pt)"),
    ]

    for (options, advice) in cases {
      expect run_command("target - {options}", input: two_thirds).stdout.contains(advice)
    }

    // Adding 10.90 points to 44.44% would miss this target.
    four_ninths = "outcome Won\nA -> Won: 4\nA -> B: 5"
    answer = run_command("target - --step A->Won --share 55.342%", input: four_ninths)
    expect answer.stdout.contains("rise from 44.44% to 55.35% (+10.91 pt)")
  })
}

test "target says when it's met, or out of reach" with scenarios {
  with_tool(() => {
    expect run_command("target looping --step Demo->Won --share 30%")
      == answered("The target of 30% is already met.\nDemo -> Won can stay at 50.00%.")
    expect run_command("target looping --step Demo->Won --share 50.0001%") == answered("""
      The target of 50.0001% is not reachable by this step alone.
      Demo -> Won would need a rate of 100.01%.
      The best that it can give is 50.00%, at a rate of 100.00%.
      """)
    expect run_command("target looping --step Demo->Demo --share 40%") == answered("""
      The target of 40% is not reachable by this step alone.
      No rate of Demo -> Demo does better than today's.
      """)
    expect run_command("target looping --step Demo->Won --share 100%") == answered("""
      The target of 100% is not reachable by this step alone.
      No rate of Demo -> Won would meet it.
      The best that it can give is 50.00%, at a rate of 100.00%.
      """)
  })
}

test "a rounded rate that would miss a target isn't given as the one to keep" with scenarios {
  with_tool(() => {
    third = "outcome Won\nA -> Won: 1\nA -> B: 2"
    answer = run_command("target - --step A->Won --share 33.333%", input: third)
    expect answer.stdout.ends_with(
      "already met.\nA -> Won can stay at today's rate of about 33.33%.\n"
    )
  })
}

test "a share that misses its target isn't rounded up to it" with scenarios {
  with_tool(() => {
    two_thirds = "Lead -> Won: 2\nLead -> Lost: 1\ncost Lead: 10\noutcome Won\noutcome Lost\n"
    expect run_command("target - --step Lead->Lead --share 66.67%", input: two_thirds)
      == printed("""
        Today, 66.66% of leads from Lead end in Won, at a cost of 15.00 each.
        The target of 66.67% is not reachable by this step alone.
        No rate of Lead -> Lead does better than today's.
        """)
  })
}

test "the best share is rounded as today's is" with scenarios {
  with_tool(() => {
    legal = "outcome Won\noutcome Lost\nLead -> Won: 200000\nLead -> Lost: 100000\nLead -> Legal: 1"
    expect run_command("target - --step Legal->Won --share 70%", input: legal) == printed("""
      Warning: Legal has no recorded exits, so its leads count as stuck.

      Today, 66.67% of leads from Lead end in Won, at a cost of 0.00 each.
      The target of 70% is not reachable by this step alone.
      Legal -> Won would need a rate of 1000070.00%.
      The best that it can give is 66.67%, at a rate of 100.00%.
      """)
    expect run_command("target - --step Legal->Won --share 66.67%", input: legal) == printed("""
      Warning: Legal has no recorded exits, so its leads count as stuck.

      Today, 66.66% of leads from Lead end in Won, at a cost of 0.00 each.
      The target of 66.67% is not reachable by this step alone.
      Legal -> Won would need a rate of 1066.67%.
      The best that it can give is 66.66%, at a rate of 100.00%.
      """)
  })
}

test "a share that meets its target isn't rounded down below it" with scenarios {
  with_tool(() => {
    tenth = "Lead -> Won: 1\nLead -> Lost: 9\ncost Lead: 31\noutcome Won\noutcome Lost\n"
    expect run_command("target - --step Lead->Won --share 12.4% --places 0", input: tenth)
      == printed("""
        Today, 10% of leads from Lead end in Won, at a cost of 310 each.
        The target of 12.4% is reachable.
        Lead -> Won has to rise from 10% to 13% (+3 pt).
        Then 13% of leads from Lead end in Won, at a cost of 238 each.
        """)

    third = "Lead -> Won: 1\nLead -> Lost: 2\ncost Lead: 10\noutcome Won\noutcome Lost\n"
    expect run_command("target - --step Lead->Won --share 33.333%", input: third) == printed("""
      Today, 33.34% of leads from Lead end in Won, at a cost of 30.00 each.
      The target of 33.333% is already met.
      Lead -> Won can stay at today's rate of about 33.33%.
      """)
  })
}

test "the share that any rise gives isn't rounded down below the target" with scenarios {
  with_tool(() => {
    trapped = "outcome Won\nA -> B: 1\nA -> Gone: 2\nB -> B: 1\nB -> Won: 0"
    answer = run_command("target - --step B->Won --share 33.333%", input: trapped)
    expect answer.stdout.ends_with("Any such rate gives 33.34%.\n")
  })
}

test "steps and target take a start and an outcome" with scenarios {
  with_tool(() => {
    options = "--from Demo --outcome Lost --exact"
    today = "Today, 1/3 of leads from Demo end in Lost, at a cost of 126 each."
    expect run_command("steps looping --by 25% {options}") == printed("""
      {today}
      With one rate moved by 25% the way that helps, best first:

      Step          Rate  New rate  Lost   Gain  Cost per Lost  Lost at 0%  Lost at 100%
      Demo -> Won    1/2       1/4   3/5  +4/15             86           1             0
      Demo -> Lead   1/2       3/4   3/5  +4/15             86           0             1
      Lead -> Demo   1/2       1/4   3/7  +2/21             84         1/2             0
      Lead -> Lost   1/2       3/4   3/7  +2/21             84           0           1/2
      """)
    expect run_command("target looping --step Demo->Won --share 60% {options}") == printed("""
      {today}
      The target of 60% is reachable.
      Demo -> Won has to fall from 1/2 to 1/4 (-1/4).
      Then 3/5 of leads from Demo end in Lost, at a cost of 86 each.
      """)
  })
}

test "target can try a step that was never recorded" with scenarios {
  with_tool(() => {
    expect run_command("target snagged --step Pong->Won --share 60%") == printed("""
      Warning: Legal has no recorded exits, so its leads count as stuck.
      Warning: leads circle forever in Ping, Pong, so they count as stuck.

      Today, 50.00% of leads from Lead end in Won, at a cost of 14.00 each.
      The target of 60% is reachable.
      Pong -> Won only has to rise above 0%, since it frees trapped leads. Any such rate gives 75.00%.
      """)
  })
}

test "values and leads change nothing in solve, plain steps or target" with scenarios {
  with_tool(() => {
    priced = "leads Demo: 7\nvalue Lost: 90\n{looping}"
    for command in ["solve -", "steps -", "target - --step Lead->Demo --share 40%"] {
      expect run_command(command, input: priced) == run_command(command, input: looping)
    }
  })
}

pub const quarter = """
  outcome Won
  outcome Lost
  Lead -> Sales demo: 40
  Lead -> Lost: 60
  Sales demo -> Won: 10
  Sales demo -> Lead: 10
  Sales demo -> Lost: 20
  cost Lead: 5
  cost Sales demo: 80
  value Won: 1500
  leads Lead: 100
  leads Sales demo: 7
  """

test "--csv prints just the table of solve or forecast" with scenarios {
  with_tool(() => {
    expect run_command("solve - --csv", input: quarter) == printed("""
      From,Won,Lost,(stuck),Visits,Cost,Cost per Won
      Lead,11.11%,88.89%,0.00%,1.56,41.11,370.00
      Sales demo,27.78%,72.22%,0.00%,1.39,90.28,325.00
      """)
    expect run_command("forecast - --csv", input: quarter) == printed("""
      From,Leads,Won,Lost,(stuck),Revenue,Cost,Profit
      Lead,100,11.11,88.89,0.00,16666.67,4111.11,12555.56
      Sales demo,7,1.94,5.06,0.00,2916.67,631.94,2284.72
      Total,107,13.06,93.94,0.00,19583.33,4743.06,14840.28
      """)
  })
}

test "--csv prints just the table of steps, with a gain that's a number" with scenarios {
  with_tool(() => {
    today = "Today, 11.11% of leads from Lead end in Won, at a cost of 370.00 each."
    expect run_command("steps - --csv", input: quarter) == printed_with_aside(today, """
      Step,Rate,New rate,Won,Gain,Cost per Won,Won at 0%,Won at 100%
      Sales demo -> Won,25.00%,26.00%,11.54%,+0.43%,355.77,0.00%,40.00%
      Lead -> Sales demo,40.00%,41.00%,11.42%,+0.31%,368.78,0.00%,33.33%
      Lead -> Lost,60.00%,59.00%,11.42%,+0.31%,368.78,33.33%,0.00%
      Sales demo -> Lost,50.00%,49.00%,11.36%,+0.25%,362.75,25.00%,0.00%
      Sales demo -> Lead,25.00%,24.00%,11.21%,+0.10%,365.13,13.33%,0.00%
      """)
    expect run_command("steps - --profit --by 10% --places 0 --csv", input: quarter) == printed("""
      Step,Rate,New rate,Revenue,Cost,Profit,Gain
      Sales demo -> Won,25%,35%,27016,4673,22344,+7504
      Sales demo -> Lost,50%,40%,24034,4853,19181,+4341
      Lead -> Sales demo,40%,50%,24429,5793,18636,+3795
      Lead -> Lost,60%,50%,24429,5793,18636,+3795
      Sales demo -> Lead,25%,15%,21250,4538,16713,+1872
      """)
  })
}

test "steps --csv says on standard error where a sorted file's leads start" with scenarios {
  with_tool(() => {
    aside = """
      Warning: Legal has no recorded exits, so its leads count as stuck.
      Today, 76.51% of leads from Demo end in Lost, at a cost of 260.60 each.
      """
    sorted = software.lines().sorted().join("\n")
    expect run_command("steps - --csv", input: sorted) == printed_with_aside(aside, """
      Step,Rate,New rate,Lost,Gain,Cost per Lost,Lost at 0%,Lost at 100%
      Demo -> Proposal,44.44%,43.44%,77.09%,+0.58%,255.07,100.00%,40.00%
      Proposal -> Won,40.00%,39.00%,76.94%,+0.43%,259.71,95.23%,53.82%
      Demo -> Lost,33.33%,34.33%,76.92%,+0.41%,256.47,61.39%,100.00%
      Proposal -> Lost,30.00%,31.00%,76.89%,+0.38%,258.83,64.45%,100.00%
      Demo -> Nurture,22.22%,23.22%,76.80%,+0.29%,257.98,70.00%,100.00%
      Proposal -> Legal,5.00%,4.00%,76.78%,+0.27%,260.04,77.87%,53.82%
      Proposal -> Demo,25.00%,26.00%,76.70%,+0.19%,261.31,72.29%,100.00%
      Nurture -> Lead,37.50%,36.50%,76.54%,+0.03%,260.12,77.50%,73.75%
      Nurture -> Lost,62.50%,63.50%,76.54%,+0.03%,260.12,73.75%,77.50%
      Lead -> Demo,40.00%,39.00%,76.53%,+0.02%,260.25,77.50%,75.17%
      Lead -> Lost,30.00%,31.00%,76.52%,+0.02%,260.35,75.97%,77.50%
      Lead -> Nurture,30.00%,31.00%,76.52%,+0.01%,260.45,76.23%,77.50%
      """)
  })
}

test "--csv quotes a name with a comma or a double quote, in the header too" with scenarios {
  with_tool(() => {
    names = """
      outcome Won, paid
      outcome Said "no"
      Fair, Berlin -> Won, paid: 1
      Fair, Berlin -> The "cold" list: 1
      Fair, Berlin -> Said "no": 1
      The "cold" list -> Said "no": 4
      cost Fair, Berlin: 12.50
      """
    expect run_command("solve - --csv --places 1", input: names) == printed("""
      From,"Won, paid","Said \"\"no\"\"",(stuck),Visits,Cost,"Cost per Won, paid"
      "Fair, Berlin",33.3%,66.7%,0.0%,1.3,12.5,37.5
      "The ""cold"" list",0.0%,100.0%,0.0%,1.0,0.0,-
      """)
  })
}

test "--csv writes a name as it is, even like a formula, a heading or Total" with scenarios {
  with_tool(() => {
    lookalikes = """
      outcome Cost
      #1 Priority -> Cost: 4
      =1+1 -> Total: 1
      Total -> Cost: 1
      cost Total: 1.500
      leads =1+1: 1
      leads Total: 1
      """
    expect run_command("forecast - --csv", input: lookalikes) == printed("""
      From,Leads,Cost,(stuck),Cost
      =1+1,1,1.00,0.00,1.50
      Total,1,1.00,0.00,1.50
      Total,2,2.00,0.00,3.00
      """)
  })
}

test "--csv has the columns and rounding of a forecast with no value" with scenarios {
  with_tool(() => {
    thirds = """
      outcome Won
      outcome Lost
      outcome Referred
      Lead -> Won: 1
      Lead -> Lost: 1
      Lead -> Referred: 1
      cost Lead: 2.50
      leads Lead: 10
      """
    expect run_command("forecast - --csv --places 0", input: thirds) == printed("""
      From,Leads,Won,Lost,Referred,(stuck),Cost
      Lead,10,4,3,3,0,25
      Total,10,4,3,3,0,25
      """)
  })
}

test "--csv leaves a pt in a name alone, and takes a start and an outcome" with scenarios {
  with_tool(() => {
    plans = "outcome Won\noutcome 1 pt\nAd -> 5 pt: 1\n5 pt -> 1 pt: 1\n5 pt -> Won: 3"
    aside = """
      Warning: no move leads to Ad, so check the spelling unless leads start there.
      Today, 25.00% of leads from 5 pt end in 1 pt, at a cost of 0.00 each.
      """
    expect run_command(`--csv steps - --from "5 pt" --outcome "1 pt"`, input: plans)
      == printed_with_aside(aside, """
        Step,Rate,New rate,1 pt,Gain,Cost per 1 pt,1 pt at 0%,1 pt at 100%
        5 pt -> 1 pt,25.00%,26.00%,26.00%,+1.00%,0.00,0.00%,100.00%
        5 pt -> Won,75.00%,74.00%,26.00%,+1.00%,0.00,100.00%,0.00%
        Ad -> 5 pt,100.00%,100.00%,25.00%,0.00%,0.00,25.00%,25.00%
        """)
  })
}

test "--csv gives every warning on standard error, and none in the table" with scenarios {
  with_tool(() => {
    flawed = "{snagged}\nLaed -> Won: 1\nvalue Won: 5\nleads Lead: 4"
    command = each("solve", "forecast", "steps", "steps --profit")
    answer = run_command("{command} - --csv", input: flawed)
    lines = answer.stdout.lines()
    expect answer.exit_code == 0 and lines[0].cut(',').0 is "From" | "Step"
    expect lines.all(line => line.count(",") == lines[0].count(","))
    warnings = """
      Warning: Legal has no recorded exits, so its leads count as stuck.
      Warning: leads circle forever in Ping, Pong, so they count as stuck.
      Warning: no move leads to Laed, so check the spelling unless leads start there.

      """
    today = "Today, 50.00% of leads from Lead end in Won, at a cost of 14.00 each.\n"
    expect answer.stderr == if command == "steps" { warnings + today } else { warnings }
  })
}

test "beside a CSV file are the ordinary warnings, and for plain steps its start and outcome" (
  drawing: Drawing,
  from: Pick?,
  wanted: Pick?,
) with scenarios {
  set_time_limit(120s)
  var goal = ""
  if from is some(pick) { goal.add(" --from {drawing.name(drawing.stage(pick))}") }
  if wanted is some(pick) { goal.add(" --outcome {drawing.name(drawing.outcome(pick))}") }

  with_tool(() => {
    write_file("drawn", drawing.text())
    plain_steps = "steps{goal} --places 1"
    for command in [plain_steps, "solve{goal}", "forecast", "steps --profit"] {
      ordinary = run_command("{command} drawn")
      answer = run_command("{command} drawn --csv")

      // These two refuse a drawing that lacks leads, or has no ranking by profit.
      if answer.exit_code == 1 and command is "forecast" | "steps --profit" { continue }

      aside = ordinary.stdout.lines().filter(line => {
        line.starts_with("Warning: ") or (command == plain_steps and line.starts_with("Today, "))
      })

      expect answer.exit_code == 0 and answer.stderr.lines() == aside
      expect not answer.stdout.contains("Today")
    }
  })
}

test "with an endless cost, --csv has a forecast but no ranking by profit" with scenarios {
  with_tool(() => {
    warning = "Warning: leads circle forever in Chase, so they count as stuck.\n"
    forecasted = run_command("forecast - --csv", input: chasing)
    expect forecasted.exit_code == 0 and forecasted.stderr == warning
    expect forecasted.stdout.ends_with(
      "\nTotal,8,2.33,1.67,2.50,1.50,267.50,endless,endless loss\n"
    )
    expect run_command("steps - --profit --csv", input: chasing) == CommandResult {
      exit_code: 1,
      stderr: warning
        + "leads: Today, your leads have an endless cost, so no step can be ranked.\n",
    }
  })
}

test "the help has --csv" with scenarios {
  with_tool(() => {
    expect run_command("{each("", "solve ", "steps ", "forecast ")}--help").stdout.contains("--csv")
  })
}

test "a reader that goes away ends the tool with 141" with scenarios {
  with_tool(() => {
    process = start_command("solve looping")
    process.close_output()
    expect process.wait_for_exit(1m) == 141
  })
}
