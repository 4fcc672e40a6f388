// The rankings that `steps` prints, by share and by profit.
import server/scenarios { run_command }
import ../main { chasing, mixed_case, printed, software, with_tool }

test "steps ranks the value of moving each rate" with scenarios {
  with_tool(() => {
    expect run_command("steps looping --by 25%") == printed("""
      Today, 33.33% of leads from Lead end in Won, at a cost of 72.00 each.
      With one rate moved by 25% the way that helps, best first:

      Step            Rate  New rate     Won       Gain  Cost per Won  Won at 0%  Won at 100%
      Lead -> Demo  50.00%    75.00%  60.00%  +26.67 pt         68.00      0.00%      100.00%
      Lead -> Lost  50.00%    25.00%  60.00%  +26.67 pt         68.00    100.00%        0.00%
      Demo -> Won   50.00%    75.00%  42.86%   +9.52 pt         48.00      0.00%       50.00%
      Demo -> Lead  50.00%    25.00%  42.86%   +9.52 pt         48.00     50.00%        0.00%
      """)
    expect run_command("steps looping") == run_command("steps looping --by 1%")
    expect run_command("steps looping --by 0.5").exit_code == 2
    expect run_command("steps snagged").stdout.starts_with("Warning: Legal has no recorded exits")
  })
}

test "steps cuts a leak, and a way back that loses leads" with scenarios {
  with_tool(() => {
    leaky = """
      Lead -> Demo: 40
      Lead -> Lost: 60
      Demo -> Won: 10
      Demo -> Lead: 10
      Demo -> Lost: 20
      cost Lead: 5
      cost Demo: 80
      outcome Won
      outcome Lost
      """
    expect run_command("steps -", input: leaky) == printed("""
      Today, 11.11% of leads from Lead end in Won, at a cost of 370.00 each.
      With one rate moved by 1% the way that helps, best first:

      Step            Rate  New rate     Won      Gain  Cost per Won  Won at 0%  Won at 100%
      Demo -> Won   25.00%    26.00%  11.54%  +0.43 pt        355.77      0.00%       40.00%
      Lead -> Demo  40.00%    41.00%  11.42%  +0.31 pt        368.78      0.00%       33.33%
      Lead -> Lost  60.00%    59.00%  11.42%  +0.31 pt        368.78     33.33%        0.00%
      Demo -> Lost  50.00%    49.00%  11.36%  +0.25 pt        362.75     25.00%        0.00%
      Demo -> Lead  25.00%    24.00%  11.21%  +0.10 pt        365.13     13.33%        0.00%
      """)
  })
}

test "steps stops a cut at 0%, and raises a rate that makes no difference" with scenarios {
  with_tool(() => {
    delayed = """
      Lead -> Demo: 10
      Demo -> Won: 12
      Demo -> Demo: 7
      Demo -> Lost: 1
      Lead -> Lost: 0
      cost Demo: 60
      outcome Won
      outcome Lost
      """
    expect run_command("steps - --by 10%", input: delayed) == printed("""
      Today, 92.31% of leads from Lead end in Won, at a cost of 100.00 each.
      With one rate moved by 10% the way that helps, best first:

      Step             Rate  New rate      Won      Gain  Cost per Won  Won at 0%  Won at 100%
      Demo -> Lost    5.00%     0.00%  100.00%  +7.69 pt         95.00    100.00%        0.00%
      Demo -> Won    60.00%    70.00%   94.92%  +2.61 pt         85.71      0.00%      100.00%
      Lead -> Demo  100.00%   100.00%   92.31%   0.00 pt        100.00      0.00%       92.31%
      Demo -> Demo   35.00%    45.00%   92.31%   0.00 pt        118.18     92.31%        0.00%
      Lead -> Lost    0.00%     0.00%   92.31%   0.00 pt        100.00     92.31%        0.00%
      """)
  })
}

test "steps has one row for a move that's listed twice" with scenarios {
  with_tool(() => {
    expect run_command("steps - --by 25% --exact", input: mixed_case) == printed("""
      Today, 1/4 of leads from Lead end in Won, at a cost of 72 each.
      With one rate moved by 25% the way that helps, best first:

      Step          Rate  New rate   Won   Gain  Cost per Won  Won at 0%  Won at 100%
      Lead -> Demo   1/2       3/4   1/2   +1/4            60          0            1
      Lead -> Lost   1/2       1/4   1/2   +1/4            60          1            0
      Demo -> Won    1/3      7/12  7/19  +9/76         288/7          0          1/2
      Demo -> Lead   2/3      5/12  7/19  +9/76         288/7        1/2            0
      """)
  })
}

test "a row's figures are those of the exact new rate, and not the printed one" with scenarios {
  with_tool(() => {
    // The new rates are 50.4% and 49.6%. At 50%, each win would still cost 2000, with no profit.
    even = "outcome Won\nA -> Won: 1\nA -> B: 1\ncost A: 1000\nvalue Won: 2000\nleads A: 1"
    command = "steps - --by 0.4% --places 0 --csv"
    expect run_command(command, input: even).stdout.lines()[1]
      == "A -> Won,50%,50%,50%,+0%,1984,0%,100%"
    expect run_command("{command} --profit", input: even).stdout.lines()[1]
      == "A -> Won,50%,50%,1008,1000,8,+8"
  })
}

test "steps --profit ranks every move by the total profit" with scenarios {
  with_tool(() => {
    expect run_command("steps - --profit", input: software) == printed("""
      Warning: Legal has no recorded exits, so its leads count as stuck.

      Today, your leads bring a profit of 60442.51.
      With one rate moved by 1% the way that pays, best first:

      Step                 Rate  New rate    Revenue       Cost    Profit      Gain
      Proposal -> Won    40.00%    41.00%  174550.50  109985.31  64565.19  +4122.68
      Proposal -> Lost   30.00%    29.00%  173425.00  110424.01  63001.00  +2558.49
      Demo -> Proposal   44.44%    45.44%  174507.77  111594.91  62912.86  +2470.35
      Proposal -> Demo   25.00%    24.00%  172040.96  109656.94  62384.02  +1941.52
      Proposal -> Legal   5.00%     4.00%  172697.32  110370.54  62326.78  +1884.27
      Demo -> Lost       33.33%    32.33%  173413.52  111269.10  62144.42  +1701.91
      Demo -> Nurture    22.22%    21.22%  172616.56  110835.39  61781.17  +1338.66
      Lead -> Demo       40.00%    41.00%  174048.20  112352.96  61695.24  +1252.74
      Lead -> Lost       30.00%    29.00%  173052.63  111761.02  61291.61   +849.10
      Lead -> Nurture    30.00%    29.00%  172147.37  111120.75  61026.62   +584.11
      Nurture -> Lead    37.50%    38.50%  171350.40  110688.12  60662.28   +219.77
      Nurture -> Lost    62.50%    61.50%  171350.40  110688.12  60662.28   +219.77
      """)
  })
}

test "steps --profit cuts a costly way to win, and opens no costly trap" with scenarios {
  with_tool(() => {
    visits = """
      outcome Won
      outcome Lost
      Lead -> Won: 2
      Lead -> Visit: 3
      Lead -> Lost: 5
      Lead -> Chase: 0
      Visit -> Won: 1
      Visit -> Lost: 1
      Visit -> Visit: 2
      Chase -> Chase: 1
      cost Visit: 40
      cost Chase: 1
      value Won: 100
      leads Lead: 100
      """
    expect run_command("steps - --profit --by 10%", input: visits) == printed("""
      Warning: leads circle forever in Chase, so they count as stuck.

      Today, your leads bring a profit of 1100.00.
      With one rate moved by 10% the way that pays, best first:

      Step               Rate  New rate  Revenue     Cost   Profit      Gain
      Lead -> Won      20.00%    30.00%  4312.50  2100.00  2212.50  +1112.50
      Visit -> Won     25.00%    35.00%  3852.94  2117.65  1735.29   +635.29
      Lead -> Visit    30.00%    20.00%  3285.71  1600.00  1685.71   +585.71
      Visit -> Visit   50.00%    40.00%  3500.00  2000.00  1500.00   +400.00
      Lead -> Lost     50.00%    40.00%  4200.00  2880.00  1320.00   +220.00
      Visit -> Lost    25.00%    15.00%  3961.54  2769.23  1192.31    +92.31
      Lead -> Chase     0.00%     0.00%  3500.00  2400.00  1100.00      0.00
      Chase -> Chase  100.00%   100.00%  3500.00  2400.00  1100.00      0.00
      """)
  })
}

test "steps --profit ranks nothing if today's cost is endless" with scenarios {
  with_tool(() => {
    expect run_command("steps - --profit", input: chasing) == printed("""
      Warning: leads circle forever in Chase, so they count as stuck.

      Today, your leads have an endless cost, so no step can be ranked.
      """)
  })
}
