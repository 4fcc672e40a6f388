// What each command warns of. ./csv tests where the warnings go with --csv.
import server/scenarios { run_command }
import ../main { looping, printed, software, with_tool }
import ../model { Pick }
import ../strays { Network }

test "solve flags dead ends and traps" with scenarios {
  with_tool(() => {
    expect run_command("solve snagged --places 1") == printed("""
      Warning: Legal has no recorded exits, so its leads count as stuck.
      Warning: leads circle forever in Ping, Pong, so they count as stuck.

      Where a lead ends up, and its average visits and cost on the way:

      From     Won  (stuck)   Visits  Cost  Cost per Won
      Lead   50.0%    50.0%  endless   7.0          14.0
      Legal   0.0%   100.0%      1.0   8.0             -
      Ping    0.0%   100.0%  endless   0.0             -
      Pong    0.0%   100.0%  endless   0.0             -

      The average lead that starts at Lead:

      At      Visits  Cost per visit  Cost
      Won        0.5            10.0   5.0
      Lead       1.0             0.0   0.0
      Legal      0.3             8.0   2.0
      Ping   endless             0.0   0.0
      Pong   endless             0.0   0.0
      """)
  })
}

test "solve names the stages that no move leads to, after the other warnings" with scenarios {
  with_tool(() => {
    sources = """
      Ads -> Demo: 10
      Webinar -> Demo: 10
      Fair -> Fair: 1
      Fair -> Demo: 3
      Demo -> Won: 5
      Demo -> Legal: 1
      Demo -> Lost: 4
      Demo -> Trial: 0
      Trial -> Won: 2
      cost Demo -> Won: 8
      outcome Won
      outcome Lost
      """
    expect run_command("solve - --from Webinar", input: sources) == printed("""
      Warning: Legal has no recorded exits, so its leads count as stuck.
      Warning: no move leads to Ads, Fair, cost Demo, so check the spelling unless leads start there.

      Where a lead ends up, and its average visits and cost on the way:

      From           Won    Lost  (stuck)  Visits  Cost  Cost per Won
      Ads         50.00%  40.00%   10.00%    2.10  0.00          0.00
      Demo        50.00%  40.00%   10.00%    1.10  0.00          0.00
      Webinar     50.00%  40.00%   10.00%    2.10  0.00          0.00
      Fair        50.00%  40.00%   10.00%    2.43  0.00          0.00
      Legal        0.00%   0.00%  100.00%    1.00  0.00             -
      Trial      100.00%   0.00%    0.00%    1.00  0.00          0.00
      cost Demo  100.00%   0.00%    0.00%    1.00  0.00          0.00

      The average lead that starts at Webinar:

      At         Visits  Cost per visit  Cost
      Ads          0.00            0.00  0.00
      Demo         1.00            0.00  0.00
      Webinar      1.00            0.00  0.00
      Fair         0.00            0.00  0.00
      Legal        0.10            0.00  0.00
      Trial        0.00            0.00  0.00
      cost Demo    0.00            0.00  0.00
      """)
    expect run_command("solve -", input: sources).stdout
      .contains("no move leads to Webinar, Fair, cost Demo, so")
  })
}

test "steps and target warn of a misspelled stage too" with scenarios {
  with_tool(() => {
    typo = """
      Lead -> Demo: 50
      Lead -> Lost: 50
      Demo -> Won: 10
      Dmeo -> Lost: 40
      cost Lead: 5
      outcome Won
      outcome Lost
      """
    warning = "Warning: no move leads to Dmeo, so check the spelling unless leads start there."
    expect run_command("target - --step Lead->Demo --share 12%", input: typo) == printed("""
      {warning}

      Today, 50.00% of leads from Lead end in Won, at a cost of 10.00 each.
      The target of 12% is already met.
      Lead -> Demo can stay at 50.00%.
      """)
    expect run_command("steps -", input: typo).stdout.starts_with("{warning}\n\nToday, 50.00%")
  })
}

test "forecast warns of a typo in the first move" with scenarios {
  with_tool(() => {
    typo = software.replace("Lead     -> Demo", "Laed -> Demo")
    expect run_command("forecast -", input: typo) == printed("""
      Warning: Legal has no recorded exits, so its leads count as stuck.
      Warning: no move leads to Laed, so check the spelling unless leads start there.

      What becomes of the leads that you have now:

      From      Leads    Won     Lost  (stuck)   Revenue      Cost    Profit
      Demo         40   8.00    31.00     1.00  12000.00   7641.54   4358.46
      Lead       1000   0.00  1000.00     0.00      0.00   7076.92  -7076.92
      Proposal     25  11.25    12.34     1.41  16875.00   6193.99  10681.01
      Total      1065  19.25  1043.34     2.41  28875.00  20912.45   7962.55
      """)
  })
}

test "a stage with a leads line, even of 0, isn't taken for a misspelling" with scenarios {
  with_tool(() => {
    sources = "{looping}\nFair -> Demo: 1\nDmeo -> Won: 1\nleads Fair: {each(0, 3)}"
    for command in ["solve -", "steps -", "target - --step Lead->Demo --share 40%"] {
      expect run_command(command, input: sources).stdout
        .starts_with("Warning: no move leads to Dmeo, so")
    }
  })
}

// Each command, and whether it follows the leads from one start.
const commands: List<(Text, Bool)> = [
  ("solve", true),
  ("steps", true),
  ("target --step Stock->Won --share 50%", true),
  ("forecast", false),
  ("steps --profit", false),
]

test "only a leads line or being this run's start excuses a stage that no move leads to" (
  network: Network,
  from: Pick?,
) with scenarios {
  set_time_limit(120s)
  start = network.stage(from else 0)
  with_tool(() => {
    for (command, has_start) in commands {
      option = if has_start and from is not none { " --from {start}" } else { "" }
      answer = run_command("{command} -{option}", input: network.text())
      expected = network.warning(if has_start { start } else { none })
      expect answer.exit_code == 0
      expect answer.stdout.contains("no move leads") == (expected is not none)
      if expected is some(warning) { expect answer.stdout.contains("{warning}\n\n") }
    }
  })
}
