// What --csv prints, and what it sends to standard error.
import server/scenarios { CommandResult, run_command, write_file }
import ../main { chasing, costly_trap, printed, quarter, snagged, software, with_tool }
import ../model { Drawing, Pick }

// `aside` is what goes to standard error.
fn printed_with_aside(aside: Str, text: Str) -> CommandResult {
  CommandResult { stdout: "{text}\n", stderr: "{aside}\n" }
}

test "--csv prints just the table of solve or forecast" with scenarios {
  with_tool(() => {
    expect run_command("solve - --csv", input: quarter) == printed("""
      From,Won,Lost,(stuck),Visits,Cost,Cost per Won
      Lead,11.11%,88.89%,0.00%,1.56,41.11,370.00
      Sales demo,27.78%,72.22%,0.00%,1.39,90.28,325.00
      """)
    expect run_command("forecast - --csv", input: quarter) == printed("""
      From,Leads,Won,Lost,(stuck),Revenue,Cost,Profit
      Lead,100,11.11,88.89,0.00,16666.67,4111.11,12555.56
      Sales demo,7,1.94,5.06,0.00,2916.67,631.94,2284.72
      Total,107,13.06,93.94,0.00,19583.33,4743.06,14840.28
      """)
  })
}

test "--csv prints just the table of steps, with a gain that's a number" with scenarios {
  with_tool(() => {
    today = "Today, 11.11% of leads from Lead end in Won, at a cost of 370.00 each."
    expect run_command("steps - --csv", input: quarter) == printed_with_aside(today, """
      Step,Rate,New rate,Won,Gain,Cost per Won,Won at 0%,Won at 100%
      Sales demo -> Won,25.00%,26.00%,11.54%,+0.43%,355.77,0.00%,40.00%
      Lead -> Sales demo,40.00%,41.00%,11.42%,+0.31%,368.78,0.00%,33.33%
      Lead -> Lost,60.00%,59.00%,11.42%,+0.31%,368.78,33.33%,0.00%
      Sales demo -> Lost,50.00%,49.00%,11.36%,+0.25%,362.75,25.00%,0.00%
      Sales demo -> Lead,25.00%,24.00%,11.21%,+0.10%,365.13,13.33%,0.00%
      """)
    expect run_command("steps - --profit --by 10% --places 0 --csv", input: quarter) == printed("""
      Step,Rate,New rate,Revenue,Cost,Profit,Gain
      Sales demo -> Won,25%,35%,27016,4673,22344,+7504
      Sales demo -> Lost,50%,40%,24034,4853,19181,+4341
      Lead -> Sales demo,40%,50%,24429,5793,18636,+3795
      Lead -> Lost,60%,50%,24429,5793,18636,+3795
      Sales demo -> Lead,25%,15%,21250,4538,16713,+1872
      """)
  })
}

test "--csv has the columns and rounding of a forecast with no value" with scenarios {
  with_tool(() => {
    thirds = """
      outcome Won
      outcome Lost
      outcome Referred
      Lead -> Won: 1
      Lead -> Lost: 1
      Lead -> Referred: 1
      cost Lead: 2.50
      leads Lead: 10
      """
    expect run_command("forecast - --csv --places 0", input: thirds) == printed("""
      From,Leads,Won,Lost,Referred,(stuck),Cost
      Lead,10,4,3,3,0,25
      Total,10,4,3,3,0,25
      """)
  })
}

test "--csv quotes a name with a comma or a double quote, in the header too" with scenarios {
  with_tool(() => {
    names = """
      outcome Won, paid
      outcome Said "no"
      Fair, Berlin -> Won, paid: 1
      Fair, Berlin -> The "cold" list: 1
      Fair, Berlin -> Said "no": 1
      The "cold" list -> Said "no": 4
      cost Fair, Berlin: 12.50
      """
    expect run_command("solve - --csv --places 1", input: names) == printed("""
      From,"Won, paid","Said \"\"no\"\"",(stuck),Visits,Cost,"Cost per Won, paid"
      "Fair, Berlin",33.3%,66.7%,0.0%,1.3,12.5,37.5
      "The ""cold"" list",0.0%,100.0%,0.0%,1.0,0.0,-
      """)
  })
}

test "--csv writes a name as it is, even like a formula, a heading or Total" with scenarios {
  with_tool(() => {
    lookalikes = """
      outcome Cost
      #1 Priority -> Cost: 4
      =1+1 -> Total: 1
      Total -> Cost: 1
      cost Total: 1.500
      leads =1+1: 1
      leads Total: 1
      """
    expect run_command("forecast - --csv", input: lookalikes) == printed("""
      From,Leads,Cost,(stuck),Cost
      =1+1,1,1.00,0.00,1.50
      Total,1,1.00,0.00,1.50
      Total,2,2.00,0.00,3.00
      """)
  })
}

test "--csv leaves a pt in a name alone, and takes a start and an outcome" with scenarios {
  with_tool(() => {
    plans = "outcome Won\noutcome 1 pt\nAd -> 5 pt: 1\n5 pt -> 1 pt: 1\n5 pt -> Won: 3"
    aside = """
      Warning: no move leads to Ad, so check the spelling unless leads start there.
      Today, 25.00% of leads from 5 pt end in 1 pt, at a cost of 0.00 each.
      """
    expect run_command(`--csv steps - --from "5 pt" --outcome "1 pt"`, input: plans)
      == printed_with_aside(aside, """
        Step,Rate,New rate,1 pt,Gain,Cost per 1 pt,1 pt at 0%,1 pt at 100%
        5 pt -> 1 pt,25.00%,26.00%,26.00%,+1.00%,0.00,0.00%,100.00%
        5 pt -> Won,75.00%,74.00%,26.00%,+1.00%,0.00,100.00%,0.00%
        Ad -> 5 pt,100.00%,100.00%,25.00%,0.00%,0.00,25.00%,25.00%
        """)
  })
}

test "--csv gives every warning on standard error, and none in the table" with scenarios {
  with_tool(() => {
    flawed = "{snagged}\nLaed -> Won: 1\nvalue Won: 5\nleads Lead: 4"
    command = each("solve", "forecast", "steps", "steps --profit")
    answer = run_command("{command} - --csv", input: flawed)
    lines = answer.stdout.lines()
    expect answer.exit_code == 0 and lines[0].cut(',').0 is "From" | "Step"
    expect lines.all(line => line.count(",") == lines[0].count(","))
    warnings = """
      Warning: Legal has no recorded exits, so its leads count as stuck.
      Warning: leads circle forever in Ping, Pong, so they count as stuck.
      Warning: no move leads to Laed, so check the spelling unless leads start there.

      """
    today = "Today, 50.00% of leads from Lead end in Won, at a cost of 14.00 each.\n"
    expect answer.stderr == if command == "steps" { warnings + today } else { warnings }
  })
}

test "steps --csv says on standard error where a sorted file's leads start" with scenarios {
  with_tool(() => {
    aside = """
      Warning: Legal has no recorded exits, so its leads count as stuck.
      Today, 76.51% of leads from Demo end in Lost, at a cost of 260.60 each.
      """
    sorted = software.lines().sorted().join("\n")
    expect run_command("steps - --csv", input: sorted) == printed_with_aside(aside, """
      Step,Rate,New rate,Lost,Gain,Cost per Lost,Lost at 0%,Lost at 100%
      Demo -> Proposal,44.44%,43.44%,77.09%,+0.58%,255.07,100.00%,40.00%
      Proposal -> Won,40.00%,39.00%,76.94%,+0.43%,259.71,95.23%,53.82%
      Demo -> Lost,33.33%,34.33%,76.92%,+0.41%,256.47,61.39%,100.00%
      Proposal -> Lost,30.00%,31.00%,76.89%,+0.38%,258.83,64.45%,100.00%
      Demo -> Nurture,22.22%,23.22%,76.80%,+0.29%,257.98,70.00%,100.00%
      Proposal -> Legal,5.00%,4.00%,76.78%,+0.27%,260.04,77.87%,53.82%
      Proposal -> Demo,25.00%,26.00%,76.70%,+0.19%,261.31,72.29%,100.00%
      Nurture -> Lead,37.50%,36.50%,76.54%,+0.03%,260.12,77.50%,73.75%
      Nurture -> Lost,62.50%,63.50%,76.54%,+0.03%,260.12,73.75%,77.50%
      Lead -> Demo,40.00%,39.00%,76.53%,+0.02%,260.25,77.50%,75.17%
      Lead -> Lost,30.00%,31.00%,76.52%,+0.02%,260.35,75.97%,77.50%
      Lead -> Nurture,30.00%,31.00%,76.52%,+0.01%,260.45,76.23%,77.50%
      """)
  })
}

test "beside a CSV file are the ordinary warnings, and for plain steps its start and outcome" (
  drawing: Drawing,
  from: Pick?,
  wanted: Pick?,
) with scenarios {
  set_time_limit(120s)
  var goal = ""
  if from is some(pick) { goal.add(" --from {drawing.name(drawing.stage(pick))}") }
  if wanted is some(pick) { goal.add(" --outcome {drawing.name(drawing.outcome(pick))}") }

  with_tool(() => {
    write_file("drawn", drawing.text())
    plain_steps = "steps{goal} --places 1"
    for command in [plain_steps, "solve{goal}", "forecast", "steps --profit"] {
      ordinary = run_command("{command} drawn")
      answer = run_command("{command} drawn --csv")

      // These two refuse a drawing that lacks leads, or has no ranking by profit.
      if answer.exit_code == 1 and command is "forecast" | "steps --profit" { continue }

      aside = ordinary.stdout.lines().filter(line => {
        line.starts_with("Warning: ") or (command == plain_steps and line.starts_with("Today, "))
      })

      expect answer.exit_code == 0 and answer.stderr.lines() == aside
      expect not answer.stdout.contains("Today")
    }
  })
}

test "with an endless cost, --csv has a forecast but no ranking by profit" with scenarios {
  with_tool(() => {
    warning = "Warning: leads circle forever in Chase, so they count as stuck.\n"
    forecasted = run_command("forecast - --csv", input: chasing)
    expect forecasted.exit_code == 0 and forecasted.stderr == warning
    expect forecasted.stdout.ends_with(
      "\nTotal,8,2.33,1.67,2.50,1.50,267.50,endless,endless loss\n"
    )
    expect run_command("steps - --profit --csv", input: chasing) == CommandResult {
      exit_code: 1,
      stderr: warning
        + "leads: Today, your leads have an endless cost, so no step can be ranked.\n",
    }
  })
}

test "every warning comes before the refusal of a ranking by profit" with scenarios {
  with_tool(() => {
    priced = "{costly_trap}\nvalue Won: 100\nleads Lead: 8"
    expect run_command("steps - --profit --csv", input: priced) == CommandResult {
      exit_code: 1,
      stderr: "Warning: Legal has no recorded exits, so its leads count as stuck.\n"
        + "Warning: leads circle forever in Email, Call, so they count as stuck.\n"
        + "leads: Today, your leads have an endless cost, so no step can be ranked.\n",
    }
  })
}
