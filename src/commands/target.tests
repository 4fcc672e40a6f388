// The advice that `target` prints.
import server/scenarios { CommandResult, run_command }
import ../main { costly_trap, mixed_case, printed, software, with_tool }

fn answered(verdict: Str) -> CommandResult {
  printed("Today, 33.33% of leads from Lead end in Won, at a cost of 72.00 each.\n{verdict}")
}

test "target says when it's met, or out of reach" with scenarios {
  with_tool(() => {
    expect run_command("target looping --step Demo->Won --share 30%")
      == answered("The target of 30% is already met.\nDemo -> Won can stay at 50.00%.")
    expect run_command("target looping --step Demo->Won --share 50.0001%") == answered("""
      The target of 50.0001% is not reachable by this step alone.
      Demo -> Won would need a rate of 100.01%.
      The best that it can give is 50.00%, at a rate of 100.00%.
      """)
    expect run_command("target looping --step Demo->Demo --share 40%") == answered("""
      The target of 40% is not reachable by this step alone.
      No rate of Demo -> Demo does better than today's.
      """)
    expect run_command("target looping --step Demo->Won --share 100%") == answered("""
      The target of 100% is not reachable by this step alone.
      No rate of Demo -> Won would meet it.
      The best that it can give is 50.00%, at a rate of 100.00%.
      """)
  })
}

test "target can try a step that was never recorded" with scenarios {
  with_tool(() => {
    expect run_command("target snagged --step Pong->Won --share 60%") == printed("""
      Warning: Legal has no recorded exits, so its leads count as stuck.
      Warning: leads circle forever in Ping, Pong, so they count as stuck.

      Today, 50.00% of leads from Lead end in Won, at a cost of 14.00 each.
      The target of 60% is reachable.
      Pong -> Won only has to rise above 0%, since it frees trapped leads. Any such rate gives 75.00%.
      """)
  })
}

test "target rounds a required rate so that it's enough" with scenarios {
  with_tool(() => {
    // The exact rates are 4/7, which is 57.143%, and 3/7, which is 42.857%.
    expect run_command("target looping --step Lead->Demo --share 40%") == answered("""
      The target of 40% is reachable.
      Lead -> Demo has to rise from 50.00% to 57.15% (+7.15 pt).
      Then 40.01% of leads from Lead end in Won, at a cost of 70.50 each.
      """)
    expect run_command("target looping --step Lead->Lost --share 40%") == answered("""
      The target of 40% is reachable.
      Lead -> Lost has to fall from 50.00% to 42.85% (-7.15 pt).
      Then 40.01% of leads from Lead end in Won, at a cost of 70.50 each.
      """)
  })
}

test "the share and the cost after Then are those of the rate that's told" with scenarios {
  with_tool(() => {
    rare = """
      outcome Won
      outcome Lost
      Ad -> Lead: 30
      Ad -> Lost: 999970
      Lead -> Won: 1
      Lead -> Lost: 1
      cost Ad: 0.01
      """
    expect run_command("target - --step Ad->Lead --share 0.002%", input: rare) == printed("""
      Today, 0.00% of leads from Ad end in Won, at a cost of 666.67 each.
      The target of 0.002% is reachable.
      Ad -> Lead has to rise from 0.00% to 0.01% (+0.01 pt).
      Then 0.01% of leads from Ad end in Won, at a cost of 200.00 each.
      """)
    expect run_command("target - --step Demo->Lost --share 12% --places 0", input: software)
      == printed("""
        Warning: Legal has no recorded exits, so its leads count as stuck.

        Today, 9% of leads from Lead end in Won, at a cost of 1020 each.
        The target of 12% is reachable.
        Demo -> Lost has to fall from 34% to 18% (-16 pt).
        Then 12% of leads from Lead end in Won, at a cost of 922 each.
        """)
  })
}

test "the rate, the change and the required rate agree as they're printed" with scenarios {
  with_tool(() => {
    two_thirds = "outcome Won\nA -> Won: 2\nA -> B: 1"
    cases: List<(Text, Text)> = [
      ("--step A->Won --share 100%", "rise from 66.66% to 100.00% (+33.34 pt)"),
      ("--step A->Won --share 66.67%", "rise from 66.66% to 66.67% (+0.01 pt)"),
      ("--step A->B --share 100%", "fall from 33.34% to 0.00% (-33.34 pt)"),
    ]

    for (options, advice) in cases {
      expect run_command("target - {options}", input: two_thirds).stdout.contains(advice)
    }

    // Adding 10.90 points to 44.44% would miss this target.
    four_ninths = "outcome Won\nA -> Won: 4\nA -> B: 5"
    answer = run_command("target - --step A->Won --share 55.342%", input: four_ninths)
    expect answer.stdout.contains("rise from 44.44% to 55.35% (+10.91 pt)")
  })
}

test "a rounded rate that would miss a target isn't given as the one to keep" with scenarios {
  with_tool(() => {
    third = "outcome Won\nA -> Won: 1\nA -> B: 2"
    answer = run_command("target - --step A->Won --share 33.333%", input: third)
    expect answer.stdout.ends_with(
      "already met.\nA -> Won can stay at today's rate of about 33.33%.\n"
    )
  })
}

test "a share that misses its target isn't rounded up to it" with scenarios {
  with_tool(() => {
    two_thirds = "Lead -> Won: 2\nLead -> Lost: 1\ncost Lead: 10\noutcome Won\noutcome Lost\n"
    expect run_command("target - --step Lead->Lead --share 66.67%", input: two_thirds)
      == printed("""
        Today, 66.66% of leads from Lead end in Won, at a cost of 15.00 each.
        The target of 66.67% is not reachable by this step alone.
        No rate of Lead -> Lead does better than today's.
        """)
  })
}

test "the best share is rounded as today's is" with scenarios {
  with_tool(() => {
    legal = "outcome Won\noutcome Lost\nLead -> Won: 200000\nLead -> Lost: 100000\nLead -> Legal: 1"
    expect run_command("target - --step Legal->Won --share 70%", input: legal) == printed("""
      Warning: Legal has no recorded exits, so its leads count as stuck.

      Today, 66.67% of leads from Lead end in Won, at a cost of 0.00 each.
      The target of 70% is not reachable by this step alone.
      Legal -> Won would need a rate of 1000070.00%.
      The best that it can give is 66.67%, at a rate of 100.00%.
      """)
    expect run_command("target - --step Legal->Won --share 66.67%", input: legal) == printed("""
      Warning: Legal has no recorded exits, so its leads count as stuck.

      Today, 66.66% of leads from Lead end in Won, at a cost of 0.00 each.
      The target of 66.67% is not reachable by this step alone.
      Legal -> Won would need a rate of 1066.67%.
      The best that it can give is 66.66%, at a rate of 100.00%.
      """)
  })
}

test "a share that meets its target isn't rounded down below it" with scenarios {
  with_tool(() => {
    tenth = "Lead -> Won: 1\nLead -> Lost: 9\ncost Lead: 31\noutcome Won\noutcome Lost\n"
    expect run_command("target - --step Lead->Won --share 12.4% --places 0", input: tenth)
      == printed("""
        Today, 10% of leads from Lead end in Won, at a cost of 310 each.
        The target of 12.4% is reachable.
        Lead -> Won has to rise from 10% to 13% (+3 pt).
        Then 13% of leads from Lead end in Won, at a cost of 238 each.
        """)

    third = "Lead -> Won: 1\nLead -> Lost: 2\ncost Lead: 10\noutcome Won\noutcome Lost\n"
    expect run_command("target - --step Lead->Won --share 33.333%", input: third) == printed("""
      Today, 33.34% of leads from Lead end in Won, at a cost of 30.00 each.
      The target of 33.333% is already met.
      Lead -> Won can stay at today's rate of about 33.33%.
      """)
  })
}

test "the share that any rise gives isn't rounded down below the target" with scenarios {
  with_tool(() => {
    trapped = "outcome Won\nA -> B: 1\nA -> Gone: 2\nB -> B: 1\nB -> Won: 0"
    answer = run_command("target - --step B->Won --share 33.333%", input: trapped)
    expect answer.stdout.ends_with("Any such rate gives 33.34%.\n")
  })
}

test "any rise can free leads from an endless cost" with scenarios {
  with_tool(() => {
    expect run_command("target - --step Call->Won --share 45%", input: costly_trap) == printed("""
      Warning: Legal has no recorded exits, so its leads count as stuck.
      Warning: leads circle forever in Email, Call, so they count as stuck.

      Today, 37.50% of leads from Lead end in Won, at an endless cost.
      The target of 45% is reachable.
      Call -> Won only has to rise above 0%, since it frees trapped leads. Any such rate gives 50.00%.
      """)
  })
}

test "target ignores the case of names, in the file and in its options" with scenarios {
  with_tool(() => {
    command = "target - --step demo->won --share 60% --from demo --outcome lost --exact"
    expect run_command(command, input: mixed_case) == printed("""
      Today, 1/2 of leads from Demo end in Lost, at a cost of 48 each.
      The target of 60% is reachable.
      Demo -> Won has to fall from 1/3 to 1/4 (-1/12).
      Then 3/5 of leads from Demo end in Lost, at a cost of 44 each.
      """)
    expect run_command("target - --step Demo->Won --share 100%", input: mixed_case) == printed("""
      Today, 25.00% of leads from Lead end in Won, at a cost of 72.00 each.
      The target of 100% is not reachable by this step alone.
      No rate of Demo -> Won would meet it.
      The best that it can give is 50.00%, at a rate of 100.00%.
      """)
  })
}
