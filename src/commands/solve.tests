// The tables that `solve` prints.
import server/scenarios { run_command }
import ../main { costly_trap, looping, printed, with_tool }

test "solve counts the return paths" with scenarios {
  with_tool(() => {
    expect run_command("solve looping") == printed("""
      Where a lead ends up, and its average visits and cost on the way:

      From     Won    Lost  (stuck)  Visits   Cost  Cost per Won
      Lead  33.33%  66.67%    0.00%    2.00  24.00         72.00
      Demo  66.67%  33.33%    0.00%    2.00  42.00         63.00

      The average lead that starts at Lead:

      At    Visits  Cost per visit   Cost
      Lead    1.33            3.00   4.00
      Demo    0.67           30.00  20.00
      """)
  })
}

test "solve takes standard input, a start and an outcome, and prints fractions" with scenarios {
  with_tool(() => {
    expect run_command("solve - --from demo --outcome lost --exact", input: looping) == printed("""
      Where a lead ends up, and its average visits and cost on the way:

      From  Won  Lost  (stuck)  Visits  Cost  Cost per Lost
      Lead  1/3   2/3        0       2    24             36
      Demo  2/3   1/3        0       2    42            126

      The average lead that starts at Demo:

      At    Visits  Cost per visit  Cost
      Lead     2/3               3     2
      Demo     4/3              30    40
      """)
  })
}

test "a trap that charges makes the cost endless, but not at its free stages" with scenarios {
  with_tool(() => {
    expect run_command("solve - --places 1", input: costly_trap) == printed("""
      Warning: Legal has no recorded exits, so its leads count as stuck.
      Warning: leads circle forever in Email, Call, so they count as stuck.

      Where a lead ends up, and its average visits and cost on the way:

      From     Won   Lost  (stuck)   Visits     Cost  Cost per Won
      Lead   37.5%  37.5%    25.0%  endless  endless       endless
      Legal   0.0%   0.0%   100.0%      1.0      0.0             -
      Email   0.0%   0.0%   100.0%  endless  endless             -
      Call    0.0%   0.0%   100.0%  endless  endless             -

      The average lead that starts at Lead:

      At      Visits  Cost per visit     Cost
      Won        0.4            16.0      6.0
      Lead       1.0             4.0      4.0
      Legal      0.1             0.0      0.0
      Email  endless             0.0      0.0
      Call   endless             2.0  endless
      """)
  })
}
