// The table that `forecast` prints.
import server/scenarios { run_command, write_file }
import ../main { chasing, printed, software, with_tool }

test "forecast has a row for each stage with leads, and a total" with scenarios {
  with_tool(() => {
    expect run_command("forecast -", input: software) == printed("""
      Warning: Legal has no recorded exits, so its leads count as stuck.

      What becomes of the leads that you have now:

      From      Leads     Won    Lost  (stuck)    Revenue       Cost    Profit
      Lead       1000   94.12  894.12    11.76  141176.47   96000.00  45176.47
      Demo         40    8.35   30.60     1.05   12529.41    7975.00   4554.41
      Proposal     25   11.31   12.28     1.41   16957.72    6246.09  10711.63
      Total      1065  113.78  937.00    14.22  170663.60  110221.09  60442.51
      """)

    // The rows are in the order of the stages, and not of their `leads` lines.
    last_line = "leads Proposal: 25\n"
    write_file("reordered", last_line + software.replace(last_line, ""))
    expect run_command("forecast reordered") == run_command("forecast -", input: software)
  })
}

test "forecast rounds each row by itself, and needs a value for a profit" with scenarios {
  with_tool(() => {
    sources = """
      outcome Won
      outcome Lost
      Lead -> Won: 1
      Lead -> Lost: 1
      Webinar -> Lead: 1
      Referral -> Lead: 1
      Laed -> Lost: 1
      cost Lead: 2.50
      leads Lead: 1
      leads Webinar: 3
      leads Referral: 0
      """
    expect run_command("forecast - --places 0", input: sources) == printed("""
      Warning: no move leads to Laed, so check the spelling unless leads start there.

      What becomes of the leads that you have now:

      From     Leads  Won  Lost  (stuck)  Cost
      Lead         1    1     0        0     3
      Webinar      3    2     1        0     8
      Total        4    2     2        0    10
      """)
  })
}

test "an endless cost makes the total's endless too" with scenarios {
  with_tool(() => {
    expect run_command("forecast - --exact", input: chasing) == printed("""
      Warning: leads circle forever in Chase, so they count as stuck.

      What becomes of the leads that you have now:

      From   Leads  Big  Small  Lost  (stuck)  Revenue     Cost        Profit
      Lead       5  5/6    5/3   5/2        0    235/2    550/3        -395/6
      Trial      3  3/2      0     0      3/2      150  endless  endless loss
      Total      8  7/3    5/3   5/2      3/2    535/2  endless  endless loss
      """)
  })
}

test "a value of 0 gives a profit, and the smallest loss has a minus sign" with scenarios {
  with_tool(() => {
    tiny = "outcome Won\nA -> Won: 1\ncost A: 0.001\nvalue Won: 0\nleads A: 1"
    expect run_command("forecast -", input: tiny) == printed("""
      What becomes of the leads that you have now:

      From   Leads   Won  (stuck)  Revenue  Cost  Profit
      A          1  1.00     0.00     0.00  0.00   -0.00
      Total      1  1.00     0.00     0.00  0.00   -0.00
      """)
  })
}
