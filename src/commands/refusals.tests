// The funnels and options that each command refuses, with its message and exit code.
import server/scenarios { run_command, write_file }
import ../main { looping, mixed_case, quarter, refused, software, with_tool }

test "a bad funnel exits with 1, and a bad request with 2" with scenarios {
  with_tool(() => {
    write_file("latin1", [u8(0xe9)])
    expect run_command("solve latin1") == refused(1, "the funnel isn't UTF-8 text")
    expect run_command("solve -", input: "\ncost A: x")
      == refused(1, "line 2: a cost is a number with no sign or currency, such as 80 or 2.50")
    expect run_command("solve x") == refused(2, "\"x\": no such file or folder")
    expect run_command("solve looping --from x") == refused(2, "the funnel has nothing called 'x'")
    expect run_command("solve looping --from Won") == refused(2, "'Won' is an outcome, not a stage")
    expect run_command("solve looping --outcome Demo")
      == refused(2, "'Demo' is a stage, not an outcome")
  })
}

test "every command refuses a value for a stage, by its line" with scenarios {
  with_tool(() => {
    input = "outcome Won\nLead -> Demo: 4\nDemo -> Won: 1\nleads Lead: 10\nvalue Demo: 500\n"
    for command in ["solve -", "steps -", "target - --step Lead->Demo --share 1%", "forecast -"] {
      expect run_command(command, input: input)
        == refused(1, "line 5: this name is a stage, and only an outcome can have a value")
    }
  })
}

test "forecast needs some leads, and takes no start or outcome" with scenarios {
  with_tool(() => {
    for input in [looping, "{looping}\nleads Demo: 0"] {
      expect run_command("forecast -", input: input)
        == refused(1, "no stage has more than 0 leads. Add a line such as 'leads Demo: 40'")
    }

    reason = "forecast counts all of your leads and outcomes, so it can't take"
    expect run_command("forecast - --from Demo", input: software) == refused(2, "{reason} --from")
    expect run_command("forecast looping --outcome x") == refused(2, "{reason} --outcome")
    expect run_command("--outcome Won --from x forecast looping")
      == refused(2, "{reason} --from or --outcome")
  })
}

test "steps --profit needs leads and a value, and takes no start or outcome" with scenarios {
  with_tool(() => {
    expect run_command("steps - --profit", input: "{looping}\nvalue Won: 5\nleads Demo: 0")
      == refused(1, "no stage has more than 0 leads. Add a line such as 'leads Demo: 40'")
    expect run_command("steps - --profit", input: "{looping}\nleads Demo: 1")
      == refused(1, "no outcome has a value. Add a line such as 'value Won: 1500'")
    expect run_command("steps looping --profit") == refused(
      1,
      "no stage has more than 0 leads, and no outcome has a value. "
        + "Add a line such as 'leads Demo: 40', and a line such as 'value Won: 1500'",
    )

    option = each("--from", "--outcome")
    expect run_command("steps - --profit {option} Won", input: software)
      == refused(2, "--profit counts all of your leads and outcomes, so it can't take {option}")
  })
}

test "target refuses a step or a share that makes no sense" with scenarios {
  with_tool(() => {
    expect run_command("target looping --step Demo- --share 1%")
      == refused(2, "--step takes two names and an arrow, in quotes: 'Demo -> Won'")
    expect run_command("target looping --step Won->Lead --share 1%")
      == refused(2, "'Won' is an outcome, not a stage")
    expect run_command("target looping --step Demo->Won --share 101%")
      == refused(2, "--share must be a percentage from 0% to 100%, such as 12.5% (see --help)")
  })
}

test "target and --exact refuse --csv before the funnel is read" with scenarios {
  with_tool(() => {
    file = each("-", "missing")
    expect run_command(
      `target --step "Sales demo -> Won" --share 15% --csv ` + file,
      input: quarter,
    ) == refused(2, "target has no table, so it can't take --csv")
    for command in ["solve", "forecast", "steps", "steps --profit", "forecast --from Lead"] {
      expect run_command("{command} {file} --csv --exact", input: quarter)
        == refused(2, "--csv can't take --exact, as a spreadsheet would read 1/2 as a date")
    }
  })
}

test "any other refusal is the same with --csv, and prints no table" with scenarios {
  with_tool(() => {
    command = each(
      "solve missing",
      "solve -",
      "solve snagged --from x",
      "forecast snagged",
      "forecast snagged --from Lead",
      "steps snagged --profit",
      "steps snagged --by 1",
    )
    answer = run_command("{command} --csv", input: "Lead to Won")
    expect answer.exit_code != 0 and answer.stdout == ""
    expect answer == run_command(command, input: "Lead to Won")
  })
}

test "of several faults, the options come first, then a bad line, then a missing one"
    with scenarios {
  with_tool(() => {
    expect run_command("forecast - --from Lead --csv --exact", input: "Lead to Won")
      == refused(2, "--csv can't take --exact, as a spreadsheet would read 1/2 as a date")
    expect run_command("steps - --profit", input: "{mixed_case}\ncost Won: 0\ncost won: 0")
      == refused(1, "line 12: this name already has a cost")
  })
}
