// The simpler search, with --no-turns.
import server/scenarios { CommandResult, run_command }
import ../main { make_lesson, refusal, report_for, sampler, with_tool }

// With turns, this needs no retreat.
const first_lesson = """
  navy navy red red
  red gold navy red
  red sage sage gold
  navy red navy navy
  red navy navy sage
  sage gold red sage
  navy navy red navy
  navy gold red gold
  red navy red navy
  """

test "--no-turns tries each patch only as it's listed" with scenarios {
  with_tool(() => {
    expect report_for(sampler, "3x3", "--no-turns").starts_with("Finished in 459 steps.")
    expect report_for(first_lesson, "3x3", "--no-turns")
      .ends_with("19 shown + 0 summarized = 19 steps\n")
    expect report_for(first_lesson, "3x3").starts_with("Finished in 9 steps.")
  })
}

test "--no-turns keeps to the limit" with scenarios {
  with_tool(() => {
    expect report_for(first_lesson, "3x3", "--no-turns --limit 18")
      .starts_with("Undecided: stopped at the limit of 18 steps.")
    expect report_for(first_lesson, "3x3", "--limit 19 --no-turns")
      .starts_with("Finished in 19 steps.")
  })
}

test "--no-turns has its own steps to ask about" with scenarios {
  with_tool(() => {
    run = run_command("- --grid 3x3 --no-turns --slides first --ask 8,15", input: first_lesson)
    expect run.exit_code == 0 and run.stdout == ""
    expect run.stderr.ends_with("Slide 17 asks step 15: Place I on square 5.\n")
    deep = make_lesson("--no-turns --ask 200")
    expect deep.exit_code == 0 and deep.stderr.ends_with("asks step 200: Place H on square 6.\n")
    expect make_lesson("--no-turns --ask 460")
      == refusal("--ask names a step that the search didn't take: it took 459 steps")
  })
}

test "--no-turns doesn't report that no layout exists, when turning would give one" with scenarios {
  list = "blue red red red\nred red red red\n"
  report = "No layout exists without turning. Every option for square 1 led to a dead end, which took 4 steps to show. Turning patches may or may not give a layout.\n4 shown + 0 summarized = 4 steps\n"
  with_tool(() => {
    expect report_for(list, "2x1").starts_with("Finished")
    expect report_for(list, "2x1", "--no-turns") == report
    expect run_command("- --grid 2x1 --no-turns --out quilt.svg", input: list)
      == CommandResult { stderr: report }
    expect run_command("- -g 2x1 --no-turns --slides out", input: list)
      == CommandResult { stderr: "{report}Saved 6 slides.\n" }
  })
}

test "--no-turns is in the help, and takes no value" with scenarios {
  with_tool(() => {
    expect run_command("--help").stdout.contains("  --no-turns  ")
    expect run_command("--no-turns pair -g 2x1").stderr.starts_with("Finished in 4 steps.")
    expect run_command("pair -g 2x1 --no-turns=yes").exit_code == 2
  })
}
