// The animation, and the report that comes with it.
import server/scenarios { CommandResult, read_file, run_command }
import ../main { pair, report_for, with_tool }

test "the same animation is printed or saved, and the result is reported" with scenarios {
  with_tool(() => {
    report = "Finished in 6 steps. Every square is filled, and no matching fabrics touch.\n6 shown + 0 summarized = 6 steps\n"
    printed = run_command("- --grid 2x1", input: pair)
    expect printed.exit_code == 0 and printed.stderr == report
    expect printed.stdout.starts_with("<svg ") and printed.stdout.ends_with("</svg>\n")
    expect run_command("pair -g 2x1 -o out.svg") == CommandResult { stderr: report }
    expect read_file("out.svg") == printed.stdout
  })
}

test "running out of options and running out of steps are told apart" with scenarios {
  with_tool(() => {
    settled = run_command("plain -g 2x1 --limit 4")
    expect settled.stderr.starts_with("No layout exists.")
      and settled.stdout.contains("No layout exists.")
    stopped = run_command("plain -g 2x1 --limit 3")
    expect stopped.stderr.starts_with("Undecided: stopped at the limit of 3 steps.")
    expect stopped.stdout.contains("Undecided") and not stopped.stdout.contains("No layout")
    expect settled.exit_code == 0 and stopped.exit_code == 0
  })
}

test "a running time that's too short for the pace is pointed out" with scenarios {
  with_tool(() => {
    expect run_command("pair -g 2x1 -t 10s").stderr.ends_with("2 shown + 4 summarized = 6 steps\n")
    expect run_command("pair -g 2x1 -t 9s").stderr.ends_with("since 9s is too short for it.\n")
    expect report_for(pair, "2x1", "--time 9s")
      .contains("The animation is faster than --pace, since 9s is too short for it.")
    expect run_command("pair -g 2x1 -t 9s --pace 500ms").stderr
      .ends_with("6 shown + 0 summarized = 6 steps\n")
  })
}

test "a fabric's name can't add markup to the picture" with scenarios {
  with_tool(() => {
    picture = run_command("- -g 2x1", input: "<b>& <b>& <b>& <b>&\n".repeat(2)).stdout
    expect picture.contains("&lt;b&gt;&amp;") and not picture.contains("<b>")
  })
}
