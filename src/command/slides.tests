// Which slides a lesson has, and what's in their files.
import server/scenarios { CommandResult, read_file, run_command }
import ../main { make_lesson, refusal, report_for, sampler, sampler_ending, with_tool }

test "there's a slide for each of the animation's shots" with scenarios {
  with_tool(() => {
    report = "{sampler_ending}\n45 shown + 1,342 summarized = 1,387 steps\n"
    expect report_for(sampler, "3x3") == report
    expect make_lesson("") == CommandResult { stderr: "{report}Saved 54 slides.\n" }
    expect read_file("lesson/054.svg") is some(last) and last.contains("Finished in 1,387 steps.")
    expect read_file("lesson/055.svg") is none
  })
}

test "a lesson with no steps has just its opening and its ending" with scenarios {
  with_tool(() => {
    run = run_command("pair --grid 2x1 --limit 0 --slides lesson")
    expect run.exit_code == 0 and run.stdout == "" and run.stderr.ends_with("Saved 2 slides.\n")
  })
}

test "slides need no time, so there's no warning about the pace" with scenarios {
  with_tool(() => {
    expect run_command("pair -g 2x1 -t 1us --slides new/lesson").stderr
      .ends_with("2 shown + 4 summarized = 6 steps\nSaved 5 slides.\n")
    expect read_file("new/lesson/003.svg") is some(slide) and slide.contains(">Place A turned 180°")
  })
}

test "slides are refused with --out, or if there are too many" with scenarios {
  with_tool(() => {
    expect make_lesson("--out quilt.svg") == refusal("--slides can't be used with --out")
    expect make_lesson("--time 1h") == refusal("there would be 1,389 slides, but the most is 999")
    expect make_lesson("--time 1h --limit 998")
      == refusal("there would be 1,000 slides, but the most is 999")
    expect read_file("lesson/001.svg") is none and read_file("quilt.svg") is none
  })
}

test "a slide's source doesn't tell which patches will be taken back" with scenarios {
  with_tool(() => {
    expect make_lesson("--ask 8").exit_code == 0
    slide = read_file("lesson/009.svg") else panic("the lesson is longer than that")

    // A, B and C stay to the end, and the others go.
    endings = ["A", "B", "C", "D", "G", "H", "E"].map(patch => {
      (_, rest) = slide.cut_text(">{patch} is on square ")
      label = rest else panic("the patch is on the quilt")
      label[1..].starts_with("</text></g>")
    })

    expect endings == List.filled(7, endings[0])
  })
}
