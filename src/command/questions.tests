// --ask, and the answer key.
import server/scenarios { CommandResult, read_file, run_command }
import ../main { make_lesson, refusal, sampler_ending, with_tool }

test "the report ends with the answers, in the order of the steps" with scenarios {
  with_tool(() => {
    expect make_lesson("--ask 8").stderr
      .ends_with("Saved 55 slides.\nSlide 9 asks step 8: Nothing fits square 8, so take back E.\n")
    expect make_lesson("--ask 9,7-8,8") == CommandResult {
      stderr: """
        {sampler_ending}
        47 shown + 1,340 summarized = 1,387 steps
        Saved 60 slides.
        Slide 8 asks step 7: Place E on square 7.
        Slide 10 asks step 8: Nothing fits square 8, so take back E.
        Slide 12 asks step 9: Place E turned 90° on square 7.

        """,
    }

    expect make_lesson("--ask 1387").stderr.contains("Slide 53 asks step 1,387: Place ")
  })
}

test "the answer key calls the 27th patch AA" with scenarios {
  list = "navy red navy gold\n".repeat(27)
  with_tool(() => {
    run = run_command("- --grid 27x1 --slides lesson --ask 27", input: list)
    expect run.exit_code == 0 and run.stdout == ""
    expect run.stderr.ends_with("Slide 28 asks step 27: Place AA on square 27.\n")
  })
}

test "a question opens its summary, and the next lesson removes the extra slides" with scenarios {
  with_tool(() => {
    deep = make_lesson("--ask 700")
    expect deep.exit_code == 0 and deep.stderr.contains("53 shown + 1,334 summarized = 1,387 steps")
    expect read_file("lesson/055.svg") is not none
    expect make_lesson("").stderr.ends_with("Saved 54 slides.\n")
    expect read_file("lesson/055.svg") is none
    expect make_lesson("--ask 20").stderr.contains("Saved 62 slides.")
  })
}

test "the last step before the limit can be asked" with scenarios {
  with_tool(() => {
    run = make_lesson("--limit 500 --ask 500")
    expect run.exit_code == 0 and run.stderr.starts_with("Undecided")
    expect run.stderr.ends_with(
      "Slide 51 asks step 500: Square 8 has nothing left to try, so take back G.\n"
    )
  })
}

test "a bad --ask is refused, and the last lesson is left as it was" with scenarios {
  with_tool(() => {
    expect make_lesson("--limit 1").exit_code == 0
    last = read_file("lesson/003.svg")
    expect run_command("pair -g 2x1 --ask 1") == refusal("--ask needs --slides")
    malformed = refusal("--ask must be steps or ranges of steps, such as 8,40-42")
    expect make_lesson("--ask=") == malformed and make_lesson("--ask 8,x") == malformed
    expect make_lesson("--ask 0") == refusal("--ask names step 0, but steps are counted from 1")
    expect make_lesson("--ask 9-8") == refusal("--ask has a backward range, 9-8")
    expect make_lesson("--ask 8,1388")
      == refusal("--ask names a step that the search didn't take: it took 1,387 steps")
    expect make_lesson("--ask 1-1387")
      == refusal("there would be 2,776 slides, but the most is 999")
    expect last is not none and read_file("lesson/003.svg") == last
    expect read_file("lesson/004.svg") is none
  })
}
