// Saving with --out or --slides, and the files that have to be left alone.
import server/scenarios { check_concurrent, read_file, run_command, write_file }
import ../main { make_lesson, pair, refusal, with_tool }

test "a list that's named as a file isn't overwritten by --out" with scenarios {
  with_tool(() => {
    expect run_command("pair -g 2x1 -o ./pair")
      == refusal("--out would overwrite the list of patches")
    expect read_file("pair") == pair
  })
}

test "a list that comes by standard input isn't overwritten by --out" with scenarios {
  with_tool(() => {
    expect run_command("- -g 2x1 -o pair", input: pair)
      == refusal("--out would overwrite the list of patches")
    expect read_file("pair") == pair
  })
}

test "an animation that can't be saved is a failure" with scenarios {
  with_tool(() => {
    run = run_command("pair -g 2x1 -o nowhere/out.svg")
    expect run.exit_code == 3 and run.stdout == ""
    expect run.stderr.starts_with("backtrack: couldn't write the animation")
  })
}

test "a file of the teacher's own isn't replaced by a slide" with scenarios {
  drawing = `<svg xmlns="http://www.w3.org/2000/svg"><title>My own drawing</title></svg>` + "\n"
  with_tool(() => {
    write_file("lesson/002.svg", drawing)
    expect make_lesson("") == refusal(
      "the lesson needs the name 002.svg, which is taken by something that isn't an unchanged slide"
    )
    expect read_file("lesson/002.svg") == drawing and read_file("lesson/001.svg") is none
  })
}

test "slides that can't be saved are a failure" with scenarios {
  with_tool(() => {
    expect run_command("pair -g 2x1 --slides plain").exit_code == 3
  })
}

test "two lessons that are saved at once aren't mixed" with scenarios {
  with_tool(() => {
    check_concurrent("pair -g 2x1 --limit 0 --slides out", "plain -g 2x1 --limit 1 --slides out")
  })
}

test "whatever stops a run, the next one leaves one lesson and the teacher's file" with scenarios {
  with_tool(() => {
    write_file("out/005.svg", "mine")
    expect run_command("plain -g 2x1 --limit 2 --slides out").exit_code == 0
    _ = simulate(() => run_command("pair -g 2x1 --limit 1 --slides out"))
    expect run_command("pair -g 2x1 --limit 0 --slides out").exit_code == 0
    expect read_file("out/002.svg") is some(last) and last.contains("Slide 2 of 2")
    expect read_file("out/003.svg") is none and read_file("out/004.svg") is none
    expect read_file("out/005.svg") == "mine"
  })
}
