// These tests run the real main on a simulated machine.
import server/scenarios { CommandResult, check_concurrent, read_file, run_command, write_file }

const pair = "red red red blue\nred red red red\n"

fn with_tool(scene: fn()) {
  scenarios.run(
    main,
    autostart: false,
    files: [("pair", pair), ("plain", "a a a a\na a a a\n")],
    scene,
  )
}

fn refusal(message: Str) -> CommandResult {
  CommandResult { exit_code: 2, stderr: "backtrack: {message}\n" }
}

test "the same animation is printed or saved, and the result is reported" with scenarios {
  with_tool(() => {
    report = "Finished in 6 steps. Every square is filled, and no matching fabrics touch.\n6 shown + 0 summarized = 6 steps\n"
    printed = run_command("- --grid 2x1", input: pair)
    expect printed.exit_code == 0 and printed.stderr == report
    expect printed.stdout.starts_with("<svg ") and printed.stdout.ends_with("</svg>\n")
    expect run_command("pair -g 2x1 -o out.svg") == CommandResult { stderr: report }
    expect read_file("out.svg") == printed.stdout
  })
}

test "running out of options and running out of steps are told apart" with scenarios {
  with_tool(() => {
    settled = run_command("plain -g 2x1 --limit 4")
    expect settled.stderr.starts_with("No layout exists.")
      and settled.stdout.contains("No layout exists.")
    stopped = run_command("plain -g 2x1 --limit 3")
    expect stopped.stderr.starts_with("Undecided: stopped at the limit of 3 steps.")
    expect stopped.stdout.contains("Undecided") and not stopped.stdout.contains("No layout")
    expect settled.exit_code == 0 and stopped.exit_code == 0
  })
}

test "a fabric can't touch itself by being typed another way" with scenarios {
  // The first is two files joined end to end, each with a byte-order mark.
  list = each(
    "\u{feff}red red red red\n".repeat(2),
    "red red red red\n" + "red\u{200b} ".repeat(4),
    "sea foam, ".repeat(4) + "\nseafoam seafoam seafoam seafoam",
  )

  with_tool(() => {
    expect run_command("- -g 2x1", input: list).stderr.starts_with("No layout exists.")
  })
}

// Runs the command on a list that it has to accept, and returns its report.
fn report_for(list: Str, grid: Str, options: Str = "") -> Text {
  write_file("patches.txt", list)
  run = run_command("patches.txt --grid {grid} --out quilt.svg {options}")
  expect run.exit_code == 0 and run.stdout == "" and read_file("quilt.svg") is not none
  run.stderr
}

fn expect_refusal(list: Str, grid: Str, message: Str) {
  write_file("patches.txt", list)
  expect run_command("patches.txt --grid {grid} --out refused.svg") == refusal(message)
  expect read_file("refused.svg") is none
}

test "a row of headings isn't a patch" with scenarios {
  rows: List<Text> = [
    "\u{feff}Top,Right,Bottom,Left",
    "navy,red,red,red",
    "red,gold,red,red",
    "red,red,red,red",
    "sage,red,red,navy",
    "red,red,gold,red",
    "red,red,red,sage",
  ]
  with_tool(() => {
    report = report_for(rows.join("\r\n") + "\r\n", "3x2")
    expect report.starts_with("No layout exists.") and report.ends_with("= 12,104 steps\n")
    expect_refusal(
      "left,top,right,bottom\nred,navy,gold,sage\n",
      "1x1",
      "line 1: the columns have to be in the order top, right, bottom, left",
    )
  })
}

test "quotes around a name aren't part of it" with scenarios {
  with_tool(() => {
    expect report_for(`"red","red","red","red"` + "\nred,red,red,red\n", "2x1")
      .starts_with("No layout exists.")
    expect_refusal(
      "red navy gold sage\n\"sea foam\" red red\n",
      "2x1",
      "line 2: a patch needs 4 fabrics (top, right, bottom, left), but this has 3",
    )
    expect_refusal(
      "red, navy, gold, sage\nred, navy, gold, \"sage\n",
      "2x1",
      "line 2: a name's opening quote isn't closed on this line",
    )
  })
}

test "curly quotes don't change the puzzle" with scenarios {
  advice = "use straight quotes (\") around a name, since a word can't begin with a curly one"
  with_tool(() => {
    expect_refusal("“red” “red” “red” “red”\nred red red red\n", "2x1", "line 1: {advice}")
    expect_refusal(
      "# my “best” patches\nred navy gold sage # the “old” one\nred “a, b, c, d” gold sage\n",
      "2x1",
      "line 3: {advice}",
    )
  })
}

test "within a name, a curly quote or apostrophe is the same as a straight one" with scenarios {
  birds = """
    bird's eye, bird's eye, bird's eye, bird's eye
    bird’s eye, bird’s eye, bird’s eye, bird’s eye
    """
  stripes: List<Text> = [
    `2" stripes, 2” stripes, "2"" stripes", "2” stripes"`,
    "2” stripes, 2” stripes, 2” stripes, 2” stripes # “wide”",
  ]
  with_tool(() => {
    report = report_for(each(birds, stripes.join("\n")), "2x1")
    expect report.starts_with("No layout exists.") and report.contains("which took 4 steps")
  })
}

test "a Turkish name in capitals is the same fabric" with scenarios {
  list = each(
    "Kırmızı,KIRMIZI,Kırmızı,KIRMIZI\nKIRMIZI,KIRMIZI,kirmizi,KİRMİZİ\n",
    "İpek İpek İpek İpek\nipek ipek ipek ipek\n",
  )

  with_tool(() => {
    report = report_for(list, "2x1")
    expect report.starts_with("No layout exists.") and report.contains("which took 4 steps")
  })
}

test "other accents and punctuation still make another fabric" with scenarios {
  list = ["rosé ", "ROSE ", `"the “best” rose" `].map(name => name.repeat(4)).join("\n")
  with_tool(() => {
    expect report_for(list, "3x1").starts_with("Finished in 3 steps.")
  })
}

test "a # doesn't silently cut a name short" with scenarios {
  rows: List<Text> = [
    "#my prints",
    `print, print, print, "print #1"  # A, the "old" one`,
    `print print print "print #2" #`,
    `"red, dark", 2" stripes, "2"" stripes", print`,
  ]
  with_tool(() => {
    expect report_for(rows.join("\n") + "\n", "3x1").starts_with("Finished in 3 steps.")
    expect_refusal(
      "print, print, print, print #1\nprint, print, print, print #2\n",
      "2x1",
      "line 1: put a name that has a # in quotes, or put a space after the # to start a comment",
    )
  })
}

test "a running time that's too short for the pace is pointed out" with scenarios {
  with_tool(() => {
    expect run_command("pair -g 2x1 -t 10s").stderr.ends_with("2 shown + 4 summarized = 6 steps\n")
    expect run_command("pair -g 2x1 -t 9s").stderr.ends_with("since 9s is too short for it.\n")
    expect run_command("pair -g 2x1 -t 9s --pace 500ms").stderr
      .ends_with("6 shown + 0 summarized = 6 steps\n")
  })
}

test "bad input is refused" with scenarios {
  with_tool(() => {
    expect run_command("x -g 1x1") == refusal("\"x\": no such file or folder")
    expect run_command("pair -g 3") == refusal("--grid must be columns by rows, such as 4x3")
    expect run_command("pair -g 2x2") == refusal("the grid needs 4 patches, but the list has 2")
    expect run_command("- -g 1x1", input: "a b")
      == refusal("line 1: a patch needs 4 fabrics (top, right, bottom, left), but this has 2")
    write_file("binary", [u8(0xff)])
    expect run_command("binary -g 1x1") == refusal("the list of patches isn't UTF-8 text")
    for option in ["-t 0s", "--pace 0s", "--limit -1"] {
      expect run_command("pair -g 2x1 {option}").exit_code == 2
    }
  })
}

test "the list of patches is never overwritten" with scenarios {
  with_tool(() => {
    expect run_command("pair -g 2x1 -o ./pair")
      == refusal("--out would overwrite the list of patches")
    expect read_file("pair") == pair
  })
}

test "nor is it overwritten when it comes by standard input" with scenarios {
  with_tool(() => {
    expect run_command("- -g 2x1 -o pair", input: pair)
      == refusal("--out would overwrite the list of patches")
    expect read_file("pair") == pair
  })
}

test "an animation that can't be saved is a failure" with scenarios {
  with_tool(() => {
    expect run_command("pair -g 2x1 -o nowhere/out.svg").exit_code == 3
  })
}

test "a fabric's name can't add markup to the picture" with scenarios {
  with_tool(() => {
    picture = run_command("- -g 2x1", input: "<b>& <b>& <b>& <b>&\n".repeat(2)).stdout
    expect picture.contains("&lt;b&gt;&amp;") and not picture.contains("<b>")
  })
}

const sampler = """
  navy red navy gold
  gold gold red navy
  navy red red red
  red red sage red
  gold red navy red
  red red red red
  red red gold navy
  navy navy red red
  red gold red sage
  """

// Makes slides of the sampler, whose list is in the same folder.
fn make_lesson(options: Str) -> CommandResult {
  write_file("lesson/patches.txt", sampler)
  run = run_command("lesson/patches.txt --grid 3x3 --slides lesson {options}")
  expect run.stdout == "" and read_file("lesson/patches.txt") == sampler
  run
}

const sampler_ending =
  "Finished in 1,387 steps. Every square is filled, and no matching fabrics touch."

test "there's a slide for each of the animation's shots" with scenarios {
  with_tool(() => {
    report = "{sampler_ending}\n45 shown + 1,342 summarized = 1,387 steps\n"
    expect report_for(sampler, "3x3") == report
    expect make_lesson("") == CommandResult { stderr: "{report}Saved 54 slides.\n" }
    expect read_file("lesson/054.svg") is some(last) and last.contains("Finished in 1,387 steps.")
    expect read_file("lesson/055.svg") is none
  })
}

test "slides need no time, so there's no warning about the pace" with scenarios {
  with_tool(() => {
    expect run_command("pair -g 2x1 -t 1us --slides new/lesson").stderr
      .ends_with("2 shown + 4 summarized = 6 steps\nSaved 5 slides.\n")
    expect read_file("new/lesson/003.svg") is some(slide) and slide.contains(">Place A turned 180°")
  })
}

test "a file of the teacher's own isn't replaced by a slide" with scenarios {
  drawing = `<svg xmlns="http://www.w3.org/2000/svg"><title>My own drawing</title></svg>` + "\n"
  with_tool(() => {
    write_file("lesson/002.svg", drawing)
    expect make_lesson("") == refusal(
      "the lesson needs the name 002.svg, which is taken by something that isn't an unchanged slide"
    )
    expect read_file("lesson/002.svg") == drawing and read_file("lesson/001.svg") is none
  })
}

test "slides are refused with --out, or if there are too many" with scenarios {
  with_tool(() => {
    expect make_lesson("--out quilt.svg") == refusal("--slides can't be used with --out")
    expect make_lesson("--time 1h") == refusal("there would be 1,389 slides, but the most is 999")
    expect make_lesson("--time 1h --limit 998")
      == refusal("there would be 1,000 slides, but the most is 999")
    expect read_file("lesson/001.svg") is none and read_file("quilt.svg") is none
  })
}

test "slides that can't be saved are a failure" with scenarios {
  with_tool(() => {
    expect run_command("pair -g 2x1 --slides plain").exit_code == 3
  })
}

test "two lessons that are saved at once aren't mixed" with scenarios {
  with_tool(() => {
    check_concurrent("pair -g 2x1 --limit 0 --slides out", "plain -g 2x1 --limit 1 --slides out")
  })
}

test "whatever stops a run, the next one leaves one lesson and the teacher's file" with scenarios {
  with_tool(() => {
    write_file("out/005.svg", "mine")
    expect run_command("plain -g 2x1 --limit 2 --slides out").exit_code == 0
    _ = simulate(() => run_command("pair -g 2x1 --limit 1 --slides out"))
    expect run_command("pair -g 2x1 --limit 0 --slides out").exit_code == 0
    expect read_file("out/002.svg") is some(last) and last.contains("Slide 2 of 2")
    expect read_file("out/003.svg") is none and read_file("out/004.svg") is none
    expect read_file("out/005.svg") == "mine"
  })
}

test "the report ends with the answers, in the order of the steps" with scenarios {
  with_tool(() => {
    expect make_lesson("--ask 8").stderr
      .ends_with("Saved 55 slides.\nSlide 9 asks step 8: Nothing fits square 8, so take back E.\n")
    expect make_lesson("--ask 9,7-8,8") == CommandResult {
      stderr: """
        {sampler_ending}
        47 shown + 1,340 summarized = 1,387 steps
        Saved 60 slides.
        Slide 8 asks step 7: Place E on square 7.
        Slide 10 asks step 8: Nothing fits square 8, so take back E.
        Slide 12 asks step 9: Place E turned 90° on square 7.

        """,
    }

    expect make_lesson("--ask 1387").stderr.contains("Slide 53 asks step 1,387: Place ")
  })
}

test "a slide's source doesn't tell which patches will be taken back" with scenarios {
  with_tool(() => {
    expect make_lesson("--ask 8").exit_code == 0
    slide = read_file("lesson/009.svg") else panic("the lesson is longer than that")

    // A, B and C stay to the end, and the others go.
    endings = ["A", "B", "C", "D", "G", "H", "E"].map(patch => {
      (_, rest) = slide.cut_text(">{patch} is on square ")
      label = rest else panic("the patch is on the quilt")
      label[1..].starts_with("</text></g>")
    })

    expect endings == List.filled(7, endings[0])
  })
}

test "a question opens its summary, and the next lesson removes the extra slides" with scenarios {
  with_tool(() => {
    deep = make_lesson("--ask 700")
    expect deep.exit_code == 0 and deep.stderr.contains("53 shown + 1,334 summarized = 1,387 steps")
    expect read_file("lesson/055.svg") is not none
    expect make_lesson("").stderr.ends_with("Saved 54 slides.\n")
    expect read_file("lesson/055.svg") is none
    expect make_lesson("--ask 20").stderr.contains("Saved 62 slides.")
  })
}

test "the last step before the limit can be asked" with scenarios {
  with_tool(() => {
    run = make_lesson("--limit 500 --ask 500")
    expect run.exit_code == 0 and run.stderr.starts_with("Undecided")
    expect run.stderr.ends_with(
      "Slide 51 asks step 500: Square 8 has nothing left to try, so take back G.\n"
    )
  })
}

test "a bad --ask is refused, and the last lesson is left as it was" with scenarios {
  with_tool(() => {
    expect make_lesson("--limit 1").exit_code == 0
    last = read_file("lesson/003.svg")
    expect run_command("pair -g 2x1 --ask 1") == refusal("--ask needs --slides")
    malformed = refusal("--ask must be steps or ranges of steps, such as 8,40-42")
    expect make_lesson("--ask=") == malformed and make_lesson("--ask 8,x") == malformed
    expect make_lesson("--ask 0") == refusal("--ask names step 0, but steps are counted from 1")
    expect make_lesson("--ask 9-8") == refusal("--ask has a backward range, 9-8")
    expect make_lesson("--ask 8,1388")
      == refusal("--ask names a step that the search didn't take: it took 1,387 steps")
    expect make_lesson("--ask 1-1387")
      == refusal("there would be 2,776 slides, but the most is 999")
    expect last is not none and read_file("lesson/003.svg") == last
    expect read_file("lesson/004.svg") is none
  })
}

// With turns, this needs no retreat.
const first_lesson = """
  navy navy red red
  red gold navy red
  red sage sage gold
  navy red navy navy
  red navy navy sage
  sage gold red sage
  navy navy red navy
  navy gold red gold
  red navy red navy
  """

test "--no-turns tries each patch only as it's listed" with scenarios {
  with_tool(() => {
    expect report_for(sampler, "3x3", "--no-turns").starts_with("Finished in 459 steps.")
    expect report_for(first_lesson, "3x3", "--no-turns")
      .ends_with("19 shown + 0 summarized = 19 steps\n")
    expect report_for(first_lesson, "3x3").starts_with("Finished in 9 steps.")
  })
}

test "--no-turns keeps to the limit" with scenarios {
  with_tool(() => {
    expect report_for(first_lesson, "3x3", "--no-turns --limit 18")
      .starts_with("Undecided: stopped at the limit of 18 steps.")
    expect report_for(first_lesson, "3x3", "--limit 19 --no-turns")
      .starts_with("Finished in 19 steps.")
  })
}

test "--no-turns has its own steps to ask about" with scenarios {
  with_tool(() => {
    run = run_command("- --grid 3x3 --no-turns --slides first --ask 8,15", input: first_lesson)
    expect run.exit_code == 0 and run.stdout == ""
    expect run.stderr.ends_with("Slide 17 asks step 15: Place I on square 5.\n")
    deep = make_lesson("--no-turns --ask 200")
    expect deep.exit_code == 0 and deep.stderr.ends_with("asks step 200: Place H on square 6.\n")
    expect make_lesson("--no-turns --ask 460")
      == refusal("--ask names a step that the search didn't take: it took 459 steps")
  })
}

test "--no-turns doesn't report that no layout exists, when turning would give one" with scenarios {
  list = "blue red red red\nred red red red\n"
  report = "No layout exists without turning. Every option for square 1 led to a dead end, which took 4 steps to show. Turning patches may or may not give a layout.\n4 shown + 0 summarized = 4 steps\n"
  with_tool(() => {
    expect report_for(list, "2x1").starts_with("Finished")
    expect report_for(list, "2x1", "--no-turns") == report
    expect run_command("- -g 2x1 --no-turns --slides out", input: list)
      == CommandResult { stderr: "{report}Saved 6 slides.\n" }
  })
}

test "--no-turns is in the help, and takes no value" with scenarios {
  with_tool(() => {
    expect run_command("--help").stdout.contains("  --no-turns  ")
    expect run_command("--no-turns pair -g 2x1").stderr.starts_with("Finished in 4 steps.")
    expect run_command("pair -g 2x1 --no-turns=yes").exit_code == 2
  })
}

test "a summary says how many of its times it was stuck in the way that it names" with scenarios {
  list = """
    navy red gold gold
    red red red red
    gold navy red red
    navy navy red red
    navy red red navy
    navy red red navy
    """

  // Of those three times, the other two were at square 5, with different fabrics to blame.
  detail = "Nothing fit 3 times, 1 of them at square 6 because of navy on the left. 1 more retreat had nothing left to try."
  with_tool(() => {
    run = run_command("- --grid 3x2 --no-turns --slides lesson", input: list)
    expect run.exit_code == 0 and run.stdout == ""
    expect run.stderr.contains("54 shown + 12 summarized = 66 steps")
    animation = run_command("- --grid 3x2 --no-turns", input: list).stdout
    slide = read_file("lesson/034.svg") else panic("the lesson is longer than that")
    for picture in [slide, animation] {
      expect picture.contains(">{detail}</text>") and picture.contains(" {detail}</title>")
    }
  })
}
