// Which puzzle a list stands for, and which lists and options are refused.
import server/scenarios { read_file, run_command, write_file }
import ../main { pair, refusal, report_for, with_tool }

fn expect_refusal(list: Str, grid: Str, message: Str) {
  write_file("patches.txt", list)
  expect run_command("patches.txt --grid {grid} --out refused.svg") == refusal(message)
  expect read_file("refused.svg") is none
}

test "bad input is refused" with scenarios {
  with_tool(() => {
    expect run_command("x -g 1x1") == refusal("\"x\": no such file or folder")
    expect run_command("pair -g 3") == refusal("--grid must be columns by rows, such as 4x3")
    expect run_command("pair -g 2x2") == refusal("the grid needs 4 patches, but the list has 2")
    expect run_command("- -g 1x1", input: "a b")
      == refusal("line 1: a patch needs 4 fabrics (top, right, bottom, left), but this has 2")
    write_file("binary", [u8(0xff)])
    expect run_command("binary -g 1x1") == refusal("the list of patches isn't UTF-8 text")
    for option in ["-t 0s", "--pace 0s", "--limit -1"] {
      expect run_command("pair -g 2x1 {option}").exit_code == 2
    }
  })
}

test "too few patches for the grid make no animation" with scenarios {
  with_tool(() => {
    expect_refusal(pair, "2x2", "the grid needs 4 patches, but the list has 2")
  })
}

test "a row of headings isn't a patch" with scenarios {
  rows: List<Text> = [
    "\u{feff}Top,Right,Bottom,Left",
    "navy,red,red,red",
    "red,gold,red,red",
    "red,red,red,red",
    "sage,red,red,navy",
    "red,red,gold,red",
    "red,red,red,sage",
  ]
  with_tool(() => {
    report = report_for(rows.join("\r\n") + "\r\n", "3x2")
    expect report.starts_with("No layout exists.") and report.ends_with("= 12,104 steps\n")
    expect_refusal(
      "left,top,right,bottom\nred,navy,gold,sage\n",
      "1x1",
      "line 1: the columns have to be in the order top, right, bottom, left",
    )
  })
}

test "quotes around a name aren't part of it" with scenarios {
  with_tool(() => {
    expect report_for(`"red","red","red","red"` + "\nred,red,red,red\n", "2x1")
      .starts_with("No layout exists.")
    expect_refusal(
      "red navy gold sage\n\"sea foam\" red red\n",
      "2x1",
      "line 2: a patch needs 4 fabrics (top, right, bottom, left), but this has 3",
    )
    expect_refusal(
      "red, navy, gold, sage\nred, navy, gold, \"sage\n",
      "2x1",
      "line 2: a name's opening quote isn't closed on this line",
    )
  })
}

test "curly quotes don't change the puzzle" with scenarios {
  advice = "use straight quotes (\") around a name, since a word can't begin with a curly one"
  with_tool(() => {
    expect_refusal("“red” “red” “red” “red”\nred red red red\n", "2x1", "line 1: {advice}")
    expect_refusal(
      "# my “best” patches\nred navy gold sage # the “old” one\nred “a, b, c, d” gold sage\n",
      "2x1",
      "line 3: {advice}",
    )
  })
}

test "within a name, a curly quote or apostrophe is the same as a straight one" with scenarios {
  birds = """
    bird's eye, bird's eye, bird's eye, bird's eye
    bird’s eye, bird’s eye, bird’s eye, bird’s eye
    """
  stripes: List<Text> = [
    `2" stripes, 2” stripes, "2"" stripes", "2” stripes"`,
    "2” stripes, 2” stripes, 2” stripes, 2” stripes # “wide”",
  ]
  with_tool(() => {
    report = report_for(each(birds, stripes.join("\n")), "2x1")
    expect report.starts_with("No layout exists.") and report.contains("which took 4 steps")
  })
}

test "the quotation marks of other languages are ordinary characters" with scenarios {
  name = each("«red»", "»red«", "‚red")
  with_tool(() => {
    expect report_for("{name} ".repeat(4) + "\nred red red red\n", "2x1")
      .starts_with("Finished in 2 steps.")
  })
}

test "a # doesn't silently cut a name short" with scenarios {
  rows: List<Text> = [
    "#my prints",
    `print, print, print, "print #1"  # A, the "old" one`,
    `print print print "print #2" #`,
    `"red, dark", 2" stripes, "2"" stripes", print`,
  ]
  with_tool(() => {
    expect report_for(rows.join("\n") + "\n", "3x1").starts_with("Finished in 3 steps.")
    expect_refusal(
      "print, print, print, print #1\nprint, print, print, print #2\n",
      "2x1",
      "line 1: put a name that has a # in quotes, or put a space after the # to start a comment",
    )
  })
}

test "a fabric can't touch itself by being typed another way" with scenarios {
  // The first is two files joined end to end, each with a byte-order mark.
  list = each(
    "\u{feff}red red red red\n".repeat(2),
    "red red red red\n" + "red\u{200b} ".repeat(4),
    "sea foam, ".repeat(4) + "\nseafoam seafoam seafoam seafoam",
  )

  with_tool(() => {
    expect run_command("- -g 2x1", input: list).stderr.starts_with("No layout exists.")
  })
}

test "a Turkish name in capitals is the same fabric" with scenarios {
  list = each(
    "Kırmızı,KIRMIZI,Kırmızı,KIRMIZI\nKIRMIZI,KIRMIZI,kirmizi,KİRMİZİ\n",
    "İpek İpek İpek İpek\nipek ipek ipek ipek\n",
  )

  with_tool(() => {
    report = report_for(list, "2x1")
    expect report.starts_with("No layout exists.") and report.contains("which took 4 steps")
  })
}

test "an accent or punctuation makes another fabric" with scenarios {
  list = ["rosé ", "ROSE ", `"the “best” rose" `].map(name => name.repeat(4)).join("\n")
  with_tool(() => {
    expect report_for(list, "3x1").starts_with("Finished in 3 steps.")
  })
}
