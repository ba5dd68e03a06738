// What a summary says, in the animation and on its slide.
import server/scenarios { read_file, run_command }
import ../main { with_tool }

test "a summary says how many of its times it was stuck in the way that it names" with scenarios {
  list = """
    navy red gold gold
    red red red red
    gold navy red red
    navy navy red red
    navy red red navy
    navy red red navy
    """

  // Of those three times, the other two were at square 5, with different fabrics to blame.
  detail = "Nothing fit 3 times, 1 of them at square 6 because of navy on the left. 1 more retreat had nothing left to try."
  with_tool(() => {
    run = run_command("- --grid 3x2 --no-turns --slides lesson", input: list)
    expect run.exit_code == 0 and run.stdout == ""
    expect run.stderr.contains("54 shown + 12 summarized = 66 steps")
    animation = run_command("- --grid 3x2 --no-turns", input: list).stdout
    slide = read_file("lesson/034.svg") else panic("the lesson is longer than that")
    for picture in [slide, animation] {
      expect picture.contains(">{detail}</text>") and picture.contains(" {detail}</title>")
    }
  })
}
