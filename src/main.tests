// Runs the real main on a simulated machine. The tests that use this are in src/command, which has
// a file for each subject.
import server/scenarios { CommandResult, read_file, run_command, write_file }

pub const pair = "red red red blue\nred red red red\n"

pub const sampler = """
  navy red navy gold
  gold gold red navy
  navy red red red
  red red sage red
  gold red navy red
  red red red red
  red red gold navy
  navy navy red red
  red gold red sage
  """

pub const sampler_ending =
  "Finished in 1,387 steps. Every square is filled, and no matching fabrics touch."

// The machine starts with two lists for a 2x1 grid. "pair" has a layout, and "plain" has none.
pub fn with_tool(scene: fn()) {
  scenarios.run(
    main,
    autostart: false,
    files: [("pair", pair), ("plain", "a a a a\na a a a\n")],
    scene,
  )
}

pub fn refusal(message: Str) -> CommandResult {
  CommandResult { exit_code: 2, stderr: "backtrack: {message}\n" }
}

// Runs the command on a list that it has to accept, and returns its report.
pub fn report_for(list: Str, grid: Str, options: Str = "") -> Text {
  write_file("patches.txt", list)
  run = run_command("patches.txt --grid {grid} --out quilt.svg {options}")
  expect run.exit_code == 0 and run.stdout == "" and read_file("quilt.svg") is not none
  run.stderr
}

// Makes slides of the sampler, whose list is in the same folder.
pub fn make_lesson(options: Str) -> CommandResult {
  write_file("lesson/patches.txt", sampler)
  run = run_command("lesson/patches.txt --grid 3x3 --slides lesson {options}")
  expect run.stdout == "" and read_file("lesson/patches.txt") == sampler
  run
}
