// backtrack PATCHES --grid 3x3 --time 90s --out quilt.svg
// backtrack PATCHES --grid 3x3 --slides lesson --ask 8,40-42
import cli
import io
import system
import ./asking { StepRange }
import ./captions
import ./filming
import ./folder
import ./page
import ./quilt { Puzzle }
import ./reading
import ./search { Search }
import ./storyboard { Tally }

type Positive = Duration where it > 0s, "must be more than zero"

// Lays out quilt patches so that no matching fabrics touch, and animates the search as an SVG.
data Options {
  patches: cli.FileOrDash,  // a patch on each line, as its top, right, bottom and left fabrics
  grid: Text,               // columns by rows, such as 4x3
  no_turns: Bool,           // try each patch only as it's listed, with its first fabric at the top
  time: Positive = 90s,     // how long the animation runs
  limit: Size = 100_000,    // the most steps that the search may take
  pace: Positive = 1s,      // the least time to show a placement for
  out: cli.File?,           // where to save the SVG, in place of printing it
  slides: cli.File?,        // a folder to save slides in, in place of the animation
  ask: Text?,               // the steps to ask the class about in the slides, such as 8,40-42
}

Options is cli.Cli {
  patches as "PATCHES",
  grid as "-g --grid COLUMNSxROWS",
  time as "-t --time",
  out as "-o --out",
  slides as "--slides FOLDER",
  ask as "--ask STEPS"
}

type Failure = bad_input(Text) | write_failed(Text)

fn read_puzzle(options: Options) -> Puzzle {
  grid = reading.parse_grid(options.grid)
    else fail Failure.bad_input("--grid must be columns by rows, such as 4x3")
  bytes = io.reader_or_stdin(options.patches.path()).read_all() catch e {
    fail Failure.bad_input("{e}")
  }

  text = bytes.utf8() else fail Failure.bad_input("the list of patches isn't UTF-8 text")
  puzzle = reading.parse_puzzle(text, grid) catch mistake {
    fail Failure.bad_input(mistake.message())
  }

  // This goes by what the file holds, since a list that comes by a pipe has no name to compare.
  if options.out is some(out) and (holds(out.path(), bytes) catch e { fail cannot_write(e) }) {
    fail Failure.bad_input("--out would overwrite the list of patches")
  }

  Puzzle { ..puzzle, allows_turns: not options.no_turns }
}

fn read_ranges(options: Options) -> List<StepRange> {
  text = options.ask else return []
  if options.slides is none { fail Failure.bad_input("--ask needs --slides") }
  asking.parse(text) catch mistake { fail Failure.bad_input(mistake.message()) }
}

// Only a regular file is read, since reading a pipe or a terminal would wait.
fn holds(path: Path, bytes: [u8]) -> Bool {
  stat = io.stat(path) else return false
  stat.kind is :file and stat.size == bytes.size and io.read(path) == bytes
}

fn cannot_write(error: io.Error) -> Failure {
  :write_failed("couldn't write the animation: {error}")
}

fn run(options: Options) {
  if options.slides is not none and options.out is not none {
    fail Failure.bad_input("--slides can't be used with --out")
  }

  ranges = read_ranges(options)
  puzzle = read_puzzle(options)
  if options.slides is some(slides) {
    save_slides(puzzle, options, ranges, slides.path())
  } else {
    animate(puzzle, options)
  }
}

fn animate(puzzle: Puzzle, options: Options) {
  found = search.solve(puzzle, options.limit)
  board = filming.make(puzzle, found, options.time, options.pace)
  picture = page.draw(puzzle, board)
  io.save_or_print(options.out?.path(), add => add(picture)) catch e { fail cannot_write(e) }

  report_result(puzzle, found, board.tally)
  if board.beat < options.pace {
    io.print_error("The animation is faster than --pace, since {options.time} is too short for it.")
  }
}

fn save_slides(puzzle: Puzzle, options: Options, ranges: [StepRange], path: Path) {
  found = search.solve(puzzle, options.limit)
  asked = asking.positions(ranges, found.steps.size) catch mistake {
    fail Failure.bad_input(mistake.message())
  }

  board = filming.make_lesson(
    puzzle, found, options.time, options.pace, asked, folder.max_slides,
  ) catch e {
    fail Failure.bad_input(
      "there would be {e.count.with_commas()} slides, but the most is {folder.max_slides}"
    )
  }

  folder.save(path, board.shots.size, at => page.draw_slide(puzzle, board, at)) catch e {
    fail match e {
      folder.NameTaken(taken) => Failure.bad_input(
        "the lesson needs the name {taken.name}, which is taken by something that isn't an unchanged slide"
      )
      io.Error(error) => Failure.write_failed("couldn't write the slides: {error}")
    }
  }

  report_result(puzzle, found, board.tally)
  io.print_error("Saved {board.shots.size} slides.")
  for line in captions.answer_key(puzzle, board.shots) { io.print_error(line) }
}

fn report_result(puzzle: Puzzle, found: Search, tally: Tally) {
  ending = captions.ending(puzzle, found.outcome, found.steps.size)
  io.print_error("{ending.headline} {ending.detail}\n{captions.account(tally)}")
}

fn report_error(exit_code: u8, message: Str) -> u8 {
  io.report(exit_code, "backtrack: {system.unquoted_line(message)}")
}

fn main() -> u8 {
  options = cli.read<Options>("backtrack") catch e { return cli.report(e) }
  run(options) catch failure {
    return match failure {
      :bad_input(message) => report_error(2, message)
      :write_failed(message) => report_error(3, message)
    }
  }

  0
}
