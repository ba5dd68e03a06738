import ./samples

// A plain recursive search with no limit. It shares none of the solver's code: it turns a patch by
// rotating a list, and finds neighbors by row and column.
data Model { steps: List<Step> = [], patches: List<Int> = [], sides: List<List<Int>> = [] }

fn Model.fill(edit self, puzzle: Puzzle) -> Bool {
  square = @patches.size
  columns = puzzle.grid.columns
  if square == columns * puzzle.grid.rows { return true }

  (row, column) = (square / columns, square % columns)
  var options = Options {}, fitting = List<(Choice, List<Int>)>()
  for index, patch in puzzle.patches {
    if @patches.has(index) { continue }
    var sides: List<Int> = [patch.top, patch.right, patch.bottom, patch.left]
    var seen = List<List<Int>>()
    for turn in 0..(if puzzle.allows_turns { 4 } else { 1 }) {
      if not seen.has(sides) {
        above = row > 0 and @sides[(row - 1) * columns + column][2] == sides[0]
        left = column > 0 and @sides[row * columns + column - 1][1] == sides[3]
        if above and left { options.clash_both += 1 }
        if above and not left { options.clash_above += 1 }
        if left and not above { options.clash_left += 1 }
        if not above and not left { fitting.push((Choice { patch: index, turn }, sides)) }
      }

      seen.push(sides)
      sides = [sides[3], sides[0], sides[1], sides[2]]
    }
  }

  options.fit = fitting.size
  for (choice, sides) in fitting {
    @steps.push(Step { move: :place(choice), square, options })
    @patches.push(choice.patch)
    @sides.push(sides)
    if @fill(puzzle) { return true }
    @patches.truncate(square)
    @sides.truncate(square)
  }

  if square > 0 { @steps.push(Step { move: :retreat, square, options }) }
  false
}

test "the steps, and the options recorded with them, are a plain search's" (seed: u64) {
  puzzle = Puzzle { ..samples.scraps(seed), allows_turns: each(true, false) }
  var model = Model {}
  is_possible = model.fill(puzzle)
  search = solve(puzzle, 10_000_000)
  expect search.steps == model.steps
  expect search.outcome == if is_possible { :finished } else { :impossible }
  expect search.layout.map(choice => Int(choice.patch)) == model.patches
}

test "a dead end is undone, and the next turn is tried" {
  moves: List<Move> = [
    :place(Choice { patch: 0, turn: 0 }),
    :retreat,
    :place(Choice { patch: 0, turn: 1 }),
    :retreat,
    :place(Choice { patch: 0, turn: 2 }),
    :place(Choice { patch: 1, turn: 0 }),
  ]
  search = solve(samples.two_retreats(), 100)
  expect search.steps.map(step => step.move) == moves
  expect search.steps[1].options == Options { clash_left: 1 }
}

test "without turns, a dead end is undone, and the next patch is tried" {
  (a, b) = (Choice { patch: 0, turn: 0 }, Choice { patch: 1, turn: 0 })
  moves: List<Move> = [:place(a), :retreat, :place(b), :place(a)]
  search = solve(samples.without_turns(samples.two_retreats()), 100)
  expect search.steps.map(step => step.move) == moves
  expect search.steps[0].options == Options { fit: 2 }
}

test "a limit that's even one step short decides nothing, and one that's exact decides" {
  sample = each(samples.two_retreats(), samples.impossible())
  puzzle = Puzzle { ..sample, allows_turns: each(true, false) }
  whole = solve(puzzle, 10_000)
  expect whole.outcome != :limit_reached
  expect solve(puzzle, whole.steps.size) == whole
  for limit in 0..whole.steps.size {
    cut = solve(puzzle, limit)
    expect cut.outcome == :limit_reached and cut.steps == whole.steps[..limit]
  }
}
