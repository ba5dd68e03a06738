// What makes a quilt right, in the words of the specification. Only claims use this, and it calls
// none of the solver's code, so a slip in turning a patch or finding a neighbor can't hide here.
import ./quilt { Choice, Puzzle }

const top = 0
const right = 1
const bottom = 2
const left = 3

// The fabric that a placed patch shows on one side. Each turn moves the fabrics one side clockwise.
pub spec fn fabric_at(puzzle: Puzzle, choice: Choice, side: Int) -> Int {
  patch = puzzle.patches.get(choice.patch) else return -1
  match (side + 4 - choice.turn) % 4 {
    0 => patch.top
    1 => patch.right
    2 => patch.bottom
    else => patch.left
  }
}

// Whether `choice` may go on `square`, given what `layout` has on the squares before that.
pub spec fn may_place(puzzle: Puzzle, layout: [Choice], square: Int, choice: Choice) -> Bool {
  columns = puzzle.grid.columns
  0 <= square <= layout.size
    and choice.patch < puzzle.patches.size
    and (every earlier in 0..square { layout[earlier].patch != choice.patch })
    and (square < columns
      or fabric_at(puzzle, layout[square - columns], bottom) != fabric_at(puzzle, choice, top))
    and (square % columns == 0
      or fabric_at(puzzle, layout[square - 1], right) != fabric_at(puzzle, choice, left))
}

// No patch is used twice, and no matching fabrics touch.
pub spec fn is_legal(puzzle: Puzzle, layout: [Choice]) -> Bool {
  every square in 0..layout.size { may_place(puzzle, layout, square, layout[square]) }
}

pub spec fn is_finished(puzzle: Puzzle, layout: [Choice]) -> Bool {
  layout.size == puzzle.grid.columns * puzzle.grid.rows and is_legal(puzzle, layout)
}
