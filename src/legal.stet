// What makes a quilt right, in the words of the specification. Only claims use this, and it calls
// none of the solver's code, so a slip in turning a patch or finding a neighbor can't hide here.
import ./quilt { Choice, Neighbors, Puzzle }

const top = 0
const right = 1
const bottom = 2
const left = 3

// The fabric that a placed patch shows on one side. Each turn moves the fabrics one side clockwise.
pub spec fn fabric_at(puzzle: Puzzle, choice: Choice, side: Int) -> Int {
  patch = puzzle.patches.get(choice.patch) else return -1
  match (side + 4 - choice.turn) % 4 {
    0 => patch.top
    1 => patch.right
    2 => patch.bottom
    else => patch.left
  }
}

// Whether `choice`, on `square`, would show the same fabric as the patch above it.
pub spec fn matches_above(puzzle: Puzzle, layout: [Choice], square: Int, choice: Choice) -> Bool {
  columns = puzzle.grid.columns
  columns <= square <= layout.size
    and fabric_at(puzzle, layout[square - columns], bottom) == fabric_at(puzzle, choice, top)
}

pub spec fn matches_left(puzzle: Puzzle, layout: [Choice], square: Int, choice: Choice) -> Bool {
  0 < square <= layout.size
    and square % puzzle.grid.columns != 0
    and fabric_at(puzzle, layout[square - 1], right) == fabric_at(puzzle, choice, left)
}

spec fn is_allowed_turn(puzzle: Puzzle, choice: Choice) -> Bool {
  puzzle.allows_turns or choice.turn == 0
}

// Whether `choice` may go on `square`, given what `layout` has on the squares before that.
pub spec fn may_place(puzzle: Puzzle, layout: [Choice], square: Int, choice: Choice) -> Bool {
  0 <= square <= layout.size
    and choice.patch < puzzle.patches.size
    and is_allowed_turn(puzzle, choice)
    and (every earlier in 0..square { layout[earlier].patch != choice.patch })
    and not matches_above(puzzle, layout, square, choice)
    and not matches_left(puzzle, layout, square, choice)
}

// No patch is used twice or turned when it mayn't be, and no matching fabrics touch.
pub spec fn is_legal(puzzle: Puzzle, layout: [Choice]) -> Bool {
  every square in 0..layout.size { may_place(puzzle, layout, square, layout[square]) }
}

pub spec fn is_finished(puzzle: Puzzle, layout: [Choice]) -> Bool {
  layout.size == puzzle.grid.columns * puzzle.grid.rows and is_legal(puzzle, layout)
}

// No finished quilt begins with `layout`.
pub spec fn is_dead_end(puzzle: Puzzle, layout: [Choice]) -> Bool {
  every quilt: List<Choice> {
    if layout.is_prefix_of(quilt) { not is_finished(puzzle, quilt) }
  }
}

spec fn look_alike(puzzle: Puzzle, a: Choice, b: Choice) -> Bool {
  fabric_at(puzzle, a, top) == fabric_at(puzzle, b, top)
    and fabric_at(puzzle, a, right) == fabric_at(puzzle, b, right)
    and fabric_at(puzzle, a, bottom) == fabric_at(puzzle, b, bottom)
    and fabric_at(puzzle, a, left) == fabric_at(puzzle, b, left)
}

// Whether the patch looks different in this turn than in each earlier one.
pub spec fn is_new_look(puzzle: Puzzle, choice: Choice) -> Bool {
  choice.patch < puzzle.patches.size
    and (choice.turn <= 0 or not look_alike(puzzle, choice, Choice { ..choice, turn: 0 }))
    and (choice.turn <= 1 or not look_alike(puzzle, choice, Choice { ..choice, turn: 1 }))
    and (choice.turn <= 2 or not look_alike(puzzle, choice, Choice { ..choice, turn: 2 }))
}

// The next square's options are the unused patches, in each allowed turn that looks different.
pub spec fn is_option(puzzle: Puzzle, layout: [Choice], choice: Choice) -> Bool {
  is_allowed_turn(puzzle, choice)
    and is_new_look(puzzle, choice)
    and every placed in layout { placed.patch != choice.patch }
}

// Whether `choice` is an option for the next square, and clashes on just the sides that are given.
pub spec fn clashes_on(
  puzzle: Puzzle,
  layout: [Choice],
  choice: Choice,
  above: Bool,
  beside: Bool,
) -> Bool {
  is_option(puzzle, layout, choice)
    and matches_above(puzzle, layout, layout.size, choice) == above
    and matches_left(puzzle, layout, layout.size, choice) == beside
}

// Every patch in all four turns, in the order that any which are options are tried.
pub spec fn all_choices(puzzle: Puzzle) -> [Choice] {
  claim result.size == 4 * puzzle.patches.size
  claim every at, choice in result { choice.patch == at / 4 and choice.turn == at % 4 }

  range_list(0, 4 * puzzle.patches.size).map(at => Choice { patch: at / 4, turn: at % 4 })
}

// Those of `among` that are options for the next square, and clash with nothing.
pub spec fn fitting(puzzle: Puzzle, layout: [Choice], among: [Choice]) -> [Choice] {
  among.filter(choice => clashes_on(puzzle, layout, choice, false, false))
}

// Whether these are the fabrics that the next square's top and left sides would touch.
pub spec fn are_neighbors(puzzle: Puzzle, layout: [Choice], neighbors: Neighbors) -> Bool {
  (square, columns) = (layout.size, puzzle.grid.columns)
  (match neighbors.above {
    some(fabric) =>
      square >= columns and fabric == fabric_at(puzzle, layout[square - columns], bottom)
    none => square < columns
  })
    and match neighbors.left {
      some(fabric) =>
        square % columns != 0 and fabric == fabric_at(puzzle, layout[square - 1], right)
      none => square % columns == 0
    }
}

// Whether a neighbor is named just if it rules out one of the next square's options, and by the
// fabric that it does so with.
pub spec fn are_culprits(puzzle: Puzzle, layout: [Choice], culprits: Neighbors) -> Bool {
  (square, columns) = (layout.size, puzzle.grid.columns)
  (culprits.above is not none) == (any choice in all_choices(puzzle) {
    is_option(puzzle, layout, choice) and matches_above(puzzle, layout, square, choice)
  })
    and (culprits.left is not none) == (any choice in all_choices(puzzle) {
      is_option(puzzle, layout, choice) and matches_left(puzzle, layout, square, choice)
    })
    and (if culprits.above is some(fabric) {
      square >= columns and fabric == fabric_at(puzzle, layout[square - columns], bottom)
    })
    and if culprits.left is some(fabric) {
      square > 0 and fabric == fabric_at(puzzle, layout[square - 1], right)
    }
}
