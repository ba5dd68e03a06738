// Puzzles and random choices for the tests of every module.
import random
import ./quilt { Grid, Length, Patch, Puzzle }
import ./reading

pub fn pick<T: Copy>(edit rng: random.Rng, among: [T]) -> T { among[rng.below(among.size)] }

pub fn puzzle(columns: Length, rows: Length, patches: Str) -> Puzzle {
  reading.parse_puzzle(patches, Grid { columns, rows })
}

// The red patch B only fits once A has been turned twice, so there are two short dead ends.
pub fn two_retreats() -> Puzzle { puzzle(2, 1, "red red red blue\nred red red red") }

pub fn without_turns(take original: Puzzle) -> Puzzle { Puzzle { ..original, allows_turns: false } }

// The blue side has to be turned to face the other patch.
pub fn needs_a_turn() -> Puzzle { puzzle(2, 1, "blue red red red\nred red red red") }

// There are four seams and only three blue sides, so every branch is a dead end.
pub fn impossible() -> Puzzle {
  puzzle(2, 2, "blue red red red\n".repeat(3) + "red red red red")
}

// A puzzle of up to 3 by 2. Most sides are red, since a search seldom retreats otherwise.
pub fn scraps(seed: u64) -> Puzzle {
  var rng = random.new(seed)
  grid = Grid { columns: 1 + rng.below(3), rows: 1 + rng.below(2) }
  var patches = List<Patch>()
  for _ in 0..min(grid.squares() + rng.below(2), 6) {
    sides = List.filled_by(4, _ => pick(edit rng, [0, 0, 0, 0, 0, 1, 1, 2]))
    patches.push(Patch { top: sides[0], right: sides[1], bottom: sides[2], left: sides[3] })
  }

  Puzzle { grid, patches, fabrics: ["red", "blue", "gold"] }
}
