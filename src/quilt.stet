// Patches, the grid that they go on, and the rule for which may lie side by side.

// A fabric's position in the puzzle's list of fabric names.
pub type Fabric = Size

// Quarter turns clockwise.
pub type Turn = Int where 0 <= it <= 3

pub data Patch { top: Fabric, right: Fabric, bottom: Fabric, left: Fabric }

pub fn Patch.turned(self, turn: Turn) -> Patch {
  match turn {
    0 => self
    1 => Patch { top: @left, right: @top, bottom: @right, left: @bottom }
    2 => Patch { top: @bottom, right: @left, bottom: @top, left: @right }
    else => Patch { top: @right, right: @bottom, bottom: @left, left: @top }
  }
}

// How many of the four turns look different. Those are the first ones, and the rest repeat them.
pub fn Patch.turn_count(self) -> Int {
  if @top != @bottom or @left != @right { 4 } else if @top != @right { 2 } else { 1 }
}

// One way to fill a square: which patch, and how far it's turned.
pub data Choice { patch: Size, turn: Turn }

// The upper bound keeps the number of squares from overflowing.
pub type Length = Int where 1 <= it <= 1 << 24

pub data Grid { columns: Length, rows: Length }

pub fn Grid.squares(self) -> Size { @columns * @rows }

pub data Puzzle { grid: Grid, patches: List<Patch>, fabrics: List<Text>, allows_turns: Bool = true }

// How many of a patch's turns are options, starting with the way that it's listed.
pub fn Puzzle.turn_count(self, patch: Patch) -> Int {
  if @allows_turns { patch.turn_count() } else { 1 }
}

// The patch as it lies on the quilt.
pub fn Puzzle.face(self, choice: Choice) -> Patch { @patches[choice.patch].turned(choice.turn) }

// The fabrics that a square's top and left sides will touch.
pub data Neighbors { above: Fabric?, left: Fabric? }

// A layout lists the choices for the first squares, in reading order. So the next square to fill
// never has a neighbor below it or to its right.
pub fn Puzzle.next_neighbors(self, layout: [Choice]) -> Neighbors {
  square = layout.size
  columns = @grid.columns
  Neighbors {
    above: if square >= columns { @face(layout[square - columns]).bottom } else { none },
    left: if square % columns != 0 { @face(layout[square - 1]).right } else { none },
  }
}

pub type Fit = fits | clashes_above | clashes_left | clashes_both

pub fn Neighbors.fit(self, face: Patch) -> Fit {
  match (@above == face.top, @left == face.left) {
    (false, false) => :fits
    (true, false) => :clashes_above
    (false, true) => :clashes_left
    (true, true) => :clashes_both
  }
}
