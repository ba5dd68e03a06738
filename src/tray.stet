// The tray below the quilt, which has every patch in each of its allowed turns. In each shot it
// marks which of them are eliminated for the square in hand, and why.
import markup
import ./captions
import ./fabrics
import ./heading { Heading, Symbol }
import ./motion { View }
import ./quilt { Choice, Fabric, Neighbors, Puzzle }
import ./storyboard { Shot, Stay, Storyboard }
import ./svg { Area, Font, Point }

const heading_height = 32.0
const margin = 8.0

// A patch's four turns sit side by side, in slots. These are in slots, and include the gaps.
const group_width = 4.5
const group_height = 1.08

pub type Tray { area: Area, groups_per_row: Int, slot: F64 }

// Picks the number of rows that makes the patches largest.
pub fn Tray.new(patch_count: Size, area: Area) -> Tray {
  trays = List.filled_by(patch_count, index => {
    rows = index + 1
    groups_per_row = patch_count.ceil_div(rows)
    by_width = (area.width - 2.0 * margin) / (F64(groups_per_row) * group_width)
    by_height = (area.height - heading_height - margin) / (F64(rows) * group_height)
    Tray { area, groups_per_row, slot: min(min(by_width, by_height), 80.0) }
  })

  trays.min_by(tray => -tray.slot) else panic("a puzzle has a patch")
}

pub fn Tray.patch_size(self) -> F64 { 0.88 * @slot }

pub fn Tray.center(self, choice: Choice) -> Point {
  column = F64(choice.patch % @groups_per_row) * group_width + F64(choice.turn)
  row = F64(choice.patch / @groups_per_row) * group_height
  @area.at(margin + (column + 0.65) * @slot, heading_height + (row + 0.5) * @slot)
}

// Which clashes the tray has marks for.
type Clashes =
  | with_any_fabric    // The animation has them all.
  | beside(Neighbors)  // A slide only needs those of its own square.
  | unmarked           // At a question, students work them out.

fn Clashes.in_view(view: View, shots: [Shot]) -> Clashes {
  if view is :animated { return :with_any_fabric }
  [shot] = view.shots(shots) else panic("a still has one shot")
  if shot.event is :question { :unmarked } else { :beside(shot.neighbors) }
}

fn Clashes.has(self, side: Side, fabric: Fabric) -> Bool {
  match self {
    :with_any_fabric => true
    :beside(neighbors) => side.neighbor(neighbors) == fabric
    :unmarked => false
  }
}

pub fn Tray.draw(self, puzzle: Puzzle, board: Storyboard, view: View) -> Html {
  clashes = Clashes.in_view(view, board.shots)
  var parts: List<Html> = [svg.panel(@area), @key(clashes), @define_marks(puzzle, clashes)]
  for choice in all_options(puzzle) {
    parts.push(fabrics.draw_thumbnail(choice, @center(choice), @patch_size()))
  }

  for shot in view.shots(board.shots) {
    parts.push(view.in_shot(shot, @marks(puzzle, shot, clashes)))
  }

  for stay in board.stays() {
    parts.push(view.between(stay.placed.end, stay.removed?.end, @cover(stay)))
  }

  Html.join(parts)
}

fn all_options(puzzle: Puzzle) -> List<Choice> {
  var options = List<Choice>()
  for index, patch in puzzle.patches {
    for turn in 0..puzzle.turn_count(patch) { options.push(Choice { patch: index, turn }) }
  }

  options
}

fn Tray.heading(self) -> Heading { Heading { panel: @area, middle: 17.0 } }

fn Tray.key(self, clashes: Clashes) -> Html {
  clash_entry: (Symbol, Str) = match clashes {
    :with_any_fabric | :beside(_) => (:clash, "clashes on this side")
    :unmarked => (:blank, "clashes aren't marked")
  }

  failed_entry: (Symbol, Str) = (:failed, "already tried, and led to a dead end")
  @heading().key([clash_entry, failed_entry], column_width: 190.0)
}

// Which options clash depends only on the neighboring fabrics. So the marks are defined once for
// each fabric and side, and the file doesn't grow by a mark for every option in every shot.
fn Tray.define_marks(self, puzzle: Puzzle, clashes: Clashes) -> Html {
  if clashes is :unmarked { return "" }
  var groups = List<Html>()
  offset = 0.34 * @patch_size()
  options = all_options(puzzle)
  for side in Side.all {
    var clashing = List.filled(puzzle.fabrics.size, List<Choice>())
    for choice in options {
      face = puzzle.face(choice)
      clashing[if side is :top { face.top } else { face.left }].push(choice)
    }

    for fabric, choices in clashing {
      if not clashes.has(side, fabric) { continue }
      veils = choices.map(choice => @veil(choice))
      crosses = choices.map(choice => {
        center = @center(choice)
        svg.clash_badge(
          Point { x: center.x + side.x * offset, y: center.y + side.y * offset },
          0.17 * @slot,
        )
      })

      groups.push("<g id='veils-{side.name}{fabric}'>{veils}</g>\n")
      groups.push("<g id='crosses-{side.name}{fabric}'>{crosses}</g>\n")
    }
  }

  "<defs>{groups}</defs>"
}

// All the veils go on first, so that none dims a cross.
type Layer = veils | crosses

// The sides on which an option can clash, and their directions from its center.
table Side | x: F64 | y: F64 {
  top      | 0.0    | -1.0
  left     | -1.0   | 0.0
}

fn Side.neighbor(self, neighbors: Neighbors) -> Fabric? {
  if self is :top { neighbors.above } else { neighbors.left }
}

// Shows one of the groups that `define_marks` made.
fn Side.use_marks(self, layer: Layer, fabric: Fabric) -> Html {
  match self {
    :top => "<use href='#{layer}-top{fabric}'/>"
    :left => "<use href='#{layer}-left{fabric}'/>"
  }
}

fn Tray.veil(self, choice: Choice) -> Html {
  svg.box(svg.square_around(@center(choice), @patch_size()), "{svg.card}88")
}

fn Tray.ring(self, choice: Choice, color: Str) -> Html {
  svg.box(
    svg.square_around(@center(choice), 0.97 * @slot),
    "none",
    color,
    0.08 * @slot,
    0.08 * @slot,
  )
}

fn Tray.marks(self, puzzle: Puzzle, shot: Shot, clashes: Clashes) -> Html {
  if shot.event is :opening | :ending(:finished) {
    which = if puzzle.allows_turns {
      "in each turn that looks different"
    } else {
      "with no turning"
    }

    return @heading().title("The patches, {which}")
  }

  var parts: List<Html> = [@heading().title("Options for square {shot.square + 1}")]
  for layer in Layer.all {
    for side in Side.all {
      if side.neighbor(shot.neighbors) is some(fabric) and clashes.has(side, fabric) {
        parts.push(side.use_marks(layer, fabric))
      }
    }
  }

  for choice in shot.failed {
    parts.extend([@veil(choice), svg.failed_badge(@center(choice), 0.22 * @slot)])
  }

  if shot.event is :placement(choice, _) { parts.push(@ring(choice, svg.placing)) }
  if shot.event is :summary(found) {
    for choice in found.branches { parts.push(@ring(choice, svg.condensing)) }
  }

  Html.join(parts)
}

// Hides a patch's turns, and any marks on them, while it's on the quilt.
fn Tray.cover(self, stay: Stay) -> Html {
  first = svg.square_around(@center(Choice { ..stay.choice, turn: 0 }), @slot)
  group = Area { ..first, width: 4.0 * @slot }
  words = "{captions.patch_name(stay.choice.patch)} is on square {stay.square + 1}"
  font = Font {
    size: min(15.0, 0.45 * @slot),
    color: svg.muted,
    anchor: :middle,
    max_width: group.width,
  }

  Html.join([svg.box(group, svg.paper, radius: 0.1 * @slot), svg.text(words, group.center(), font)])
}
