// Reads what the teacher supplies: the size of the grid, and the list of patches.
import ./cells
import ./quilt { Fabric, Grid, Length, Patch, Puzzle }
import ./spelling

const headings: List<Text> = ["top", "right", "bottom", "left"]

pub type Mistake =
  | bad_line(line: Int, flaw: cells.Flaw)
  | not_four_fabrics(line: Int, found: Int)
  | headings_out_of_order(line: Int)
  | too_few_patches(needed: Int, found: Int)

pub fn Mistake.message(self) -> Text {
  match self {
    :bad_line(line, flaw) => "line {line}: {flaw.message}"
    :not_four_fabrics(line, found) =>
      "line {line}: a patch needs 4 fabrics (top, right, bottom, left), but this has {found}"
    :headings_out_of_order(line) =>
      "line {line}: the columns have to be in the order {headings.join(", ")}"
    :too_few_patches(needed, found) =>
      "the grid needs {needed.with_noun("patch", "patches")}, but the list has {found}"
  }
}

// Reads a size such as 4x3, which is 4 columns and 3 rows.
pub fn parse_grid(text: Str) -> Grid? {
  (columns, rows) = text.cut('x')
  Grid { columns: try parse_length(columns), rows: try parse_length(try rows) }
}

fn parse_length(digits: Str) -> Length? { Length.of(try digits.parse_digits(10)) }

// Reads a patch from each line, below any headings.
pub fn parse_puzzle(text: Str, grid: Grid) -> Puzzle {
  var patches = List<Patch>(), shelf = Shelf {}, is_first_row = true
  for index, line in text.trim_prefix("\u{feff}").lines() {
    names = cells.names(line) catch flaw { fail Mistake.bad_line(index + 1, flaw) }
    if names.is_empty() { continue }
    if replace(edit is_first_row, false) {
      keys = names.map(name => spelling.key(name))
      if keys == headings { continue }
      if keys.sorted() == headings.sorted() { fail Mistake.headings_out_of_order(index + 1) }
    }

    [top, right, bottom, left] = names else fail Mistake.not_four_fabrics(index + 1, names.size)
    patches.push(Patch {
      top: shelf.fabric(top),
      right: shelf.fabric(right),
      bottom: shelf.fabric(bottom),
      left: shelf.fabric(left),
    })
  }

  if patches.size < grid.squares() { fail Mistake.too_few_patches(grid.squares(), patches.size) }
  Puzzle { grid, patches, fabrics: shelf.names }
}

// The fabrics that have been named so far, each spelled as it was the first time.
type Shelf { names: List<Text> = [], by_key: Map<Text, Fabric> = Map() }

fn Shelf.fabric(edit self, name: Str) -> Fabric {
  key = spelling.key(name)
  if @by_key.get(key) is some(known) { return known }
  fabric = @names.size
  @by_key[key] = fabric
  @names.push(name)
  fabric
}
