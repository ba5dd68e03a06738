import ./filming
import ./samples
import ./search

// The labels for a strip that has only red patches left after two squares, so it has to retreat.
fn labels(squares: Int) -> List<Text> {
  list = "navy gold navy gold\nnavy navy navy navy\n" + "red red red red\n".repeat(squares - 2)
  puzzle = samples.puzzle(squares, 1, list)
  shots = filming.make(puzzle, search.solve(puzzle, 8), 1m, 1s).shots
  divide(tree.grow(shots), shots, squares).map(row => row.label())
}

test "a trunk shares one row only on a grid of more than 12 squares" {
  expect labels(12) == ["start"] + List.filled_by(12, at => "square {at + 1}")
  expect labels(13) == ["start", "squares 1–2"] + List.filled_by(11, at => "square {at + 3}")
}
