const four_fabrics = Patch { top: 0, right: 1, bottom: 2, left: 3 }

test "a quarter turn clockwise brings the left side to the top" {
  expect four_fabrics.turned(1) == Patch { top: 3, right: 0, bottom: 1, left: 2 }
}

test "each turn is one quarter turn more than the last" (patch: Patch) {
  for turn in 0..4 {
    expect patch.turned(turn).turned(1) == patch.turned((turn + 1) % 4)
  }
}

test "the turns that are counted are those that look different" {
  patch = Patch { top: each(0..3), right: each(0..3), bottom: each(0..3), left: each(0..3) }
  var looks = List<Patch>()
  for turn in 0..4 { looks.push_unique(patch.turned(turn)) }
  expect looks == List.filled_by(patch.turn_count(), turn => patch.turned(turn))
}

test "a square touches the one above it and the one to its left, but not the end of the last row" {
  puzzle = Puzzle {
    grid: Grid { columns: 2, rows: 2 },
    patches: List.filled(4, four_fabrics),
    fabrics: ["a", "b", "c", "d"],
  }

  layout = List.filled_by(3, at => Choice { patch: at, turn: at })
  expect puzzle.next_neighbors(layout[..0]) == Neighbors { above: none, left: none }
  expect puzzle.next_neighbors(layout[..1]) == Neighbors { above: none, left: 1 }
  expect puzzle.next_neighbors(layout[..2]) == Neighbors { above: 2, left: none }
  expect puzzle.next_neighbors(layout[..3]) == Neighbors { above: 1, left: 3 }
}

test "a patch clashes on the sides where the fabrics match" {
  expect Neighbors { above: none, left: none }.fit(four_fabrics) == :fits
  expect Neighbors { above: 3, left: 0 }.fit(four_fabrics) == :fits
  expect Neighbors { above: 0, left: 1 }.fit(four_fabrics) == :clashes_above
  expect Neighbors { above: none, left: 3 }.fit(four_fabrics) == :clashes_left
  expect Neighbors { above: 0, left: 3 }.fit(four_fabrics) == :clashes_both
}
