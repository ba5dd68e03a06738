const one_square = Grid { columns: 1, rows: 1 }

test "a grid is columns by rows" {
  expect parse_grid("4x3") == Grid { columns: 4, rows: 3 }
  expect parse_grid(each("", "3", "3x", "x3", "0x3", "3x-1", "2x2x2", "99999999999999999999x1"))
    is none
}

test "a patch is its fabrics clockwise from the top" {
  expect parse_puzzle("# Scraps\n\nred blue gold red  # first\r\ngold\tgold gold blue", one_square)
    == Puzzle {
      grid: one_square,
      patches: [
        Patch { top: 0, right: 1, bottom: 2, left: 0 },
        Patch { top: 2, right: 2, bottom: 2, left: 1 },
      ],
      fabrics: ["red", "blue", "gold"],
    }
}

test "commas allow names of several words" {
  expect parse_puzzle("red dots, denim,red  dots , old lace", one_square).fabrics
    == ["red dots", "denim", "old lace"]
}

test "case, accents typed apart, odd spaces and a byte-order mark make no new fabric" {
  expect parse_puzzle("\u{feff}Écru\u{a0}écru e\u{301}cru ÉCRU", one_square).fabrics == ["Écru"]
}

test "a line without four fabrics is refused" {
  expect parse_puzzle("a b c d\n\na b c", one_square) fails :not_four_fabrics(3, 3)
  expect parse_puzzle("a b c d e", one_square) fails :not_four_fabrics(1, 5)
  expect parse_puzzle("a,,c,d", one_square) fails :not_four_fabrics(1, 3)
}

test "there have to be enough patches to fill the grid" {
  expect parse_puzzle("", one_square) fails :too_few_patches(1, 0)
  expect parse_puzzle("a b c d", Grid { columns: 2, rows: 3 }) fails :too_few_patches(6, 1)
}

test "any comment is ignored" (comment: Text) {
  expect parse_puzzle("a b c d #{comment.replace("\n", " ")}", one_square).fabrics
    == ["a", "b", "c", "d"]
}
