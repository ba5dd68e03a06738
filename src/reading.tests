import random
import unicode
import ./samples { pick }

const one_square = Grid { columns: 1, rows: 1 }

test "a grid is columns by rows" {
  expect parse_grid("4x3") == Grid { columns: 4, rows: 3 }
  expect parse_grid(each("", "3", "3x", "x3", "0x3", "3x-1", "2x2x2", "99999999999999999999x1"))
    is none
}

test "a patch is its fabrics clockwise from the top" {
  expect parse_puzzle("# Scraps\n\nred blue gold red  # first\r\ngold\tgold gold blue", one_square)
    == Puzzle {
      grid: one_square,
      patches: [
        Patch { top: 0, right: 1, bottom: 2, left: 0 },
        Patch { top: 2, right: 2, bottom: 2, left: 1 },
      ],
      fabrics: ["red", "blue", "gold"],
    }
}

test "commas allow names of several words" {
  expect parse_puzzle("red dots, denim,red  dots , old lace", one_square).fabrics
    == ["red dots", "denim", "old lace"]
}

test "case, accents typed apart, odd spaces and a byte-order mark make no new fabric" {
  expect parse_puzzle("\u{feff}Écru\u{a0}écru e\u{301}cru ÉCRU", one_square).fabrics == ["Écru"]
}

// Spaces, and characters that leave no mark, such as come with pasted text.
const gaps: List<Text> = [" ", "\t", "\u{a0}", "\u{3000}"]
const unseen: List<Text> = ["\u{ad}", "\u{200b}", "\u{200e}", "\u{2060}", "\u{fe0f}", "\u{feff}"]

fn sprinkle(edit rng: random.Rng, among: [Text]) -> Text {
  if rng.chance(0.2) { pick(edit rng, among) } else { "" }
}

// Types `name` in any mix of cases, with some of `extras` in and around it.
fn retyped(edit rng: random.Rng, name: Str, extras: [Text]) -> Text {
  var typed = sprinkle(edit rng, extras)
  for char in name.chars {
    typed.push_char(if rng.chance(0.5) { unicode.upper_char(char) } else { char })
    typed += sprinkle(edit rng, extras)
  }

  typed
}

test "two sides have the same fabric exactly when their names read the same" (seed: u64) {
  // The last two are the flags of Scotland and Wales, which are spelled with invisible tags.
  names: List<Text> = [
    "red",
    "reds",
    "rose",
    "rosé",
    "seafoam",
    "print1",
    "print2",
    "🏴\u{e0067}\u{e0062}\u{e0073}\u{e0063}\u{e0074}\u{e007f}",
    "🏴\u{e0067}\u{e0062}\u{e0077}\u{e006c}\u{e0073}\u{e007f}",
  ]
  var rng = random.new(seed), list = "", meant = List<Int>()
  for _ in 0..3 {
    // Only a line with commas can have a space in a name.
    (separator, extras) = if rng.chance(0.5) { (",", gaps + unseen) } else { (" ", copy unseen) }
    list += "{sprinkle(edit rng, unseen)}# This line has no patch.\n"
    for _ in 0..4 {
      which = rng.below(names.size)
      meant.push(which)
      list += retyped(edit rng, names[which], extras) + separator
    }

    list += "{sprinkle(edit rng, unseen)}\n"
  }

  var sides = List<Fabric>()
  for patch in parse_puzzle(list, one_square).patches {
    sides.extend([patch.top, patch.right, patch.bottom, patch.left])
  }

  expect sides.map(side => sides.find(side)) == meant.map(which => meant.find(which))
}

const sides_in_order: List<Text> = ["top", "right", "bottom", "left"]

// What can come between patches, or before the first.
const fillers: List<Text> = ["", "", "\n", " \r\n", ",,,\n", "# top right bottom left\n"]

fn in_quotes(edit rng: random.Rng, name: Str) -> Text {
  "{sprinkle(edit rng, unseen)}\"{name.replace(`"`, `""`)}\"{sprinkle(edit rng, unseen)}"
}

// A line with these names, in one of the ways that a teacher might write it.
fn written(edit rng: random.Rng, names: [Text]) -> Text {
  separator = pick(edit rng, [",", ", ", " ,,", `,"",`, " ", "\t "])
  var cells = List<Text>()
  for at, name in names {
    needs_quotes = name.trim().starts_with(`"`)
      or name.has(',')
      or name.has('#')
      or (name.has(' ') and not separator.has(','))
      or (at == 0 and name.contains(` "`))  // Until a comma comes, that could open another name.
    cells.push(if needs_quotes or rng.chance(0.3) { in_quotes(edit rng, name) } else { name })
  }

  ending = pick(edit rng, ["\n", "\r\n", " # a, b\n", "# 2\" wide, \"old\n", " #\r\n"])
  pick(edit rng, fillers) + cells.join(separator) + ending
}

fn refusal_of(list: Str) -> Text? {
  _ = parse_puzzle(list, one_square) catch mistake { return mistake.message() }
  none
}

// The names of each patch's fabrics.
fn read_back(list: Str) -> List<List<Text>> {
  puzzle = parse_puzzle(list, one_square)
  puzzle.patches.map(patch => {
    [patch.top, patch.right, patch.bottom, patch.left].map(fabric => puzzle.fabrics[fabric])
  })
}

test "the patches are the ones that were written, with or without headings" (seed: u64) {
  names: List<Text> = sides_in_order + ["red", "tops"]
  var rng = random.new(seed), meant = List<List<Text>>(), list = ""
  for row in 0..4 {
    // Any patch may be named for the sides, and the first may be nearly so.
    var patch = copy sides_in_order
    if rng.chance(0.5) { rng.shuffle(edit patch) }
    while Set.of(patch) == Set.of(sides_in_order) and (row == 0 or rng.chance(0.7)) {
      for _ in 0..=rng.below(4) { patch[rng.below(4)] = pick(edit rng, names) }
    }

    list += written(edit rng, patch)
    meant.push(patch)
  }

  expect read_back(list) == meant

  var headings = List<Text>()
  for side in sides_in_order { headings.push(retyped(edit rng, side, unseen)) }
  expect parse_puzzle(written(edit rng, headings) + list, one_square)
    == parse_puzzle(list, one_square)
}

test "headings in any other order are refused" (seed: u64) {
  var rng = random.new(seed), order = copy sides_in_order, headings = List<Text>()
  while order == sides_in_order { rng.shuffle(edit order) }
  for side in order { headings.push(retyped(edit rng, side, unseen)) }
  above = written(edit rng, headings)
  expect refusal_of(above + "a b c d")
    == "line {above.count("\n")}: the columns have to be in the order top, right, bottom, left"
}

test "a title of four words, or a row of other headings, is a patch" {
  expect read_back(each("Patches for Monday class", "north,east,south,west") + "\na b c d").size
    == 2
}

// Four different names, full of the characters that mean something in a list.
fn awkward_names(edit rng: random.Rng) -> List<Text> {
  var names = List<Text>()
  for side in 0..4 {
    var name = "{side}"
    for _ in 0..rng.below(5) {
      piece = pick(edit rng, ["x", "é", " ", ",", "#", `"`])
      name = if rng.chance(0.5) { piece + name } else { name + piece }
    }

    names.push(name)
  }

  names
}

test "any name is read whole, in quotes or not" (seed: u64) {
  var rng = random.new(seed)
  for _ in 0..10 {
    names = awkward_names(edit rng)
    expect read_back(written(edit rng, names)) == [names.map(name => name.words().list().join(" "))]
  }
}

test "a quote that isn't closed, or has more after it, is refused" (seed: u64) {
  var rng = random.new(seed), cells = awkward_names(edit rng)
  for edit cell in cells { cell = in_quotes(edit rng, cell) }
  separator = pick(edit rng, [",", ", ", " "])
  spoiled = rng.below(4)

  unclosed = cells[..spoiled] + [`"sea ""foam"", # 2`]

  // That comma is in no pair of quotes, so it divides the line, and names before it run together.
  flaw = if separator == " " and spoiled > 0 {
    "a name goes on after its closing quote"
  } else {
    "a name's opening quote isn't closed on this line"
  }

  expect refusal_of("a b c d\n{unclosed.join(separator)}\n\" b c d") == "line 2: {flaw}"
  expect refusal_of("a b c d\n{cells[..spoiled].join(separator)}{separator}\"sea foam")
    == "line 2: a name's opening quote isn't closed on this line"

  cells[spoiled] += if separator.has(',') { pick(edit rng, ["x", " x", ` "x"`]) } else { "x" }
  expect refusal_of("a b c d\n{cells.join(separator)}")
    == "line 2: a name goes on after its closing quote"
}

const curly_quotes: List<Text> = ["“", "”", "„"]
const curly_apostrophes: List<Text> = ["‘", "’"]

// Editors differ in which way they curl a mark, so this tries any.
fn curled(edit rng: random.Rng, text: Str) -> Text {
  var typed = ""
  for char in text.chars {
    typed += match char {
      '"' => pick(edit rng, curly_quotes)
      '\'' => pick(edit rng, curly_apostrophes)
      else => "{char}"
    }
  }

  typed
}

test "curling a list's quotes and apostrophes gives the same puzzle or a refusal" (seed: u64) {
  names: List<Text> = [
    "red",
    "'red'",
    "bird's",
    "bird’s",
    "birds",
    `2"`,
    "2”",
    "2'",
    `a "b"`,
    "a, b",
  ]
  var rng = random.new(seed)
  for _ in 0..20 {
    var list = ""
    for _ in 0..=rng.below(2) {
      list += written(edit rng, List.filled_by(4, _ => pick(edit rng, names)))
    }

    meant = parse_puzzle(list, one_square)
    found = parse_puzzle(curled(edit rng, list), one_square) catch _ { continue }
    expect found.patches == meant.patches
  }
}

test "a curly quote is refused just where it begins a word outside straight quotes" (seed: u64) {
  var rng = random.new(seed)
  for _ in 0..20 {
    separator = pick(edit rng, [",", ", ", " ", "\t", "\u{a0}"])
    var names = List<Text>(), cells = List<Text>(), has_bare_opening = false
    for side in 0..4 {
      is_quoted = rng.chance(0.5)
      word_count = if is_quoted or separator.has(',') { 1 + rng.below(2) } else { 1 }
      var words = List<Text>()
      for _ in 0..word_count {
        opening = if rng.chance(0.2) { `"` } else { pick(edit rng, ["", "'"]) }
        has_bare_opening = has_bare_opening or (opening == `"` and not is_quoted)
        word = "{sprinkle(edit rng, unseen)}{opening}{side}{pick(edit rng, ["", `"`, `"x`, "'s"])}"
        words.push(curled(edit rng, word))
      }

      name = words.join(" ")
      cells.push(if is_quoted { in_quotes(edit rng, name) } else { name })
      names.push(name)
    }

    list = "# “a”\n{cells.join(separator)}{pick(edit rng, ["", " # “b”, „c“"])}"
    if has_bare_opening {
      expect refusal_of(list)
        == "line 2: use straight quotes (\") around a name, since a word can't begin with a curly one"
    } else {
      expect read_back(list) == [names]
    }
  }
}

test "straight quotes excuse a curly one only if they're around its whole name" {
  expect parse_puzzle(
    each(`"a" “b, c” d e`, `2" a, “b”, 2" c, d`, `a "b “c” d", e, f, g`),
    one_square,
  ) fails :bad_line(1, :curly_quote)
  expect parse_puzzle(`"a"” b c d`, one_square) fails :bad_line(1, :more_after_quote)
}

test "a curly quote is what's refused, if its cell has another flaw too" {
  expect parse_puzzle(each(`"a “b, c, d, e`, `"a"x “b, c, d, e`), one_square) fails :bad_line(
    1,
    :curly_quote,
  )
}

test "commas divide a line unless they're all in quotes or a comment" {
  expect read_back(`red "a, b" "c," "d, e" # f, g`) == [["red", "a, b", "c,", "d, e"]]
  expect read_back(`the "old" red, 2" dots, c, d`) == [[`the "old" red`, `2" dots`, "c", "d"]]
  expect read_back(each(`dots 2 ", b, c, d`, `dots 2 ", "b", c, d`, `dots 2 ", b, c, "d"`))
    == [[`dots 2 "`, "b", "c", "d"]]

  // Splitting these at their commas would give four names, which nobody meant.
  expect refusal_of(each(`red "a, b, c, d" gold`, `red "a, b"x "c, d" "e, f"`)) is not none
}

test "a tab is just a space, and a semicolon is an ordinary character" {
  expect read_back("sea foam\tnavy\tgold") == [["sea", "foam", "navy", "gold"]]
  expect read_back("a, b\tc, d, e") == [["a", "b c", "d", "e"]]
  expect parse_puzzle("a;b;c;d", one_square) fails :not_four_fabrics(1, 1)
}

test "only a newline ends a line or a comment" {
  gap = each("\r", "\u{b}", "\u{2028}")
  expect read_back("a b{gap}c d # A{gap}e f g h") == [["a", "b", "c", "d"]]
}

test "all that's on a line is read or refused, but for a comment" (seed: u64) {
  var rng = random.new(seed)
  for _ in 0..20 {
    // Any of the names may have a #, and what follows the last might pass for a comment.
    var names: List<Text> = ["a", "b", "c", "d"]
    for edit name in names {
      while rng.chance(0.3) {
        name += pick(edit rng, ["#", "#", "1", " ", "\t", "\u{a0}", "\u{200b}"])
      }
    }

    line = names.join(pick(edit rng, [",", ", ", " "]))
    (before, after) = line.cut('#')
    next = (after else "").chars.first() else ' '
    if not next.is_space() {
      expect refusal_of("\n{line}")
        == "line 2: put a name that has a # in quotes, or put a space after the # to start a comment"
    } else if refusal_of(before) is none {
      expect spelling.key(read_back(line)[0].join("")) == spelling.key(before.replace(",", ""))
    } else {
      expect refusal_of(line) == refusal_of(before)
    }
  }
}

test "a line that begins with # is a comment, whatever follows" (comment: Text) {
  indent = each("", " \t", "\u{a0}", "\u{feff}")
  expect read_back("a b c d\n{indent}#{comment.replace("\n", " ")}") == [["a", "b", "c", "d"]]
}

test "a # after a quoted name or an empty cell needs its space too" {
  expect refusal_of(each(`a b c "d"#1`, `a, b, c, "d" #1`, `"" #1`, ",#1"))
    == "line 1: put a name that has a # in quotes, or put a space after the # to start a comment"
}

test "a line without four fabrics is refused" {
  expect parse_puzzle("a b c d\n\na b c", one_square) fails :not_four_fabrics(3, 3)
  expect parse_puzzle("a b c d e", one_square) fails :not_four_fabrics(1, 5)
  expect parse_puzzle("a,,c,d", one_square) fails :not_four_fabrics(1, 3)
}

test "there have to be enough patches to fill the grid" {
  expect parse_puzzle("", one_square) fails :too_few_patches(1, 0)
  expect parse_puzzle("a b c d", Grid { columns: 2, rows: 3 }) fails :too_few_patches(6, 1)
}

test "any comment is ignored" (comment: Text) {
  expect parse_puzzle("a b c d # {comment.replace("\n", " ")}", one_square).fabrics
    == ["a", "b", "c", "d"]
}
