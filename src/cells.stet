// Divides a line of the list into names. It's looser than CSV, since a line may be divided by
// spaces, may end in a comment, and may have a quote within a name.
import scan { Scanner }
import unicode
import ./spelling

pub table Flaw     | message: Str {
  unclosed_quote   | "a name's opening quote isn't closed on this line"
  more_after_quote | "a name goes on after its closing quote"
  curly_quote      | "use straight quotes (\") around a name, since a word can't begin with a curly one"
  stray_hash       | "put a name that has a # in quotes, or put a space after the # to start a comment"
}

// The line's names, with their spacing tidied, and without its empty cells or its comment.
pub fn names(line: Str) -> List<Text> {
  if spelling.trim_start(line).starts_with("#") { return [] }
  divider = divider_of(line)
  var scanner = scan.new(line), found = List<Text>()
  loop {
    name = read_cell(edit scanner, divider)
    if not spelling.is_blank(name) { found.push(unicode.words(name).join(" ")) }
    if scanner.next() is none | some('#') { break }
  }

  // Anything that's left comes after a #.
  if scanner.peek() is some(char) and not char.is_space() { fail Flaw.stray_hash }
  found
}

type Divider = commas | spaces

// Commas divide a line if it has one outside quotes and before any comment. Until one is found,
// any word might be a name, and so might be in quotes.
fn divider_of(line: Str) -> Divider {
  var scanner = scan.new(line)
  loop {
    quoted = read_quoted(edit scanner) else ""
    bare = read_bare(edit scanner, :spaces)

    // In `dots 2 ", red, red, "red"`, the second quote opens a name and doesn't close one.
    opens_a_name = unicode.trim(quoted).ends_with(",") and not spelling.is_blank(bare)
    if bare.has(',') or opens_a_name { return :commas }
    if scanner.next() is none | some('#') { return :spaces }
  }
}

fn read_cell(edit scanner: Scanner, divider: Divider) -> Text {
  cell = Cell { quoted: read_quoted(edit scanner), bare: read_bare(edit scanner, divider) }
  if cell.flaw() is some(flaw) { fail flaw }
  take cell.quoted else take cell.bare
}

// A cell as it was typed: any name in quotes at its start, and then the rest. A good one has its
// name in just one of them.
type Cell { quoted: Text?, bare: Text }

// If a cell has two flaws, the curly quote is the one that's named. It's the harder to see, and it
// may be why the straight quotes don't pair up.
fn Cell.flaw(self) -> Flaw? {
  if has_curly_opening(@unquoted_words()) { return :curly_quote }
  if @quoted is not none and not spelling.is_blank(@bare) { return :more_after_quote }
  if spelling.trim_start(@bare).starts_with(`"`) { return :unclosed_quote }
  none
}

// The words that begin outside the quotes. What touches a closing quote, as in `"a"”`, is the end
// of the quoted word, so it's left out.
fn Cell.unquoted_words(self) -> Str {
  if @quoted is none { return @bare }
  (_, later_words) = unicode.split_prefix_where(@bare, char => not char.is_space())
  later_words
}

// A curly quote that begins a word may have been typed as a straight one, to open a name.
fn has_curly_opening(text: Str) -> Bool {
  unicode.words(text).any(word => {
    spelling.trim_start(word).chars.first() is some(char) and spelling.is_curly_quote(char)
  })
}

// Reads up to the next divider or #.
fn read_bare(edit scanner: Scanner, divider: Divider) -> Text {
  scanner.eat_chars_while(char => {
    char != '#' and if divider is :commas { char != ',' } else { not char.is_space() }
  })
}

// Skips any spaces, and reads a name in quotes. If either quote is missing, it reads no further.
fn read_quoted(edit scanner: Scanner) -> Text? {
  _ = scanner.eat_chars_while(char => char.is_space())
  var ahead = scan.new(spelling.trim_start(scanner.rest)), name = ""
  if not ahead.eat(`"`) { return none }
  loop {
    name += ahead.eat_until('"')
    if not ahead.eat(`"`) { return none }
    if not ahead.eat(`"`) { break }
    name += `"`
  }

  scanner = ahead
  name
}
