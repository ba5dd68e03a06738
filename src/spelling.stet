// Fabric names as a person reads them, which isn't always how they were typed.
import unicode

const dot_above = '\u{307}'

// Names have the same key if they differ only in case, in spacing, in how their quotes and
// apostrophes curl or in what can't be seen. A name with nothing to see has an empty key.
pub fn key(name: Str) -> Text {
  unspaced = unicode.words(visible(name)).join("")
  lower_case = unicode.name_key(unspaced)
  with_plain_i(straightened(lower_case))
}

pub fn is_curly_quote(char: Char) -> Bool { char is '“' | '”' | '„' }

fn straightened(text: Str) -> Text {
  var straight = ""
  for char in text.chars {
    straight.push_char(
      if is_curly_quote(char) { '"' } else if char is '‘' | '’' { '\'' } else { char }
    )
  }

  straight
}

// English pairs I with i, but Turkish pairs I with ı, and İ with i. A list doesn't give its
// language, so all four are one letter. In lower case, İ is an i with a dot among its accents.
fn with_plain_i(lower_case: Str) -> Text {
  var plain = "", is_on_i = false
  for char in unicode.nfd(lower_case).chars {
    if unicode.category(char) is not :nonspacing_mark { is_on_i = char is 'i' | 'ı' }
    if is_on_i and char == dot_above { continue }
    plain.push_char(if char == 'ı' { 'i' } else { char })
  }

  plain
}

// The runs of letters in a name, in lower case. So `Red/white 2` has `red` and `white`.
pub fn letter_runs(name: Str) -> List<Text> {
  unicode
    .split_where(unicode.lower(visible(name)), char => not unicode.is_letter(char))
    .filter(run => not run.is_empty())
    .map(run => "{run}")
}

// Whether there's nothing to see in the text.
pub fn is_blank(text: Str) -> Bool { trim_start(text).is_empty() }

// The text from its first visible character on.
pub fn trim_start(text: Str) -> Str {
  unicode.split_prefix_where(text, char => char.is_space() or is_invisible(char)).1
}

fn visible(text: Str) -> Text {
  var kept = ""
  for char in text.chars {
    if not is_invisible(char) { kept.push_char(char) }
  }

  kept
}

// Text that's pasted from a document can have zero-width spaces, soft hyphens and the like.
fn is_invisible(char: Char) -> Bool {
  is_tag = char is '\u{e0020}'..='\u{e007f}'  // These choose which flag an emoji shows.
  unicode.is_default_ignorable(char) and not is_tag
}
