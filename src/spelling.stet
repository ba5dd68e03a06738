// Fabric names as a person reads them, which isn't always how they were typed.
import unicode

// Names have the same key if they differ only in case, in spacing or in what can't be seen. A name
// with nothing to see has an empty key.
pub fn key(name: Str) -> Text { unicode.name_key(unicode.words(visible(name)).join("")) }

// The runs of letters in a name, in lower case.
pub fn words(name: Str) -> List<Text> {
  unicode
    .split_where(unicode.lower(visible(name)), char => not unicode.is_letter(char))
    .filter(word => not word.is_empty())
    .map(word => "{word}")
}

// Text that's pasted from a document can have zero-width spaces, soft hyphens and the like.
fn visible(text: Str) -> Text {
  var kept = ""
  for char in text.chars {
    is_tag = char is '\u{e0020}'..='\u{e007f}'  // These choose which flag an emoji shows.
    if is_tag or not unicode.is_default_ignorable(char) { kept.push_char(char) }
  }

  kept
}
