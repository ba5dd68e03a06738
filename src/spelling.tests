import random
import ./samples { pick }

expect letter_runs("Red/white 2") == ["red", "white"]

test "no letter of any script makes another name by its case, or by how its accents were typed" {
  for code in 0..0x20000 {
    char = Char.of(u32(code)) else continue
    if not unicode.is_upper(char) and not unicode.is_lower(char) { continue }
    letter = "{char}"
    for retyped in [unicode.upper(letter), unicode.lower(letter), unicode.nfd(letter)] {
      expect key(retyped) == key(letter)
    }
  }
}

// Each line has the ways to type one letter, in English or in Turkish.
const letters: List<Text> = [
  "i I ı İ I\u{307} i\u{307}",
  "í Í ı\u{301} İ\u{301}",
  "ị Ị ı\u{323} İ\u{323} Ị\u{307}",
  "î Î",
  "l L",
  "s S",
  "ş Ş s\u{327}",
  "z Z",
  "ż Ż z\u{307}",
  "' ‘ ’",
  "\" “ ” „",
  "-",
]

fn typed(edit rng: random.Rng, name: [Int]) -> Text {
  var text = ""
  for letter in name { text += pick(edit rng, unicode.words(letters[letter])) }
  text
}

test "two names are the same exactly when they have the same letters" (seed: u64) {
  var rng = random.new(seed)
  name = List.filled_by(1 + rng.below(4), _ => rng.below(letters.size))
  at = rng.below(name.size)
  for letter in 0..letters.size {
    var other = copy name
    other[at] = letter
    (first, second) = (typed(edit rng, name), typed(edit rng, other))
    expect (key(first) == key(second)) == (name == other)
  }
}
