import random
import ./samples { pick }

fn described(names: List<Text>) -> List<Text> {
  choose(names).map(look => "{look.color} {look.print}")
}

test "a name's color and print are used" {
  expect described(["Navy checks", "red-dots", "tomato"])
    == ["#27406e checks", "#c8453b dots", "#ff6347 checks"]
}

test "a fabric that names no color doesn't take one that another names" {
  expect described(["calico", "red"]) == ["#27406e dots", "#c8453b stripes"]
}

test "a fabric that names no print doesn't take one that another names" {
  expect described(["red", "red dots", "red stripes"])
    == ["#c8453b checks", "#c8453b dots", "#c8453b stripes"]
}

test "a color or a print counts beside punctuation" {
  expect described(["gold/white checks", "red (zigzag)"]) == ["#e8b43a checks", "#c8453b zigzag"]
}

test "no two fabrics look the same" {
  stem = each("cloth", "red", "red dots")
  all_looks = described(List.filled_by(300, i => "{stem} {i}"))
  expect Set.of(all_looks).size == 300
}

// What a name mentions.
data Wish { dye: Dye?, print: Print? }

test "a fabric looks as its name says, unless an earlier one asks for just that" (seed: u64) {
  gaps: List<Text> = [" ", "-", "_", "/", " (", ") ", "\"", "&", ".", "\u{2013}", "\u{200b} "]
  var rng = random.new(seed), names = List<Text>(), wishes = List<Wish>()

  // A color has only so many prints, so with more fabrics than that, some can't have their color.
  for _ in 0..Print.all.size {
    wish = Wish {
      dye: if rng.chance(0.8) { pick(edit rng, Dye.all[..2]) } else { none },
      print: if rng.chance(0.6) { rng.choice(Print.all) } else { none },
    }

    var words: List<Text> = ["cotton", wish.dye?.name else "", wish.print?.name else ""]
    rng.shuffle(edit words)
    names.push(words.join(pick(edit rng, gaps)))
    wishes.push(wish)
  }

  found = choose(names)
  expect Set.of(described(names)).size == names.size
  for fabric, wish in wishes {
    if wish.dye is some(dye) { expect found[fabric].color == dye.color() }
    is_spoken_for = wish.dye is not none and wishes[..fabric].has(wish)
    if wish.print is some(print) and not is_spoken_for { expect found[fabric].print == print }
  }
}
