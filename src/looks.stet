// Chooses how each fabric looks. It has a print as well as a color, so that two can be told apart
// on a poor projector or by someone who is color-blind.
import colors { Color }
import math { tau }
import ./quilt { Fabric }
import ./spelling

// Softer than the web's colors of the same names. A fabric that names no color gets a free one.
table Dye | hex: Str {
  red     | "#c8453b"
  navy    | "#27406e"
  gold    | "#e8b43a"
  sage    | "#93b38a"
  plum    | "#7b3f6e"
  cream   | "#f3e6c4"
  teal    | "#2b8c8c"
  rose    | "#e8a0ad"
  orange  | "#e5832f"
  blue    | "#4a86c5"
  green   | "#3f8a4f"
  brown   | "#7d5236"
  yellow  | "#f3d95b"
  purple  | "#6f4aa8"
  denim   | "#4d6a8f"
}

// `path` is stroked on a tile that's 12 units square.
pub table Print | path: Str                      | line: F64 {
  dots          | "M3 3h.01M9 9h.01"             | 2.6
  stripes       | "M-3 3l6-6M0 12L12 0M9 15l6-6" | 1.4
  checks        | "M6 0v12M0 6h12"               | 4.0
  zigzag        | "M0 8l3-4l3 4l3-4l3 4"         | 1.1
  crosses       | "M6 3.5v5M3.5 6h5"             | 1.3
  plain         | ""                             | 0.0
}

pub data Look { color: Color, print: Print }

// Gives each fabric the color and print that its name mentions, unless it would then look like
// another fabric. If several name the same color and print, the first has them.
pub fn choose(names: [Text]) -> List<Look> {
  named = names.map(name => named_color(name))
  var stock = Stock { free: Dye.all.map(dye => dye.color()).filter(color => not named.has(color)) }

  // The looks that are asked for in full are given out first, so that "red" can't take "red dots".
  for fabric, name in names {
    if named[fabric] is some(color) and named_print(name) is some(print) {
      _ = stock.give(fabric, Look { color, print })
    }
  }

  var chosen = List<Look>()
  for fabric, name in names {
    favorite = named_print(name) else Print.all[fabric % Print.all.size]
    if named[fabric] is some(color) and stock.give_color(fabric, color, favorite) is some(look) {
      chosen.push(look)
    } else {
      chosen.push(stock.give_spare(fabric, favorite))
    }
  }

  chosen
}

// Which fabric has each look so far. `free` has the dyes that no name mentions.
type Stock { free: List<Color>, spares_used: Size = 0, owners: Map<(u32, Print), Fabric> = Map() }

// Returns false if another fabric has that look.
fn Stock.give(edit self, fabric: Fabric, look: Look) -> Bool {
  @owners.get_or_insert((look.color.rgba, look.print), fabric) == fabric
}

// The color in the first print that's left, from `favorite` on, or none if all are taken.
fn Stock.give_color(edit self, fabric: Fabric, color: Color, favorite: Print) -> Look? {
  for offset in 0..Print.all.size {
    look = Look { color, print: Print.all[(Int(favorite) + offset) % Print.all.size] }
    if @give(fabric, look) { return look }
  }

  none
}

// A look for a fabric that names no color, or whose color has no print left.
fn Stock.give_spare(edit self, fabric: Fabric, favorite: Print) -> Look {
  loop {
    color = spare_color(@free, @spares_used)
    @spares_used += 1
    if @give_color(fabric, color, favorite) is some(look) { return look }
  }
}

fn Dye.color(self) -> Color { colors.parse(@hex) else panic("a dye is a hex color") }

fn named_color(name: Str) -> Color? {
  for word in spelling.letter_runs(name) {
    if Dye.from_name(word) is some(dye) { return dye.color() }
    if colors.parse(word) is some(color) and color.alpha() == 255 { return color }
  }

  none
}

fn named_print(name: Str) -> Print? {
  for word in spelling.letter_runs(name) {
    if Print.from_name(word) is some(print) { return print }
  }

  none
}

// Once the dyes run out, irrational strides spread colors over hue, lightness and strength.
fn spare_color(free: [Color], index: Size) -> Color {
  if index < free.size { return free[index] }
  hue = tau * stride(index, 0.618034)
  strength = 0.06 + 0.08 * stride(index, 0.732051)
  colors.oklab(0.45 + 0.4 * stride(index, 0.414214), strength * hue.cos(), strength * hue.sin())
}

fn stride(index: Size, step: F64) -> F64 { F64(index) * step - (F64(index) * step).floor() }
