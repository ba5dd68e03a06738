// How fabrics and patches look. Each fabric has a print as well as a color, so that two can be told
// apart on a poor projector or by someone who is color-blind.
import colors { Color }
import markup
import math { tau }
import ./captions
import ./quilt { Choice, Fabric, Patch, Puzzle }
import ./spelling
import ./svg { Area, Font, Point }

// Softer than the web's colors of the same names. A fabric that names no color gets a free one.
table Dye | hex: Str {
  red     | "#c8453b"
  navy    | "#27406e"
  gold    | "#e8b43a"
  sage    | "#93b38a"
  plum    | "#7b3f6e"
  cream   | "#f3e6c4"
  teal    | "#2b8c8c"
  rose    | "#e8a0ad"
  orange  | "#e5832f"
  blue    | "#4a86c5"
  green   | "#3f8a4f"
  brown   | "#7d5236"
  yellow  | "#f3d95b"
  purple  | "#6f4aa8"
  denim   | "#4d6a8f"
}

// `path` is stroked on a tile that's 12 units square.
table Print | path: Str                      | line: F64 {
  dots      | "M3 3h.01M9 9h.01"             | 2.6
  stripes   | "M-3 3l6-6M0 12L12 0M9 15l6-6" | 1.4
  checks    | "M6 0v12M0 6h12"               | 4.0
  zigzag    | "M0 8l3-4l3 4l3-4l3 4"         | 1.1
  crosses   | "M6 3.5v5M3.5 6h5"             | 1.3
  plain     | ""                             | 0.0
}

data Look { color: Color, print: Print }

// Gives each fabric the color and print that its name mentions, unless it would then look like
// another fabric. If several name the same color and print, the first has them.
fn looks(names: [Text]) -> List<Look> {
  named = names.map(name => named_color(name))
  free = Dye.all.map(dye => dye.color()).filter(color => not named.has(color))

  // The looks that are asked for in full are given out first, so that "red" can't take "red dots".
  var owners = Map<(u32, Print), Fabric>()
  for fabric, name in names {
    if named[fabric] is some(color) and named_print(name) is some(print) {
      _ = owners.get_or_insert((color.rgba, print), fabric)
    }
  }

  var chosen = List<Look>(), spares_used = 0
  for fabric, name in names {
    first_print = if named_print(name) is some(print) { Int(print) } else { fabric }
    var wanted = copy named[fabric]
    while chosen.size == fabric {
      color = wanted.take() else {
        spares_used += 1
        spare_color(free, spares_used - 1)
      }

      prints = List.filled_by(Print.all.size, i => Print.all[(first_print + i) % Print.all.size])
      open = prints.filter(print => (owners.get((color.rgba, print)) else fabric) == fabric)
      if open.first() is some(print) {
        owners[(color.rgba, print)] = fabric
        chosen.push(Look { color, print })
      }
    }
  }

  chosen
}

fn Dye.color(self) -> Color { colors.parse(@hex) else panic("a dye is a hex color") }

fn named_color(name: Str) -> Color? {
  for word in spelling.words(name) {
    if Dye.from_name(word) is some(dye) { return dye.color() }
    if colors.parse(word) is some(color) and color.alpha() == 255 { return color }
  }

  none
}

fn named_print(name: Str) -> Print? {
  for word in spelling.words(name) {
    if Print.from_name(word) is some(print) { return print }
  }

  none
}

// Once the dyes run out, irrational strides spread colors over hue, lightness and strength.
fn spare_color(free: [Color], index: Size) -> Color {
  if index < free.size { return free[index] }
  hue = tau * stride(index, 0.618034)
  strength = 0.06 + 0.08 * stride(index, 0.732051)
  colors.oklab(0.45 + 0.4 * stride(index, 0.414214), strength * hue.cos(), strength * hue.sin())
}

fn stride(index: Size, step: F64) -> F64 { F64(index) * step - (F64(index) * step).floor() }

// The patterns and patches that the rest of the page refers to.
pub fn definitions(puzzle: Puzzle) -> Html {
  var parts = List<Html>()
  for fabric, look in looks(puzzle.fabrics) { parts.push(pattern(fabric, look)) }
  for index, patch in puzzle.patches { parts.push(patch_shape(index, patch)) }
  "<defs>{parts}</defs>\n"
}

fn pattern(fabric: Fabric, look: Look) -> Html {
  thread = if look.color.to_oklab().0 > 0.72 { "#0000002e" } else { "#ffffff55" }
  """
    <pattern id="fabric{fabric}" width="12" height="12" patternUnits="userSpaceOnUse"><rect width="12" height="12" fill="{look.color.text()}"/><path d="{look.print.path}" fill="none" stroke="{thread}" stroke-width="{look.print.line}" stroke-linecap="round"/></pattern>

    """
}

// A patch is drawn this wide, around the origin, and scaled where it's used.
pub const patch_size = 100.0

// Four triangles, stitched together, with an arrowhead that points to the side listed first. The
// letter is left out, since this shape gets turned, and an H on its side reads as an I.
fn patch_shape(index: Size, patch: Patch) -> Html {
  """
    <g id="patch{index}">
    <path d="M0 0L-50-50H50Z" fill="url(#fabric{patch.top})"/>
    <path d="M0 0L50-50V50Z" fill="url(#fabric{patch.right})"/>
    <path d="M0 0L50 50H-50Z" fill="url(#fabric{patch.bottom})"/>
    <path d="M0 0L-50 50V-50Z" fill="url(#fabric{patch.left})"/>
    <path d="M-50-50L50 50M50-50L-50 50" stroke="{svg.card}" stroke-dasharray="4 3"/>
    <path d="M-50-50H50V50H-50Z" fill="none" stroke="{svg.card}" stroke-width="1.5"/>
    <path d="M0-35L9-19H-9Z" fill="{svg.ink}" stroke="{svg.card}" stroke-width="2" stroke-linejoin="round"/></g>

    """
}

// The button with a patch's letter, for a patch that's `size` wide.
pub fn button(patch: Size, center: Point, size: F64) -> Html {
  lettered_disk(patch, center, 0.15 * size)
}

fn lettered_disk(patch: Size, center: Point, radius: F64) -> Html {
  font = Font { size: 1.35 * radius, is_bold: true, anchor: :middle, max_width: 1.4 * radius }
  disk = svg.box(svg.square_around(center, 2.0 * radius), svg.card, radius: radius)
  Html.join([disk, svg.text(captions.patch_name(patch), center, font)])
}

// A patch that's drawn small, with a larger button.
pub fn draw_thumbnail(choice: Choice, center: Point, size: F64) -> Html {
  Html.join([
    cloth(choice, center, size),
    lettered_disk(choice.patch, center, max(0.2 * size, min(0.3 * size, 7.5))),
  ])
}

pub fn draw_patch(choice: Choice, center: Point, size: F64) -> Html {
  Html.join([cloth(choice, center, size), button(choice.patch, center, size)])
}

fn cloth(choice: Choice, center: Point, size: F64) -> Html {
  scale = svg.px(size) / patch_size
  """
    <use href="#patch{choice.patch}" transform="translate({svg.px(center.x)} {svg.px(center.y)}) rotate({90 * choice.turn}) scale({scale.to_fixed(4)})"/>
    """
}

// A row of swatches with their names, since the captions refer to fabrics by name.
pub fn legend(puzzle: Puzzle, area: Area) -> Html {
  font = Font { size: 15.0 }
  var parts = List<Html>(), x = 0.0
  for fabric, name in puzzle.fabrics {
    parts.push("""
      <rect x="{svg.px(x)}" width="28" height="20" rx="4" fill="url(#fabric{fabric})" stroke="{svg.faint}"/>
      """)
    parts.push(svg.text(name, Point { x: x + 34.0, y: 10.0 }, font))
    x += 52.0 + svg.text_width(name, font)
  }

  // A long row multiplies any rounding of its scale, so that has more digits than others.
  scale = min(1.0, area.width / x)
  """
    <g transform="translate({area.x} {area.y}) scale({scale.to_fixed(8)})">{parts}</g>

    """
}
