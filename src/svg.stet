// The page's colors, and the shapes that all its panels are drawn with.
import markup
import unicode

pub const paper = "#f7f1e5"
pub const card = "#fffdf8"
pub const ink = "#2b2622"
pub const muted = "#6f665b"
pub const faint = "#d9d0bf"

// Each kind of shot has a color, which is the same in every panel.
pub const placing = "#0b7a75"
pub const retreating = "#c2410c"
pub const condensing = "#6d4fb3"

pub data Point { x: F64, y: F64 }

pub data Area { x: F64, y: F64, width: F64, height: F64 }

pub fn Area.center(self) -> Point { Point { x: @x + @width / 2.0, y: @y + @height / 2.0 } }

// The point that's this far from the top left corner.
pub fn Area.at(self, x: F64, y: F64) -> Point { Point { x: @x + x, y: @y + y } }

// Rounds a coordinate, to keep the file small.
pub fn px(value: F64) -> F64 { (value * 100.0).round() / 100.0 }

pub fn box(
  area: Area,
  fill: Str,
  stroke: Str = "none",
  radius: F64 = 0.0,
  line: F64 = 1.0,
) -> Html {
  """
    <rect x="{px(area.x)}" y="{px(area.y)}" width="{px(area.width)}" height="{px(area.height)}" rx="{px(radius)}" fill="{fill}" stroke="{stroke}" stroke-width="{px(line)}"/>
    """
}

pub type Anchor = start | middle | end

// Text that would be wider than `max_width` is set smaller.
pub data Font {
  size: F64,
  color: Str = ink,
  is_bold: Bool = false,
  anchor: Anchor = :start,
  max_width: F64 = F64.infinity(),
}

// An estimate, since the viewer chooses the typeface.
pub fn text_width(words: Str, size: F64) -> F64 { 0.56 * size * F64(unicode.display_width(words)) }

// `at` is halfway up the letters.
pub fn text(words: Str, at: Point, font: Font) -> Html {
  width = text_width(words, font.size)
  size = if width > font.max_width { font.size * font.max_width / width } else { font.size }
  weight = if font.is_bold { 700 } else { 400 }
  """
    <text x="{px(at.x)}" y="{px(at.y + 0.35 * size)}" font-size="{px(size)}" font-weight="{weight}" text-anchor="{font.anchor.name}" fill="{font.color}">{words}</text>
    """
}
