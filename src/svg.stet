// The page's colors, and the shapes that all its panels are drawn with.
import markup
import unicode

pub const paper = "#f7f1e5"
pub const card = "#fffdf8"
pub const ink = "#2b2622"
pub const muted = "#6f665b"
pub const faint = "#d9d0bf"

// Each kind of shot has a color, which is the same in every panel.
pub const placing = "#0b7a75"
pub const retreating = "#c2410c"
pub const condensing = "#6d4fb3"

pub data Point { x: F64, y: F64 }

pub data Area { x: F64, y: F64, width: F64, height: F64 }

pub fn Area.center(self) -> Point { Point { x: @x + @width / 2.0, y: @y + @height / 2.0 } }

// The point that's this far from the top left corner.
pub fn Area.at(self, x: F64, y: F64) -> Point { Point { x: @x + x, y: @y + y } }

pub fn square_around(center: Point, size: F64) -> Area {
  Area { x: center.x - size / 2.0, y: center.y - size / 2.0, width: size, height: size }
}

// Rounds a coordinate, to keep the file small.
pub fn px(value: F64) -> F64 { (value * 100.0).round() / 100.0 }

pub fn box(
  area: Area,
  fill: Str,
  stroke: Str = "none",
  radius: F64 = 0.0,
  line: F64 = 1.0,
) -> Html {
  """
    <rect x="{px(area.x)}" y="{px(area.y)}" width="{px(area.width)}" height="{px(area.height)}" rx="{px(radius)}" fill="{fill}" stroke="{stroke}" stroke-width="{px(line)}"/>
    """
}

pub fn panel(area: Area) -> Html { box(area, card, stroke: faint, radius: 10.0) }

// A white symbol on a disk, which stands out on any fabric. `symbol` is a path within 10 units of
// the origin.
fn badge(center: Point, radius: F64, color: Str, symbol: Str) -> Html {
  """
    <g transform="translate({px(center.x)} {px(center.y)}) scale({(radius / 10.0).to_fixed(3)})" stroke="white" stroke-linecap="round" stroke-linejoin="round"><circle r="10" fill="{color}" stroke-width="1.5"/><path d="{symbol}" fill="none" stroke-width="2.2"/></g>
    """
}

// A cross, which always means that fabrics clash.
pub fn clash_badge(center: Point, radius: F64) -> Html {
  badge(center, radius, retreating, "M-4-4L4 4M4-4L-4 4")
}

// A U-turn, which always means that something fit, but led to a dead end.
pub fn failed_badge(center: Point, radius: F64) -> Html {
  badge(center, radius, ink, "M-2-5L-5-2L-2 1M-5-2H2A3.2 3.2 0 0 1 2 4.5H-1")
}

// A triangle, which always stands for a summary. `base` is how far down the page it reaches.
pub fn triangle(tip: Point, base: F64, width: F64, fill: Str = "#e4dbf7") -> Html {
  """
    <path d="M{px(tip.x)} {px(tip.y)}L{px(tip.x + width / 2.0)} {px(base)}h{px(-width)}Z" fill="{fill}" stroke="{condensing}" stroke-linejoin="round"/>
    """
}

pub type Anchor = start | middle | end

// Text that would be wider than `max_width` is set smaller.
pub data Font {
  size: F64,
  color: Str = ink,
  is_bold: Bool = false,
  anchor: Anchor = :start,
  max_width: F64 = F64.infinity(),
}

// Widths are in multiples of the font's size.
const average_width = 0.56

// No less than the character's width in regular Arial, unless it's in another script and isn't a
// capital.
fn arial_width(char: Char) -> F64 {
  match char {
    ' ' | '!' | '\'' | '(' | ')' | ',' | '-' | '.' | '/' | ':' | ';' | '‘' | '’' => 0.34
    'I' | 'f' | 'i' | 'ı' | 'j' | 'l' | 'r' | 't' => 0.34
    'M' | 'm' => 0.84
    'W' | '%' | '@' => 1.02
    '0'..='9' | 'a'..='v' | 'x'..='z' => 0.56
    '!'..='~' => 0.78
    '\u{300}'..='\u{36f}' => 0.12  // An accent can widen its letter, as in ď.
    _ if unicode.is_upper(char) or unicode.script(char) is :latin | :common => 1.1
    else => average_width * F64(unicode.char_width(char))
  }
}

// The room to leave for some words. It's enough in Arial, unless they're bold, which a fabric's
// name never is. The viewer may choose another typeface, so narrow letters get the average.
pub fn text_width(words: Str, font: Font) -> F64 {
  typical = average_width * F64(unicode.display_width(words))
  if font.is_bold { return font.size * typical }
  font.size * max(typical, unicode.nfd(words).char_list().sum(char => arial_width(char)))
}

// `at` is halfway up the letters.
pub fn text(words: Str, at: Point, font: Font) -> Html {
  width = text_width(words, font)
  size = if width > font.max_width { font.size * font.max_width / width } else { font.size }
  weight = if font.is_bold { 700 } else { 400 }
  """
    <text x="{px(at.x)}" y="{px(at.y + 0.35 * size)}" font-size="{px(size)}" font-weight="{weight}" text-anchor="{font.anchor.name}" fill="{font.color}">{words}</text>
    """
}
