// The line at the top of the tree and of the tray: a title on the left, and a key on the right.
import markup
import ./svg { Area, Font, Point }

const title_indent = 16.0
const symbol_radius = 9.0

// A key starts this far from its panel's right edge. That's room for the longer key, the tree's,
// and it lines the two up.
const key_width = 450.0

// `indent` is from the symbol's center to its words.
pub table Symbol | indent: F64 {
  blank          | 15.0
  clash          | 15.0
  failed         | 15.0
  summary        | 16.0
}

fn Symbol.draw(self, center: Point) -> Html {
  match self {
    :blank => ""
    :clash => svg.clash_badge(center, symbol_radius)
    :failed => svg.failed_badge(center, symbol_radius)
    :summary => {
      tip = Point { ..center, y: center.y - symbol_radius }
      svg.triangle(tip, base: tip.y + 17.0, width: 2.0 * symbol_radius)
    }
  }
}

// `middle` is from the top of the panel to halfway up the letters.
pub data Heading { panel: Area, middle: F64 }

pub fn Heading.title(self, words: Str) -> Html {
  svg.text(words, @panel.at(title_indent, @middle), Font { size: 16.0, is_bold: true })
}

// Each symbol with what it means, in columns of the same width.
pub fn Heading.key(self, entries: [(Symbol, Str)], column_width: F64) -> Html {
  font = Font { size: 14.0, color: svg.muted }
  var parts = List<Html>()
  for column, (symbol, meaning) in entries {
    x = @panel.width - key_width + F64(column) * column_width
    parts.push(symbol.draw(@panel.at(x, @middle)))
    parts.push(svg.text(meaning, @panel.at(x + symbol.indent, @middle), font))
  }

  Html.join(parts)
}
