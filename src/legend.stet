// A row of swatches with their names, since the captions refer to fabrics by name.
import markup
import ./quilt { Puzzle }
import ./svg { Area, Font, Point }

pub fn draw(puzzle: Puzzle, area: Area) -> Html {
  font = Font { size: 15.0 }
  var parts = List<Html>(), x = 0.0
  for fabric, name in puzzle.fabrics {
    parts.push("""
      <rect x="{svg.px(x)}" width="28" height="20" rx="4" fill="url(#fabric{fabric})" stroke="{svg.faint}"/>
      """)
    parts.push(svg.text(name, Point { x: x + 34.0, y: 10.0 }, font))
    x += 52.0 + svg.text_width(name, font)
  }

  // A long row multiplies any rounding of its scale, so that has more digits than others.
  scale = min(1.0, area.width / x)
  """
    <g transform="translate({area.x} {area.y}) scale({scale.to_fixed(8)})">{parts}</g>

    """
}
