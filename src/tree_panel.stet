// The panel where the search tree grows, on the rows that tree_rows.stet lays out.
import markup
import ./captions
import ./digest { Digest }
import ./fabrics
import ./heading { Heading, Symbol }
import ./motion { View }
import ./quilt { Choice, Puzzle }
import ./storyboard { Shot }
import ./svg { Area, Font, Point }
import ./tree { Node, Tree }
import ./tree_rows { Rows }

const heading_height = 34.0

// `step` is the width of a leaf and its gap, and `size` is the width of a node.
type TreePanel {
  area: Area,
  view: View,
  shots: [Shot],
  tree: Tree,
  rows: Rows,
  left: F64,
  step: F64,
  size: F64,
}

pub fn draw(puzzle: Puzzle, shots: [Shot], area: Area, view: View) -> Html {
  grown = tree.grow(shots, if view is :still(_) { :first_child } else { :centered })
  below_heading = Area { ..area, y: area.y + heading_height, height: area.height - heading_height }
  rows = Rows.new(grown, shots, puzzle.grid.squares(), below_heading)
  step = min(rows.width() / grown.width, 70.0)
  left = rows.label_width + (rows.width() - step * grown.width) / 2.0
  size = min(min(0.85 * step, 0.7 * rows.height), 48.0)
  panel = TreePanel { area, view, shots, tree: grown, rows, left, step, size }

  nodes = panel.tree.nodes.filter(node => view.reaches(shots[node.shot].span.start))
  Html.join(
    [svg.panel(area), panel.heading(), panel.rows.draw_labels()]
      + nodes.map(node => panel.edge(node))
      + [panel.rows.draw_track()]
      + nodes.map(node => panel.node(puzzle, node))
  )
}

fn TreePanel.center(self, node: Node) -> Point {
  Point { x: @area.x + @left + node.x * @step, y: @rows.y(node.depth) }
}

fn TreePanel.heading(self) -> Html {
  heading = Heading { panel: @area, middle: 19.0 }
  entries: List<(Symbol, Str)> = [
    (:clash, "nothing fit next"),
    (:failed, "all below failed"),
    (:summary, "steps summarized"),
  ]
  Html.join([heading.title("Search tree"), heading.key(entries, column_width: 138.0)])
}

// The line up to a node's parent, if that's in a higher row. It's thick while the node's patch is
// on the quilt.
fn TreePanel.edge(self, node: Node) -> Html {
  parent = @tree.nodes[node.parent else return ""]
  if @rows.position(parent.depth) == @rows.position(node.depth) { return "" }
  (from, to) = (@center(parent), @center(node))
  shot = @shots[node.shot]
  width = min(0.14 * @size + 0.6, 4.5)
  thin = @view.after(shot.span.start, curve(from, to, "#a99f8e", 0.4 * width))
  if shot.event is not :placement(_, _) { return thin }
  end = node.retreat.map(at => @shots[at].span.end)
  Html.join([thin, @view.between(shot.span.start, end, curve(from, to, svg.placing, width))])
}

fn curve(from: Point, to: Point, color: Str, width: F64) -> Html {
  middle = svg.px((from.y + to.y) / 2.0)
  (x0, y0, x1, y1) = (svg.px(from.x), svg.px(from.y), svg.px(to.x), svg.px(to.y))
  """
    <path d="M{x0} {y0}C{x0} {middle} {x1} {middle} {x1} {y1}" fill="none" stroke="{color}" stroke-width="{svg.px(width)}"/>
    """
}

fn TreePanel.node(self, puzzle: Puzzle, node: Node) -> Html {
  shot = @shots[node.shot]
  center = @center(node)
  shape = match shot.event {
    :placement(_, _) if @rows.cell(node.depth) is some(area) => @cell(node, area)
    :placement(choice, _) => @patch(node, choice)
    :summary(found) => @summary(node, found)
    :ending(_) => @disk(center, "?")
    :opening | :question | :retreat(_, _) => @disk(center, "")
  }

  // Pointing at a dead end repeats why it failed, but not on a slide from before it did.
  last = @shots[node.retreat else node.shot]
  caption = captions.caption(puzzle, if @view.reaches(last.span.start) { last } else { shot })
  @view.after(shot.span.start, "<title>{caption.headline} {caption.detail}</title>{shape}")
}

fn TreePanel.disk(self, center: Point, label: Str) -> Html {
  size = if label.is_empty() { 0.5 * @size } else { @size }
  font = Font { size: 0.75 * size, color: svg.card, is_bold: true, anchor: :middle }
  Html.join([
    svg.box(svg.square_around(center, size), svg.ink, radius: size / 2.0),
    svg.text(label, center, font),
  ])
}

fn TreePanel.cell(self, node: Node, area: Area) -> Html {
  ring = svg.box(area, "none", svg.placing, line: 0.4 * area.height)
  Html.join([svg.box(area, svg.placing), @view.during(@shots[node.shot].span, ring)])
}

fn TreePanel.patch(self, node: Node, choice: Choice) -> Html {
  center = @center(node)
  var parts: List<Html> = [
    fabrics.draw_thumbnail(choice, center, @size),
    @view.during(@shots[node.shot].span, @ring(center, svg.placing)),
  ]
  if node.retreat is some(at) {
    retreat = @shots[at]
    corner = Point { x: center.x + 0.38 * @size, y: center.y + 0.48 * @size }
    badge = if retreat.failed.is_empty() {
      svg.clash_badge(corner, 0.3 * @size)
    } else {
      svg.failed_badge(corner, 0.3 * @size)
    }

    parts.push(@view.during(retreat.span, @ring(center, svg.retreating)))
    parts.push(
      @view.after(retreat.span.end, svg.box(svg.square_around(center, @size), "{svg.card}77"))
    )
    parts.push(@view.after(retreat.span.start, badge))
  }

  Html.join(parts)
}

fn TreePanel.ring(self, center: Point, color: Str) -> Html {
  svg.box(svg.square_around(center, 1.2 * @size), "none", color, 0.15 * @size, 0.14 * @size)
}

// A triangle that reaches down as far as its dead ends did.
fn TreePanel.summary(self, node: Node, found: Digest) -> Html {
  shot = @shots[node.shot]
  center = @center(node)
  tip = Point { ..center, y: center.y - 0.3 * @size }
  base = @rows.y(found.deepest + 1) + 0.35 * @size
  width = 0.88 * tree.leaf_width(shot) * @step
  font = Font {
    size: 14.0,
    color: svg.condensing,
    is_bold: true,
    anchor: :middle,
    max_width: width,
  }

  Html.join([
    svg.triangle(tip, base, width),
    @view.during(shot.span, svg.triangle(tip, base, width, fill: svg.condensing)),
    svg.text(found.steps.with_commas(), Point { ..center, y: base + 10.0 }, font),
  ])
}
