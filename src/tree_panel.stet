// The panel where the search tree grows. It has a row for each square of the quilt, except that on
// a large grid the squares of the trunk share one.
import markup
import ./captions
import ./digest { Digest }
import ./fabrics
import ./heading { Heading, Symbol }
import ./motion { View }
import ./quilt { Choice, Puzzle }
import ./storyboard { Shot }
import ./svg { Area, Font, Point }
import ./tree { Node, Tree }

const heading_height = 34.0
const plain_label_width = 84.0
const folded_label_width = 114.0
const margin = 16.0
const min_label_gap = 16.0
const max_unfolded_squares = 12

// `step` is the width of a leaf and its gap, and `size` is the width of a node. `folded` is how
// many squares share the row below the start, or 0 if none do.
type TreePanel {
  area: Area,
  view: View,
  shots: [Shot],
  tree: Tree,
  folded: Size,
  label_width: F64,
  left: F64,
  step: F64,
  row_height: F64,
  size: F64,
}

pub fn draw(puzzle: Puzzle, shots: [Shot], area: Area, view: View) -> Html {
  grown = tree.grow(shots, if view is :still(_) { :first_child } else { :centered })
  squares = puzzle.grid.squares()
  folded = folded_squares(grown, shots, squares)
  label_width = if folded > 0 { folded_label_width } else { plain_label_width }
  room = area.width - label_width - margin
  step = min(room / grown.width, 70.0)
  row_height = (area.height - heading_height - margin) / F64(row_of(squares, folded) + 1)
  left = label_width + (room - step * grown.width) / 2.0
  size = min(min(0.85 * step, 0.7 * row_height), 48.0)
  panel = TreePanel {
    area,
    view,
    shots,
    tree: grown,
    folded,
    label_width,
    left,
    step,
    row_height,
    size,
  }

  nodes = panel.tree.nodes.filter(node => view.reaches(shots[node.shot].span.start))
  Html.join(
    [svg.panel(area), panel.heading(), panel.rows(squares)]
      + nodes.map(node => panel.edge(node))
      + [panel.empty_track()]
      + nodes.map(node => panel.node(puzzle, node))
  )
}

fn folded_squares(grown: Tree, shots: [Shot], squares: Size) -> Size {
  trunk = grown.trunk(shots)
  has_retreat = shots.any(shot => shot.event is :retreat(_, _) | :summary(_))
  if squares > max_unfolded_squares and has_retreat and trunk >= 2 { trunk } else { 0 }
}

fn row_of(depth: Size, folded: Size) -> Int {
  if depth == 0 or folded == 0 { depth } else { max(depth - folded, 0) + 1 }
}

fn TreePanel.row_y(self, depth: Size) -> F64 {
  @area.y + heading_height + (F64(row_of(depth, @folded)) + 0.5) * @row_height
}

fn TreePanel.center(self, node: Node) -> Point {
  Point { x: @area.x + @left + node.x * @step, y: @row_y(node.depth) }
}

fn TreePanel.heading(self) -> Html {
  heading = Heading { panel: @area, middle: 19.0 }
  entries: List<(Symbol, Str)> = [
    (:clash, "nothing fit next"),
    (:failed, "all below failed"),
    (:summary, "steps summarized"),
  ]
  Html.join([heading.title("Search tree"), heading.key(entries, column_width: 138.0)])
}

// Where rows are too close to label them all, the folded one comes first, and then the lower ones.
fn TreePanel.rows(self, squares: Size) -> Html {
  var parts = List<Html>(), last_y = F64.infinity()
  if @folded > 0 { parts.push(@row(1, "squares 1–{@folded}")) }
  for depth in reverse 0..=squares {
    y = @row_y(depth)
    if last_y - y < min_label_gap { continue }
    if @folded > 0 and (y - @row_y(1)).abs() < min_label_gap { continue }
    last_y = y
    parts.push(@row(depth, if depth == 0 { "start" } else { "square {depth}" }))
  }

  Html.join(parts)
}

fn TreePanel.row(self, depth: Size, label: Str) -> Html {
  rule = @rule(depth)
  font = Font { size: 13.0, color: svg.muted, max_width: @label_width - margin }
  Html.join([
    svg.box(rule, svg.paper),
    svg.text(label, Point { x: @area.x + margin, y: rule.y }, font),
  ])
}

fn TreePanel.rule(self, depth: Size) -> Area {
  Area {
    x: @area.x + @label_width,
    y: @row_y(depth),
    width: @area.width - @label_width - margin,
    height: 1.0,
  }
}

// The folded row is a bar, which fills from the left with a cell for each of its squares.
fn TreePanel.track(self) -> Area {
  rule = @rule(1)
  height = min(0.4 * @row_height, 18.0)
  Area { ..rule, y: rule.y - height / 2.0, height }
}

fn TreePanel.empty_track(self) -> Html {
  if @folded > 0 { svg.box(@track(), svg.paper, svg.faint) } else { "" }
}

fn TreePanel.cell(self, node: Node) -> Html {
  track = @track()
  pitch = track.width / F64(@folded)
  gap = min(0.1 * pitch, 3.0)
  cell = Area { ..track, x: track.x + F64(node.depth - 1) * pitch + gap / 2.0, width: pitch - gap }
  ring = svg.box(cell, "none", svg.placing, line: 0.4 * track.height)
  Html.join([svg.box(cell, svg.placing), @view.during(@shots[node.shot].span, ring)])
}

// The line up to a node's parent. It's thick while the node's patch is on the quilt.
fn TreePanel.edge(self, node: Node) -> Html {
  parent = node.parent else return ""
  if 1 < node.depth <= @folded { return "" }  // Its parent is in the same row.
  (from, to) = (@center(@tree.nodes[parent]), @center(node))
  shot = @shots[node.shot]
  width = min(0.14 * @size + 0.6, 4.5)
  thin = @view.after(shot.span.start, curve(from, to, "#a99f8e", 0.4 * width))
  if shot.event is not :placement(_, _) { return thin }
  end = node.retreat.map(at => @shots[at].span.end)
  Html.join([thin, @view.between(shot.span.start, end, curve(from, to, svg.placing, width))])
}

fn curve(from: Point, to: Point, color: Str, width: F64) -> Html {
  middle = svg.px((from.y + to.y) / 2.0)
  (x0, y0, x1, y1) = (svg.px(from.x), svg.px(from.y), svg.px(to.x), svg.px(to.y))
  """
    <path d="M{x0} {y0}C{x0} {middle} {x1} {middle} {x1} {y1}" fill="none" stroke="{color}" stroke-width="{svg.px(width)}"/>
    """
}

fn TreePanel.node(self, puzzle: Puzzle, node: Node) -> Html {
  shot = @shots[node.shot]
  center = @center(node)
  shape = match shot.event {
    :placement(_, _) if node.depth <= @folded => @cell(node)
    :placement(choice, _) => @patch(node, choice)
    :summary(found) => @summary(node, found)
    :ending(_) => @disk(center, "?")
    :opening | :question | :retreat(_, _) => @disk(center, "")
  }

  // Pointing at a dead end repeats why it failed, but not on a slide from before it did.
  last = @shots[node.retreat else node.shot]
  caption = captions.caption(puzzle, if @view.reaches(last.span.start) { last } else { shot })
  @view.after(shot.span.start, "<title>{caption.headline} {caption.detail}</title>{shape}")
}

fn TreePanel.disk(self, center: Point, label: Str) -> Html {
  size = if label.is_empty() { 0.5 * @size } else { @size }
  font = Font { size: 0.75 * size, color: svg.card, is_bold: true, anchor: :middle }
  Html.join([
    svg.box(svg.square_around(center, size), svg.ink, radius: size / 2.0),
    svg.text(label, center, font),
  ])
}

fn TreePanel.patch(self, node: Node, choice: Choice) -> Html {
  center = @center(node)
  var parts: List<Html> = [
    fabrics.draw_thumbnail(choice, center, @size),
    @view.during(@shots[node.shot].span, @ring(center, svg.placing)),
  ]
  if node.retreat is some(at) {
    retreat = @shots[at]
    corner = Point { x: center.x + 0.38 * @size, y: center.y + 0.48 * @size }
    badge = if retreat.failed.is_empty() {
      svg.clash_badge(corner, 0.3 * @size)
    } else {
      svg.failed_badge(corner, 0.3 * @size)
    }

    parts.push(@view.during(retreat.span, @ring(center, svg.retreating)))
    parts.push(
      @view.after(retreat.span.end, svg.box(svg.square_around(center, @size), "{svg.card}77"))
    )
    parts.push(@view.after(retreat.span.start, badge))
  }

  Html.join(parts)
}

fn TreePanel.ring(self, center: Point, color: Str) -> Html {
  svg.box(svg.square_around(center, 1.2 * @size), "none", color, 0.15 * @size, 0.14 * @size)
}

// A triangle that reaches down as far as its dead ends did.
fn TreePanel.summary(self, node: Node, found: Digest) -> Html {
  shot = @shots[node.shot]
  center = @center(node)
  tip = Point { ..center, y: center.y - 0.3 * @size }
  base = @row_y(found.deepest + 1) + 0.35 * @size
  width = 0.88 * tree.leaf_width(shot) * @step
  font = Font {
    size: 14.0,
    color: svg.condensing,
    is_bold: true,
    anchor: :middle,
    max_width: width,
  }

  Html.join([
    svg.triangle(tip, base, width),
    @view.during(shot.span, svg.triangle(tip, base, width, fill: svg.condensing)),
    svg.text(found.steps.with_commas(), Point { ..center, y: base + 10.0 }, font),
  ])
}
