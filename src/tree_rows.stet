// The rows that the search tree is drawn on. The start has one, and so has each square, unless the
// tree is folded. Then the squares of its trunk share a row, which is drawn as a track that fills
// from the left with a cell for each.
import markup
import ./storyboard { Shot }
import ./svg { Area, Font, Point }
import ./tree { Tree }

const max_unfolded_squares = 12
const plain_label_width = 84.0
const shared_label_width = 114.0
const margin = 16.0
const min_label_gap = 16.0

// A row has the nodes at the depths in first..=last. The start's depth is 0, and a square's is its
// number.
data Row { first: Size, last: Size }

fn Row.is_shared(self) -> Bool { @first < @last }

fn Row.label(self) -> Text {
  if @first == 0 { return "start" }
  if @is_shared() { "squares {@first}–{@last}" } else { "square {@first}" }
}

// The rows from the top down. This alone decides whether a tree is folded.
fn divide(grown: Tree, shots: [Shot], squares: Size) -> List<Row> {
  unfolded = List.filled_by(squares + 1, depth => Row { first: depth, last: depth })
  trunk = grown.trunk(shots)
  has_retreat = shots.any(shot => shot.event is :retreat(_, _) | :summary(_))
  is_folded = squares > max_unfolded_squares and has_retreat and trunk >= 2
  if not is_folded { return unfolded }
  [unfolded[0], Row { first: 1, last: trunk }] + unfolded[trunk + 1..]
}

// The labels are at the left of `area`. `positions` has each depth's place in `all`, and `height`
// is that of one row.
pub type Rows {
  area: Area,
  all: List<Row>,
  positions: List<Size>,
  pub readonly label_width: F64,
  pub readonly height: F64,
}

pub fn Rows.new(grown: Tree, shots: [Shot], squares: Size, area: Area) -> Rows {
  all = divide(grown, shots, squares)
  label_width = if all.any(row => row.is_shared()) { shared_label_width } else { plain_label_width }
  height = (area.height - margin) / F64(all.size)
  var positions = List<Size>()
  for at, row in all { positions.grow_to(row.last + 1, at) }
  Rows { area, all, positions, label_width, height }
}

// The room for nodes, to the right of the labels.
pub fn Rows.width(self) -> F64 { @area.width - @label_width - margin }

// Which row has the nodes at `depth`, counting from the top.
pub fn Rows.position(self, depth: Size) -> Size { @positions[depth] }

pub fn Rows.y(self, depth: Size) -> F64 { @area.y + (F64(@position(depth)) + 0.5) * @height }

// Each row's label and rule. Where rows are too close to label them all, a shared one comes first,
// and then the lower ones.
pub fn Rows.draw_labels(self) -> Html {
  var parts = List<Html>(), taken = List<F64>()
  for row in @all.filter(row => row.is_shared()) + @all.reversed() {
    y = @y(row.first)
    if taken.any(other => (other - y).abs() < min_label_gap) { continue }
    taken.push(y)
    font = Font { size: 13.0, color: svg.muted, max_width: @label_width - margin }
    parts.push(svg.box(@rule(row), svg.paper))
    parts.push(svg.text(row.label(), Point { x: @area.x + margin, y }, font))
  }

  Html.join(parts)
}

fn Rows.rule(self, row: Row) -> Area {
  Area { x: @area.x + @label_width, y: @y(row.first), width: @width(), height: 1.0 }
}

// The empty track of any shared row.
pub fn Rows.draw_track(self) -> Html {
  shared = @all.filter(row => row.is_shared())
  Html.join(shared.map(row => svg.box(@track(row), svg.paper, svg.faint)))
}

fn Rows.track(self, row: Row) -> Area {
  rule = @rule(row)
  height = min(0.4 * @height, 18.0)
  Area { ..rule, y: rule.y - height / 2.0, height }
}

// The part of a track that stands for the node at `depth`, or none if it has a row of its own.
pub fn Rows.cell(self, depth: Size) -> Area? {
  row = @all[@position(depth)]
  if not row.is_shared() { return none }
  track = @track(row)
  pitch = track.width / F64(row.last - row.first + 1)
  gap = min(0.1 * pitch, 3.0)
  Area { ..track, x: track.x + F64(depth - row.first) * pitch + gap / 2.0, width: pitch - gap }
}
