// The panel where the quilt is laid out. Patches fly in from the tray and back, and each retreat
// shows the square where the search was stuck.
import markup
import ./digest { Digest }
import ./fabrics
import ./motion { Pose, View, landing, lifting, settling }
import ./quilt { Choice, Fabric, Grid, Neighbors }
import ./storyboard { Shot, Span, Stay, Storyboard }
import ./svg { Area, Font, Point }
import ./tray { Tray }

const margin = 16.0

// `side` is the width of a square.
pub type QuiltPanel { area: Area, grid: Grid, side: F64, view: View }

pub fn QuiltPanel.new(grid: Grid, area: Area, view: View = :animated) -> QuiltPanel {
  by_width = (area.width - 2.0 * margin) / F64(grid.columns)
  by_height = (area.height - 2.0 * margin) / F64(grid.rows)
  QuiltPanel { area, grid, side: min(by_width, by_height), view }
}

fn QuiltPanel.center(self, square: Size) -> Point {
  middle = @area.center()
  column = F64(square % @grid.columns) - F64(@grid.columns - 1) / 2.0
  row = F64(square / @grid.columns) - F64(@grid.rows - 1) / 2.0
  Point { x: middle.x + column * @side, y: middle.y + row * @side }
}

pub fn QuiltPanel.draw(self, board: Storyboard, tray: Tray) -> Html {
  var parts: List<Html> = [svg.panel(@area)]
  for square in 0..@grid.squares() { parts.push(@empty_square(square)) }
  for stay in board.stays() { parts.push(@patch(stay, tray)) }
  for shot in @view.shots(board.shots) { parts.push(@explanation(shot)) }
  Html.join(parts)
}

fn QuiltPanel.empty_square(self, square: Size) -> Html {
  font = Font { size: 0.26 * @side, color: "#b3a791", anchor: :middle }
  Html.join([
    svg.box(svg.square_around(@center(square), @side), svg.paper, svg.faint, line: 0.01 * @side),
    svg.text("{square + 1}", @center(square), font),
  ])
}

fn QuiltPanel.patch(self, stay: Stay, tray: Tray) -> Html {
  shape = match @view {
    :animated => @flying_patch(stay, tray)
    :still(_) => fabrics.draw_patch(stay.choice, @center(stay.square), @side)
  }

  @view.between(stay.placed.start, stay.removed?.end, shape)
}

// A patch that flies from the tray to its square, and back if it's taken back.
fn QuiltPanel.flying_patch(self, stay: Stay, tray: Tray) -> Html {
  // The patch leaves the tray as it was listed, so that students see it turn on the way.
  in_tray = Pose {
    center: tray.center(Choice { ..stay.choice, turn: 0 }),
    degrees: 0,
    scale: tray.patch_size() / fabrics.patch_size,
  }

  on_quilt = Pose {
    center: @center(stay.square),
    degrees: 90 * stay.choice.turn,
    scale: @side / fabrics.patch_size,
  }

  departure = stay.removed.map(span => span.part(lifting, 100))
  shape: Html = "<use href='#patch{stay.choice.patch}'/>"
  button = fabrics.button(stay.choice.patch, Point { x: 0.0, y: 0.0 }, fabrics.patch_size)
  motion.visit(in_tray, on_quilt, stay.placed.part(0, landing), departure, shape, button)
}

fn QuiltPanel.explanation(self, shot: Shot) -> Html {
  match shot.event {
    :question => @view.during(shot.span, @outline(shot.square, svg.ink))
    :placement(_, _) => @view.during(shot.span, @outline(shot.square, svg.placing))
    :retreat(_, options) => {
      culprits = options.culprits(shot.neighbors)
      words = if options.fit == 0 { "nothing fits" } else { "{options.fit} tried" }
      @view.during(shot.span.part(0, lifting), @stuck(shot.square, culprits, words, svg.retreating))
    }
    :summary(found) => @fast_forward(shot.span, shot.square, found)
    :ending(:limit_reached) => @view.in_shot(
      shot,
      @stuck(shot.square, Neighbors { above: none, left: none }, "undecided", svg.ink),
    )
    :opening | :ending(_) => ""
  }
}

// Flickers through a few of the attempts, and then rests on the commonest way of getting stuck.
fn QuiltPanel.fast_forward(self, span: Span, base: Size, found: Digest) -> Html {
  var parts = List<Html>()
  count = found.glimpses.size
  for at, glimpse in found.glimpses {
    moment = span.part(settling * at / count, settling * (at + 1) / count)
    parts.push(@view.during(moment, @ghosts(base, glimpse)))
  }

  snag = found.commonest
  stuck = @stuck(snag.square, snag.culprits, "stuck ×{snag.times.with_commas()}", svg.condensing)
  parts.push(
    @view.during(span.part(settling, 100), Html.join([@ghosts(base, snag.example), stuck]))
  )
  Html.join(parts)
}

// Faded patches, on the squares from `base` on.
fn QuiltPanel.ghosts(self, base: Size, choices: [Choice]) -> Html {
  var parts = List<Html>()
  for at, choice in choices {
    center = @center(base + at)
    parts.push(fabrics.draw_patch(choice, center, @side))
    parts.push(
      svg.box(svg.square_around(center, @side), "#ece6fa88", svg.condensing, line: 0.015 * @side)
    )
  }

  Html.join(parts)
}

fn QuiltPanel.outline(self, square: Size, color: Str) -> Html {
  svg.box(svg.square_around(@center(square), @side), "none", color, 0.02 * @side, 0.04 * @side)
}

// An empty square that shows, against each culprit, the fabric that can't go there.
fn QuiltPanel.stuck(self, square: Size, culprits: Neighbors, words: Str, color: Str) -> Html {
  center = @center(square)
  half = @side / 2.0
  var parts: List<Html> = [svg.box(svg.square_around(center, @side), svg.card)]
  var crosses = List<Html>()
  if culprits.above is some(fabric) {
    parts.push(@wedge(center, fabric, 0))
    crosses.push(svg.clash_badge(Point { ..center, y: center.y - half }, 0.12 * @side))
  }

  if culprits.left is some(fabric) {
    parts.push(@wedge(center, fabric, -90))
    crosses.push(svg.clash_badge(Point { ..center, x: center.x - half }, 0.12 * @side))
  }

  font = Font { size: 0.13 * @side, color, is_bold: true, anchor: :middle, max_width: 0.75 * @side }
  label = svg.text(words, Point { x: center.x + 0.04 * @side, y: center.y + 0.1 * @side }, font)
  Html.join(parts + [@outline(square, color), label] + crosses)
}

// A strip of fabric along the top of a square, before it's turned by `degrees`.
fn QuiltPanel.wedge(self, center: Point, fabric: Fabric, degrees: Int) -> Html {
  scale = (@side / fabrics.patch_size).to_fixed(4)
  """
    <path d="M-50-50H50L32-32H-32Z" fill="url(#fabric{fabric})" transform="translate({svg.px(center.x)} {svg.px(center.y)}) rotate({degrees}) scale({scale})"/>
    """
}
