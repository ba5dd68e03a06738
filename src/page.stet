// Puts the whole picture together.
import markup
import ./captions
import ./fabrics
import ./folder
import ./legend
import ./motion { View }
import ./quilt { Puzzle }
import ./quilt_panel { QuiltPanel }
import ./story
import ./storyboard { Event, Shot, Span, Storyboard }
import ./svg { Area, Font, Point }
import ./tray { Tray }
import ./tree_panel

const whole = Area { x: 0.0, y: 0.0, width: 1280.0, height: 800.0 }
const legend_area = Area { x: 24.0, y: 52.0, width: 1232.0, height: 20.0 }
const quilt_area = Area { x: 24.0, y: 82.0, width: 438.0, height: 438.0 }
const tree_area = Area { x: 472.0, y: 82.0, width: 784.0, height: 438.0 }
const caption_area = Area { x: 24.0, y: 530.0, width: 1232.0, height: 72.0 }
const tray_area = Area { x: 24.0, y: 612.0, width: 1232.0, height: 156.0 }
const timeline_area = Area { x: 24.0, y: 780.0, width: 1232.0, height: 6.0 }
const back_area = Area { x: 464.0, y: 772.0, width: 96.0, height: 24.0 }
const next_area = Area { ..back_area, x: 720.0 }

pub fn draw(puzzle: Puzzle, board: Storyboard) -> Text {
  // The shots have to be true of the puzzle. That their counts of steps are those of the search is
  // up to filming.make.
  proved require story.is_honest(puzzle, board.shots)

  compose(puzzle, board, :animated, timeline(board))
}

// A still of the shot at position `at`.
pub fn draw_slide(puzzle: Puzzle, board: Storyboard, at: Size) -> Text {
  proved require story.is_honest(puzzle, board.shots)

  compose(puzzle, board, View.of_slide(board.shots[at]), navigation(at, board.shots.size))
}

fn compose(puzzle: Puzzle, board: Storyboard, view: View, footer: Html) -> Text {
  title = "Watching a search backtrack"
  tray = Tray.new(puzzle.patches.size, tray_area)
  parts: List<Html> = [
    fabrics.definitions(puzzle),
    svg.box(whole, svg.paper),
    svg.text(title, whole.at(24.0, 28.0), Font { size: 26.0, is_bold: true }),
    legend.draw(puzzle, legend_area),
    tray.draw(puzzle, board, view),
    tree_panel.draw(puzzle, board.shots, tree_area, view),
    footer,
    Html.join(view.shots(board.shots).map(shot => view.in_shot(shot, narration(puzzle, shot)))),
    // This is last, as patches fly over the rest.
    QuiltPanel.new(puzzle.grid, quilt_area, view).draw(board, tray),
  ]
  page: Html = """
    <svg xmlns="http://www.w3.org/2000/svg" viewBox="0 0 {whole.width} {whole.height}" font-family="Helvetica, Arial, sans-serif">
    <title>{title}</title>
    {parts}</svg>

    """
  page.xml()
}

fn accent(event: Event) -> Str {
  match event {
    :placement(_, _) | :ending(:finished) => svg.placing
    :retreat(_, _) | :ending(:impossible) => svg.retreating
    :summary(_) => svg.condensing
    :opening | :question | :ending(:limit_reached) => svg.ink
  }
}

// A shot's caption, and the count of steps so far.
fn narration(puzzle: Puzzle, shot: Shot) -> Html {
  caption = captions.caption(puzzle, shot)
  color = accent(shot.event)
  max_width = caption_area.width - 40.0
  Html.join([
    svg.box(caption_area, svg.card, stroke: color, radius: 10.0, line: 2.0),
    svg.text(caption.headline, caption_area.at(20.0, 23.0), Font {
      size: 22.0,
      color,
      is_bold: true,
      max_width,
    }),
    svg.text(caption.detail, caption_area.at(20.0, 51.0), Font { size: 18.0, max_width }),
    svg.text(
      captions.account(shot.tally),
      Point { x: whole.width - 24.0, y: 28.0 },
      Font { size: 19.0, anchor: :end },
    ),
  ])
}

// A bar with a stripe for each shot, and a marker that moves along it.
fn timeline(board: Storyboard) -> Html {
  scale = timeline_area.width / board.running_time.float_seconds()
  stripes = board.shots.map(shot => {
    x = timeline_area.x + scale * shot.span.start.float_seconds()
    width = scale * (shot.span.end - shot.span.start).float_seconds()
    svg.box(Area { ..timeline_area, x, width: width * 0.9 }, accent(shot.event))
  })

  tip = timeline_area.at(timeline_area.width - 4.0, -6.0)
  marker =
    svg.box(Area { x: tip.x, y: tip.y, width: 8.0, height: 18.0 }, svg.card, svg.ink, 4.0, 2.0)
  span = Span { start: 0s, end: board.running_time }
  Html.join(stripes + [motion.slide_in(span, timeline_area.width, marker)])
}

// A slide's number, between links to its neighbors.
fn navigation(at: Size, count: Size) -> Html {
  middle = Point { ..back_area.center(), x: whole.center().x }
  var parts: List<Html> = [
    svg.text("Slide {at + 1} of {count}", middle, Font { size: 16.0, anchor: :middle }),
  ]
  if at > 0 { parts.push(link("Back", at - 1, back_area)) }
  if at + 1 < count { parts.push(link("Next", at + 1, next_area)) }
  Html.join(parts)
}

fn link(words: Str, to: Size, area: Area) -> Html {
  button = svg.box(area, svg.card, svg.ink, radius: 6.0)
  label = svg.text(words, area.center(), Font { size: 16.0, is_bold: true, anchor: :middle })
  "<a href='{folder.slide_name(to)}'>{button}{label}</a>"
}
