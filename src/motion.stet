// Animation, as SMIL elements, which play with no script. An element's own attributes are those of
// the last frame, so a viewer that can't animate shows how the search ended.
//
// Html templates refuse values in SMIL's attributes, so this module alone writes raw markup. It's
// safe because only numbers go into it.
import markup
import ./storyboard { Shot, Span }
import ./svg { Point }

// The moments within a shot, as percentages of it. A slide is taken at `resting`, so whatever moves
// in any panel has to be at rest by then, and mustn't have begun to leave.
pub const settling = 35  // when a summary stops flickering through its attempts
pub const landing = 60   // when a placed patch arrives
const resting = 65
pub const lifting = 70  // when a patch that's taken back leaves, after the cause has been seen

// A still has just what's on screen at one instant. The rest is left out of it, and not hidden.
pub type View = animated | still(Duration)

// The still that stands for a shot on its slide.
pub fn View.of_slide(shot: Shot) -> View { :still(shot.span.part(0, resting).end) }

// Whether the view may tell of what happens at `time`.
pub fn View.reaches(self, time: Duration) -> Bool {
  if self is :still(now) { time <= now } else { true }
}

// The shots that are ever on screen in this view.
pub fn View.shots(self, shots: [Shot]) -> [Shot] {
  :still(now) = self else return shots
  begun = shots.partition_point(shot => shot.span.start <= now)
  shots[begun - 1..begun]
}

// Shows `content` for a span of time.
pub fn View.during(self, span: Span, content: Html) -> Html {
  if self is :still(now) {
    return if span.start <= now < span.end { content } else { "" }
  }

  show = markup.any_html(
    "<set attributeName='display' to='inline' begin='{span.start.ms()}ms' end='{span.end.ms()}ms'/>"
  )
  "<g display='none'>{show}{content}</g>\n"
}

// Shows `content` from `start` on.
pub fn View.after(self, start: Duration, content: Html) -> Html {
  if self is :still(now) {
    return if start <= now { "<g>{content}</g>\n" } else { "" }
  }

  hide =
    markup.any_html("<set attributeName='display' to='none' begin='0ms' end='{start.ms()}ms'/>")
  "<g>{hide}{content}</g>\n"
}

// Shows `content` from `start` on, until `end` if there is one. A still from before the end is
// written as if there were none, so that its source doesn't tell what will go.
pub fn View.between(self, start: Duration, end: Duration?, content: Html) -> Html {
  if end is some(time) and @reaches(time) {
    @during(Span { start, end: time }, content)
  } else {
    @after(start, content)
  }
}

// Shows `content` for the length of a shot. The ending stays on screen.
pub fn View.in_shot(self, shot: Shot, content: Html) -> Html {
  if shot.event is :ending(_) {
    @after(shot.span.start, content)
  } else {
    @during(shot.span, content)
  }
}

// Moves `content` at a steady speed, from `distance` to the left of where it's drawn.
pub fn slide_in(span: Span, distance: F64, content: Html) -> Html {
  if span.end.ms() == span.start.ms() { return content }
  slide = markup.any_html(
    "<animateTransform attributeName='transform' type='translate' from='{-distance} 0' to='0 0' {timing(span)}/>"
  )
  "<g>{slide}{content}</g>\n"
}

pub data Pose { center: Point, degrees: Int, scale: F64 }

// Carries `content` from `home` to `place` during `arrival`, and back during any `departure`.
// `label` goes along on top of it, but stays upright.
pub fn visit(
  home: Pose,
  place: Pose,
  arrival: Span,
  departure: Span?,
  content: Html,
  label: Html,
) -> Html {
  var nested = copy content
  for kind in Transform.all {
    (from, to) = (kind.value(home), kind.value(place))
    var moves: List<Html> = [ease(kind, from, to, arrival)]
    if departure is some(span) { moves.push(ease(kind, to, from, span)) }
    nested = "<g transform='{kind.name}({to})'>{moves}{nested}</g>"
    if kind is :rotate { nested = Html.join([nested, label]) }
  }

  nested
}

// From the innermost to the outermost.
type Transform = rotate | scale | translate

fn Transform.value(self, pose: Pose) -> Text {
  match self {
    :scale => pose.scale.to_fixed(4)
    :rotate => "{pose.degrees}"
    :translate => "{svg.px(pose.center.x)} {svg.px(pose.center.y)}"
  }
}

fn ease(kind: Transform, from: Str, to: Str, span: Span) -> Html {
  if span.end.ms() == span.start.ms() or from == to { return "" }
  markup.any_html(
    "<animateTransform attributeName='transform' type='{kind.name}' values='{from};{to}' {timing(span)} calcMode='spline' keyTimes='0;1' keySplines='.4 0 .2 1'/>"
  )
}

// SMIL reads a duration of zero as forever, so callers have to leave such an animation out.
fn timing(span: Span) -> Text {
  require span.end.ms() > span.start.ms()

  "begin='{span.start.ms()}ms' dur='{span.end.ms() - span.start.ms()}ms'"
}
