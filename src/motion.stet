// Animation, as SMIL elements, which play with no script. An element's own attributes are those of
// the last frame, so a viewer that can't animate shows how the search ended.
//
// Html templates refuse values in SMIL's attributes, so this module alone writes raw markup. It's
// safe because only numbers go into it.
import markup
import ./storyboard { Shot, Span }

// Shows `content` for a span of time.
pub fn during(span: Span, content: Html) -> Html {
  show = markup.any_html(
    "<set attributeName='display' to='inline' begin='{span.start.ms()}ms' end='{span.end.ms()}ms'/>"
  )
  "<g display='none'>{show}{content}</g>\n"
}

// Shows `content` from `start` on.
pub fn after(start: Duration, content: Html) -> Html {
  hide =
    markup.any_html("<set attributeName='display' to='none' begin='0ms' end='{start.ms()}ms'/>")
  "<g>{hide}{content}</g>\n"
}

// Shows `content` for the length of a shot. The ending stays on screen.
pub fn in_shot(shot: Shot, content: Html) -> Html {
  if shot.event is :ending(_) {
    after(shot.span.start, content)
  } else {
    during(shot.span, content)
  }
}

// Moves `content` at a steady speed, from `distance` to the left of where it's drawn.
pub fn slide_in(span: Span, distance: F64, content: Html) -> Html {
  if span.end.ms() == span.start.ms() { return content }
  slide = markup.any_html(
    "<animateTransform attributeName='transform' type='translate' from='{-distance} 0' to='0 0' {timing(span)}/>"
  )
  "<g>{slide}{content}</g>\n"
}

// SMIL reads a duration of zero as forever, so callers have to leave such an animation out.
fn timing(span: Span) -> Text {
  require span.end.ms() > span.start.ms()

  "begin='{span.start.ms()}ms' dur='{span.end.ms() - span.start.ms()}ms'"
}
