const home = Pose { center: Point { x: 1.0, y: 2.0 }, degrees: 0, scale: 0.5 }
const place = Pose { center: Point { x: 30.0, y: 40.0 }, degrees: 90, scale: 1.0 }

test "a visit goes there and back, and rests at its place" {
  trip =
    visit(home, place, Span { start: 1s, end: 2s }, Span { start: 5s, end: 5500ms }, "", "").xml()
  expect trip.starts_with("<g transform='translate(30 40)'>")
  expect trip.contains("values='1 2;30 40' begin='1000ms' dur='1000ms'")
  expect trip.contains("values='90;0' begin='5000ms' dur='500ms'")
}

test "a move that takes no time isn't animated, since it would never end" {
  instant = Span { start: 1s, end: 1s + 10us }
  expect not visit(home, place, instant, instant, "", "").xml().contains("animate")
  expect not slide_in(instant, 5.0, "").xml().contains("animate")
}

test "a still has what's on screen at its instant, and nothing else" {
  span = Span { start: 1s, end: 2s }
  views: List<View> = [:still(999ms), :still(1s), :still(1999ms), :still(2s)]
  expect views.map(view => view.during(span, "x").xml()) == ["", "x", "x", ""]
  expect views.map(view => view.after(2s, "x").xml()) == ["", "", "", "<g>x</g>\n"]
}
