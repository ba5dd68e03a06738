import ./samples
import ./search

fn slides_of(puzzle: Puzzle, limit: Size, asked: [Size] = []) -> List<Text> {
  board = storyboard.make_lesson(puzzle, search.solve(puzzle, limit), 1m, 1s, Set.of(asked), 999)
  List.filled_by(board.shots.size, at => draw_slide(puzzle, board, at))
}

test "a slide is still, has one caption, and links to its neighbors" {
  slides = slides_of(samples.two_retreats(), 100)
  expect slides.size == 8
  for at, slide in slides {
    expect ["<set", "<animate", "<script", "display="].all(markup => not slide.contains(markup))
    expect slide.count(" shown + ") == 1 and slide.contains(">Slide {at + 1} of 8<")
    expect slide.contains(">Back<") == (at > 0) and slide.contains(">Next<") == (at < 7)
    expect slide.contains("00{at}.svg") == (at > 0) and slide.contains("00{at + 2}.svg") == (at < 7)
  }
}

test "a slide tells of no retreat or ending that's still to come" {
  slides = slides_of(samples.two_retreats(), 3)
  expect slides.map(slide => slide.contains("so take back A")) == [false, false, true, true, true]
  expect slides.map(slide => slide.contains("Undecided")) == [false, false, false, false, true]
}

test "without turns, the tray has each patch once, and speaks of no turns" {
  opening = slides_of(samples.without_turns(samples.two_retreats()), 100)[0]
  expect opening.count("href=\"#patch") == 2 and opening.count(" rotate(0) ") == 2
  expect opening.contains(">The patches, with no turning<")
}

test "a question has no clashes, even hidden, and no sign of the retreat that follows" {
  slides = slides_of(samples.two_retreats(), 100, [1])
  (question, answer) = (slides[2], slides[3])
  expect question.contains(">What happens next?<") and question.contains(">Options for square 2<")
  expect question.contains("1 shown + 0 summarized")
  for giveaway in [
    "crosses-",
    "veils-",
    "Nothing fits",
    "take back A",
    "stroke=\"{svg.retreating}",
  ] {
    expect answer.contains(giveaway) and not question.contains(giveaway)
  }
}
