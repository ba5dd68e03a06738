import random
import ./filming
import ./samples
import ./search

fn slides_of(puzzle: Puzzle, limit: Size, asked: [Size] = []) -> List<Text> {
  board = filming.make_lesson(puzzle, search.solve(puzzle, limit), 1m, 1s, Set.of(asked), 999)
  List.filled_by(board.shots.size, at => draw_slide(puzzle, board, at))
}

test "a slide is still, has one caption, and links to its neighbors" {
  slides = slides_of(samples.two_retreats(), 100)
  expect slides.size == 8
  for at, slide in slides {
    expect ["<set", "<animate", "<script", "display="].all(markup => not slide.contains(markup))
    expect slide.count(" shown + ") == 1 and slide.contains(">Slide {at + 1} of 8<")
    expect slide.contains(">Back<") == (at > 0) and slide.contains(">Next<") == (at < 7)
    expect slide.contains("00{at}.svg") == (at > 0) and slide.contains("00{at + 2}.svg") == (at < 7)
  }
}

test "a slide tells of no retreat or ending that's still to come" {
  slides = slides_of(samples.two_retreats(), 3)
  expect slides.map(slide => slide.contains("so take back A")) == [false, false, true, true, true]
  expect slides.map(slide => slide.contains("Undecided")) == [false, false, false, false, true]
}

// The same lesson, if the search had been stopped just after the shot at position `at`.
fn stopped_after(board: Storyboard, at: Size) -> Storyboard {
  last = board.shots[at]
  span = Span { start: last.span.end, end: last.span.end + 1s }
  ending = Shot { ..last, span, event: :ending(:limit_reached) }
  Storyboard {
    shots: board.shots[..at + 1] + [ending],
    tally: last.tally,
    running_time: span.end,
    beat: 1s,
  }
}

const geometry: List<Text> = [
  " x=", " y=", " width=", " height=", " rx=", " stroke-width=", " font-size=", " d=",
  " transform=",
]

// A slide's source, without the number of slides, or the places and sizes of things in the tree.
data Source { before_tree: Text, tree: List<Text>, after_tree: Text }

fn source_of(puzzle: Puzzle, board: Storyboard, at: Size) -> Source {
  slide = draw_slide(puzzle, board, at)
  (before_tree, some(rest)) = slide.cut_text(">Search tree<") else panic("a slide has a tree")
  (tree, some(after_tree)) =
    rest.cut_text(">Slide {at + 1} of {board.shots.size}<") else panic("a slide has its number")
  pieces = tree.split('"').list()
  var kept = List<Text>()
  for index, piece in pieces {
    if index == 0 or not geometry.any(name => pieces[index - 1].ends_with(name)) {
      kept.push(piece)
    }
  }

  Source { before_tree, tree: kept, after_tree }
}

// The label of the tree's folded row, if it has one.
fn Source.fold(self) -> Text? { @tree.first_where(piece => piece.starts_with(">squares 1")) }

fn expect_no_sign_of_later_steps(puzzle: Puzzle, board: Storyboard) {
  for at in 0..board.shots.size - 1 {
    real = source_of(puzzle, board, at)
    stopped = source_of(puzzle, stopped_after(board, at), at)
    expect real.before_tree == stopped.before_tree and real.after_tree == stopped.after_tree

    // Folding is part of the tree's layout, and changes which shapes it has.
    if real.fold() == stopped.fold() { expect real.tree == stopped.tree }
  }
}

test "a slide is written the same way, whatever comes after it" (seed: u64) {
  var rng = random.new(seed)
  puzzle = Puzzle { ..samples.scraps(seed), allows_turns: rng.chance(0.5) }
  found = search.solve(puzzle, rng.below(200))
  asked = Set.of(List<Size>.filled_by(2, _ => rng.below(found.steps.size + 1)))
  expect_no_sign_of_later_steps(puzzle, filming.make_lesson(puzzle, found, 20s, 1s, asked, 999))
}

test "a slide with a folded tree is written the same way, whatever comes after it" {
  puzzle = samples.puzzle(
    13,
    1,
    "navy gold navy gold\nnavy navy navy navy\n" + "red red red red\n".repeat(11),
  )
  board = filming.make_lesson(puzzle, search.solve(puzzle, 20), 30s, 1s, Set.of([7]), 999)
  at = board.shots.size - 2
  expect source_of(puzzle, stopped_after(board, at), at).fold() is not none
  expect_no_sign_of_later_steps(puzzle, board)
}

test "without turns, the tray has each patch once, and speaks of no turns" {
  opening = slides_of(samples.without_turns(samples.two_retreats()), 100)[0]
  expect opening.count("href=\"#patch") == 2 and opening.count(" rotate(0) ") == 2
  expect opening.contains(">The patches, with no turning<")
}

test "a question has no clashes, even hidden, and no sign of the retreat that follows" {
  slides = slides_of(samples.two_retreats(), 100, [1])
  (question, answer) = (slides[2], slides[3])
  expect question.contains(">What happens next?<") and question.contains(">Options for square 2<")
  expect question.contains("1 shown + 0 summarized")
  for giveaway in [
    "crosses-",
    "veils-",
    "Nothing fits",
    "take back A",
    "stroke=\"{svg.retreating}",
  ] {
    expect answer.contains(giveaway) and not question.contains(giveaway)
  }
}
