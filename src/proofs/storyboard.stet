// Why the shots are true. Between scenes, the reel has what the solver had after the steps counted.
part of storyboard

spec fn is_in_step(reel: Reel, puzzle: Puzzle, search: Search) -> Bool {
  taken = total(reel.tally)
  0 <= taken <= search.steps.size
    and reel.tally == tally_after(reel.shots)
    and are_true_shots(puzzle, search, reel.shots)
    and reel.layout == replayed(search.steps[..taken])
    and reel.layout == shown_quilt(reel.shots)
    and reel.failed.size == reel.layout.size + 1
    and every square, failed in reel.failed { failed == taken_back(search.steps[..taken], square) }
}

proof fn one_more_shot(puzzle: Puzzle, search: Search, shots: [Shot], shot: Shot) {
  require are_true_steps(puzzle, search.steps), are_true_shots(puzzle, search, shots)
  require is_true_shot(puzzle, search, tally_after(shots), shot)
  claim are_true_shots(puzzle, search, shots + [shot])
  claim shown_quilt(shots + [shot]) == replayed(search.steps[..total(shot.tally)])

  (from, to) = (total(tally_after(shots)), total(shot.tally))
  prove shown_quilt(shots) == replayed(search.steps[..from])
  if shot.event is :summary(_) {
    condense.dead_ends_change_nothing(puzzle, search.steps, from, to)
  }
}

// Dead ends on one square take nothing back from the squares before it.
proof fn earlier_squares_are_left_alone(
  puzzle: Puzzle,
  steps: [Step],
  from: Int,
  to: Int,
  square: Int,
) {
  require are_true_steps(puzzle, steps), 0 <= from <= to <= steps.size, from < steps.size
  require square < steps[from].square
  require every at in from..to { condense.square_after(steps[at]) >= steps[from].square }
  claim taken_back(steps[..to], square) == taken_back(steps[..from], square)

  if from < to {
    earlier_squares_are_left_alone(puzzle, steps, from, to - 1, square)
  }
}
