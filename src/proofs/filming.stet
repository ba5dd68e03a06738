// Why the shots are true. Between scenes, the reel has what the solver had after the steps counted.
part of filming

spec fn is_in_step(reel: Reel, puzzle: Puzzle, search: Search) -> Bool {
  taken = total(reel.tally)
  0 <= taken <= search.steps.size
    and reel.tally == tally_after(reel.shots)
    and are_true_shots(puzzle, search, reel.shots)
    and reel.layout == replayed(search.steps[..taken])
    and reel.layout == shown_quilt(reel.shots)
    and reel.failed.size == reel.layout.size + 1
    and every square, failed in reel.failed { failed == taken_back(search.steps[..taken], square) }
}

proof fn one_more_shot(puzzle: Puzzle, search: Search, shots: [Shot], shot: Shot) {
  require are_true_steps(puzzle, search.steps), are_true_shots(puzzle, search, shots)
  require is_true_shot(puzzle, search, tally_after(shots), shot)
  claim are_true_shots(puzzle, search, shots + [shot])
  claim shown_quilt(shots + [shot]) == replayed(search.steps[..total(shot.tally)])

  (from, to) = (total(tally_after(shots)), total(shot.tally))
  if shot.event is :summary(_) {
    condense.dead_ends_change_nothing(puzzle, search.steps, from, to)
  }
}

// After dead ends, the quilt is as it was, and so is what has been tried on each of its squares.
proof fn dead_ends_leave_the_quilt(puzzle: Puzzle, steps: [Step], from: Int, to: Int) {
  require are_true_steps(puzzle, steps), condense.are_dead_ends(steps, from, to)
  claim replayed(steps[..to]) == replayed(steps[..from])
  claim every filled in 0..replayed(steps[..from]).size {
    taken_back(steps[..to], filled) == taken_back(steps[..from], filled)
  } by {
    earlier_squares_are_left_alone(puzzle, steps, from, to, filled)
  }

  condense.dead_ends_change_nothing(puzzle, steps, from, to)
}

// Dead ends on one square take nothing back from the squares before it.
proof fn earlier_squares_are_left_alone(
  puzzle: Puzzle,
  steps: [Step],
  from: Int,
  to: Int,
  square: Int,
) {
  require are_true_steps(puzzle, steps), 0 <= from <= to <= steps.size, from < steps.size
  require square < steps[from].square
  require every at in from..to { condense.square_after(steps[at]) >= steps[from].square }
  claim taken_back(steps[..to], square) == taken_back(steps[..from], square)

  if from < to {
    earlier_squares_are_left_alone(puzzle, steps, from, to - 1, square)
  }
}

// A patch is only taken back from a dead end.
proof fn what_was_taken_back_is_dead(puzzle: Puzzle, steps: [Step], taken: Int, square: Int) {
  require every count in 0..=steps.size { is_legal(puzzle, replayed(steps[..count])) }
  require are_due(puzzle, steps),
    0 <= taken <= steps.size,
    0 <= square <= replayed(steps[..taken]).size
  claim every choice in taken_back(steps[..taken], square) {
    story.is_false_start(puzzle, replayed(steps[..taken])[..square], choice)
  }

  if taken > 0 and square <= replayed(steps[..taken - 1]).size {
    what_was_taken_back_is_dead(puzzle, steps, taken - 1, square)
  }
}

proof fn a_true_summary_is_honest(
  puzzle: Puzzle,
  search: Search,
  found: Digest,
  from: Int,
  to: Int,
) {
  require is_search_of(puzzle, search), condense.are_dead_ends(search.steps, from, to)
  require digest.is_digest_of(found, puzzle, search.steps, from, to)
  claim story.is_honest_summary(puzzle, replayed(search.steps[..from]), found)

  condense.dead_ends_change_nothing(puzzle, search.steps, from, to)
  what_was_taken_back_is_dead(puzzle, search.steps, to, search.steps[from].square)
}

proof fn a_true_shot_is_honest(puzzle: Puzzle, search: Search, before: Tally, shot: Shot) {
  require is_search_of(puzzle, search), is_true_shot(puzzle, search, before, shot)
  claim story.is_honest_shot(puzzle, replayed(search.steps[..total(before)]), shot)

  what_was_taken_back_is_dead(puzzle, search.steps, total(before), shot.square)
  if shot.event is :summary(found) {
    a_true_summary_is_honest(puzzle, search, found, total(before), total(shot.tally))
  }
}

proof fn true_shots_are_honest(puzzle: Puzzle, search: Search, shots: [Shot]) {
  require is_search_of(puzzle, search), are_true_shots(puzzle, search, shots)
  claim is_honest(puzzle, shots)

  prove every at in 0..shots.size {
    story.is_honest_shot(puzzle, shown_quilt(shots[..at]), shots[at])
  } by {
    a_true_shot_is_honest(puzzle, search, tally_after(shots[..at]), shots[at])
  }
}

// The shots so far have had their beats' share of the running time.
spec fn is_on_time(reel: Reel) -> Bool {
  reel.running_time > 0s
    and 0 <= reel.beats <= reel.total_beats
    and reel.total_beats > 0
    and run_until(reel.shots, share(reel.running_time, reel.beats, reel.total_beats))
}
