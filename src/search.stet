// The backtracking search. It fills the squares in reading order, and for each it tries the unused
// patches in the order that they were listed, each through its turns if the puzzle allows them.
part proofs/search

import ./legal {
  all_choices, are_culprits, are_neighbors, clashes_on, fitting, is_dead_end, is_finished, is_legal,
  is_new_look, may_place,
}
import ./quilt { Choice, Neighbors, Puzzle }

// What became of a square's options, which are the unused patches in each allowed turn that looks
// different. Those that clash are eliminated, and those that fit are tried in order.
pub data Options { fit: Int = 0, clash_above: Int = 0, clash_left: Int = 0, clash_both: Int = 0 }

pub fn Options.eliminated(self) -> Int { @clash_above + @clash_left + @clash_both }

// Whether `options` has the right counts for the square after `layout`, among these choices.
pub spec fn counts(options: Options, puzzle: Puzzle, layout: [Choice], among: [Choice]) -> Bool {
  options.fit == among.count(choice => clashes_on(puzzle, layout, choice, false, false))
    and options.clash_above
      == among.count(choice => clashes_on(puzzle, layout, choice, true, false))
    and options.clash_left == among.count(choice => clashes_on(puzzle, layout, choice, false, true))
    and options.clash_both == among.count(choice => clashes_on(puzzle, layout, choice, true, true))
}

// Leaves out a neighbor that no option clashed with.
pub fn Options.culprits(self, neighbors: Neighbors) -> Neighbors {
  Neighbors {
    above: if @clash_above + @clash_both > 0 { neighbors.above } else { none },
    left: if @clash_left + @clash_both > 0 { neighbors.left } else { none },
  }
}

// A neighbor is blamed just if an option clashes with it.
pub proof fn culprits_are_real(
  puzzle: Puzzle,
  layout: [Choice],
  options: Options,
  neighbors: Neighbors,
) {
  require counts(options, puzzle, layout, all_choices(puzzle)),
    are_neighbors(puzzle, layout, neighbors)
  claim are_culprits(puzzle, layout, options.culprits(neighbors))
}

// A retreat takes back the patch that was placed last.
pub type Move = place(Choice) | retreat

// `square` is the first empty square before the move, and `options` are that square's. So for a
// retreat, they say where the search was stuck and why.
pub data Step { move: Move, square: Size, options: Options }

pub fn Step.apply(self, edit layout: List<Choice>) {
  match @move {
    :place(choice) => layout.push(choice)
    :retreat => _ = layout.pop() else panic("a retreat has a patch to take back")
  }
}

// `impossible` is about the puzzle as it was set. If that allows no turns, a layout may exist with
// them.
pub type Outcome = finished | impossible | limit_reached

// `layout` is what was on the quilt when the search stopped.
pub data Search { outcome: Outcome, steps: List<Step>, layout: List<Choice> }

// The quilt that someone would have if they followed the steps.
pub spec fn replayed(steps: [Step]) -> [Choice] {
  last = steps.last() else return []
  before = replayed(steps[..steps.size - 1])
  if last.move is :place(choice) { before + [choice] } else { before[..max(before.size - 1, 0)] }
}

// What has been taken back from `square` since the square before it was last filled.
pub spec fn taken_back(steps: [Step], square: Int) -> [Choice] {
  last = steps.last() else return []
  earlier = steps[..steps.size - 1]
  layout = replayed(earlier)
  if last.move is :place(_) and layout.size + 1 == square { return [] }
  if last.move is :retreat and layout.size == square + 1 and square >= 0 {
    return taken_back(earlier, square) + [layout[square]]
  }

  taken_back(earlier, square)
}

// Whether `move` is the right one after the `earlier` steps. A placement is the next option that
// fits. A retreat comes when all of those have been tried, and no quilt is lost by it.
pub spec fn is_due(puzzle: Puzzle, earlier: [Step], move: Move) -> Bool {
  layout = replayed(earlier)
  tried = taken_back(earlier, layout.size)
  match move {
    :place(choice) => (tried + [choice]).is_prefix_of(fitting(puzzle, layout, all_choices(puzzle)))
    :retreat =>
      tried == fitting(puzzle, layout, all_choices(puzzle)) and is_dead_end(puzzle, layout)
  }
}

// Whether `step` says truly where the search stood, if `layout` was on the quilt before it.
pub spec fn is_true_step(puzzle: Puzzle, layout: [Choice], step: Step) -> Bool {
  step.square == layout.size
    and step.square < puzzle.grid.squares()
    and counts(step.options, puzzle, layout, all_choices(puzzle))
    and (step.move is :place(_) or step.square > 0)
}

pub spec fn are_true_steps(puzzle: Puzzle, steps: [Step]) -> Bool {
  every at, step in steps { is_true_step(puzzle, replayed(steps[..at]), step) }
}

pub spec fn are_due(puzzle: Puzzle, steps: [Step]) -> Bool {
  every at, step in steps { is_due(puzzle, steps[..at], step.move) }
}

// Whether `search` is a true record, with a legal quilt after every step and the right outcome.
pub spec fn is_search_of(puzzle: Puzzle, search: Search) -> Bool {
  steps = search.steps
  are_true_steps(puzzle, steps)
    and are_due(puzzle, steps)
    and search.layout == replayed(steps)
    and (every taken in 0..=steps.size { is_legal(puzzle, replayed(steps[..taken])) })
    and (search.outcome is :finished) == is_finished(puzzle, search.layout)
    and if search.outcome is :impossible {
      every layout: List<Choice> { not is_finished(puzzle, layout) }
    }
}

// Whether every option for the first square has been placed and taken back.
spec fn has_tried_everything(puzzle: Puzzle, steps: [Step]) -> Bool {
  replayed(steps).is_empty() and taken_back(steps, 0) == fitting(puzzle, [], all_choices(puzzle))
}

pub fn solve(puzzle: Puzzle, limit: Size) -> Search {
  claim is_search_of(puzzle, result)
  claim result.steps.size <= limit
  claim if result.outcome is :limit_reached { result.steps.size == limit }
  claim (result.outcome is :impossible) == has_tried_everything(puzzle, result.steps)

  var layout = List<Choice>(), steps = List<Step>()
  var is_used = List.filled(puzzle.patches.size, false)
  var first_untried = 0  // The next square's options that rank below this have been dealt with.
  while layout.size < puzzle.grid.squares() {
    invariant steps.size <= limit and layout == replayed(steps)
    invariant are_true_steps(puzzle, steps) and are_due(puzzle, steps)
    invariant has_tried_in_order(puzzle, steps, first_untried)

    // These two are why the quilt is right, and why giving up is justified.
    invariant is_legal(puzzle, layout) and marks_used(puzzle, layout, is_used)
    invariant has_missed_nothing(puzzle, layout, first_untried)

    next = next_fit(puzzle, layout, is_used, first_untried)

    // Seeing that nothing is left to try takes no step, so this comes before the limit.
    if next is none and layout.is_empty() {
      proof nothing_is_left(puzzle, layout, first_untried)
      proof nothing_fits_between(puzzle, layout, first_untried, 4 * puzzle.patches.size)
      return Search { outcome: :impossible, steps, layout }
    }

    if steps.size == limit {
      if next is some(choice) {
        proof nothing_fits_between(puzzle, layout, first_untried, rank(choice))
        proof fits_next(puzzle, layout, choice)
      }

      return Search { outcome: :limit_reached, steps, layout }
    }

    square = layout.size
    options = count_options(puzzle, layout, is_used)
    if next is some(choice) {
      step = Step { move: :place(choice), square, options }
      proof placing_is_due(puzzle, steps, first_untried, step, choice)
      steps.push(step)
      layout.push(choice)
      is_used[choice.patch] = true
      first_untried = 0
    } else {
      step = Step { move: :retreat, square, options }
      proof retreating_is_safe(puzzle, layout, first_untried)
      proof retreating_is_due(puzzle, steps, first_untried, step)
      steps.push(step)
      undone = layout.remove(square - 1)
      is_used[undone.patch] = false
      first_untried = rank(undone) + 1
    }
  }

  Search { outcome: :finished, steps, layout }
}

// A choice's position in the order that they're tried.
fn rank(choice: Choice) -> Int { 4 * choice.patch + choice.turn }

// Returns the first option that fits the next square, of those that rank `from` or later.
fn next_fit(puzzle: Puzzle, layout: [Choice], is_used: [Bool], from: Int) -> Choice? {
  proved require from >= 0 and marks_used(puzzle, layout, is_used)
  claim match result {
    some(choice) => from <= rank(choice)
      and is_fitting(puzzle, layout, choice)
      and none_fit(puzzle, layout, from, rank(choice))
    none => none_fit(puzzle, layout, from, 4 * puzzle.patches.size)
  }

  neighbors = puzzle.next_neighbors(layout)
  for position in from..4 * puzzle.patches.size {
    choice = Choice { patch: position / 4, turn: position % 4 }
    if is_used[choice.patch] or choice.turn >= puzzle.turn_count(puzzle.patches[choice.patch]) {
      continue
    }

    if neighbors.fit(puzzle.face(choice)) is :fits { return choice }
  }

  none
}

fn count_options(puzzle: Puzzle, layout: [Choice], is_used: [Bool]) -> Options {
  proved require marks_used(puzzle, layout, is_used)
  claim counts(result, puzzle, layout, all_choices(puzzle))

  neighbors = puzzle.next_neighbors(layout)
  var options = Options {}
  for index, patch in puzzle.patches {
    invariant counts(options, puzzle, layout, all_choices(puzzle)[..4 * index])

    if is_used[index] {
      proof skipping_is_safe(options, puzzle, layout, 4 * index, 4 * index + 4)
      continue
    }

    turn_count = puzzle.turn_count(patch)
    for turn in 0..turn_count {
      invariant counts(options, puzzle, layout, all_choices(puzzle)[..4 * index + turn])

      spec choice = all_choices(puzzle)[4 * index + turn]
      prove legal.is_option(puzzle, layout, choice)
      prove legal.matches_above(puzzle, layout, layout.size, choice)
        == (neighbors.above == patch.turned(turn).top)
      prove legal.matches_left(puzzle, layout, layout.size, choice)
        == (neighbors.left == patch.turned(turn).left)
      match neighbors.fit(patch.turned(turn)) {
        :fits => options.fit += 1
        :clashes_above => options.clash_above += 1
        :clashes_left => options.clash_left += 1
        :clashes_both => options.clash_both += 1
      }
    }

    proof skipping_is_safe(options, puzzle, layout, 4 * index + turn_count, 4 * index + 4)
  }

  options
}
