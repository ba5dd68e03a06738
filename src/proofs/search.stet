// Why the search misses no quilt. It visits layouts in dictionary order, and none of those that it
// has passed is a finished quilt. The same order shows why each move is due.
part of search

spec fn marks_used(puzzle: Puzzle, layout: [Choice], is_used: [Bool]) -> Bool {
  is_used.size == puzzle.patches.size and every patch in 0..is_used.size {
    is_used[patch] == any square in 0..layout.size { layout[square].patch == patch }
  }
}

spec fn is_fitting(puzzle: Puzzle, layout: [Choice], choice: Choice) -> Bool {
  is_new_look(puzzle, choice) and may_place(puzzle, layout, layout.size, choice)
}

spec fn none_fit(puzzle: Puzzle, layout: [Choice], from: Int, to: Int) -> Bool {
  every choice: Choice {
    if from <= rank(choice) < to { not is_fitting(puzzle, layout, choice) }
  }
}

// A finished quilt that the search is looking for.
spec fn is_goal(puzzle: Puzzle, goal: [Choice]) -> Bool {
  is_finished(puzzle, goal) and every choice in goal { is_new_look(puzzle, choice) }
}

// Whether `goal` comes before the search's position in dictionary order.
spec fn is_passed(goal: [Choice], layout: [Choice], first_untried: Int) -> Bool {
  if layout.size < goal.size
      and layout.is_prefix_of(goal)
      and rank(goal[layout.size]) < first_untried {
    return true
  }

  last = layout.last() else return false
  is_passed(goal, layout[..layout.size - 1], rank(last))
}

spec fn has_missed_nothing(puzzle: Puzzle, layout: [Choice], first_untried: Int) -> Bool {
  every goal: List<Choice> {
    if is_goal(puzzle, goal) { not is_passed(goal, layout, first_untried) }
  }
}

proof fn retreating_is_safe(puzzle: Puzzle, layout: [Choice], first_untried: Int) {
  require 0 < layout.size < puzzle.grid.squares()
  require is_legal(puzzle, layout), has_missed_nothing(puzzle, layout, first_untried)
  require none_fit(puzzle, layout, first_untried, 4 * puzzle.patches.size)
  claim is_legal(puzzle, layout[..layout.size - 1])
  claim has_missed_nothing(puzzle, layout[..layout.size - 1], rank(layout[layout.size - 1]) + 1)
}

// The first turn that looks the same as this one.
spec fn first_look(puzzle: Puzzle, choice: Choice) -> Choice {
  patch = puzzle.patches.get(choice.patch) else return choice
  Choice { patch: choice.patch, turn: choice.turn % patch.turn_count() }
}

proof fn any_quilt_gives_a_goal(puzzle: Puzzle, quilt: [Choice]) {
  require is_finished(puzzle, quilt)
  claim is_goal(puzzle, quilt.map(choice => first_look(puzzle, choice)))

  goal = quilt.map(choice => first_look(puzzle, choice))
  prove every square in 0..goal.size {
    may_place(puzzle, goal, square, goal[square]) and is_new_look(puzzle, goal[square])
  }
}

proof fn nothing_is_left(puzzle: Puzzle, layout: [Choice], first_untried: Int) {
  require layout.size < puzzle.grid.squares(),
    every choice in layout { is_new_look(puzzle, choice) }
  require has_missed_nothing(puzzle, layout, first_untried)
  require none_fit(puzzle, layout, first_untried, 4 * puzzle.patches.size)
  claim is_dead_end(puzzle, layout)

  prove every quilt: List<Choice> {
    if layout.is_prefix_of(quilt) { not is_finished(puzzle, quilt) }
  } by {
    if is_finished(puzzle, quilt) {
      any_quilt_gives_a_goal(puzzle, quilt)
      goal = quilt.map(choice => first_look(puzzle, choice))
      prove layout.is_prefix_of(goal)
      prove is_fitting(puzzle, layout, goal[layout.size])
    }
  }
}

// Choices that aren't options add nothing to the counts.
proof fn skipping_is_safe(options: Options, puzzle: Puzzle, layout: [Choice], from: Int, to: Int) {
  require 0 <= from <= to <= all_choices(puzzle).size
  require counts(options, puzzle, layout, all_choices(puzzle)[..from])
  require every at in from..to { not legal.is_option(puzzle, layout, all_choices(puzzle)[at]) }
  claim counts(options, puzzle, layout, all_choices(puzzle)[..to])
}

// On each square, what has been taken back is what fits and ranks below the search's position.
spec fn has_tried_in_order(puzzle: Puzzle, steps: [Step], first_untried: Int) -> Bool {
  layout = replayed(steps)
  0 <= first_untried <= 4 * puzzle.patches.size
    and taken_back(steps, layout.size)
      == fitting(puzzle, layout, all_choices(puzzle)[..first_untried])
    and every square, choice in layout {
      is_fitting(puzzle, layout[..square], choice)
        and taken_back(steps, square)
          == fitting(puzzle, layout[..square], all_choices(puzzle)[..rank(choice)])
    }
}

proof fn nothing_fits_between(puzzle: Puzzle, layout: [Choice], from: Int, to: Int) {
  require 0 <= from <= to <= 4 * puzzle.patches.size, none_fit(puzzle, layout, from, to)
  claim fitting(puzzle, layout, all_choices(puzzle)[..to])
    == fitting(puzzle, layout, all_choices(puzzle)[..from])
}

proof fn fits_next(puzzle: Puzzle, layout: [Choice], choice: Choice) {
  require is_fitting(puzzle, layout, choice)
  claim fitting(puzzle, layout, all_choices(puzzle)[..rank(choice) + 1])
    == fitting(puzzle, layout, all_choices(puzzle)[..rank(choice)]) + [choice]
  claim fitting(puzzle, layout, all_choices(puzzle)[..rank(choice) + 1])
    .is_prefix_of(fitting(puzzle, layout, all_choices(puzzle)))

  (choices, next) = (all_choices(puzzle), rank(choice) + 1)
  prove fitting(puzzle, layout, choices)
    == fitting(puzzle, layout, choices[..next]) + fitting(puzzle, layout, choices[next..])
}

proof fn placing_is_due(
  puzzle: Puzzle,
  steps: [Step],
  first_untried: Int,
  step: Step,
  choice: Choice,
) {
  require has_tried_in_order(puzzle, steps, first_untried), step.move == :place(choice)
  require first_untried <= rank(choice), is_fitting(puzzle, replayed(steps), choice)
  require none_fit(puzzle, replayed(steps), first_untried, rank(choice))
  claim is_due(puzzle, steps, step.move) and has_tried_in_order(puzzle, steps + [step], 0)

  nothing_fits_between(puzzle, replayed(steps), first_untried, rank(choice))
  fits_next(puzzle, replayed(steps), choice)
}

proof fn retreating_is_due(puzzle: Puzzle, steps: [Step], first_untried: Int, step: Step) {
  require has_tried_in_order(puzzle, steps, first_untried), step.move is :retreat
  require 0 < replayed(steps).size < puzzle.grid.squares()
  require has_missed_nothing(puzzle, replayed(steps), first_untried)
  require none_fit(puzzle, replayed(steps), first_untried, 4 * puzzle.patches.size)
  claim is_due(puzzle, steps, step.move)
  claim has_tried_in_order(
    puzzle,
    steps + [step],
    rank(replayed(steps)[replayed(steps).size - 1]) + 1,
  )

  layout = replayed(steps)
  nothing_fits_between(puzzle, layout, first_untried, 4 * puzzle.patches.size)
  fits_next(puzzle, layout[..layout.size - 1], layout[layout.size - 1])
  nothing_is_left(puzzle, layout, first_untried)
}
