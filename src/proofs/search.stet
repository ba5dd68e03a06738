// Why the search misses no quilt. It visits layouts in dictionary order, and none of those that it
// has passed is a finished quilt.
part of search

spec fn marks_used(puzzle: Puzzle, layout: [Choice], is_used: [Bool]) -> Bool {
  is_used.size == puzzle.patches.size and every patch in 0..is_used.size {
    is_used[patch] == any square in 0..layout.size { layout[square].patch == patch }
  }
}

// The search skips a turn that looks like an earlier one.
spec fn is_new_look(puzzle: Puzzle, choice: Choice) -> Bool {
  choice.patch < puzzle.patches.size and choice.turn < puzzle.patches[choice.patch].turn_count()
}

spec fn is_option(puzzle: Puzzle, layout: [Choice], choice: Choice) -> Bool {
  is_new_look(puzzle, choice) and may_place(puzzle, layout, layout.size, choice)
}

spec fn none_fit(puzzle: Puzzle, layout: [Choice], from: Int, to: Int) -> Bool {
  every choice: Choice {
    if from <= rank(choice) < to { not is_option(puzzle, layout, choice) }
  }
}

// A finished quilt that the search is looking for.
spec fn is_goal(puzzle: Puzzle, goal: [Choice]) -> Bool {
  is_finished(puzzle, goal) and every choice in goal { is_new_look(puzzle, choice) }
}

// Whether `goal` comes before the search's position in dictionary order.
spec fn is_passed(goal: [Choice], layout: [Choice], first_untried: Int) -> Bool {
  if layout.size < goal.size
      and layout.is_prefix_of(goal)
      and rank(goal[layout.size]) < first_untried {
    return true
  }

  last = layout.last() else return false
  is_passed(goal, layout[..layout.size - 1], rank(last))
}

spec fn has_missed_nothing(puzzle: Puzzle, layout: [Choice], first_untried: Int) -> Bool {
  every goal: List<Choice> {
    if is_goal(puzzle, goal) { not is_passed(goal, layout, first_untried) }
  }
}

proof fn goal_offers_an_option(puzzle: Puzzle, layout: [Choice], goal: [Choice]) {
  claim if is_goal(puzzle, goal) and layout.size < goal.size and layout.is_prefix_of(goal) {
    is_option(puzzle, layout, goal[layout.size])
  }
}

proof fn placing_is_safe(puzzle: Puzzle, layout: [Choice], first_untried: Int, choice: Choice) {
  require is_legal(puzzle, layout), has_missed_nothing(puzzle, layout, first_untried)
  require is_option(puzzle, layout, choice), none_fit(puzzle, layout, first_untried, rank(choice))
  claim is_legal(puzzle, layout + [choice])
  claim has_missed_nothing(puzzle, layout + [choice], 0)

  prove every goal: List<Choice> {
    if is_goal(puzzle, goal) { not is_passed(goal, layout + [choice], 0) }
  } by {
    goal_offers_an_option(puzzle, layout, goal)
    prove not is_passed(goal, layout, first_untried)
    prove not is_passed(goal, layout, rank(choice))
    prove (layout + [choice])[..layout.size] == layout
  }
}

proof fn retreating_is_safe(puzzle: Puzzle, layout: [Choice], first_untried: Int) {
  require 0 < layout.size < puzzle.grid.squares()
  require is_legal(puzzle, layout), has_missed_nothing(puzzle, layout, first_untried)
  require none_fit(puzzle, layout, first_untried, 4 * puzzle.patches.size)
  claim is_legal(puzzle, layout[..layout.size - 1])
  claim has_missed_nothing(puzzle, layout[..layout.size - 1], rank(layout[layout.size - 1]) + 1)

  rest = layout[..layout.size - 1]
  undone = layout[layout.size - 1]
  prove every goal: List<Choice> {
    if is_goal(puzzle, goal) { not is_passed(goal, rest, rank(undone) + 1) }
  } by {
    goal_offers_an_option(puzzle, layout, goal)
    prove not is_passed(goal, layout, first_untried)
    prove not layout.is_prefix_of(goal)
    prove not is_passed(goal, rest, rank(undone))
    prove if rest.is_prefix_of(goal) { goal[rest.size] != undone }
  }
}

// The first turn that looks the same as this one.
spec fn first_look(puzzle: Puzzle, choice: Choice) -> Choice {
  patch = puzzle.patches.get(choice.patch) else return choice
  Choice { patch: choice.patch, turn: choice.turn % patch.turn_count() }
}

proof fn first_look_is_alike(puzzle: Puzzle, choice: Choice) {
  claim first_look(puzzle, choice).patch == choice.patch
  claim if choice.patch < puzzle.patches.size { is_new_look(puzzle, first_look(puzzle, choice)) }
  claim every side in 0..4 {
    legal.fabric_at(puzzle, first_look(puzzle, choice), side)
      == legal.fabric_at(puzzle, choice, side)
  }
}

proof fn any_quilt_gives_a_goal(puzzle: Puzzle, quilt: [Choice]) {
  require is_finished(puzzle, quilt)
  claim is_goal(puzzle, quilt.map(choice => first_look(puzzle, choice)))

  goal = quilt.map(choice => first_look(puzzle, choice))
  prove every square in 0..goal.size {
    may_place(puzzle, goal, square, goal[square]) and is_new_look(puzzle, goal[square])
  } by {
    prove may_place(puzzle, quilt, square, quilt[square])
    first_look_is_alike(puzzle, quilt[square])
    if square >= 1 { first_look_is_alike(puzzle, quilt[square - 1]) }
    if square >= puzzle.grid.columns {
      first_look_is_alike(puzzle, quilt[square - puzzle.grid.columns])
    }
  }
}

proof fn nothing_is_left(puzzle: Puzzle, layout: [Choice], first_untried: Int) {
  require layout.is_empty(), has_missed_nothing(puzzle, layout, first_untried)
  require none_fit(puzzle, layout, first_untried, 4 * puzzle.patches.size)
  claim every quilt: List<Choice> { not is_finished(puzzle, quilt) }

  prove every quilt: List<Choice> { not is_finished(puzzle, quilt) } by {
    if is_finished(puzzle, quilt) {
      goal = quilt.map(choice => first_look(puzzle, choice))
      any_quilt_gives_a_goal(puzzle, quilt)
      goal_offers_an_option(puzzle, layout, goal)
      prove not is_passed(goal, layout, first_untried)
    }
  }
}
