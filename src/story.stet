// What makes a storyboard a true account of a search. Only claims use this.
import ./condense { are_dead_ends }
import ./digest { Digest, is_digest_of }
import ./legal {
  all_choices, are_culprits, are_neighbors, fitting, is_dead_end, is_finished, is_legal,
}
import ./quilt { Choice, Puzzle }
import ./search { Search, counts, replayed, taken_back }
import ./storyboard { Shot, Storyboard, Tally }

// The quilt that someone would have if they followed the placements and retreats that are shown.
pub spec fn shown_quilt(shots: [Shot]) -> [Choice] {
  last = shots.last() else return []
  before = shown_quilt(shots[..shots.size - 1])
  match last.event {
    :placement(choice, _) => before + [choice]
    :retreat(_, _) => before[..max(before.size - 1, 0)]
    :opening | :question | :summary(_) | :ending(_) => before
  }
}

// The count on screen after these shots.
pub spec fn tally_after(shots: [Shot]) -> Tally {
  last = shots.last() else return Tally { shown: 0, summarized: 0 }
  last.tally
}

pub spec fn total(tally: Tally) -> Int { tally.shown + tally.summarized }

// Whether `shot` is true of the steps that it adds to the count, which was at `before`.
pub spec fn is_true_shot(puzzle: Puzzle, search: Search, before: Tally, shot: Shot) -> Bool {
  (steps, from, to) = (search.steps, total(before), total(shot.tally))
  if not 0 <= from <= to <= steps.size { return false }
  layout = replayed(steps[..from])
  is_one_shown = to == from + 1 and shot.tally.shown == before.shown + 1
  shot.square == layout.size
    and are_neighbors(puzzle, layout, shot.neighbors)
    and shot.failed == taken_back(steps[..from], layout.size)
    and match shot.event {
      :opening => shot.tally == before and from == 0
      :question => shot.tally == before
      :placement(choice, options) =>
        is_one_shown and steps[from].move == :place(choice) and steps[from].options == options
      :retreat(undone, options) => is_one_shown
        and steps[from].move is :retreat
        and steps[from].options == options
        and layout.last() == undone
      :summary(found) => shot.tally.shown == before.shown
        and are_dead_ends(steps, from, to)
        and is_digest_of(found, puzzle, steps, from, to)
      :ending(outcome) => shot.tally == before and to == steps.size and outcome == search.outcome
    }
}

// Whether each shot is true, and leaves the quilt that the solver had after the steps counted so
// far.
pub spec fn are_true_shots(puzzle: Puzzle, search: Search, shots: [Shot]) -> Bool {
  every at, shot in shots {
    is_true_shot(puzzle, search, tally_after(shots[..at]), shot)
      and shown_quilt(shots[..at + 1]) == replayed(search.steps[..total(shot.tally)])
  }
}

// Whether `choice` may go on the next square, but leads to no finished quilt.
pub spec fn is_false_start(puzzle: Puzzle, quilt: [Choice], choice: Choice) -> Bool {
  is_legal(puzzle, quilt + [choice]) and is_dead_end(puzzle, quilt + [choice])
}

// Whether a student could believe `shot`, with `quilt` on screen as it begins. This speaks only of
// the puzzle, so it doesn't matter how the search was done.
pub spec fn is_honest_shot(puzzle: Puzzle, quilt: [Choice], shot: Shot) -> Bool {
  is_legal(puzzle, quilt)
    and shot.square == quilt.size
    and are_neighbors(puzzle, quilt, shot.neighbors)
    and (every choice in shot.failed { is_false_start(puzzle, quilt, choice) })
    and match shot.event {
      :opening => quilt.is_empty()
      :question => true
      :placement(choice, options) => counts(options, puzzle, quilt, all_choices(puzzle))
        and is_legal(puzzle, quilt + [choice])
        and (shot.failed + [choice]).is_prefix_of(fitting(puzzle, quilt, all_choices(puzzle)))
      :retreat(undone, options) => counts(options, puzzle, quilt, all_choices(puzzle))
        and quilt.last() == undone
        and shot.failed == fitting(puzzle, quilt, all_choices(puzzle))
        and is_dead_end(puzzle, quilt)
      :summary(found) => is_honest_summary(puzzle, quilt, found)
      :ending(:finished) => is_finished(puzzle, quilt)
      :ending(:impossible) => every layout: List<Choice> { not is_finished(puzzle, layout) }
      :ending(:limit_reached) => not is_finished(puzzle, quilt)
    }
}

// Nothing that's skipped leads to a quilt, the faded patches keep the rules, and the snag is real.
pub spec fn is_honest_summary(puzzle: Puzzle, quilt: [Choice], found: Digest) -> Bool {
  stuck = quilt + found.commonest.example
  (every choice in found.branches { is_false_start(puzzle, quilt, choice) })
    and (every glimpse in found.glimpses { is_legal(puzzle, quilt + glimpse) })
    and is_legal(puzzle, stuck)
    and stuck.size == found.commonest.square
    and fitting(puzzle, stuck, all_choices(puzzle)).is_empty()
    and are_culprits(puzzle, stuck, found.commonest.culprits)
}

pub spec fn is_honest(puzzle: Puzzle, shots: [Shot]) -> Bool {
  every at, shot in shots { is_honest_shot(puzzle, shown_quilt(shots[..at]), shot) }
}

spec fn are_as_listed(choices: [Choice]) -> Bool {
  every choice in choices { choice.turn == 0 }
}

// Without turns, every patch that a shot has for the quilt, the tree or the tray is as it was
// listed.
pub proof fn no_patch_is_turned(puzzle: Puzzle, quilt: [Choice], shot: Shot) {
  require is_honest_shot(puzzle, quilt, shot), not puzzle.allows_turns
  claim are_as_listed(quilt) and are_as_listed(shot.failed)
  claim match shot.event {
    :placement(choice, _) | :retreat(choice, _) => choice.turn == 0
    :summary(found) => are_as_listed(found.branches)
      and are_as_listed(found.commonest.example)
      and every glimpse in found.glimpses { are_as_listed(glimpse) }
    :opening | :question | :ending(_) => true
  }
}

// Whether the shots tell the whole search truly, from its first step to its outcome.
pub spec fn is_story_of(puzzle: Puzzle, search: Search, board: Storyboard) -> Bool {
  last = board.shots.last() else return false
  total(board.tally) == search.steps.size
    and are_true_shots(puzzle, search, board.shots)
    and last.event == :ending(search.outcome)
    and last.tally == board.tally
    and shown_quilt(board.shots) == search.layout
    and is_honest(puzzle, board.shots)
}

// Whether `shot` keeps to the questions, if it comes after `before`. It doesn't summarize an asked
// step, and it shows one exactly if `before` is a question.
pub spec fn follows_questions(before: Shot, shot: Shot, asked: Set<Size>) -> Bool {
  is_shown = shot.event is :placement(_, _) | :retreat(_, _)
  has_asked = any step in asked { total(before.tally) <= step < total(shot.tally) }
  (before.event is :question) == has_asked and if has_asked { is_shown }
}

// Each asked step is shown just after a question, and there are no other questions.
pub spec fn asks_just(shots: [Shot], asked: Set<Size>) -> Bool {
  shots.first() is some(first)
    and first.event is :opening
    and every at in 1..shots.size { follows_questions(shots[at - 1], shots[at], asked) }
}

// The shots follow one another with no gap, from the start until `end`.
pub spec fn run_until(shots: [Shot], end: Duration) -> Bool {
  last = shots.last() else return end == 0s
  shots[0].span.start == 0s
    and last.span.end == end
    and (every shot in shots { shot.span.start <= shot.span.end })
    and every at in 1..shots.size { shots[at].span.start == shots[at - 1].span.end }
}
