// Why a summary is whole dead ends. Going backward, each placement is matched with the nearest
// retreat that has no placement yet, as a bracket would be.
part of condense

spec fn are_runs_of(runs: [Run?], steps: [Step]) -> Bool {
  runs.size == steps.size and every start, entry in runs {
    if entry is some(run) { are_dead_ends(steps, start, run.end) }
  }
}

// Whether `retreats` are those from step `from` on that take back a patch which was placed before
// it. The last in the list takes back the last of those patches.
spec fn are_unmatched(retreats: [Size], steps: [Step], from: Int) -> Bool {
  every index, retreat in retreats {
    0 <= from <= retreat < steps.size
      and steps[retreat].move is :retreat
      and steps[retreat].square == steps[from].square - (retreats.size - 1 - index)
      and every at in from..retreat { square_after(steps[at]) >= steps[retreat].square }
  }
}

proof fn keeps_what_was_there(puzzle: Puzzle, steps: [Step], from: Int, to: Int) {
  require are_true_steps(puzzle, steps), 0 <= from <= to <= steps.size
  require every at in from..to { square_after(steps[at]) >= steps[from].square }
  claim replayed(steps[..from]).is_prefix_of(replayed(steps[..to]))

  if from < to { keeps_what_was_there(puzzle, steps, from, to - 1) }
}
