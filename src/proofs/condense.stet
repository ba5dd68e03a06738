// Why a summary is whole dead ends. Going backward, each placement is matched with the nearest
// retreat that has no placement yet, as a bracket would be.
part of condense

spec fn are_runs_of(runs: [Run?], steps: [Step]) -> Bool {
  runs.size == steps.size and every start, entry in runs {
    if entry is some(run) {
      are_dead_ends(steps, start, run.retreat + 1) and are_dead_ends(steps, start, run.end)
    }
  }
}

// Whether `retreats` are those from step `from` on that take back a patch which was placed before
// it. The last in the list takes back the last of those patches.
spec fn are_unmatched(retreats: [Size], steps: [Step], from: Int) -> Bool {
  every index, retreat in retreats {
    0 <= from <= retreat < steps.size
      and steps[retreat].move is :retreat
      and steps[retreat].square == steps[from].square - (retreats.size - 1 - index)
      and every at in from..retreat { square_after(steps[at]) >= steps[retreat].square }
  }
}

// Whether `step` is in a dead end that hasn't been opened. Only such a step can be summarized.
spec fn is_closed_in(outline: Outline, step: Int) -> Bool {
  any start, entry in outline.runs {
    entry is some(run) and start <= step <= run.retreat and outline.is_open.get(start) == false
  }
}
