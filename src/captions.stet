// The words that students read. Squares are numbered from 1, and patches are lettered from A.
import ./digest { Digest }
import ./legal { is_finished }
import ./quilt { Choice, Fabric, Neighbors, Puzzle }
import ./search { Options, Outcome }
import ./story { is_honest_shot }
import ./storyboard { Shot, Tally }

pub data Caption { headline: Text, detail: Text }

pub fn caption(puzzle: Puzzle, shot: Shot) -> Caption {
  claim (result.headline == "No layout exists.")
    == (shot.event is :ending(:impossible) and puzzle.allows_turns)
  claim (result.headline == "No layout exists without turning.")
    == (shot.event is :ending(:impossible) and not puzzle.allows_turns)
  claim result.headline.starts_with("Undecided") == (shot.event is :ending(:limit_reached))
  claim result.headline.starts_with("Finished") == (shot.event is :ending(:finished))

  // Students are never told that no layout exists if they could make one, even with turns that the
  // solver didn't try.
  claim every quilt: List<Choice>, layout: List<Choice> {
    if is_honest_shot(puzzle, quilt, shot) and result.headline == "No layout exists." {
      not is_finished(Puzzle { ..puzzle, allows_turns: true }, layout)
    }
  }

  match shot.event {
    :opening => Caption {
      headline: if puzzle.allows_turns {
        "Fill the grid so that no matching fabrics touch."
      } else {
        "Fill the grid so that no matching fabrics touch, without turning any patch."
      },
      detail: "Place the first option that fits. When none is left, take back the last patch and try its next option.",
    }
    :question => Caption {
      headline: "What happens next?",
      detail: "Square {shot.square + 1} is the first empty one. Work out which of its options clash, and then decide on the next step.",
    }
    :placement(choice, options) => placement(shot, choice, options)
    :retreat(undone, options) => retreat(puzzle, shot, undone, options)
    :summary(found) => summary(puzzle, shot.square, found)
    :ending(outcome) => ending(puzzle, outcome, shot.tally.steps())
  }
}

fn placement(shot: Shot, choice: Choice, options: Options) -> Caption {
  eliminated = options.eliminated()
  var detail = if eliminated == 0 {
    "No option clashes here"
  } else {
    "Clashes rule out {eliminated} of {eliminated + options.fit} options"
  }

  detail += if options.fit == 1 {
    ", and this is the only one that fits."
  } else {
    ". This is try {shot.failed.size + 1} of the {options.fit} that fit."
  }

  Caption { headline: "Place {choice_name(choice)} on square {shot.square + 1}.", detail }
}

fn retreat(puzzle: Puzzle, shot: Shot, undone: Choice, options: Options) -> Caption {
  take_back = "so take back {patch_name(undone.patch)}"
  square = shot.square + 1
  if options.fit == 0 {
    return Caption {
      headline: "Nothing fits square {square}, {take_back}.",
      detail: "Every option clashes: {clashes(puzzle, shot.neighbors, options)}.",
    }
  }

  var detail = match options.fit {
    1 => "The only option that fit led to a dead end."
    2 => "Both options that fit led to dead ends."
    else => "All {options.fit} options that fit led to dead ends."
  }

  if options.eliminated() > 0 {
    detail += " Clashes: {clashes(puzzle, shot.neighbors, options)}."
  }

  Caption { headline: "Square {square} has nothing left to try, {take_back}.", detail }
}

fn clashes(puzzle: Puzzle, neighbors: Neighbors, options: Options) -> Text {
  var parts = List<Text>()
  if options.clash_above > 0 {
    parts.push("{options.clash_above} with the {blocker(puzzle, neighbors.above)} above")
  }

  if options.clash_left > 0 {
    parts.push("{options.clash_left} with the {blocker(puzzle, neighbors.left)} on the left")
  }

  if options.clash_both > 0 {
    // Both fabrics have to be named, here or just before.
    both = if parts.size == 2 { "both" } else { "both {surroundings(puzzle, neighbors)}" }
    parts.push("{options.clash_both} with {both}")
  }

  parts.join(", ")
}

fn blocker(puzzle: Puzzle, fabric: Fabric?) -> Text {
  puzzle.fabrics[fabric else panic("a clash has a neighbor")]
}

fn surroundings(puzzle: Puzzle, neighbors: Neighbors) -> Text {
  var parts = List<Text>()
  if neighbors.above is some(fabric) { parts.push("{puzzle.fabrics[fabric]} above") }
  if neighbors.left is some(fabric) { parts.push("{puzzle.fabrics[fabric]} on the left") }
  parts.join(" and ")
}

fn summary(puzzle: Puzzle, square: Size, found: Digest) -> Caption {
  branches = if found.branches.size == 1 {
    "{choice_name(found.branches[0])} on square {square + 1} is a dead end"
  } else {
    "{found.branches.size} options for square {square + 1} are dead ends"
  }

  snag = found.commonest
  share = if snag.times == found.nothing_fit { "" } else { "{snag.times.with_commas()} of them " }
  var detail = "Nothing fit {found.nothing_fit.with_noun("time", "times")}, {share}at square {snag.square + 1} because of {surroundings(puzzle, snag.culprits)}."
  if found.all_failed > 0 {
    detail += " {found.all_failed.with_noun("more retreat", "more retreats")} had nothing left to try."
  }

  Caption { headline: "Fast forward {step_count(found.steps)}: {branches}.", detail }
}

pub fn ending(puzzle: Puzzle, outcome: Outcome, steps: Int) -> Caption {
  match outcome {
    :finished => Caption {
      headline: "Finished in {step_count(steps)}.",
      detail: "Every square is filled, and no matching fabrics touch.",
    }
    :impossible if not puzzle.allows_turns => Caption {
      headline: "No layout exists without turning.",
      detail: "Every option for square 1 led to a dead end, which took {step_count(steps)} to show. Turning patches may or may not give a layout.",
    }
    :impossible => Caption {
      headline: "No layout exists.",
      detail: "Every option for square 1 led to a dead end, which took {step_count(steps)} to show.",
    }
    :limit_reached => Caption {
      headline: "Undecided: stopped at the limit of {step_count(steps)}.",
      detail: "The search wasn't over, so a layout may or may not exist. A higher limit could settle it.",
    }
  }
}

// A line for each question, with its slide and the headline of the slide that answers it.
pub fn answer_key(puzzle: Puzzle, shots: [Shot]) -> List<Text> {
  var lines = List<Text>()
  for at, shot in shots {
    if shot.event is not :question { continue }
    answer = shots[at + 1]
    step = answer.tally.steps()
    lines.push("Slide {at + 1} asks step {step.with_commas()}: {caption(puzzle, answer).headline}")
  }

  lines
}

pub fn account(tally: Tally) -> Text {
  "{tally.shown.with_commas()} shown + {tally.summarized.with_commas()} summarized = {step_count(tally.steps())}"
}

pub fn step_count(steps: Int) -> Text { steps.with_noun("step", "steps") }

// Patches are lettered like a spreadsheet's columns: A to Z, and then AA.
pub fn patch_name(patch: Size) -> Text {
  letter = "{Char(u8(Int('A') + patch % 26))}"
  if patch < 26 { letter } else { patch_name(patch / 26 - 1) + letter }
}

pub fn choice_name(choice: Choice) -> Text {
  name = patch_name(choice.patch)
  if choice.turn == 0 { name } else { "{name} turned {90 * choice.turn}°" }
}
