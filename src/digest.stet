// What there is to say about the dead ends in a summary.
import ./quilt { Choice, Neighbors, Puzzle }
import ./search { Step }

const glimpse_count = 4

// A place where nothing fit: an empty square, and the fabrics to blame. `example` is what
// the dead end had added to the quilt on the first of those `times`.
pub data Snag { square: Size, culprits: Neighbors, times: Int, example: List<Choice> }

pub data Digest {
  steps: Int,
  branches: List<Choice>,  // the placement that began each dead end
  deepest: Size,           // the furthest square that was filled
  nothing_fit: Int,        // retreats from a square where every option clashed
  all_failed: Int,         // retreats from a square where every option that fit had been tried
  commonest: Snag,
  glimpses: List<List<Choice>>,  // what had been added to the quilt, at evenly spaced steps
}

// `steps` are one or more whole dead ends, which start from `layout`. They're replayed on it, which
// leaves it as it was.
pub fn digest(puzzle: Puzzle, edit layout: List<Choice>, steps: [Step]) -> Digest {
  base = layout.size
  var branches = List<Choice>(), glimpses = List<List<Choice>>()
  var snags = Map<(Size, Neighbors), Snag>(), deepest = base, nothing_fit = 0, all_failed = 0
  for at, step in steps {
    if at * (glimpse_count + 1) >= (glimpses.size + 1) * steps.size {
      glimpses.push(copy layout[base..])
    }

    match step.move {
      :place(choice) => {
        if step.square == base { branches.push(choice) }
        deepest = max(deepest, step.square)
      }
      :retreat if step.options.fit > 0 => all_failed += 1
      :retreat => {
        nothing_fit += 1
        culprits = step.options.culprits(puzzle.next_neighbors(layout))
        edit snag = snags.get_or_insert_by((step.square, culprits), () => Snag {
          square: step.square,
          culprits,
          times: 0,
          example: copy layout[base..],
        })

        snag.times += 1
      }
    }

    step.apply(edit layout)
  }

  seen = snags.values()
  commonest =
    seen.min_by(snag => -snag.times) else panic("a dead end has a square where nothing fit")
  Digest { steps: steps.size, branches, deepest, nothing_fit, all_failed, commonest, glimpses }
}
