// What there is to say about the dead ends in a summary.
part proofs/digest

import ./condense { are_dead_ends }
import ./legal { are_culprits }
import ./quilt { Choice, Neighbors, Puzzle }
import ./search { Step, are_true_steps, replayed, taken_back }

const glimpse_count = 4

// A place where nothing fit: an empty square, and the fabrics to blame. `example` is what
// the dead end had added to the quilt on the first of those `times`.
pub data Snag { square: Size, culprits: Neighbors, times: Int, example: List<Choice> }

pub data Digest {
  steps: Int,
  branches: List<Choice>,  // the placement that began each dead end
  deepest: Size,           // the furthest square that was filled
  nothing_fit: Int,        // retreats from a square where every option clashed
  all_failed: Int,         // retreats from a square where every option that fit had been tried
  commonest: Snag,
  glimpses: List<List<Choice>>,  // what had been added to the quilt, at evenly spaced steps
}

// Whether the search was stuck at step `at`, on this square and with these fabrics to blame.
pub spec fn is_stuck(
  puzzle: Puzzle,
  steps: [Step],
  at: Int,
  square: Int,
  culprits: Neighbors,
) -> Bool {
  0 <= at < steps.size
    and steps[at].move is :retreat
    and steps[at].options.fit == 0
    and steps[at].square == square
    and are_culprits(puzzle, replayed(steps[..at]), culprits)
}

pub spec fn times_stuck(
  puzzle: Puzzle,
  steps: [Step],
  from: Int,
  to: Int,
  square: Int,
  culprits: Neighbors,
) -> Int {
  range_list(from, to).count(at => is_stuck(puzzle, steps, at, square, culprits))
}

// Whether the snag happened in from..to, as often as it says, and once with its example on the
// quilt.
pub spec fn is_snag_of(snag: Snag, puzzle: Puzzle, steps: [Step], from: Int, to: Int) -> Bool {
  0 <= from <= to <= steps.size
    and snag.times == times_stuck(puzzle, steps, from, to, snag.square, snag.culprits)
    and any at in from..to {
      is_stuck(puzzle, steps, at, snag.square, snag.culprits)
        and replayed(steps[..at]) == replayed(steps[..from]) + snag.example
    }
}

// Whether the search added just these patches to the quilt, at some time in from..to.
pub spec fn is_glimpse_of(added: [Choice], steps: [Step], from: Int, to: Int) -> Bool {
  0 <= from <= to <= steps.size
    and any at in from..to { replayed(steps[..at]) == replayed(steps[..from]) + added }
}

// Whether `square` is the furthest that the steps filled.
pub spec fn is_deepest(square: Int, steps: [Step]) -> Bool {
  (any step in steps { step.move is :place(_) and step.square == square })
    and every step in steps { step.move is :retreat or step.square <= square }
}

// Whether all that `found` says is true of the steps in from..to.
pub spec fn is_digest_of(found: Digest, puzzle: Puzzle, steps: [Step], from: Int, to: Int) -> Bool {
  if not 0 <= from < to <= steps.size { return false }
  (inside, base) = (steps[from..to], steps[from].square)
  found.steps == inside.size
    and taken_back(steps[..to], base) == taken_back(steps[..from], base) + found.branches
    and is_deepest(found.deepest, inside)
    and found.nothing_fit == inside.count(step => step.move is :retreat and step.options.fit == 0)
    and found.all_failed == inside.count(step => step.move is :retreat and step.options.fit > 0)
    and (every glimpse in found.glimpses { is_glimpse_of(glimpse, steps, from, to) })
    and is_snag_of(found.commonest, puzzle, steps, from, to)
    and every square: Size, culprits: Neighbors {
      times_stuck(puzzle, steps, from, to, square, culprits) <= found.commonest.times
    }
}

// The steps in from..to are one or more whole dead ends, which start from `layout`. They're
// replayed on it, which leaves it as it was.
pub fn digest(
  puzzle: Puzzle,
  edit layout: List<Choice>,
  steps: [Step],
  from: Size,
  to: Size,
) -> Digest {
  proved require are_true_steps(puzzle, steps) and are_dead_ends(steps, from, to)
  proved require layout == replayed(steps[..from])
  claim layout == old layout
  claim is_digest_of(result, puzzle, steps, from, to)

  proof condense.dead_ends_change_nothing(puzzle, steps, from, to)
  base = layout.size
  var branches = List<Choice>(), glimpses = List<List<Choice>>()
  var snags = Map<(Size, Neighbors), Snag>(), deepest = base, nothing_fit = 0, all_failed = 0
  for at in from..to {
    invariant layout == replayed(steps[..at])
    invariant taken_back(steps[..at], base) + layout[base..min(base + 1, layout.size)]
      == taken_back(steps[..from], base) + branches
    invariant is_deepest(deepest, steps[from..max(at, from + 1)])
    invariant nothing_fit
      == steps[from..at].count(step => step.move is :retreat and step.options.fit == 0)
    invariant all_failed
      == steps[from..at].count(step => step.move is :retreat and step.options.fit > 0)
    invariant every glimpse in glimpses { is_glimpse_of(glimpse, steps, from, to) }
    invariant are_snags_of(snags, puzzle, steps, from, at)

    step = steps[at]
    if (at - from) * (glimpse_count + 1) >= (glimpses.size + 1) * (to - from) {
      glimpses.push(copy layout[base..])
    }

    match step.move {
      :place(choice) => {
        if step.square == base { branches.push(choice) }
        deepest = max(deepest, step.square)
      }
      :retreat if step.options.fit > 0 => all_failed += 1
      :retreat => {
        nothing_fit += 1
        neighbors = puzzle.next_neighbors(layout)
        culprits = step.options.culprits(neighbors)
        proof search.culprits_are_real(puzzle, layout, step.options, neighbors)
        prove every square: Size, other: Neighbors {
          is_stuck(puzzle, steps, at, square, other)
            == (square == step.square and other == culprits)
        }

        edit snag = snags.get_or_insert_by((step.square, culprits), () => Snag {
          square: step.square,
          culprits,
          times: 0,
          example: copy layout[base..],
        })

        snag.times += 1
      }
    }

    step.apply(edit layout)
  }

  seen = snags.values()
  commonest =
    seen.min_by(snag => -snag.times) else panic("a dead end has a square where nothing fit")
  Digest { steps: to - from, branches, deepest, nothing_fit, all_failed, commonest, glimpses }
}
