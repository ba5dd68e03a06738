// Why a digest's snag is the commonest. Each way of being stuck has an entry with its exact count.
part of digest

spec fn are_snags_of(
  snags: Map<(Size, Neighbors), Snag>,
  puzzle: Puzzle,
  steps: [Step],
  from: Int,
  to: Int,
) -> Bool {
  every square: Size, culprits: Neighbors {
    match snags.get((square, culprits)) {
      some(snag) => snag.square == square
        and snag.culprits == culprits
        and is_snag_of(snag, puzzle, steps, from, to)
      none => times_stuck(puzzle, steps, from, to, square, culprits) == 0
    }
  }
}
