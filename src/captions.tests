import ./filming
import ./samples
import ./search

fn script(puzzle: Puzzle, limit: Size, running_time: Duration) -> List<Text> {
  filming.make(puzzle, search.solve(puzzle, limit), running_time, 1s).shots.map(shot => {
    words = caption(puzzle, shot)
    "{words.headline} {words.detail}"
  })
}

test "each step is told with its reason" {
  expect script(samples.two_retreats(), 100, 1m)[1..] == [
    "Place A on square 1. No option clashes here. This is try 1 of the 5 that fit.",
    "Nothing fits square 2, so take back A. Every option clashes: 1 with the red on the left.",
    "Place A turned 90° on square 1. No option clashes here. This is try 2 of the 5 that fit.",
    "Nothing fits square 2, so take back A. Every option clashes: 1 with the red on the left.",
    "Place A turned 180° on square 1. No option clashes here. This is try 3 of the 5 that fit.",
    "Place B on square 2. No option clashes here, and this is the only one that fits.",
    "Finished in 6 steps. Every square is filled, and no matching fabrics touch.",
  ]
}

test "a search without turns doesn't deny a layout that turning would give" {
  expect search.solve(samples.needs_a_turn(), 100).outcome == :finished
  expect script(samples.without_turns(samples.needs_a_turn()), 100, 1m) == [
    "Fill the grid so that no matching fabrics touch, without turning any patch. Place the first option that fits. When none is left, take back the last patch and try its next option.",
    "Place A on square 1. No option clashes here. This is try 1 of the 2 that fit.",
    "Nothing fits square 2, so take back A. Every option clashes: 1 with the red on the left.",
    "Place B on square 1. No option clashes here. This is try 2 of the 2 that fit.",
    "Nothing fits square 2, so take back B. Every option clashes: 1 with the red on the left.",
    "No layout exists without turning. Every option for square 1 led to a dead end, which took 4 steps to show. Turning patches may or may not give a layout.",
  ]
}

test "a summary says how long it is and where it got stuck" {
  expect script(samples.two_retreats(), 100, 10s)[1]
    == "Fast forward 4 steps: 2 options for square 1 are dead ends. Nothing fit 2 times, at square 2 because of red on the left."
}

test "a retreat after options were tried isn't blamed on clashes alone" {
  expect script(samples.impossible(), 1000, 1h).has(
    "Square 3 has nothing left to try, so take back B. The only option that fit led to a dead end. Clashes: 4 with the red above."
  )
}

test "a clash names the fabric on each side that's to blame" {
  puzzle = samples.puzzle(1, 1, "red blue red blue")
  neighbors = Neighbors { above: 0, left: 1 }
  expect clashes(puzzle, neighbors, Options { clash_above: 1, clash_left: 2, clash_both: 3 })
    == "1 with the red above, 2 with the blue on the left, 3 with both"
  expect clashes(puzzle, neighbors, Options { clash_both: 3 })
    == "3 with both red above and blue on the left"
}

test "only a search that ran out of options says that no layout exists" (seed: u64, limit: u8) {
  puzzle = Puzzle { ..samples.scraps(seed), allows_turns: each(true, false) }
  outcome = search.solve(puzzle, Int(limit)).outcome
  lines = script(puzzle, Int(limit), 30s)
  expect lines.any(line => line.contains("No layout")) == (outcome == :impossible)
  expect lines.any(line => line.contains("No layout exists."))
    == (outcome == :impossible and puzzle.allows_turns)
  expect lines[lines.size - 1].starts_with("Undecided") == (outcome == :limit_reached)
}

expect [0, 25, 26, 701, 702].map(patch => patch_name(patch)) == ["A", "Z", "AA", "ZZ", "AAA"]
expect account(Tally { shown: 12, summarized: 3400 }) == "12 shown + 3,400 summarized = 3,412 steps"
