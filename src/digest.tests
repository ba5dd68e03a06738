import ./condense
import ./samples
import ./search

test "a digest names the branches, and the fabric that blocked them" {
  puzzle = samples.two_retreats()
  var layout = List<Choice>()
  found = digest(puzzle, edit layout, search.solve(puzzle, 4).steps, 0, 4)
  first = Choice { patch: 0, turn: 0 }
  expect found.branches == [first, Choice { patch: 0, turn: 1 }]
  expect (found.steps, found.deepest, found.nothing_fit, found.all_failed) == (4, 0, 2, 0)
  expect found.commonest
    == Snag { square: 1, culprits: Neighbors { above: none, left: 0 }, times: 2, example: [first] }
}

test "a digest explains every retreat, and its snag is the commonest" (seed: u64) {
  puzzle = samples.scraps(seed)
  steps = search.solve(puzzle, 2000).steps
  var layout = List<Choice>()
  for scene in condense.plan(steps, 20) {
    inside = steps[scene.from..scene.to]
    if scene.kind != :summary {
      inside[0].apply(edit layout)
      continue
    }

    var replay = copy layout, stuck_at = List<(Size, Neighbors)>()
    for step in inside {
      if step.move == :retreat and step.options.fit == 0 {
        stuck_at.push((replay.size, step.options.culprits(puzzle.next_neighbors(replay))))
      }

      step.apply(edit replay)
    }

    found = digest(puzzle, edit layout, steps, scene.from, scene.to)
    snag = found.commonest
    expect layout == replay
    expect found.nothing_fit == stuck_at.size
    expect found.nothing_fit + found.all_failed == inside.count(step => step.move == :retreat)
    expect snag.times == stuck_at.count(place => place == (snag.square, snag.culprits))
    expect stuck_at.all(place => stuck_at.count(other => other == place) <= snag.times)
    around = puzzle.next_neighbors(layout + snag.example)
    expect snag.culprits.above is none or snag.culprits.above == around.above
    expect snag.culprits.left is none or snag.culprits.left == around.left
    expect layout.size + snag.example.size == snag.square
  }
}

test "a neighbor that nothing clashed with isn't blamed" {
  puzzle = samples.puzzle(2, 2, "a b c d\ne e red e\ngold gold gold gold\nred red red red")
  var layout = List.filled_by(2, patch => Choice { patch, turn: 0 })
  found = digest(puzzle, edit layout, search.solve(puzzle, 4).steps, 2, 4)
  expect found.commonest.square == 3
  expect found.commonest.culprits == Neighbors { above: puzzle.patches[3].top, left: none }
}
