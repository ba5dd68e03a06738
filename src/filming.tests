import ./samples
import ./search as solver

test "a short search is stretched over the running time" {
  puzzle = samples.two_retreats()
  board = make(puzzle, solver.solve(puzzle, 100), 26s, 1s)
  expect board.shots.map(shot => shot.span.start) == [0s, 4s, 6s, 10s, 12s, 16s, 18s, 20s]
  expect board.beat == 2s
  expect board.tally == Tally { shown: 6, summarized: 0 }
}

test "with less time, its dead ends are condensed" {
  puzzle = samples.two_retreats()
  board = make(puzzle, solver.solve(puzzle, 100), 10s, 1s)
  expect board.shots.map(shot => shot.span.start) == [0s, 2s, 5s, 6s, 7s]
  expect board.tally == Tally { shown: 2, summarized: 4 }
}

test "the shots fill the running time with no gap, and count each step" (
  seed: u64,
  limit: u16,
  running_time: Duration,
) {
  puzzle = samples.scraps(seed)
  run = solver.solve(puzzle, Int(limit))
  length = max(running_time, 1us)
  var now = 0s, tally = Tally {}
  for shot in make(puzzle, run, length, each(1s, 1h)).shots {
    match shot.event {
      :placement(_, _) | :retreat(_, _) => tally.shown += 1
      :summary(found) => tally.summarized += found.steps
      :opening | :question | :ending(_) => {}
    }

    expect shot.span.start == now and shot.span.end >= now and shot.tally == tally
    now = shot.span.end
  }

  expect now == length
  expect tally.shown + tally.summarized == run.steps.size
}

test "by a retreat, every option that fit has been seen to fail" (seed: u64, seconds: u8) {
  puzzle = samples.scraps(seed)
  var layout = List<Choice>()
  for shot in make(puzzle, solver.solve(puzzle, 2000), 1s * (Int(seconds) + 1), 1s).shots {
    expect shot.square == layout.size
    expect shot.failed.all(choice => shot.neighbors.fit(puzzle.face(choice)) == :fits)
    if shot.event is :placement(choice, _) { layout.push(choice) }
    if shot.event is :retreat(choice, options) {
      expect layout.pop() == choice
      expect shot.failed.size == options.fit
    }
  }
}

test "a question comes just before each asked step, and has the state before it" (
  seed: u64,
  seconds: u8,
  picks: List<u8>,
) {
  puzzle = samples.scraps(seed)
  run = solver.solve(puzzle, 300)
  asked: List<Size> = picks.map(pick => Int(pick) % run.steps.size)
  shots = make_lesson(puzzle, run, 1s * (Int(seconds) + 1), 1s, Set.of(asked), 999).shots
  var found = Set<Int>()
  for at, shot in shots {
    if shot.event is not :question { continue }
    answer = shots[at + 1]
    expect answer.event is :placement(_, _) | :retreat(_, _)
    expect shot == Shot { ..answer, span: shot.span, event: :question, tally: shots[at - 1].tally }
    found.add(shot.tally.shown + shot.tally.summarized)
  }

  expect found == Set.of(asked.map(step => Int(step)))
  expect shots.count(shot => shot.event is :question) == found.size
}

test "questions count toward the limit on slides" {
  puzzle = samples.two_retreats()
  run = solver.solve(puzzle, 100)
  expect make_lesson(puzzle, run, 1m, 1s, Set.of([0, 5]), 10).shots.size == 10
  expect make_lesson(puzzle, run, 1m, 1s, Set.of([0, 5]), 9) fails TooManySlides { count: 10 }
}
