import ./samples
import ./search { Options }
import ./quilt { Choice }

// Makes steps from a sketch in which ( is a placement and ) is a retreat.
fn sketched(sketch: Str) -> List<Step> {
  var steps = List<Step>(), square = 0
  for mark in sketch.bytes {
    move: search.Move = if mark == '(' { :place(Choice { patch: 0, turn: 0 }) } else { :retreat }
    steps.push(Step { move, square, options: Options {} })
    square += if mark == '(' { 1 } else { -1 }
  }

  steps
}

// Returns the sketch with each summary replaced by its size.
fn condensed(sketch: Str, beats: Int, asked: [Size] = []) -> Text {
  plan(sketched(sketch), beats, Set.of(asked))
    .map(scene => match scene.kind {
      :placement => "("
      :retreat => ")"
      :summary => "[{scene.summarized()}]"
    })
    .join("")
}

test "with no time to spare, only the surviving path is shown" {
  expect condensed("(())()((()())(", each(-5, 0, 8)) == "[6]([6]("
  expect condensed("", 10) == ""
}

test "a lone wrong placement is quicker to show than to summarize" {
  expect condensed("()(", 0) == "()("
}

test "the first retreat comes before other dead ends, even shorter ones" {
  expect condensed("((()()()))((())(", 17) == "((()[4]))([4]("
}

test "a short dead end is shown whole before a long one is opened" {
  long = "(" + "()".repeat(20) + ")"
  expect condensed("()({long}((())(", 17) == "()([42]((())("
  expect condensed("()({long}((())(", 21) == "()((()[38])((())("
}

test "a plan fits its time, and its summaries are whole dead ends" (
  seed: u64,
  limit: u16,
  beats: u8,
) {
  steps = search.solve(samples.scraps(seed), Int(limit)).steps
  scenes = plan(steps, Int(beats))
  expect total_beats(scenes) <= max(Int(beats), total_beats(plan(steps, 0)))
  for scene in scenes {
    first = steps[scene.from]
    if scene.kind is :summary {
      last = steps[scene.to - 1]
      expect last.move == :retreat and last.square == first.square + 1
      expect steps[scene.from..scene.to].all(step => step.square >= first.square)

      // Nothing is condensed while there's time to open it.
      expect total_beats(scenes) + 2 * Kind.summary.beats > Int(beats)
    } else {
      expect (scene.kind == :retreat) == (first.move == :retreat)
    }
  }
}

test "a search that just fits is shown in full" (seed: u64, limit: u8) {
  steps = search.solve(samples.scraps(seed), Int(limit)).steps
  beats = steps.size + steps.count(step => step.move == :retreat)
  expect plan(steps, beats).all(scene => scene.kind != :summary)
}

test "a question opens the dead ends around it, and those on either side stay together" {
  sketch = "()()(()()(())()())()()((())("
  expect condensed(sketch, 0) == "[22]([4]("
  expect condensed(sketch, 0, [each(4, 17)]) == "[4]([12])[4]([4]("
  expect condensed(sketch, 0, [each(9..=12)]) == "[4]([4](())[4])[4]([4]("
  expect condensed(sketch, 0, [0, 21]) == "()[18]()([4]("
}

test "a leftover of two steps is shown" {
  expect condensed("()()()(", 0, [2]) == "()()()("
  expect condensed("(())(())(", 0, [0]) == "(())[4]("
}

test "asking for a step that's shown anyway changes nothing" (seed: u64, limit: u8, beats: u8) {
  steps = search.solve(samples.scraps(seed), Int(limit)).steps
  scenes = plan(steps, Int(beats))
  shown = scenes.filter(scene => scene.kind != :summary).map(scene => scene.from)
  expect plan(steps, Int(beats), Set.of(shown)) == scenes
}

test "a summary with no question in it stays as it was" (seed: u64, beats: u8, picks: List<u8>) {
  steps = search.solve(samples.scraps(seed), 300).steps
  asked: List<Size> = picks.map(pick => Int(pick))
  scenes = plan(steps, Int(beats), Set.of(asked))
  for scene in plan(steps, Int(beats)) {
    is_opened = scene.kind == :summary and asked.any(step => scene.from <= step < scene.to)
    expect scenes.has(scene) != is_opened
  }
}
