import ./samples
import ./search { Options }
import ./quilt { Choice }

// Makes steps from a sketch in which ( is a placement and ) is a retreat.
fn sketched(sketch: Str) -> List<Step> {
  var steps = List<Step>(), square = 0
  for mark in sketch.bytes {
    move: search.Move = if mark == '(' { :place(Choice { patch: 0, turn: 0 }) } else { :retreat }
    steps.push(Step { move, square, options: Options {} })
    square += if mark == '(' { 1 } else { -1 }
  }

  steps
}

// Returns the sketch with each summary replaced by its size.
fn condensed(sketch: Str, beats: Int) -> Text {
  plan(sketched(sketch), beats)
    .map(scene => match scene.kind {
      :placement => "("
      :retreat => ")"
      :summary => "[{scene.summarized()}]"
    })
    .join("")
}

test "with no time to spare, only the surviving path is shown" {
  expect condensed("(())()((()())(", each(-5, 0, 8)) == "[6]([6]("
  expect condensed("", 10) == ""
}

test "a lone wrong placement is quicker to show than to summarize" {
  expect condensed("()(", 0) == "()("
}

test "the first retreat comes before other dead ends, even shorter ones" {
  expect condensed("((()()()))((())(", 17) == "((()[4]))([4]("
}

test "a short dead end is shown whole before a long one is opened" {
  long = "(" + "()".repeat(20) + ")"
  expect condensed("()({long}((())(", 17) == "()([42]((())("
  expect condensed("()({long}((())(", 21) == "()((()[38])((())("
}

test "a plan fits its time, and its summaries are whole dead ends" (
  seed: u64,
  limit: u16,
  beats: u8,
) {
  steps = search.solve(samples.scraps(seed), Int(limit)).steps
  scenes = plan(steps, Int(beats))
  expect total_beats(scenes) <= max(Int(beats), total_beats(plan(steps, 0)))
  for scene in scenes {
    first = steps[scene.from]
    if scene.kind is :summary {
      last = steps[scene.to - 1]
      expect last.move == :retreat and last.square == first.square + 1
      expect steps[scene.from..scene.to].all(step => step.square >= first.square)

      // Nothing is condensed while there's time to open it.
      expect total_beats(scenes) + 2 * Kind.summary.beats > Int(beats)
    } else {
      expect (scene.kind == :retreat) == (first.move == :retreat)
    }
  }
}

test "a search that just fits is shown in full" (seed: u64, limit: u8) {
  steps = search.solve(samples.scraps(seed), Int(limit)).steps
  beats = steps.size + steps.count(step => step.move == :retreat)
  expect plan(steps, beats).all(scene => scene.kind != :summary)
}
