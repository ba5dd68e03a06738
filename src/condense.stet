// Decides which steps to show one by one, and which dead ends to condense into a summary.
//
// A dead end is a placement that was taken back, with all the steps in between. A run is the dead
// ends that were tried one after another on the same square. Each run starts as one summary.
// Opening a run shows its first placement and that placement's retreat, and leaves up to two
// smaller runs: the one inside that dead end, and the one after it. A question can open a dead end
// in the middle of a run too, and then those before it stay together.
part proofs/condense

import ./quilt { Puzzle }
import ./search { Step, are_true_steps, replayed }

// Time is counted in beats. A summary mustn't take longer than a placement and its retreat, or
// condensing could lengthen the animation.
pub table Kind | beats: Int {
  placement    | 1
  retreat      | 2
  summary      | 3
}

// A scene accounts for the steps in from..to.
pub data Scene { kind: Kind, from: Size, to: Size }

pub fn Scene.shown(self) -> Int {
  if @kind is :summary { 0 } else { 1 }
}

pub fn Scene.summarized(self) -> Int {
  if @kind is :summary { @to - @from } else { 0 }
}

pub fn total_beats(scenes: [Scene]) -> Int { scenes.sum(scene => scene.kind.beats) }

// Shows as much as fits in `beats`. The placements that were never taken back are always shown, so
// the result is longer if there's no room even for those and the summaries between them. The
// steps at the `asked` positions are then shown as well, however long that takes.
pub fn plan(steps: [Step], beats: Int, asked: Set<Size> = Set()) -> List<Scene> {
  proved require are_consecutive(steps)
  claim result.sum(scene => scene.shown()) + result.sum(scene => scene.summarized()) == steps.size
  claim covers(result, steps.size)
  claim every scene in result { suits(scene, steps) and hides_none(scene, asked) }

  var outline = Outline { steps, runs: find_runs(steps), is_open: List.filled(steps.size, false) }
  var spare = beats - total_beats(outline.scenes())

  // Students need to watch one retreat happen before a summary of many means anything.
  spare -= outline.open_first_dead_end(spare)

  // Most of the time goes to showing short dead ends whole. The rest splits up the longest, so that
  // the tree shows where the work went.
  spare -= outline.open_in_order(spare * 2 / 3, size => size)
  spare -= outline.open_in_order(spare, size => -size)
  outline.open_around(asked)
  outline.scenes()
}

// Each of the first `step_count` steps is in exactly one scene, and they're in order.
pub spec fn covers(scenes: [Scene], step_count: Int) -> Bool {
  last = scenes.last() else return step_count == 0
  scenes[0].from == 0
    and last.to == step_count
    and (every i in 1..scenes.size { scenes[i].from == scenes[i - 1].to })
    and every scene in scenes {
      scene.from < scene.to and (scene.kind is :summary or scene.to == scene.from + 1)
    }
}

// The first empty square after a step.
pub spec fn square_after(step: Step) -> Int {
  if step.move is :retreat { step.square - 1 } else { step.square + 1 }
}

// Each step starts where the one before it ended.
pub spec fn are_consecutive(steps: [Step]) -> Bool {
  every at in 1..steps.size { steps[at].square == square_after(steps[at - 1]) }
}

// Whether the steps in from..to are one or more whole dead ends on the same square. They end on the
// square where they began, and never take back a patch that was there before them.
pub spec fn are_dead_ends(steps: [Step], from: Int, to: Int) -> Bool {
  0 <= from < to <= steps.size
    and square_after(steps[to - 1]) == steps[from].square
    and every at in from..to { square_after(steps[at]) >= steps[from].square }
}

// Skipping whole dead ends hides no change to the quilt.
pub proof fn dead_ends_change_nothing(puzzle: Puzzle, steps: [Step], from: Int, to: Int) {
  require are_true_steps(puzzle, steps), are_dead_ends(steps, from, to)
  claim replayed(steps[..to]) == replayed(steps[..from])
  claim every at in from..=to { replayed(steps[..from]).is_prefix_of(replayed(steps[..at])) }

  prove every at in from..=to { replayed(steps[..from]).is_prefix_of(replayed(steps[..at])) }
}

// Whether the scene's steps are of the kind that it says.
pub spec fn suits(scene: Scene, steps: [Step]) -> Bool {
  scene.from < steps.size and match scene.kind {
    :placement => steps[scene.from].move is :place(_)
    :retreat => steps[scene.from].move is :retreat
    :summary => are_dead_ends(steps, scene.from, scene.to)
  }
}

// Whether the scene keeps the asked steps out of any summary.
pub spec fn hides_none(scene: Scene, asked: Set<Size>) -> Bool {
  if scene.kind is :summary {
    every step in asked { not scene.from <= step < scene.to }
  }
}

// The run that starts at some step. `retreat` is the step that ends its first dead end, and `end`
// is just after its last.
data Run { retreat: Size, end: Size }

// Returns the run that starts at each step, for the placements that were taken back.
fn find_runs(steps: [Step]) -> List<Run?> {
  proved require are_consecutive(steps)
  claim are_runs_of(result, steps)

  var runs = List<Run?>.filled(steps.size, none)
  var retreats = List<Size>()
  for at, step in reverse steps {
    invariant are_runs_of(runs, steps) and are_unmatched(retreats, steps, at)

    if step.move is :retreat {
      retreats.push(at)
    } else if retreats.pop() is some(retreat) {
      next = retreat + 1
      end = if next < runs.size and runs[next] is some(rest) { rest.end } else { next }
      runs[at] = Run { retreat, end }
    }
  }

  runs
}

type Outline { steps: [Step], runs: List<Run?>, is_open: List<Bool> }
  claim are_consecutive(@steps) and are_runs_of(@runs, @steps)

fn Outline.scenes(self) -> List<Scene> {
  claim result.sum(scene => scene.shown()) + result.sum(scene => scene.summarized()) == @steps.size
  claim covers(result, @steps.size)
  claim every scene in result { suits(scene, @steps) }
  claim every scene in result {
    if scene.kind is :summary {
      every step in scene.from..scene.to { is_closed_in(self, step) }
    }
  }

  var scenes = List<Scene>(), from = 0
  while from < @steps.size {
    // The scenes so far account for just the steps before `from`.
    invariant scenes.sum(scene => scene.shown()) + scenes.sum(scene => scene.summarized()) == from

    // A lone placement and its retreat are as quick to show as to summarize.
    to = @closed_until(from)
    scene = if to > from + 2 {
      Scene { kind: :summary, from, to }
    } else {
      Scene {
        kind: if @steps[from].move is :retreat { :retreat } else { :placement },
        from,
        to: from + 1,
      }
    }

    scenes.push(scene)
    from = scene.to
  }

  scenes
}

// The end of the unopened dead ends that come one after another from step `from`, if any do.
fn Outline.closed_until(self, from: Size) -> Size {
  claim result == from or are_dead_ends(@steps, from, result)
  claim every step in from..result { is_closed_in(self, step) }

  var to = from
  while to < @steps.size and not @is_open[to] and @runs[to] is some(run) { to = run.retreat + 1 }
  to
}

fn Outline.run(self, start: Size) -> Run { @runs[start] else panic("a run starts there") }

// Where the runs start that opening this one would leave.
fn Outline.leftovers(self, start: Size) -> List<Size> {
  run = @run(start)
  var starts = List<Size>()
  if start + 1 < run.retreat { starts.push(start + 1) }
  if run.retreat + 1 < run.end { starts.push(run.retreat + 1) }
  starts
}

// The beats that opening a run would add.
fn Outline.cost(self, start: Size) -> Int {
  Kind.placement.beats + Kind.retreat.beats + Kind.summary.beats * (@leftovers(start).size - 1)
}

// Opens the way down to the first retreat, as far as `allowance` goes. Returns the beats spent.
fn Outline.open_first_dead_end(edit self, allowance: Int) -> Int {
  var start = @runs.find_where(run => run is not none) else return 0
  var spent = 0
  while @runs[start] is not none and spent + @cost(start) <= allowance {
    spent += @cost(start)
    @is_open[start] = true
    start += 1
  }

  spent
}

// Opens runs while `allowance` lasts, taking first the one whose size has the lowest `priority`.
// Returns the beats spent.
fn Outline.open_in_order(edit self, allowance: Int, priority: fn(Int) -> Int) -> Int {
  var queue = Heap<(Int, Size)>(), spent = 0
  for scene in @scenes() {
    if scene.kind is :summary {
      queue.push((priority(scene.summarized()), scene.from), (a, b) => a < b)
    }
  }

  while queue.pop((a, b) => a < b) is some((_, start)) {
    cost = @cost(start)
    if cost > 0 and spent + cost > allowance { continue }
    spent += cost
    @is_open[start] = true
    for next in @leftovers(start) {
      queue.push((priority(@run(next).end - next), next), (a, b) => a < b)
    }
  }

  spent
}

// Opens each dead end that has an asked step in it.
fn Outline.open_around(edit self, asked: Set<Size>) {
  claim every step in asked { not is_closed_in(self, step) }

  if asked.is_empty() { return }
  var next_asked = @steps.size
  for at in reverse 0..@steps.size {
    invariant every step in asked {
      if at <= step { next_asked <= step }
    }

    invariant every start in at..@steps.size {
      if @runs[start] is some(run) and @is_open.get(start) == false {
        every step in asked { not start <= step <= run.retreat }
      }
    }

    if asked.has(at) { next_asked = at }
    if @runs[at] is some(run) and next_asked <= run.retreat { @is_open[at] = true }
  }
}
