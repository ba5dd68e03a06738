// Turns a search into a storyboard of timed shots, which are proved to tell it truly.
part proofs/filming

import ./condense { Scene }
import ./digest { Digest }
import ./legal { is_legal }
import ./quilt { Choice, Puzzle }
import ./search { Search, Step, are_due, are_true_steps, is_search_of, replayed, taken_back }
import ./story {
  are_true_shots, asks_just, is_honest, is_story_of, is_true_shot, run_until, shown_quilt,
  tally_after, total,
}
import ./storyboard { Event, Shot, Span, Storyboard, Tally, share }

const opening_beats = 2
const question_beats = 1
const ending_beats = 3

// `pace` is the least time that a placement should get. The shots always fill `running_time`, so
// they're slower if the whole search fits, and faster if its surviving path doesn't.
pub fn make(puzzle: Puzzle, search: Search, running_time: Duration, pace: Duration) -> Storyboard {
  require pace > 0s, running_time > 0s
  proved require is_search_of(puzzle, search)
  claim is_story_of(puzzle, search, result)
  claim run_until(result.shots, running_time) and result.running_time == running_time

  scenes = condense.plan(search.steps, scene_beats(running_time, pace))
  film(puzzle, search, scenes, Set(), running_time)
}

pub data TooManySlides { count: Int }

// The shots that `make` would give, to be drawn as slides. The steps at the `asked` positions are
// shown too, each after a question.
pub fn make_lesson(
  puzzle: Puzzle,
  search: Search,
  running_time: Duration,
  pace: Duration,
  asked: Set<Size>,
  max_slides: Size,
) -> Storyboard {
  require pace > 0s, running_time > 0s
  proved require is_search_of(puzzle, search)
  claim if succeeds {
    is_story_of(puzzle, search, result) and asks_just(result.shots, asked)
  }

  claim if succeeds { result.shots.size <= max_slides }

  scenes = condense.plan(search.steps, scene_beats(running_time, pace), asked)

  // The two are the opening and the ending.
  count = scenes.size + question_count(scenes, asked) + 2
  if count > max_slides { fail TooManySlides { count } }

  // A slide is an instant within its shot, so each needs some time, however short the animation is.
  film(puzzle, search, scenes, asked, 1s * count)
}

fn scene_beats(running_time: Duration, pace: Duration) -> Int {
  running_time / pace - opening_beats - ending_beats
}

fn question_count(scenes: [Scene], asked: Set<Size>) -> Int {
  scenes.count(scene => asked.has(scene.from))
}

fn film(
  puzzle: Puzzle,
  search: Search,
  scenes: [Scene],
  asked: Set<Size>,
  running_time: Duration,
) -> Storyboard {
  require running_time > 0s
  proved require is_search_of(puzzle, search) and condense.covers(scenes, search.steps.size)
  proved require every scene in scenes {
    condense.suits(scene, search.steps) and condense.hides_none(scene, asked)
  }

  claim is_story_of(puzzle, search, result) and asks_just(result.shots, asked)
  claim result.shots.size == scenes.size + question_count(scenes, asked) + 2
  claim run_until(result.shots, running_time) and result.running_time == running_time

  total_beats = opening_beats
    + condense.total_beats(scenes)
    + question_beats * question_count(scenes, asked)
    + ending_beats
  var reel = Reel { running_time, total_beats }
  reel.shoot(puzzle, :opening, opening_beats)
  proof one_more_shot(puzzle, search, [], reel.shots[0])
  for at, scene in scenes {
    invariant is_in_step(reel, puzzle, search)
    invariant reel.running_time == running_time and reel.total_beats == total_beats
    invariant is_on_time(reel)
      and reel.beats
        == opening_beats
          + scenes[..at].sum(done => done.kind.beats)
          + question_beats * question_count(scenes[..at], asked)
    invariant total(reel.tally) == if at == 0 { 0 } else { scenes[at - 1].to }
    invariant reel.shots.size == 1 + at + question_count(scenes[..at], asked)
    invariant asks_just(reel.shots, asked)
      and reel.shots[reel.shots.size - 1].event is not :question

    if asked.has(scene.from) {
      spec before = reel.shots
      reel.shoot(puzzle, :question, question_beats)
      proof one_more_shot(puzzle, search, before, reel.shots[before.size])
    }

    reel.play(puzzle, search, scene)
  }

  spec earlier = reel.shots
  reel.shoot(puzzle, :ending(search.outcome), ending_beats)
  proof one_more_shot(puzzle, search, earlier, reel.shots[earlier.size])
  proof true_shots_are_honest(puzzle, search, reel.shots)
  Storyboard {
    shots: reel.shots,
    tally: reel.tally,
    running_time,
    beat: running_time / total_beats,
  }
}

// The shots so far, and the state of the search after them.
type Reel {
  running_time: Duration,
  total_beats: Int,
  beats: Int = 0,
  shots: List<Shot> = [],
  tally: Tally = Tally {},
  layout: List<Choice> = [],
  failed: List<List<Choice>> = [[]],  // for each filled square, and the first empty one
}

// Adds the scene's shot, and takes the scene's steps.
fn Reel.play(edit self, puzzle: Puzzle, search: Search, scene: Scene) {
  proved require are_true_steps(puzzle, search.steps) and condense.suits(scene, search.steps)
  proved require scene.kind is :summary or scene.to == scene.from + 1
  proved require is_in_step(self, puzzle, search) and total(@tally) == scene.from
  proved require is_on_time(self) and @beats + scene.kind.beats <= @total_beats

  claim is_in_step(self, puzzle, search) and total(@tally) == scene.to
  claim is_on_time(self) and @beats == old @beats + scene.kind.beats
  claim @shots.last() is some(shot)
    and @shots == old @shots + [shot]
    and shot.event is not :question
    and (scene.kind is :summary or shot.event is :placement(_, _) | :retreat(_, _))

  spec earlier = @shots
  @tally.shown += scene.shown()
  @tally.summarized += scene.summarized()
  match scene.kind {
    :summary => @summarize(puzzle, search.steps, scene)
    :placement | :retreat => @show(puzzle, search.steps[scene.from], scene.kind.beats)
  }

  proof one_more_shot(puzzle, search, earlier, @shots[earlier.size])
}

fn Reel.summarize(edit self, puzzle: Puzzle, steps: [Step], scene: Scene) {
  proved require are_true_steps(puzzle, steps)
    and condense.are_dead_ends(steps, scene.from, scene.to)
  proved require @layout == replayed(steps[..scene.from])

  proof dead_ends_leave_the_quilt(puzzle, steps, scene.from, scene.to)
  found = digest.digest(puzzle, edit @layout, steps, scene.from, scene.to)
  @shoot(puzzle, :summary(found), scene.kind.beats)
  @failed[@layout.size].extend(found.branches)
}

fn Reel.show(edit self, puzzle: Puzzle, step: Step, beats: Int) {
  if step.move is :place(choice) {
    @shoot(puzzle, :placement(choice, step.options), beats)
    @failed.push([])
  } else {
    square = @layout.size
    undone = @layout[square - 1]
    @shoot(puzzle, :retreat(undone, step.options), beats)
    @failed.truncate(square)
    @failed[square - 1].push(undone)
  }

  step.apply(edit @layout)
}

fn Reel.shoot(edit self, puzzle: Puzzle, take event: Event, beats: Int) {
  start = share(@running_time, @beats, @total_beats)
  @beats += beats
  @shots.push(Shot {
    span: Span { start, end: share(@running_time, @beats, @total_beats) },
    event,
    square: @layout.size,
    neighbors: puzzle.next_neighbors(@layout),
    failed: @failed[@layout.size],
    tally: @tally,
  })
}
