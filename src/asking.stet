// Reads which steps the teacher asks about, as in 8,40-42.
import ./captions

// Steps are counted from 1 here, as they are on screen.
pub data StepRange { first: Size, last: Size } where 1 <= first <= last

pub type Mistake = malformed | step_zero | backward(Text) | not_taken(taken: Size)

pub fn Mistake.message(self) -> Text {
  match self {
    :malformed => "--ask must be steps or ranges of steps, such as 8,40-42"
    :step_zero => "--ask names step 0, but steps are counted from 1"
    :backward(range) => "--ask has a backward range, {range}"
    :not_taken(taken) =>
      "--ask names a step that the search didn't take: it took {captions.step_count(taken)}"
  }
}

pub fn parse(text: Str) -> List<StepRange> {
  var ranges = List<StepRange>()
  for item in text.split(',') {
    (from, to) = item.cut('-')
    (first, last) = (parse_step(from), parse_step(to else from))
    if first > last { fail Mistake.backward(item) }
    ranges.push(StepRange { first, last })
  }

  ranges
}

// A number that's too large to hold comes out as a step that no search reaches.
fn parse_step(digits: Str) -> Size {
  step = digits.parse_size_clamped() else fail Mistake.malformed
  if step == 0 { fail Mistake.step_zero }
  step
}

// The positions of the named steps, counted from 0, in a search that has `taken` steps.
pub fn positions(ranges: [StepRange], taken: Size) -> Set<Size> {
  if ranges.any(range => range.last > taken) { fail Mistake.not_taken(taken) }

  // Going in order means that a long range costs nothing when it's repeated.
  var asked = Set<Size>(), done = 0
  for range in ranges.sorted_by(range => range.first) {
    for step in max(range.first - 1, done)..range.last { asked.add(step) }
    done = max(done, range.last)
  }

  asked
}
