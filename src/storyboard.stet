// The shots that tell of a search, each with all the facts that its picture and caption need.
// filming.stet makes them, and the panels draw them.
import ./digest { Digest }
import ./quilt { Choice, Neighbors }
import ./search { Options, Outcome }

pub type Event =
  | opening
  | question  // It holds nothing of the step that it asks about, which is the next shot.
  | placement(Choice, Options)
  | retreat(Choice, Options)  // The choice is the one that's taken back.
  | summary(Digest)
  | ending(Outcome)

pub data Span { start: Duration, end: Duration }

// The part of the span between two percentages of it.
pub fn Span.part(self, from: Int, to: Int) -> Span {
  Span {
    start: @start + share(@end - @start, from, 100),
    end: @start + share(@end - @start, to, 100),
  }
}

pub fn share(whole: Duration, parts: Int, out_of: Int) -> Duration {
  micros =
    whole.micros().mul_div(parts, out_of, :half_even) else panic("a share is at most the whole")
  micros * 1us
}

pub data Tally { shown: Int = 0, summarized: Int = 0 }

pub fn Tally.steps(self) -> Int { @shown + @summarized }

pub data Shot {
  span: Span,
  event: Event,
  square: Size,          // the first empty square as the shot begins
  neighbors: Neighbors,  // that square's
  failed: List<Choice>,  // that square's options which have already led to dead ends
  tally: Tally,          // the steps up to the end of this shot
}

pub data Storyboard {
  shots: List<Shot>,
  tally: Tally,
  running_time: Duration,
  beat: Duration,  // how long a placement takes
}

// A shown patch's time on the quilt: the shot that places it, and any that takes it back.
pub data Stay { choice: Choice, square: Size, placed: Span, removed: Span? = none }

pub fn Storyboard.stays(self) -> List<Stay> {
  var stays = List<Stay>(), on_quilt = List<Size>()
  for shot in @shots {
    if shot.event is :placement(choice, _) {
      on_quilt.push(stays.size)
      stays.push(Stay { choice, square: shot.square, placed: shot.span })
    } else if shot.event is :retreat(_, _) {
      stays[on_quilt.remove(shot.square - 1)].removed = shot.span
    }
  }

  stays
}
