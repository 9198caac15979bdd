// A highlight in slow motion. Only time is stretched, so the knocks are the ones that were played,
// at the same pitch, and they drift apart until each can be heard alone.
import ./frame { Frame, Shake }
import ./highlights { Highlight }

// The camera rests on the child before her note, and again after it.
const lead_in = 1300ms
const lead_out = 1500ms

const slowest = 9.0

// The note starts at full speed, and has slowed all the way by this much of its length.
const braking_share = 0.6

pub type Replay {
  pub readonly highlight: Highlight,
  // How much of the note has been replayed.
  pub readonly progress: Duration = 0s,
  time_at_rest: Duration = 0s,
}
  claim 0s <= @progress <= @highlight.length

pub fn Replay.new(highlight: Highlight) -> Replay {
  require highlight.length >= 0s

  claim result.highlight == highlight and result.progress == 0s

  Replay { highlight }
}

pub fn Replay.is_over(self) -> Bool {
  // A replay never ends by itself before its note has.
  claim if result { @progress == @highlight.length }

  @progress == @highlight.length and @time_at_rest >= lead_in + lead_out
}

// How many times slower than life the replay is running.
pub fn Replay.slowdown(self) -> F64 {
  braking = @progress.float_seconds() / @highlight.length.float_seconds() / braking_share
  slowest.pow(min(braking, 1.0).powi(2))
}

pub fn Replay.advance(edit self, time: Duration) -> Frame {
  require time >= 0s

  claim @highlight == old @highlight
  claim every shake in result.shakes { shake.child == @highlight.child }

  // She shakes from the end of the lead-in until her note has run out.
  claim result.is_shaking(@highlight.child)
    == (old @time_at_rest >= lead_in and old @progress < @highlight.length)

  // Each shake starts where the last one stopped, so no knock is skipped or heard twice.
  claim @progress >= old @progress
  claim if result.shakes is [shake] {
    shake.from == old @progress and shake.to == @progress
  } else {
    result.shakes.is_empty() and @progress == old @progress
  }

  if @time_at_rest < lead_in or @progress == @highlight.length {
    @time_at_rest += time
    return Frame { length: time }
  }

  from = @progress
  slowed = (F64(time.micros()) / @slowdown()).ceil().to_int(0, time.micros())
    else panic("a replay runs forward, and no faster than life")
  @progress = min(from + slowed * 1us, @highlight.length)
  Frame { shakes: [Shake { child: @highlight.child, from, to: @progress }], length: time }
}
