// What's happening on the field from one moment to the next.
import ./frame { Frame, Shake }
import ./highlights { Highlight, highlights_of }
import ./performance { Pace, Performance }
import ./piece { Piece }
import ./replay { Replay }
import ./team { Child }

pub type Phase = ready | playing | paused | replay(Replay) | full_time

pub data Settings { pace: Pace = :jog, repeats: Bool = false }

const warm_up_length = 360ms

pub type Show {
  pub readonly phase: Phase = :ready,
  pub readonly performance: Performance = Performance(),
  pub readonly frame: Frame = Frame {},
  // The last highlight to be replayed since Play was pressed. It's none again at full time.
  replayed: Highlight? = none,
}

pub fn Show.new() -> Show { Show {} }

// Whether there's any need for another frame.
pub fn Show.is_moving(self) -> Bool { @is_on_air() or not @frame.shakes.is_empty() }

fn Show.is_on_air(self) -> Bool { @phase is :playing | :replay(_) }

// Every change of phase stills the children, so that no shake carries over into the next.
fn Show.enter(edit self, phase: Phase) {
  @phase = phase
  @frame = Frame {}
}

fn Show.kick_off(edit self) {
  @performance = Performance()
  @enter(:playing)
}

pub fn Show.play_or_pause(edit self) {
  match @phase {
    :playing => @enter(:paused)
    :paused => @enter(:playing)
    else => {
      @replayed = none
      @kick_off()
    }
  }
}

// The child gives a short shake, so that her note can be heard. That would spoil a piece, so she
// only does it while none is sounding.
pub fn Show.warm_up(edit self, child: Child) {
  claim if old @is_on_air() { identical(self, old self) }
  claim identical(@performance, old @performance)

  if @is_on_air() or @frame.is_shaking(child) { return }
  @frame.shakes.push(Shake { child, from: 0s, to: 0s })
}

pub fn Show.advance(edit self, piece: Piece, settings: Settings, time: Duration) {
  // Warm-ups never get into the statistics.
  claim old @is_on_air() or identical(@performance, old @performance)

  match @phase {
    :playing if @performance.is_over() => @end_piece(settings.repeats)
    :playing => @frame = @performance.advance(piece, settings.pace, time)
    :replay(replay) if replay.is_over() => @end_replay(settings.repeats)
    :replay(replay) => {
      var next = replay
      @frame = next.advance(time)
      @phase = :replay(next)
    }
    else => @frame = next_warm_up_frame(@frame, time)
  }
}

// A replay waits for the end, since only then is it certain that a note was a child's only one. A
// piece that's on repeat doesn't stop for the same replay twice running.
fn Show.end_piece(edit self, repeats: Bool) {
  if highlights_of(@performance.played).first() is some(best) and @replayed != best {
    @replayed = best
    @enter(:replay(Replay(best)))
  } else {
    @go_on(repeats)
  }
}

// Shows a child's highlight on request.
pub fn Show.watch(edit self, child: Child) {
  if @phase is not :full_time { return }
  highlight = highlights_of(@performance.played).first_where(it => it.child == child) else return
  @enter(:replay(Replay(highlight)))
}

// A replay that was asked for at full time goes back there, even if the piece is set to repeat.
pub fn Show.end_replay(edit self, repeats: Bool) {
  if @phase is :replay(_) { @go_on(repeats and @replayed is not none) }
}

fn Show.go_on(edit self, repeats: Bool) {
  if repeats { return @kick_off() }
  @replayed = none
  @enter(:full_time)
}

fn next_warm_up_frame(frame: Frame, time: Duration) -> Frame {
  unfinished = frame.shakes.filter(shake => shake.to < warm_up_length)
  Frame {
    shakes: unfinished.map(it => Shake { ..it, from: it.to, to: it.to + time }),
    length: time,
  }
}
