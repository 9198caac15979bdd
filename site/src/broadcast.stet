// The show as it runs on the page.
import ./rules/performance { Pace }
import ./rules/show { Settings, Show }
import ./rules/team { Child }
import ./sound/mix
import ./sound/speaker { Speaker }
import ./studio

// After a stall, the show goes on from where it was, and skips nothing.
const longest_frame = 100ms

var current = Show()
pub var settings = Settings {}

pub live phase = @current.phase
pub live frame = @current.frame
pub live played = @current.performance.played
pub live position = @current.performance.position()

pub fn play_or_pause() {
  Speaker.wake()
  @current.play_or_pause()
}

pub fn rewind() { @current = Show() }

pub fn warm_up(child: Child) {
  Speaker.wake()
  @current.warm_up(child)
}

pub fn watch(child: Child) {
  Speaker.wake()
  @current.watch(child)
}

pub fn skip_replay() { @current.end_replay(@settings.repeats) }

pub fn set_pace(pace: Pace) { @settings.pace = pace }

pub fn toggle_repeat() { @settings.repeats = not @settings.repeats }

task run_frames {
  run while @current.is_moving()

  var last_frame = await next_frame_time()
  loop {
    now = await next_frame_time()
    @current.advance(studio.piece, @settings, (now - last_frame).clamp(0s, longest_frame))
    Speaker.play(mix.cues(@frame, studio.piece.lineup), @frame.length)
    last_frame = now
  }
}

fn next_frame_time() -> Duration {
  ms = await Window.next_frame()
  Duration.from_float_seconds(ms / 1000.0) else panic("a frame has a finite time")
}

// Nobody can be seen shaking in a hidden tab, so the piece waits.
task pause_when_hidden {
  loop {
    await Window.wait_for(["visibilitychange"])
    if not Window.is_visible() and @phase is :playing { @current.play_or_pause() }
  }
}
