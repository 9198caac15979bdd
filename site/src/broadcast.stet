// The show as it runs on the page.
import ./rules/performance { Pace }
import ./rules/show { Settings, Show }
import ./rules/team { Child }
import ./sound/mix
import ./sound/speaker { Speaker }
import ./studio

// After a stall, the show goes on from where it was, and skips nothing.
const longest_frame = 100ms

// A warm-up waits this long for the browser to start its sound, and is then dropped.
const latest_warm_up = 200ms

const between_wakes = 250ms

var current = Show(sound: :held_back(0s))
pub var settings = Settings {}

pub live phase = @current.phase
pub live frame = @current.frame
pub live played = @current.performance.played
pub live verses = @current.performance.verses
pub live total_beats = @current.performance.total_beats()
pub live song_verse = @current.song_verse()
pub live last_sweep = @current.last_sweep
pub live row = @current.performance.row()
pub live position = @current.performance.position()
pub live is_blocked = @current.is_blocked()
pub live is_silent = @current.sound is :waived

pub fn play_or_pause() {
  Speaker.wake()
  @current.play_or_pause()
}

pub fn play_song() {
  Speaker.wake()
  @current.play_afresh(studio.piece.verses.size)
  follow_song()
}

fn follow_song() {
  if @song_verse is some(at) and at != studio.on_show { studio.show_verse(at) }
}

pub fn rewind() {
  was_song = @current.performance.is_song()
  @current = Show(sound: @current.sound)
  if was_song { studio.show_verse(0) }
}

// A song that has reached full time keeps its statistics, as any sweep does.
pub fn end_song() {
  if @song_verse is not none { rewind() }
}

pub action warm_up(child: Child) {
  overlap if running

  Speaker.wake()
  check_sound()
  if @current.is_waiting() { return }
  if @current.sound is :held_back(_) {
    asked = await next_frame_time()
    while @current.sound is :held_back(_) {
      if (await next_frame_time()) - asked > latest_warm_up { return }
    }
  }

  @current.warm_up(child)
}

pub fn watch(child: Child) {
  Speaker.wake()
  @current.watch(child)
}

pub fn skip_replay() {
  @current.end_replay(@settings.repeats)
  follow_song()
}

pub fn watch_without_sound() { @current.waive_sound() }

pub fn set_pace(pace: Pace) { @settings.pace = pace }

pub fn toggle_repeat() { @settings.repeats = not @settings.repeats }

task run_frames {
  run while @current.is_moving()

  var last_frame: Duration? = none
  loop {
    now = await next_frame_time()
    before = replace(edit last_frame, now) else continue
    gap = (now - before).clamp(0s, longest_frame)
    @current.advance(studio.piece, studio.on_show, @settings, gap)
    follow_song()
    Speaker.play(mix.cues(@frame, studio.lineup), @frame.length, gap)
  }
}

fn check_sound() { @current.notice_sound(Speaker.is_awake()) }

// A browser that has stopped its sound may not start it again until it's asked.
task ask_for_sound {
  run while @current.is_waiting() or @is_silent

  loop {
    await sleep(between_wakes)
    Speaker.wake()
    check_sound()
  }
}

// Sound can come or go at any moment, so it's checked before each frame is drawn.
fn next_frame_time() -> Duration {
  ms = await Window.next_frame()
  check_sound()
  Duration.from_float_seconds(ms / 1000.0) else panic("a frame has a finite time")
}

// Nobody can be seen shaking in a hidden tab, so the piece waits.
task pause_when_hidden {
  loop {
    await Window.wait_for(["visibilitychange"])
    if not Window.is_visible() and @phase is :playing { @current.play_or_pause() }
  }
}
