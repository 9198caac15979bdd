// What's happening on the field from one moment to the next.
import ./frame { Frame, Shake }
import ./highlights { Highlight, highlights_of }
import ./performance { Pace, Performance, verse_reached }
import ./piece { Piece, VerseCount }
import ./replay { Replay }
import ./stats { PlayedBeat }
import ./team { Child }

// A replay either ends a sweep, or is asked for once that has come to full time.
pub type Occasion = end_of_sweep | on_request

pub type Phase = ready | playing | paused | replay(Replay, Occasion) | full_time

pub data Settings { pace: Pace = :jog, repeats: Bool = false }

// Sound is `waived` if the browser holds it back, and the person has chosen to watch without it.
// `waited` is how long a piece or a replay has been waiting for it.
pub type Sound = allowed | held_back(waited: Duration) | waived

const warm_up_length = 360ms

// A browser takes a moment to start its sound, so a shorter wait isn't worth a mention.
const patience = 1s

pub type Show {
  pub readonly phase: Phase = :ready,
  pub readonly performance: Performance = Performance(),
  pub readonly frame: Frame = Frame {},
  pub readonly sound: Sound,
  // The record of the sweep before this one, if it was Repeat that began this one.
  pub readonly last_sweep: List<PlayedBeat>? = none,
  // Those of the last sweep's highlights that have had their replay. Play empties it.
  replayed: List<Highlight> = [],
}
  claim suits(@phase, @performance)
  // Nobody shakes in silence, unless the person has chosen that.
  claim if @sound is :held_back(_) { @frame.shakes.is_empty() }
  claim every method except [waive_sound] { @sound is not :waived or old @sound is :waived }
  claim every method except [notice_sound] { (@sound is :allowed) == (old @sound is :allowed) }
  // Nobody shakes in a piece unless it's on the record, or in a replay unless it's hers.
  claim every shake in @frame.shakes {
    match @phase {
      :playing => @performance.credits(shake.child)
      :replay(replay, _) => shake.child == replay.highlight.child
      else => true
    }
  }
  // Only playing adds to the record, and only a kick-off wipes it.
  claim every method except [advance] {
    identical(@performance, old @performance) or @has_just_kicked_off()
  }
  // The last sweep is a whole one, and it's the very one that Repeat's latest kick-off wiped.
  claim if @last_sweep is some(played) { played.size == @performance.total_beats() }
  claim every method except [play_or_pause, play_afresh, kick_off] {
    if @performance.played.size < old @performance.played.size {
      @last_sweep == old @performance.played
    } else {
      @last_sweep == old @last_sweep
    }
  }
  // Repeat plays a whole song again, and never turns one verse into a song.
  claim every method except [play_or_pause, play_afresh, kick_off] {
    @performance.verses == old @performance.verses
  }
  // Nothing counts as replayed until its replay has begun.
  claim every method {
    every found in @replayed {
      (old @replayed).has(found) or (@phase is :replay(replay, _) and replay.highlight == found)
    }
  }

// A replay is always of a note that really was a child's only one, in a piece that's over.
spec fn suits(phase: Phase, performance: Performance) -> Bool {
  match phase {
    :ready => performance.played.is_empty()
    :playing | :paused => true
    :replay(replay, _) =>
      performance.is_over() and replay.highlight.is_true(performance.played, performance.verses)
    :full_time => performance.is_over()
  }
}

spec fn Show.has_just_kicked_off(self) -> Bool {
  @phase is :playing and @performance.played.is_empty()
}

pub fn Show.new(sound: Sound = :allowed) -> Show { Show { sound } }

// Tells the show whether the browser is letting sound out.
pub fn Show.notice_sound(edit self, is_allowed: Bool) {
  claim (@sound is :allowed) == is_allowed
  claim if old @sound is :waived and not is_allowed { identical(self, old self) }
  claim @phase == old @phase and identical(@performance, old @performance)

  if is_allowed {
    @sound = :allowed
  } else if @sound is :allowed {
    @sound = :held_back(0s)
    @frame = Frame {}
  }
}

pub fn Show.waive_sound(edit self) {
  if @sound is :held_back(_) { @sound = :waived }
}

pub fn Show.is_waiting(self) -> Bool { @is_on_air() and @sound is :held_back(_) }

pub fn Show.is_blocked(self) -> Bool {
  @is_on_air() and @sound is :held_back(waited) and waited >= patience
}

// Whether there's any need for another frame.
pub fn Show.is_moving(self) -> Bool { @is_on_air() or not @frame.shakes.is_empty() }

fn Show.is_on_air(self) -> Bool { @phase is :playing | :replay(_, _) }

// Every change of phase stills the children, so that no shake carries over into the next.
fn Show.enter(edit self, phase: Phase) {
  proved require suits(phase, @performance)

  @phase = phase
  @frame = Frame {}
  if @sound is :held_back(_) { @sound = :held_back(0s) }
}

fn Show.kick_off(edit self, verses: VerseCount, last_sweep: List<PlayedBeat>?) {
  proved require if last_sweep is some(played) { played.size == Performance(verses).total_beats() }

  @enter(:playing)
  @last_sweep = last_sweep
  @performance = Performance(verses)
}

pub fn Show.play_or_pause(edit self) {
  claim if old @phase is :playing { @phase is :paused } else { @phase is :playing }

  // A pause stills everybody, and loses nothing of the piece.
  claim @frame.shakes.is_empty()
  claim if old @phase is :playing | :paused {
    identical(@performance, old @performance) and @last_sweep == old @last_sweep
  } else {
    @has_just_kicked_off()
      and @replayed.is_empty()
      and @last_sweep is none
      and not @performance.is_song()
  }

  match @phase {
    :playing => @enter(:paused)
    :paused => @enter(:playing)
    else => @play_afresh(1)
  }
}

pub fn Show.play_afresh(edit self, verses: VerseCount) {
  claim @has_just_kicked_off() and @performance.verses == verses
  claim @frame.shakes.is_empty() and @replayed.is_empty() and @last_sweep is none

  @replayed = []
  @kick_off(verses, none)
}

// The verse that a song has reached. It's none if there's no song, or once that has come to full
// time, even during a replay that's asked for then.
pub fn Show.song_verse(self) -> Int? {
  claim if @phase is :playing | :paused | :replay(_, :end_of_sweep) {
    (result is not none) == @performance.is_song()
  }

  claim if @phase is :ready | :full_time | :replay(_, :on_request) { result is none }
  claim if result is some(at) {
    at == verse_reached(@performance.played) and at < @performance.verses
  }

  is_under_way = @phase is :playing | :paused | :replay(_, :end_of_sweep)
  if is_under_way and @performance.is_song() { verse_reached(@performance.played) } else { none }
}

// The child gives a short shake, so that her note can be heard. That would spoil a piece, so she
// only does it while none is sounding. Nor does she while sound is held back.
pub fn Show.warm_up(edit self, child: Child) {
  claim if old @is_on_air() or old @sound is :held_back(_) {
    identical(self, old self)
  } else {
    every other: Child {
      @frame.is_shaking(other) == (other == child or (old @frame).is_shaking(other))
    }
  }

  claim identical(@performance, old @performance)

  if @is_on_air() or @sound is :held_back(_) or @frame.is_shaking(child) { return }
  @frame.shakes.push(Shake { child, from: 0s, to: 0s })
}

pub fn Show.advance(edit self, piece: Piece, on_show: Int, settings: Settings, time: Duration) {
  require time >= 0s

  // While sound is held back, a piece or a replay waits where it is, and no beat is counted.
  spec goes_on = old @sound is not :held_back(_)
  claim goes_on or (@phase == old @phase and identical(@performance, old @performance))

  // No frame is too long for its knocks to be prompt.
  claim if goes_on {
    0s <= @frame.length and @frame.length.micros() * 2 <= time.micros() * 3
  }

  // Warm-ups never get into the statistics.
  claim old @is_on_air() or identical(@performance, old @performance)

  // Nor do replays. Once the piece is over, its record stands until Repeat starts the next.
  claim if old @performance.is_over() {
    identical(@performance, old @performance) or (settings.repeats and @has_just_kicked_off())
  }

  // What's shown is just the next frame of the piece or of the replay.
  claim match old @phase {
    _ if not goes_on => @frame.shakes.is_empty()
    :playing if not old @performance.is_over() => @phase is :playing
      and identical(
        (@performance, @frame),
        played_on(old @performance, piece, on_show, settings.pace, time),
      )
    :replay(replay, occasion) if not replay.is_over() => @phase is :replay(next, same)
      and same == occasion
      and (next, @frame) == replayed_on(replay, time)
      and identical(@performance, old @performance)
    :playing | :replay(_, _) => @frame.shakes.is_empty()
    else => @phase == old @phase and every shake in @frame.shakes {
      any earlier in old @frame.shakes { earlier.child == shake.child and earlier.to == shake.from }
    }
  }

  // A piece ends in its longest wait's replay. On Repeat, that's of those still to be replayed.
  spec ends_piece = goes_on and old @phase is :playing and old @performance.is_over()
  claim if ends_piece {
    spec earned = highlights_of(old @performance.played, @performance.verses)
    spec due = earned.first_where(it => not (settings.repeats and (old @replayed).has(it)))
    @replayed.all(it => earned.has(it))
      and if due is some(found) {
        @phase == :replay(Replay(found), :end_of_sweep)
      } else if settings.repeats {
        @has_just_kicked_off()
      } else {
        @phase is :full_time
      }
  }

  // No sweep ends without a replay while a child is still owed one.
  claim if ends_piece and @phase is not :replay(_, _) {
    every found in highlights_of(old @performance.played, @performance.verses) {
      (old @replayed).has(found)
    }
  }

  if @sound is :held_back(waited) {
    if @is_on_air() { @sound = :held_back(waited + time) }
    return
  }

  match @phase {
    :playing if @performance.is_over() => @end_piece(settings.repeats)
    :playing => @frame = @performance.advance(piece, on_show, settings.pace, time)
    :replay(replay, _) if replay.is_over() => @end_replay(settings.repeats)
    :replay(replay, occasion) => {
      var next = replay
      @frame = next.advance(time)
      @phase = :replay(next, occasion)
    }
    else => @frame = next_warm_up_frame(@frame, time)
  }
}

// A claim can't call a method that edits, so it calls these two.
fn played_on(
  take performance: Performance,
  piece: Piece,
  on_show: Int,
  pace: Pace,
  time: Duration,
) -> (Performance, Frame) {
  frame = performance.advance(piece, on_show, pace, time)
  (performance, frame)
}

fn replayed_on(take replay: Replay, time: Duration) -> (Replay, Frame) {
  frame = replay.advance(time)
  (replay, frame)
}

// A replay waits for the end, since only then is it certain that a note was a child's only one. A
// piece that's on repeat shows one after each sweep, until every child has had hers.
fn Show.end_piece(edit self, repeats: Bool) {
  proved require @performance.is_over()

  earned = highlights_of(@performance.played, @performance.verses)
  due = earned.first_where(it => not (repeats and @replayed.has(it)))
  @replayed.retain(it => earned.has(it))
  highlight = due else return @go_on(repeats)
  @enter(:replay(Replay(highlight), :end_of_sweep))
  @replayed.push(highlight)
}

// Shows a child's highlight on request.
pub fn Show.watch(edit self, child: Child) {
  claim identical(@performance, old @performance)
  claim every found in highlights_of(@performance.played, @performance.verses) {
    if old @phase is :full_time and found.child == child {
      @phase == :replay(Replay(found), :on_request)
    }
  }

  if @phase is not :full_time { return }
  highlight = highlights_of(@performance.played, @performance.verses)
      .first_where(it => it.child == child)
    else return
  @enter(:replay(Replay(highlight), :on_request))
}

// A replay that was asked for at full time goes back there, even if the piece is set to repeat.
pub fn Show.end_replay(edit self, repeats: Bool) {
  claim @phase is not :replay(_, _)
  claim repeats or identical(@performance, old @performance)
  claim if old @phase is :replay(_, :on_request) { @phase is :full_time }

  if @phase is :replay(_, occasion) { @go_on(repeats and occasion == :end_of_sweep) }
}

fn Show.go_on(edit self, repeats: Bool) {
  proved require @performance.is_over()

  if repeats { return @kick_off(@performance.verses, @performance.played) }
  @enter(:full_time)
}

fn next_warm_up_frame(frame: Frame, time: Duration) -> Frame {
  unfinished = frame.shakes.filter(shake => shake.to < warm_up_length)
  Frame {
    shakes: unfinished.map(it => Shake { ..it, from: it.to, to: it.to + time }),
    length: time,
  }
}
