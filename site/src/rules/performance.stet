// One sweep of the playhead, and the record of what it played. A song is one long sweep, which goes
// down the field once for each verse.
import ./frame { Frame, Shake, next_knock, stays_next }
import ./picture { Beat, beat_count }
import ./piece { Piece, VerseCount, max_verses }
import ./stats { PlayedBeat }
import ./team { Child }

pub table Pace | title: Str | beat_length: Duration {
  stroll       | "Stroll"   | 560ms
  jog          | "Jog"      | 400ms
  sprint       | "Sprint"   | 240ms
}

// Whether one sweep could have left this record.
pub spec fn is_sweep(played: [PlayedBeat]) -> Bool {
  played.size <= max_verses * beat_count and every beat in played { 100ms <= beat.length <= 1s }
}

// How long the child's note has lasted by the end of the record, or 0 if she's silent there.
pub spec fn micros_held(played: [PlayedBeat], child: Child) -> Int {
  claim if is_sweep(played) { 0 <= result <= played.size * 1_000_000 }

  beat = played.last() else return 0
  if not beat.players.has(child) { return 0 }
  micros_held(played[..played.size - 1], child) + beat.length.micros()
}

// The verse that the last of these beats is in, counting from 0.
pub fn verse_reached(played: [PlayedBeat]) -> Int {
  claim if played.is_empty() {
    result == 0
  } else {
    result * beat_count < played.size <= (result + 1) * beat_count
  }

  max(0, played.size - 1) / beat_count
}

pub type Performance {
  // With one verse it plays whichever is on show, and with more it's a song.
  pub readonly verses: VerseCount,
  // The last of these is the beat that's sounding now.
  pub readonly played: List<PlayedBeat> = [],
  time_left_in_beat: Duration = 0s,
  // A frame stops at the end of a beat, and leaves the rest of its time to the next few.
  time_owed: Duration = 0s,
  // The children who have knocked in this beat so far.
  heard: ProofOnly<List<Child>> = proof_only([]),
}
  claim is_sweep(@played) and @played.size <= @verses * beat_count and @time_owed >= 0s
  claim 0s <= @time_left_in_beat <= (@played.last()?.length else 0s)
  // No beat ends until every child who's credited with it has knocked in it.
  claim every child: Child {
    if @time_left_in_beat == 0s and @credits(child) { @heard.has(child) }
  }
  // Whoever hasn't knocked yet has her first knock of the beat ahead of her.
  claim every child: Child {
    if @credits(child) and not @heard.has(child) {
      @micros_shaken(child) <= next_knock(child, @micros_before_beat(child))
    }
  }

// Whether the record has the child down for the beat that's sounding now.
pub spec fn Performance.credits(self, child: Child) -> Bool {
  @played.size > 0 and @played[@played.size - 1].players.has(child)
}

// How far into her note the child is now, and how far she was as this beat began.
spec fn Performance.micros_shaken(self, child: Child) -> Int {
  if @credits(child) { micros_held(@played, child) - @time_left_in_beat.micros() } else { 0 }
}

spec fn Performance.micros_before_beat(self, child: Child) -> Int {
  micros_held(@played[..max(0, @played.size - 1)], child)
}

pub fn Performance.new(verses: VerseCount = 1) -> Performance { Performance { verses } }

pub fn Performance.is_song(self) -> Bool { @verses > 1 }

pub fn Performance.total_beats(self) -> Int { @verses * beat_count }

pub fn Performance.is_over(self) -> Bool {
  // No piece ends short of its last beat, or before that beat's players have been heard.
  claim if result {
    @played.size == @verses * beat_count
      and every child: Child { not @credits(child) or @heard.has(child) }
  }

  @played.size >= @total_beats() and @time_left_in_beat == 0s
}

// The row of the field that the playhead is in.
pub fn Performance.row(self) -> Beat { max(0, @played.size - 1) % beat_count }

// How many rows the playhead has crossed, in this verse.
pub fn Performance.position(self) -> F64 {
  beat = @played.last() else return 0.0
  F64(@row() + 1) - @time_left_in_beat.float_seconds() / beat.length.float_seconds()
}

// Plays the next frame. A beat's players are settled as it begins, so new paint, substitutions
// and another verse on show take effect from the beat after.
pub fn Performance.advance(
  edit self,
  piece: Piece,
  on_show: Int,
  pace: Pace,
  time: Duration,
) -> Frame {
  require not @is_over(), time >= 0s

  // The record is never rewritten, and a new beat has just the children who have paint on it.
  spec next = old @played.size
  spec verse = if old @is_song() { next / beat_count } else { on_show }
  claim @verses == old @verses
  claim @played == old @played
    or (next < @total_beats()
      and @played.size == next + 1
      and @played[..next] == old @played
      and @played[next].players == piece.verse(verse).players_on(next % beat_count))

  // In a song, a child plays just if the playhead's own verse and row have paint in her lane.
  claim if @is_song() and @played.size > next {
    every child: Child {
      result.is_shaking(child)
        == piece.picture.is_painted(piece.verses[verse_reached(@played)].lane_of(child), @row())
    }
  }

  // The children who shake are just those whom the record credits with this beat.
  claim every child: Child {
    result.is_shaking(child) == @played[@played.size - 1].players.has(child)
  }

  // Each has one shake, which goes on from where she had got to, for the whole of the frame.
  claim result.shakes.size == @played[@played.size - 1].players.size
  claim every shake in result.shakes {
    shake.from.micros() == (old self).micros_shaken(shake.child)
      and shake.to.micros() == @micros_shaken(shake.child)
      and shake.to - shake.from == result.length
  }

  // Time is made up gradually, or a frame's last knocks would come too long after it's drawn.
  claim 0s <= result.length and result.length.micros() * 2 <= time.micros() * 3

  // A beat begins just when the last has run out, and only a real knock in it counts as heard.
  spec begins_beat = old @time_left_in_beat == 0s
  claim begins_beat == (@played.size > old @played.size)
  claim every child in @heard {
    (not begins_beat and (old @heard).has(child))
      or any knock in result.knocks() { knock.child == child }
  }

  if @played.is_empty() or @time_left_in_beat == 0s {
    at = if @is_song() { @played.size / beat_count } else { on_show }
    players = piece.verse(at).players_on(@played.size % beat_count)
    @heard = proof_only([])
    @played.push(PlayedBeat { players, length: pace.beat_length })
    @time_left_in_beat = pace.beat_length
  }

  length = min(time + min(@time_owed, time / 2), @time_left_in_beat)
  frame = Frame { shakes: @shakes_for(length), length }
  prove every child: Child {
    if @credits(child) and not @heard.has(child) {
      next_knock(child, @micros_shaken(child)) == next_knock(child, @micros_before_beat(child))
    }
  } by {
    stays_next(child, @micros_before_beat(child), @micros_shaken(child))
  }

  @time_owed += time - length
  @time_left_in_beat -= length
  @heard = proof_only(@heard + frame.shakes.filter(it => it.has_knock()).map(it => it.child))
  frame
}

fn Performance.shakes_for(self, length: Duration) -> List<Shake> {
  proved require @played.size > 0, 0s <= length <= @time_left_in_beat

  claim every child: Child { result.any(shake => shake.child == child) == @credits(child) }
  claim every shake in result {
    shake.from.micros() == @micros_shaken(shake.child)
      and shake.to.micros() == shake.from.micros() + length.micros()
  }

  @played[@played.size - 1].players.map(child => {
    from = last_note_length(@played, child) - @time_left_in_beat
    Shake { child, from, to: from + length }
  })
}

// How long the child will have been shaking by the end of the last beat.
fn last_note_length(played: [PlayedBeat], child: Child) -> Duration {
  proved require is_sweep(played)

  claim result.micros() == micros_held(played, child)

  var length = 0s
  for at, beat in reverse played {
    invariant length.micros() + micros_held(played[..at], child) == micros_held(played, child)

    if not beat.players.has(child) { break }
    length += beat.length
  }

  length
}
