// One sweep of the playhead down the field, and the record of what it played.
import ./frame { Frame, Shake }
import ./picture { Beat, beat_count }
import ./piece { Piece }
import ./stats { PlayedBeat }
import ./team { Child }

pub table Pace | title: Str | beat_length: Duration {
  stroll       | "Stroll"   | 560ms
  jog          | "Jog"      | 400ms
  sprint       | "Sprint"   | 240ms
}

pub type Performance {
  // The last of these is the beat that's sounding now.
  pub readonly played: List<PlayedBeat> = [],
  time_left_in_beat: Duration = 0s,
  // A frame stops at the end of a beat, and leaves the rest of its time to the next frame.
  time_owed: Duration = 0s,
}

pub fn Performance.new() -> Performance { Performance {} }

pub fn Performance.is_over(self) -> Bool { @played.size >= beat_count and @time_left_in_beat == 0s }

// How many beats the playhead has crossed.
pub fn Performance.position(self) -> F64 {
  beat = @played.last() else return 0.0
  F64(@played.size) - @time_left_in_beat.float_seconds() / beat.length.float_seconds()
}

// Plays the next frame. A beat's players are settled as it begins, so new paint and substitutions
// take effect from the beat after.
pub fn Performance.advance(edit self, piece: Piece, pace: Pace, time: Duration) -> Frame {
  require not @is_over()

  // The record is never rewritten, and a new beat has just the children who have paint on it.
  claim @played == old @played
    or (old @played.size < beat_count
      and @played.size == old @played.size + 1
      and @played[..old @played.size] == old @played
      and @played[old @played.size].players == piece.players_on(old @played.size))

  // The children who shake are just those whom the record credits with this beat.
  claim every child: Child {
    result.is_shaking(child) == @played[@played.size - 1].players.has(child)
  }

  if @played.is_empty() or @time_left_in_beat == 0s {
    @played.push(PlayedBeat { players: piece.players_on(@played.size), length: pace.beat_length })
    @time_left_in_beat = pace.beat_length
  }

  length = min(time + @time_owed, @time_left_in_beat)
  frame = Frame { shakes: @shakes_for(length), length }
  @time_owed += time - length
  @time_left_in_beat -= length
  frame
}

fn Performance.shakes_for(self, length: Duration) -> List<Shake> {
  @played[@played.size - 1].players.map(child => {
    from = last_note_length(@played, child) - @time_left_in_beat
    Shake { child, from, to: from + length }
  })
}

// How long the child will have been shaking by the end of the last beat.
fn last_note_length(played: [PlayedBeat], child: Child) -> Duration {
  var length = 0s
  for beat in reverse played {
    if not beat.players.has(child) { break }
    length += beat.length
  }

  length
}
