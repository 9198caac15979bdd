// A verse as it's played: one of a piece's lineups, with the picture that they all share. Between
// them, those decide who plays on each beat.
import ./lineup { Lineup, lane_count }
import ./picture { Beat, Picture, beat_count }
import ./team { Child, Direction }

pub data Verse { picture: Picture, lineup: Lineup }

// The children who have paint in their lanes on this beat, from left to right.
pub fn Verse.players_on(self, beat: Beat) -> List<Child> {
  claim every child: Child {
    result.has(child) == @picture.is_painted(@lineup.lane_of(child), beat)
  }

  // Nobody is listed twice, which would double her knocks.
  claim every at in 1..result.size {
    @lineup.lane_of(result[at - 1]) < @lineup.lane_of(result[at])
  }

  var players = List<Child>()
  for lane in 0..lane_count {
    invariant every child: Child {
      players.has(child)
        == (@lineup.lane_of(child) < lane and @picture.is_painted(@lineup.lane_of(child), beat))
    }

    if @picture.is_painted(lane, beat) { players.push(@lineup.child_in(lane)) }
  }

  players
}

// Whether moving the tune would send a note that's played round to the other end of the team.
pub fn Verse.goes_round(self, direction: Direction) -> Bool {
  claim result == any beat: Beat {
    any child in @players_on(beat) {
      (child.next(direction).pitch > child.pitch) != (direction == :higher)
    }
  }

  lane = @lineup.lane_of(if direction == :higher { :euis } else { :asep })
  List.filled_by(beat_count, beat => beat).any(beat => @picture.is_painted(lane, beat))
}
