// A verse as it's played: one of a piece's lineups, with the picture that they all share. Between
// them, those decide who plays on each beat.
import ./lineup { Lineup, lane_count }
import ./picture { Beat, Picture }
import ./team { Child }

pub data Verse { picture: Picture, lineup: Lineup }

// The children who have paint in their lanes on this beat, from left to right.
pub fn Verse.players_on(self, beat: Beat) -> List<Child> {
  claim every child: Child {
    result.has(child) == @picture.is_painted(@lineup.lane_of(child), beat)
  }

  // Nobody is listed twice, which would double her knocks.
  claim every at in 1..result.size {
    @lineup.lane_of(result[at - 1]) < @lineup.lane_of(result[at])
  }

  var players = List<Child>()
  for lane in 0..lane_count {
    invariant every child: Child {
      players.has(child)
        == (@lineup.lane_of(child) < lane and @picture.is_painted(@lineup.lane_of(child), beat))
    }

    if @picture.is_painted(lane, beat) { players.push(@lineup.child_in(lane)) }
  }

  players
}
