// How loud each knock is, and where it comes from.
import ../rules/frame { Frame, Knock }
import ../rules/lineup { Lineup, lane_count }

// `pan` runs from -1 on the left to 1 on the right.
pub data Cue { knock: Knock, gain: F64, pan: F64 }

const widest_pan = 0.6

pub fn cues(frame: Frame, lineup: Lineup) -> List<Cue> {
  claim result.map(cue => cue.knock) == frame.knocks()

  // Each child plays more softly in a crowd.
  gain = 0.8 / F64(max(frame.shakes.size, 1)).pow(0.4)
  frame.knocks().map(knock => {
    across = F64(lineup.lane_of(knock.child)) / F64(lane_count - 1)
    Cue { knock, gain, pan: widest_pan * (2.0 * across - 1.0) }
  })
}
