// How loud each knock is, where it comes from, and when it starts.
import ../rules/frame { Frame, Knock }
import ../rules/lineup { Lineup, lane_count }

// `pan` runs from -1 on the left to 1 on the right.
pub data Cue { knock: Knock, gain: F64, pan: F64 }

const widest_pan = 0.6

// The gain for each number of children who are shaking. Each plays more softly in a crowd.
const gains = List.filled_by(lane_count + 1, crowd => 0.8 / F64(max(crowd, 1)).pow(0.4))

pub fn cues(frame: Frame, lineup: Lineup) -> List<Cue> {
  claim result.map(cue => cue.knock) == frame.knocks()

  // No knock is turned down until it's lost, or up until it clips.
  claim every cue in result { 0.2 <= cue.gain <= 1.0 }

  gain = gains[min(frame.shakes.size, lane_count)]
  frame.knocks().map(knock => {
    across = F64(lineup.lane_of(knock.child)) / F64(lane_count - 1)
    Cue { knock, gain, pan: widest_pan * (2.0 * across - 1.0) }
  })
}

// A frame's sound starts between these many seconds after the frame.
const least_delay = 0.005
const most_delay = 0.05

const seconds_in_a_year = 365.0 * 24.0 * 3600.0

// Frames come unevenly, so each one's sound follows on from the last where it can. These times are
// in seconds since the audio was opened.
pub fn frame_start(now: F64, last_frame_end: F64) -> F64 {
  // The sound is never due in the past, and never trails its frame by over 50 ms, but for rounding.
  claim if 0.0 <= now <= seconds_in_a_year and 0.0 <= last_frame_end <= seconds_in_a_year {
    0.0 < result - now < 0.0501
  }

  last_frame_end.clamp(now + least_delay, now + most_delay)
}
