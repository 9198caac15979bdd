// How loud each knock is, where it comes from, and when it starts.
import ../rules/frame { Frame, Knock }
import ../rules/lineup { Lineup, lane_count }

// `pan` runs from -1 on the left to 1 on the right.
pub data Cue { knock: Knock, gain: F64, pan: F64 }

const widest_pan = 0.6

// The gain for each number of children who are shaking. Each plays more softly in a crowd.
const gains = List.filled_by(lane_count + 1, crowd => 0.8 / F64(max(crowd, 1)).pow(0.4))

pub fn cues(frame: Frame, lineup: Lineup) -> List<Cue> {
  claim result.map(cue => cue.knock) == frame.knocks()

  // No knock is turned down until it's lost, or up until it clips.
  claim every cue in result { 0.2 <= cue.gain <= 1.0 }

  gain = gains[min(frame.shakes.size, lane_count)]
  frame.knocks().map(knock => {
    across = F64(lineup.lane_of(knock.child)) / F64(lane_count - 1)
    Cue { knock, gain, pan: widest_pan * (2.0 * across - 1.0) }
  })
}

// A frame's sound starts between these times after the frame.
const least_delay = 5ms
const most_delay = 50ms

// Frames come within this time of each other at 60 a second, however they jitter.
const quick_frame = 20ms

// How long after a frame its sound may start. The frame plays `length` of the show, and came `gap`
// after the one before. Its last knock has to be prompt too, so a longer frame starts sooner.
pub fn latest_start(length: Duration, gap: Duration) -> Duration {
  claim 5ms <= result <= 50ms

  // Its last knock is heard within 70 ms, or a slow frame's length more. That allows 15 ms for the
  // knock to get in step with its note, pass the limiter and swell.
  claim if 0s <= length and length.micros() * 2 <= gap.micros() * 3 and gap <= 100ms {
    result + length + 15ms <= if gap <= 20ms { 70ms } else { 70ms + gap }
  }

  grace = if gap > quick_frame { gap } else { 0s }
  (most_delay + grace - length).clamp(least_delay, most_delay)
}

const seconds_in_a_year = 365.0 * 24.0 * 3600.0

// Frames come unevenly, so each one's sound follows on from the last where it can. These times are
// in seconds since the audio was opened.
pub fn frame_start(now: F64, last_frame_end: F64, length: Duration, gap: Duration) -> F64 {
  // The sound is never due in the past, and never trails its frame by over 50 ms, but for rounding.
  claim if 0.0 <= now <= seconds_in_a_year and 0.0 <= last_frame_end <= seconds_in_a_year {
    0.0 < result - now < 0.0501 and result <= now + latest_start(length, gap).float_seconds()
  }

  latest = latest_start(length, gap)
  last_frame_end.clamp(now + least_delay.float_seconds(), now + latest.float_seconds())
}
