// The field, which is drawn with a unit for each lane across and a unit for each beat down.
import ../rules/lineup { lane_count }
import ../rules/picture { beat_count }
import ../studio
import ./playhead { Playhead }

pub view Field() {
  <div class="field">
    <svg
      viewBox="0 0 {lane_count} {beat_count}"
      preserveAspectRatio="none"
      role="img"
      aria-label="The picture"
    >
      <Grass/>
      <Paint/>
    </svg>
    <Playhead/>
  </div>
}

view Grass() {
  for beat in 0..beat_count by 8 {
    <rect class="mown" y={beat} width={lane_count} height="4"/>
  }
  for lane in 1..lane_count { <path class="lane-line" d="M {lane} 0 V {beat_count}"/> }
}

view Paint() {
  live picture = studio.piece.picture

  for streak in @picture.streaks() key (streak.lane, streak.first_beat) {
    <rect
      class="paint"
      x={streak.lane}
      y={streak.first_beat}
      width="1"
      height={streak.beats}
      rx="0.2"
      ry="0.45"
      fill={streak.color.css}
    />
  }
}
