// The line that sweeps down the field, and a beam from each child who's shaking to her paint. It's
// a layer of its own, so that the picture isn't drawn again in every frame.
import ../broadcast
import ../rules/lineup { lane_count }
import ../rules/picture { beat_count }
import ../studio

pub view Playhead() {
  <svg viewBox="0 0 {lane_count} {beat_count}" preserveAspectRatio="none" aria-hidden="true">
    if broadcast.phase is :playing {
      for shake in broadcast.frame.shakes key shake.child {
        lane = studio.lineup.lane_of(shake.child)
        beat = broadcast.row

        // A child finishes her beat even if she's swapped away from her paint, or it's wiped.
        if not studio.piece.picture.is_painted(lane, beat) { continue }
        <rect class="lit-lane" x={lane} width="1" height={broadcast.position}/>
        <rect class="lit-spot" x={lane} y={beat} width="1" height="1" rx="0.2" ry="0.45"/>
      }
    }
    if broadcast.phase is :playing | :paused {
      <line class="playhead" x2={lane_count} y1={broadcast.position} y2={broadcast.position}/>
    }
  </svg>
}
