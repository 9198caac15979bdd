// The field, which is drawn with a unit for each lane across and a unit for each beat down.
import ../broadcast
import ../painting
import ../rules/highlights { dashed_line }
import ../rules/lineup { lane_count }
import ../rules/picture { Picture, beat_count }
import ../studio
import ./close_up { CloseUp }
import ./playhead { Playhead }
import ./skip_button

pub view Field() {
  // In a song, only the last verse can earn a replay.
  live has_line = broadcast.song_verse is none or broadcast.song_verse == broadcast.verses - 1

  <div class="field">
    if @has_line {
      <p class="hint" style.top="{dashed_line * 100 / beat_count}%">
        "A child whose only note is past this line gets a replay"
      </p>
    }
    <svg
      class="picture"
      viewBox="0 0 {lane_count} {beat_count}"
      preserveAspectRatio="none"
      role="application"
      aria-label="The field. The arrow keys move the brush, and Enter paints."
      tabindex="0"
      on.pointerdown={if not skip_button.is_second_click(event) { painting.press(event) }}
      on.pointermove={painting.follow(event)}
      on.pointerup={painting.release(event)}
      on.pointercancel={painting.release(event)}
      on.pointerleave={painting.hide_cursor()}
      on.blur={painting.hide_cursor()}
      on.keydown={painting.press_key(event)}
    >
      <Grass has_line={@has_line}/>
      <Paint picture={studio.piece.picture}/>
      <Cursor/>
    </svg>
    if studio.piece.picture.is_blank() {
      <p class="invitation">"Thirty children are looking at you." <br/> "Paint them something."</p>
    }
    <Playhead/>
    if broadcast.phase is :replay(replay, _) { <CloseUp replay={replay}/> }
  </div>
}

view Grass(has_line: Bool) {
  for beat in 0..beat_count by 8 {
    <rect class="mown" y={beat} width={lane_count} height="4"/>
  }
  if has_line {
    <path class="home-straight" d="M 0 {dashed_line} H {lane_count}"/>
  }
  for lane in 1..lane_count { <path class="lane-line" d="M {lane} 0 V {beat_count}"/> }
}

pub view Paint(picture: Picture) {
  for streak in picture.streaks() key (streak.lane, streak.first_beat) {
    <rect
      class="paint"
      x={streak.lane}
      y={streak.first_beat}
      width="1"
      height={streak.beats}
      rx="0.2"
      ry="0.45"
      fill={streak.color.css}
    />
  }
}

view Cursor() {
  if painting.cursor is some(spot) {
    <rect class="cursor-lane" x={spot.lane} width="1" height={spot.beat}/>
    <rect class="cursor" x={spot.lane} y={spot.beat} width="1" height="1" rx="0.2" ry="0.45"/>
  }
}
