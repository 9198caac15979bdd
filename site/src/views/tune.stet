// The tune as a musician would draw it, with time running across and pitch running up. It's the
// picture with its lanes sorted by note, so it changes with every swap.
import ../broadcast
import ../rules/harmony { clash }
import ../rules/picture { beat_count }
import ../rules/team { Child }
import ../rules/verse { Verse }
import ../studio

pub view Tune() {
  <div class="tune">
    <svg
      viewBox="0 0 {beat_count} {Child.all.size}"
      preserveAspectRatio="none"
      role="img"
      aria-label="The tune, with its clashing notes in red"
    >
      <Notes/>
      if broadcast.phase is :playing | :paused {
        <line x1={broadcast.position} x2={broadcast.position} y2={Child.all.size}/>
      }
    </svg>
  </div>
}

view Notes() {
  <path class="sweet" d={outline(studio.verse, are_clashing: false)}/>
  <path class="sour" d={outline(studio.verse, are_clashing: true)}/>
}

fn outline(verse: Verse, are_clashing: Bool) -> Text {
  var path = ""
  for beat in 0..beat_count {
    players = verse.players_on(beat)
    for child in players {
      if players.any(other => clash(child, other)) != are_clashing { continue }
      path.add("M{beat} {Child.all.size - 1 - Int(child)}h1v1h-1z")
    }
  }

  path
}
