// The children, lined up along the top of the field with one at the head of each lane.
import ../broadcast
import ../rules/lineup { lane_count }
import ../rules/team { Child }
import ../studio
import ./figure { Figure }
import ./scenery { Scenery }

pub view Touchline() {
  <div class="touchline" role="group" aria-label="The lineup">
    <Scenery/>
    for child in Child.all { <Player child={child}/> }
  </div>
}

view Player(child: Child) {
  live lane = studio.piece.lineup.lane_of(child)
  live swing = broadcast.frame.swing_of(child)

  <button
    class="plain player degree-{child.degree()} height-{Int(child) * 7 % 4}"
    class.shaking={@swing is not none}
    style.left="{F64(@lane) * 100.0 / F64(lane_count)}%"
    aria-label="{child.title}, {child.note_name()}, lane {@lane + 1}"
  >
    <svg viewBox="-19 0 38 108" aria-hidden="true"><Figure child={child} swing={@swing}/></svg>
    <span class="tag"><b>{child.title}</b><small>{child.note_name()}</small></span>
  </button>
}
