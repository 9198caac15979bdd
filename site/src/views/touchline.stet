// The children, lined up along the top of the field with one at the head of each lane.
import widgets/list_keys
import ../broadcast
import ../coaching
import ../gesture
import ../rules/lineup { lane_count }
import ../rules/team { Child }
import ../studio
import ./figure { Figure }
import ./scenery { Scenery }

pub view Touchline() {
  // The Tab key stops at just this child, and the arrow keys reach the others.
  var tab_stop = Child.asep

  fn move_focus(event: KeyEvent) {
    move = list_keys.move_for(event.key, :row) else return
    event.prevent_default()
    from = studio.lineup.lane_of(@tab_stop)
    to = list_keys.item_after(move, from, lane_count, :wrap, _ => true) else return
    Window.focus("child-{studio.lineup.child_in(to).name}")
  }

  <div
    class="touchline"
    class.new-verse={broadcast.song_verse is not none and broadcast.row == 0}
    role="toolbar"
    aria-label="The lineup. Choose two children to swap them."
    on.keydown={move_focus(event)}
    on.touchmove={if gesture.is_dragging { event.prevent_default() }}
  >
    <Scenery/>
    // The markup stays in order of pitch, so that a child slides to a new lane and keeps the focus.
    for child in Child.all {
      <Player
        child={child}
        carried_to={if coaching.picked == child { gesture.carried_to } else { none }}
        is_target={gesture.target == child}
        tabindex={if @tab_stop == child { 0 } else { -1 }}
        on.focus={@tab_stop = child}
        on.pointerdown={gesture.press(child, event)}
        on.click={gesture.click(child, event)}
      />
    }
  </div>
}

view Player(child: Child, carried_to: F64?, is_target: Bool, ...button) {
  live lane = studio.lineup.lane_of(child)
  live swing = broadcast.frame.swing_of(child)

  <button
    id="child-{child.name}"
    class="plain player degree-{child.degree()} height-{Int(child) * 7 % 4}"
    class.shaking={@swing is not none}
    class.carried={carried_to is not none}
    class.target={is_target}
    style.left="{(carried_to else F64(@lane)) * 100.0 / F64(lane_count)}%"
    aria-label="{child.title}, {child.note_name()}, lane {@lane + 1}"
    aria-pressed={coaching.picked == child}
    ...
  >
    <svg viewBox="-19 0 38 108" aria-hidden="true"><Figure child={child} swing={@swing}/></svg>
    <span class="tag"><b>{child.title}</b><small>{child.note_name()}</small></span>
  </button>
}
