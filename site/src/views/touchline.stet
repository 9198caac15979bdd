// The children, lined up along the top of the field with one at the head of each lane.
import page
import extra/sortable/dragging
import widgets/list_keys
import ../broadcast
import ../coaching
import ../rules/lineup { Lane, lane_count }
import ../rules/team { Child }
import ../studio
import ./figure { Figure }
import ./scenery { Scenery }

pub view Touchline() {
  // The Tab key stops at just this child, and the arrow keys reach the others.
  var tab_stop = Child.asep

  // A song may bring another child to the lane while the pointer rests on it.
  var drop_lane: Lane? = none
  live drop_target = @drop_lane.map(it => studio.lineup.child_in(it))

  // Where the child who's being dragged is, in lanes from the left.
  var carried_to = 0.0
  var was_dragged = false

  // A drag that never leaves the child's lane is only an unsteady click.
  var has_left_lane = false
  var picked_before_drag: Child? = none

  // Where the press began, if it's a finger's.
  var finger_start: dragging.Point? = none

  live drag = dragging.drag<Child>(
    on.lift: lift(value),
    on.follow: follow(),
    on.drop: put_down(),
    on.cancel: coaching.cancel(),
  )

  fn press(child: Child, event: PointerEvent) {
    @was_dragged = false
    if not @drag.begin(child, event.handle, on_handle: true) { return }
    start = dragging.Point { x: event.client_x, y: event.client_y }
    @finger_start = if event.touch { start } else { none }
  }

  // The browser ends a drag with a click, which mustn't pick the child again.
  fn click(child: Child, event: PointerEvent) {
    is_from_keyboard = event.click_count == 0
    if is_from_keyboard or not @was_dragged { coaching.click(child) }
  }

  fn lift(child: Child) {
    // A finger that sets off more up or down than sideways is left to the browser, which scrolls.
    if @finger_start is some(start)
        and (@drag.pointer.y - start.y).abs() > (@drag.pointer.x - start.x).abs() {
      return @drag.stop()
    }

    @was_dragged = true
    @has_left_lane = false
    @picked_before_drag = coaching.picked
    coaching.pick(child)
    follow()
  }

  fn follow() {
    stage = page.rect(".stage") else return
    (x, y) = (@drag.pointer.x - stage.x, @drag.pointer.y - stage.y)
    lanes = x / stage.width * F64(lane_count)
    @carried_to = (lanes - 0.5).clamp(0.0, F64(lane_count - 1))
    @drop_lane = if 0.0 <= y <= stage.height {
      lanes.floor().to_int(0, lane_count - 1)
    } else {
      none
    }

    if @drop_target != coaching.picked { @has_left_lane = true }
  }

  fn put_down() {
    carried = coaching.picked else return
    if @has_left_lane {
      coaching.substitute(carried, @drop_target else carried)
    } else if @picked_before_drag is some(first) {
      coaching.substitute(first, carried)
    }
  }

  fn move_focus(event: KeyEvent) {
    move = list_keys.move_for(event.key, :row) else return
    event.prevent_default()
    from = studio.lineup.lane_of(@tab_stop)
    to = list_keys.item_after(move, from, lane_count, :wrap, _ => true) else return
    Window.focus("child-{studio.lineup.child_in(to).name}")
  }

  <div
    class="touchline"
    class.new-verse={broadcast.song_verse is not none and broadcast.row == 0}
    role="toolbar"
    aria-label="The lineup. Choose two children to swap them."
    on.keydown={move_focus(event)}
    on.touchmove={if @drag.is_lifted { event.prevent_default() }}
  >
    <Scenery/>
    // The markup stays in order of pitch, so that a child slides to a new lane and keeps the focus.
    for child in Child.all {
      <Player
        child={child}
        carried_to={if @drag.is_lifted and coaching.picked == child { @carried_to } else { none }}
        is_target={@drag.is_lifted and coaching.picked is not none and @drop_target == child}
        tabindex={if @tab_stop == child { 0 } else { -1 }}
        on.focus={@tab_stop = child}
        on.pointerdown={press(child, event)}
        on.click={click(child, event)}
      />
    }
  </div>
}

view Player(child: Child, carried_to: F64?, is_target: Bool, ...button) {
  live lane = studio.lineup.lane_of(child)
  live swing = broadcast.frame.swing_of(child)

  <button
    id="child-{child.name}"
    class="plain player degree-{child.degree()} height-{Int(child) * 7 % 4}"
    class.shaking={@swing is not none}
    class.carried={carried_to is not none}
    class.target={is_target}
    style.left="{(carried_to else F64(@lane)) * 100.0 / F64(lane_count)}%"
    aria-label="{child.title}, {child.note_name()}, lane {@lane + 1}"
    aria-pressed={coaching.picked == child}
    ...
  >
    <svg viewBox="-19 0 38 108" aria-hidden="true"><Figure child={child} swing={@swing}/></svg>
    <span class="tag"><b>{child.title}</b><small>{child.note_name()}</small></span>
  </button>
}
