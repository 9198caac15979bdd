// Turns a press on a child into a click, a swap, a scroll or nothing.
import page
import extra/sortable/dragging { Point }
import ./coaching
import ./rules/lineup { Lane, lane_count }
import ./rules/team { Child }
import ./studio

// How far the latest press has got. It begins as `still`, and turns into one of the others once it
// has moved a few pixels.
type Gesture =
  // This ends as a click. It holds where the press began, if that's a finger's.
  | still(Point?)
  // The browser has it. That scrolls, or sends a click if the finger slipped too little.
  | scroll
  // This ends as `put_down` decides, unless it's called off.
  | carry(Carry)

// The child who's being carried is the one who's picked.
data Carry {
  picked_before: Child?,
  // Where she is, in lanes from the left.
  left: F64 = 0.0,
  // The lane that she's over. A song may bring another child to it while the pointer rests there.
  lane: Lane? = none,
  has_left_own_lane: Bool = false,
  // The browser ends a drag with a click, which mustn't pick the child again.
  swallows_click: Bool = true,
}

var gesture: Gesture = :still(none)

live drag = dragging.drag<Child>(
  on.lift: set_off(value),
  on.follow: follow(),
  on.drop: put_down(),
  on.cancel: coaching.cancel(),
)

pub live is_dragging = @drag.is_lifted

live in_hand = if @drag.is_lifted and coaching.picked is not none and @gesture is :carry(carry) {
  carry
} else {
  none
}

// Where the picked child is being carried, and whose place she would take.
pub live carried_to = @in_hand?.left
pub live target = if @in_hand is some(carry) { carry.target() } else { none }

fn Carry.target(self) -> Child? { @lane.map(it => studio.lineup.child_in(it)) }

pub fn press(child: Child, event: PointerEvent) {
  if @drag.begin(child, event.handle, on_handle: true) {
    start = Point { x: event.client_x, y: event.client_y }
    @gesture = :still(if event.touch { start } else { none })
  } else if edit @gesture is :carry(carry) {
    // This press can't drag, as with a second pointer, but its own click counts.
    carry.swallows_click = false
  }
}

fn set_off(child: Child) {
  if @gesture is :still(some(finger)) and is_up_or_down(finger, @drag.pointer) {
    @gesture = :scroll
    @drag.stop()
  } else {
    @gesture = :carry(Carry { picked_before: coaching.picked })
    coaching.pick(child)
    follow()
  }
}

fn is_up_or_down(from: Point, to: Point) -> Bool { (to.y - from.y).abs() > (to.x - from.x).abs() }

fn follow() {
  stage = page.rect(".stage") else return
  (x, y) = (@drag.pointer.x - stage.x, @drag.pointer.y - stage.y)
  lanes = x / stage.width * F64(lane_count)
  if edit @gesture is :carry(carry) {
    carry.left = (lanes - 0.5).clamp(0.0, F64(lane_count - 1))
    carry.lane = if 0.0 <= y <= stage.height {
      lanes.floor().to_int(0, lane_count - 1)
    } else {
      none
    }

    if carry.target() != coaching.picked { carry.has_left_own_lane = true }
  }
}

fn put_down() {
  (:carry(carry), some(carried)) = (@gesture, coaching.picked) else return
  if carry.has_left_own_lane {
    // If she's dropped on nobody, or back in her own lane, this only calls the swap off.
    coaching.substitute(carried, carry.target() else carried)
  } else if carry.picked_before is some(first) {
    // It was only an unsteady click, and the second of a swap. After a first, she stays picked.
    coaching.substitute(first, carried)
  }
}

pub fn click(child: Child, event: PointerEvent) {
  is_from_keyboard = event.click_count == 0
  ends_drag = @gesture is :carry(carry) and carry.swallows_click
  if is_from_keyboard or not ends_drag { coaching.click(child) }
}
