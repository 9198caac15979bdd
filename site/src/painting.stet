// Turns the pointer and the arrow keys into strokes of paint.
import ./broadcast
import ./brush
import ./rules/lineup { lane_count }
import ./rules/picture { Spot, beat_count }
import ./sound/speaker { Speaker }
import ./studio

// Where the brush is, if it's over the field.
pub var cursor: Spot? = none

// The pointer that's painting. Any other finger is ignored until it lifts.
var pointer_id: Int? = none

pub fn press(event: PointerEvent) {
  if event.button != 0 or is_stray(event) { return }
  @pointer_id = event.id
  @cursor = none
  follow(event)
}

pub fn follow(event: PointerEvent) {
  if is_stray(event) { return }
  is_inside = is_on_field(event)
  spot = nearest_spot(event)

  // A stroke that leaves the field goes as far as the edge, but isn't smeared along it.
  if @pointer_id is not none and @cursor != spot and (is_inside or @cursor is not none) {
    paint_to(spot)
  }

  @cursor = if is_inside { spot } else { none }
}

pub fn release(event: PointerEvent) {
  if is_stray(event) { return }
  @pointer_id = none
  studio.finish_step()

  // A phone allows sound when a finger lifts, and not when it lands.
  Speaker.wake()
}

// A stroke goes on from the cursor, so that stays until the stroke ends.
pub fn hide_cursor() {
  if @pointer_id is none { @cursor = none }
}

pub fn press_key(event: KeyEvent) {
  (across, down) = step_for(event.key) else return
  event.prevent_default()
  from = @cursor else Spot { lane: lane_count / 2, beat: beat_count / 2 }
  spot = Spot {
    lane: (from.lane + across).clamp(0, lane_count - 1),
    beat: (from.beat + down).clamp(0, beat_count - 1),
  }

  if event.shift or event.key == "Enter" {
    paint_to(spot)
    studio.finish_step()
  }

  @cursor = spot
}

table step_for(key: Str) -> (Int, Int)? {
  "ArrowLeft"  => (-1, 0)
  "ArrowRight" => (1, 0)
  "ArrowUp"    => (0, -1)
  "ArrowDown"  => (0, 1)
  "Enter"      => (0, 0)
  else         => none
}

fn paint_to(spot: Spot) {
  studio.paint(@cursor else spot, spot)
  if brush.color is not none { broadcast.warm_up(studio.lineup.child_in(spot.lane)) }
}

fn is_stray(event: PointerEvent) -> Bool { @pointer_id is some(id) and id != event.id }

fn is_on_field(event: PointerEvent) -> Bool {
  0.0 <= event.x <= event.width and 0.0 <= event.y <= event.height
}

fn nearest_spot(event: PointerEvent) -> Spot {
  Spot {
    lane: (event.x / event.width * F64(lane_count)).floor().to_int_clamped(0, lane_count - 1),
    beat: (event.y / event.height * F64(beat_count)).floor().to_int_clamped(0, beat_count - 1),
  }
}
