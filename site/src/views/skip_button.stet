// Skip replay lies over the field, and goes at the first click. So the second half of a double
// click lands on the field, which asks here whether to ignore it.
import page { Rect }
import ../broadcast

const double_click_ms = 500.0

// A browser gives a button a touch that misses it by up to this many pixels.
const finger_reach = 16.0

// Where on the screen the button was when it was last pressed, and when that was.
data Skip { area: Rect, time_stamp: F64 }

var last_skip: Skip? = none

pub fn is_second_click(event: PointerEvent) -> Bool {
  first = @last_skip else return false
  event.time_stamp - first.time_stamp < double_click_ms and is_within(first.area, event)
}

pub view SkipButton() {
  // After a miss, the second tap of a pair is likely to be outside the button too.
  var margin = 0.0

  fn press(event: PointerEvent) {
    @margin = if is_within(button_area(event, 0.0), event) { 0.0 } else { finger_reach }
  }

  fn skip(event: PointerEvent) {
    @last_skip = Skip { area: button_area(event, @margin), time_stamp: event.time_stamp }
    broadcast.skip_replay()
  }

  <button class="small" on.pointerdown={press(event)} on.click={skip(event)}>"Skip replay"</button>
}

fn button_area(event: PointerEvent, margin: F64) -> Rect {
  Rect {
    x: event.client_x - event.x - margin,
    y: event.client_y - event.y - margin,
    width: event.width + 2.0 * margin,
    height: event.height + 2.0 * margin,
  }
}

fn is_within(area: Rect, event: PointerEvent) -> Bool {
  area.x <= event.client_x <= area.x + area.width
    and area.y <= event.client_y <= area.y + area.height
}
