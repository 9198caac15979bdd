import test_tabs { BoundingBox, BrowserTab, css, wait }
import ../helpers { SilentSpeaker, is_untouched, link_to, open_page, open_phone, sprint }
import ../rules/helpers as samples { piece_of }
import ../rules/picture { Beat }
import ../rules/team { Child }
import ../sound/speaker { Speaker }

with test_tabs, Speaker = SilentSpeaker {}

// Returns where Skip replay is, once the fish's replay has covered the field.
fn play_to_replay(tab: BrowserTab) -> BoundingBox {
  sprint(tab, "Play", time: 8500ms)
  tab.bounding_box("Skip replay")
}

// Clicks or taps a point of the screen.
fn press_at(tab: BrowserTab, is_finger: Bool, x: F64, y: F64) {
  field = tab.bounding_box(css(".field"))
  if is_finger {
    tab.finger_down(css(".field"), x - field.x, y - field.y)
    tab.finger_up()
  } else {
    tab.point_at(css(".field"), x - field.x, y - field.y)
    tab.pointer_down()
    tab.pointer_up()
  }
}

test "a double click or tap on Skip replay paints nothing, and a later one does" {
  set_time_limit(120s)
  is_finger = each(false, true)
  tab = if is_finger { open_phone(390, 844) } else { open_page() }
  button = play_to_replay(tab)
  (x, y) = (button.x + button.width / 2.0, button.y + button.height / 2.0)
  press_at(tab, is_finger, x, y)
  wait(150ms)
  press_at(tab, is_finger, x, y)
  expect tab.count(css(".close-up")) == 0 and is_untouched(tab)
  wait(1s)
  press_at(tab, is_finger, x, y)
  expect tab.is_enabled("Undo") and tab.attribute("Fish", "aria-pressed") == "false"
}

test "just a press where Skip replay was, within half a second, leaves the picture alone" {
  set_time_limit(300s)
  (is_finger, brush) = (each(false, true), each("Sky", "Eraser"))
  tab = if is_finger { open_phone(390, 844) } else { open_page() }

  // There's paint all around the button, so that either brush would change it.
  corner = Child.all[15..].map(child => (child, Beat(0), Beat(12)))
  tab.visit(link_to(piece_of(corner + [(:asep, 31, 31)])))
  tab.click(brush)
  _ = play_to_replay(tab)

  // A place is given in the button's own widths and heights.
  within = [(0.5, 0.5), (0.02, 0.03), (0.98, 0.03), (0.02, 0.97), (0.98, 0.97)]
  for (across, down) in within[..] + [(-0.1, 0.5), (0.5, 1.2)] {
    for delay in [0ms, 450ms, 550ms] {
      (button, before) = (tab.bounding_box("Skip replay"), tab.stored(:local, "shelf"))
      press_at(tab, is_finger, button.x + button.width / 2.0, button.y + button.height / 2.0)
      wait(delay)
      press_at(tab, is_finger, button.x + button.width * across, button.y + button.height * down)

      has_changed = tab.stored(:local, "shelf") != before
      is_ignored = within.has((across, down)) and delay < 500ms
      expect (across, down, delay, has_changed) == (across, down, delay, not is_ignored)
      if has_changed { tab.press("ctrl+z") }
      tab.click("Replay Asep")
      wait(600ms)
    }
  }
}

test "a finger that presses Skip replay from just beside it can tap there again" {
  set_time_limit(120s)
  tab = open_phone(390, 844)
  button = play_to_replay(tab)
  for _ in 0..2 {
    press_at(tab, true, button.x - 4.0, button.y + button.height / 2.0)
    expect tab.count(css(".close-up")) == 0 and is_untouched(tab)
    wait(150ms)
  }
}

test "after a key presses Skip replay, a click where it was paints nothing" {
  set_time_limit(120s)
  tab = open_page()
  button = play_to_replay(tab)
  tab.press_in("Skip replay", "enter")
  press_at(tab, false, button.x + 5.0, button.y + 5.0)
  expect tab.count(css(".close-up")) == 0 and is_untouched(tab)
}
