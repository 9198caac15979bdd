// What a finger does to the page, in a real browser's layout.
import test_tabs { BrowserTab, css }
import ./helpers { SilentSpeaker, is_untouched, open_phone, shows_paint }
import ./sound/speaker { Speaker }

with test_tabs, Speaker = SilentSpeaker {}

fn scrolled(tab: BrowserTab) -> F64 { -tab.bounding_box(css("html")).y }

fn scroll_to(tab: BrowserTab, top: F64) { tab.scroll_by(css("html"), 0.0, top - scrolled(tab)) }

// Swipes from a point of the screen, and returns how far down the page that went.
fn swipe(tab: BrowserTab, from: (F64, F64), by: (F64, F64)) -> F64 {
  before = scrolled(tab)
  tab.finger_down(css("html"), from.0, before + from.1)
  tab.finger_move(css("html"), from.0 + by.0, before + from.1 + by.1)
  tab.finger_up()
  scrolled(tab) - before
}

test "a phone that's held sideways scrolls from top to bottom and back, along its right edge" {
  set_time_limit(300s)
  (width, height) = each((844, 390), (844, 340), (667, 375), (932, 430))
  tab = open_phone(width, height)
  bottom = tab.bounding_box(css("html")).height - F64(height)

  // This is the side of a 44-pixel strip that's nearest to the field.
  from = (F64(width - 44), F64(height) / 2.0)
  while scrolled(tab) < bottom - 1.0 { expect swipe(tab, from, (0.0, -150.0)) > 0.0 }
  while scrolled(tab) > 0.0 { expect swipe(tab, from, (0.0, 150.0)) < 0.0 }
  expect is_untouched(tab)
}

test "a stroke that begins on the field paints in any direction, and doesn't scroll" {
  set_time_limit(120s)
  (width, height) = each((844, 390), (390, 844))
  (tab, field) = (open_phone(width, height), css(".picture"))
  tab.tap("Clear field")
  scroll_to(tab, scrolled(tab) + tab.bounding_box(field).y - 10.0)
  before = scrolled(tab)
  for (from, to, streaks) in [
    ((7.5, 2.5), (7.5, 9.5), 1),
    ((12.5, 9.5), (12.5, 2.5), 2),
    ((20.5, 4.5), (23.5, 4.5), 6),
  ] {
    tab.finger_down(field, from.0, from.1)
    tab.finger_move(field, to.0, to.1)
    tab.finger_up()
    expect tab.count(css(".paint")) == streaks and scrolled(tab) == before
  }

  expect shows_paint(tab, [(7, 2, 8), (12, 2, 8), (20, 4, 1), (21, 4, 1), (22, 4, 1), (23, 4, 1)])
}
