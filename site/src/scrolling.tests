// What a finger does to the page, in a real browser's layout.
import random
import test_tabs { BoundingBox, BrowserTab, css, wait }
import ./helpers { SilentSpeaker, is_untouched, open_phone, player, shows_paint }
import ./rules/team { Child }
import ./sound/speaker { Speaker }

with test_tabs, Speaker = SilentSpeaker {}

fn scrolled(tab: BrowserTab) -> F64 { -tab.bounding_box(css("html")).y }

fn scroll_to(tab: BrowserTab, top: F64) { tab.scroll_by(css("html"), 0.0, top - scrolled(tab)) }

// Swipes from a point of the screen, and returns how far down the page that went.
fn swipe(tab: BrowserTab, from: (F64, F64), by: (F64, F64)) -> F64 {
  before = scrolled(tab)
  tab.finger_down(css("html"), from.0, before + from.1)
  tab.finger_move(css("html"), from.0 + by.0, before + from.1 + by.1)
  tab.finger_up()
  scrolled(tab) - before
}

test "a phone that's held sideways scrolls from top to bottom and back, along its right edge" {
  set_time_limit(300s)
  (width, height) = each((844, 390), (844, 340), (667, 375), (932, 430))
  tab = open_phone(width, height)
  bottom = tab.bounding_box(css("html")).height - F64(height)

  // This is the side of a 44-pixel strip that's nearest to the field.
  from = (F64(width - 44), F64(height) / 2.0)
  while scrolled(tab) < bottom - 1.0 { expect swipe(tab, from, (0.0, -150.0)) > 0.0 }
  while scrolled(tab) > 0.0 { expect swipe(tab, from, (0.0, 150.0)) < 0.0 }
  expect is_untouched(tab)
}

test "a stroke that begins on the field paints in any direction, and doesn't scroll" {
  set_time_limit(120s)
  (width, height) = each((844, 390), (390, 844))
  (tab, field) = (open_phone(width, height), css(".picture"))
  tab.tap("Clear field")
  scroll_to(tab, scrolled(tab) + tab.bounding_box(field).y - 10.0)
  before = scrolled(tab)
  for (from, to, streaks) in [
    ((7.5, 2.5), (7.5, 9.5), 1),
    ((12.5, 9.5), (12.5, 2.5), 2),
    ((20.5, 4.5), (23.5, 4.5), 6),
  ] {
    tab.finger_down(field, from.0, from.1)
    tab.finger_move(field, to.0, to.1)
    tab.finger_up()
    expect tab.count(css(".paint")) == streaks and scrolled(tab) == before
  }

  expect shows_paint(tab, [(7, 2, 8), (12, 2, 8), (20, 4, 1), (21, 4, 1), (22, 4, 1), (23, 4, 1)])
}

// Expects a corner of the screen, 44 pixels each way, from all of which a finger scrolls.
fn expect_place_to_scroll(tab: BrowserTab, width: F64, height: F64) {
  // Chromium gives the field a broad fingertip that lands up to 16 pixels outside it.
  field = tab.bounding_box(css(".picture"))
  reach = BoundingBox {
    x: field.x - 16.0,
    y: field.y - 16.0,
    width: field.width + 32.0,
    height: field.height + 32.0,
  }

  places = [width - 44.0, 0.0]
    .flat_map(x => [height - 44.0, 0.0].map(y => BoundingBox { x, y, width: 44.0, height: 44.0 }))
    .filter(place => not place.overlaps(reach))
  expect (width, height, places.is_empty()) == (width, height, false)

  (top, way) = (scrolled(tab), if places[0].y > 0.0 { -60.0 } else { 60.0 })
  for (across, down) in [(1.0, 1.0), (43.0, 1.0), (1.0, 43.0), (43.0, 43.0)] {
    expect swipe(tab, (places[0].x + across, places[0].y + down), (0.0, way)) * way < 0.0
    scroll_to(tab, top)
  }
}

// How far to scroll so that the field is in the middle of the screen, and leaves the least room.
fn field_centered(tab: BrowserTab, height: F64) -> F64 {
  field = tab.bounding_box(css(".picture"))
  scrolled(tab) + field.y + (field.height - height) / 2.0
}

test "at any size, and scrolled anywhere, there's a place where a finger only scrolls" {
  set_time_limit(300s)
  tab = open_phone(320, 320)
  var rng = random.new(each(1, 2))
  for _ in 0..8 {
    (width, height) = (320 + rng.below(900), 320 + rng.below(400))
    tab.resize(width, height)

    // A test's finger can't leave the screen, so the page needs a little room to move either way.
    bottom = tab.bounding_box(css("html")).height - F64(height)
    for top in [field_centered(tab, F64(height)), 10.0 + (bottom - 20.0) * rng.float()] {
      scroll_to(tab, top)
      expect_place_to_scroll(tab, F64(width), F64(height))
    }
  }

  expect is_untouched(tab)
}

test "at the edges of each layout, there's a place to scroll from, and the verse controls fit" {
  set_time_limit(300s)
  (tab, width) = (open_phone(320, 320), each(320, 321, 640, 641, 1080, 1081))
  for height in [320, 480, 601] {
    tab.resize(width, height)
    scroll_to(tab, field_centered(tab, F64(height)))
    expect_place_to_scroll(tab, F64(width), F64(height))
    expect not tab.overflows_horizontally(css(".verses"))
  }

  expect is_untouched(tab)
}

fn middle_of(tab: BrowserTab, child: Child) -> (F64, F64) {
  box = tab.bounding_box(player(child))
  (box.x + box.width / 2.0, box.y + box.height / 2.0)
}

fn picked(tab: BrowserTab) -> List<Text> { tab.texts(css(".player[aria-pressed=true] b")) }

test "a swipe down from a child scrolls, and a sideways drag or two taps still swap" {
  set_time_limit(120s)
  tab = open_phone(390, 844)
  scroll_to(tab, 120.0)
  expect swipe(tab, middle_of(tab, :siti), (10.0, 100.0)) < 0.0
  expect picked(tab).is_empty() and is_untouched(tab)

  siti = middle_of(tab, :siti)
  expect swipe(tab, siti, (middle_of(tab, :eman).0 - siti.0, 0.0)) == 0.0
  expect tab.is_visible("Siti, C4, lane 13") and tab.is_visible("Eman, A4, lane 8")
  wait(1s)
  tab.tap(player(:asep))
  tab.tap(player(:imas))
  expect tab.is_visible("Asep, C3, lane 2") and tab.is_visible("Imas, D3, lane 1")
}

test "on the smallest screen, the children may be the only place to scroll from" {
  set_time_limit(120s)
  tab = open_phone(320, 320)
  scroll_to(tab, 132.0)
  expect_place_to_scroll(tab, 320.0, 320.0)
  expect is_untouched(tab)
}

// Each way is a step across and a step down. They go round the compass, close by every diagonal.
const ways: List<(F64, F64)> = [(0.0, 1.0), (0.8, 1.0), (1.0, 0.8), (1.0, 0.0)].flat_map(
  ((x, y)) => [(x, y), (y, -x), (-x, -y), (-y, x)]
)

test "the way that a finger sets off decides between scrolling and dragging, wherever it ends" {
  set_time_limit(300s)
  (tab, has_picked) = (open_phone(390, 844), each(false, true))
  for (across, down) in ways {
    if has_picked and picked(tab).is_empty() { tab.tap(player(:asep)) }
    scroll_to(tab, 80.0)
    (from, over_dede) = (middle_of(tab, :yadi), middle_of(tab, :dede))
    tab.finger_down(css("html"), from.0, 80.0 + from.1)
    tab.finger_move(css("html"), from.0 + across * 40.0, 80.0 + from.1 + down * 40.0)
    has_scrolled = scrolled(tab) != 80.0
    tab.finger_move(css("html"), over_dede.0, scrolled(tab) + over_dede.1)
    tab.finger_up()

    expect (across, down, has_scrolled) == (across, down, down.abs() > across.abs())
    if has_scrolled {
      expect picked(tab) == if has_picked { ["Asep"] } else { [] }
      expect tab.is_disabled("Low to high") and tab.is_disabled("Undo")
    } else {
      expect tab.is_visible("Yadi, C5, lane 9") and picked(tab).is_empty()
      tab.press("ctrl+z")
      wait(1s)
    }
  }
}
