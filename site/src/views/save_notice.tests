import test_tabs { BrowserTab, css, open_blank_tab, open_tab, wait }
import ../helpers {
  SilentSpeaker, copied_link, open_page, open_streak, opening, paint, point_at, shows_paint, swap,
}
import ../saving_helpers { dismiss_warning, open_other_piece, other_pictures, says_not_saved }
import ../sound/speaker { Speaker }

with test_tabs, Speaker = SilentSpeaker {}

fn open_with_full_storage() -> BrowserTab {
  tab = open_blank_tab()
  tab.set_storage_full(true)
  tab.visit("/")
  tab.set_frame_rate(12)
  tab
}

test "Not saved stays until my changes are stored, and meanwhile a link keeps the piece" {
  set_time_limit(120s)
  tab = open_with_full_storage()
  tab.click("Clear field")
  expect not says_not_saved(tab)
  paint(tab, 7, 0, 0)
  expect says_not_saved(tab) and tab.has_text(css(".save-notice"), "A link will keep the piece")

  dismiss_warning(tab)
  paint(tab, 9, 2, 2)
  tab.click("Higher")
  wait(1m)
  for width in [390, 1280] {
    tab.resize(width, 800)
    expect says_not_saved(tab) and tab.count(css(".save-notice button")) == 0
  }

  expect opening(tab) == "D4 - F4 - - - - -"
  friend = open_tab(copied_link(tab), browser: "friend")
  friend.set_frame_rate(12)
  expect opening(friend) == "D4 - F4 - - - - -" and says_not_saved(tab)

  tab.set_storage_full(false)
  paint(tab, 11, 4, 4)
  expect not says_not_saved(tab)
  tab.reload()
  expect opening(tab) == "D4 - F4 - A4 - - -"
}

test "only opening a piece neither brings on Not saved nor takes it away" {
  set_time_limit(120s)
  tab = open_streak()
  link = copied_link(tab)
  tab.set_storage_full(true)
  tab.click("Kite")
  tab.visit(link)
  for _ in 0..2 { tab.press("ctrl+z") }
  expect shows_paint(tab, [(0, 0, 4)]) and not says_not_saved(tab)

  dismiss_warning(tab)
  paint(tab, 1, 0, 0)
  tab.press("ctrl+z")
  tab.press("ctrl+shift+z")
  dismiss_warning(tab)
  tab.click("Kite")
  expect says_not_saved(tab)
  tab.press("ctrl+z")
  expect says_not_saved(tab)
}

test "Not saved goes once there's room, even if I made that by clearing the site's data" {
  set_time_limit(120s)
  tab = open_streak()
  tab.set_storage_full(true)
  paint(tab, 1, 0, 0)
  tab.set_storage_full(false)
  tab.store(:local, "shelf", none)
  expect says_not_saved(tab)
  paint(tab, 2, 0, 0)
  expect not says_not_saved(tab)
  tab.reload()
  expect shows_paint(tab, [(0, 0, 4), (1, 0, 1), (2, 0, 1)])
}

test "Not saved goes even if another tab has saved meanwhile, and both tabs' work is kept" {
  set_time_limit(120s)
  (first, second) = (open_streak(), open_page())
  if each(false, true) {
    second.click("Clear field")
    paint(second, 0, 0, 3)
  }

  first.set_storage_full(true)
  paint(first, 1, 0, 0)
  first.set_storage_full(false)
  paint(second, 5, 0, 0)

  // Storage may be full again at the next try.
  first.set_storage_full(each(false, true))
  paint(first, 1, 1, 1)
  first.set_storage_full(false)
  paint(first, 1, 2, 2)
  expect not says_not_saved(first) and shows_paint(second, [(0, 0, 4), (5, 0, 1)])

  first.reload()
  expect shows_paint(first, [(0, 0, 4), (1, 0, 3)])
  expect other_pictures(first) == [2]
  open_other_piece(first, 1)
  expect shows_paint(first, [(0, 0, 4), (5, 0, 1)])
}

test "Not saved covers no paint or control, and doesn't move the field" {
  set_time_limit(120s)
  (width, height) = each((1280, 800), (844, 390), (390, 844), (320, 320))
  tab = open_with_full_storage()
  tab.resize(width, height)
  point_at(tab, 0, 0)
  field = tab.bounding_box(css(".picture"))
  paint(tab, 0, 0, 0)
  expect tab.bounding_box(css(".picture")) == field

  box = tab.bounding_box(css(".save-notice p"))
  expect 0.0 <= box.x and box.x + box.width <= F64(width)
  expect tab.bounding_boxes(css(".picture, .caption, main button")).all(it => not it.overlaps(box))
}

test "at 1280 by 800, Not saved leaves the verse controls in view beside a long caption" {
  tab = open_with_full_storage()
  swap(tab, :asep, :euis)
  box = tab.bounding_box(css(".verses"))
  expect says_not_saved(tab) and box.y + box.height <= 800.0
}
