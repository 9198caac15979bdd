import test_tabs { BrowserTab, css, open_blank_tab, open_tab, wait }
import ../helpers { SilentSpeaker, dismiss_warning, opening, paint, says_not_saved }
import ../sound/speaker { Speaker }

with test_tabs, Speaker = SilentSpeaker {}

fn open_with_full_storage() -> BrowserTab {
  tab = open_blank_tab()
  tab.set_storage_full(true)
  tab.visit("/")
  tab.set_frame_rate(12)
  tab
}

fn copy_link(tab: BrowserTab) -> Text {
  tab.click("Copy a link")
  "/#" + ((tab.copied() else "").cut('#').1 else "")
}

test "Not saved stays until my changes are stored, and meanwhile a link keeps the piece" {
  set_time_limit(120s)
  tab = open_with_full_storage()
  tab.click("Clear field")
  expect not says_not_saved(tab)
  paint(tab, 7, 0, 0)
  expect says_not_saved(tab) and tab.has_text(css(".save-notice"), "A link will keep the piece")

  dismiss_warning(tab)
  paint(tab, 9, 2, 2)
  tab.click("Higher")
  wait(1m)
  for width in [390, 1280] {
    tab.resize(width, 800)
    expect says_not_saved(tab) and tab.count(css(".save-notice button")) == 0
  }

  expect opening(tab) == "D4 - F4 - - - - -"
  friend = open_tab(copy_link(tab), browser: "friend")
  friend.set_frame_rate(12)
  expect opening(friend) == "D4 - F4 - - - - -" and says_not_saved(tab)

  tab.set_storage_full(false)
  paint(tab, 11, 4, 4)
  expect not says_not_saved(tab)
  tab.reload()
  expect opening(tab) == "D4 - F4 - A4 - - -"
}
