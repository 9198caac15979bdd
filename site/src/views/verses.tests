import test_tabs { BrowserTab, css, open_tab }
import ../helpers {
  SilentSpeaker, caption, choose_verse, open_my_song, open_page, point_at, swap, verse_on_show,
}
import ../sound/speaker { Speaker }

with test_tabs, Speaker = SilentSpeaker {}

fn disabled_edits(tab: BrowserTab) -> List<Text> { tab.texts(css(".edits button:disabled")) }

fn expect_fish(tab: BrowserTab, clashes: [Int], on_show: Int) {
  expect tab.texts(css(".verse small")) == clashes.map(count => "{count} clashes")
  expect verse_on_show(tab) == "{on_show} of {clashes.size}"
  expect tab.texts(css(".verdict span")) == ["{clashes[on_show - 1]} clashes"]
  expect tab.attribute("Fish", "aria-pressed") == "true"
}

test "verses are added, moved and removed, and each keeps its own clashes" {
  set_time_limit(120s)
  tab = open_page()
  expect_fish(tab, [77], 1)
  expect disabled_edits(tab) == ["Earlier", "Later", "Remove verse"]
  tab.click("Add verse")
  swap(tab, :tuti, :nia)
  expect_fish(tab, [77, 64], 2)
  expect disabled_edits(tab) == ["Later"]

  tab.click("Verse 1, 77 clashes")
  tab.click("Add verse")
  swap(tab, :asep, :euis)
  expect_fish(tab, [77, 76, 64], 2)
  tab.click("Later")
  expect_fish(tab, [77, 64, 76], 3)
  tab.click("Remove verse")
  expect_fish(tab, [77, 64], 2)
  choose_verse(tab, 1)
  tab.click("Undo")
  expect_fish(tab, [77, 64, 76], 3)

  for _ in 0..3 { tab.click("Add verse") }
  expect_fish(tab, [77, 64, 76, 76, 76, 76], 6)
  expect disabled_edits(tab) == ["Add verse", "Later"]
}

test "Shuffle, Low to high, the tune and Bu Ratna concern just the verse on show" {
  tab = open_page()
  tune = tab.attribute(css(".sour"), "d")
  tab.click("Add verse")
  tab.click("Swap Tuti and Nia")
  expect_fish(tab, [77, 64], 2)
  expect tab.attribute(css(".sour"), "d") != tune and not tab.is_visible("Swap Tuti and Nia")
  expect caption(tab).ends_with("Clashes: from 77 to 64.")

  choose_verse(tab, 1)
  expect tab.attribute(css(".sour"), "d") == tune and tab.is_visible("Swap Tuti and Nia")
  expect caption(tab).starts_with("Live from West Java") and tab.is_disabled("Low to high")
  tab.click("Shuffle")
  expect tab.texts(css(".verse small"))[1] == "64 clashes"
  tab.click("Low to high")
  expect_fish(tab, [77, 64], 1)
}

test "moving a verse past its own copy is a step, and choosing a verse isn't" {
  tab = open_page()
  tab.click("Add verse")
  tab.click("Earlier")
  tab.click("Undo")
  expect verse_on_show(tab) == "2 of 2"
  saved = tab.stored(:local, "shelf")
  for number in [1, 2] { choose_verse(tab, number) }
  expect tab.stored(:local, "shelf") == saved
  tab.click("Redo")
  expect verse_on_show(tab) == "1 of 2"
}

test "a stroke is one step, even if the verse changes in the middle of it" {
  tab = open_my_song()
  point_at(tab, 9, 0)
  tab.pointer_down()
  tab.press_in(css("#verse-1"), "enter")
  point_at(tab, 9, 5)
  tab.pointer_up()
  tab.click("Undo")
  expect verse_on_show(tab) == "3 of 3" and tab.count(css(".paint")) == 2
  tab.click("Redo")
  expect verse_on_show(tab) == "1 of 3" and tab.count(css(".paint")) == 3
}

test "the keys keep their place when a verse control disables itself" {
  tab = open_page()
  tab.focus("Add verse")
  for key in "space tab enter".words() { tab.press(key) }
  expect verse_on_show(tab) == "1 of 2" and tab.is_focused(css("#verse-1"))
  for key in "tab space tab tab tab space".words() { tab.press(key) }
  expect verse_on_show(tab) == "1 of 1" and tab.is_focused(css("#verse-1"))
  expect tab.is_visible("Play")
}

// Every spot has paint, so the buttons have their longest figures.
fn open_fullest_song() -> BrowserTab {
  open_tab("/#6{"t".repeat(960)}{"-ABCDEFGHIJKLMNOPQRSTUVWXYZ1234".repeat(6)}")
}

test "at 1280 by 800, the field, the caption and the verse controls are in view together" {
  tab = open_fullest_song()
  tab.resize(1280, 800)
  for part in [".field", ".caption", ".verses"] {
    box = tab.bounding_box(css(part))
    expect 0.0 <= box.y and box.y + box.height <= 800.0
  }
}

test "at 1280 by 800, Higher, Lower and the leaders are in view with the field and the verses" {
  tab = open_fullest_song()
  tab.resize(1280, 800)
  tab.click("Higher")
  for part in ["Higher", "Lower", css(".field"), css(".verses"), css("#board-wait")] {
    box = tab.bounding_box(part)
    expect 0.0 <= box.y and box.y + box.height <= 800.0
  }
}

test "on a phone, every verse control is on the screen, and answers a tap" {
  (tab, width) = (open_fullest_song(), each(360, 390))
  tab.resize(width, 800)
  expect not tab.overflows_horizontally(css("html"))
  boxes = tab.bounding_boxes(css(".verses button, .toolbar button"))
  expect boxes.all(box => 8.0 <= box.x and box.x + box.width <= F64(width - 8))
  for target in [css("#verse-6"), "Earlier", "Remove verse"] { tab.tap(target) }
  expect verse_on_show(tab) == "5 of 5"
  tab.tap("Play song")
  expect verse_on_show(tab) == "1 of 5" and tab.is_visible("Pause")
}

test "the shortcuts still work once Undo has disabled or removed the focused control" {
  tab = open_page()
  tab.click("Add verse")
  tab.focus(each("Remove verse", "Play song", css("#verse-2")))
  tab.press("ctrl+z")
  expect verse_on_show(tab) == "1 of 1"
  tab.press("ctrl+shift+z")
  expect verse_on_show(tab) == "2 of 2"
}
