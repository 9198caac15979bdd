import test_tabs { css }
import ../helpers {
  SilentSpeaker, caption, open_bare_field, open_my_tune, open_page, paint, point_at, shows_paint,
  swap,
}
import ../sound/speaker { Speaker }

with test_tabs, Speaker = SilentSpeaker {}

test "the tune and its clashes follow a swap, while the picture stays" {
  tab = open_bare_field()
  expect tab.texts(css(".verdict")) == ["Silence 0 clashes"]
  paint(tab, 7, 0, 1)
  paint(tab, 8, 1, 1)
  expect tab.texts(css(".verdict")) == ["A song! 1 clash"]
  expect tab.attribute(css(".sweet"), "d") == "M0 22h1v1h-1z"
  expect tab.attribute(css(".sour"), "d") == "M1 22h1v1h-1zM1 21h1v1h-1z"

  swap(tab, :dede, :tuti)
  expect caption(tab).ends_with("Clashes: from 1 to 0.")
  expect tab.attribute(css(".sweet"), "d") == "M0 22h1v1h-1zM1 22h1v1h-1zM1 18h1v1h-1z"
  expect shows_paint(tab, [(7, 0, 2), (8, 1, 1)])
}

test "the verdict on a tune turns after 12 clashes, and again after 30" {
  tab = open_bare_field()
  for (clashes, verdict) in [
    (12, "A song!"), (13, "Coming together"), (30, "Coming together"), (31, "A happy muddle"),
  ] {
    for lane in [7, 8] { paint(tab, lane, 0, clashes - 1) }
    expect tab.texts(css(".verdict")) == ["{verdict} {clashes} clashes"]
  }
}

test "Bu Ratna has no swap for a bare field, or for all thirty on one beat" {
  tab = open_bare_field()
  expect tab.has_text(css(".advice"), "Paint first, and then we'll talk tactics.")
  point_at(tab, 0, 0)
  tab.pointer_down()
  point_at(tab, 29, 0)
  tab.pointer_up()
  expect tab.count(css(".paint")) == 30 and tab.texts(css(".verdict span")) == ["73 clashes"]
  expect tab.has_text(css(".advice"), "No one swap will cut the clashes now.")
  expect tab.is_disabled("No swap to suggest")
}

test "the assistant's swap does what she says" {
  tab = open_bare_field()

  // C4 rubs against D4 for four beats, and then C5 against D5 for two.
  for (lane, first, last) in [(7, 0, 3), (8, 0, 3), (14, 8, 9), (15, 8, 9)] {
    paint(tab, lane, first, last)
  }

  expect tab.texts(css(".verdict span")) == ["6 clashes"]
  advice = tab.texts(css(".advice"))[0]
  tab.click(css(".assistant button"))
  left = tab.texts(css(".verdict span"))[0]
  expect left is "0 clashes" | "2 clashes" and advice.ends_with("It leaves {left}.”")
}

test "a shuffle keeps the picture, and Low to high restores the lineup" {
  tab = open_page()
  expect tab.is_disabled("Low to high")
  tab.click("Shuffle")
  expect tab.attribute("Fish", "aria-pressed") == "true"
  tab.click("Low to high")
  expect tab.is_visible("Asep, C3, lane 1") and tab.is_disabled("Low to high")
}

test "the tune, its clashes and Bu Ratna follow Higher at once" {
  tab = open_my_tune()
  expect tab.has_text(css(".advice"), "I wouldn't change a thing.")
  tab.click("Higher")
  expect tab.texts(css(".verdict span, .verse small")) == ["3 clashes", "3 clashes"]
  expect tab.attribute(css(".sweet"), "d") == "M0 21h1v1h-1zM1 21h1v1h-1zM5 15h1v1h-1z"
  expect tab.attribute(css(".sour"), "d")
    == [2, 3, 4].map(beat => "M{beat} 19h1v1h-1zM{beat} 16h1v1h-1z").join("")
  expect tab.has_text(css(".advice"), "It leaves 0 clashes.")
}

test "the page fits a phone, where children can be swapped by name" {
  tab = open_page()
  tab.resize(360, 740)
  expect not tab.overflows_horizontally(css("html"))
  tab.type("First child", "Siti, C4")
  tab.click("Swap")
  expect tab.is_visible("Siti, C4, lane 30") and tab.is_visible("Euis, D7, lane 8")
}

test "on a phone, Higher and Lower answer a tap, and stay where they are for the next" {
  set_time_limit(120s)
  (tab, width) = (open_my_tune(), each(360, 390))
  tab.resize(width, 800)
  for (button, first) in [("Higher", "Imas, D3"), ("Lower", "Asep, C3"), ("Lower", "Euis, D7")] {
    before = tab.bounding_box(button).y - tab.bounding_box(css("h1")).y
    tab.tap(button)
    box = tab.bounding_box(button)
    expect tab.is_visible("{first}, lane 1")
      and (box.y - tab.bounding_box(css("h1")).y).is_near(before, 1.0)
    expect 8.0 <= box.x and box.x + box.width <= F64(width - 8)
  }
}
