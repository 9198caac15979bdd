import test_tabs { css, role }
import ./helpers {
  SilentSpeaker, link_to, open_bare_field, open_page, paint, player, point_at, shows_paint, sprint,
  swap,
}
import ./rules/piece { Piece }
import ./rules/starters { Starter }
import ./sound/speaker { Speaker }

with test_tabs, Speaker = SilentSpeaker {}

test "Space plays and pauses, but still presses a button that the keys have reached" {
  tab = open_page()
  tab.press("space")
  expect tab.is_visible("Pause")
  tab.press("space")
  tab.press_in("Kite", "space")
  expect tab.is_visible("Resume") and tab.attribute("Kite", "aria-pressed") == "true"

  tab.click("Shuffle")
  tab.press("space")
  expect tab.is_visible("Pause")
}

test "Space plays the new tune after a swap" {
  tab = open_page()
  if each("click", "drag") == "drag" {
    tab.drag(player(:asep), player(:euis))
  } else {
    swap(tab, :asep, :euis)
  }

  tab.press("space")
  expect tab.is_visible("Pause") and tab.count(css(".player[aria-pressed=true]")) == 0
}

test "Space chooses a replay from a menu that was opened by a click" {
  set_time_limit(120s)
  tab = open_bare_field()
  paint(tab, 0, 24, 24)
  paint(tab, 7, 31, 31)
  sprint(tab, "Play", time: 8s)
  tab.click("Skip replay")
  tab.click("2 replays")
  tab.press("end")
  tab.press("space")
  expect tab.texts(css(".count h2")) == ["Asep"]
}

test "whichever part of the page was clicked, Space plays" {
  set_time_limit(120s)
  tab = open_page()
  parts = [
    "Kite", "Sprint", css("[aria-label=Sky]"), css(".picture"), css(".assistant button"), "Shuffle",
    "Higher", "Lane", css("h1"), player(:siti),
  ]
  for part in parts {
    // Down only scrolls or moves the brush, so the focus stays where the click put it.
    for keys in ["space", "down space"] {
      tab.click(part)
      for key in keys.words() { tab.press(key) }
      expect (part, keys, tab.texts(css(".play"))) == (part, keys, ["Pause"])
      tab.click(css(".play"))
    }
  }
}

test "whichever key has moved the focus since a click, Space presses what it reached" {
  set_time_limit(120s)
  tab = open_page()
  tab.click("Shuffle")
  tab.visit(link_to(Piece(Starter.bicycle.picture())))
  tab.click("Shuffle")
  for (part, keys) in [
    ("My other pieces", "up down home end"),
    (player(:siti), "left right home end"),
    ("Shuffle", "tab"),
  ] {
    for key in keys.words() {
      tab.click(part)
      before = tab.stored(:local, "shelf")
      tab.press(key)
      tab.press("space")
      expect (part, key, tab.texts(css(".play"))) == (part, key, ["Play"])

      // The menu's last item asks whether to delete a piece.
      if part == "My other pieces" and key is "up" | "end" {
        tab.click("Cancel")
      } else {
        expect tab.stored(:local, "shelf") != before
      }
    }
  }
}

test "Escape calls off a swap, even in the middle of a drag" {
  tab = open_page()
  tab.click(player(:asep))
  tab.press("escape")
  expect tab.attribute(player(:asep), "aria-pressed") == "false"

  tab.hover(player(:asep))
  tab.pointer_down()
  tab.point_at(player(:siti), 10.0, 40.0)
  expect tab.count(css(".carried")) == 1
  tab.press("escape")
  tab.pointer_up()
  expect tab.is_disabled("Undo") and tab.count(css(".player:is([aria-pressed=true], .target)")) == 0
}

test "Undo in the middle of a stroke takes back just that stroke" {
  tab = open_bare_field()
  point_at(tab, 3, 0)
  tab.pointer_down()
  point_at(tab, 3, 4)
  tab.press("ctrl+z")
  tab.pointer_up()
  expect shows_paint(tab, [])
  tab.press("ctrl+shift+z")
  expect shows_paint(tab, [(3, 0, 5)])
}

test "the keys reach Higher and Lower, and can press them again and again" {
  tab = open_page()
  tab.focus("Shuffle")
  for key in "tab enter space".words() { tab.press(key) }
  expect tab.is_focused("Higher") and tab.is_visible("Jaja, E3, lane 1")
  for key in "tab space enter space".words() { tab.press(key) }
  expect tab.is_focused("Lower") and tab.is_visible("Euis, D7, lane 1") and tab.is_visible("Play")
}

test "the help lists the shortcuts, and explains Higher and Lower" {
  tab = open_page()
  tab.click("How to play")
  expect tab.has_text(role(:dialog), "Play or pause")
  expect tab.has_text(role(:dialog), "Higher and Lower move this verse one step")
  tab.click("Back to the field")
  expect tab.count(role(:dialog)) == 0
}

test "at 1280 by 800, the whole of the help is in view" {
  tab = open_page()
  tab.resize(1280, 800)
  tab.click("How to play")
  frame = tab.bounding_box(role(:dialog))
  for part in [css("dialog h2"), "Back to the field"] {
    box = tab.bounding_box(part)
    expect frame.y <= box.y and box.y + box.height <= min(frame.y + frame.height, 800.0)
  }
}
