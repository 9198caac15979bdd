import test_tabs { css, open_blank_tab, open_tab }
import ./helpers { SilentSpeaker, open_bare_field, open_page, paint, player, shows_paint }
import ./sound/speaker { Speaker }

with test_tabs, Speaker = SilentSpeaker {}

test "the picture and the lineup outlast a reload" {
  tab = open_bare_field()
  paint(tab, 3, 2, 9)
  tab.click(player(:asep))
  tab.click(player(:euis))
  tab.reload()
  expect shows_paint(tab, [(3, 2, 8)]) and tab.is_visible("Euis, D7, lane 1")
}

test "a damaged save gives way to the fish" {
  tab = open_blank_tab()
  tab.store(:local, "piece", `"nonsense"`)
  tab.visit("/")
  expect tab.attribute("Fish", "aria-pressed") == "true"
}

test "two tabs build on each other's changes" {
  (first, second) = (open_page(), open_page())
  first.click("Kite")
  second.click("Shuffle")
  expect first.attribute("Kite", "aria-pressed") == "true" and first.is_enabled("Low to high")
}

test "a link shows a friend the piece, and replaces her own only once she changes it" {
  tab = open_page()
  tab.click("Kite")
  tab.click(player(:asep))
  tab.click(player(:euis))
  tab.click("Copy a link")
  link = "/#" + ((tab.copied() else "").cut('#').1 else "")

  friend = open_tab("/", browser: "friend")
  friend.click("Bicycle")
  friend.visit(link)
  expect friend.attribute("Kite", "aria-pressed") == "true"
    and friend.is_visible("Euis, D7, lane 1")
  friend.visit("/")
  expect friend.attribute("Bicycle", "aria-pressed") == "true"

  friend.visit(link)
  friend.click("Mountains")
  friend.reload()
  expect friend.attribute("Mountains", "aria-pressed") == "true"
}

test "a link that was cut short says so" {
  tab = open_tab("/#....ppp")
  expect tab.has_text(css(".toast"), "cut short")
    and tab.attribute("Fish", "aria-pressed") == "true"
}
