import test_tabs { css }
import ../helpers {
  SilentSpeaker, first_two, open_my_song, open_page, open_streak, paint, verse_on_show,
}
import ../saving_helpers {
  ask_to_delete, open_other_piece, open_streak_and_kite, other_pictures, shows_my_kite,
  shows_my_streak, stored_pieces,
}
import ../sound/speaker { Speaker }

with test_tabs, Speaker = SilentSpeaker {}

test "a starter leaves my song among my other pieces, marked with its number of verses" {
  set_time_limit(120s)
  tab = open_my_song()
  tab.click("Kite")
  expect verse_on_show(tab) == "1 of 1" and first_two(tab) == "Imas Euis"
  ask_to_delete(tab, 1)
  expect tab.texts(css("dialog b")) == ["3 verses"]
  expect tab.has_text(css("dialog"), "Verse 3, from the left: Imas, Euis, Jaja,")
  tab.click("Cancel")

  tab.click("My other pieces")
  expect tab.texts(css(".saved-piece")) == ["Piece 1 3 verses"]
  tab.click("Piece 1 3 verses")
  expect verse_on_show(tab) == "1 of 3" and first_two(tab) == "Asep Imas"
}

test "a piece is deleted once I confirm, and stays in another tab, unsaved until it's changed" {
  set_time_limit(120s)
  (first, second) = (open_streak_and_kite(), open_page())
  open_other_piece(second, 1)
  ask_to_delete(first, 1)
  expect first.count(css("dialog .paint")) == 1
    and first.attribute(css("dialog .paint"), "height") == "4"
    and first.has_text(css("dialog"), "From the left: Asep, Imas,")
  first.click("Cancel")
  expect other_pictures(first) == [1]

  ask_to_delete(first, 1)
  first.click("Delete")
  expect shows_my_kite(first) and shows_my_streak(second) and first.count(css(".toast")) == 0
  third = open_page()
  expect shows_my_kite(third) and other_pictures(third).is_empty()

  second.click("Fish")
  second.click("Undo")
  expect shows_my_streak(second) and other_pictures(third).is_empty()
  paint(second, 5, 0, 0)
  expect shows_my_kite(third) and other_pictures(third) == [2]
}

test "the keys can delete a piece, or think better of it" {
  tab = open_streak()
  tab.click("Kite")
  for (answer, left) in [("escape", 1), ("enter", 1), ("tab space", 0)] {
    tab.focus("My other pieces")
    for key in "enter down enter {answer}".words() { tab.press(key) }
    expect stored_pieces(tab).size == left and tab.count(css("dialog")) == 0
    if left > 0 { expect tab.is_focused("My other pieces") }
  }

  tab.press("ctrl+z")
  expect shows_my_streak(tab)
  tab.reload()
  expect tab.attribute("Fish", "aria-pressed") == "true"
}

test "a piece isn't deleted if another tab changes it while I'm asked to confirm" {
  (first, second) = (open_streak(), open_page())
  first.click("Kite")
  ask_to_delete(first, 1)
  paint(second, 0, 4, 5)
  first.click("Delete")
  expect stored_pieces(first) == [(6, [:asep])] and first.has_text(css(".toast"), "wasn't deleted")
}
