import test_tabs { open_tab }
import ./helpers { SilentSpeaker, choose_verse, first_two, link_to, open_page, verse_on_show }
import ./saving_helpers {
  open_other_piece, open_streak_and_kite, other_pictures, shows_my_kite, shows_my_streak,
}
import ./sound/speaker { Speaker }

with test_tabs, Speaker = SilentSpeaker {}

test "a starter begins a new piece, which is saved only once I change it" {
  tab = open_streak_and_kite()
  expect shows_my_kite(tab) and other_pictures(tab) == [1]
  open_other_piece(tab, 1)
  expect shows_my_streak(tab)
}

test "browsing the starters saves nothing, and Undo returns to the piece that I left" {
  tab = open_streak_and_kite()
  for button in ["Fish", "Bicycle", "Mountains", "Clear field"] { tab.click(button) }
  expect tab.is_visible("Euis, D7, lane 1")
  expect other_pictures(tab) == [Starter.kite.picture().streaks().size, 1]
  for _ in 0..4 { tab.click("Undo") }
  expect shows_my_kite(tab) and other_pictures(tab) == [1]
}

test "a starter begins a new piece even if mine has the same picture" {
  tab = open_streak_and_kite()
  tab.click("Kite")
  tab.click("Low to high")
  open_other_piece(tab, 1)
  expect shows_my_kite(tab)
}

test "a starter takes just the lineup on show, even from a friend's song of the same picture" {
  var song = Piece(Starter.kite.picture())
  song.swap(song.edit_verses(:add, 0), :asep, :euis)
  tab = open_tab(link_to(song))
  choose_verse(tab, 2)
  tab.click("Kite")
  expect verse_on_show(tab) == "1 of 1" and first_two(tab) == "Euis Imas"
}

test "Undo goes back 200 steps, and no further" {
  set_time_limit(300s)
  tab = open_page()
  for _ in 0..205 { tab.click("Higher") }
  expect tab.is_visible("Mira, G6, lane 1")
  for _ in 0..200 {
    expect tab.is_enabled("Undo")
    tab.click("Undo")
  }

  expect tab.is_disabled("Undo") and tab.is_visible("Dewi, A3, lane 1")
}
