// Several tabs of one browser, which share its saved pieces.
import test_tabs { open_tab }
import ./helpers {
  SilentSpeaker, choose_verse, first_two, link_to, open_my_song, open_page, open_streak, paint,
  shows_paint, shows_paint_at, streak, swap, verse_on_show,
}
import ./saving_helpers {
  dismiss_warning, is_kept, open_other_piece, open_own_piece, other_pictures, says_not_saved,
  stored_pieces,
}
import ./sound/speaker { Speaker }

with test_tabs, Speaker = SilentSpeaker {}

test "two tabs build on each other's changes" {
  (first, second) = (open_page(), open_page())
  expect not shows_paint_at(first, 0, 0)
  paint(first, 0, 0, 0)
  second.click("Shuffle")
  expect shows_paint_at(first, 0, 0) and first.is_enabled("Low to high")
}

test "tabs that show different pieces leave each other alone" {
  (own, friends) = (open_own_piece(), open_tab(link_to(streak(5, 1))))
  paint(own, 0, 1, 1)
  paint(friends, 5, 1, 2)
  expect shows_paint(own, [(0, 0, 2)]) and shows_paint(friends, [(5, 0, 3)])
}

test "a tab keeps its verse number through another's change, or else shows the last" {
  set_time_limit(120s)
  (first, second) = (open_my_song(), open_page())
  choose_verse(second, 3)
  choose_verse(first, 1)
  expect verse_on_show(second) == "3 of 3"
  first.click("Remove verse")
  expect verse_on_show(first) == "1 of 2" and first_two(first) == "Imas Asep"
  expect verse_on_show(second) == "2 of 2" and first_two(second) == "Imas Euis"
}

test "Undo doesn't erase what was painted in another tab" {
  (first, second) = (open_own_piece(), open_page())
  paint(second, 0, 1, 19)
  first.press("ctrl+z")
  expect is_kept(first, streak(0, 20))
}

test "Undo returns to a piece as another tab has left it, and stops there" {
  tab = open_streak()
  tab.visit(link_to(streak(0, 1, first_child: :euis)))
  paint(open_page(), 0, 4, 5)
  tab.click("Undo")
  expect shows_paint(tab, [(0, 0, 6)]) and tab.is_disabled("Undo")
  expect stored_pieces(tab) == [(6, [:asep])]
}

test "a tab that slept through another's painting doesn't save over it" {
  tab = open_own_piece()
  for key in tab.stored_keys(:local) {
    painted = tab.stored(:local, key)?.replace(streak(0, 1).code(), streak(0, 20).code())
    tab.store(:local, key, painted, is_heard: false)
  }

  paint(tab, 0, 1, 1)
  expect is_kept(tab, streak(0, 2)) and is_kept(tab, streak(0, 20))
  expect shows_paint(tab, [(0, 0, 2)]) and tab.is_disabled("Undo")
  expect other_pictures(tab) == [1]
  open_other_piece(tab, 1)
  expect shows_paint(tab, [(0, 0, 20)])
}

test "deleting a piece also saves a refused change, and takes in another tab's" {
  set_time_limit(120s)
  first = open_streak()
  first.click("Kite")
  swap(first, :asep, :euis)
  first.click("Clear field")
  paint(first, 0, 0, 0)
  (second, is_changed_in_both) = (open_page(), each(false, true))
  first.set_storage_full(true)
  paint(first, 1, 0, 0)
  dismiss_warning(first)
  if not is_changed_in_both { first.press("ctrl+z") }
  first.set_storage_full(false)
  paint(second, 5, 0, 0)

  for button in ["My other pieces", "Delete piece 1", "Delete"] { first.click(button) }
  expect not says_not_saved(first) and shows_paint(second, [(0, 0, 1), (5, 0, 1)])
  expect shows_paint(first, [(0, 0, 1), (if is_changed_in_both { 1 } else { 5 }, 0, 1)])
  expect first.is_enabled("Undo") == is_changed_in_both

  // The streak is left, and so is the other tab's version if the two now differ.
  expect other_pictures(first).size == if is_changed_in_both { 2 } else { 1 }
}
