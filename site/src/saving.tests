import random
import test_tabs { BrowserTab, css, open_blank_tab }
import ./helpers {
  SilentSpeaker, link_to, open_bare_field, open_page, open_streak, paint, shows_paint, streak, swap,
}
import ./saving_helpers {
  Stored, is_kept, open_other_piece, open_own_piece, other_pictures, shows_my_streak, stored_pieces,
}
import ./sound/speaker { Speaker }

with test_tabs, Speaker = SilentSpeaker {}

test "the picture and the lineup outlast a reload" {
  tab = open_bare_field()
  paint(tab, 3, 2, 9)
  swap(tab, :asep, :euis)
  tab.reload()
  expect shows_paint(tab, [(3, 2, 8)]) and tab.is_visible("Euis, D7, lane 1")
}

test "a damaged save gives way to the fish" {
  tab = open_blank_tab()
  (key, text) = each(("piece", `"nonsense"`), ("shelf", "nonsense"), ("shelf", `{"codes":["?"]}`))
  tab.store(:local, key, text)
  tab.visit("/")
  expect tab.attribute("Fish", "aria-pressed") == "true"
}

test "a piece that an earlier version saved is opened, and changing it leaves no copies" {
  tab = open_blank_tab()
  tab.store(:local, "piece", "\"{streak(0, 1).code()}\"")
  tab.visit("/")
  paint(tab, 0, 1, 1)
  paint(tab, 0, 2, 2)
  tab.click("Undo")
  tab.reload()
  expect shows_paint(tab, [(0, 0, 2)]) and not tab.is_visible("My other pieces")
}

test "pieces that were saved without ids are all opened, and changing one leaves no copy" {
  tab = open_blank_tab()
  tab.store(:local, "shelf", json.encode(Stored { codes: [1, 4].map(it => streak(0, it).code()) }))

  tab.visit("/")
  second = open_page()
  open_other_piece(tab, 1)
  swap(tab, :asep, :euis)
  expect shows_paint(second, [(0, 0, 1)])
  paint(second, 0, 1, 1)
  expect stored_pieces(tab) == [(2, [:asep]), (4, [:euis])]
}

test "my piece survives a friend's version that looks like it for a while" {
  tab = open_streak()
  tab.visit(link_to(streak(0, 4, first_child: :euis)))
  tab.click("Low to high")
  tab.click("Undo")
  tab.visit("/")
  expect shows_paint(tab, [(0, 0, 4)]) and tab.is_visible("Euis, D7, lane 1")
  expect other_pictures(tab) == [1]
  open_other_piece(tab, 1)
  expect shows_my_streak(tab)
}

test "trying a swap on a friend's piece doesn't cost anybody her own" {
  tab = open_own_piece()
  tab.visit(link_to(streak(5, 1)))
  swap(tab, :asep, :euis)
  expect is_kept(tab, streak(0, 1))

  tab.reload()
  expect other_pictures(tab) == [1]
  open_other_piece(tab, 1)
  tab.reload()
  expect shows_paint(tab, [(0, 0, 1)]) and tab.is_visible("Asep, C3, lane 1")
  expect other_pictures(tab) == [1]
  open_other_piece(tab, 1)
  expect shows_paint(tab, [(5, 0, 1)]) and tab.is_visible("Euis, D7, lane 1")
}

test "going between my piece and a friend's with Undo and Redo doesn't cost me mine" {
  tab = open_own_piece()
  tab.visit(link_to(streak(5, 1)))
  tab.click("Undo")
  tab.click("Redo")
  expect shows_paint(tab, [(5, 0, 1)]) and is_kept(tab, streak(0, 1))
}

type Move = add_paint | undo | redo | follow_link | reload | change_tab

// The lane and the length of the one streak on the field.
fn streak_in(tab: BrowserTab) -> (Int, Int) {
  [some(lane), some(beats)] = ["x", "height"].map(it => tab.attribute(css(".paint"), it)?.to_int())
    else panic("a streak has a place")
  (lane, beats)
}

// Her own piece is in lane 0, and her friends' are in lanes 1 and 2.
test "what a person has made is kept until she changes that very piece" {
  set_time_limit(300s)
  var tabs = [open_own_piece(), open_page()], made: List<(Int, Int)> = [(0, 1)]
  var rng = random.new(each(1, 2, 3))
  tabs[0].reload()
  for _ in 0..30 {
    (tab, move) = (tabs[0], Move.all[rng.below(Move.all.size)])
    before = streak_in(tab)
    match move {
      :add_paint => paint(tab, before.0, before.1, before.1)
      :undo => tab.press("ctrl+z")
      :redo => tab.press("ctrl+shift+z")
      :follow_link => tab.visit(link_to(streak(1 + rng.below(2), 1)))
      :reload => tab.reload()
      :change_tab => tabs.reverse()
    }

    after = streak_in(tab)
    if move is :add_paint | :undo | :redo and after.0 == before.0 and after != before {
      made = made.filter(it => it != before) + [after]
    }

    for (lane, beats) in made { expect is_kept(tab, streak(lane, beats)) }
  }
}
