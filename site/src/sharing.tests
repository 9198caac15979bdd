import random
import test_tabs { BrowserTab, css, open_blank_tab, open_tab, wait }
import ./helpers {
  SilentSpeaker, choose_verse, copied_link, first_two, link_to, notes_heard, open_bare_field,
  open_my_song, open_my_tune, open_other_piece, open_page, other_pictures, paint, shows_paint,
  shows_paint_at, sprint, streak, swap, verse_on_show,
}
import ./rules/starters { Starter }
import ./sound/speaker { Speaker }

with test_tabs, Speaker = SilentSpeaker {}

test "the picture and the lineup outlast a reload" {
  tab = open_bare_field()
  paint(tab, 3, 2, 9)
  swap(tab, :asep, :euis)
  tab.reload()
  expect shows_paint(tab, [(3, 2, 8)]) and tab.is_visible("Euis, D7, lane 1")
}

test "a damaged save gives way to the fish" {
  tab = open_blank_tab()
  (key, text) = each(("piece", `"nonsense"`), ("shelf", "nonsense"), ("shelf", `{"codes":["?"]}`))
  tab.store(:local, key, text)
  tab.visit("/")
  expect tab.attribute("Fish", "aria-pressed") == "true"
}

test "two tabs build on each other's changes" {
  (first, second) = (open_page(), open_page())
  expect not shows_paint_at(first, 0, 0)
  paint(first, 0, 0, 0)
  second.click("Shuffle")
  expect shows_paint_at(first, 0, 0) and first.is_enabled("Low to high")
}

test "a link shows a friend the piece, which is saved only once she changes it" {
  tab = open_page()
  tab.click("Kite")
  swap(tab, :asep, :euis)
  link = copied_link(tab)

  friend = open_tab("/", browser: "friend")
  friend.click("Bicycle")
  friend.click("Shuffle")
  friend.visit(link)
  expect friend.attribute("Kite", "aria-pressed") == "true"
    and friend.is_visible("Euis, D7, lane 1")
  friend.visit("/")
  expect friend.attribute("Bicycle", "aria-pressed") == "true"

  friend.visit(link)
  friend.click("Low to high")
  friend.reload()
  expect friend.attribute("Kite", "aria-pressed") == "true" and friend.is_disabled("Low to high")
}

test "a link that was cut short says so" {
  tab = open_tab("/#....ppp")
  expect tab.has_text(css(".toast"), "cut short")
    and tab.attribute("Fish", "aria-pressed") == "true"
}

fn expect_my_song(tab: BrowserTab) {
  expect verse_on_show(tab) == "1 of 3" and shows_paint(tab, [(0, 0, 4), (1, 30, 2)])
  for at, children in ["Asep Imas", "Imas Asep", "Imas Euis"] {
    choose_verse(tab, at + 1)
    expect first_two(tab) == children
  }
}

test "a reload and a link bring every verse, and a link that lacks some is refused" {
  set_time_limit(120s)
  tab = open_my_song()
  tab.reload()
  expect_my_song(tab)
  link = copied_link(tab)
  expect_my_song(open_tab(link, browser: "friend"))

  // A verse takes 31 letters. The rules' own tests try every other cut.
  for lost in [1, 30, 31, 62] {
    friend = open_tab(link.first_bytes(link.size - lost), browser: "friend {lost}")
    expect friend.has_text(css(".toast"), "cut short") and verse_on_show(friend) == "1 of 1"
    expect friend.attribute("Fish", "aria-pressed") == "true"
  }

  tab.visit("/#t{".".repeat(959)}-4BCDEFGHIJKLMNOPQRSTUVWXYZ123A")
  expect verse_on_show(tab) == "1 of 1" and first_two(tab) == "Euis Imas"
  expect shows_paint(tab, [(0, 0, 1)])
}

fn expect_second_verse_higher(tab: BrowserTab) {
  expect tab.texts(css(".verse small")) == ["0 clashes", "3 clashes"]
  tab.set_frame_rate(12)
  notes = notes_heard(38, () => sprint(tab, "Play song", time: 9500ms))
  tab.click("Back to the start")
  expect notes[..6] == ["C4", "C4", "E4+A4", "E4+A4", "E4+A4", "B4"]
  expect notes[6..32].all(it => it.is_empty())
  expect notes[32..] == ["D4", "D4", "F4+B4", "F4+B4", "F4+B4", "C5"]
}

test "a verse that's a step higher stays so in another tab, after a reload, and by its link" {
  set_time_limit(300s)
  (tab, other) = (open_my_tune(), open_page())
  tab.click("Add verse")
  tab.click("Higher")
  wait(1s)
  expect_second_verse_higher(tab)
  expect_second_verse_higher(other)
  tab.reload()
  expect_second_verse_higher(tab)
  link = copied_link(tab)
  expect_second_verse_higher(open_tab(link, browser: "friend"))
}

test "a starter takes just the lineup on show, even from a friend's song of the same picture" {
  var song = Piece(Starter.kite.picture())
  song.swap(song.edit_verses(:add, 0), :asep, :euis)
  tab = open_tab(link_to(song))
  choose_verse(tab, 2)
  tab.click("Kite")
  expect verse_on_show(tab) == "1 of 1" and first_two(tab) == "Euis Imas"
}

fn open_own_piece() -> BrowserTab {
  tab = open_bare_field()
  paint(tab, 0, 0, 0)
  expect is_kept(tab, streak(0, 1))
  tab
}

fn is_kept(tab: BrowserTab, piece: Piece) -> Bool {
  tab.stored_keys(:local).any(key => (tab.stored(:local, key) else "").contains(piece.code()))
}

test "a piece that an earlier version saved is opened, and changing it leaves no copies" {
  tab = open_blank_tab()
  tab.store(:local, "piece", "\"{streak(0, 1).code()}\"")
  tab.visit("/")
  paint(tab, 0, 1, 1)
  paint(tab, 0, 2, 2)
  tab.click("Undo")
  tab.reload()
  expect shows_paint(tab, [(0, 0, 2)]) and not tab.is_visible("My other pieces")
}

test "tabs that show different pieces leave each other alone" {
  (own, friends) = (open_own_piece(), open_tab(link_to(streak(5, 1))))
  paint(own, 0, 1, 1)
  paint(friends, 5, 1, 2)
  expect shows_paint(own, [(0, 0, 2)]) and shows_paint(friends, [(5, 0, 3)])
}

test "trying a swap on a friend's piece doesn't cost anybody her own" {
  tab = open_own_piece()
  tab.visit(link_to(streak(5, 1)))
  swap(tab, :asep, :euis)
  expect is_kept(tab, streak(0, 1))

  tab.reload()
  expect other_pictures(tab) == [1]
  open_other_piece(tab, 1)
  tab.reload()
  expect shows_paint(tab, [(0, 0, 1)]) and tab.is_visible("Asep, C3, lane 1")
  expect other_pictures(tab) == [1]
  open_other_piece(tab, 1)
  expect shows_paint(tab, [(5, 0, 1)]) and tab.is_visible("Euis, D7, lane 1")
}

test "nor does going between the two pieces with Undo and Redo" {
  tab = open_own_piece()
  tab.visit(link_to(streak(5, 1)))
  tab.click("Undo")
  tab.click("Redo")
  expect shows_paint(tab, [(5, 0, 1)]) and is_kept(tab, streak(0, 1))
}

test "a tab that slept through another's painting doesn't save over it" {
  tab = open_own_piece()
  for key in tab.stored_keys(:local) {
    painted = tab.stored(:local, key)?.replace(streak(0, 1).code(), streak(0, 20).code())
    tab.store(:local, key, painted, is_heard: false)
  }

  paint(tab, 0, 1, 1)
  expect is_kept(tab, streak(0, 2)) and is_kept(tab, streak(0, 20))
  expect shows_paint(tab, [(0, 0, 2)]) and tab.is_disabled("Undo")
  expect other_pictures(tab) == [1]
  open_other_piece(tab, 1)
  expect shows_paint(tab, [(0, 0, 20)])
}

test "Undo doesn't erase what was painted in another tab" {
  (first, second) = (open_own_piece(), open_page())
  paint(second, 0, 1, 19)
  first.press("ctrl+z")
  expect is_kept(first, streak(0, 20))
}

type Move = add_paint | undo | redo | follow_link | reload | change_tab

// The lane and the length of the one streak on the field.
fn streak_in(tab: BrowserTab) -> (Int, Int) {
  [some(lane), some(beats)] = ["x", "height"].map(it => tab.attribute(css(".paint"), it)?.to_int())
    else panic("a streak has a place")
  (lane, beats)
}

// Her own piece is in lane 0, and her friends' are in lanes 1 and 2.
test "what a person has made is kept until she changes that very piece" {
  set_time_limit(300s)
  var tabs = [open_own_piece(), open_page()], made: List<(Int, Int)> = [(0, 1)]
  var rng = random.new(each(1, 2, 3))
  tabs[0].reload()
  for _ in 0..30 {
    (tab, move) = (tabs[0], Move.all[rng.below(Move.all.size)])
    before = streak_in(tab)
    match move {
      :add_paint => paint(tab, before.0, before.1, before.1)
      :undo => tab.press("ctrl+z")
      :redo => tab.press("ctrl+shift+z")
      :follow_link => tab.visit(link_to(streak(1 + rng.below(2), 1)))
      :reload => tab.reload()
      :change_tab => tabs.reverse()
    }

    after = streak_in(tab)
    if move is :add_paint | :undo | :redo and after.0 == before.0 and after != before {
      made = made.filter(it => it != before) + [after]
    }

    for (lane, beats) in made { expect is_kept(tab, streak(lane, beats)) }
  }
}

data RefusingCopier {}

RefusingCopier is Copier {
  fn write(self, _text: Str) -> Copier.write { :refused }
}

test "a link that can't be copied is in the address bar, until I change the piece"
    with Copier = RefusingCopier {} {
  tab = open_page()
  tab.click("Higher")
  tab.click("Copy a link")
  expect tab.has_text(css(".toast"), "it's in the address bar")
  expect not tab.is_visible("My other pieces")

  friend = open_tab(tab.address(), browser: "friend")
  expect friend.attribute("Fish", "aria-pressed") == "true"
  expect friend.is_visible("Imas, D3, lane 1")

  tab.click("Higher")
  expect tab.address() == "/" and not tab.is_visible("My other pieces")
  tab.reload()
  expect tab.is_visible("Jaja, E3, lane 1")
}
