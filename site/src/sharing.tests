import test_tabs { BrowserTab, css, open_tab, wait }
import ./helpers {
  SilentSpeaker, choose_verse, copied_link, first_two, notes_heard, open_my_song, open_my_tune,
  open_page, shows_paint, sprint, swap, verse_on_show,
}
import ./sound/speaker { Speaker }

with test_tabs, Speaker = SilentSpeaker {}

test "a link shows a friend the piece, which is saved only once she changes it" {
  tab = open_page()
  tab.click("Kite")
  swap(tab, :asep, :euis)
  link = copied_link(tab)

  friend = open_tab("/", browser: "friend")
  friend.click("Bicycle")
  friend.click("Shuffle")
  friend.visit(link)
  expect friend.attribute("Kite", "aria-pressed") == "true"
    and friend.is_visible("Euis, D7, lane 1")
  friend.visit("/")
  expect friend.attribute("Bicycle", "aria-pressed") == "true"

  friend.visit(link)
  friend.click("Low to high")
  friend.reload()
  expect friend.attribute("Kite", "aria-pressed") == "true" and friend.is_disabled("Low to high")
}

test "a link that was cut short says so" {
  tab = open_tab("/#....ppp")
  expect tab.has_text(css(".toast"), "cut short")
    and tab.attribute("Fish", "aria-pressed") == "true"
}

fn expect_my_song(tab: BrowserTab) {
  expect verse_on_show(tab) == "1 of 3" and shows_paint(tab, [(0, 0, 4), (1, 30, 2)])
  for at, children in ["Asep Imas", "Imas Asep", "Imas Euis"] {
    choose_verse(tab, at + 1)
    expect first_two(tab) == children
  }
}

test "a reload and a link bring every verse, and a link that lacks some is refused" {
  set_time_limit(120s)
  tab = open_my_song()
  tab.reload()
  expect_my_song(tab)
  link = copied_link(tab)
  expect_my_song(open_tab(link, browser: "friend"))

  // A verse takes 31 letters. The rules' own tests try every other cut.
  for lost in [1, 30, 31, 62] {
    friend = open_tab(link.first_bytes(link.size - lost), browser: "friend {lost}")
    expect friend.has_text(css(".toast"), "cut short") and verse_on_show(friend) == "1 of 1"
    expect friend.attribute("Fish", "aria-pressed") == "true"
  }

  tab.visit("/#t{".".repeat(959)}-4BCDEFGHIJKLMNOPQRSTUVWXYZ123A")
  expect verse_on_show(tab) == "1 of 1" and first_two(tab) == "Euis Imas"
  expect shows_paint(tab, [(0, 0, 1)])
}

fn expect_second_verse_higher(tab: BrowserTab) {
  expect tab.texts(css(".verse small")) == ["0 clashes", "3 clashes"]
  tab.set_frame_rate(12)
  notes = notes_heard(38, () => sprint(tab, "Play song", time: 9500ms))
  tab.click("Back to the start")
  expect notes[..6] == ["C4", "C4", "E4+A4", "E4+A4", "E4+A4", "B4"]
  expect notes[6..32].all(it => it.is_empty())
  expect notes[32..] == ["D4", "D4", "F4+B4", "F4+B4", "F4+B4", "C5"]
}

test "a verse that's a step higher stays so in another tab, after a reload, and by its link" {
  set_time_limit(300s)
  (tab, other) = (open_my_tune(), open_page())
  tab.click("Add verse")
  tab.click("Higher")
  wait(1s)
  expect_second_verse_higher(tab)
  expect_second_verse_higher(other)
  tab.reload()
  expect_second_verse_higher(tab)
  link = copied_link(tab)
  expect_second_verse_higher(open_tab(link, browser: "friend"))
}

data RefusingCopier {}

RefusingCopier is Copier {
  fn write(self, _text: Str) -> Copier.write { :refused }
}

test "a link that can't be copied is in the address bar, until I change the piece"
    with Copier = RefusingCopier {} {
  tab = open_page()
  tab.click("Higher")
  tab.click("Copy a link")
  expect tab.has_text(css(".toast"), "it's in the address bar")
  expect not tab.is_visible("My other pieces")

  friend = open_tab(tab.address(), browser: "friend")
  expect friend.attribute("Fish", "aria-pressed") == "true"
  expect friend.is_visible("Imas, D3, lane 1")

  tab.click("Higher")
  expect tab.address() == "/" and not tab.is_visible("My other pieces")
  tab.reload()
  expect tab.is_visible("Jaja, E3, lane 1")
}
