import test_tabs { BrowserTab, css }
import ./helpers { SilentSpeaker, open_streak, shows_paint }
import ./sound/speaker { Speaker }

with test_tabs, Speaker = SilentSpeaker {}

// A piece whose only paint runs down from the top of the first lane.
fn streak(beats: Int, first_child: Child) -> Piece {
  var made = Piece(Picture())
  for beat in 0..beats { made.picture.dab(Spot { lane: 0, beat }, first_color) }
  made.swap(:asep, first_child)
  made
}

fn shows_my_streak(tab: BrowserTab) -> Bool {
  shows_paint(tab, [(0, 0, 4)]) and tab.is_visible("Asep, C3, lane 1")
}

// How many streaks each picture in My other pieces has.
fn other_pictures(tab: BrowserTab) -> List<Int> {
  if not tab.is_visible("My other pieces") { return [] }
  tab.click("My other pieces")
  pictures = List.filled_by(
    tab.count(css("[role=menuitem]")),
    at => tab.count(css("[role=menuitem]:nth-of-type({at + 1}) .paint")),
  )

  tab.press("escape")
  pictures
}

fn open_other_piece(tab: BrowserTab, number: Int) {
  tab.click("My other pieces")
  tab.click("Piece {number}")
}

test "my piece survives a friend's version that looks like it for a while" {
  tab = open_streak()
  tab.visit("/#{streak(4, :euis).code()}")
  tab.click("Low to high")
  tab.click("Undo")
  tab.visit("/")
  expect shows_paint(tab, [(0, 0, 4)]) and tab.is_visible("Euis, D7, lane 1")
  expect other_pictures(tab) == [1]
  open_other_piece(tab, 1)
  expect shows_my_streak(tab)
}
