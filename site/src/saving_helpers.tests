// What the tests of saved pieces share.
import json { Json }
import test_tabs { BrowserTab, css }
import ./helpers { open_bare_field, open_streak, paint, shows_paint, streak }
import ./rules/piece { Piece }
import ./rules/team { Child }

pub fn shows_my_streak(tab: BrowserTab) -> Bool {
  shows_paint(tab, [(0, 0, 4)]) and tab.is_visible("Asep, C3, lane 1")
}

// My streak is saved, and so is the kite with Euis in the first lane, which is on the field.
pub fn open_streak_and_kite() -> BrowserTab {
  tab = open_streak()
  tab.click("Kite")
  tab.reload()
  expect shows_my_streak(tab) and other_pictures(tab).is_empty()

  tab.click("Kite")
  helpers.swap(tab, :asep, :euis)
  tab.reload()
  tab
}

pub fn shows_my_kite(tab: BrowserTab) -> Bool {
  tab.attribute("Kite", "aria-pressed") == "true" and tab.is_visible("Euis, D7, lane 1")
}

pub fn is_kept(tab: BrowserTab, piece: Piece) -> Bool {
  tab.stored_keys(:local).any(key => (tab.stored(:local, key) else "").contains(piece.code()))
}

pub fn open_own_piece() -> BrowserTab {
  tab = open_bare_field()
  paint(tab, 0, 0, 0)
  expect is_kept(tab, streak(0, 1))
  tab
}

// How many streaks each picture in My other pieces has.
pub fn other_pictures(tab: BrowserTab) -> List<Int> {
  if not tab.is_visible("My other pieces") { return [] }
  tab.click("My other pieces")
  pictures = List.filled_by(
    tab.count(css(".saved-piece")),
    at => tab.count(css(".saved-piece:nth-of-type({at + 1}) .paint")),
  )

  tab.press("escape")
  pictures
}

pub fn open_other_piece(tab: BrowserTab, number: Int, verses: Int = 1) {
  tab.click("My other pieces")
  tab.click(if verses == 1 { "Piece {number}" } else { "Piece {number} {verses} verses" })
}

pub fn ask_to_delete(tab: BrowserTab, number: Int) {
  tab.click("My other pieces")
  tab.click("Delete piece {number}")
}

pub data Stored { codes: List<Text> }

pub Stored is Json

// Each saved piece's spots of paint, and each verse's first child.
pub fn stored_pieces(tab: BrowserTab) -> List<(Int, List<Child>)> {
  stored_in_full(tab).map(it => (it.0, it.1.map(children => children[0])))
}

pub fn stored_in_full(tab: BrowserTab) -> List<(Int, List<List<Child>>)> {
  codes = json.try_decode<Stored>(tab.stored(:local, "shelf") else "")?.codes else []
  codes
    .filter_map(code => Piece.from_code(code))
    .map(
      it => (it.picture.streaks().sum(run => run.beats), it.verses.map(lineup => lineup.children))
    )
}

pub fn says_not_saved(tab: BrowserTab) -> Bool { tab.is_visible("Not saved") }

// The first save that's refused also brings a warning, which floats over the page.
pub fn dismiss_warning(tab: BrowserTab) {
  if tab.is_visible("Dismiss") { tab.click("Dismiss") }
}
