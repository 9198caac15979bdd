import test_tabs { BrowserTab, css, open_tab }

// A tab with few frames a second, in which a whole piece is quick to play.
pub fn open_page() -> BrowserTab {
  tab = open_tab("/")
  tab.set_frame_rate(12)
  tab
}

// The names of the children who are seen shaking, from the lowest note to the highest.
pub fn shaking(tab: BrowserTab) -> List<Text> { tab.texts(css(".player.shaking b")) }
