import test_tabs { BrowserTab, css, wait }
import ../helpers {
  SilentSpeaker, caption, listen, names_in, open_bare_field, open_streak, paint, shaking,
  shows_paint, sprint, swap,
}
import ../sound/speaker { Speaker }

with test_tabs, Speaker = SilentSpeaker { is_allowed: false }

fn notice(tab: BrowserTab) -> Text { tab.texts(css(".sound-notice p")).join("") }

fn expect_stillness(tab: BrowserTab, time: Duration) {
  always(() => shaking(tab).is_empty(), () => wait(time))
}

// Play has been pressed, and the piece has waited for three seconds.
fn open_blocked_streak() -> BrowserTab {
  tab = open_streak()
  expect shows_paint(tab, [(0, 0, 4)]) and shaking(tab).is_empty()
  tab.click("Play")
  expect_stillness(tab, 900ms)
  expect notice(tab) == ""
  expect_stillness(tab, 400ms)
  expect notice(tab).starts_with("Sound is blocked.")
  expect_stillness(tab, 1700ms)
  expect tab.is_visible("Beat 0 of 32") and tab.is_visible("Watch without sound")
  tab
}

fn expect_full_time(tab: BrowserTab) {
  wait(13s)
  expect caption(tab).starts_with("Full time")
  expect tab.texts(css("#board-playing_time .standing")) == ["Asep 4"]
}

test "a piece waits for sound, and goes on when it comes" {
  set_time_limit(120s)
  tab = open_blocked_streak()
  Speaker.is_allowed = true
  early = listen(1500ms)
  expect notice(tab) == "" and shaking(tab) == ["Asep"] and names_in(early) == ["Asep"]

  // His knocks are 80 ms apart, so four beats have twenty.
  expect early.size + listen(1s).size == 20
  expect_full_time(tab)
}

test "I can watch without sound, until it comes" {
  set_time_limit(120s)
  tab = open_blocked_streak()
  tab.click("Watch without sound")
  wait(500ms)
  expect shaking(tab) == ["Asep"] and notice(tab) == "No sound"
  expect_full_time(tab)
  expect notice(tab) == "No sound"

  Speaker.is_allowed = true
  expect listen(500ms).is_empty() and notice(tab) == ""
  tab.click("Play")
  expect names_in(listen(500ms)) == ["Asep"]

  // The choice has to be made again.
  Speaker.is_allowed = false
  wait(1500ms)
  expect shaking(tab).is_empty() and tab.is_visible("Watch without sound")
}

test "choosing to watch without sound outlasts Back to the start, but not a reload" {
  set_time_limit(120s)
  tab = open_blocked_streak()
  tab.focus(css(".picture"))
  for key in ["tab", "space"] { tab.press(key) }
  tab.click("Back to the start")
  paint(tab, 7, 0, 0)
  expect shaking(tab) == ["Siti"] and notice(tab) == "No sound"
  tab.reload()
  tab.click("Play")
  expect notice(tab) == ""
  expect_stillness(tab, 500ms)
}

test "I can paint and swap while a piece waits for sound, and the notice goes if I stop it" {
  set_time_limit(120s)
  tab = open_blocked_streak()
  paint(tab, 1, 30, 31)
  swap(tab, :asep, :euis)
  expect shows_paint(tab, [(0, 0, 4), (1, 30, 2)]) and tab.is_visible("Euis, D7, lane 1")
  tab.click(each("Pause", "Back to the start"))
  expect notice(tab) == ""
}

test "a warm-up is heard if sound comes promptly, and is otherwise dropped" {
  tab = open_bare_field()
  paint(tab, 7, 0, 0)
  delay = each(100ms, 400ms)
  expect_stillness(tab, delay)
  Speaker.is_allowed = true
  heard = names_in(listen(300ms))
  expect heard == shaking(tab) and heard.has("Siti") == (delay == 100ms)
}

test "a replay that loses its sound waits, and loses no knock" {
  set_time_limit(120s)
  Speaker.is_allowed = true
  tab = open_bare_field()
  paint(tab, 29, 28, 30)
  sprint(tab, "Play", time: 8s)
  early = listen(2500ms)
  Speaker.is_allowed = false
  expect listen(2s).is_empty() and shaking(tab).is_empty() and tab.is_visible("Watch without sound")
  expect tab.texts(css(".tally")) == ["Knock {early.size} of 13"]
  Speaker.is_allowed = true
  expect early.size + listen(6s).size == 13
}

test "neither notice about sound covers the picture, the children or the caption" {
  set_time_limit(120s)
  tab = open_blocked_streak()
  tab.resize(each(1280, 390), 800)
  for is_waived in [false, true] {
    if is_waived { tab.click("Watch without sound") }
    box = tab.bounding_box(css(".sound-notice p"))
    expect box.height > 0.0 and box.y + box.height <= 800.0
    for part in [".picture", ".touchline", ".caption"] {
      expect not box.overlaps(tab.bounding_box(css(part)))
    }
  }
}

test "at 1280 by 800, the sound notice leaves the verse controls in view beside a long caption" {
  tab = open_blocked_streak()
  tab.resize(1280, 800)
  swap(tab, :asep, :euis)
  box = tab.bounding_box(css(".verses"))
  expect caption(tab).starts_with("Substitution") and box.y + box.height <= 800.0
}
