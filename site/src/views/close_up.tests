import test_tabs { BrowserTab, css, wait }
import ../helpers {
  SilentSpeaker, caption, link_to, listen, listen_to, names_in, open_bare_field, open_page, paint,
  player, point_at, shaking, shows_paint, shows_paint_at, sprint, swap,
}
import ../rules/helpers as samples { piece_of }
import ../sound/speaker { Speaker }

with test_tabs, Speaker = SilentSpeaker {}

test "Euis's one note is replayed knock by knock, and isn't counted twice" {
  set_time_limit(120s)
  tab = open_bare_field()
  paint(tab, 29, 28, 30)
  sprint(tab, "Play", time: 7s)
  expect caption(tab) == "At last!: Euis comes in, after standing ready for 28 beats!"
  wait(1s)
  expect tab.texts(css(".count > :is(h2, p)")) == ["Euis", "One D7, after 28 beats", "Wait for it…"]
  expect caption(tab).contains("28 beats of waiting, one note, and Euis")
    and shaking(tab).is_empty()

  // Her knocks are 59.7 ms apart, so 720 ms has room for thirteen.
  early = listen(2500ms)
  expect names_in(early) == ["Euis"] and shaking(tab) == ["Euis"]
  expect tab.texts(css(".speed, .tally")) == ["11% speed", "Knock {early.size} of 13"]
  expect tab.count(css(".knocks .heard")) == early.size
  expect tab.count(css(`.close-up .angklung:not([transform="rotate(0)"])`)) == 2
  expect early.size + listen(6s).size == 13

  expect tab.texts(css("#board-playing_time .standing")) == ["Euis 3"]
  tab.click("Repeat")
  tab.click("Replay Euis")
  tab.click("Skip replay")
  expect caption(tab).starts_with("Full time: 1 note from 1 child.")
}

test "a replay waits in a hidden tab, and its knocks don't come in a burst afterward" {
  set_time_limit(120s)
  tab = open_bare_field()
  paint(tab, 29, 28, 30)
  sprint(tab, "Play", time: 8s)
  early = listen(2500ms)
  tab.hide()
  expect listen(1m).is_empty()
  next = listen_to(() => tab.show()) + listen(300ms)
  expect next.size <= 1 and early.size + next.size + listen(6s).size == 13
}

test "the longest wait is replayed first, and the others are there to choose" {
  set_time_limit(120s)
  tab = open_bare_field()
  paint(tab, 0, 24, 24)
  paint(tab, 7, 31, 31)
  sprint(tab, "Play", time: 8s)
  expect tab.texts(css(".count h2")) == ["Siti"]
  tab.click("Skip replay")
  tab.click("2 replays")
  tab.click("Asep, after 24 beats")
  expect names_in(listen(1700ms)) == ["Asep"]

  tab.click("Play")
  expect tab.count(css(".close-up")) == 0 and listen(1s).is_empty()
}

fn statistics(tab: BrowserTab) -> List<Text> { tab.texts(css(".standing, .squad tbody tr")) }

test "Enter on the field ends a replay, and leaves the statistics as they were" {
  set_time_limit(120s)
  tab = open_page()
  tab.click("Play")
  wait(13500ms)
  expect tab.texts(css(".count h2")) == ["Imas"] and not shows_paint_at(tab, 15, 16)
  before = statistics(tab)
  tab.press_in(css(".picture"), "enter")
  expect tab.count(css(".close-up")) == 0 and shows_paint_at(tab, 15, 16)
  expect caption(tab).starts_with("Full time") and statistics(tab) == before
}

// How many spots have paint, in a picture whose streaks are short.
fn spots_painted(tab: BrowserTab) -> Int {
  [1, 2, 3].sum(beats => beats * tab.count(css(".paint[height='{beats}']")))
}

test "a replay ends just when something that I do changes the picture behind it" {
  set_time_limit(120s)
  tab = open_bare_field()
  paint(tab, 7, 31, 31)
  sprint(tab, "Play", time: 0s)
  point_at(tab, 0, 0)
  tab.pointer_down()
  wait(8s)
  var changes = 0
  steps =
    "stroke down enter shift+left ctrl+z ctrl+shift+z swap ctrl+z eraser shift+left down enter"
  for step in steps.words() {
    expect tab.count(css(".close-up")) == 1
    before = spots_painted(tab)
    match step {
      "stroke" => {
        point_at(tab, 0, 1)
        tab.pointer_up()
      }
      "swap" => swap(tab, :asep, :euis)
      "eraser" => tab.click("Eraser")
      else => tab.press_in(css(".picture"), step)
    }

    has_changed = spots_painted(tab) != before
    expect (step, tab.count(css(".close-up")) == 0) == (step, has_changed)
    if has_changed {
      changes += 1
      tab.click("Replay Siti")
    }
  }

  expect changes == 7
}

fn heading(tab: BrowserTab) -> Text { tab.texts(css(".caption > strong")).join("") }

test "during a replay, Escape first calls off a swap, and then ends the replay" {
  set_time_limit(120s)
  tab = open_page()
  sprint(tab, "Play", time: 8500ms)
  tab.click(player(:siti))
  expect heading(tab) == "Siti plays C4"
  tab.press("escape")
  expect tab.count(css(".player[aria-pressed=true]")) == 0
  expect tab.texts(css(".count h2")) == ["Imas"] and heading(tab) == "Let's see that again"
  tab.press("escape")
  expect tab.count(css(".close-up")) == 0 and heading(tab) == "Full time"
}

test "a starter, Clear field or one of my other pieces ends a replay, and a link doesn't" {
  set_time_limit(120s)
  tab = open_page()
  for button in ["Higher", "Lower"] { tab.click(button) }
  sprint(tab, "Play", time: 8500ms)
  leaders = tab.texts(css(".standing"))
  expect leaders.size == 9
  for buttons in ["Kite", "Clear field", "My other pieces,Piece 1"] {
    expect tab.texts(css(".count h2")) == ["Imas"]
    for button in buttons.split(',') { tab.click(button) }
    expect tab.count(css(".close-up")) == 0 and heading(tab) == "Full time"
    expect tab.texts(css(".standing")) == leaders
    tab.click("Replay Imas")
  }

  tab.visit(link_to(piece_of([(:siti, 2, 5)])))
  expect shows_paint(tab, [(7, 2, 4)]) and heading(tab) == "Let's see that again"
  expect names_in(listen(2s)) == ["Imas"] and tab.texts(css(".count h2")) == ["Imas"]
}
