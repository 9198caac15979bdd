import test_tabs { BrowserTab, css, wait }
import ../helpers {
  SilentSpeaker, caption, clock, open_bare_field, open_streak, open_trio, paint, player,
  replay_story, sprint, wait_beats,
}
import ../sound/speaker { Speaker }

with test_tabs, Speaker = SilentSpeaker {}

test "the captions follow the piece" {
  set_time_limit(120s)
  tab = open_trio()
  tab.click("Play")
  wait(1s)
  expect caption(tab) == "Kick-off: And we're under way! The first sound comes from Siti."
  wait(2s)
  expect caption(tab).starts_with("Playing time after 6 beats: Siti has played for 6 beats.")
  wait(3s)
  expect caption(tab)
    .starts_with("Best partnership after 13 beats: Siti & Rina have shared 4 beats.")
  wait(3s)
  expect caption(tab)
    == "Longest wait after 20 beats: Asep stood ready for 20 beats, level with 26 others."
  wait(5s)
  expect caption(tab)
    == "Full time: 4 notes from 3 children. "
      + "A hand, too, for Asep, Imas and 25 others, who stood ready throughout."
}

test "on repeat, each later sweep begins with the result of the one before" {
  set_time_limit(180s)
  tab = open_streak()
  tab.click("Repeat")
  tab.click("Play")
  wait(300ms)
  for _ in 0..32 {
    expect not caption(tab).starts_with("Last time round")
    wait(400ms)
  }

  for beat in 0..8 {
    expect clock(tab) == "Beat {beat + 1} of 32"
    expect caption(tab)
      == "Last time round: 1 note from 1 child. "
        + "A hand, too, for Imas, Jaja and 27 others, who stood ready throughout."
    if beat == 1 {
      expect tab.texts(css(".squad tbody tr")).has("Asep C3 1 2 1 0 –")
      paint(tab, 1, 5, 5)
    }

    wait(400ms)
  }

  expect tab.is_visible("Beat 9 of 32") and caption(tab).starts_with("Playing time after 6 beats")
  wait(400ms * 24)
  expect caption(tab).starts_with("Last time round: 2 notes from 2 children.")
  tab.click(player(:rina))
  expect caption(tab).starts_with("Rina plays E4")
  tab.click(player(:ujo))
  expect caption(tab).starts_with("Substitution")

  tab.click("Pause")
  wait(3s)
  expect caption(tab).starts_with("Last time round: 2 notes")
  tab.click("Back to the start")
  tab.click("Play")
  expect caption(tab).starts_with("Kick-off")
}

// Siti has one late note, and Tuti has two that are later still.
fn open_latecomers() -> BrowserTab {
  tab = open_bare_field()
  for (lane, first, last) in [(7, 24, 24), (11, 26, 26), (11, 29, 31)] {
    paint(tab, lane, first, last)
  }

  tab
}

// Plays to the end, and expects "At last!" for one child from `beat`, and the other two beats
// later.
fn expect_at_last(tab: BrowserTab, beat: Int, first: Str, second: Str) {
  for at in 0..beat + 8 {
    expect clock(tab) == "Beat {at + 1} of {beat + 8}"
    if at < beat {
      expect not caption(tab).starts_with("At last!")
    } else {
      (name, waited) = if at < beat + 2 { (first, beat) } else { (second, beat + 2) }
      expect caption(tab) == "At last!: {name} comes in, after standing ready for {waited} beats!"
    }

    wait_beats(1)
  }
}

test "At last! stays with a latecomer who plays again, though the replay is another's" {
  set_time_limit(120s)
  tab = open_latecomers()
  wait(1s)
  sprint(tab, "Play")
  expect_at_last(tab, 24, "Siti", "Tuti")
  expect replay_story(tab) == "Siti: One C4, after 24 beats"
  tab.click("Skip replay")
  expect tab.texts(css(".chooser")) == ["Replay Siti"]
}

test "in a song, At last! is for children who haven't played in any verse" {
  set_time_limit(300s)
  tab = open_latecomers()
  tab.click("Add verse")
  tab.click("Higher")
  wait(4s)
  sprint(tab, "Play song")
  expect_at_last(tab, 56, "Dede", "Eman")
  expect replay_story(tab) == "Dede: One D4, after 56 beats"
  tab.click("Skip replay")
  expect tab.texts(css(".chooser")) == ["Replay Dede"]
}

test "the news of a moved tune covers At last! for three seconds" {
  set_time_limit(120s)
  tab = open_bare_field()
  paint(tab, 7, 24, 24)
  sprint(tab, "Play")
  wait_beats(25)
  tab.click("Pause")
  expect clock(tab) == "Beat 26 of 32"
  tab.click("Higher")
  wait(2900ms)
  expect caption(tab).starts_with("A step higher: ")
  wait(200ms)
  expect caption(tab) == "At last!: Siti comes in, after standing ready for 24 beats!"
}
