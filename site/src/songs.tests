// Playing a piece that has several verses.
import test_tabs { BrowserTab, becomes_true, css, wait }
import ./helpers {
  HeardFrame, SilentSpeaker, caption, choose_verse, clock, first_two, knocks_by_beat, link_to,
  listen, names_in, open_my_song, open_page, paint, record_frames, replay_story, shaking, sprint,
  swap, verse_on_show, wait_beats,
}
import ./rules/helpers as samples
import ./sound/speaker { Speaker }

with test_tabs, Speaker = SilentSpeaker {}

// Each note is a name, a first beat and a last beat.
fn players_in(notes: [(Str, Int, Int)], beat: Int) -> List<Text> {
  notes.filter(it => it.1 <= beat <= it.2).map(it => "{it.0}")
}

fn expect_heard(frames: [HeardFrame], beats: Int, notes: [(Str, Int, Int)]) {
  expect knocks_by_beat(frames, beats).map(it => names_in(it))
    == List.filled_by(beats, beat => players_in(notes, beat))
}

fn are_verses_locked(tab: BrowserTab) -> Bool { tab.count(css(".verses button:enabled")) == 0 }

test "a song plays every verse with its own lineup, and counts as one sweep" {
  set_time_limit(300s)
  expect not open_page().is_visible("Play song")
  tab = open_my_song()
  wait(1s)
  notes = [("Asep", 0, 3), ("Imas", 30, 35), ("Asep", 62, 63), ("Imas", 64, 67), ("Euis", 94, 95)]
  frames = record_frames(() => {
    sprint(tab, "Play song")
    for beat in 0..96 {
      expect clock(tab) == "Beat {beat + 1} of 96" and shaking(tab) == players_in(notes, beat)
      expect verse_on_show(tab) == "{beat / 32 + 1} of 3" and are_verses_locked(tab)
      expect first_two(tab) == ["Asep Imas", "Imas Asep", "Imas Euis"][beat / 32]
      expect tab.count(css(".lit-spot[y='{beat % 32}']")) == players_in(notes, beat).size
      expect tab.count(css(".home-straight, .hint")) == if beat >= 64 { 2 } else { 0 }

      said = caption(tab)
      expect said.starts_with("Verse 2:") == (32 <= beat <= 36)
      expect said.starts_with("At last!") == (beat >= 94)
      expect beat != 37 or said.starts_with("Playing time after 38 beats: Imas has played for 6 ")
      wait_beats(1)
    }
  })

  expect_heard(frames, 96, notes)
  expect replay_story(tab) == "Euis: One D7, after 94 beats" and are_verses_locked(tab)
  wait(7s)
  expect caption(tab).starts_with("Full time: 5 notes from 3 children.")
  expect verse_on_show(tab) == "3 of 3" and tab.is_visible("Replay Euis")
  rows = tab.texts(css(".squad tbody tr"))
  expect rows[..3] == ["Asep C3 30 6 2 58 –", "Imas D3 1 10 2 30 –", "Jaja E3 3 0 0 96 –"]
  expect tab.texts(css("#board-wait .standing")) == ["Jaja 96", "Wati 96", "Agus 96"]
  expect tab.texts(css("#board-wait small")) == ["24 others also have 96"]
  expect tab.count(css("#board-wait .standing[style*='100% 100%']")) == 3

  // The song is over, so its statistics outlast any change to the verses.
  choose_verse(tab, 2)
  tab.click("Replay Euis")
  tab.click("Remove verse")
  expect verse_on_show(tab) == "2 of 2" and clock(tab) == "Beat 96 of 96"
  tab.click("Back to the start")
  expect verse_on_show(tab) == "1 of 2" and clock(tab) == "Beat 0 of 32"
}

test "Play sweeps the verse on show, and another takes over at the next beat" {
  set_time_limit(120s)
  tab = open_my_song()
  choose_verse(tab, 1)
  wait(1s)
  notes = [("Asep", 0, 1), ("Imas", 2, 3), ("Euis", 30, 31)]
  frames = record_frames(() => {
    sprint(tab, "Play")
    for beat in 0..32 {
      if beat == 1 { choose_verse(tab, 3) }
      expect clock(tab) == "Beat {beat + 1} of 32" and shaking(tab) == players_in(notes, beat)
      wait_beats(1)
    }
  })

  expect_heard(frames, 32, notes)
  expect replay_story(tab) == "Euis: One D7, after 30 beats"
  tab.click("Back to the start")
  expect verse_on_show(tab) == "3 of 3"
}

test "a swap in the middle of a song changes that verse alone, from the next beat" {
  set_time_limit(300s)
  tab = open_my_song()
  wait(1s)
  before = record_frames(() => {
    sprint(tab, "Play song")
    wait_beats(33)
    tab.click("Pause")
  })

  swap(tab, :imas, :siti)
  wait(3s)
  expect clock(tab) == "Beat 34 of 96" and are_verses_locked(tab)
  after = record_frames(() => {
    tab.click("Resume")
    for beat in 34..94 {
      wait_beats(1)
      expect shaking(tab).has("Siti") == (beat <= 35) and not caption(tab).starts_with("At last!")
    }
  })

  expect_heard(before + after, 94, [
    ("Asep", 0, 3), ("Imas", 30, 33), ("Siti", 34, 35), ("Asep", 62, 63), ("Imas", 64, 67),
  ])
  wait(1s)
  tab.click("Skip replay")
  expect tab.texts(css(".chooser")) == ["Replay Euis"]
  expect tab.texts(css("#board-playing_time .standing"))[0] == "Imas 8"
  for at, lane in [8, 1, 8] {
    choose_verse(tab, at + 1)
    expect tab.is_visible("Siti, C4, lane {lane}")
  }
}

fn expect_song_ended(tab: BrowserTab, verse_count: Int) {
  expect listen(1s).is_empty() and shaking(tab).is_empty() and clock(tab) == "Beat 0 of 32"
  expect verse_on_show(tab) == "1 of {verse_count}" and not are_verses_locked(tab)
}

test "a song goes on through Undo, until that changes the number of verses" {
  set_time_limit(180s)
  tab = open_my_song()
  sprint(tab, "Play song")
  wait_beats(39)
  tab.click("Undo")
  expect clock(tab) == "Beat 40 of 96" and verse_on_show(tab) == "2 of 3"
  wait_beats(4)
  expect clock(tab) == "Beat 44 of 96"
  tab.click("Undo")
  expect_song_ended(tab, 2)
  for _ in 0..2 { tab.click("Redo") }
  expect verse_on_show(tab) == "3 of 3" and first_two(tab) == "Imas Euis"
}

test "on repeat, a song begins again at verse 1, with the result of the whole of it" {
  set_time_limit(400s)
  tab = open_my_song()
  tab.click("Repeat")
  sprint(tab, "Play song")
  wait_beats(96)
  expect replay_story(tab) == "Euis: One D7, after 94 beats"
  expect becomes_true(10s, () => clock(tab) == "Beat 1 of 96")
  wait(100ms)
  for beat in 0..40 {
    expect clock(tab) == "Beat {beat + 1} of 96" and verse_on_show(tab) == "{beat / 32 + 1} of 3"
    said = caption(tab)
    expect said.starts_with("Last time round") == (beat < 8)
    expect beat >= 8 or said.contains(": 5 notes from 3 children.")
    wait_beats(1)
  }

  wait_beats(58)
  expect replay_story(tab) == "" and verse_on_show(tab) == "1 of 3" and shaking(tab) == ["Asep"]
}

type Interruption = rewind | starter | link | undo_to_another | redo_removal | other_tab_removes

test "Back to the start, another piece or another number of verses ends a song at verse 1" {
  set_time_limit(300s)
  (tab, interruption) = (open_my_song(), Interruption.all[each(0..Interruption.all.size)])
  link = link_to(samples.my_song())
  if interruption == :undo_to_another { tab.visit(link) }
  if interruption == :redo_removal {
    for button in ["Remove verse", "Undo"] { tab.click(button) }
  }

  sprint(tab, "Play song")
  wait_beats(33)
  expect shaking(tab) == ["Imas"] and verse_on_show(tab) == "2 of 3"
  match interruption {
    :rewind => tab.click("Back to the start")
    :starter => tab.click("Kite")
    :link => tab.visit(link)
    :undo_to_another => tab.click("Undo")
    :redo_removal => tab.click("Redo")
    :other_tab_removes => open_page().click("Remove verse")
  }

  expect_song_ended(tab, match interruption {
    :starter => 1
    :redo_removal | :other_tab_removes => 2
    else => 3
  })

  // A starter takes the lineup that was on show, and the other tab removes the first verse.
  is_from_verse_2 = interruption is :starter | :other_tab_removes
  expect first_two(tab) == if is_from_verse_2 { "Imas Asep" } else { "Asep Imas" }
}

test "a song goes on through painting and another tab's coaching, and Play song starts afresh" {
  set_time_limit(180s)
  (tab, other) = (open_my_song(), open_page())
  sprint(tab, "Play song")
  wait_beats(32)
  choose_verse(other, 2)
  swap(other, :imas, :siti)
  paint(tab, 2, 1, 1)
  expect verse_on_show(tab) == "2 of 3" and shaking(tab) == ["Imas"]
  wait_beats(1)
  expect clock(tab) == "Beat 34 of 96" and shaking(tab) == ["Jaja", "Siti"]

  sprint(tab, "Play song")
  expect clock(tab) == "Beat 1 of 96" and shaking(tab) == ["Asep"]
  expect verse_on_show(tab) == "1 of 3" and verse_on_show(other) == "2 of 3"
}
