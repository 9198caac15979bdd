import test_tabs { BrowserTab, becomes_true, css, wait }
import ./helpers {
  HeardFrame, SilentSpeaker, caption, choose_verse, clock, first_two, knocks_by_beat, link_to,
  listen, names_in, notes_heard, open_bare_field, open_my_song, open_my_tune, open_page,
  open_streak, open_trio, paint, player, record_frames, shaking, shows_paint_at, sprint, swap,
  verse_on_show, wait_beats,
}
import ./rules/helpers as samples
import ./sound/speaker { Speaker }

with test_tabs, Speaker = SilentSpeaker {}

test "the children shake where the playhead crosses paint, and stop at the end" {
  set_time_limit(120s)
  tab = open_page()
  expect shaking(tab).is_empty() and tab.count(css(".playhead")) == 0
  tab.click("Play")
  wait(300ms)
  expect shaking(tab) == ["Opik"]
  wait(400ms)
  expect shaking(tab) == ["Yadi", "Opik"]
  wait(1600ms)
  expect shaking(tab) == ["Neng", "Ade", "Lia", "Bayu", "Ipah", "Ujo"]
  expect tab.count(css(".lit-lane")) == 6 and tab.count(css(".playhead")) == 1
  for end in ["y1", "y2"] {
    expect tab.attribute(css(".playhead"), end)?.to_float()?.floor() == 5.0
  }

  expect tab.count(css(".lit-spot[y='5']")) == 6
  expect tab.count(css(`.angklung:not([transform="rotate(0)"])`)) == 6

  wait(30s)
  expect shaking(tab).is_empty() and tab.is_visible("Play")
}

test "the playhead lights only paint, whatever is changed in the middle of a beat" {
  tab = open_page()
  tab.click("Stroll")
  tab.click("Play")
  wait(3s)
  expect tab.count(css(".lit-spot[y='5']")) == 6
  tab.click(each("Shuffle", "Kite", "Clear field"))
  expect tab.texts(css(".clock")) == ["Beat 6 of 32"]
  for lane in 0..30 {
    if tab.count(css(".lit-spot[x='{lane}']")) == 0 { continue }
    expect shows_paint_at(tab, lane, 5)
  }
}

test "a pause stills everyone, and the piece resumes where it was" {
  tab = open_page()
  tab.click("Play")
  wait(450ms)
  tab.click("Pause")
  expect shaking(tab).is_empty()
  wait(5s)
  tab.click("Resume")
  wait(200ms)
  expect shaking(tab) == ["Yadi", "Opik"]

  tab.click("Back to the start")
  expect shaking(tab).is_empty() and tab.is_disabled("Back to the start")
}

test "hiding the tab pauses the piece" {
  tab = open_page()
  tab.click("Play")
  wait(1s)
  tab.hide()
  tab.show()
  expect shaking(tab).is_empty() and tab.is_visible("Resume")
}

test "at a sprint and on repeat, the piece takes under eight seconds, and starts again" {
  set_time_limit(120s)
  tab = open_page()
  tab.click("Repeat")
  sprint(tab, "Play", time: 8s)
  expect caption(tab).starts_with("Let's see that again")
  expect becomes_true(10s, () => shaking(tab) == ["Opik"])
}

test "on repeat, each later sweep begins with the result of the one before" {
  set_time_limit(180s)
  tab = open_streak()
  tab.click("Repeat")
  tab.click("Play")
  wait(300ms)
  for _ in 0..32 {
    expect not caption(tab).starts_with("Last time round")
    wait(400ms)
  }

  for beat in 0..8 {
    expect clock(tab) == "Beat {beat + 1} of 32"
    expect caption(tab)
      == "Last time round: 1 note from 1 child. "
        + "A hand, too, for Imas, Jaja and 27 others, who stood ready throughout."
    if beat == 1 {
      expect tab.texts(css(".squad tbody tr")).has("Asep C3 1 2 1 0 –")
      paint(tab, 1, 5, 5)
    }

    wait(400ms)
  }

  expect tab.is_visible("Beat 9 of 32") and caption(tab).starts_with("Playing time after 6 beats")
  wait(400ms * 24)
  expect caption(tab).starts_with("Last time round: 2 notes from 2 children.")
  tab.click(player(:rina))
  expect caption(tab).starts_with("Rina plays E4")
  tab.click(player(:ujo))
  expect caption(tab).starts_with("Substitution")

  tab.click("Pause")
  wait(3s)
  expect caption(tab).starts_with("Last time round: 2 notes")
  tab.click("Back to the start")
  tab.click("Play")
  expect caption(tab).starts_with("Kick-off")
}

test "on every beat, just the children who are seen shaking are heard" {
  set_time_limit(120s)
  tab = open_page()
  tab.set_frame_rate(25)
  tab.click("Play")
  for _ in 0..32 {
    wait(160ms)
    heard = names_in(listen(120ms))
    expect not heard.is_empty() and heard == shaking(tab)
    wait(120ms)
  }

  wait(200ms)
  expect shaking(tab).is_empty() and listen(500ms).is_empty()
}

test "nothing is heard after a pause or a rewind" {
  tab = open_page()
  tab.click("Play")
  expect not listen(1s).is_empty()
  tab.click(each("Pause", "Back to the start"))
  expect listen(2s).is_empty()
}

test "the captions follow the piece" {
  set_time_limit(120s)
  tab = open_trio()
  tab.click("Play")
  wait(1s)
  expect caption(tab) == "Kick-off: And we're under way! The first sound comes from Siti."
  wait(2s)
  expect caption(tab).starts_with("Playing time after 6 beats: Siti has played for 6 beats.")
  wait(3s)
  expect caption(tab)
    .starts_with("Best partnership after 13 beats: Siti & Rina have shared 4 beats.")
  wait(3s)
  expect caption(tab)
    == "Longest wait after 20 beats: Asep stood ready for 20 beats, level with 26 others."
  wait(5s)
  expect caption(tab)
    == "Full time: 4 notes from 3 children. "
      + "A hand, too, for Asep, Imas and 25 others, who stood ready throughout."
}

test "the leaders and the squad show what was played, whatever is changed afterward" {
  set_time_limit(120s)
  tab = open_trio()
  expect tab.count(css(".standing")) == 0
  sprint(tab, "Play", time: 9s)
  tab.click("Bicycle")
  swap(tab, :siti, :asep)
  wait(1s)

  expect tab.texts(css(".clock")) == ["Beat 32 of 32"]
  expect tab.texts(css("#board-playing_time .standing")) == ["Tuti 15", "Siti 12", "Rina 4"]
  expect tab.texts(css("#board-partnership .standing"))
    == ["Siti & Tuti 5", "Siti & Rina 4", "Rina & Tuti 1"]
  expect tab.texts(css("#board-wait .standing")) == ["Asep 32", "Imas 32", "Jaja 32"]
  expect tab.texts(css("aside h3 small")) == ["24 others also have 32"]

  rows = tab.texts(css(".squad tbody tr"))
  expect rows.has("Siti C4 1 12 2 10 Tuti (5)") and rows.has("Rina E4 10 4 1 24 Siti (4)")
  expect rows.has("Asep C3 8 0 0 32 –")
}

test "in the middle of a piece, each board says how many more are level with its third place" {
  tab = open_bare_field()
  for (lane, first, last) in [(0, 0, 4), (2, 0, 3), (4, 0, 1), (7, 2, 3), (9, 4, 4)] {
    paint(tab, lane, first, last)
  }

  tab.click("Play")
  wait(2300ms)
  expect tab.texts(css(".clock")) == ["Beat 6 of 32"]
  expect tab.texts(css("#board-playing_time .standing")) == ["Asep 5", "Jaja 4", "Agus 2"]
  expect tab.texts(css("#board-partnership .standing"))
    == ["Asep & Jaja 4", "Asep & Agus 2", "Asep & Siti 2"]
  expect tab.texts(css("#board-wait .standing")) == ["Imas 6", "Wati 6", "Dewi 6"]
  expect tab.texts(css("aside h3 small"))
    == ["1 other also has 2", "2 others also have 2", "22 others also have 6"]
  expect tab.texts(css(".squad tbody tr")).has("Siti C4 8 2 1 2 Asep (2)")
}

test "changes in the middle of a piece count for whoever really played" {
  set_time_limit(120s)
  tab = open_trio()
  tab.click("Play")
  wait(1s)
  tab.click("Pause")
  swap(tab, :siti, :asep)

  // The playhead has already crossed three of these five beats.
  paint(tab, 1, 0, 4)
  wait(1s)
  tab.click("Resume")
  wait(13s)

  rows = tab.texts(css(".squad tbody tr"))
  expect rows.has("Siti C4 1 3 1 29 –") and rows.has("Asep C3 8 9 2 10 Tuti (5)")
  expect rows.has("Imas D3 2 2 1 27 Asep (2)")
}

// Each note is a name, a first beat and a last beat.
fn players_in(notes: [(Str, Int, Int)], beat: Int) -> List<Text> {
  notes.filter(it => it.1 <= beat <= it.2).map(it => "{it.0}")
}

fn expect_heard(frames: [HeardFrame], beats: Int, notes: [(Str, Int, Int)]) {
  expect knocks_by_beat(frames, beats).map(it => names_in(it))
    == List.filled_by(beats, beat => players_in(notes, beat))
}

fn replay_story(tab: BrowserTab) -> Text { tab.texts(css(".count h2, .story")).join(": ") }

fn are_verses_locked(tab: BrowserTab) -> Bool { tab.count(css(".verses button:enabled")) == 0 }

test "a song plays every verse with its own lineup, and counts as one sweep" {
  set_time_limit(300s)
  expect not open_page().is_visible("Play song")
  tab = open_my_song()
  wait(1s)
  notes = [("Asep", 0, 3), ("Imas", 30, 35), ("Asep", 62, 63), ("Imas", 64, 67), ("Euis", 94, 95)]
  frames = record_frames(() => {
    sprint(tab, "Play song")
    for beat in 0..96 {
      expect clock(tab) == "Beat {beat + 1} of 96" and shaking(tab) == players_in(notes, beat)
      expect verse_on_show(tab) == "{beat / 32 + 1} of 3" and are_verses_locked(tab)
      expect first_two(tab) == ["Asep Imas", "Imas Asep", "Imas Euis"][beat / 32]
      expect tab.count(css(".lit-spot[y='{beat % 32}']")) == players_in(notes, beat).size
      expect tab.count(css(".home-straight, .hint")) == if beat >= 64 { 2 } else { 0 }

      said = caption(tab)
      expect said.starts_with("Verse 2:") == (32 <= beat <= 36)
      expect said.starts_with("At last!") == (beat >= 94)
      expect beat != 37 or said.starts_with("Playing time after 38 beats: Imas has played for 6 ")
      wait_beats(1)
    }
  })

  expect_heard(frames, 96, notes)
  expect replay_story(tab) == "Euis: One D7, after 94 beats" and are_verses_locked(tab)
  wait(7s)
  expect caption(tab).starts_with("Full time: 5 notes from 3 children.")
  expect verse_on_show(tab) == "3 of 3" and tab.is_visible("Replay Euis")
  rows = tab.texts(css(".squad tbody tr"))
  expect rows[..3] == ["Asep C3 30 6 2 58 –", "Imas D3 1 10 2 30 –", "Jaja E3 3 0 0 96 –"]
  expect tab.texts(css("#board-wait .standing")) == ["Jaja 96", "Wati 96", "Agus 96"]
  expect tab.texts(css("#board-wait small")) == ["24 others also have 96"]
  expect tab.count(css("#board-wait .standing[style*='100% 100%']")) == 3

  // The song is over, so its statistics outlast any change to the verses.
  choose_verse(tab, 2)
  tab.click("Replay Euis")
  tab.click("Remove verse")
  expect verse_on_show(tab) == "2 of 2" and clock(tab) == "Beat 96 of 96"
  tab.click("Back to the start")
  expect verse_on_show(tab) == "1 of 2" and clock(tab) == "Beat 0 of 32"
}

test "Play sweeps the verse on show, and another takes over at the next beat" {
  set_time_limit(120s)
  tab = open_my_song()
  choose_verse(tab, 1)
  wait(1s)
  notes = [("Asep", 0, 1), ("Imas", 2, 3), ("Euis", 30, 31)]
  frames = record_frames(() => {
    sprint(tab, "Play")
    for beat in 0..32 {
      if beat == 1 { choose_verse(tab, 3) }
      expect clock(tab) == "Beat {beat + 1} of 32" and shaking(tab) == players_in(notes, beat)
      wait_beats(1)
    }
  })

  expect_heard(frames, 32, notes)
  expect replay_story(tab) == "Euis: One D7, after 30 beats"
  tab.click("Back to the start")
  expect verse_on_show(tab) == "3 of 3"
}

test "a swap in the middle of a song changes that verse alone, from the next beat" {
  set_time_limit(300s)
  tab = open_my_song()
  wait(1s)
  before = record_frames(() => {
    sprint(tab, "Play song")
    wait_beats(33)
    tab.click("Pause")
  })

  swap(tab, :imas, :siti)
  wait(3s)
  expect clock(tab) == "Beat 34 of 96" and are_verses_locked(tab)
  after = record_frames(() => {
    tab.click("Resume")
    for beat in 34..94 {
      wait_beats(1)
      expect shaking(tab).has("Siti") == (beat <= 35) and not caption(tab).starts_with("At last!")
    }
  })

  expect_heard(before + after, 94, [
    ("Asep", 0, 3), ("Imas", 30, 33), ("Siti", 34, 35), ("Asep", 62, 63), ("Imas", 64, 67),
  ])
  wait(1s)
  tab.click("Skip replay")
  expect tab.texts(css(".chooser")) == ["Replay Euis"]
  expect tab.texts(css("#board-playing_time .standing"))[0] == "Imas 8"
  for at, lane in [8, 1, 8] {
    choose_verse(tab, at + 1)
    expect tab.is_visible("Siti, C4, lane {lane}")
  }
}

test "Higher takes effect at the next beat, in a piece or in a song's second verse" {
  set_time_limit(180s)
  (tab, earlier) = (open_my_tune(), each(0, 32))
  if earlier > 0 { tab.click("Add verse") }
  wait(1s)
  notes = notes_heard(earlier + 6, () => {
    sprint(tab, if earlier > 0 { "Play song" } else { "Play" })
    expect becomes_true(10s, () => clock(tab) == "Beat {earlier + 3} of {earlier + 32}")
    tab.click("Higher")
    expect caption(tab).starts_with("A step higher") and caption(tab).ends_with("from 0 to 3.")
    wait(50ms)
    expect shaking(tab) == ["Rina", "Eman"]
    wait_beats(4)
  })

  expect notes[earlier..] == ["C4", "C4", "E4+A4", "F4+B4", "F4+B4", "C5"]
  expect tab.texts(css("#board-playing_time .standing"))
    == if earlier > 0 { ["Siti 4", "Rina 4", "Eman 4"] } else { ["Siti 2", "Iwan 2", "Sari 2"] }

  if earlier > 0 {
    expect tab.texts(css(".verse small")) == ["0 clashes", "3 clashes"]
  }
}

fn expect_song_ended(tab: BrowserTab, verse_count: Int) {
  expect listen(1s).is_empty() and shaking(tab).is_empty() and clock(tab) == "Beat 0 of 32"
  expect verse_on_show(tab) == "1 of {verse_count}" and not are_verses_locked(tab)
}

test "a song goes on through Undo, until that changes the number of verses" {
  set_time_limit(180s)
  tab = open_my_song()
  sprint(tab, "Play song")
  wait_beats(39)
  tab.click("Undo")
  expect clock(tab) == "Beat 40 of 96" and verse_on_show(tab) == "2 of 3"
  wait_beats(4)
  expect clock(tab) == "Beat 44 of 96"
  tab.click("Undo")
  expect_song_ended(tab, 2)
  for _ in 0..2 { tab.click("Redo") }
  expect verse_on_show(tab) == "3 of 3" and first_two(tab) == "Imas Euis"
}

test "on repeat, a song begins again at verse 1, with the result of the whole of it" {
  set_time_limit(400s)
  tab = open_my_song()
  tab.click("Repeat")
  sprint(tab, "Play song")
  wait_beats(96)
  expect replay_story(tab) == "Euis: One D7, after 94 beats"
  expect becomes_true(10s, () => clock(tab) == "Beat 1 of 96")
  wait(100ms)
  for beat in 0..40 {
    expect clock(tab) == "Beat {beat + 1} of 96" and verse_on_show(tab) == "{beat / 32 + 1} of 3"
    said = caption(tab)
    expect said.starts_with("Last time round") == (beat < 8)
    expect beat >= 8 or said.contains(": 5 notes from 3 children.")
    wait_beats(1)
  }

  wait_beats(58)
  expect replay_story(tab) == "" and verse_on_show(tab) == "1 of 3" and shaking(tab) == ["Asep"]
}

type Interruption = rewind | starter | link | undo_to_another | redo_removal | other_tab_removes

test "Back to the start, another piece or another number of verses ends a song at verse 1" {
  set_time_limit(300s)
  (tab, interruption) = (open_my_song(), Interruption.all[each(0..6)])
  link = link_to(samples.my_song())
  if interruption == :undo_to_another { tab.visit(link) }
  if interruption == :redo_removal {
    for button in ["Remove verse", "Undo"] { tab.click(button) }
  }

  sprint(tab, "Play song")
  wait_beats(33)
  expect shaking(tab) == ["Imas"] and verse_on_show(tab) == "2 of 3"
  match interruption {
    :rewind => tab.click("Back to the start")
    :starter => tab.click("Kite")
    :link => tab.visit(link)
    :undo_to_another => tab.click("Undo")
    :redo_removal => tab.click("Redo")
    :other_tab_removes => open_page().click("Remove verse")
  }

  expect_song_ended(tab, match interruption {
    :starter => 1
    :redo_removal | :other_tab_removes => 2
    else => 3
  })

  // A starter takes the lineup that was on show, and the other tab removes the first verse.
  is_from_verse_2 = interruption is :starter | :other_tab_removes
  expect first_two(tab) == if is_from_verse_2 { "Imas Asep" } else { "Asep Imas" }
}

test "a song goes on through painting and another tab's coaching, and Play song starts afresh" {
  set_time_limit(180s)
  (tab, other) = (open_my_song(), open_page())
  sprint(tab, "Play song")
  wait_beats(32)
  choose_verse(other, 2)
  swap(other, :imas, :siti)
  paint(tab, 2, 1, 1)
  expect verse_on_show(tab) == "2 of 3" and shaking(tab) == ["Imas"]
  wait_beats(1)
  expect clock(tab) == "Beat 34 of 96" and shaking(tab) == ["Jaja", "Siti"]

  sprint(tab, "Play song")
  expect clock(tab) == "Beat 1 of 96" and shaking(tab) == ["Asep"]
  expect verse_on_show(tab) == "1 of 3" and verse_on_show(other) == "2 of 3"
}

// Siti has one late note, and Tuti has two that are later still.
fn open_latecomers() -> BrowserTab {
  tab = open_bare_field()
  for (lane, first, last) in [(7, 24, 24), (11, 26, 26), (11, 29, 31)] {
    paint(tab, lane, first, last)
  }

  tab
}

// Plays to the end, and expects "At last!" for one child from `beat`, and the other two beats
// later.
fn expect_at_last(tab: BrowserTab, beat: Int, first: Str, second: Str) {
  for at in 0..beat + 8 {
    expect clock(tab) == "Beat {at + 1} of {beat + 8}"
    if at < beat {
      expect not caption(tab).starts_with("At last!")
    } else {
      (name, waited) = if at < beat + 2 { (first, beat) } else { (second, beat + 2) }
      expect caption(tab) == "At last!: {name} comes in, after standing ready for {waited} beats!"
    }

    wait_beats(1)
  }
}

test "At last! stays with a latecomer who plays again, though the replay is another's" {
  set_time_limit(120s)
  tab = open_latecomers()
  wait(1s)
  sprint(tab, "Play")
  expect_at_last(tab, 24, "Siti", "Tuti")
  expect replay_story(tab) == "Siti: One C4, after 24 beats"
  tab.click("Skip replay")
  expect tab.texts(css(".chooser")) == ["Replay Siti"]
}

test "in a song, At last! is for children who haven't played in any verse" {
  set_time_limit(300s)
  tab = open_latecomers()
  tab.click("Add verse")
  tab.click("Higher")
  wait(4s)
  sprint(tab, "Play song")
  expect_at_last(tab, 56, "Dede", "Eman")
  expect replay_story(tab) == "Dede: One D4, after 56 beats"
  tab.click("Skip replay")
  expect tab.texts(css(".chooser")) == ["Replay Dede"]
}

test "the news of a moved tune covers At last! for three seconds" {
  set_time_limit(120s)
  tab = open_bare_field()
  paint(tab, 7, 24, 24)
  sprint(tab, "Play")
  wait_beats(25)
  tab.click("Pause")
  expect clock(tab) == "Beat 26 of 32"
  tab.click("Higher")
  wait(2900ms)
  expect caption(tab).starts_with("A step higher: ")
  wait(200ms)
  expect caption(tab) == "At last!: Siti comes in, after standing ready for 24 beats!"
}
