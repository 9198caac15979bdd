import test_tabs { becomes_true, css, wait }
import ./helpers {
  SilentSpeaker, caption, clock, listen, my_tune_paint, names_in, notes_heard, open_bare_field,
  open_my_song, open_my_tune, open_page, opening, paint, player, point_at, replay_story, shaking,
  shows_paint, sprint, swap, wait_beats,
}
import ./sound/speaker { Speaker }

with test_tabs, Speaker = SilentSpeaker {}

test "the first tune in README.md goes as it says" {
  set_time_limit(180s)
  tab = open_page()
  tab.click("Clear field")
  expect tab.attribute(css(".mown[y='0']"), "height") == "4"
  for child in [Child.siti, :dede] { paint(tab, Int(child), 0, 3) }
  expect tab.texts(css(".verdict span")) == ["4 clashes"]

  // These are the first and the last beats below the dashed line.
  late = each(24, 31)
  paint(tab, Int(Child.tuti), late, late)
  wait(1s)
  tab.click("Play")
  expect names_in(listen(1s)) == ["Siti", "Dede"]
  expect becomes_true(13s, () => caption(tab).starts_with("At last!: Tuti"))
  expect becomes_true(5s, () => replay_story(tab).starts_with("Tuti"))
  expect becomes_true(10s, () => caption(tab).starts_with("Full time"))

  swap(tab, :dede, :rina)
  expect tab.texts(css(".verdict b")) == ["Pure harmony!"]
  expect shows_paint(tab, [(7, 0, 4), (8, 0, 4), (11, late, 1)])
  tab.click("Play")
  expect names_in(listen(1s)) == ["Siti", "Rina"]
}

test "after a swap, the same paint is played by the other child, on her own note" {
  tab = open_bare_field()
  paint(tab, 0, 0, 3)
  tab.click("Asep, C3, lane 1")
  tab.click("Euis, D7, lane 30")
  expect tab.is_visible("Euis, D7, lane 1") and tab.is_visible("Asep, C3, lane 30")
  expect shows_paint(tab, [(0, 0, 4)])

  tab.click("Play")
  expect names_in(listen(1s)) == ["Euis"] and shaking(tab) == ["Euis"]
  expect tab.bounding_box(player(:euis)).x.is_near(tab.bounding_box(css(".paint")).x, 1.0)
  expect tab.attribute(css(".lit-lane"), "x") == "0"
  tab.click("Undo")
  expect tab.is_visible("Asep, C3, lane 1") and shows_paint(tab, [(0, 0, 4)])
}

test "a swap in the middle of a beat puts no spot on the picture" {
  tab = open_bare_field()
  paint(tab, 0, 0, 3)
  tab.click("Play")
  wait(200ms)
  expect tab.count(css(".lit-spot[x='0']")) == 1
  swap(tab, :asep, :euis)
  expect shaking(tab) == ["Asep"] and tab.count(css(".lit-spot[x='29']")) == 0
}

test "clicking a child twice swaps nobody" {
  tab = open_page()
  tab.click(player(:siti))
  expect tab.attribute(player(:siti), "aria-pressed") == "true"
  expect names_in(listen(250ms)) == ["Siti"] and shaking(tab) == ["Siti"]
  tab.click(player(:siti))
  expect tab.attribute(player(:siti), "aria-pressed") == "false" and tab.is_disabled("Undo")
}

test "a child who's picked during a piece keeps quiet" {
  tab = open_page()
  tab.click("Play")
  tab.click(player(:siti))
  expect names_in(listen(300ms)) == ["Opik"]
}

test "the arrow keys follow the lineup as it stands" {
  tab = open_page()
  tab.focus(player(:asep))
  for key in ["enter", "left", "enter", "right"] { tab.press(key) }
  expect tab.is_visible("Euis, D7, lane 1") and tab.is_focused(player(:imas))
}

test "a substitution is announced, until it's undone" {
  tab = open_page()
  tab.click(player(:rina))
  expect caption(tab) == "Rina plays E4: She practices on the bus. Choose who swaps with Rina."
  tab.click(player(:ujo))
  expect caption(tab).starts_with("Substitution: Rina and Ujo trade lanes")
  tab.click("Undo")
  expect caption(tab).starts_with("Live from West Java")
}

test "as a song turns to a new verse, the children are in their new lanes at once" {
  set_time_limit(120s)
  tab = open_my_song()
  sprint(tab, "Play song", time: 7600ms)

  // Siti is held over the first lane, where Imas is about to take Asep's place.
  tab.hover(player(:siti))
  tab.pointer_down()
  point_at(tab, 0, 0)
  expect tab.is_visible("Beat 32 of 96") and tab.texts(css(".target b")) == ["Asep"]
  wait(200ms)
  expect tab.is_visible("Beat 33 of 96") and shaking(tab) == ["Imas"]
  expect tab.bounding_box(player(:imas)).x.is_near(tab.bounding_box(css(".picture")).x, 1.0)
  tab.pointer_up()
  expect caption(tab).starts_with("Substitution: Siti and Imas trade lanes")
}

const my_tune = "C4 C4 E4+A4 E4+A4 E4+A4 B4 - -"

test "Higher moves the tune a step up each time, and leaves the paint where it was" {
  set_time_limit(120s)
  tab = open_my_tune()
  expect opening(tab) == my_tune
  tab.click("Higher")
  expect caption(tab)
    == "A step higher: Every part passes to the child with the next note up. Clashes: from 0 to 3."
  expect opening(tab) == "D4 D4 F4+B4 F4+B4 F4+B4 C5 - -" and shows_paint(tab, my_tune_paint)
  tab.click("Higher")
  expect caption(tab).ends_with("Clashes: from 3 to 0.")
  expect opening(tab) == "E4 E4 G4+C5 G4+C5 G4+C5 D5 - -"
}

test "Lower moves the tune a step down, and Higher brings it back" {
  set_time_limit(120s)
  tab = open_my_tune()
  tab.click("Lower")
  expect caption(tab)
    == "A step lower: Every part passes to the child with the next note down. Clashes: from 0 to 0."
  expect opening(tab) == "B3 B3 D4+G4 D4+G4 D4+G4 A4 - -" and shows_paint(tab, my_tune_paint)
  tab.click("Higher")
  expect opening(tab) == my_tune and tab.is_disabled("Low to high")
}

test "Higher takes effect at the next beat, in a piece or in a song's second verse" {
  set_time_limit(180s)
  (tab, earlier) = (open_my_tune(), each(0, 32))
  if earlier > 0 { tab.click("Add verse") }
  wait(1s)
  notes = notes_heard(earlier + 6, () => {
    sprint(tab, if earlier > 0 { "Play song" } else { "Play" })
    expect becomes_true(10s, () => clock(tab) == "Beat {earlier + 3} of {earlier + 32}")
    tab.click("Higher")
    expect caption(tab).starts_with("A step higher") and caption(tab).ends_with("from 0 to 3.")
    wait(50ms)
    expect shaking(tab) == ["Rina", "Eman"]
    wait_beats(4)
  })

  expect notes[earlier..] == ["C4", "C4", "E4+A4", "F4+B4", "F4+B4", "C5"]
  expect tab.texts(css("#board-playing_time .standing"))
    == if earlier > 0 { ["Siti 4", "Rina 4", "Eman 4"] } else { ["Siti 2", "Iwan 2", "Sari 2"] }

  if earlier > 0 {
    expect tab.texts(css(".verse small")) == ["0 clashes", "3 clashes"]
  }
}

test "seven presses of Higher make an octave, and each is a step of Undo" {
  set_time_limit(120s)
  tab = open_my_tune()
  for _ in 0..7 { tab.click("Higher") }
  expect opening(tab) == "C5 C5 E5+A5 E5+A5 E5+A5 B5 - -"
  tab.click("Undo")
  expect opening(tab) == "B4 B4 D5+G5 D5+G5 D5+G5 A5 - -"
  tab.click("Redo")
  expect opening(tab) == "C5 C5 E5+A5 E5+A5 E5+A5 B5 - -"
}

test "Higher moves a swapped child's part with the rest, and paint that's added later too" {
  set_time_limit(120s)
  tab = open_my_tune()
  swap(tab, :siti, :tuti)
  tab.click("Higher")
  expect opening(tab) == "A4 A4 F4+B4 F4+B4 F4+B4 C5 - -"
  paint(tab, 14, 7, 7)
  expect opening(tab) == "A4 A4 F4+B4 F4+B4 F4+B4 C5 - D5"
}

test "moving the tune calls off a half-made swap" {
  set_time_limit(120s)
  (tab, button) = (open_my_tune(), each("Higher", "Lower"))
  tab.click(player(:asep))
  tab.click(button)
  expect tab.count(css(".player[aria-pressed=true]")) == 0
  saved = tab.stored(:local, "shelf")
  tab.click(player(:imas))
  expect tab.texts(css(".player[aria-pressed=true] b")) == ["Imas"]
  expect tab.stored(:local, "shelf") == saved
}

test "moving the tune calls off a swap in the middle of a drag" {
  tab = open_my_tune()
  tab.hover(player(:asep))
  tab.pointer_down()
  point_at(tab, 7, 0)
  expect tab.count(css(".carried, .target")) == 2
  tab.press_in("Higher", "enter")
  expect tab.count(css(".carried, .target")) == 0
  tab.pointer_up()
  expect tab.count(css(".player[aria-pressed=true]")) == 0
  expect tab.is_visible("Asep, C3, lane 30") and tab.is_visible("Dede, D4, lane 8")
}

test "a part that runs off one end of the team goes round to the other, as the caption says" {
  set_time_limit(120s)
  tab = open_page()
  expect opening(tab).starts_with("A6 C5+A6 ")
  tab.click("Higher")
  expect caption(tab).starts_with("A step higher: Nobody plays above D7, so Asep takes that part")
  expect tab.is_visible("Asep, C3, lane 30") and opening(tab).starts_with("B6 D5+B6 ")
  tab.click("Lower")
  expect caption(tab).starts_with("A step lower: Nobody plays below C3, so Euis takes that part")
  expect caption(tab).ends_with(" to 77.") and tab.is_disabled("Low to high")
  expect tab.attribute("Fish", "aria-pressed") == "true"

  // It's the note that counts, and not the lane.
  tab.click("Clear field")
  paint(tab, 0, 0, 0)
  swap(tab, :asep, :euis)
  tab.click("Lower")
  tab.click("Higher")
  expect caption(tab).starts_with("A step higher: Every part passes")
    and opening(tab).starts_with("D7 -")
  tab.click("Higher")
  expect caption(tab).starts_with("A step higher: Nobody plays")
    and opening(tab).starts_with("C3 -")
}

test "the news of a moved tune lasts as long as a substitution's, or until it's undone" {
  tab = open_my_tune()
  for steps in ["swap", "move"] {
    if steps == "swap" { swap(tab, :asep, :imas) } else { tab.click("Higher") }
    wait(2900ms)
    expect caption(tab).contains("Clashes: from 0 to ")
    wait(200ms)
    expect caption(tab).starts_with("Live from West Java")
  }

  tab.click("Lower")
  tab.click("Undo")
  expect caption(tab).starts_with("Live from West Java")
}
