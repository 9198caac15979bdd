// What the page tests share. In every test helper, lanes and beats count from 0, as they do in the
// code. The page's own words count from 1, so beat 0 is shown as "Beat 1".
import test_tabs { BrowserTab, css, open_blank_tab, open_tab, wait }
import ./rules/frame { Knock }
import ./rules/helpers as samples
import ./rules/piece { Piece }
import ./rules/team { Child }
import ./sound/mix { Cue }
import ./sound/speaker { Speaker }

// A tab with few frames a second, in which a whole piece is quick to play.
pub fn open_page() -> BrowserTab {
  tab = open_tab("/")
  tab.set_frame_rate(12)
  tab
}

pub fn open_phone(width: Int, height: Int) -> BrowserTab {
  tab = open_blank_tab()
  tab.add_touch_screen()
  tab.resize(width, height)
  tab.visit("/")
  tab.set_frame_rate(12)
  tab
}

// Whether the fish and its lineup are as the page first had them.
pub fn is_untouched(tab: BrowserTab) -> Bool {
  tab.attribute("Fish", "aria-pressed") == "true"
    and tab.is_disabled("Low to high")
    and tab.is_disabled("Undo")
    and tab.stored(:local, "shelf") is none
}

pub fn player(child: Child) -> Text { css("#child-{child.name}") }

// The names of the children who are seen shaking, from the lowest note to the highest.
pub fn shaking(tab: BrowserTab) -> List<Text> { tab.texts(css(".player.shaking b")) }

pub data SilentSpeaker { is_allowed: Bool = true }

pub SilentSpeaker is Speaker {
  fn wake(self) {}

  fn is_awake(self) -> Bool { @is_allowed }

  fn play(self, _cues: [Cue], _length: Duration, _gap: Duration) {}
}

pub data HeardFrame { length: Duration, knocks: List<Knock> }

// The frames that are sent to the speaker during these steps.
pub fn record_frames(steps: fn()) -> List<HeardFrame> {
  earlier = Speaker.play.calls.size
  steps()
  Speaker.play.calls[earlier..].map(it => HeardFrame {
    length: it.args.length,
    knocks: it.args.cues.map(cue => cue.knock),
  })
}

pub fn listen_to(steps: fn()) -> List<Knock> { record_frames(steps).flat_map(it => it.knocks) }

// Lets time pass, and returns the knocks that were sent to the speaker meanwhile.
pub fn listen(time: Duration) -> List<Knock> { listen_to(() => wait(time)) }

fn children_in(knocks: [Knock]) -> List<Child> {
  Child.all.filter(child => knocks.any(knock => knock.child == child))
}

// The names of the children who knocked, in the same order as `shaking` gives them.
pub fn names_in(knocks: [Knock]) -> List<Text> { children_in(knocks).map(it => "{it.title}") }

const sprint_beat = 240ms

// Plays at a sprint for a while. Unless it's told how long, it stops late in the first beat, so
// that whole beats from there fall well inside their own.
pub fn sprint(tab: BrowserTab, button: Str, time: Duration = 200ms) {
  tab.click("Sprint")
  tab.click(button)
  wait(time)
}

pub fn wait_beats(beats: Int) { wait(sprint_beat * beats) }

// The knocks in each of a sprint's first beats.
pub fn knocks_by_beat(frames: [HeardFrame], beats: Int) -> List<List<Knock>> {
  var knocks = List.filled(beats, List<Knock>()), time = 0s
  for heard in frames {
    beat = time.micros() / sprint_beat.micros()
    if beat < beats { knocks[beat].extend(heard.knocks) }
    time += heard.length
  }

  knocks
}

// The notes that are heard in each of a sprint's first beats, as in "E4+A4".
pub fn notes_heard(beats: Int, steps: fn()) -> List<Text> {
  knocks_by_beat(record_frames(steps), beats)
    .map(knocks => children_in(knocks).map(it => it.note_name()).join("+"))
}

pub fn point_at(tab: BrowserTab, lane: Int, beat: Int) {
  tab.point_at(css(".picture"), F64(lane) + 0.5, F64(beat) + 0.5)
}

// Paints a lane from one beat to another.
pub fn paint(tab: BrowserTab, lane: Int, first_beat: Int, last_beat: Int) {
  point_at(tab, lane, first_beat)
  tab.pointer_down()
  point_at(tab, lane, last_beat)
  tab.pointer_up()
}

// Whether the field shows just these streaks, each of which is a lane, a first beat and a length.
pub fn shows_paint(tab: BrowserTab, streaks: [(Int, Int, Int)]) -> Bool {
  tab.count(css(".paint")) == streaks.size
    and streaks.all(
      ((lane, beat, beats)) => tab.count(css(".paint[x='{lane}'][y='{beat}'][height='{beats}']"))
        == 1
    )
}

pub fn shows_paint_at(tab: BrowserTab, lane: Int, beat: Int) -> Bool {
  for first in 0..=beat {
    streak = css(".paint[x='{lane}'][y='{first}']")
    if tab.count(streak) == 0 { continue }
    if tab.attribute(streak, "height")?.to_int() is some(beats) and beat < first + beats {
      return true
    }
  }

  false
}

pub fn open_bare_field() -> BrowserTab {
  tab = open_page()
  tab.click("Clear field")
  tab
}

pub fn caption(tab: BrowserTab) -> Text { tab.texts(css(".caption > *")).join(": ") }

pub fn replay_story(tab: BrowserTab) -> Text { tab.texts(css(".count h2, .story")).join(": ") }

// Siti plays on beats 0 to 9 and 20 to 21, Rina on 4 to 7, and Tuti on 7 to 21.
pub fn open_trio() -> BrowserTab {
  tab = open_bare_field()
  for (lane, first, last) in [(7, 0, 9), (7, 20, 21), (9, 4, 7), (11, 7, 21)] {
    paint(tab, lane, first, last)
  }

  tab
}

// Asep plays on beats 0 to 3.
pub fn open_streak() -> BrowserTab {
  tab = open_bare_field()
  paint(tab, 0, 0, 3)
  tab
}

pub fn swap(tab: BrowserTab, first: Child, second: Child) {
  tab.click(player(first))
  tab.click(player(second))
}

// Verses are numbered from 1 here, as they are on the page.
pub fn choose_verse(tab: BrowserTab, number: Int) { tab.click(css("#verse-{number}")) }

// The number of the verse on show, and how many there are, as in "2 of 3".
pub fn verse_on_show(tab: BrowserTab) -> Text {
  pressed = tab.texts(css(".verse[aria-pressed=true] b")).join(", ")
  "{pressed.replace("Verse ", "")} of {tab.count(css(".verse"))}"
}

// Who stands in the first two lanes.
pub fn first_two(tab: BrowserTab) -> Text {
  [1, 2].flat_map(lane => tab.texts(css(".player[aria-label$='lane {lane}'] b"))).join(" ")
}

// The first lane has paint on its first four beats, and the second on its last two. They hold Asep
// and Imas in verse 1, Imas and Asep in verse 2, and Imas and Euis in verse 3, which is on show.
pub fn open_my_song() -> BrowserTab {
  tab = open_streak()
  paint(tab, 1, 30, 31)
  for other in [Child.imas, :euis] {
    tab.click("Add verse")
    swap(tab, :asep, other)
  }

  tab
}

pub fn clock(tab: BrowserTab) -> Text { tab.texts(css(".clock")).join("") }

// It sounds C4 on beats 0 and 1, E4 with A4 on beats 2 to 4, and B4 on beat 5.
pub fn open_my_tune() -> BrowserTab {
  tab = open_bare_field()
  for (lane, first, beats) in my_tune_paint { paint(tab, lane, first, first + beats - 1) }
  tab
}

pub const my_tune_paint: List<(Int, Int, Int)> = [(7, 0, 2), (9, 2, 3), (12, 2, 3), (13, 5, 1)]

// Plays the first eight beats, and gives them as in "C4 C4 E4+A4" with "-" for a rest.
pub fn opening(tab: BrowserTab) -> Text {
  wait(1s)
  notes = notes_heard(8, () => sprint(tab, "Play", time: 2s))
  tab.click("Back to the start")
  notes.map(it => if it.is_empty() { "-" } else { it }).join(" ")
}

// A piece whose only paint runs down from the top of one lane.
pub fn streak(lane: Int, beats: Int, first_child: Child = :asep) -> Piece {
  var made = samples.piece_of([(Child.all[lane], 0, beats - 1)])
  made.swap(0, :asep, first_child)
  made
}

pub fn link_to(piece: Piece) -> Text { "/#{piece.code()}" }

// Presses Copy a link, and returns what was copied as an address that a tab can visit.
pub fn copied_link(tab: BrowserTab) -> Text {
  tab.click("Copy a link")
  "/#" + ((tab.copied() else "").cut('#').1 else "")
}
