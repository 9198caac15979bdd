// Compares two tabs with a model, in which each piece has its own number. A piece can look only a
// few ways here, so it often looks like another.
import random
import test_tabs { BrowserTab, css }
import ./helpers {
  SilentSpeaker, choose_verse, link_to, open_bare_field, open_page, paint, shows_paint, streak,
  swap, verse_on_show,
}
import ./rules/team { Child }
import ./saving_helpers {
  ask_to_delete, dismiss_warning, open_other_piece, says_not_saved, stored_in_full,
}
import ./sound/speaker { Speaker }

with test_tabs, Speaker = SilentSpeaker {}

// Each of a piece's verses lists the children from the left.
data Numbered { number: Int, beats: Int, verses: List<List<Child>> }

// `piece` is what Undo or Redo would bring. The others are the verses on show around the change.
data ModelStep { piece: Numbered, before: Int, after: Int }

data ModelTab {
  field: Numbered,
  verse: Int = 0,
  undone: List<ModelStep> = [],
  done: List<ModelStep> = [],
}

// The person is using the first of the tabs.
data Model { saved: List<Numbered>, tabs: List<ModelTab> }

fn Model.keep(edit self, made: Numbered) {
  @saved = [made] + @saved.filter(it => it.number != made.number)
  for edit tab in @tabs {
    if tab.field.number == made.number and tab.field != made {
      tab = ModelTab { field: made, verse: min(tab.verse, made.verses.size - 1) }
    }
  }
}

fn Model.go_to(edit self, next: Numbered, verse: Int) {
  is_change = next.number == @tabs[0].field.number
  @tabs[0].field = next
  @tabs[0].verse = verse
  if is_change {
    @keep(next)
  } else if @saved.first_where(it => it.number == next.number) is some(opened) {
    @keep(opened)
  }
}

fn Model.step_to(edit self, next: Numbered, verse: Int = 0) {
  @tabs[0].done.push(ModelStep { piece: @tabs[0].field, before: @tabs[0].verse, after: verse })
  @tabs[0].undone = []
  @go_to(next, verse)
}

type Move =
  | paint_or_erase
  | swap
  | undo
  | redo
  | clear
  | follow_link
  | open_afresh
  | open_other
  | delete_other
  | change_tab
  | choose_verse
  | add_verse
  | move_verse
  | remove_verse
  | higher
  | lower

const piece_moves: List<Move> = [
  :paint_or_erase, :swap, :undo, :redo, :clear, :follow_link, :open_afresh, :open_other,
  :delete_other, :change_tab,
]

const verse_moves: List<Move> = [:choose_verse, :add_verse, :move_verse, :remove_verse]
const tune_moves: List<Move> = [:higher, :lower]

expect Move.all.all(move => (piece_moves + verse_moves + tune_moves).has(move))

// A piece that the move begins gets `number`.
fn make_move(move: Move, tab: BrowserTab, edit model: Model, number: Int, edit rng: random.Rng) {
  (field, shown) = (model.tabs[0].field, model.tabs[0].verse)
  var verses = copy field.verses
  others = model.saved.filter(it => it.number != field.number)
  match move {
    :paint_or_erase => {
      tab.click(if field.beats == 2 { "Eraser" } else { "Turmeric" })
      paint(tab, 0, min(field.beats, 1), min(field.beats, 1))
      model.step_to(Numbered { ..field, beats: field.beats % 2 + 1 }, shown)
    }
    :swap => {
      swap(tab, :asep, :euis)
      verses[shown] = verses[shown].map(it => match it {
        :asep => Child.euis
        :euis => Child.asep
        else => it
      })

      model.step_to(Numbered { ..field, verses }, shown)
    }
    :undo => {
      tab.press("ctrl+z")
      earlier = model.tabs[0].done.pop() else return
      model.tabs[0].undone.push(ModelStep { ..earlier, piece: field })
      model.go_to(earlier.piece, earlier.before)
    }
    :redo => {
      tab.press("ctrl+shift+z")
      later = model.tabs[0].undone.pop() else return
      model.tabs[0].done.push(ModelStep { ..later, piece: field })
      model.go_to(later.piece, later.after)
    }
    :clear => if field.beats > 0 {
      tab.click("Clear field")
      model.step_to(Numbered { number, beats: 0, verses: [verses[shown]] })
    }
    :follow_link => {
      linked = Numbered { number, beats: 1 + rng.below(2), verses: [Child.all] }
      link = link_to(streak(0, linked.beats))

      // Only the address's `#` changes, so the page isn't loaded again.
      if tab.address() == link { return }
      tab.visit(link)
      model.step_to(linked)
    }
    :open_afresh => {
      tab.visit("/")
      model.tabs[0] = ModelTab { field: model.saved[0] }
    }
    :open_other => if not others.is_empty() {
      place = rng.below(others.size)
      open_other_piece(tab, place + 1, verses: others[place].verses.size)
      model.step_to(others[place])
    }
    :delete_other => if not others.is_empty() {
      place = rng.below(others.size)
      ask_to_delete(tab, place + 1)
      tab.click("Delete")
      model.saved.retain(it => it != others[place])
    }
    :change_tab => model.tabs.reverse()
    :choose_verse => {
      model.tabs[0].verse = rng.below(verses.size)
      choose_verse(tab, model.tabs[0].verse + 1)
    }
    :add_verse => if verses.size < 6 {
      tab.click("Add verse")
      verses.insert(shown + 1, field.verses[shown])
      model.step_to(Numbered { ..field, verses }, shown + 1)
    }
    :move_verse => {
      places = [shown - 1, shown + 1].filter(it => 0 <= it < verses.size)
      if places.is_empty() { return }
      place = places[rng.below(places.size)]
      tab.click(if place < shown { "Earlier" } else { "Later" })
      verses.insert(place, verses.remove(shown))
      model.step_to(Numbered { ..field, verses }, place)
    }
    :remove_verse => if verses.size > 1 {
      tab.click("Remove verse")
      _ = verses.remove(shown)
      model.step_to(
        Numbered { ..field, verses },
        if shown < verses.size { shown } else { shown - 1 },
      )
    }
    :higher => {
      tab.click("Higher")
      verses[shown] =
        verses[shown].map(child => Child.all.first_where(it => it.pitch > child.pitch) else :asep)
      model.step_to(Numbered { ..field, verses }, shown)
    }
    :lower => {
      tab.click("Lower")
      verses[shown] =
        verses[shown].map(child => Child.all.last_where(it => it.pitch < child.pitch) else :euis)
      model.step_to(Numbered { ..field, verses }, shown)
    }
  }
}

fn compare_with_model(moves: [Move], seed: u64) {
  mine = Numbered { number: 0, beats: 1, verses: [Child.all] }
  first = open_bare_field()
  paint(first, 0, 0, 0)
  first.reload()
  var tabs = [first, open_page()], rng = random.new(seed)
  var model = Model { saved: [mine], tabs: List.filled(2, ModelTab { field: mine }) }
  for number in 1..=50 {
    move = moves[rng.below(moves.size)]
    make_move(move, tabs[0], edit model, number, edit rng)
    if move == :change_tab { tabs.reverse() }

    expect (move, stored_in_full(first)) == (move, model.saved.map(it => (it.beats, it.verses)))
    for at, tab in tabs {
      (field, shown) = (model.tabs[at].field, model.tabs[at].verse)
      expect (move, verse_on_show(tab)) == (move, "{shown + 1} of {field.verses.size}")
      expect shows_paint(tab, [(0, 0, field.beats)].filter(it => it.2 > 0))
      expect tab.texts(css(".player[aria-label$='lane 1'] b")) == [field.verses[shown][0].title]
    }
  }
}

test "just the pieces that I've made are saved, however alike they look" {
  set_time_limit(300s)
  compare_with_model(piece_moves, each(1, 2, 3))
}

test "each tab has the model's verses, and shows the right one, through Undo and all the rest" {
  set_time_limit(300s)
  common: List<Move> = [:add_verse, :choose_verse, :move_verse, :remove_verse, :swap, :undo, :redo]
  moves = piece_moves + verse_moves + common + common + [:add_verse, :undo]
  compare_with_model(moves, each(1, 2, 3))
}

test "each tab has the model's lineups, as the tabs move their tunes higher and lower" {
  set_time_limit(300s)
  common: List<Move> = [:higher, :lower, :undo, :redo, :change_tab]
  moves = piece_moves + verse_moves + tune_moves + common + common + [:add_verse, :choose_verse]
  compare_with_model(moves, each(1, 2))
}

test "whatever I do as storage fills and empties, Not saved tells me if a reload would lose work" {
  set_time_limit(300s)
  moves: List<Move> = [
    :paint_or_erase, :swap, :higher, :add_verse, :undo, :redo, :clear, :follow_link, :open_other,
    :delete_other,
  ]

  mine = Numbered { number: 0, beats: 1, verses: [Child.all] }
  tab = open_bare_field()
  paint(tab, 0, 0, 0)
  tab.reload()
  var model = Model { saved: [mine], tabs: [ModelTab { field: mine }] }
  var rng = random.new(each(1, 2, 3)), is_full = false, was_refused = false
  for number in 1..=50 {
    if rng.below(3) == 0 { is_full = not is_full }
    tab.set_storage_full(is_full)
    (made_before, stored_before) = (model.saved.sorted_by(it => it.number), stored_in_full(tab))
    move = moves[rng.below(moves.size)]
    make_move(move, tab, edit model, number, edit rng)
    dismiss_warning(tab)

    (made, stored) = (model.saved.map(it => (it.beats, it.verses)), stored_in_full(tab))
    is_change = model.saved.sorted_by(it => it.number) != made_before
    if is_change or stored != stored_before { was_refused = is_full }

    // The order of the pieces isn't work, so this leaves it out.
    would_lose =
      (made + stored).any(one => made.count(it => it == one) != stored.count(it => it == one))

    if would_lose {
      expect (number, move, says_not_saved(tab)) == (number, move, true)
    }

    if not was_refused {
      expect (number, move, says_not_saved(tab)) == (number, move, false)
    }
  }
}
