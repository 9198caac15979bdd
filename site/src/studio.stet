// The piece that's on the field, and the changes that a person can make to it.
import json
import page
import storage
import extra/undo { History }
import ./broadcast
import ./rules/lineup { Lineup }
import ./rules/picture { Color, Picture, Spot }
import ./rules/piece { Piece, VerseEdit }
import ./rules/shelf { Shelf, Version }
import ./rules/starters { Starter }
import ./rules/team { Child, Direction }

const first_color = Color.turmeric
const shelf_key = "shelf"

// The page once kept a single piece, in this slot.
live only_piece = storage.slot("piece", "")

live shelf =
  storage.slot(shelf_key, Shelf(@only_piece.found), on.outside_change: follow_other_tab())

live saved_pieces = @shelf.value.pieces()

pub var piece = @saved_pieces.first()?.piece else Piece(Starter.fish.picture())

// Until a browser has saved something, the fish in each of its tabs is the same piece.
pub var id = @saved_pieces.first()?.id else if @shelf.found is none { "fish" } else { page.uuid() }

// Which of the piece's verses is on show.
pub var on_show = 0
pub live verse = @piece.verse(@on_show)
pub live lineup = @piece.verses[@on_show]

// This is none for the eraser.
pub var brush: Color? = first_color

// The verses that were on show after the step that led to a version, and before the step that led
// away from it. Redo shows the first and Undo the second, whichever has been chosen since.
data Bookmarks { arrived_on: Int = 0, left_on: Int = 0 }

var bookmarks = Bookmarks {}

// Undo can go back to a piece that was open earlier.
var history = History<(Version, Bookmarks)>.new(max_steps: 200)

// The piece as it was after the last finished step. It differs only during a stroke.
pub var settled = @piece
var stroke_began_on = 0

// What storage held when it refused the latest save, if it did. The shelf keeps the change.
var held_at_refusal: Shelf? = none

pub live has_refused_change =
  @held_at_refusal is some(held) and not held.has_same_pieces(@shelf.value)

live is_saved = @saved_pieces.any(it => it.id == @id)
pub live other_pieces = @saved_pieces.filter(other => other.id != @id)
pub live can_undo = @history.can_undo() or @piece != @settled
pub live can_redo = @history.can_redo()

pub fn choose_brush(color: Color?) { @brush = color }

// During a song, the playhead's verse stays on show, whichever is asked for.
pub fn show_verse(at: Int) {
  @on_show = min(broadcast.song_verse else at, @piece.verses.size - 1)
}

// All the painting up to the next `finish_step` is undone together.
pub fn paint(from: Spot, to: Spot) {
  if @piece == @settled { @stroke_began_on = @on_show }
  @piece.picture.stroke(from, to, @brush)
}

pub fn finish_step() {
  if @piece == @settled { return }
  record_step(@stroke_began_on, @on_show)
  save_change(@piece, @on_show)
}

fn record_step(verse_before: Int, verse_after: Int) {
  @history.record((settled_version(), Bookmarks { ..@bookmarks, left_on: verse_before }))
  @bookmarks = Bookmarks { arrived_on: verse_after }
}

fn settled_version() -> Version { Version { id: @id, piece: @settled } }

fn put_on_field(version: Version, showing: Int) {
  keeps_length = version.piece.verses.size == @piece.verses.size
  @id = version.id
  @piece = version.piece
  @settled = version.piece
  show_verse(showing)
  if not keeps_length { broadcast.end_song() }
}

fn save_change(changed: Piece, showing: Int) {
  (made_from, spare_id) = (settled_version().entry(), page.uuid())
  saved_id = @shelf.change(it => it.put(changed.code(), made_from, spare_id))
  put_on_field(Version { id: saved_id, piece: changed }, showing)
  retry_if_refused()
}

// Once a slot has been refused, it won't save over anything that's stored later, as by another tab
// or by clearing the site's data. So this takes that in, and saves the two together.
fn retry_if_refused() {
  seen = @held_at_refusal.take()
  if not @shelf.has_failed { return }
  held =
    json.try_decode<Shelf>(Storage.get(:local, shelf_key) else "") else Shelf(@only_piece.found)
  suffix = page.uuid()
  @shelf.set(@shelf.value.merged(seen else held, held, suffix))
  if @shelf.has_failed { @held_at_refusal = held }
  if @saved_pieces.any(it => it.id == @id + suffix) { @id += suffix }
  follow_other_tab()
}

// Going to another piece changes neither of them, so one that's unsaved stays so.
fn switch_to(other: Version, showing: Int) {
  put_on_field(other, showing)
  broadcast.end_song()
  if @is_saved {
    @shelf.change(it => it.bring_forward(other.id))
    retry_if_refused()
  }

  follow_other_tab()
}

fn settle(version: Version, showing: Int) {
  if version.id == @id { save_change(version.piece, showing) } else { switch_to(version, showing) }
}

// Opening another piece is a step that can be undone.
pub fn open(other: Version) {
  finish_step()
  record_step(@on_show, 0)
  switch_to(other, 0)
}

pub fn open_new(other: Piece) { open(Version { id: page.uuid(), piece: other }) }

// The lineup on show stays, so that a coach can hear what it makes of another picture.
pub fn start_from(picture: Picture) {
  finish_step()
  fresh = Piece(picture, @lineup)
  if @is_saved or fresh != @piece { open_new(fresh) }
}

// Returns false, and keeps the piece, if another tab has changed it since it was `seen`.
pub fn delete(seen: Version) -> Bool {
  @shelf.change(it => it.remove(seen.entry()))
  retry_if_refused()
  @saved_pieces.all(it => it.id != seen.id)
}

// If another tab has changed this very piece, this one goes on from there. Its own steps can't be
// undone after that, since they would take the other tab's work with them.
fn follow_other_tab() {
  latest = @saved_pieces.first_where(it => it.id == @id) else return
  if latest.piece == @settled { return }
  @history.clear()
  put_on_field(latest, @on_show)
}

// `change` is given the verse on show, and returns the one to show next. It's a step even if the
// piece ends up as it was, as it does when a verse is moved past its own copy.
fn change_verse(change: fn(edit Piece, Int) -> Int) {
  finish_step()
  var changed = copy @piece
  next = change(edit changed, @on_show)
  record_step(@on_show, next)
  save_change(changed, next)
}

pub fn swap(first: Child, second: Child) {
  change_verse((it, at) => {
    it.swap(at, first, second)
    at
  })
}

pub fn set_lineup(chosen: Lineup) {
  change_verse((it, at) => {
    it.set_lineup(at, chosen)
    at
  })
}

pub fn move_tune(direction: Direction) {
  change_verse((it, at) => {
    it.move_tune(at, direction)
    at
  })
}

pub fn edit_verses(how: VerseEdit) { change_verse((it, at) => it.edit_verses(how, at)) }

pub fn clear_field() {
  start_from(Picture())

  // An eraser would seem broken on a bare field.
  @brush = @brush else first_color
}

pub fn undo() {
  finish_step()
  var step = (settled_version(), copy @bookmarks)
  if not @history.undo(edit step) { return }
  @bookmarks = step.1
  settle(step.0, @bookmarks.left_on)
}

pub fn redo() {
  finish_step()
  var step = (settled_version(), copy @bookmarks)
  if not @history.redo(edit step) { return }
  @bookmarks = step.1
  settle(step.0, @bookmarks.arrived_on)
}
