// The piece that's on the field, and the changes that a person can make to it.
import page
import storage
import extra/undo { History }
import ./rules/lineup { Lineup }
import ./rules/picture { Color, Picture, Spot }
import ./rules/piece { Piece }
import ./rules/shelf { Shelf, Version }
import ./rules/starters { Starter }
import ./rules/team { Child }

const first_color = Color.turmeric

// The page once kept a single piece, in this slot.
live only_piece = storage.slot("piece", "")
live shelf = storage.slot("shelf", Shelf(@only_piece.found), on.outside_change: follow_other_tab())
live saved_pieces = @shelf.value.pieces()

pub var piece = @saved_pieces.first()?.piece else Piece(Starter.fish.picture())

// Until a browser has saved something, the fish in each of its tabs is the same piece.
pub var id = @saved_pieces.first()?.id else if @shelf.found is none { "fish" } else { page.uuid() }

// Which of the piece's verses is on show.
pub var on_show = 0
pub live verse = @piece.verse(@on_show)
pub live lineup = @piece.verses[@on_show]

// This is none for the eraser.
pub var brush: Color? = first_color

// Undo can go back to a piece that was open earlier.
var history = History<Version>.new(max_steps: 200)

// The piece as it was after the last finished step. It differs only during a stroke.
pub var settled = @piece

live is_saved = @saved_pieces.any(it => it.id == @id)
pub live other_pieces = @saved_pieces.filter(other => other.id != @id)
pub live can_undo = @history.can_undo() or @piece != @settled
pub live can_redo = @history.can_redo()

pub fn choose_brush(color: Color?) { @brush = color }

// All the painting up to the next `finish_step` is undone together.
pub fn paint(from: Spot, to: Spot) { @piece.picture.stroke(from, to, @brush) }

pub fn finish_step() {
  if @piece == @settled { return }
  @history.record(settled_version())
  save_change(@piece)
}

fn settled_version() -> Version { Version { id: @id, piece: @settled } }

fn put_on_field(version: Version) {
  @id = version.id
  @piece = version.piece
  @settled = version.piece
}

fn save_change(changed: Piece) {
  (made_from, spare_id) = (settled_version().entry(), page.uuid())
  saved_id = @shelf.change(it => it.put(changed.code(), made_from, spare_id))
  put_on_field(Version { id: saved_id, piece: changed })
}

// Going to another piece changes neither of them, so one that's unsaved stays so.
fn switch_to(other: Version) {
  put_on_field(other)
  if @is_saved { @shelf.change(it => it.bring_forward(other.id)) }
  follow_other_tab()
}

fn settle(version: Version) {
  if version.id == @id { save_change(version.piece) } else { switch_to(version) }
}

// Opening another piece is a step that can be undone.
pub fn open(other: Version) {
  finish_step()
  @history.record(settled_version())
  switch_to(other)
}

pub fn open_new(other: Piece) { open(Version { id: page.uuid(), piece: other }) }

// The lineup stays, so that a coach can hear what it makes of another picture.
pub fn start_from(picture: Picture) {
  finish_step()
  if @is_saved or picture != @piece.picture { open_new(Piece(picture, @lineup)) }
}

// Returns false, and keeps the piece, if another tab has changed it since it was `seen`.
pub fn delete(seen: Version) -> Bool {
  @shelf.change(it => it.remove(seen.entry()))
  @saved_pieces.all(it => it.id != seen.id)
}

// If another tab has changed this very piece, this one goes on from there. Its own steps can't be
// undone after that, since they would take the other tab's work with them.
fn follow_other_tab() {
  latest = @saved_pieces.first_where(it => it.id == @id) else return
  if latest.piece == @settled { return }
  @history.clear()
  put_on_field(latest)
}

fn change_piece(change: fn(edit Piece)) {
  finish_step()
  change(edit @piece)
  finish_step()
}

pub fn swap(first: Child, second: Child) { change_piece(it => it.swap(@on_show, first, second)) }

pub fn set_lineup(chosen: Lineup) { change_piece(it => it.set_lineup(@on_show, chosen)) }

pub fn clear_field() {
  start_from(Picture())

  // An eraser would seem broken on a bare field.
  @brush = @brush else first_color
}

pub fn undo() {
  finish_step()
  var version = settled_version()
  if @history.undo(edit version) { settle(version) }
}

pub fn redo() {
  finish_step()
  var version = settled_version()
  if @history.redo(edit version) { settle(version) }
}
