// The piece that's on the field, and the changes that a person can make to it.
import storage
import extra/undo { History }
import ./rules/lineup { Lineup }
import ./rules/picture { Color, Picture, Spot }
import ./rules/piece { Piece }
import ./rules/shelf { Shelf }
import ./rules/starters { Starter }
import ./rules/team { Child }

const first_color = Color.turmeric

// The page once kept a single piece, in this slot.
live only_piece = storage.slot("piece", "")
live shelf = storage.slot("shelf", Shelf(@only_piece.found), on.outside_change: follow_other_tab())
live saved_pieces = @shelf.value.pieces()

pub var piece = @saved_pieces.first() else Piece(Starter.fish.picture())

// This is none for the eraser.
pub var brush: Color? = first_color

// Undo can go back to a piece that was open earlier. `opening` counts the times that one has been
// opened, so versions of the same piece have the same number.
data Version { piece: Piece, opening: Int }

var history = History<Version>.new(max_steps: 200)
var opening = 0

// Whether the piece is in this tab alone, as a link's is until it's changed.
var is_unsaved = false

// The piece as it was after the last finished step. It differs only during a stroke.
pub var settled = @piece

pub live other_pieces = @saved_pieces.filter(other => other != @settled)
pub live can_undo = @history.can_undo() or @piece != @settled
pub live can_redo = @history.can_redo()

pub fn choose_brush(color: Color?) { @brush = color }

// All the painting up to the next `finish_step` is undone together.
pub fn paint(from: Spot, to: Spot) { @piece.picture.stroke(from, to, @brush) }

pub fn finish_step() {
  if @piece == @settled { return }
  @history.record(settled_version())
  settle(Version { piece: @piece, opening: @opening })
}

fn settled_version() -> Version { Version { piece: @settled, opening: @opening } }

fn put_on_field(version: Version) {
  @piece = version.piece
  @settled = version.piece
  @opening = version.opening
}

fn settle(version: Version) {
  made_from = if version.opening == @opening { @settled.code() } else { none }
  @shelf.change(it => it.put(version.piece.code(), made_from))
  @is_unsaved = @shelf.has_failed
  put_on_field(version)
}

// Opening another piece is a step that can be undone.
fn begin_opening(other: Piece) -> Version {
  finish_step()
  @history.record(settled_version())
  Version { piece: other, opening: @opening + 1 }
}

pub fn open_saved(other: Piece) { settle(begin_opening(other)) }

pub fn open_shared(other: Piece) {
  if other == @piece { return }
  put_on_field(begin_opening(other))
  @is_unsaved = true
}

// If another tab has changed this very piece, this one goes on from there. Its own steps can't be
// undone after that, since they would take the other tab's work with them.
fn follow_other_tab() {
  if @is_unsaved or @saved_pieces.has(@settled) { return }
  latest = @saved_pieces.first() else return
  @history.clear()
  put_on_field(Version { piece: latest, opening: @opening })
}

fn change_piece(change: fn(edit Piece)) {
  finish_step()
  change(edit @piece)
  finish_step()
}

// The lineup stays, so that a coach can hear what it makes of another picture.
pub fn set_picture(picture: Picture) { change_piece(it => it.picture = picture) }

pub fn swap(first: Child, second: Child) { change_piece(it => it.swap(first, second)) }

pub fn set_lineup(lineup: Lineup) { change_piece(it => it.lineup = lineup) }

pub fn clear_field() {
  set_picture(Picture())

  // An eraser would seem broken on a bare field.
  @brush = @brush else first_color
}

pub fn undo() {
  finish_step()
  var version = settled_version()
  if @history.undo(edit version) { settle(version) }
}

pub fn redo() {
  finish_step()
  var version = settled_version()
  if @history.redo(edit version) { settle(version) }
}
