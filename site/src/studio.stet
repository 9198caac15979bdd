// The piece that's on the field, and the changes that a person can make to it.
import storage
import extra/undo { History }
import ./rules/lineup { Lineup }
import ./rules/picture { Color, Picture, Spot }
import ./rules/piece { Piece }
import ./rules/starters { Starter }
import ./rules/team { Child }

const first_color = Color.turmeric

live saved = storage.slot("piece", "", on.outside_change: follow_other_tab())

pub var piece = Piece.from_code(@saved.value) else Piece(Starter.fish.picture())

// This is none for the eraser.
pub var brush: Color? = first_color

var history = History<Piece>.new(max_steps: 200)

// The piece as it was after the last finished step. It differs only during a stroke.
pub var settled = @piece

pub live can_undo = @history.can_undo() or @piece != @settled
pub live can_redo = @history.can_redo()

pub fn choose_brush(color: Color?) { @brush = color }

// All the painting up to the next `finish_step` is undone together.
pub fn paint(from: Spot, to: Spot) { @piece.picture.stroke(from, to, @brush) }

pub fn finish_step() {
  if @piece == @settled { return }
  @history.record(@settled)
  settle()
}

fn settle() {
  @settled = @piece
  @saved.set(@piece.code())
}

// Takes up a piece from elsewhere, as a step that can be undone. It isn't saved until it's changed,
// so that looking at a friend's link doesn't cost anybody their own picture.
pub fn adopt(other: Piece) {
  if other == @piece { return }
  @history.record(@piece)
  @piece = other
  @settled = other
}

fn follow_other_tab() {
  if Piece.from_code(@saved.value) is some(other) { adopt(other) }
}

fn change_piece(change: fn(edit Piece)) {
  finish_step()
  change(edit @piece)
  finish_step()
}

// The lineup stays, so that a coach can hear what it makes of another picture.
pub fn set_picture(picture: Picture) { change_piece(it => it.picture = picture) }

pub fn swap(first: Child, second: Child) { change_piece(it => it.swap(first, second)) }

pub fn set_lineup(lineup: Lineup) { change_piece(it => it.lineup = lineup) }

pub fn clear_field() {
  set_picture(Picture())

  // An eraser would seem broken on a bare field.
  @brush = @brush else first_color
}

pub fn undo() {
  finish_step()
  if @history.undo(edit @piece) { settle() }
}

pub fn redo() {
  finish_step()
  if @history.redo(edit @piece) { settle() }
}
