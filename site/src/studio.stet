// The piece that's on the field, and the changes that a person can make to it. A replay would hide
// a new picture, so painting ends it, as does choosing another piece or bringing back other paint.
import page
import ./broadcast
import ./brush
import ./rules/lineup { Lineup }
import ./rules/picture { Picture, Spot }
import ./rules/piece { Piece, VerseEdit }
import ./rules/shelf { Version }
import ./rules/starters { Starter }
import ./rules/steps { Retrace, Steps }
import ./rules/team { Child, Direction }
import ./saving

pub var piece = saving.open_piece else Piece(Starter.fish.picture())

// Which of the piece's verses is on show.
pub var on_show = 0
pub live verse = @piece.verse(@on_show)
pub live lineup = @piece.verses[@on_show]

// The piece as it was after the last finished step. It differs only during a stroke.
pub var settled = @piece
var stroke_began_on = 0

var steps = Steps()

pub live can_undo = @steps.can_undo() or @piece != @settled
pub live can_redo = @steps.can_redo()

// During a song, the playhead's verse stays on show, whichever is asked for.
pub fn show_verse(at: Int) {
  @on_show = min(broadcast.song_verse else at, @piece.verses.size - 1)
}

// All the painting up to the next `finish_step` is undone together.
pub fn paint(from: Spot, to: Spot) {
  if @piece == @settled { @stroke_began_on = @on_show }
  @piece.picture.stroke(from, to, brush.color)
  broadcast.skip_replay()
}

pub fn finish_step() {
  if @piece == @settled { return }
  @steps.record(settled_version(), @stroke_began_on, @on_show)
  change_to(@piece, @on_show)
}

fn settled_version() -> Version { Version { id: saving.open_id, piece: @settled } }

fn put_on_field(next: Piece, showing: Int) {
  keeps_length = next.verses.size == @piece.verses.size
  @piece = next
  @settled = next
  show_verse(showing)
  if not keeps_length { broadcast.end_song() }
}

// Every finished step ends here. It has either changed the open piece or opened another.
fn go_to(next: Version, showing: Int) {
  if next.id == saving.open_id {
    saving.save(@settled, next.piece)
    put_on_field(next.piece, showing)
  } else {
    put_on_field(next.piece, showing)
    broadcast.end_song()
    saving.open(next.id)
  }

  follow_other_tab()
}

fn change_to(changed: Piece, showing: Int) {
  go_to(Version { id: saving.open_id, piece: changed }, showing)
}

pub fn retrace(way: Retrace) {
  before = copy @piece.picture
  finish_step()
  if @steps.retrace(way, settled_version()) is some((version, showing)) { go_to(version, showing) }
  if @piece.picture != before { broadcast.skip_replay() }
}

// Opening another piece is a step that can be undone.
fn open(other: Version) {
  finish_step()
  @steps.record(settled_version(), @on_show, 0)
  go_to(other, 0)
}

// Unlike the other ways to open a piece, a link lets a replay go on.
pub fn open_linked(shared: Piece) { open(Version { id: page.uuid(), piece: shared }) }

pub fn open_saved(saved: Version) {
  open(saved)
  broadcast.skip_replay()
}

// The lineup on show stays, so that a coach can hear what it makes of another picture.
pub fn start_from(picture: Picture) {
  finish_step()
  fresh = Piece(picture, @lineup)
  if saving.open_piece is not none or fresh != @piece {
    open(Version { id: page.uuid(), piece: fresh })
  }

  broadcast.skip_replay()
}

pub fn clear_field() {
  start_from(Picture())

  // An eraser would seem broken on a bare field.
  brush.put_eraser_away()
}

// Returns false, and keeps the piece, if another tab has changed it since it was `seen`.
pub fn delete(seen: Version) -> Bool {
  is_deleted = saving.delete(seen)
  follow_other_tab()
  is_deleted
}

// If another tab has changed this very piece, this one goes on from there. Its own steps can't be
// undone after that, since they would take the other tab's work with them.
pub fn follow_other_tab() {
  latest = saving.open_piece else return
  if latest == @settled { return }
  @steps.clear()
  put_on_field(latest, @on_show)
}

// `change` is given the verse on show, and returns the one to show next. It's a step even if the
// piece ends up as it was, as it does when a verse is moved past its own copy.
fn change_verse(change: fn(edit Piece, Int) -> Int) {
  finish_step()
  var changed = copy @piece
  next = change(edit changed, @on_show)
  @steps.record(settled_version(), @on_show, next)
  change_to(changed, next)
}

pub fn swap(first: Child, second: Child) {
  change_verse((it, at) => {
    it.swap(at, first, second)
    at
  })
}

pub fn set_lineup(chosen: Lineup) {
  change_verse((it, at) => {
    it.set_lineup(at, chosen)
    at
  })
}

pub fn move_tune(direction: Direction) {
  change_verse((it, at) => {
    it.move_tune(at, direction)
    at
  })
}

pub fn edit_verses(how: VerseEdit) { change_verse((it, at) => it.edit_verses(how, at)) }
