// All of the page's dealings with storage: the saved pieces, and which of them is open.
import json
import page
import storage
import ./rules/piece { Piece }
import ./rules/shelf { Shelf, Version }
import ./studio

const shelf_key = "shelf"

// The page once kept a single piece, in this slot. It stands in until there's a shelf.
live only_piece = storage.slot("piece", "")
live first_shelf = Shelf(@only_piece.found)

live shelf = storage.slot(shelf_key, @first_shelf, on.outside_change: studio.follow_other_tab())
live pieces = @shelf.value.pieces()

// The id of the piece on the field, whether or not that's saved. Until a browser has saved
// something, the fish in each of its tabs is the same piece.
pub var open_id = @pieces.first()?.id else if @shelf.found is none { "fish" } else { page.uuid() }

// That piece as the shelf has it, or none if it's unsaved.
pub live open_piece = @pieces.first_where(it => it.id == @open_id)?.piece
pub live other_pieces = @pieces.filter(it => it.id != @open_id)

// What storage held when it refused the latest write, if it did. The shelf keeps the change.
var held_at_refusal: Shelf? = none

pub live has_refused_change =
  @held_at_refusal is some(held) and not held.has_same_pieces(@shelf.value)

// Saves a change to the open piece.
pub fn save(before: Piece, after: Piece) {
  (made_from, spare_id) = (Version { id: @open_id, piece: before }.entry(), page.uuid())
  write((it, _) => it.put(after.code(), made_from, spare_id))
}

// Going to another piece changes neither of them, so one that's unsaved stays so.
pub fn open(id: Text) {
  @open_id = id
  if @open_piece is none { return }
  write((it, open_id) => {
    it.bring_forward(open_id)
    open_id
  })
}

// Returns false, and keeps the piece, if another tab has changed it since it was `seen`.
pub fn delete(seen: Version) -> Bool {
  write((it, open_id) => {
    it.remove(seen.entry())
    open_id
  })

  @pieces.all(it => it.id != seen.id)
}

// Every write to the shelf goes through here. `change` is given the open piece's id, and returns
// the one that it has afterward.
fn write(change: pure fn(edit Shelf, Text) -> Text) {
  id = copy @open_id
  @open_id = @shelf.change(it => change(edit it, id))
  if @shelf.has_failed { join_with_storage() } else { @held_at_refusal = none }
}

// Once a slot has been refused, it neither reads nor saves over anything that's stored later, as by
// another tab or by clearing the site's data. So this reads that directly, and saves the two
// together.
fn join_with_storage() {
  held = json.try_decode<Shelf>(Storage.get(:local, shelf_key) else "") else @first_shelf
  suffix = page.uuid()
  @shelf.set(@shelf.value.merged(@held_at_refusal else held, held, suffix))
  @held_at_refusal = if @shelf.has_failed { held } else { none }

  // If both tabs have changed the open piece, this one's version stays open, under its new id.
  if @pieces.any(it => it.id == @open_id + suffix) { @open_id += suffix }
}
