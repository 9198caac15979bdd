// The pieces that a browser keeps. They're held as codes, so one that's damaged spoils no other.
import json { Json }
import ./piece { Piece }

// A piece as it was at some time. It keeps its id as it changes, and no other piece has that id,
// however alike they look.
pub data Version { key id: Text, piece: Piece }

// A version as it's stored.
pub data Entry { id: Text, code: Text }

pub fn Version.entry(self) -> Entry { Entry { id: @id, code: @piece.code() } }

// The piece that was saved last comes first. The ids have a list of their own, since the page once
// saved only the codes.
pub type Shelf { codes: List<Text>, ids: List<Text> = [] }

pub Shelf is Json

// A browser that has no shelf yet may have a single piece's code, from an earlier version.
pub fn Shelf.new(code: Text?) -> Shelf {
  Shelf { codes: if code is some(only) { [only] } else { [] }, ids: [] }
}

fn Shelf.of(entries: [Entry]) -> Shelf {
  claim result.entries() == entries

  Shelf { codes: entries.map(it => it.code), ids: entries.map(it => it.id) }
}

// A piece that was saved with no id is named for its place, which every tab agrees on.
fn Shelf.entries(self) -> List<Entry> {
  List.filled_by(@codes.size, at => Entry { id: @ids.get(at) else "{at}", code: @codes[at] })
}

pub fn Shelf.pieces(self) -> List<Version> {
  @entries().filter_map(it => Version { id: it.id, piece: try Piece.from_code(it.code) })
}

// Saves a change to a piece, and returns its id. If the shelf has a version of it that this one
// wasn't made from, as another tab may have saved, both are kept, and this one gets `spare_id`.
pub fn Shelf.put(edit self, code: Text, made_from: Entry, spare_id: Text) -> Text {
  claim @entries() == [Entry { id: result, code }] + (old @entries()).filter(it => it != made_from)

  // No piece is ever lost but the very one that was changed.
  claim every other in old @entries() { other == made_from or @entries().has(other) }

  others = @entries().filter(it => it != made_from)
  id = if others.any(it => it.id == made_from.id) { spare_id } else { made_from.id }
  self = Shelf.of([Entry { id, code }] + others)
  id
}

// Makes a piece the one that the page opens with.
pub fn Shelf.bring_forward(edit self, id: Text) {
  claim every entry in old @entries() { @entries().has(entry) }
  claim every entry in @entries() { (old @entries()).has(entry) }

  self = Shelf.of(@entries().sorted_by(it => it.id != id))
}

// Deletes a piece, unless it has been changed since it was `seen`.
pub fn Shelf.remove(edit self, seen: Entry) {
  claim every entry: Entry {
    @entries().has(entry) == (entry != seen and (old @entries()).has(entry))
  }

  self = Shelf.of(@entries().filter(it => it != seen))
}

// Whether the two differ in nothing but their order.
pub fn Shelf.has_same_pieces(self, other: Shelf) -> Bool {
  @entries().sorted_by(it => it.id) == other.entries().sorted_by(it => it.id)
}

// Joins two shelves that were both made from `start`. If both have changed the same piece, both
// versions are kept, and this shelf's gets `suffix` after its id.
pub fn Shelf.merged(self, start: Shelf, other: Shelf, suffix: Str) -> Shelf {
  // Neither loses a version, unless it's one from the start that the other has changed or deleted.
  claim every entry in @entries() + other.entries() {
    result.entries().has(entry)
      or result.entries().any(it => it.id == entry.id + suffix and it.code == entry.code)
      or (start.entries().has(entry) and not (@entries().has(entry) and other.entries().has(entry)))
  }

  (mine, before, theirs) = (@entries(), start.entries(), other.entries())
  if theirs == before { return self }
  added = theirs.filter(it => not before.has(it) and not mine.has(it))
  kept = mine.filter(it => theirs.has(it) or not before.has(it)).map(entry => {
    if added.any(it => it.id == entry.id) {
      Entry { ..entry, id: entry.id + suffix }
    } else {
      entry
    }
  })

  Shelf.of(kept + added)
}
