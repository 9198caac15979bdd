// The pieces that a browser keeps. They're held as codes, so one that's damaged spoils no other.
import json { Json }
import ./piece { Piece }

// The piece that was saved last comes first.
pub type Shelf { codes: List<Text> }

pub Shelf is Json

// A browser that has no shelf yet may have a single piece's code, from an earlier version.
pub fn Shelf.new(code: Text?) -> Shelf {
  Shelf { codes: if code is some(only) { [only] } else { [] } }
}

pub fn Shelf.pieces(self) -> List<Piece> { @codes.filter_map(code => Piece.from_code(code)) }

// Saves a piece. If it was made by changing another, it takes that one's place.
pub fn Shelf.put(edit self, code: Text, made_from: Text?) {
  claim @codes.first() == code
  claim every other in @codes[1..] {
    other != code and other != made_from and (old @codes).has(other)
  }

  // No piece is ever lost but the one that was changed.
  claim every other in old @codes { other == made_from or @codes.has(other) }

  @codes = [code] + @codes.filter(other => other != code and other != made_from)
}
