// A piece is a picture, and a lineup for each of its verses. Verses are counted from 0.
import ./lineup { Lineup }
import ./picture { Beat, Picture }
import ./team { Child }
import ./verse { Verse }

pub const max_verses = 6

pub type Piece { pub picture: Picture, pub readonly verses: List<Lineup> }
  claim 1 <= @verses.size <= max_verses

pub fn Piece.new(picture: Picture, lineup: Lineup = Lineup()) -> Piece {
  Piece { picture, verses: [lineup] }
}

pub fn Piece.verse(self, at: Int) -> Verse {
  require 0 <= at < @verses.size

  Verse { picture: @picture, lineup: @verses[at] }
}

// Whether this piece is the earlier one in all but the lineup of one verse.
spec fn Piece.differs_only_in(self, at: Int, earlier: Piece) -> Bool {
  identical(@picture, earlier.picture)
    and @verses.size == earlier.verses.size
    and every other, lineup in earlier.verses { other == at or @verses[other] == lineup }
}

pub fn Piece.swap(edit self, at: Int, first: Child, second: Child) {
  require 0 <= at < @verses.size

  claim @differs_only_in(at, old self)

  // The two children trade parts, and everybody else's part stays as it was.
  claim every beat: Beat {
    every child: Child {
      @verse(at).players_on(beat).has(child)
        == (old @verse(at)).players_on(beat).has(replaced(child, first, second))
    }
  }

  @verses[at].swap(first, second)
}

spec fn replaced(child: Child, first: Child, second: Child) -> Child {
  if child == first { second } else if child == second { first } else { child }
}

pub fn Piece.set_lineup(edit self, at: Int, lineup: Lineup) {
  require 0 <= at < @verses.size

  claim @differs_only_in(at, old self) and @verses[at] == lineup

  @verses[at] = lineup
}

const child_letters = "ABCDEFGHIJKLMNOPQRSTUVWXYZ1234"

// The piece as text that needs no escaping in a link.
pub fn Piece.code(self) -> Text {
  order = @verses[0].children.map(child => child_letters[Int(child)]).utf8_lossy()
  "{@picture.letters()}-{order}"
}

pub fn Piece.from_code(code: Str) -> Piece? {
  (letters, some(order)) = code.cut('-') else return none
  var children = List<Child>()
  for letter in order.bytes {
    children.push(Child.all[try child_letters.bytes.find(letter)])
  }

  Piece(try Picture.from_letters(letters), try Lineup.of(children))
}
