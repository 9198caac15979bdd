// A piece is a picture, and a lineup for each of its verses. Verses are counted from 0.
import ./lineup { Lineup }
import ./picture { Beat, Picture }
import ./team { Child }
import ./verse { Verse }

pub const max_verses = 6

pub type Piece { pub picture: Picture, pub readonly verses: List<Lineup> }
  claim 1 <= @verses.size <= max_verses

pub fn Piece.new(picture: Picture, lineup: Lineup = Lineup()) -> Piece {
  Piece { picture, verses: [lineup] }
}

pub fn Piece.verse(self, at: Int) -> Verse {
  require 0 <= at < @verses.size

  Verse { picture: @picture, lineup: @verses[at] }
}

// Whether this piece is the earlier one in all but the lineup of one verse.
spec fn Piece.differs_only_in(self, at: Int, earlier: Piece) -> Bool {
  identical(@picture, earlier.picture)
    and @verses.size == earlier.verses.size
    and every other, lineup in earlier.verses { other == at or @verses[other] == lineup }
}

pub fn Piece.swap(edit self, at: Int, first: Child, second: Child) {
  require 0 <= at < @verses.size

  claim @differs_only_in(at, old self)

  // The two children trade parts, and everybody else's part stays as it was.
  claim every beat: Beat {
    every child: Child {
      @verse(at).players_on(beat).has(child)
        == (old @verse(at)).players_on(beat).has(replaced(child, first, second))
    }
  }

  @verses[at].swap(first, second)
}

spec fn replaced(child: Child, first: Child, second: Child) -> Child {
  if child == first { second } else if child == second { first } else { child }
}

pub fn Piece.set_lineup(edit self, at: Int, lineup: Lineup) {
  require 0 <= at < @verses.size

  claim @differs_only_in(at, old self) and @verses[at] == lineup

  @verses[at] = lineup
}

// The copy comes just after the verse.
pub fn Piece.copy_verse(edit self, at: Int) {
  require 0 <= at < @verses.size < max_verses

  claim identical(@picture, old @picture)
  claim @verses == (old @verses)[..at + 1] + (old @verses)[at..]

  @verses.insert(at + 1, @verses[at])
}

// Moves a verse one place, earlier or later.
pub fn Piece.move_verse(edit self, from: Int, to: Int) {
  require 0 <= from < @verses.size, 0 <= to < @verses.size, (to - from).abs() == 1

  claim identical(@picture, old @picture) and @verses.size == old @verses.size
  claim @verses[to] == (old @verses)[from] and @verses[from] == (old @verses)[to]
  claim every at, lineup in old @verses { at == from or at == to or @verses[at] == lineup }

  @verses.swap(from, to)
}

pub fn Piece.remove_verse(edit self, at: Int) {
  require 0 <= at < @verses.size, @verses.size > 1

  claim identical(@picture, old @picture)
  claim @verses == (old @verses)[..at] + (old @verses)[at + 1..]

  _ = @verses.remove(at)
}

const child_letters = "ABCDEFGHIJKLMNOPQRSTUVWXYZ1234"

// The piece as text that needs no escaping in a link: its picture and then its lineups.
pub fn Piece.code(self) -> Text {
  orders = @verses.map(it => it.children.map(child => child_letters[Int(child)]).utf8_lossy())
  "{count_mark(@verses.size)}{@picture.letters()}-{orders.join("-")}"
}

// A code begins with its number of verses, so that one which is cut between two can't pass for a
// shorter song. A single verse has no number, so its code is what it was before there were verses.
fn count_mark(verses: Int) -> Text {
  if verses == 1 { "" } else { "{verses}" }
}

pub fn Piece.from_code(code: Str) -> Piece? {
  (head, some(orders)) = code.cut('-') else return none
  var verses = List<Lineup>()
  for order in orders.split('-') { verses.push(try lineup_from(order)) }
  if not (1 <= verses.size <= max_verses) { return none }

  letters = try head.strip_prefix(count_mark(verses.size))
  Piece { picture: try Picture.from_letters(letters), verses }
}

fn lineup_from(order: Str) -> Lineup? {
  var children = List<Child>()
  for letter in order.bytes {
    children.push(Child.all[try child_letters.bytes.find(letter)])
  }

  Lineup.of(children)
}
