// A piece is a picture, and a lineup for each of its verses. Verses are counted from 0.
import ./lineup { Lineup }
import ./picture { Beat, Picture }
import ./team { Child, Direction }
import ./verse { Verse }

pub const max_verses = 6

pub type VerseCount = Int where 1 <= it <= max_verses

pub type Piece { pub picture: Picture, pub readonly verses: List<Lineup> }
  claim 1 <= @verses.size <= max_verses

pub fn Piece.new(picture: Picture, lineup: Lineup = Lineup()) -> Piece {
  Piece { picture, verses: [lineup] }
}

pub fn Piece.verse(self, at: Int) -> Verse {
  require 0 <= at < @verses.size

  claim identical(result.picture, @picture) and result.lineup == @verses[at]

  Verse { picture: @picture, lineup: @verses[at] }
}

// Whether this piece is the earlier one in all but the lineup of one verse.
spec fn Piece.differs_only_in(self, at: Int, earlier: Piece) -> Bool {
  identical(@picture, earlier.picture)
    and @verses.size == earlier.verses.size
    and every other, lineup in earlier.verses { other == at or @verses[other] == lineup }
}

pub fn Piece.swap(edit self, at: Int, first: Child, second: Child) {
  require 0 <= at < @verses.size

  claim @differs_only_in(at, old self)

  // The two children trade parts, and everybody else's part stays as it was.
  claim every beat: Beat {
    every child: Child {
      @verse(at).players_on(beat).has(child)
        == (old @verse(at)).players_on(beat).has(replaced(child, first, second))
    }
  }

  @verses[at].swap(first, second)
}

spec fn replaced(child: Child, first: Child, second: Child) -> Child {
  if child == first { second } else if child == second { first } else { child }
}

pub fn Piece.set_lineup(edit self, at: Int, lineup: Lineup) {
  require 0 <= at < @verses.size

  claim @differs_only_in(at, old self) and @verses[at] == lineup

  @verses[at] = lineup
}

pub fn Piece.move_tune(edit self, at: Int, direction: Direction) {
  require 0 <= at < @verses.size

  claim @differs_only_in(at, old self) and @verses[at] == (old @verses[at]).moved(direction)

  // Each child's whole part goes to the next child, so no note is lost, added, split or joined.
  claim every beat: Beat {
    every child: Child {
      @verse(at).players_on(beat).has(child.next(direction))
        == (old @verse(at)).players_on(beat).has(child)
    }
  }

  @verses[at] = @verses[at].moved(direction)
}

pub table VerseEdit | title: Str {
  add               | "Add verse"
  earlier           | "Earlier"
  later             | "Later"
  remove            | "Remove verse"
}

pub fn Piece.allows(self, how: VerseEdit, at: Int) -> Bool {
  match how {
    :add => @verses.size < max_verses
    :earlier => at > 0
    :later => at < @verses.size - 1
    :remove => @verses.size > 1
  }
}

// Returns the verse to show next.
pub fn Piece.edit_verses(edit self, how: VerseEdit, at: Int) -> Int {
  require 0 <= at < @verses.size, @allows(how, at)

  spec before = old @verses
  claim 0 <= result < @verses.size
  claim match how {
    :add => result == at + 1 and @verses == before[..at + 1] + before[at..]
    :earlier => result == at - 1 and has_traded(@verses, before, at, result)
    :later => result == at + 1 and has_traded(@verses, before, at, result)
    :remove => result == min(at, before.size - 2) and @verses == before[..at] + before[at + 1..]
  }

  // No paint changes, no lineup is made up, and none is lost but the one that's removed.
  claim identical(@picture, old @picture)
  claim every lineup in @verses { before.has(lineup) }
  claim every other, lineup in before { @verses.has(lineup) or (how == :remove and other == at) }
  claim how == :remove or @verses[result] == before[at]

  match how {
    :add => {
      @verses.insert(at + 1, @verses[at])
      at + 1
    }
    :earlier | :later => {
      to = if how == :earlier { at - 1 } else { at + 1 }
      @verses.swap(at, to)
      to
    }
    :remove => {
      _ = @verses.remove(at)
      min(at, @verses.size - 1)
    }
  }
}

spec fn has_traded(verses: [Lineup], before: [Lineup], first: Int, second: Int) -> Bool {
  verses.size == before.size
    and verses[first] == before[second]
    and verses[second] == before[first]
    and every at, lineup in before { at == first or at == second or verses[at] == lineup }
}

const child_letters = "ABCDEFGHIJKLMNOPQRSTUVWXYZ1234"

// The piece as text that needs no escaping in a link: its picture and then its lineups.
pub fn Piece.code(self) -> Text {
  orders = @verses.map(it => it.children.map(child => child_letters[Int(child)]).utf8_lossy())
  "{count_mark(@verses.size)}{@picture.letters()}-{orders.join("-")}"
}

// A code begins with its number of verses, so that one which is cut between two can't pass for a
// shorter song. A single verse has no number, so its code is what it was before there were verses.
fn count_mark(verses: Int) -> Text {
  if verses == 1 { "" } else { "{verses}" }
}

pub fn Piece.from_code(code: Str) -> Piece? {
  (head, some(orders)) = code.cut('-') else return none
  var verses = List<Lineup>()
  for order in orders.split('-') { verses.push(try lineup_from(order)) }
  if not (1 <= verses.size <= max_verses) { return none }

  letters = try head.strip_prefix(count_mark(verses.size))
  Piece { picture: try Picture.from_letters(letters), verses }
}

fn lineup_from(order: Str) -> Lineup? {
  var children = List<Child>()
  for letter in order.bytes {
    children.push(Child.all[try child_letters.bytes.find(letter)])
  }

  Lineup.of(children)
}
