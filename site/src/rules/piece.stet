// A piece is a picture and a lineup. Between them, they decide who plays on each beat.
import ./lineup { Lineup, lane_count }
import ./picture { Beat, Picture }
import ./team { Child }

pub data Piece { picture: Picture, lineup: Lineup }

pub fn Piece.new(picture: Picture) -> Piece { Piece { picture, lineup: Lineup() } }

// The children who have paint in their lanes on this beat, from left to right.
pub fn Piece.players_on(self, beat: Beat) -> List<Child> {
  claim every child: Child {
    result.has(child) == @picture.is_painted(@lineup.lane_of(child), beat)
  }

  // Nobody is listed twice, which would double her knocks.
  claim every at in 1..result.size {
    @lineup.lane_of(result[at - 1]) < @lineup.lane_of(result[at])
  }

  var players = List<Child>()
  for lane in 0..lane_count {
    invariant every child: Child {
      players.has(child)
        == (@lineup.lane_of(child) < lane and @picture.is_painted(@lineup.lane_of(child), beat))
    }

    if @picture.is_painted(lane, beat) { players.push(@lineup.child_in(lane)) }
  }

  players
}

pub fn Piece.swap(edit self, first: Child, second: Child) {
  claim identical(@picture, old @picture)

  // The two children trade parts, and everybody else's part stays as it was.
  claim every beat: Beat {
    every child: Child {
      @players_on(beat).has(child) == (old @players_on(beat)).has(replaced(child, first, second))
    }
  }

  @lineup.swap(first, second)
}

spec fn replaced(child: Child, first: Child, second: Child) -> Child {
  if child == first { second } else if child == second { first } else { child }
}

const child_letters = "ABCDEFGHIJKLMNOPQRSTUVWXYZ1234"

// The piece as text that needs no escaping in a link.
pub fn Piece.code(self) -> Text {
  order = @lineup.children.map(child => child_letters[Int(child)]).utf8_lossy()
  "{@picture.letters()}-{order}"
}

pub fn Piece.from_code(code: Str) -> Piece? {
  (letters, some(order)) = code.cut('-') else return none
  var children = List<Child>()
  for letter in order.bytes {
    children.push(Child.all[try child_letters.bytes.find(letter)])
  }

  Piece { picture: try Picture.from_letters(letters), lineup: try Lineup.of(children) }
}
