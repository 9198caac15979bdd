import ./picture { Color, Spot }
import ./starters { Starter }

test "a swap changes who plays the paint, and leaves the paint alone" {
  var piece = Piece(Picture())
  piece.picture.stroke(Spot { lane: 0, beat: 3 }, Spot { lane: 1, beat: 3 }, :lime)
  picture = piece.picture
  expect piece.verse(0).players_on(3) == [:asep, :imas] and piece.verse(0).players_on(2).is_empty()

  piece.swap(0, :asep, :euis)
  expect piece.verse(0).players_on(3) == [:euis, :imas]
  expect piece.picture == picture
}

test "a piece's code reads back" (dabs: List<(Spot, Color)>, swaps: List<(Child, Child)>) {
  var piece = Piece(Picture())
  for (spot, color) in dabs { piece.picture.dab(spot, color) }
  for (first, second) in swaps { piece.swap(0, first, second) }
  expect Piece.from_code(piece.code()) == piece
}

// Each verse is the one before it with another swap, for as long as the swaps last.
fn song_from(verses: Int, swaps: [(Child, Child)]) -> Piece {
  var piece = Piece(Starter.fish.picture())
  for at in 0..verses {
    if at > 0 { _ = piece.edit_verses(:add, at - 1) }
    if swaps.get(at) is some((first, second)) { piece.swap(at, first, second) }
  }

  piece
}

test "verses are copied, moved and removed, each with its own lineup" {
  var piece = song_from(3, [(:asep, :imas), (:imas, :jaja), (:jaja, :wati)])
  expect piece.edit_verses(:add, 1) == 2
  expect piece.verses.map(it => it.child_in(0)) == [:imas, :jaja, :jaja, :wati]
  expect piece.edit_verses(:earlier, 3) == 2
  expect piece.edit_verses(:remove, 0) == 0
  piece.set_lineup(0, Lineup())
  expect piece.verses.map(it => it.child_in(0)) == [:asep, :wati, :jaja]
}

test "a moved tune has the same rhythm, and moves back" (
  starter: Starter,
  direction: Direction,
  swaps: List<(Child, Child)>,
) {
  var before = Piece(starter.picture())
  for (first, second) in swaps { before.swap(0, first, second) }
  at = before.edit_verses(:add, 0)
  var piece = copy before
  piece.move_tune(at, direction)
  expect piece.picture == before.picture and piece.verses[0] == before.verses[0]

  (low, high) = if direction == :higher { (before, piece) } else { (piece, before) }
  for beat in 0..32 {
    expect high.verse(at).players_on(beat).map(it => Int(it))
      == low.verse(at).players_on(beat).map(it => if it == :euis { 0 } else { Int(it) + 1 })
  }

  piece.move_tune(at, if direction == :higher { :lower } else { :higher })
  expect piece == before
}

test "a song's code reads back, and is refused wherever it's cut" (
  verses: VerseCount,
  swaps: List<(Child, Child)>,
) {
  song = song_from(verses, swaps)
  code = song.code()
  expect Piece.from_code(code) == song
  for size in 0..code.size { expect Piece.from_code(code.first_bytes(size)) is none }
}

// A save is matched by its code, so an old one has to be written just as it was.
test "a code from before there were verses is that of one verse" {
  code = "t{".".repeat(959)}-4BCDEFGHIJKLMNOPQRSTUVWXYZ123A"
  piece = Piece.from_code(code) else panic("it's a whole code")
  expect piece.verses.size == 1 and piece.verse(0).players_on(0) == [:euis] and piece.code() == code
}

test "a code is refused unless it has the number of verses that it gives, from one to six" {
  (letters, order) = (".".repeat(960), "-{child_letters}")
  expect Piece.from_code("6{letters}{order.repeat(6)}")?.verses.size == 6
  for (mark, verses) in [("7", 7), ("", 2), ("2", 3), ("1", 1), ("0", 0), ("02", 2)] {
    expect Piece.from_code("{mark}{letters}{order.repeat(verses)}") is none
  }
}

test "a damaged code is refused" {
  code = Piece(Picture()).code()
  cut_short = code.first_bytes(code.size - 1)
  for damaged in ["", "-", cut_short, code + "A", code.replace("B", "A"), code.replace("B", "é")] {
    expect Piece.from_code(damaged) is none
  }
}
