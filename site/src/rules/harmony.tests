import ./helpers { piece_of }
import ./starters { Starter }

// C, E and G make a chord. D rubs against C and E for two beats, and B against C for one.
expect clash_count(piece_of([(:siti, 0, 3), (:rina, 0, 3), (:tuti, 0, 3)])) == 0
expect clash_count(piece_of([(:siti, 0, 3), (:rina, 0, 3), (:dede, 2, 5), (:sari, 0, 0)])) == 5
expect advise(Piece(Picture())) is none

test "five suggested swaps at least halve a starter's clashes" {
  var piece = Piece(Starter.all[each(0..4)].picture())
  at_first = clash_count(piece)
  for _ in 0..5 {
    advice = advise(piece) else break
    piece.swap(advice.first, advice.second)
  }

  expect clash_count(piece) * 2 <= at_first
}

test "the assistant makes a song of each starter, and stops only when no swap helps" {
  var piece = Piece(Starter.all[each(0..4)].picture())
  while advise(piece) is some(advice) { piece.swap(advice.first, advice.second) }
  clashes = clash_count(piece)
  expect verdict(clashes) is "A song!" | "Pure harmony!"
  for index, first in Child.all {
    for second in Child.all[..index] {
      expect clash_count(swapped(piece, first, second)) >= clashes
    }
  }
}
