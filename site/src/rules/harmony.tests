import ./helpers { piece_of }
import ./piece { Piece }
import ./starters { Starter }

// C, E and G make a chord. D rubs against C and E for two beats, and B against C for one.
expect clash_count(piece_of([(:siti, 0, 3), (:rina, 0, 3), (:tuti, 0, 3)]).verse(0)) == 0

expect clash_count(piece_of([(:siti, 0, 3), (:rina, 0, 3), (:dede, 2, 5), (:sari, 0, 0)]).verse(0))
  == 5

expect advise(Piece(Picture()).verse(0)) is none

test "five suggested swaps at least halve a starter's clashes" {
  var verse = Piece(Starter.all[each(0..4)].picture()).verse(0)
  at_first = clash_count(verse)
  for _ in 0..5 {
    advice = advise(verse) else break
    verse.lineup.swap(advice.first, advice.second)
  }

  expect clash_count(verse) * 2 <= at_first
}

test "the assistant makes a song of each starter, and stops only when no swap helps" {
  var verse = Piece(Starter.all[each(0..4)].picture()).verse(0)
  while advise(verse) is some(advice) { verse.lineup.swap(advice.first, advice.second) }
  clashes = clash_count(verse)
  expect verdict(clashes) is "A song!" | "Pure harmony!"
  for index, first in Child.all {
    for second in Child.all[..index] {
      expect clash_count(swapped(verse, first, second)) >= clashes
    }
  }
}
