import ./helpers { record_of }

test "a highlight lasts as long as its own beats did, even if the pace changed" {
  var played = record_of(List.filled(25, []))
  played.push(PlayedBeat { players: [:nia], length: 560ms })
  played.push(PlayedBeat { players: [:nia], length: 240ms })
  played.push(PlayedBeat { players: [], length: 400ms })
  expect highlights_of(played, 1)
    == [Highlight { child: :nia, waited: 25, beats: 2, length: 800ms }]
}

test "of children who waited equally long, the lower note comes first" {
  played = record_of(List.filled(31, List<Child>()) + [[:euis, :asep, :siti]])
  expect highlights_of(played, 1).map(found => found.child) == [:asep, :siti, :euis]
}

expect highlights_of([], 1).is_empty()
expect highlights_of(record_of(List.filled(32, [])), 1).is_empty()

test "in a song, an only note has to begin past the last verse's dashed line" {
  waits = [24, 31, 32, 56, 87, 88, 95].filter(waited => {
    played = record_of(List.filled(waited, List<Child>()) + [[:nia]])
    highlights_of(played, 3).map(it => it.waited) == [waited]
  })

  expect waits == [88, 95]
}
