import ./helpers { record_of }

test "a highlight lasts as long as its own beats did, even if the pace changed" {
  var played = record_of(List.filled(25, []))
  played.push(PlayedBeat { players: [:nia], length: 560ms })
  played.push(PlayedBeat { players: [:nia], length: 240ms })
  played.push(PlayedBeat { players: [], length: 400ms })
  expect highlights_of(played) == [Highlight { child: :nia, waited: 25, beats: 2, length: 800ms }]
}

test "of children who waited equally long, the lower note comes first" {
  played = record_of(List.filled(31, List<Child>()) + [[:euis, :asep, :siti]])
  expect highlights_of(played).map(found => found.child) == [:asep, :siti, :euis]
}

expect highlights_of([]).is_empty()
expect highlights_of(record_of(List.filled(32, []))).is_empty()
