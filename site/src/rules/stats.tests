import ./helpers { record_of }

fn sample() -> List<PlayedBeat> {
  record_of([[:siti, :ade], [:siti, :ade], [:siti], [], [:ade, :euis], [:siti, :ade], [:siti]])
}

fn lines(standings: [Standing]) -> List<Text> { standings.map(it => "{it.names()} {it.beats}") }

test "playing time counts beats, and a held note counts as one note" {
  expect lines(Board.playing_time.standings(sample())) == ["Siti 5", "Ade 4", "Euis 1"]
  expect [Child.siti, :ade, :euis, :asep].map(it => note_count(sample(), it)) == [2, 2, 1, 0]
}

test "a partnership counts the beats that two children shared" {
  expect lines(Board.partnership.standings(sample())) == ["Siti & Ade 3", "Ade & Euis 1"]
  expect best_partner(sample(), :ade) == Standing { children: [:siti], beats: 3 }
  expect best_partner(sample(), :euis) == Standing { children: [:ade], beats: 1 }
  expect best_partner(sample(), :asep) is none
}

test "in a tie, the lower note comes first, wherever the children stood" {
  played = record_of([[:nia, :ade, :siti], [:ujo]])
  expect lines(Board.playing_time.standings(played)) == ["Siti 1", "Ade 1", "Nia 1", "Ujo 1"]
  expect lines(Board.partnership.standings(played))
    == ["Siti & Ade 1", "Siti & Nia 1", "Ade & Nia 1"]
  expect best_partner(played, :ade) == Standing { children: [:siti], beats: 1 }
  expect best_partner(played, :ujo) is none
}

test "a tie counts just the lines below that are level" {
  board = [5, 4, 4, 4, 1].map(beats => Standing { children: [], beats })
  expect [0, 1, 2, 3, 4, 5].map(place => ties_below(board, place)) == [0, 2, 1, 0, 0, 0]
}

test "a wait may come before, between or after a child's notes" {
  expect [Child.siti, :euis, :asep].map(it => longest_wait(sample(), it)) == [2, 4, 7]
  expect longest_wait(record_of([[], [:nia], [], []]), :nia) == 2
}

test "nobody leads before anything is played" {
  for board in Board.all { expect board.standings([]).is_empty() }
}

test "a child's figures match her part, written out as text" (
  beats: List<List<Child>>,
  child: Child,
) {
  played = record_of(beats)
  part = beats.map(players => if players.has(child) { "x" } else { " " }).join("")
  expect playing_time(played, child) == part.replace(" ", "").size
  expect note_count(played, child) == part.words().count()
  expect longest_wait(played, child) == part.split('x').list().map(rest => rest.size).max()
}
