import ./picture { Color, Spot }

test "a swap changes who plays the paint, and leaves the paint alone" {
  var piece = Piece(Picture())
  piece.picture.stroke(Spot { lane: 0, beat: 3 }, Spot { lane: 1, beat: 3 }, :lime)
  picture = piece.picture
  expect piece.verse(0).players_on(3) == [:asep, :imas] and piece.verse(0).players_on(2).is_empty()

  piece.swap(0, :asep, :euis)
  expect piece.verse(0).players_on(3) == [:euis, :imas]
  expect piece.picture == picture
}

test "a piece's code reads back" (dabs: List<(Spot, Color)>, swaps: List<(Child, Child)>) {
  var piece = Piece(Picture())
  for (spot, color) in dabs { piece.picture.dab(spot, color) }
  for (first, second) in swaps { piece.swap(0, first, second) }
  expect Piece.from_code(piece.code()) == piece
}

test "a damaged code is refused" {
  code = Piece(Picture()).code()
  cut_short = code.first_bytes(code.size - 1)
  for damaged in ["", "-", cut_short, code + "A", code.replace("B", "A"), code.replace("B", "é")] {
    expect Piece.from_code(damaged) is none
  }
}
