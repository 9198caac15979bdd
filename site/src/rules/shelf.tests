// Each word is an id and then a code, of one letter each.
fn shelf_of(words: Str) -> Shelf {
  Shelf.of(words.words().list().map(it => Entry { id: it[..1], code: it[1..] }))
}

test "a merge has each side's new pieces, changes and deletions, and no copies" {
  start = shelf_of("a1 b1 c1 d1 e1")
  (mine, theirs) = (shelf_of("m1 a2 b1 d1 e1"), shelf_of("t1 b2 a1 c1 e1"))
  expect mine.merged(start, theirs, "x") == shelf_of("m1 a2 e1 t1 b2")
}

test "a change outlasts the other side's deletion, and one that both made is kept once" {
  start = shelf_of("a1 b1 c1")
  expect shelf_of("a2 c2").merged(start, shelf_of("b2 c2"), "x") == shelf_of("a2 c2 b2")
}

test "two changes to one piece become two pieces" {
  expect shelf_of("a2").merged(shelf_of("a1"), shelf_of("a3"), "x").entries()
    == [Entry { id: "ax", code: "2" }, Entry { id: "a", code: "3" }]
}

expect shelf_of("a1 b1").has_same_pieces(shelf_of("b1 a1"))
expect not shelf_of("a1 b2").has_same_pieces(shelf_of("a2 b1"))
