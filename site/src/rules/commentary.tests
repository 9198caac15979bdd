import ./helpers { record_of }

test "a tie is never called a lead" {
  played = record_of([[:siti, :ade, :nia], [:siti, :ade, :nia], [:siti]])
  expect news(:playing_time, played).starts_with("Siti has played for 3 beats. She's")
  expect news(:partnership, played) == "Siti & Ade have shared 2 beats, level with 2 other pairs."
  expect news(:wait, played) == "Asep stood ready for 3 beats, level with 26 others."
}

test "a caption keeps to the beats that its heading names" {
  caption = during(record_of(List.filled(9, [:siti])), 1)
  expect caption.heading == "Playing time after 6 beats"
  expect caption.text.starts_with("Siti has played for 6 beats.")
}

test "there's something true to say of silence, and of a field full of paint" {
  silence = record_of(List.filled(32, []))
  expect during(silence[..6], 1).text.starts_with("Nobody has played yet.")
  expect during(silence[..13], 1).text.starts_with("No two children have played together yet.")
  expect at_full_time(silence).text.starts_with("A flawless silence")

  uproar = record_of(List.filled(32, Child.all))
  expect during(uproar[..1], 1).text.ends_with("from Asep, Imas and 28 others.")
  expect during(uproar[..20], 1).text.starts_with("Nobody has had to wait at all.")
  expect at_full_time(uproar).text.starts_with("30 notes, and everybody played!")
}

test "the commentator turns to each board on its beat, and not before" {
  played = record_of(List.filled(32, [:siti]))
  expect [5, 6, 12, 13, 19, 20, 32].map(beats => during(played[..beats], 1).heading) == [
    "Kick-off",
    "Playing time after 6 beats",
    "Playing time after 6 beats",
    "Best partnership after 13 beats",
    "Best partnership after 13 beats",
    "Longest wait after 20 beats",
    "Longest wait after 20 beats",
  ]
}

test "of two children who come in at last, the caption names the later" {
  played = record_of(List.filled(25, List<Child>()) + [[:asep], [:asep, :nia]])
  expect during(played[..26], 1).text == "Asep comes in, after standing ready for 25 beats!"
  expect during(played, 1).text == "Nia comes in, after standing ready for 26 beats!"
}

test roll_call {
  [:nia]                    => "Nia"
  [:nia, :ade]              => "Nia and Ade"
  [:nia, :ade, :ujo]        => "Nia, Ade and Ujo"
  [:nia, :ade, :ujo, :siti] => "Nia, Ade and 2 others"
}
