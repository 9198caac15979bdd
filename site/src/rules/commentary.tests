import ./helpers { record_of }

test "a tie is never called a lead" {
  played = record_of([[:siti, :ade, :nia], [:siti, :ade, :nia], [:siti]])
  expect news(:playing_time, played).starts_with("Siti has played for 3 beats. She's")
  expect news(:partnership, played) == "Siti & Ade have shared 2 beats, level with 2 other pairs."
  expect news(:wait, played) == "Asep stood ready for 3 beats, level with 26 others."
}

test "a caption keeps to the beats that its heading names" {
  caption = during(record_of(List.filled(9, [:siti])), 1)
  expect caption.heading == "Playing time after 6 beats"
  expect caption.text.starts_with("Siti has played for 6 beats.")
}

test "there's something true to say of silence, and of a field full of paint" {
  silence = record_of(List.filled(32, []))
  expect during(silence[..6], 1).text.starts_with("Nobody has played yet.")
  expect during(silence[..13], 1).text.starts_with("No two children have played together yet.")
  expect at_full_time(silence).text.starts_with("A flawless silence")

  uproar = record_of(List.filled(32, Child.all))
  expect during(uproar[..1], 1).text.ends_with("from Asep, Imas and 28 others.")
  expect during(uproar[..20], 1).text.starts_with("Nobody has had to wait at all.")
  expect at_full_time(uproar).text.starts_with("30 notes, and everybody played!")
}

test "the commentator turns to each board on its beat, and not before" {
  played = record_of(List.filled(32, [:siti]))
  expect [5, 6, 12, 13, 19, 20, 32].map(beats => during(played[..beats], 1).heading) == [
    "Kick-off",
    "Playing time after 6 beats",
    "Playing time after 6 beats",
    "Best partnership after 13 beats",
    "Best partnership after 13 beats",
    "Longest wait after 20 beats",
    "Longest wait after 20 beats",
  ]
}

test "of two children who come in at last, the caption names the later" {
  played = record_of(List.filled(25, List<Child>()) + [[:asep], [:asep, :nia]])
  expect during(played[..26], 1).text == "Asep comes in, after standing ready for 25 beats!"
  expect during(played, 1).text == "Nia comes in, after standing ready for 26 beats!"
}

test "At last! names the lower of two who come in together, and stays if she plays again" {
  played = record_of(List.filled(24, List<Child>()) + [[:nia, :siti], [], [:siti], [:nia]])
  for beats in 25..=28 {
    expect during(played[..beats], 1).text == "Siti comes in, after standing ready for 24 beats!"
  }
}

test "a child who began before the dashed line doesn't come in at last" {
  played = record_of(List.filled(23, List<Child>()) + [[:nia], [:nia], [], [:nia]])
  expect during(played, 1).heading == "Longest wait after 20 beats"
}

test roll_call {
  [:nia]                    => "Nia"
  [:nia, :ade]              => "Nia and Ade"
  [:nia, :ade, :ujo]        => "Nia, Ade and Ujo"
  [:nia, :ade, :ujo, :siti] => "Nia, Ade and 2 others"
}

test "each later verse is announced, and its boards are counted from the song's start" {
  played = record_of(List.filled(96, [:siti]))
  expect [32, 33, 37, 38, 44, 45, 51, 52, 64, 65, 69, 70, 96].map(
    it => during(played[..it], 3).heading
  )
    == [
      "Longest wait after 20 beats",
      "Verse 2",
      "Verse 2",
      "Playing time after 38 beats",
      "Playing time after 38 beats",
      "Best partnership after 45 beats",
      "Best partnership after 45 beats",
      "Longest wait after 52 beats",
      "Longest wait after 52 beats",
      "Verse 3",
      "Verse 3",
      "Playing time after 70 beats",
      "Longest wait after 84 beats",
    ]
  expect during(played[..44], 3).text.starts_with("Siti has played for 38 beats.")
}

test "a verse's first sound is its own, and not the song's" {
  played = record_of(List.filled(32, [:siti]) + [[], [:nia], [:ade]])
  expect during(played[..33], 2).text == "Back to the top! Not a sound in this verse yet."
  expect during(played, 2).text == "Back to the top! This verse's first sound comes from Nia."
}
