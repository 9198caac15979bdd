import ./helpers { record_of }

test "a tie is never called a lead" {
  played = record_of([[:siti, :ade, :nia], [:siti, :ade, :nia], [:siti]])
  expect news(:playing_time, played).starts_with("Siti has played for 3 beats. She's")
  expect news(:partnership, played) == "Siti & Ade have shared 2 beats, level with 2 other pairs."
  expect news(:wait, played) == "Asep stood ready for 3 beats, level with 26 others."
}

test "a caption keeps to the beats that its heading names" {
  caption = during(record_of(List.filled(9, [:siti])))
  expect caption.heading == "Playing time after 6 beats"
  expect caption.text.starts_with("Siti has played for 6 beats.")
}

test "there's something true to say of silence, and of a field full of paint" {
  silence = record_of(List.filled(32, []))
  expect during(silence[..6]).text.starts_with("Nobody has played yet.")
  expect at_full_time(silence).text.starts_with("A flawless silence")

  uproar = record_of(List.filled(32, Child.all))
  expect during(uproar[..1]).text.ends_with("from Asep, Imas and 28 others.")
  expect during(uproar[..20]).text.starts_with("Nobody has had to wait at all.")
  expect at_full_time(uproar).text.starts_with("30 notes, and everybody played!")
}
