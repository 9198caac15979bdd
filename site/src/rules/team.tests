expect Child.all.size == 30
expect Child.eman.hertz() == 440.0
expect Child.siti.hertz().is_near(261.63, 0.01)

test "each note's name is the name of its pitch" {
  names = "C C# D D# E F F# G G# A A# B".split(' ').list()
  for child in Child.all {
    expect child.note_name().first_bytes(1) == names[child.pitch % 12]
  }

  expect [Child.asep, :udin, :siti, :euis].map(it => it.note_name()) == ["C3", "B3", "C4", "D7"]
}

test "the next note is a step along the scale, or else the one at the other end" {
  children = [Child.asep, :siti, :rina, :sari, :euis]
  expect children.map(it => it.next(:higher).note_name()) == ["D3", "D4", "F4", "C5", "C3"]
  expect children.map(it => it.next(:lower).note_name()) == ["D7", "B3", "D4", "A4", "C7"]
}
