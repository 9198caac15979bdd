// The thirty children, and the one note that each of them plays.

// A pitch is a MIDI note number, so 60 is middle C. The tuning is the do-re-mi scale that school
// angklung sets use. Since this table is a constant, nothing can give a child another pitch.
pub table Child | title: Str | pitch: Int {
  asep          | "Asep"     | 48
  imas          | "Imas"     | 50
  jaja          | "Jaja"     | 52
  wati          | "Wati"     | 53
  agus          | "Agus"     | 55
  dewi          | "Dewi"     | 57
  udin          | "Udin"     | 59
  siti          | "Siti"     | 60
  dede          | "Dede"     | 62
  rina          | "Rina"     | 64
  iwan          | "Iwan"     | 65
  tuti          | "Tuti"     | 67
  eman          | "Eman"     | 69
  sari          | "Sari"     | 71
  yadi          | "Yadi"     | 72
  neng          | "Neng"     | 74
  ade           | "Ade"      | 76
  lia           | "Lia"      | 77
  bayu          | "Bayu"     | 79
  ipah          | "Ipah"     | 81
  ayi           | "Ayi"      | 83
  nia           | "Nia"      | 84
  dani          | "Dani"     | 86
  ika           | "Ika"      | 88
  raka          | "Raka"     | 89
  mira          | "Mira"     | 91
  opik          | "Opik"     | 93
  yuli          | "Yuli"     | 95
  ujo           | "Ujo"      | 96
  euis          | "Euis"     | 98
}

// The table runs from low to high, so no two children share a pitch.
claim every a: Child {
  every b: Child { (Int(a) < Int(b)) == (a.pitch < b.pitch) }
}

// Everybody else, from low to high.
pub fn Child.teammates(self) -> List<Child> {
  claim every other: Child { result.has(other) == (other != self) }
  claim every later in 0..result.size {
    every earlier in 0..later { result[earlier].pitch < result[later].pitch }
  }

  Child.all[..Int(self)] + Child.all[Int(self) + 1..]
}

const letters: List<Text> = ["C", "D", "E", "F", "G", "A", "B"]

// The child's place in the scale, from 0 for do to 6 for ti.
pub fn Child.degree(self) -> Int { Int(self) % letters.size }

// A way to move along the scale.
pub table Direction | steps: Int {
  higher            | 1
  lower             | -1
}

// The child with the next note. Past either end of the team, that's the child at the other end.
pub fn Child.next(self, direction: Direction) -> Child {
  claim match direction {
    :higher => if self == :euis { result == :asep } else { is_step_up(@pitch, result.pitch) }
    :lower => if self == :asep { result == :euis } else { is_step_up(result.pitch, @pitch) }
  }

  Child.all[(Int(self) + direction.steps).floor_mod(Child.all.size)]
}

// A step is a semitone from mi or ti, and a whole tone from any other note of the scale.
spec fn is_step_up(from: Int, to: Int) -> Bool {
  to == from + if from % 12 is 4 | 11 { 1 } else { 2 }
}

pub fn Child.note_name(self) -> Text { "{letters[@degree()]}{@pitch / 12 - 1}" }

pub fn Child.hertz(self) -> F64 { 440.0 * (F64(@pitch - 69) / 12.0).exp2() }

// How far up the team's range the child's note is, from 0 for the lowest to 1 for the highest.
pub fn Child.register(self) -> F64 { F64(Int(self)) / F64(Child.all.size - 1) }
