test "a swap trades two lanes, and a second one trades them back" (first: Child, second: Child) {
  var lineup = Lineup()
  lineup.swap(first, second)
  expect lineup.lane_of(first) == Int(second) and lineup.lane_of(second) == Int(first)
  lineup.swap(first, second)
  expect lineup == Lineup()
}

test "a lineup needs every child just once" {
  expect Lineup.of(Child.all.reversed())?.child_in(0) == :euis
  expect Lineup.of([]) is none
  expect Lineup.of(Child.all[1..]) is none
  expect Lineup.of(Child.all.map(child => if child == :asep { Child.euis } else { child })) is none
}

test "seven steps make an octave wherever the team has one, and thirty bring a lineup back" (
  direction: Direction,
  swaps: List<(Child, Child)>,
) {
  var before = Lineup()
  for (first, second) in swaps { before.swap(first, second) }
  var after = copy before
  for _ in 0..7 { after = after.moved(direction) }
  for lane, child in before.children {
    octave = child.pitch + if direction == :higher { 12 } else { -12 }
    if 48 <= octave <= 98 { expect after.child_in(lane).pitch == octave }
  }

  for _ in 7..30 { after = after.moved(direction) }
  expect after == before
}
