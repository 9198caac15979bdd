test "a swap trades two lanes, and a second one trades them back" (first: Child, second: Child) {
  var lineup = Lineup()
  lineup.swap(first, second)
  expect lineup.lane_of(first) == Int(second) and lineup.lane_of(second) == Int(first)
  lineup.swap(first, second)
  expect lineup == Lineup()
}

test "a lineup needs every child just once" {
  expect Lineup.of(Child.all.reversed())?.child_in(0) == :euis
  expect Lineup.of([]) is none
  expect Lineup.of(Child.all[1..]) is none
  expect Lineup.of(Child.all.map(child => if child == :asep { Child.euis } else { child })) is none
}
