import ../rules/frame { Shake }

test "a child is heard from the side where she stands" {
  frame = Frame { shakes: [Shake { child: :asep, from: 0s, to: 10ms }] }
  var lineup = Lineup()
  expect cues(frame, lineup).map(cue => cue.pan) == [-0.6]
  lineup.swap(:asep, :euis)
  expect cues(frame, lineup).map(cue => cue.pan) == [0.6]
}
