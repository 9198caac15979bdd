test "one very long frame doesn't skip the note" {
  var replay = Replay(Highlight { child: :asep, waited: 31, beats: 1, length: 400ms })
  _ = replay.advance(3s)
  expect not replay.is_over() and replay.advance(17ms).is_shaking(:asep)
}
