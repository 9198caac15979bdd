test "a note has the same knocks however it's cut into frames" (child: Child, lengths: List<u8>) {
  var from = 0s, numbers = List<Int>()
  for length in lengths {
    to = from + Duration.from_ms(length)
    for knock in (Frame { shakes: [Shake { child, from, to }] }).knocks() {
      expect 0s <= knock.delay < to - from
      expect Shake { child, from, to: from + knock.delay }.swing().abs().is_near(1.0, 0.0001)
      numbers.push(knock.number)
    }

    from = to
  }

  expect numbers == List.filled_by(knock_count(child, from), number => number)
}

// A note knocks as soon as it begins, and Asep's knocks are 80 ms apart.
expect [0s, 1us, 80ms, 81ms, 1s].map(length => knock_count(:asep, length)) == [0, 1, 1, 2, 13]
