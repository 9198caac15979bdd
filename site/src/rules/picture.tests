fn painted_spots(picture: Picture) -> Int { picture.spots.count(color => color is not none) }

test "a stroke reaches both ends, and skips no lane or beat" (from: Spot, to: Spot) {
  var picture = Picture()
  picture.stroke(from, to, :sky)
  expect picture.color_at(from) == :sky and picture.color_at(to) == :sky

  lanes = (to.lane - from.lane).abs() + 1
  beats = (to.beat - from.beat).abs() + 1
  expect picture.streaks().size == lanes
  expect picture.spots.chunks(lane_count).list().count(row => row.has(:sky)) == beats
  expect painted_spots(picture) == max(lanes, beats)

  picture.stroke(from, to, none)
  expect picture.is_blank()
}

test "streaks and letters each hold the whole picture" (strokes: List<(Spot, Spot, Color?)>) {
  var picture = Picture()
  for (from, to, color) in strokes { picture.stroke(from, to, color) }
  expect Picture.from_letters(picture.letters()) == picture

  var redrawn = Picture()
  for streak in picture.streaks() {
    for beat in streak.first_beat..streak.first_beat + streak.beats {
      redrawn.dab(Spot { lane: streak.lane, beat }, streak.color)
    }
  }

  expect redrawn == picture
}

expect Picture.from_letters("") is none
expect Picture.from_letters(".".repeat(spot_count + 1)) is none
expect Picture.from_letters("x" + ".".repeat(spot_count - 1)) is none
