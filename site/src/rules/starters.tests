import ./lineup { lane_count }

test "a starter gives every child something to play" {
  for starter in Starter.all {
    expect Set.of(starter.picture().streaks().map(streak => streak.lane)).size == lane_count
  }
}
