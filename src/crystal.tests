import ./samples { small_wall }

fn degrees(index: Int) -> F64 { F64(index) / 360.0 }

expect max_lag <= 0.3

test "fibers differ, and the longest nearly keep up with the measured rate" (shape: Shape) {
  crystal = Crystal { center: 0, born: 0, shape }
  lags = List.filled_by(361, index => crystal.lag(degrees(index)))
  expect lags.all(lag => 0.0 <= lag <= max_lag)
  expect lags.any(lag => lag < 0.04) and lags.any(lag => lag > 0.08)
}

test "a crystal has no crack where its fibers come full circle" (shape: Shape) {
  crystal = Crystal { center: 0, born: 0, shape }
  expect (crystal.lag(0.0) - crystal.lag(1.0)).abs() < 1e-6
}

test "a ripple has no jump from one bump to the next" (shape: Shape) {
  crystal = Crystal { center: 0, born: 0, shape }
  ripples = List.filled_by(361, index => crystal.ripple(degrees(index), 7))

  // It rises by at most 1 in a bump, at up to 1.5 times the mean slope.
  for index in 0..360 {
    expect (ripples[index + 1] - ripples[index]).abs() <= 1.5 * 7.0 / 360.0
  }
}

test "a fiber takes the time for its length, from the crystal's birth" (shape: Shape) {
  wall = small_wall(71, 10)
  crystal = Crystal { center: 2, born: 7_000_000, shape }
  expect crystal.reach_needed(wall, Offset { right: 0, down: 0 }) == 7_000_000
  expect 17_000_000
    <= crystal.reach_needed(wall, Offset { right: each(10, -10), down: 0 })
    <= 19_950_000
}

test "every bit of the shape changes the crystal" {
  plain = Crystal { center: 0, born: 0, shape: 0 }
  expect Crystal { ..plain, shape: 1 << each(0..30) }.ripple(0.5, 61) != plain.ripple(0.5, 61)
}
