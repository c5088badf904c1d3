import ./samples { fire, hours, small_wall }

// The wall is 200 cm², so this starts 2,000 crystals an hour.
const busy = Seeding { seeds: [], chance: 1_000_000 }

fn test_wall() -> Wall { small_wall(200, 100) }

test "seeds start at once, where they were put" {
  seeding = Seeding { seeds: [Spot { around: 3500, up: 98_500 }], chance: 0 }
  crystals = seeding.crystals(fire(1100, [hours(2)]), test_wall(), 1)
  expect crystals.map(crystal => (crystal.center, crystal.born)) == [(203, 0)]
}

// The margins are four standard deviations.
test "chance starts crystals at its rate, evenly over the wall and in time" {
  firing = fire(1100, [hours(1), :ramp(1000, 100_000), hours(1)])
  crystals = busy.crystals(firing, test_wall(), each(1..=5))
  expect (crystals.size - 4000).abs() < 255
  expect (crystals.count(crystal => crystal.born < 5_000_000) - 2000).abs() < 180
  expect (crystals.count(crystal => crystal.center < 10_000) - 2000).abs() < 180
  expect (crystals.count(crystal => crystal.center % 200 < 100) - 2000).abs() < 180
}

test "nothing starts before the melt, or at an unmeasured temperature" {
  firing = fire(1100, [hours(5), :melt(1200, 60), hours(5)])
  expect busy.crystals(firing, test_wall(), 1).is_empty()
}

test "the same luck starts the same crystals in a longer firing, and other luck doesn't" {
  short = busy.crystals(fire(1100, [hours(1)]), test_wall(), 7)
  expect busy.crystals(fire(1100, [hours(1), hours(1)]), test_wall(), 7)[..short.size] == short
  expect busy.crystals(fire(1100, [hours(1)]), test_wall(), 8) != short
}

test "more than a million crystals are refused" {
  expect busy.crystals(fire(1100, [hours(1000)]), test_wall(), 1) fails TooManyCrystals {}
}
