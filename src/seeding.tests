import ./firing { Action }
import ./samples { fire, hours, small_wall }

// The wall is 200 cm², so this starts 2,000 crystals an hour.
const busy = Seeding { seeds: [], chance: 1_000_000 }

fn test_wall() -> Wall { small_wall(200, 100) }

test "seeds start at once, where they were put" {
  seeding = Seeding { seeds: [Spot { around: 3500, up: 98_500 }], chance: 0 }
  crystals = seeding.crystals(fire(1100, [hours(2)]), test_wall(), 1)
  expect crystals.map(crystal => (crystal.center, crystal.born)) == [(203, 0)]
}

// The margins are four standard deviations.
test "chance starts crystals at its rate, evenly over the wall and in time" {
  firing = fire(1100, [hours(1), :ramp(1000, 100_000), hours(1)])
  crystals = busy.crystals(firing, test_wall(), each(1..=5))
  expect (crystals.size - 4000).abs() < 255
  expect (crystals.count(crystal => crystal.born < 5_000_000) - 2000).abs() < 180
  expect (crystals.count(crystal => crystal.center < 10_000) - 2000).abs() < 180
  expect (crystals.count(crystal => crystal.center % 200 < 100) - 2000).abs() < 180
}

// An hour at 1100 degrees, then 100 minutes of cooling to 1000, and an hour there, with the kiln
// switched off after this many minutes.
fn fire_until(minutes: Int) -> Firing {
  fire(1100, [
    Action.hold(min(minutes, 60) * 60_000),
    :ramp(1100 - (minutes - 60).clamp(0, 100), 60),
    :hold(max(minutes - 160, 0) * 60_000),
  ])
}

test "a chance crystal gets all of the growth after its start, and none from before" {
  all = busy.crystals(fire_until(220), test_wall(), 1)

  // Switching the kiln off early shows which crystals had started by then.
  cut_short = fire_until(7 * each(1..=31))
  started = busy.crystals(cut_short, test_wall(), 1).size
  expect 0 < started < all.size
  expect all[..started].all(crystal => crystal.born <= cut_short.reach())
  expect all[started..].all(crystal => crystal.born >= cut_short.reach())
}

// 2,000 crystals an hour are 500 in each quarter, give or take four standard deviations.
test "chance starts crystals all through a hold" {
  crystals = busy.crystals(fire(1100, [hours(1)]), test_wall(), each(1..=5))
  quarter = each(0..4)
  expect (crystals.count(crystal => crystal.born / 1_250_000 == quarter) - 500).abs() < 90
}

test "chance picks the same spots for any schedule and any width" {
  coarse = test_wall()
  fine = Wall { ..coarse, columns: 600, rows: 300 }
  held = busy.crystals(fire(1100, [hours(1)]), coarse, 3)
  wandering = busy.crystals(fire(20, [:ramp(1300, 400), :ramp(1020, 100), hours(1)]), fine, 3)
  expect 0 < held.size < wandering.size
  for index, crystal in held {
    center = wandering[index].center
    expect crystal.center == center / 600 / 3 * 200 + center % 600 / 3
    expect crystal.shape == wandering[index].shape
  }
}

test "nothing starts before the melt, or at an unmeasured temperature" {
  // All that grows is two hours at an end of the tiles, with time beyond it before, between and
  // after.
  (edge, beyond) = each((1140, 1200), (1000, 900))
  firing = fire(1100, [
    hours(5),
    :melt(beyond, 60),
    hours(5),
    :ramp(edge, 60),
    hours(1),
    :ramp(beyond, 60),
    hours(5),
    :ramp(edge, 60),
    hours(1),
    :ramp(beyond, 60),
    hours(5),
  ])
  in_those_hours = busy.crystals(fire(edge, [hours(1), hours(1)]), test_wall(), 1)
  expect not in_those_hours.is_empty()
  expect busy.crystals(firing, test_wall(), 1) == in_those_hours
}

test "a firing that grows nothing starts nothing" {
  firing = fire(1100, [hours(5), :melt(1200, 60), hours(5)])
  expect busy.crystals(firing, test_wall(), 1).is_empty()
}

test "the same luck starts the same crystals in a longer firing, and other luck doesn't" {
  short = busy.crystals(fire(1100, [hours(1)]), test_wall(), 7)
  expect busy.crystals(fire(1100, [hours(1), hours(1)]), test_wall(), 7)[..short.size] == short
  expect busy.crystals(fire(1100, [hours(1)]), test_wall(), 8) != short
}

test "more than a million crystals are refused" {
  expect busy.crystals(fire(1100, [hours(1000)]), test_wall(), 1) fails TooManyCrystals {}
}
