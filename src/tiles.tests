fn measured(pairs: [(Temperature, Rate)]) -> Tiles? {
  Tiles.of(pairs.map(((temperature, rate)) => Tile { temperature, rate }))
}

test "rates lie on straight lines between the tiles, in whatever order they're given" {
  tiles = measured([(1100, 5000), (1000, 1000), (1140, 3000)]) else panic("these are valid")
  expect tiles.rate_at(1000) == 1000
  expect tiles.rate_at(1025) == 2000
  expect tiles.rate_at(1100) == 5000
  expect tiles.rate_at(1130) == 3500
  expect tiles.rate_at(1140) == 3000
  expect tiles.rate_at(each(0, 999, 1141, 3000)) is none
}

test "one tile gives a rate for its own temperature alone" {
  tiles = measured([(1050, 2000)]) else panic("this is valid")
  expect tiles.rate_at(1050) == 2000
  expect tiles.rate_at(each(1049, 1051)) is none
}

expect measured([]) is none
expect measured([(1000, 1), (1100, 2), (1000, 3)]) is none

// The growing range of tiles at 1000, 1010 and so on, with these rates.
fn range_of(rates: [Rate]) -> (Int, Int) {
  tiles = measured(List.filled_by(rates.size, at => (1000 + 10 * at, rates[at])))
    else panic("these are valid")
  (tiles.growing_range().coolest, tiles.growing_range().hottest)
}

test range_of {
  [5]                => (1000, 1000)
  [5, 5]             => (1000, 1010)
  [0, 0, 1, 0, 0]    => (1010, 1030)
  [0, 0, 5, 0, 0, 5] => (1010, 1050)
  [5, 0, 0]          => (1000, 1010)
  [0, 0, 0]          => (1000, 1020)
}
