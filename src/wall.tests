import ./samples { small_wall }

test "the wall keeps the mug's shape" {
  wall = Wall.of(Mug { across: 80_000, tall: 95_000 }, 1000) else panic("this fits")
  expect wall.mug.circumference() == 251_327
  expect wall.rows == 378 and wall.pixel_nm() == 251_327
}

expect Wall.of(Mug { across: 2_000_000, tall: 1000 }, 8)?.rows == 1
expect Wall.of(Mug { across: 1000, tall: 2_000_000 }, 20_000) is none

test "a wall may have 40 million pixels, and no more" {
  expect Wall.of(Mug { across: 22_600, tall: 7100 }, 20_000)?.size() == 40_000_000
  expect Wall.of(Mug { across: 22_600, tall: 7104 }, 20_000) is none
}

// These use 71 columns, since a mug 22.6 mm across is 71 mm around to the micrometer.
test "spots are measured from the seam and the foot" {
  wall = small_wall(71, 10)
  expect wall.pixel_at(Spot { around: 0, up: 10_000 }) == 0
  expect wall.pixel_at(Spot { around: 3500, up: 8500 }) == 74
  expect wall.pixel_at(Spot { around: 70_999, up: 0 }) == 709
  expect wall.pixel_at(Spot { around: 71_000, up: 0 }) == 639
}

test "the seam joins the sides, and nothing joins the rim to the foot" {
  wall = small_wall(71, 10)
  expect Side.all.map(side => wall.beside(0, side)) == [70, 1, none, 71]
  expect Side.all.map(side => wall.beside(709, side)) == [708, 639, 638, none]
}

test "distances are measured across the seam when the way crosses it" {
  wall = small_wall(71, 10)
  expect wall.offset(1, 4 * 71 + 69, -1) == Offset { right: -3, down: 4 }
  expect wall.distance(wall.offset(1, 4 * 71 + 69, -1)) == 5_000_000
  expect wall.offset(1, 4 * 71 + 69, 0) == Offset { right: 68, down: 4 }
}
