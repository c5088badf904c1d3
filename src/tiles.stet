// The growth rates that the potter measured on her test tiles.

// Whole degrees, on whichever scale the plan uses. No pottery kiln comes near the limit on either.
pub type Temperature = Int where 0 <= it <= 3000

// How fast a crystal's radius grows, in micrometers an hour.
pub type Rate = Int where 0 <= it <= 1_000_000

pub data Tile { temperature: Temperature, rate: Rate }

// At least one tile, from the coolest to the hottest.
pub type Tiles { pub readonly all: List<Tile> } where all.size > 0, is_rising(all)

fn is_rising(tiles: [Tile]) -> Bool {
  every i in 0..tiles.size {
    every j in i + 1..tiles.size { tiles[i].temperature < tiles[j].temperature }
  }
}

// Returns none if there are no tiles, or if two share a temperature.
pub fn Tiles.of(tiles: [Tile]) -> Tiles? {
  all = tiles.sorted_by(tile => tile.temperature)
  if all.is_empty() or not is_rising(all) { return none }
  Tiles { all }
}

pub data Range { coolest: Temperature, hottest: Temperature }

pub spec fn Range.has(self, temperature: Int) -> Bool { @coolest <= temperature <= @hottest }

// The temperature in the range that's nearest to this one.
pub fn Range.nearest(self, temperature: Temperature) -> Temperature {
  temperature.clamp(@coolest, @hottest)
}

// From the coolest tile to the hottest.
pub fn Tiles.covered_range(self) -> Range {
  claim every tile in @all { result.has(tile.temperature) }
  claim any tile in @all { tile.temperature == result.coolest }
  claim any tile in @all { tile.temperature == result.hottest }

  Range { coolest: @all[0].temperature, hottest: @all[@all.size - 1].temperature }
}

// From the coolest tile that grows to the hottest, and on to the next tile at each end, since the
// rate only falls to 0 there. If no tile grows, it spans them all.
pub fn Tiles.growing_range(self) -> Range {
  claim any tile in @all { tile.temperature == result.coolest }
  claim any tile in @all { tile.temperature == result.hottest }
  claim every at, tile in @all {
    result.has(tile.temperature) == (not @any_grows() or is_near_growth(@all, at))
  }

  // Nothing grows outside it, where it would have no color and be off the chart.
  claim every temperature: Temperature {
    if @grows_at(temperature) { result.has(temperature) }
  }

  first = @all.find_where(tile => tile.rate > 0) else return @covered_range()
  last = @all.find_last_where(tile => tile.rate > 0) else panic("the first one grows")
  Range {
    coolest: @all[max(first - 1, 0)].temperature,
    hottest: @all[min(last + 1, @all.size - 1)].temperature,
  }
}

// The tile is at most one below a tile that grows, and at most one above one.
spec fn is_near_growth(tiles: [Tile], at: Int) -> Bool {
  (any i, tile in tiles { tile.rate > 0 and i <= at + 1 })
    and any i, tile in tiles { tile.rate > 0 and i >= at - 1 }
}

pub fn Tiles.any_grows(self) -> Bool { @all.any(tile => tile.rate > 0) }

// The rate is known, and above 0.
pub spec fn Tiles.grows_at(self, temperature: Temperature) -> Bool {
  @rate_at(temperature) is some(rate) and rate > 0
}

// Reads the rate off a straight line between the tiles on either side. Returns none beyond the
// coolest or the hottest tile.
pub fn Tiles.rate_at(self, temperature: Temperature) -> Rate? {
  claim (result is not none) == @covered_range().has(temperature)
  claim every tile in @all {
    if tile.temperature == temperature { result == tile.rate }
  }

  // Between two tiles, it's on the straight line that joins them, to within a micrometer an hour.
  claim every i in 1..@all.size {
    if @all[i - 1].temperature < temperature < @all[i].temperature {
      result is some(rate) and is_on_line(@all[i - 1], @all[i], temperature, rate)
    }
  }

  index = try @all.find_where(tile => tile.temperature >= temperature)
  hotter = @all[index]
  if hotter.temperature == temperature { return hotter.rate }
  if index == 0 { return none }
  between(@all[index - 1], hotter, temperature)
}

fn between(cooler: Tile, hotter: Tile, temperature: Temperature) -> Rate {
  require cooler.temperature < temperature < hotter.temperature
  claim is_on_line(cooler, hotter, temperature, result)

  rise = (hotter.rate - cooler.rate) * (temperature - cooler.temperature)
  cooler.rate + rise / (hotter.temperature - cooler.temperature)
}

spec fn is_on_line(cooler: Tile, hotter: Tile, temperature: Int, rate: Int) -> Bool {
  below = temperature - cooler.temperature
  above = hotter.temperature - temperature
  (rate * (below + above) - (cooler.rate * above + hotter.rate * below)).abs() < below + above
}
