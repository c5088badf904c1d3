import math { tau }
import ./crystal { Shape, max_lag }
import ./samples { small_wall }
import ./wall { Columns }

const mm = 1_000_000
const columns = 24
const rows = 9

// The mug is 23.999 mm around, and a crystal takes at least two thirds of a pixel to cross one.
const pixel_nm = 999_958
const least_step = 666_639

type Column = Int where 0 <= it < columns
type Row = Int where 0 <= it < rows
type Early = Int where 0 <= it <= 12       // A reach in mm.
type Limit = Int where 0 <= it <= columns  // Enough for a fiber to go most of the way around.

// Few shapes and whole millimeters, so that dead heats are common.
data Start { column: Column, row: Row, born: Early, shape: Early }
type Starts = List<Start> where it.size <= 8
type ClayRows = List<Row> where it.size <= 3

fn race_of(starts: [Start], limit: Limit, turn: Column = 0, clay: [Row] = []) -> Race {
  crystals = starts.map(start => Crystal {
    center: start.row * columns + (start.column + turn) % columns,
    born: start.born * mm,
    shape: start.shape,
  })

  unglazed = List.filled_by(rows, row => clay.any(waxed => waxed == row))
  Race { wall: small_wall(columns, rows), unglazed, crystals, limit: limit * mm }
}

// The four pixels that touch one, worked out without the wall's help.
fn touching(pixel: Int) -> List<Int> {
  start = pixel - pixel % columns
  [
    start + (pixel + 1) % columns,
    start + (pixel + columns - 1) % columns,
    pixel - columns,
    pixel + columns,
  ].filter(next => 0 <= next < columns * rows)
}

// When a fiber gets this far from its center. Only its lag comes from the code, since the petals
// are made up.
fn fiber_time(crystal: Crystal, right: Int, down: Int) -> Int {
  length = (F64(right * right + down * down).sqrt() * F64(pixel_nm)).ceil()
  delay = length * crystal.lag(0.5 + F64(down).atan2(F64(right)) / tau)
  crystal.born + ((length + delay.floor()).to_int() else panic("this is finite"))
}

// Looks at every way that any crystal could take a bare pixel, takes the earliest, and starts over.
// The crystals grow on a flat strip with no ends and no seam, which is wound around the mug.
// A move onto an unglazed row comes to nothing.
fn model(race: Race) -> List<Arrival?> {
  var owners = List<Arrival?>.filled(columns * rows, none)
  var moves = List<(Int, Int, Int, Int)>()
  for index, crystal in race.crystals {
    if race.unglazed[crystal.center / columns] { continue }
    moves.push((crystal.born, index, crystal.center % columns, crystal.center / columns))
  }

  while moves.min() is some((reach, index, x, y)) and reach < race.limit {
    owners[y * columns + x.floor_mod(columns)] = Arrival {
      crystal: index,
      reach,
      laps: x.floor_div(columns),
    }

    crystal = race.crystals[index]
    for (to_x, to_y) in [(x - 1, y), (x + 1, y), (x, y - 1), (x, y + 1)] {
      if not (0 <= to_y < rows) or race.unglazed[to_y] { continue }
      fiber = fiber_time(crystal, to_x - crystal.center % columns, to_y - crystal.center / columns)
      moves.push((max(fiber, reach + least_step), index, to_x, to_y))
    }

    moves.retain(((_, _, to_x, to_y)) => owners[to_y * columns + to_x.floor_mod(columns)] is none)
  }

  owners
}

test "each pixel goes to the first to reach it, as in a slow model" (starts: Starts, limit: Limit) {
  race = race_of(starts, limit)
  expect race.run() == model(race)
}

test "so does each glazed pixel of a wall with clay" (
  starts: Starts,
  limit: Limit,
  clay: ClayRows,
) {
  race = race_of(starts, limit, clay: clay)
  expect race.run() == model(race)
}

test "no crystal is on clay, or across it from its center" (
  starts: Starts,
  limit: Limit,
  clay: ClayRows,
) {
  for pixel, owner in race_of(starts, limit, clay: clay).run() {
    arrival = owner else continue
    (row, home) = (pixel / columns, starts[arrival.crystal].row)
    expect not clay.any(waxed => min(row, home) <= waxed <= max(row, home))
  }
}

// Who got to each pixel, when, and which way.
fn ways_of(race: Race) -> List<(Int, Int, Offset)?> {
  owners = race.run()
  List.filled_by(
    owners.size,
    pixel => owners[pixel].map(
      arrival => (arrival.crystal, arrival.reach, race.way_to(pixel, arrival))
    ),
  )
}

test "it makes no difference where the seam is" (starts: Starts, limit: Limit, turn: Column) {
  owners = ways_of(race_of(starts, limit))
  turned = ways_of(race_of(starts, limit, turn))
  for pixel, owner in owners {
    expect turned[pixel - pixel % columns + (pixel + turn) % columns] == owner
  }
}

test "each crystal is in one piece, around its center" (starts: Starts, limit: Limit) {
  race = race_of(starts, limit)
  owners = race.run()
  for index, crystal in race.crystals {
    var found = Set<Int>(), waiting: List<Int> = [crystal.center]
    while waiting.pop() is some(pixel) {
      if owners[pixel]?.crystal != index or found.has(pixel) { continue }
      found.add(pixel)
      waiting.extend(touching(pixel))
    }

    expect found.size == owners.count(owner => owner?.crystal == index)
  }
}

test "no crystal jumps ahead, even around a neighbor" (starts: Starts, limit: Limit) {
  race = race_of(starts, limit)
  owners = race.run()
  for pixel, owner in owners {
    arrival = owner else continue
    expect pixel == race.crystals[arrival.crystal].center
      or touching(pixel).any(
        from => owners[from] is some(earlier)
          and earlier.crystal == arrival.crystal
          and earlier.reach + least_step <= arrival.reach
      )
  }
}

test "a lone crystal on the seam fills its fibers' circle, and no more" (shape: Shape) {
  crystals: List<Crystal> = [Crystal { center: 25 * 71, born: 3 * mm, shape }]
  unglazed = List.filled(51, false)
  owners = Race { wall: small_wall(71, 51), unglazed, crystals, limit: 23 * mm }.run()
  for pixel, owner in owners {
    radius = F64(min(pixel % 71, 71 - pixel % 71)).hypot(F64(pixel / 71 - 25))
    if radius >= 20.0 { expect owner is none }
    if radius < 20.0 / (1.0 + max_lag) { expect owner is not none }
  }
}

// How many pixels a lone crystal covers on a wall that's one pixel tall.
fn covered_in_a_row(wall_columns: Columns, shape: Shape, limit: Size) -> Size {
  crystals: List<Crystal> = [Crystal { center: 35, born: 0, shape }]
  Race { wall: small_wall(wall_columns, 1), unglazed: [false], crystals, limit }.run()
    .count(owner => owner is not none)
}

test "a fiber carries on past the far side of the mug, until it meets one that came the other way" {
  // On the narrow wall, the far side is the seam. On the wide one, nothing gets that far.
  shape = each(0..8)
  limit = each(36..=44) * mm
  expect covered_in_a_row(71, shape, limit) == min(covered_in_a_row(213, shape, limit), 71)
}

test "a crystal can't start where another has already grown" {
  early = Start { column: 5, row: 4, born: 0, shape: 0 }
  late = Start { column: 7, row: 4, born: 4, shape: 1 }
  expect race_of([late, early], 12).run().all(owner => owner?.crystal != 0)
}

test "a firing with no growth leaves even a seed bare" {
  expect race_of([Start { column: 5, row: 4, born: 0, shape: 0 }], 0)
    .run()
    .all(owner => owner is none)
}
