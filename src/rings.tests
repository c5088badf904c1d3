import ./firing { Schedule, Step, nm_per_mm }
import ./samples { Move, Nearby, fire, fire_moves, hours }
import ./tiles { Tile, Tiles }

// Each ring's step and its outer radius in mm.
fn summary(firing: Firing) -> List<(Int, Int)> {
  find_rings(firing).map(ring => (firing.spans[ring.first].line, ring.outer / nm_per_mm))
}

test "each hold and each ramp leaves a ring, even a ramp that passes a tile" {
  firing = fire(1140, [hours(1), :ramp(1000, 20), hours(2)])
  expect summary(firing) == [(1, 3), (2, 26), (3, 28)]
}

test "two holds in a row are one ring" {
  expect summary(fire(1100, [hours(1), :ramp(1100, 60), hours(2)])) == [(1, 15)]
}

test "a dip below the tiles parts two holds at one temperature" {
  firing = fire(1000, [hours(1), :ramp(900, 60), :ramp(1000, 60), hours(2)])
  expect summary(firing) == [(1, 1), (4, 3)]
}

test "a ramp whose growth stops and starts again leaves two rings" {
  rates = [(1000, 2000), (1010, 0), (1020, 0), (1030, 2000)]
  tiles = Tiles.of(rates.map(((temperature, rate)) => Tile { temperature, rate }))
    else panic("these are valid")
  steps: List<Step> = [Step { line: 1, action: :ramp(1030, 10) }]
  expect summary(Firing.new(tiles, Schedule { start: 1000, steps })) == [(1, 1), (1, 2)]
}

test "a crystal that starts as a ring ends is in the next ring" {
  rings = find_rings(fire(1140, [hours(1), :ramp(1000, 20)]))
  expect [0, 2_999_999, 3_000_000, 25_999_999].map(reach => ring_at(rings, reach)) == [0, 0, 1, 1]
}

test "rings fill a crystal with no gap or overlap" (start: Nearby, moves: List<Move>) {
  firing = fire_moves(start, moves)
  var edge = 0
  for ring in find_rings(firing) {
    expect ring.inner == edge and ring.outer > edge
    edge = ring.outer
  }

  expect edge == firing.reach()
}
