import ./firing { nm_per_mm }
import ./minute_model { Walk }
import ./pace_model { Trial, even_paces }
import ./samples { fire, firing_of, hours, tiles_of }

// Each ring's step and its outer radius in mm.
fn summary(firing: Firing) -> List<(Int, Int)> {
  find_rings(firing).map(ring => (ring.period(firing).first_line, ring.outer / nm_per_mm))
}

test "each hold and each ramp leaves a ring, even a ramp that passes a tile" {
  firing = fire(1140, [hours(1), :ramp(1000, 20), hours(2)])
  expect summary(firing) == [(1, 3), (2, 26), (3, 28)]
}

test "two holds in a row are one ring" {
  expect summary(fire(1100, [hours(1), :ramp(1100, 60), hours(2)])) == [(1, 15)]
}

test "a dip below the tiles parts two holds at one temperature" {
  firing = fire(1000, [hours(1), :ramp(900, 60), :ramp(1000, 60), hours(2)])
  expect summary(firing) == [(1, 1), (4, 3)]
}

test "a ramp whose growth stops and starts again leaves two rings" {
  tiles = tiles_of([(1000, 2000), (1010, 0), (1020, 0), (1030, 2000)])
  expect summary(fire(1000, [:ramp(1030, 10)], tiles)) == [(1, 1), (1, 2)]
}

test "a crystal that starts as a ring ends is in the next ring" {
  rings = find_rings(fire(1140, [hours(1), :ramp(1000, 20)]))
  expect [0, 2_999_999, 3_000_000, 25_999_999].map(reach => ring_at(rings, reach)) == [0, 0, 1, 1]
}

test "rings fill a crystal with no gap or overlap" (walk: Walk) {
  firing = firing_of(walk.plan())
  var edge = 0
  for ring in find_rings(firing) {
    expect ring.inner == edge and ring.outer > edge
    edge = ring.outer
  }

  expect edge == firing.reach()
}

test "a change of pace makes no new ring" (trial: Trial) {
  firing = firing_of(trial.plan(even_paces))
  lines = find_rings(firing).map(ring => ring.period(firing).first_line)
  expect Set.of(lines).size == lines.size
}

test "nor does a degree between two kiln lines that's too quick to grow anything" {
  firing = firing_of("""
    mug 80 mm across 90 mm tall
    tile 1000 grows 2 mm/h
    tile {each(1049, 1050, 1051)} grows 0 mm/h
    tile 1100 grows 2 mm/h
    kiln cools 1100 to 1051 at 50/h
    kiln cools 1050 to 1000 at 50/h
    start 1100
    ramp 1000 at 100000/h
    """)
  expect firing.spans.any(span => span.growth() == 0)
  expect find_rings(firing).map(ring => (ring.first, ring.last)) == [(0, firing.spans.size - 1)]
}
