import ./plan
import ./samples { sample_preview }
import ./trials { Trial, odd_paces }

test "the rings share out the covered pixels" (luck: u8) {
  preview = sample_preview(luck: luck)
  expect preview.ring_sizes().sum() == preview.covered()
}

test "two seeds on one spot make one crystal" {
  preview = sample_preview("chance 0\nseed 9 mm around 9 mm up\nseed 9 mm around 9 mm up")
  expect preview.started() == (1, 0)
}

test "every crystal that's counted can be seen" (luck: u8) {
  preview = sample_preview(luck: luck)
  (seeded, by_chance) = preview.started()
  expect seeded + by_chance == Set.of(preview.owners.filter_map(owner => owner?.crystal)).size
}

test "the coverage hardly depends on the picture's size" {
  coarse = sample_preview(columns: 200)
  fine = sample_preview(columns: 400)
  share = F64(coarse.covered()) / F64(coarse.owners.size)
  expect 0.2 < share < 0.95
  expect (share - F64(fine.covered()) / F64(fine.owners.size)).abs() < 0.01
}

// The distance from the seed, in mm, of the furthest crystal pixel and of the nearest bare one.
fn extent(preview: Preview, columns: Int) -> (F64, F64) {
  var furthest = 0.0, nearest = F64.infinity()
  for pixel, owner in preview.owners {
    right = min(pixel % columns, columns - pixel % columns)
    mm = F64(right).hypot(F64(pixel / columns)) * 71.0 / F64(columns)
    if owner is none { nearest = min(nearest, mm) } else { furthest = max(furthest, mm) }
  }

  (furthest, nearest)
}

// By hand, the sample's three rings come to 2 × 5 + 0.5 × 3 + 1.5 × 1 = 13 mm.
test "a seed grows to the size that the tiles give, and no further" {
  columns = each(284, 500)
  preview = sample_preview("chance 0\nseed 0 mm around 40 mm up", columns, luck: each(1..=4))
  (furthest, nearest) = extent(preview, columns)
  expect 12.3 < furthest < 13.0
  expect nearest > 13.0 / 1.3
}

// All that a span says about the heat, the time and the growth.
fn course(preview: Preview) -> List<(Int, Int, Int, Int)> {
  preview.firing.spans.map(span => (span.from, span.to, span.ends_ms(), span.reach_after()))
}

test "crystals grow just as if each true pace were written out as a ramp" (trial: Trial) {
  measured = Preview.new(plan.parse(trial.plan(odd_paces)), 40, 1)
  written = Preview.new(plan.parse(trial.written_out(odd_paces)), 40, 1)
  expect course(measured) == course(written)
  expect measured.race.crystals == written.race.crystals
  expect measured.owners == written.owners
}
