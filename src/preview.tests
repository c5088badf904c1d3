import ./pace_model { Trial, odd_paces }
import ./samples { preview_of, sample_preview }

test "the rings share out the covered pixels" (luck: u8) {
  preview = sample_preview(luck: luck)
  expect preview.ring_sizes().sum() == preview.covered()
}

test "two seeds on one spot make one crystal" {
  preview = sample_preview("chance 0\nseed 9 mm around 9 mm up\nseed 9 mm around 9 mm up")
  expect preview.started() == (1, 0)
}

test "every crystal that's counted can be seen" (luck: u8) {
  preview = sample_preview(luck: luck)
  (seeded, by_chance) = preview.started()
  expect seeded + by_chance == Set.of(preview.owners.filter_map(owner => owner?.crystal)).size
}

test "the coverage hardly depends on the picture's size" {
  coarse = sample_preview(columns: 200)
  fine = sample_preview(columns: 400)
  share = F64(coarse.covered()) / F64(coarse.owners.size)
  expect 0.2 < share < 0.95
  expect (share - F64(fine.covered()) / F64(fine.owners.size)).abs() < 0.01
}

// The distance from the seed, in mm, of the furthest crystal pixel and of the nearest bare one.
fn extent(preview: Preview, columns: Int) -> (F64, F64) {
  var furthest = 0.0, nearest = F64.infinity()
  for pixel, owner in preview.owners {
    right = min(pixel % columns, columns - pixel % columns)
    mm = F64(right).hypot(F64(pixel / columns)) * 71.0 / F64(columns)
    if owner is none { nearest = min(nearest, mm) } else { furthest = max(furthest, mm) }
  }

  (furthest, nearest)
}

// By hand, the sample's three rings come to 2 × 5 + 0.5 × 3 + 1.5 × 1 = 13 mm.
test "a seed grows to the size that the tiles give, and no further" {
  columns = each(284, 500)
  preview = sample_preview("chance 0\nseed 0 mm around 40 mm up", columns, luck: each(1..=4))
  (furthest, nearest) = extent(preview, columns)
  expect 12.3 < furthest < 13.0
  expect nearest > 13.0 / 1.3
}

// All that a span says about the heat, the time and the growth.
fn course(preview: Preview) -> List<(Int, Int, Int, Int)> {
  preview.firing.spans.map(span => (span.from, span.to, span.ends_ms(), span.reach_after()))
}

test "crystals grow just as if each true pace were written out as a ramp" (trial: Trial) {
  measured = preview_of(trial.plan(odd_paces), 40)
  written = preview_of(trial.written_out(odd_paces), 40)
  expect course(measured) == course(written)
  expect measured.race.crystals == written.race.crystals
  expect measured.owners == written.owners
}

test "chance picks the same spots with bands, and those on clay come to nothing" (luck: u8) {
  glazed = sample_preview("chance 20", luck: luck)
  waxed = sample_preview("chance 20\nunglazed 0 to 20 mm up", luck: luck)
  expect waxed.race.crystals == glazed.race.crystals
  expect waxed.owners[20 * 71..].all(owner => owner is none)
  expect waxed.rings == glazed.rings and waxed.flags == glazed.flags
}

test "a seed on an unglazed row doesn't start, even outside the band itself" {
  // The band is in the row from 20 to 21 mm up. A seed between two rows is on the lower.
  (up, count) = each(("20", 1), ("20.001", 0), ("20.5", 0), ("21", 0), ("21.001", 1))
  preview = sample_preview("chance 0\nunglazed 20.4 to 20.6 mm up\nseed 9 mm around {up} mm up")
  expect preview.started() == (count, 0)
  expect (preview.covered() > 0) == (count > 0)
}

test "the thinnest stripe stops a crystal, which grows on its own side as before" {
  seed = "chance 0\nseed 0 mm around 20 mm up\n"
  glazed = sample_preview(seed)
  waxed = sample_preview(seed + "unglazed 25.5 to 25.501 mm up")
  expect glazed.owners[..14 * 71].any(owner => owner is not none)
  expect waxed.owners[..15 * 71].all(owner => owner is none)
  expect waxed.owners[15 * 71..] == glazed.owners[15 * 71..]
}
