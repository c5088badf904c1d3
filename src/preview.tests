import ./samples { sample_preview }

test "the rings share out the covered pixels" (luck: u8) {
  preview = sample_preview(luck: luck)
  expect preview.ring_sizes().sum() == preview.covered()
}

test "two seeds on one spot make one crystal" {
  preview = sample_preview("chance 0\nseed 9 mm around 9 mm up\nseed 9 mm around 9 mm up")
  expect preview.started() == (1, 0)
}

test "every crystal that's counted can be seen" (luck: u8) {
  preview = sample_preview(luck: luck)
  (seeded, by_chance) = preview.started()
  expect seeded + by_chance == Set.of(preview.owners.filter_map(owner => owner?.crystal)).size
}

test "the coverage hardly depends on the picture's size" {
  coarse = sample_preview(columns: 200)
  fine = sample_preview(columns: 400)
  share = F64(coarse.covered()) / F64(coarse.owners.size)
  expect 0.2 < share < 0.95
  expect (share - F64(fine.covered()) / F64(fine.owners.size)).abs() < 0.01
}
