import ./samples { sample_preview }

expect [59_999, 60_000, 3_599_000, 5_400_000].map(duration)
  == ["under a minute", "1 min", "1 h", "1 h 30 min"]

expect clock(36_290_000) == "10:05"

expect [0, 1, 6666, 9999, 10_000].map(part => percent(part, 10_000))
  == ["0.0%", "<0.1%", "66.7%", ">99.9%", "100.0%"]

test "a ring that follows unmeasured time says so" {
  report =
    write(sample_preview("ramp 1050 at 100/h\nramp 1200 at 100/h\nramp 1100 at 50/h\nhold 1 h"))
  expect report.contains("heated from 1000 to 1050 °C in 30 min, after flag 3\n")
  expect report.contains("heated from 1050 to 1100 °C in 30 min\n")
  expect report.contains("held at 1100 °C for 1 h, after flag 4\n")
}

test "a firing that grows nothing says so" {
  report = write(sample_preview("melt 1300 at 100/h\nseed 9 mm around 9 mm up"))
  expect report.starts_with(
    "Coverage: 0.0% of the wall (0 of 2,840 pixels)\nCrystals: 0 by chance, and 0 from your 1 seed\n\nNo rings"
  )
}

test "heat beyond the tiles is called out if it comes after growth" {
  expect not write(sample_preview()).contains("may melt")
  expect write(sample_preview("ramp 1270 at 100/h")).ends_with(
    "\nCrystals had grown before flag 4, and may melt then. If so, write line 11 as `melt`.\n"
  )
}
