import ./samples { fire, hours, tiles_of }

test "a whole firing is flagged on the way up, at the peak and on the way down" {
  firing = fire(20, [:melt(1270, 150), hours(1), :ramp(1100, 300), hours(2), :ramp(600, 100)])
  flags = find_flags(firing)
  expect flags.map(flag => (flag.side, flag.extreme(firing)))
    == [(:too_cool, 20), (:too_hot, 1270), (:too_cool, 600)]
  peak = flags[1].period(firing)
  expect (peak.first_line, peak.last_line, peak.from, peak.to) == (1, 3, 1140, 1140)
}

test "the tiles' own temperatures aren't flagged, and one degree beyond them is" {
  expect find_flags(fire(1000, [hours(1), :ramp(1140, 60), hours(1)])).is_empty()
  expect find_flags(fire(1000, [:ramp(each(999, 1141), 100_000), :ramp(1000, 60)])).size == 1
}

test "a ramp past a lone tile is flagged on each side of it" {
  firing = fire(1000, [:ramp(1100, 60)], tiles_of([(1050, 2000)]))
  expect find_flags(firing).map(flag => flag.side) == [:too_cool, :too_hot]
}
