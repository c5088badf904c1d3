const smallest = "mug 80 mm across 90 mm tall\ntile 1050 grows 2 mm/h\nstart 1050\nhold 1 h\n"

test "reads each kind of line, with comments, blank lines and a Windows editor's marks" {
  plan = parse(
    "\u{feff}# Mine\r\ndegrees F\r\n\r\ntile 2000 grows 0.125 mm/h # thin\r\n\ttile 1900  grows 3 mm/h\r\n"
      + "start 70\r\nmelt 2300 at 270/h\r\nhold 10 min\r\nramp 1950 at 9999/h\r\nhold 1.5 h\n"
      + "seed 250.5 mm around 0 mm up\nmug 80 mm across 90.5 mm tall\nchance 0.25\nglaze iron"
  )
  expect plan.mug == Mug { across: 80_000, tall: 90_500 }
  expect plan.seeding == Seeding { seeds: [Spot { around: 250_500, up: 0 }], chance: 250 }
  expect plan.glaze == :iron
  expect plan.scale == :fahrenheit
  expect plan.tiles.all.map(tile => (tile.temperature, tile.rate)) == [(1900, 3000), (2000, 125)]
  expect plan.schedule.start == 70
  expect plan.schedule.steps.map(step => (step.line, step.action))
    == [(7, :melt(2300, 270)), (8, :hold(600_000)), (9, :ramp(1950, 9999)), (10, :hold(5_400_000))]
}

expect parse(smallest).scale == :celsius
expect parse(smallest).seeding == Seeding { seeds: [], chance: 3000 }

// The message for one more line after the smallest plan.
fn complaint(line: Str) -> Text {
  _ = parse(smallest + line) catch mistake {
    expect mistake.line == smallest.lines().size + 1
    return mistake.message
  }

  "accepted"
}

test "a mistake is refused with its line and what to write" {
  expect complaint("hold 90") == "write this line as `hold 45 min` or `hold 1.5 h`"
  expect complaint("soak 1 h").starts_with("a line can't begin with `soak`, only with one of: ")
  expect complaint("glaze red") == "expected cobalt or copper or iron or rose, but found `red`"
  expect complaint("start 20") == "the plan already has a `start` line"
  expect complaint("tile 1050 grows 3 mm/h")
    == "there's already a tile at 1050: give one rate for both"
}

test "numbers are accepted to the ends of their ranges, and refused beyond them" {
  expect complaint(
    each(
      "ramp 0 at 1/h",
      "ramp 3000 at 100000/h",
      "hold 0 min",
      "hold 1000 h",
      "tile 1 grows 0 mm/h",
      "tile 1 grows 1000 mm/h",
    )
  ) == "accepted"
  expect complaint("ramp {each("-1", "3001", "10.5", "hot")} at 9/h")
    .starts_with("expected whole degrees from")
}

test "a pace, a time or a rate out of range is refused" {
  line = each(
    "ramp 9 at 0/h",
    "ramp 9 at 100001/h",
    "ramp 9 at 50",
    "hold -1 h",
    "hold 1000.001 h",
    "hold 60001 min",
    "tile 1 grows -1 mm/h",
    "tile 1 grows 0.0001 mm/h",
    "tile 1 grows 99999999999999999999 mm/h",
  )
  expect complaint(line).starts_with("expected ")
}

test "a seed has to be on the mug" {
  expect complaint("seed 251.327 mm around 90 mm up") == "accepted"
  expect complaint(each("seed 251.328 mm around 5 mm up", "seed 5 mm around 90.001 mm up"))
    == "this seed is off the mug, which is 251.327 mm around and 90 mm tall"
}

test "a plan needs a mug, a tile, a start and then a step" {
  expect parse(smallest.replace("mug", "#")) fails Mistake { line: none, .. }
  expect parse(smallest.replace("tile", "#")) fails Mistake { line: none, .. }
  expect parse(smallest.replace("hold", "#")) fails Mistake { line: none, .. }
  expect parse(smallest.replace("start", "#")) fails Mistake { line: some(_), .. }
}

test "damaged text is read or refused, and never panics" (position: u8, replacement: Text) {
  at = Int(position) % smallest.size
  _ = parse("{smallest[..at]}{replacement}{smallest[at + 1..]}") catch _ { return }
}

test "a schedule has at most a thousand steps" {
  expect parse(smallest + "hold 1 h\n".repeat(999)).schedule.steps.size == 1000
  expect parse(smallest + "hold 1 h\n".repeat(1000)) fails Mistake { line: some(1004), .. }
}

test "kiln lines may stand anywhere, and may touch" {
  kiln = parse(
    "kiln cools 1040 to 1000 at 40/h\n{smallest}kiln heats 1020 to 1060 at 90/h\n"
      + "kiln cools 1100 to 1040 at 300/h"
  ).schedule.kiln
  expect [999, 1000, 1039, 1040, 1099, 1100].map(degree => kiln.fastest(:cools, degree))
    == [none, 40, 40, 300, 300, none]
  expect [1019, 1020, 1059, 1060].map(degree => kiln.fastest(:heats, degree))
    == [none, 90, 90, none]
}

test "a kiln line has a ramp's limits" {
  expect complaint(each("kiln heats 0 to 3000 at 1/h", "kiln cools 3000 to 0 at 100000/h"))
    == "accepted"
  rest = each("-1 to 9 at 9/h", "0 to 3001 at 9/h", "0 to 9 at 0/h", "0 to 9 at 100001/h")
  expect complaint("kiln heats {rest}").starts_with("expected whole degrees ")
}

test "a kiln line that's backward, goes nowhere or is misshapen is refused" {
  expect complaint("kiln cools 1000 to {each(1000, 1100)} at 200/h")
    == "`kiln cools` has to run from a hotter temperature to a cooler one"
  expect complaint("kiln heats 1100 to {each(1000, 1100)} at 200/h")
    == "`kiln heats` has to run from a cooler temperature to a hotter one"
  expect complaint(each("kiln warms 0 to 9 at 9/h", "kiln cools 9 to 0"))
    .starts_with("write this line as `kiln cools ")
}

test "an overlap is a mistake on the later line" {
  later = each("1041 to 900", "1200 to 1099", "1100 to 1040", "1060 to 1050", "1200 to 900")
  expect parse(
    "kiln cools 1100 to 1040 at 300/h\n{smallest}kiln cools {later} at 300/h"
  ) fails Mistake { line: some(6), message: "this overlaps an earlier `kiln cools` line" }
}

test "a step at full is refused on its line, with its first stretch that has no pace" {
  measured = """
    ramp 1100 at 50/h
    hold 1 h
    {each("ramp", "melt")} 1000 at full
    kiln cools 1100 to 1065 at 300/h
    kiln cools 1035 to 1020 at 200/h
    kiln heats 1000 to 1100 at 200/h
    """
  expect parse(smallest + measured) fails Mistake {
    line: some(7),
    message: "to go at full, this step needs a `kiln cools` line from 1065 to 1035",
  }
}

test "with no kiln line, only a step that goes nowhere can be at full" {
  expect complaint("ramp 1051 at full")
    == "to go at full, this step needs a `kiln heats` line from 1050 to 1051"
  expect complaint("{each("ramp", "melt")} 1050 at full") == "accepted"
}

expect complaint("kiln heats 0 to 9 at full").starts_with("expected whole degrees an hour")

expect parse(smallest).bands.is_empty()

test "unglazed lines may stand anywhere, and may touch or overlap" {
  plan = parse(
    "unglazed 82.5 to 90 mm up\n{smallest}unglazed 0 to 8 mm up\nunglazed 8 to 8.001 mm up\n"
      + "unglazed 0 to 8 mm up"
  )
  expect plan.bands.map(band => (band.low, band.high))
    == [(82_500, 90_000), (0, 8000), (8000, 8001), (0, 8000)]
}

test "a band has to run upward" {
  expect complaint("unglazed {each("30", "30.001", "95")} to 30 mm up")
    == "a band's first height has to be below its second"
}

test "a band above the rim is a mistake on its own line, even before the mug's" {
  message = "this band ends above the rim, which is 90 mm up"
  expect complaint("unglazed {each(0, 90)} to 90.001 mm up") == message
  expect parse("\nunglazed 0 to 91 mm up\n{smallest}") fails Mistake { line: some(2), .. }
}

test "a band's heights are written as a seed's are" {
  height = each("-1", "0.0001", "10000.001", "foot")
  expect complaint(each("unglazed {height} to 8 mm up", "unglazed 0 to {height} mm up"))
    == complaint("seed 0 mm around {height} mm up")
  expect complaint("unglazed 0 to 8 mm") == "write this line as `unglazed 0 to 8 mm up`"
}
