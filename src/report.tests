import server/scenarios
import ./main { expect_report }
import ./minute_model { Walk }
import ./pace_model { Followed, Trial, even_paces }
import ./samples { mug_and_tiles, preview_of, sample_preview, seeded_mug }
import ./warning_model { Sketch }

expect [59_999, 60_000, 3_599_000, 5_400_000].map(duration)
  == ["under a minute", "1 min", "1 h", "1 h 30 min"]

expect clock(36_290_000) == "10:05"

expect [0, 1, 6666, 9999, 10_000].map(part => percent(part, 10_000))
  == ["0.0%", "<0.1%", "66.7%", ">99.9%", "100.0%"]

test "two holds at one temperature are one ring, in a plan from a Windows editor" with scenarios {
  text = mug_and_tiles() + """
    degrees C
    chance 0
    seed 0 mm around 50 mm up
    seed 0 mm around 50 mm up
    start 1100  # Already molten.
    hold 1200 min
    ramp 1100 at 60/h
    hold 1200 min
    ramp 1000 at 100/h
    """
  stdout = """
    Coverage: 100.0% of the wall (16,000 of 16,000 pixels)
    Crystals: 0 by chance, and 1 from your 2 seeds

    Ring     Out to  Of wall  Line  Cause
       1  240.00 mm   100.0%  9-11  held at 1100 °C for 40 h
       2  244.00 mm     0.0%    12  cooled from 1100 to 1000 °C in 1 h

    The whole firing stays within your tiles' 1000 to 1100 °C.

    """
  expect_report("\u{feff}" + text.replace("\n", "\r\n") + "\r\n", stdout)
}

test "a ramp leaves a ring on each side of two tiles that grow nothing" with scenarios {
  text = """
    mug 80 mm across 100 mm tall
    degrees C
    chance 0
    tile 1000 grows 2 mm/h
    tile 1020 grows 0 mm/h
    tile 1040 grows 0 mm/h
    tile 1060 grows 4 mm/h
    tile 1100 grows 0 mm/h
    tile 1120 grows 0 mm/h
    start 1060
    ramp 1000 at 20/h
    ramp 1130 at 60/h
    ramp 1110 at 60/h
    ramp 1140 at 60/h
    ramp 900 at 60/h
    """
  stdout = """
    Coverage: 0.0% of the wall (0 of 16,000 pixels)
    Crystals: 0 by chance

    Ring   Out to  Of wall  Line  Cause
       1  2.00 mm     0.0%    11  cooled from 1060 to 1040 °C in 1 h
       2  3.00 mm     0.0%    11  cooled from 1020 to 1000 °C in 1 h
       3  3.33 mm     0.0%    12  heated from 1000 to 1020 °C in 20 min
       4  5.33 mm     0.0%    12  heated from 1040 to 1100 °C in 1 h
       5  7.33 mm     0.0%    15  cooled from 1100 to 1040 °C in 1 h, after flags 1-2
       6  7.67 mm     0.0%    15  cooled from 1020 to 1000 °C in 20 min

    Your tiles cover 1000 to 1120 °C. Growth outside that is unknown, and none is drawn.
    Flag        Time   Line  Temperature
       1   5:00-5:20  12-13  hotter than any tile, up to 1130 °C
       2   5:40-6:20  14-15  hotter than any tile, up to 1140 °C
       3  8:20-10:00     15  cooler than any tile, down to 900 °C

    Line 14 heats to 1140 °C, which may melt what has grown. If so, write it as `melt`.

    """
  expect_report(text, stdout)
}

test "a ring that follows unmeasured time says so" {
  report =
    write(sample_preview("ramp 1050 at 100/h\nramp 1200 at 100/h\nramp 1100 at 50/h\nhold 1 h"))
  expect report.contains("heated from 1000 to 1050 °C in 30 min, after flag 3\n")
  expect report.contains("heated from 1050 to 1100 °C in 30 min\n")
  expect report.contains("held at 1100 °C for 1 h, after flag 4\n")
}

test "a ring that follows several flags names them all" {
  // The rate is 0 from 1200 to 1210 degrees, so nothing grows between the two trips above that.
  report = write(sample_preview("""
    tile 1200 grows 0 mm/h
    tile 1210 grows 0 mm/h
    melt 1100 at 100/h
    ramp 1300 at 100/h
    ramp 1205 at 100/h
    ramp 1300 at 100/h
    ramp 1100 at 100/h
    """))
  expect report.contains("cooled from 1200 to 1100 °C in 1 h, after flags 4-5\n")
}

test "a firing that grows nothing says so" {
  report = write(sample_preview("melt 1300 at 100/h\nseed 9 mm around 9 mm up"))
  expect report.starts_with(
    "Coverage: 0.0% of the wall (0 of 2,840 pixels)\nCrystals: 0 by chance, and 0 from your 1 seed\n\nNo rings"
  )
}

test "with no rings, the melt is named even if no tile grows" with scenarios {
  text = """
    mug 80 mm across 100 mm tall
    degrees C
    chance 0
    tile 1000 grows 0 mm/h
    tile 1100 grows 0 mm/h
    seed 100 mm around 50 mm up
    start 20
    melt 1270 at 250/h
    ramp 1050 at 220/h
    hold 60 min
    ramp 1200 at 150/h
    """
  stdout = """
    Coverage: 0.0% of the wall (0 of 16,000 pixels)
    Crystals: 0 by chance, and 0 from your 1 seed

    No rings: nothing grows after the last `melt`.

    Your tiles cover 1000 to 1100 °C. Growth outside that is unknown, and none is drawn.
    Flag       Time  Line  Temperature
       1  0:00-3:55     8  cooler than any tile, down to 20 °C
       2  4:19-5:46   8-9  hotter than any tile, up to 1270 °C
       3  7:20-8:00    11  hotter than any tile, up to 1200 °C

    """
  expect_report(text, stdout)
}

test "a firing that takes no time says so" with scenarios {
  text = seeded_mug + """
    start 20
    hold 0 min
    """
  stdout = """
    Coverage: 0.0% of the wall (0 of 16,000 pixels)
    Crystals: 0 by chance, and 0 from your 1 seed

    No rings: the tiles give no growth for this schedule.

    The firing takes no time.

    """
  expect_report(text, stdout)
}

test "a firing is never called within the tiles if the kiln is ever outside them" (sketch: Sketch) {
  tiles = sketch.tiles()
  if write(sketch.preview()).contains("stays within") {
    expect sketch.temperatures().all(degrees => tiles[0].0 <= degrees <= tiles[tiles.size - 1].0)
  }
}

test "a firing with no rings is given the right reason" (sketch: Sketch) {
  expect write(sketch.preview()).lines()[3].strip_prefix("No rings: ") == sketch.why_no_rings()
}

// The rows of the table with this heading, each as its words.
fn rows_under(report: Str, heading: Str) -> List<List<Text>> {
  lines = report.lines()
  top = lines.find_where(line => line.starts_with(heading)) else return []
  end = lines[top..].find_where(line => line.is_empty()) else lines.size - top
  lines[top + 1..top + end].map(line => line.words().map(word => "{word}"))
}

test "each ring is reported with its radius, its lines and its cause" (walk: Walk) {
  check_rings(walk)
}

test "so is each of a thousand rings, whose roundings add up" {
  check_rings(Walk {
    start: 990,
    moves: List.filled_by(999, at => :ramp(if at % 2 == 0 { 1131 } else { 1009 })),
  })
}

fn check_rings(walk: Walk) {
  expected = walk.rings()
  rows = rows_under(write(preview_of(walk.plan())), "Ring ")
  expect rows.size == expected.size
  for index, ring in expected {
    what = match (ring.to - ring.from).sign() {
      0 => "held at {ring.to} °C for"
      1 => "heated from {ring.from} to {ring.to} °C in"
      else => "cooled from {ring.from} to {ring.to} °C in"
    }

    row = rows[index]
    expect row[0] == "{index + 1}" and row[2] == "mm" and row[4] == ring.line_text()

    // The radius is rounded to 0.01 mm, after each of a ring's one or two spans was rounded down to
    // a nanometer.
    lost = 2e-6 * F64(index + 1)
    expect row[1].to_float() is some(mm) and -0.005_001 < ring.mm - mm < 0.005_001 + lost
    expect row[5..].join(" ").cut(',').0 == "{what} {duration((ring.ends - ring.begins) * 60_000)}"
  }
}

test "each stretch outside the tiles is reported with its time, its lines and its extreme" (
  walk: Walk,
) {
  expected = walk.flags()
  report = write(preview_of(walk.plan()))
  expect report.contains(
    if walk.minutes().is_empty() {
      "\nThe firing takes no time.\n"
    } else if expected.is_empty() {
      "stays within your tiles' 1000 to 1140 °C.\n"
    } else {
      "Your tiles cover 1000 to 1140 °C. Growth outside that is unknown, and none is drawn.\n"
    }
  )

  rows = rows_under(report, "Flag ")
  expect rows.size == expected.size
  for index, flag in expected {
    time = "{clock(flag.stretch.begins * 60_000)}-{clock(flag.stretch.ends * 60_000)}"
    passed = flag.passed.sorted()
    how = if flag.is_cool {
      "cooler than any tile, down to {passed[0]}"
    } else {
      "hotter than any tile, up to {passed[passed.size - 1]}"
    }

    expect rows[index].join(" ") == "{index + 1} {time} {flag.stretch.line_text()} {how} °C"
  }
}

test "the report gives the coverage and each ring's share, as counted from the owners" (luck: u8) {
  preview = sample_preview(luck: luck)
  report = write(preview)
  reaches = preview.owners.filter_map(owner => owner?.reach)
  expect report.starts_with(
    "Coverage: {percent(reaches.size, 2840)} of the wall ({reaches.size.with_commas()} of 2,840 pixels)\n"
  )

  // The sample's rings end at 10, 11.5 and 13 mm.
  shares = [(0, 10_000_000), (10_000_000, 11_500_000), (11_500_000, 13_000_000)].map(
    ((inner, outer)) => percent(reaches.count(reach => inner <= reach < outer), 2840)
  )
  expect rows_under(report, "Ring ").map(row => row[3]) == shares

  // Crystal 0 is the seed.
  by_chance = Set.of(preview.owners.filter_map(owner => owner?.crystal)).size - 1
  expect report.contains("Crystals: {by_chance} by chance, and 1 from your 1 seed\n")
}

// What the report should say of a step's pace. The trial's tiles cover 1020 to 1120.
fn expected_notes(step: Followed, is_after_melts: Bool) -> List<Text> {
  var notes = List<Text>()
  if step.degrees.is_empty() { return notes }
  match step.programmed {
    none => notes.push("full")
    some(number) => if step.degrees.any(degree => degree.pace < number) {
      notes.push("slowed by {duration(step.length_ms() - step.degrees.size * 3_600_000 / number)}")
    }
  }

  within = step.degrees.filter(degree => 1020 <= min(degree.from, degree.to) < 1120)
  for run in within.chunks_by(degree => degree.measured is none) {
    if is_after_melts and run[0].measured is none {
      notes.push("not measured from {run[0].from} to {run[run.size - 1].to} °C")
    }
  }

  notes
}

test "the kiln's part matches a kiln that's followed a degree at a time" (trial: Trial) {
  text = trial.plan(even_paces)
  report = write(preview_of(text))
  (_, found) = report.cut_text("\n\nIn your kiln, the firing takes ")
  expect (found is not none) == text.contains("kiln")
  ending = found else return

  steps = trial.follow(even_paces)
  has_gap = steps.any(step => step.degrees.any(degree => degree.measured is none))
  total = duration(steps.sum(step => step.length_ms()))
  var expected: List<Text> = [if has_gap { "at least {total}." } else { "{total}." }]
  for index, step in steps {
    notes = expected_notes(step, not steps[index..].any(later => later.move is :melt(_)))
    if notes.is_empty() { continue }
    if expected.size == 1 { expected.push("Line Takes Pace") }
    expected.push("{step.line} {duration(step.length_ms())} {notes.join(", ")}")
  }

  expect ending.lines().map(line => line.words().list().join(" ")) == expected
}

test "a kiln that's barely slower is still called slower, though it loses no whole millisecond" {
  report = write(sample_preview("kiln cools 900 to 899 at 9998/h\nramp 800 at 9999/h"))
  expect report.ends_with("  12  under a minute  slowed by under a minute\n")
}

test "a lone tile has no stretch whose pace could change the picture" {
  text = """
    mug 22.6 mm across 40 mm tall
    tile 1000 grows 1 mm/h
    kiln heats 0 to 9 at 1/h
    start 1100
    ramp 900 at 100/h
    """
  expect write(preview_of(text)).ends_with("\n\nIn your kiln, the firing takes at least 2 h.\n")
}

test "only all of the wall is called 100% unglazed, and none is called 0%" {
  (heights, figures) = each(
    ("0 to 0.001", "<0.1% of the wall (71"),
    ("0 to 1999.5", ">99.9% of the wall (283,929"),
    ("0 to 1999.501", "100.0% of the wall (284,000"),
  )
  text = """
    mug 11.3 mm across 2000 mm tall
    tile 1000 grows 1 mm/h
    chance 0
    unglazed {heights} mm up
    start 1000
    hold 1 h
    """
  expect write(preview_of(text, 71)).lines()[2] == "Unglazed: {figures} of 284,000 pixels)"
}
