// The warnings are checked as the potter reads them, in the report.
import server/scenarios
import ./main { expect_report }
import ./report
import ./samples { preview_of, sample_preview, seeded_mug }
import ./warning_model { Sketch }

// The report on the seeded mug. `lines` begin on line 6.
fn seeded_report(lines: Str) -> Text { report.write(preview_of(seeded_mug + lines, 200)) }

// All three warnings together.

test "each warning appears just when its rule says, after the flags and one blank line" (
  sketch: Sketch,
) {
  // The parts are the summary, the rings, the flags, any warnings, and the kiln's if it's measured.
  parts = report.write(sketch.preview()).trim_suffix("\n").split_text("\n\n").map(part => "{part}")
  expected = sketch.warnings()
  expect parts[3..parts.size - if sketch.has_slow_kiln { 1 } else { 0 }]
    == if expected.is_empty() { [] } else { [expected.join("\n")] }
}

test "a sound schedule with tiles that grow nothing gets no warning" with scenarios {
  text = seeded_mug + """
    tile 20 grows 0 mm/h
    tile 980 grows 0 mm/h
    tile 1150 grows 0 mm/h
    start 20
    ramp 100 at 80/h
    hold 1 h
    ramp 1170 at 200/h
    melt 1270 at 100/h
    hold 12 min
    ramp 1050 at 300/h
    hold 1 h
    ramp 1149 at 300/h
    ramp 980 at 100/h
    """
  stdout = """
    Coverage: 1.7% of the wall (269 of 16,000 pixels)
    Crystals: 0 by chance, and 1 from your 1 seed

    Ring    Out to  Of wall  Line  Cause
       1   1.33 mm    <0.1%    15  cooled from 1150 to 1050 °C in 20 min
       2   5.33 mm     0.3%    16  held at 1050 °C for 1 h
       3   6.67 mm     0.2%    17  heated from 1050 to 1149 °C in 20 min
       4  12.37 mm     1.2%    18  cooled from 1149 to 980 °C in 1 h 41 min

    Your tiles cover 20 to 1150 °C. Growth outside that is unknown, and none is drawn.
    Flag       Time   Line  Temperature
       1  7:15-8:57  12-15  hotter than any tile, up to 1270 °C

    """
  expect_report(text, stdout)
}

test "all three warnings come in order" with scenarios {
  text = seeded_mug + """
    start 20
    melt 1270 at 150/h
    ramp 1080 at 300/h
    hold 3 h
    melt 1090 at 300/h
    hold 1 h
    ramp 1120 at 300/h
    """
  stdout = """
    Coverage: 0.4% of the wall (57 of 16,000 pixels)
    Crystals: 0 by chance, and 1 from your 1 seed

    Ring   Out to  Of wall  Line  Cause
       1  5.60 mm     0.3%    11  held at 1090 °C for 1 h
       2  5.79 mm    <0.1%    12  heated from 1090 to 1100 °C in 2 min

    Your tiles cover 1000 to 1100 °C. Growth outside that is unknown, and none is drawn.
    Flag         Time  Line  Temperature
       1    0:00-6:32     7  cooler than any tile, down to 20 °C
       2    7:12-8:54   7-8  hotter than any tile, up to 1270 °C
       3  13:02-13:06    12  hotter than any tile, up to 1120 °C

    Line 10 is a `melt`, so all that grew before it is gone.
    Line 12 heats to 1120 °C, which may melt what has grown. If so, write it as `melt`.
    The schedule ends at 1120 °C, and crystals may grow as the kiln cools. Add a `ramp` down to see that.

    """
  expect_report(text, stdout)
}

// A stray melt.

test "a melt at the end leaves no rings" with scenarios {
  text = seeded_mug + """
    start 1100
    hold 2 h
    melt 1200 at 100/h
    """
  stdout = """
    Coverage: 0.0% of the wall (0 of 16,000 pixels)
    Crystals: 0 by chance, and 0 from your 1 seed

    No rings: nothing grows after the last `melt`.

    Your tiles cover 1000 to 1100 °C. Growth outside that is unknown, and none is drawn.
    Flag       Time  Line  Temperature
       1  2:00-3:00     8  hotter than any tile, up to 1200 °C

    Line 8 is a `melt`, so all that grew before it is gone.
    The schedule ends at 1200 °C, and crystals may grow as the kiln cools. Add a `ramp` down to see that.

    """
  expect_report(text, stdout)
}

test "a melt at full that goes nowhere is named, and so is a step that's slowed before it"
    with scenarios {
  text = seeded_mug + """
    degrees C
    unglazed 55 to 56 mm up
    kiln cools 1060 to 1000 at 60/h
    start 1100
    ramp 1050 at 100/h
    hold 60 min
    melt 1050 at full
    hold 120 min
    ramp 950 at 100/h
    """
  stdout = """
    Coverage: 1.0% of the wall (161 of 16,000 pixels)
    Crystals: 0 by chance, and 1 from your 1 seed
    Unglazed: 1.3% of the wall (200 of 16,000 pixels)

    Ring    Out to  Of wall  Line  Cause
       1   8.00 mm     0.7%    13  held at 1050 °C for 2 h
       2  10.50 mm     0.4%    14  cooled from 1050 to 1000 °C in 50 min

    Your tiles cover 1000 to 1100 °C. Growth outside that is unknown, and none is drawn.
    Flag       Time  Line  Temperature
       1  4:24-4:54    14  cooler than any tile, down to 950 °C

    Line 12 is a `melt`, so all that grew before it is gone.

    In your kiln, the firing takes at least 4 h 54 min.
    Line       Takes  Pace
      10      34 min  slowed by 4 min
      14  1 h 20 min  slowed by 20 min

    """
  expect_report(text, stdout)
}

test "a stray melt is named, though the kiln stays within the tiles after it" {
  printed = seeded_report("""
    start 20
    melt 1270 at 150/h
    ramp 1080 at 300/h
    hold 3 h
    melt 1090 at 300/h
    hold 1 h
    """)
  expect printed.contains("5.60 mm")
  expect printed.contains("\n\nLine 10 is a `melt`, so all that grew before it is gone.\n")
}

test "a melt only takes away a stretch that would have grown a nanometer" {
  // At 1 micrometer an hour, that takes 0.06 minutes.
  (minutes, is_named) = each(("0.059", false), ("0.06", true))
  lines = "tile 900 grows 0.001 mm/h\nstart 900\nhold {minutes} min\nmelt 900 at full"
  expect seeded_report(lines).contains("Line 9 is a `melt`") == is_named
}

test "where the rate rounds to 0, a melt takes nothing away, but the schedule still ends hot" {
  text = """
    mug 8 mm across 12 mm tall
    tile 20 grows 0 mm/h
    tile 1050 grows 1 mm/h
    start 21
    hold 1 h
    melt 21 at full
    ramp 20 at 100/h
    ramp 21 at 100/h
    """
  printed = report.write(preview_of(text))
  expect printed.contains("No rings: nothing grows after the last `melt`.")
  expect printed.contains("1050 °C.\n\nThe schedule ends at 21 °C,")
}

// A peak that may melt what has grown.

test "a peak on a tile that grows nothing may melt, and the schedule ends hot" with scenarios {
  text = seeded_mug + """
    tile 1270 grows 0 mm/h
    start 20
    ramp 1270 at 100/h
    ramp 1080 at 300/h
    hold 1 h
    """
  stdout = """
    Coverage: 2.9% of the wall (464 of 16,000 pixels)
    Crystals: 0 by chance, and 1 from your 1 seed

    Ring    Out to  Of wall  Line  Cause
       1   9.10 mm     0.9%     8  heated from 1000 to 1270 °C in 2 h 42 min
       2  11.17 mm     0.5%     9  cooled from 1270 to 1080 °C in 38 min
       3  16.37 mm     1.6%    10  held at 1080 °C for 1 h

    Your tiles cover 1000 to 1270 °C. Growth outside that is unknown, and none is drawn.
    Flag       Time  Line  Temperature
       1  0:00-9:48     8  cooler than any tile, down to 20 °C

    Line 8 heats to 1270 °C, which may melt what has grown. If so, write it as `melt`.
    The schedule ends at 1080 °C, and crystals may grow as the kiln cools. Add a `ramp` down to see that.

    """
  expect_report(text, stdout)
}

test "the hottest climb is named, and the last of equals" with scenarios {
  text = seeded_mug + """
    start 1100
    hold 3 h
    ramp 1101 at 300/h
    ramp 1050 at 300/h
    ramp 1270 at 300/h
    ramp 1080 at 300/h
    ramp 1200 at 300/h
    ramp 1270 at 100/h
    ramp 1080 at 300/h
    ramp 1150 at 300/h
    ramp 1000 at 100/h
    """
  stdout = """
    Coverage: 6.8% of the wall (1,084 of 16,000 pixels)
    Crystals: 0 by chance, and 1 from your 1 seed

    Ring    Out to  Of wall  Line  Cause
       1  18.00 mm     3.5%     7  held at 1100 °C for 3 h
       2  18.83 mm     0.3%     9  cooled from 1100 to 1050 °C in 10 min, after flag 1
       3  19.67 mm     0.4%    10  heated from 1050 to 1100 °C in 10 min
       4  20.04 mm     0.1%    11  cooled from 1100 to 1080 °C in 4 min, after flag 2
       5  20.41 mm     0.2%    12  heated from 1080 to 1100 °C in 4 min
       6  20.79 mm     0.2%    14  cooled from 1100 to 1080 °C in 4 min, after flag 3
       7  21.16 mm     0.2%    15  heated from 1080 to 1100 °C in 4 min
       8  25.16 mm     2.0%    16  cooled from 1100 to 1000 °C in 1 h, after flag 4

    Your tiles cover 1000 to 1100 °C. Growth outside that is unknown, and none is drawn.
    Flag       Time   Line  Temperature
       1  3:00-3:00    8-9  hotter than any tile, up to 1101 °C
       2  3:20-4:28  10-11  hotter than any tile, up to 1270 °C
       3  4:36-6:12  12-14  hotter than any tile, up to 1270 °C
       4  6:20-7:00  15-16  hotter than any tile, up to 1150 °C

    Line 13 heats to 1270 °C, which may melt what has grown. If so, write it as `melt`.

    """
  expect_report(text, stdout)
}

test "a peak that's the last step is named, and an earlier overshoot isn't" {
  printed = seeded_report("""
    start 1100
    hold 3 h
    ramp 1101 at 300/h
    ramp 1050 at 300/h
    ramp 1270 at 300/h
    """)
  expect printed.contains("\nLine 10 heats to 1270 °C,") and printed.count("may melt") == 1
}

test "a climb to the peak is only warned of if it's a ramp that follows the first ring" {
  expect not report.write(sample_preview()).contains("may melt")
  expect report.write(sample_preview("ramp 1270 at 100/h")).ends_with("""

    Line 11 heats to 1270 °C, which may melt what has grown. If so, write it as `melt`.
    The schedule ends at 1270 °C, and crystals may grow as the kiln cools. Add a `ramp` down to see that.

    """)
}

test "the warning names the ramp to the peak, and not a hold there" {
  expect report.write(sample_preview("ramp 1270 at 100/h\nhold 1 h"))
    .contains("\nLine 11 heats to 1270 °C,")
}

// A hot end.

test "one degree above the growing range's cool end is still hot" with scenarios {
  text = seeded_mug + """
    tile 980 grows 0 mm/h
    tile 20 grows 0 mm/h
    kiln cools 1100 to 900 at 100/h
    start 1100
    hold 2 h
    ramp 981 at full
    """
  stdout = """
    Coverage: 2.8% of the wall (449 of 16,000 pixels)
    Crystals: 0 by chance, and 1 from your 1 seed

    Ring    Out to  Of wall  Line  Cause
       1  12.00 mm     1.5%    10  held at 1100 °C for 2 h
       2  16.20 mm     1.3%    11  cooled from 1100 to 981 °C in 1 h 11 min

    The whole firing stays within your tiles' 20 to 1100 °C.

    The schedule ends at 981 °C, and crystals may grow as the kiln cools. Add a `ramp` down to see that.

    In your kiln, the firing takes 3 h 11 min.
    Line       Takes  Pace
      11  1 h 11 min  full

    """
  expect_report(text, stdout)
}

test "a schedule that ends hot is called out, until it's cooled" {
  hot = seeded_report("start 1100\nhold 2 h")
  expect hot.contains("12.00 mm")
    and hot.ends_with(
      "\n\nThe schedule ends at 1100 °C, and crystals may grow as the kiln cools. Add a `ramp` down to see that.\n"
    )

  cooled = seeded_report("start 1100\nhold 2 h\nramp 1000 at 100/h")
  expect cooled.contains("16.00 mm") and not cooled.contains("The schedule ends")
}

test "the report says that the schedule ends hot just when cooling would grow more" (
  sketch: Sketch,
) {
  as_written = sketch.preview()
  is_warned = report.write(as_written).contains("The schedule ends at")
  if sketch.preview(["ramp 0 at 100/h"]).firing.reach() > as_written.firing.reach() {
    expect is_warned
  } else if is_warned {
    // A lone tile gives no rates for a ramp to grow at, and the rate at 21 can round to 0.
    expect sketch.tiles().size == 1 or sketch.temperatures().last() == 21
  }
}
