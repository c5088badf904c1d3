import server/scenarios
import ./main { expect_mistake, expect_report }
import ./samples { mug_and_tiles }

// The ends of each gap, for a kiln whose cooling is measured from 50 to 40 and from 30 to 10.
fn gaps_between(from: Temperature, to: Temperature) -> List<(Int, Int)> {
  var kiln = Kiln.new()
  expect kiln.measure(50, 40, 100) and kiln.measure(30, 20, 100) and kiln.measure(20, 10, 60)
  kiln.gaps(from, to).map(gap => (gap.from, gap.to))
}

test "gaps are unbroken, in the order fired, and end where the ramp does" {
  expect gaps_between(3000, 0) == [(3000, 50), (40, 30), (10, 0)]
  expect gaps_between(35, 9) == [(35, 30), (10, 9)]
  expect gaps_between(0, 3000) == [(0, 3000)]
}

test "a way that's all measured, or that goes nowhere, has no gap" {
  expect gaps_between(30, 10).is_empty() and gaps_between(35, 35).is_empty()
}

// Six lines, with a faster glaze than the seeded mug's.
const shorter_mug =
  mug_and_tiles(tall_mm: 90, hot_rate: 7) + "degrees C\nchance 0\nseed 5 mm around 45 mm up\n"

test "a whole firing goes at the kiln's measured paces" with scenarios {
  text = mug_and_tiles(tall_mm: 90, hot_rate: 7) + """
    degrees C
    chance 2
    seed 5 mm around 45 mm up
    seed 120 mm around 40 mm up
    kiln heats 1100 to 1280 at 90/h
    kiln cools 1280 to 1120 at 480/h
    kiln cools 1120 to 1060 at 240/h
    kiln cools 1060 to 900 at 120/h
    kiln heats 20 to 1100 at 200/h
    start 20
    melt 1280 at 150/h
    hold 10 min
    ramp 1080 at full
    hold 120 min
    ramp 1010 at 9999/h
    hold 30 min
    ramp 1070 at 200/h
    hold 60 min
    ramp 600 at 100/h
    """
  stdout = """
    Coverage: 59.5% of the wall (8,574 of 14,400 pixels)
    Crystals: 21 by chance, and 2 from your 2 seeds

    Ring    Out to  Of wall  Line  Cause
       1   0.54 mm    <0.1%    16  cooled from 1100 to 1080 °C in 5 min
       2  12.54 mm    12.0%    17  held at 1080 °C for 2 h
       3  14.56 mm     5.4%    18  cooled from 1080 to 1010 °C in 30 min
       4  15.81 mm     4.0%    19  held at 1010 °C for 30 min
       5  17.01 mm     4.0%    20  heated from 1010 to 1070 °C in 18 min
       6  22.51 mm    22.7%    21  held at 1070 °C for 1 h
       7  25.14 mm    11.6%    22  cooled from 1070 to 1000 °C in 42 min

    Your tiles cover 1000 to 1100 °C. Growth outside that is unknown, and none is drawn.
    Flag         Time   Line  Temperature
       1    0:00-6:32     14  cooler than any tile, down to 20 °C
       2    7:12-9:47  14-16  hotter than any tile, up to 1280 °C
       3  14:52-18:52     22  cooler than any tile, down to 600 °C

    In your kiln, the firing takes at least 18 h 52 min.
    Line       Takes  Pace
      14  9 h 12 min  slowed by 48 min
      16      30 min  full
      18      30 min  slowed by 30 min

    """
  expect_report(text, stdout)
}

test "a ramp that's slowed part of the way is still one ring" with scenarios {
  text = shorter_mug + """
    start 1100
    ramp 1000 at 120/h
    hold 60 min
    kiln cools 1040 to 1000 at 40/h
    kiln cools 1100 to 1040 at 300/h
    """
  stdout = """
    Coverage: 0.7% of the wall (100 of 14,400 pixels)
    Crystals: 0 by chance, and 1 from your 1 seed

    Ring   Out to  Of wall  Line  Cause
       1  5.75 mm     0.4%     8  cooled from 1100 to 1000 °C in 1 h 30 min
       2  7.75 mm     0.3%     9  held at 1000 °C for 1 h

    The whole firing stays within your tiles' 1000 to 1100 °C.

    In your kiln, the firing takes 2 h 30 min.
    Line       Takes  Pace
       8  1 h 30 min  slowed by 40 min

    """
  expect_report(text, stdout)
}

test "an equal pace isn't slower, and with no rows there's no heading" with scenarios {
  text = shorter_mug + """
    kiln cools 1100 to 1000 at 100/h
    start 1100
    ramp 1100 at full
    ramp 1000 at 100/h
    hold 30 min
    """
  stdout = """
    Coverage: 0.4% of the wall (53 of 14,400 pixels)
    Crystals: 0 by chance, and 1 from your 1 seed

    Ring   Out to  Of wall  Line  Cause
       1  4.50 mm     0.3%    10  cooled from 1100 to 1000 °C in 1 h
       2  5.50 mm     0.1%    11  held at 1000 °C for 30 min

    The whole firing stays within your tiles' 1000 to 1100 °C.

    In your kiln, the firing takes 1 h 30 min.

    """
  expect_report(text, stdout)
}

test "each unmeasured stretch within the tiles is named, in the order fired" with scenarios {
  text = """
    mug 80 mm across 90 mm tall
    degrees F
    chance 0
    tile 1850 grows 2 mm/h
    tile 2050 grows 6 mm/h
    seed 5 mm around 45 mm up
    kiln cools 2000 to 1950 at 100/h
    kiln cools 1950 to 1900 at 50/h
    start 2100
    ramp 1800 at 600/h
    ramp 2100 at 300/h
    """
  stdout = """
    Coverage: 1.0% of the wall (139 of 14,400 pixels)
    Crystals: 0 by chance, and 1 from your 1 seed

    Ring   Out to  Of wall  Line  Cause
       1  6.42 mm     0.5%    10  cooled from 2050 to 1850 °F in 1 h 40 min
       2  9.08 mm     0.5%    11  heated from 1850 to 2050 °F in 40 min, after flag 2

    Your tiles cover 1850 to 2050 °F. Growth outside that is unknown, and none is drawn.
    Flag       Time   Line  Temperature
       1  0:00-0:05     10  hotter than any tile, up to 2100 °F
       2  1:45-2:00  10-11  cooler than any tile, down to 1800 °F
       3  2:40-2:50     11  hotter than any tile, up to 2100 °F

    Line 11 heats to 2100 °F, which may melt what has grown. If so, write it as `melt`.
    The schedule ends at 2100 °F, and crystals may grow as the kiln cools. Add a `ramp` down to see that.

    In your kiln, the firing takes at least 2 h 50 min.
    Line       Takes  Pace
      10  1 h 50 min  slowed by 1 h 20 min, not measured from 2050 to 2000 °F, not measured from 1900 to 1850 °F
      11         1 h  not measured from 1850 to 2050 °F

    """
  expect_report(text, stdout)
}

test "with no kiln line, a ramp goes as programmed and the report has no more parts"
    with scenarios {
  text = shorter_mug + """
    start 1100
    ramp 1020 at 9999/h
    hold 120 min
    """
  stdout = """
    Coverage: 0.4% of the wall (63 of 14,400 pixels)
    Crystals: 0 by chance, and 1 from your 1 seed

    Ring   Out to  Of wall  Line  Cause
       1  0.04 mm    <0.1%     8  cooled from 1100 to 1020 °C in under a minute
       2  6.04 mm     0.4%     9  held at 1020 °C for 2 h

    The whole firing stays within your tiles' 1000 to 1100 °C.

    The schedule ends at 1020 °C, and crystals may grow as the kiln cools. Add a `ramp` down to see that.

    """
  expect_report(text, stdout)
}

test "a step at full with no measured pace exits with 1" with scenarios {
  text = shorter_mug + """
    kiln cools 1100 to 1065 at 300/h
    kiln cools 1035 to 1020 at 200/h
    kiln heats 1000 to 1100 at 200/h
    start 1100
    ramp 1000 at full
    """
  stderr = "glaze: plan:11: to go at full, this step needs a `kiln cools` line from 1065 to 1035\n"
  expect_mistake(text, stderr)
}

test "a kiln line that overlaps another exits with 1" with scenarios {
  text = shorter_mug + """
    kiln cools 1100 to 1040 at 300/h
    kiln heats 1000 to 1100 at 200/h
    kiln cools 1041 to 900 at 150/h
    start 1100
    hold 60 min
    """
  stderr = "glaze: plan:9: this overlaps an earlier `kiln cools` line\n"
  expect_mistake(text, stderr)
}

test "a backward kiln line exits with 1" with scenarios {
  text = shorter_mug + """
    kiln cools 1000 to 1100 at 200/h
    start 1100
    hold 60 min
    """
  stderr = "glaze: plan:7: `kiln cools` has to run from a hotter temperature to a cooler one\n"
  expect_mistake(text, stderr)
}
