import server/scenarios
import ./main { expect_mistake, expect_report }
import ./samples { mug_and_tiles, seeded_mug, small_wall }
import ./wall { Mug }

// The unglazed rows of a wall that has ten, each a millimeter tall. Row 9 is at the foot.
fn rows_for(heights: [(Int, Int)]) -> List<Int> {
  unglazed = unglazed_rows(small_wall(8, 10), heights.map(((low, high)) => Band { low, high }))
  List.filled_by(unglazed.size, row => row).filter(row => unglazed[row])
}

test "a row is unglazed if any part of it is in a band, but not if it just touches one" {
  expect rows_for([]).is_empty()
  expect rows_for([(0, 2000)]) == [8, 9]
  expect rows_for([(9000, 10_000)]) == [0]
  expect rows_for([(3000, 5000)]) == [5, 6]
  expect rows_for([(2999, 5001)]) == [4, 5, 6, 7]
  expect rows_for([(3500, 3501)]) == [6]
}

test "bands may touch, overlap or lie inside one another, in any order" {
  expect rows_for([(2000, 3000), (0, 2000)]) == [7, 8, 9]
  expect rows_for([(5000, 9000), (6000, 7000), (8000, 9000), (0, 1)]) == [1, 2, 3, 4, 9]
}

// Twelfths of the mug's height, give or take a micrometer, which are often at the edge of a row.
type Twelfths = Int where 0 <= it <= 12
type Nudge = Int where -1 <= it <= 1
type RowCount = Int where 1 <= it <= 13
data Height { twelfths: Twelfths, nudge: Nudge }

fn Height.up(self) -> Int { (@twelfths * 100 + @nudge).clamp(0, 1200) }

test "the rows match a wall that's waxed a sliver at a time" (
  rows: RowCount,
  edges: List<(Height, Height)>,
) {
  bands = edges
    .filter(((a, b)) => a.up() != b.up())
    .map(((a, b)) => Band { low: min(a.up(), b.up()), high: max(a.up(), b.up()) })

  // A micrometer is `rows` slivers, so a row is 1,200 of them.
  var waxed = List.filled(1200 * rows, false)
  for band in bands {
    for sliver in band.low * rows..band.high * rows { waxed[sliver] = true }
  }

  wall = Wall { mug: Mug { across: 1000, tall: 1200 }, columns: 8, rows }
  expect unglazed_rows(wall, bands) == waxed.chunks(1200).map(row => row.has(true)).reversed()
}

test "a waxed foot is reported on a third line" with scenarios {
  text = seeded_mug + """
    unglazed 0 to 10 mm up
    start 1100
    hold 2 h
    """
  stdout = """
    Coverage: 1.5% of the wall (243 of 16,000 pixels)
    Crystals: 0 by chance, and 1 from your 1 seed
    Unglazed: 10.0% of the wall (1,600 of 16,000 pixels)

    Ring    Out to  Of wall  Line  Cause
       1  12.00 mm     1.5%     8  held at 1100 °C for 2 h

    The whole firing stays within your tiles' 1000 to 1100 °C.

    The schedule ends at 1100 °C, and crystals may grow as the kiln cools. Add a `ramp` down to see that.

    """
  expect_report(text, stdout)
}

test "a crystal stops at the clay, and its rings' shares are of the whole wall" with scenarios {
  text = mug_and_tiles() + """
    chance 0
    seed 2 mm around 16 mm up
    start 1100
    hold 2 h
    ramp 1000 at 100/h
    unglazed 0 to 10 mm up
    """
  stdout = """
    Coverage: 2.0% of the wall (320 of 16,000 pixels)
    Crystals: 0 by chance, and 1 from your 1 seed
    Unglazed: 10.0% of the wall (1,600 of 16,000 pixels)

    Ring    Out to  Of wall  Line  Cause
       1  12.00 mm     1.2%     7  held at 1100 °C for 2 h
       2  16.00 mm     0.8%     8  cooled from 1100 to 1000 °C in 1 h

    The whole firing stays within your tiles' 1000 to 1100 °C.

    """
  expect_report(text, stdout)
}

test "bands that overlap are counted once" with scenarios {
  text = "unglazed 94 to 100 mm up\n" + seeded_mug + """
    unglazed 4 to 8 mm up
    unglazed 0 to 6 mm up
    start 1100
    hold 50 h
    """
  stdout = """
    Coverage: 85.0% of the wall (13,600 of 16,000 pixels)
    Crystals: 0 by chance, and 1 from your 1 seed
    Unglazed: 15.0% of the wall (2,400 of 16,000 pixels)

    Ring     Out to  Of wall  Line  Cause
       1  300.00 mm    85.0%    10  held at 1100 °C for 50 h

    The whole firing stays within your tiles' 1000 to 1100 °C.

    The schedule ends at 1100 °C, and crystals may grow as the kiln cools. Add a `ramp` down to see that.

    """
  expect_report(text, stdout)
}

test "a thin band takes a whole row, and a seed on that row doesn't start" with scenarios {
  text = mug_and_tiles() + """
    chance 0
    seed 100 mm around 30 mm up
    seed 200 mm around 71 mm up
    unglazed 70.1 to 70.2 mm up
    start 1100
    hold 2 h
    """
  stdout = """
    Coverage: 1.5% of the wall (243 of 16,000 pixels)
    Crystals: 0 by chance, and 1 from your 2 seeds
    Unglazed: 1.3% of the wall (200 of 16,000 pixels)

    Ring    Out to  Of wall  Line  Cause
       1  12.00 mm     1.5%     9  held at 1100 °C for 2 h

    The whole firing stays within your tiles' 1000 to 1100 °C.

    The schedule ends at 1100 °C, and crystals may grow as the kiln cools. Add a `ramp` down to see that.

    """
  expect_report(text, stdout)
}

test "with no glaze left, the rings are still listed" with scenarios {
  text = mug_and_tiles() + """
    chance 50
    seed 100 mm around 50 mm up
    unglazed 0 to 40 mm up
    unglazed 40 to 100 mm up
    start 1100
    hold 2 h
    """
  stdout = """
    Coverage: 0.0% of the wall (0 of 16,000 pixels)
    Crystals: 0 by chance, and 0 from your 1 seed
    Unglazed: 100.0% of the wall (16,000 of 16,000 pixels)

    Ring    Out to  Of wall  Line  Cause
       1  12.00 mm     0.0%     9  held at 1100 °C for 2 h

    The whole firing stays within your tiles' 1000 to 1100 °C.

    The schedule ends at 1100 °C, and crystals may grow as the kiln cools. Add a `ramp` down to see that.

    """
  expect_report(text, stdout)
}

test "a band above the rim exits with 1" with scenarios {
  text = "# The lip is waxed.\nunglazed 95 to 100.001 mm up\n{mug_and_tiles()}start 1100\nhold 2 h"
  stderr = "glaze: plan:2: this band ends above the rim, which is 100 mm up\n"
  expect_mistake(text, stderr)
}

test "a band with no height exits with 1" with scenarios {
  text = mug_and_tiles() + """
    unglazed 0 to 8 mm up
    unglazed 30 to 30 mm up
    start 1100
    hold 2 h
    """
  stderr = "glaze: plan:5: a band's first height has to be below its second\n"
  expect_mistake(text, stderr)
}
