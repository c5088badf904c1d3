import ./samples { small_wall }
import ./wall { Mug }

// The unglazed rows of a wall that has ten, each a millimeter tall. Row 9 is at the foot.
fn rows_for(heights: [(Int, Int)]) -> List<Int> {
  unglazed = unglazed_rows(small_wall(8, 10), heights.map(((low, high)) => Band { low, high }))
  List.filled_by(unglazed.size, row => row).filter(row => unglazed[row])
}

test "a row is unglazed if any part of it is in a band, but not if it just touches one" {
  expect rows_for([]).is_empty()
  expect rows_for([(0, 2000)]) == [8, 9]
  expect rows_for([(9000, 10_000)]) == [0]
  expect rows_for([(3000, 5000)]) == [5, 6]
  expect rows_for([(2999, 5001)]) == [4, 5, 6, 7]
  expect rows_for([(3500, 3501)]) == [6]
}

test "bands may touch, overlap or lie inside one another, in any order" {
  expect rows_for([(2000, 3000), (0, 2000)]) == [7, 8, 9]
  expect rows_for([(5000, 9000), (6000, 7000), (8000, 9000), (0, 1)]) == [1, 2, 3, 4, 9]
}

// Twelfths of the mug's height, give or take a micrometer, which are often at the edge of a row.
type Twelfths = Int where 0 <= it <= 12
type Nudge = Int where -1 <= it <= 1
type RowCount = Int where 1 <= it <= 13
data Height { twelfths: Twelfths, nudge: Nudge }

fn Height.up(self) -> Int { (@twelfths * 100 + @nudge).clamp(0, 1200) }

test "the rows match a wall that's waxed a sliver at a time" (
  rows: RowCount,
  edges: List<(Height, Height)>,
) {
  bands = edges
    .filter(((a, b)) => a.up() != b.up())
    .map(((a, b)) => Band { low: min(a.up(), b.up()), high: max(a.up(), b.up()) })

  // A micrometer is `rows` slivers, so a row is 1,200 of them.
  var waxed = List.filled(1200 * rows, false)
  for band in bands {
    for sliver in band.low * rows..band.high * rows { waxed[sliver] = true }
  }

  wall = Wall { mug: Mug { across: 1000, tall: 1200 }, columns: 8, rows }
  expect unglazed_rows(wall, bands) == waxed.chunks(1200).map(row => row.has(true)).reversed()
}
