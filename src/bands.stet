// The bands of the wall that the potter leaves unglazed, and the picture's rows that they take.
import ./wall { Micrometers, Wall }

// It goes all around the mug, between these heights above the foot.
pub data Band { low: Micrometers, high: Micrometers } where low < high

// Some part of the row is inside the band, and not just at its edge. The rows share the mug's
// height equally, and each height here is multiplied by their number.
pub spec fn Band.takes(self, wall: Wall, row: Int) -> Bool {
  opaque
  bottom = (wall.rows - 1 - row) * wall.mug.tall
  top = bottom + wall.mug.tall
  max(bottom, @low * wall.rows) < min(top, @high * wall.rows)
}

// Each row is unglazed just if some band takes it.
pub spec fn are_rows_of(unglazed: [Bool], wall: Wall, bands: [Band]) -> Bool {
  unglazed.size == wall.rows and every row, is_clay in unglazed {
    is_clay == any band in bands { band.takes(wall, row) }
  }
}

// The band's highest row, and the row after its lowest.
fn Band.rows(self, wall: Wall) -> (Size, Size) {
  require @high <= wall.mug.tall
  claim result.0 < result.1 <= wall.rows
  claim every row in 0..wall.rows { @takes(wall, row) == (result.0 <= row < result.1) }

  tall = wall.mug.tall
  ((tall - @high) * wall.rows / tall, ((tall - @low) * wall.rows).ceil_div(tall))
}

// For each row, from the rim down, whether any part of it is inside a band.
pub fn unglazed_rows(wall: Wall, bands: [Band]) -> List<Bool> {
  claim are_rows_of(result, wall, bands)

  // How far down the bands that begin on each row go. With this, no row is visited once for each
  // band that overlaps it.
  var ends = List<Size>.filled(wall.rows, 0)
  for at, band in bands {
    invariant every row in 0..wall.rows {
      is_reached(ends, row) == any done in bands[..at] { done.takes(wall, row) }
    }

    (first, end) = band.rows(wall)
    ends[first] = max(ends[first], end)
  }

  var unglazed = List<Bool>(), furthest = 0
  for row, end in ends {
    invariant every above in ends[..row] { above <= furthest }
    invariant furthest == 0 or ends[..row].has(furthest)

    furthest = max(furthest, end)
    unglazed.push(row < furthest)
  }

  unglazed
}

// A band that begins on this row, or above it, goes down as far as it.
spec fn is_reached(ends: [Size], row: Int) -> Bool {
  any first, end in ends { first <= row < end }
}
