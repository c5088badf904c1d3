// The bands of the wall that the potter leaves unglazed, and the picture's rows that they take.
import ./wall { Micrometers, Wall }

// It goes all around the mug, between these heights above the foot.
pub data Band { low: Micrometers, high: Micrometers } where low < high

// The band's highest row, and the row after its lowest.
fn Band.rows(self, wall: Wall) -> (Size, Size) {
  require @high <= wall.mug.tall

  tall = wall.mug.tall
  ((tall - @high) * wall.rows / tall, ((tall - @low) * wall.rows).ceil_div(tall))
}

// For each row, from the rim down, whether any part of it is inside a band.
pub fn unglazed_rows(wall: Wall, bands: [Band]) -> List<Bool> {
  // How far down the bands that begin on each row go. With this, no row is visited once for each
  // band that overlaps it.
  var ends = List<Size>.filled(wall.rows, 0)
  for band in bands {
    (first, end) = band.rows(wall)
    ends[first] = max(ends[first], end)
  }

  var unglazed = List<Bool>(), furthest = 0
  for row, end in ends {
    furthest = max(furthest, end)
    unglazed.push(row < furthest)
  }

  unglazed
}
