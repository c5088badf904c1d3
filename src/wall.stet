// The mug's wall, unrolled into square pixels. Its left and right edges are joined at the seam.
import math { pi }

pub type Micrometers = Int where 0 <= it <= 10_000_000
pub type MugSize = Int where 1000 <= it <= 2_000_000  // In micrometers.

// A cylinder. `across` is its diameter.
pub data Mug { across: MugSize, tall: MugSize }

// A point on the mug, measured to the right from the seam and up from the foot.
pub data Spot { around: Micrometers, up: Micrometers }

pub fn Mug.circumference(self) -> Micrometers {
  claim never panics
  claim (result * 1_000_000 - @across * 3_141_593).abs() <= 2_000_000

  (F64(@across) * pi).round().to_int() else panic("a mug's size is finite")
}

pub fn Mug.has(self, spot: Spot) -> Bool { spot.around <= @circumference() and spot.up <= @tall }

pub type Columns = Int where 8 <= it <= 20_000

// Each pixel takes up to about 40 bytes while the picture is made.
pub const max_pixels = 40_000_000

// Pixels are numbered as a page is read, from the rim at the left of the picture.
pub type Pixel = Size

pub data Wall { mug: Mug, columns: Columns, rows: Int } where 1 <= rows <= max_pixels

// Returns none if the wall would have more than `max_pixels`.
pub fn Wall.of(mug: Mug, columns: Columns) -> Wall? {
  claim if result is some(wall) {
    wall.mug == mug and wall.columns == columns and wall.is_square()
  }

  around = mug.circumference()
  rows = max((mug.tall * columns + around / 2) / around, 1)
  if rows * columns > max_pixels { return none }
  Wall { mug, columns, rows }
}

// The rows make up the mug's height to within half a pixel, unless it's too short for even one.
pub spec fn Wall.is_square(self) -> Bool {
  excess = @rows * @mug.circumference() - @mug.tall * @columns
  2 * excess.abs() <= @mug.circumference() or (@rows == 1 and excess > 0)
}

pub fn Wall.size(self) -> Size { @columns * @rows }
pub fn Wall.column_of(self, pixel: Pixel) -> Size { pixel % @columns }
pub fn Wall.row_of(self, pixel: Pixel) -> Size { pixel / @columns }

// The side of one pixel, in nanometers.
pub fn Wall.pixel_nm(self) -> Size {
  claim result * @columns <= @mug.circumference() * 1000 < (result + 1) * @columns
  claim result >= 150

  @mug.circumference() * 1000 / @columns
}

pub fn Wall.pixel_at(self, spot: Spot) -> Pixel {
  require @mug.has(spot)
  claim @is_under(result, spot)

  // A full turn is back at the seam, and the foot's own edge is in the last row.
  column = spot.around * @columns / @mug.circumference() % @columns
  row = min((@mug.tall - spot.up) * @rows / @mug.tall, @rows - 1)
  row * @columns + column
}

// The spot is inside this pixel of the wall, or on its edge.
pub spec fn Wall.is_under(self, pixel: Pixel, spot: Spot) -> Bool {
  opaque
  turn = @mug.circumference()
  around = if spot.around == turn { 0 } else { spot.around }
  column = pixel % @columns
  row = pixel / @columns
  row < @rows
    and column * turn <= around * @columns <= (column + 1) * turn
    and row * @mug.tall <= (@mug.tall - spot.up) * @rows <= (row + 1) * @mug.tall
}

pub type Side = left | right | above | below

// The pixel that touches this one. There's none past the rim or the foot.
pub fn Wall.beside(self, pixel: Pixel, side: Side) -> Pixel? {
  require pixel < @size()
  claim if result is some(next) { next < @size() }

  // The seam is never an edge: it joins each row's last pixel to its first.
  claim if side == :right {
    result is some(next)
      and @row_of(next) == @row_of(pixel)
      and @column_of(next) == (@column_of(pixel) + 1) % @columns
  }

  claim if side == :left {
    result is some(next)
      and @row_of(next) == @row_of(pixel)
      and (@column_of(next) + 1) % @columns == @column_of(pixel)
  }

  // Only the rim and the foot are edges.
  claim if side == :above {
    result == if @row_of(pixel) == 0 { none } else { pixel - @columns }
  }

  claim if side == :below {
    result == if @row_of(pixel) == @rows - 1 { none } else { pixel + @columns }
  }

  match side {
    :left => if @column_of(pixel) == 0 { pixel + @columns - 1 } else { pixel - 1 }
    :right => if @column_of(pixel) == @columns - 1 { pixel + 1 - @columns } else { pixel + 1 }
    :above => if pixel < @columns { none } else { pixel - @columns }
    :below => if pixel + @columns >= @size() { none } else { pixel + @columns }
  }
}

// 1 if a step to this side crosses the seam to the right on its way `to` a pixel, and -1 if it
// crosses to the left.
pub fn Wall.laps_in_step(self, side: Side, to: Pixel) -> Int {
  // Counting the lap makes a step across the seam one pixel long, like any other.
  claim every from in 0..@size() {
    if @beside(from, side) == to {
      @offset(from, to, result).is_a_step_past(Offset { right: 0, down: 0 }, side)
    }
  }

  match side {
    :right if @column_of(to) == 0 => 1
    :left if @column_of(to) == @columns - 1 => -1
    else => 0
  }
}

// A way from one pixel to another, in pixels. It may go more than halfway around the mug.
pub data Offset { right: Int, down: Int }

// The way that crosses the seam `laps` more times to the right than to the left.
pub fn Wall.offset(self, from: Pixel, to: Pixel, laps: Int) -> Offset {
  claim (@column_of(from) + result.right).floor_mod(@columns) == @column_of(to)
  claim @row_of(from) + result.down == @row_of(to)

  Offset {
    right: @column_of(to) + laps * @columns - @column_of(from),
    down: @row_of(to) - @row_of(from),
  }
}

pub spec fn Offset.is_a_step_past(self, before: Offset, side: Side) -> Bool {
  match side {
    :left => @right == before.right - 1 and @down == before.down
    :right => @right == before.right + 1 and @down == before.down
    :above => @right == before.right and @down == before.down - 1
    :below => @right == before.right and @down == before.down + 1
  }
}

pub fn Offset.length(self) -> F64 { F64(@right * @right + @down * @down).sqrt() }

// The direction, as a share of a full turn, from 0 to 1.
pub fn Offset.turn(self) -> F64 { F64(@down).atan2(F64(@right)) / (2.0 * pi) + 0.5 }

// The length of an offset in nanometers, rounded up.
pub fn Wall.distance(self, offset: Offset) -> Size {
  (offset.length() * F64(@pixel_nm())).ceil().to_int() else panic("a distance is finite")
}
