// Draws the ruler along the unrolled wall, in the millimeters that a `seed` line takes.
import markup
import ./wall { Mug }

// The marks below and to the left of a wall that's drawn this size.
pub fn marks(mug: Mug, width: F64, height: F64) -> List<Html> {
  per_mm = width * 1000.0 / F64(mug.circumference())
  var parts = List<Html>()
  step = round_step(50.0 / per_mm)
  for mm in 0..=mug.circumference() / 1000 by step {
    x = (F64(mm) * per_mm).round()
    parts.push("<text x='{x}' y='{height + 20.0}' text-anchor='middle'>{mm}</text>")
    parts.push("<rect x='{x}' y='{height}' width='1' height='5'/>")
  }

  for mm in 0..=mug.tall / 1000 by step {
    y = (height - F64(mm) * per_mm).round()
    parts.push("<text x='-9' y='{y + 4.0}' text-anchor='end'>{mm}</text>")
    parts.push("<rect x='-5' y='{y}' width='5' height='1'/>")
  }

  parts
}

// The first of 1, 2, 5, 10, 20, 50 and so on that's at least `least`.
pub fn round_step(least: F64) -> Int {
  var power = 1
  loop {
    for step in [power, 2 * power, 5 * power] {
      if F64(step) >= least { return step }
    }

    power *= 10
  }
}
