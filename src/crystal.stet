// One crystal, as it would grow with nothing in its way: a fan of fibers that gather into petals.
import math { pi }
import shading
import ./wall { Offset, Pixel, Wall }

// Chooses a crystal's petals and fibers.
pub type Shape = Int where 0 <= it < 1 << 30

// `born` is the firing's reach at the moment that the crystal starts.
pub data Crystal { center: Pixel, born: Size, shape: Shape }

// The firing's reach at the moment that a fiber would get this far from the center.
pub fn Crystal.reach_needed(self, wall: Wall, offset: Offset) -> Size {
  // No fiber outruns the measured rate.
  claim result >= @born + wall.distance(offset)

  distance = wall.distance(offset)
  delay = (F64(distance) * @lag(offset.turn())).to_int(0) else panic("a lag is never negative")
  @born + distance + delay
}

// A potter measures a crystal out to its longest fibers, so the others can only lag behind.
const petal_lag = 0.22
const bundle_lag = 0.035
const fiber_lag = 0.04
pub const max_lag = petal_lag + bundle_lag + fiber_lag

// How much longer than the measured rate says a fiber takes, as a share of that time.
pub fn Crystal.lag(self, turn: F64) -> F64 {
  petal_lag * @notch(turn) + bundle_lag * @ripple(turn, 61) + fiber_lag * @ripple(turn, 283)
}

// 0 along the middle of a petal, and up to 1 in the notch between two.
pub fn Crystal.notch(self, turn: F64) -> F64 {
  petals = 5 + @shape % 5
  phase = turn * F64(petals) + @dice(0) + 0.7 * @ripple(turn, 4)
  depth = 0.5 + 0.5 * @ripple(turn, 7)
  depth * (1.0 - (phase * pi).sin().abs().sqrt())
}

// Smooth noise from 0 to 1, which has `bumps` values in a turn and joins up with itself.
pub fn Crystal.ripple(self, turn: F64, bumps: Int) -> F64 {
  require 1 <= bumps < 1 << 12

  position = (turn + @dice(bumps)) * F64(bumps)
  bump = position.floor().to_int() else panic("a turn is finite")
  past = position - F64(bump)
  first = @dice((bumps << 12) + bump.floor_mod(bumps))
  second = @dice((bumps << 12) + (bump + 1).floor_mod(bumps))
  first + (second - first) * past * past * (3.0 - 2.0 * past)
}

// A number from 0 to 1 that depends only on the crystal's shape and the key.
// `random` reads only 32 bits of its seed, so the two are mixed, and not put side by side.
fn Crystal.dice(self, key: Int) -> F64 { F64(shading.random(@shape + key * 2_654_435_761)) }
