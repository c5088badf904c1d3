// The fastest that the potter has measured her kiln to heat and to cool.
import ./tiles { Temperature }

pub type DegreesPerHour = Int where 1 <= it <= 100_000

pub type Direction = heats | cools

pub fn direction_of(from: Int, to: Int) -> Direction {
  claim (result == :heats) == (from < to)

  if from < to { :heats } else { :cools }
}

// Each pace is for one degree of the scale, which is named by its cooler end.
pub type Kiln { paces: Map<(Direction, Int), DegreesPerHour> }

pub fn Kiln.new() -> Kiln {
  claim every direction: Direction, degree: Int { result.fastest(direction, degree) is none }

  Kiln { paces: Map() }
}

pub fn Kiln.is_unmeasured(self) -> Bool { @paces.is_empty() }

// The measured pace between `degree` and `degree + 1`.
pub fn Kiln.fastest(self, direction: Direction, degree: Int) -> DegreesPerHour? {
  @paces.get((direction, degree))
}

// Records the pace on the way from `from` to `to`. Returns false if some of that way has one
// already.
pub fn Kiln.measure(edit self, from: Temperature, to: Temperature, pace: DegreesPerHour) -> Bool {
  claim result == every degree in min(from, to)..max(from, to) {
    (old self).fastest(direction_of(from, to), degree) is none
  }

  // The pace holds in that direction only, and between those temperatures only.
  claim every way: Direction, degree: Int {
    if result and way == direction_of(from, to) and min(from, to) <= degree < max(from, to) {
      @fastest(way, degree) == pace
    } else {
      @fastest(way, degree) == (old self).fastest(way, degree)
    }
  }

  direction = direction_of(from, to)
  for degree in min(from, to)..max(from, to) {
    if @fastest(direction, degree) is not none { return false }
  }

  for degree in min(from, to)..max(from, to) { @paces[(direction, degree)] = pace }
  true
}

// A ramp's pace as it's programmed, and as the kiln really keeps it.
pub data Pace { programmed: DegreesPerHour, actual: DegreesPerHour }

// How far a ramp gets from `from` toward `to` before its true pace changes, and that pace.
pub fn Kiln.steady_run(
  self,
  from: Temperature,
  to: Temperature,
  programmed: DegreesPerHour,
) -> (Temperature, Pace) {
  require from != to

  actual = @next_pace(from, to, programmed)
  var stop = from
  while stop != to and @next_pace(stop, to, programmed) == actual { stop += (to - stop).sign() }
  (stop, Pace { programmed, actual })
}

// The true pace for the first degree of the way from `from` to `to`.
fn Kiln.next_pace(self, from: Int, to: Int, programmed: DegreesPerHour) -> DegreesPerHour {
  measured = if from < to { @fastest(:heats, from) } else { @fastest(:cools, from - 1) }
  min(programmed, measured else programmed)
}
