// The fastest that the potter has measured her kiln to heat and to cool.
import ./tiles { Temperature }

pub type DegreesPerHour = Int where 1 <= it <= 100_000

pub type Direction = heats | cools

pub fn direction_of(from: Int, to: Int) -> Direction {
  claim (result == :heats) == (from < to)

  if from < to { :heats } else { :cools }
}

// Each pace is for one degree of the scale, which is named by its cooler end.
pub type Kiln { paces: Map<(Direction, Int), DegreesPerHour> }

pub fn Kiln.new() -> Kiln {
  claim every direction: Direction, degree: Int { result.fastest(direction, degree) is none }

  Kiln { paces: Map() }
}

pub fn Kiln.is_unmeasured(self) -> Bool { @paces.is_empty() }

// The measured pace between `degree` and `degree + 1`.
pub fn Kiln.fastest(self, direction: Direction, degree: Int) -> DegreesPerHour? {
  @paces.get((direction, degree))
}

// Records the pace on the way from `from` to `to`. Returns false if some of that way has one
// already.
pub fn Kiln.measure(edit self, from: Temperature, to: Temperature, pace: DegreesPerHour) -> Bool {
  claim result == every degree in min(from, to)..max(from, to) {
    (old self).fastest(direction_of(from, to), degree) is none
  }

  // The pace holds in that direction only, and between those temperatures only.
  claim every way: Direction, degree: Int {
    if result and way == direction_of(from, to) and min(from, to) <= degree < max(from, to) {
      @fastest(way, degree) == pace
    } else {
      @fastest(way, degree) == (old self).fastest(way, degree)
    }
  }

  direction = direction_of(from, to)
  for degree in min(from, to)..max(from, to) {
    if @fastest(direction, degree) is not none { return false }
  }

  for degree in min(from, to)..max(from, to) {
    invariant every way: Direction, other: Int {
      if way == direction and min(from, to) <= other < degree {
        @fastest(way, other) == pace
      } else {
        @fastest(way, other) == (old self).fastest(way, other)
      }
    }

    @paces[(direction, degree)] = pace
  }

  true
}

// The measured pace for the first degree of the way from `from` to `to`.
fn Kiln.fastest_from(self, from: Int, to: Int) -> DegreesPerHour? {
  if from < to { @fastest(:heats, from) } else { @fastest(:cools, from - 1) }
}

pub data Gap { from: Temperature, to: Temperature }

// Each unbroken stretch of the way from `from` to `to` that has no measured pace, in that order.
pub fn Kiln.gaps(self, from: Temperature, to: Temperature) -> List<Gap> {
  claim result.is_empty() == every degree in min(from, to)..max(from, to) {
    @fastest(direction_of(from, to), degree) is not none
  }

  var gaps = List<Gap>(), at = from
  while at != to {
    invariant from <= at <= to or to <= at <= from
    invariant gaps.is_empty() == every degree in min(from, at)..max(from, at) {
      @fastest(direction_of(from, to), degree) is not none
    }

    next = at + (to - at).sign()
    if @fastest_from(at, to) is none {
      if gaps.last()?.to == at {
        gaps[gaps.size - 1].to = next
      } else {
        gaps.push(Gap { from: at, to: next })
      }
    }

    at = next
  }

  gaps
}

// The pace that a ramp asks for, or none if it's at full.
pub type Programmed = DegreesPerHour?

// A ramp's pace as it's programmed, and as the kiln really keeps it.
pub data Pace { programmed: Programmed, actual: DegreesPerHour }

// It's the true pace for every degree of the way from `from` to `to`.
pub spec fn Kiln.keeps(self, pace: Pace, from: Int, to: Int) -> Bool {
  every degree in min(from, to)..max(from, to) {
    is_true_pace(pace.actual, pace.programmed, @fastest(direction_of(from, to), degree))
  }
}

// It's one of the potter's own two numbers, and no faster than either.
spec fn is_true_pace(actual: Int, programmed: Int?, measured: Int?) -> Bool {
  (programmed == actual or measured == actual)
    and (if programmed is some(asked) { actual <= asked })
    and (if measured is some(fastest) { actual <= fastest })
}

// How far a ramp gets from `from` toward `to` before its true pace changes, and that pace.
pub fn Kiln.steady_run(
  self,
  from: Temperature,
  to: Temperature,
  programmed: Programmed,
) -> (Temperature, Pace) {
  require from != to
  claim from < result.0 <= to or to <= result.0 < from
  claim result.1.programmed == programmed and @keeps(result.1, from, result.0)

  // A run isn't cut where only the kiln's line changes, since each cut rounds the time and the
  // rate.
  claim result.0 == to or not @keeps(result.1, result.0, result.0 + (to - from).sign())

  actual = slower(programmed, @fastest_from(from, to))
    else panic("a plan is refused if it's at full across a gap")
  var stop = from
  while stop != to and slower(programmed, @fastest_from(stop, to)) == actual {
    stop += (to - stop).sign()
  }

  (stop, Pace { programmed, actual })
}

fn slower(programmed: Programmed, measured: DegreesPerHour?) -> DegreesPerHour? {
  asked = programmed else return measured
  min(asked, measured else asked)
}
