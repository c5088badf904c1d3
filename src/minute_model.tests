// For the growth, the rings and the flags: generated schedules, and a model that follows the kiln a
// minute at a time. It shares no code with the program.
import ./moves { Aim, Move, schedule_text }

// A walk stays near the tiles, so that it often crosses their edges.
pub type Nearby = Int where 990 <= it <= 1150

// Every ramp and melt takes a minute a degree.
pub data Walk { start: Nearby, moves: List<Move<u8, Nearby>> }

// The start follows these five lines, so the steps begin on line 7.
const glaze_lines = """
  tile 1000 grows 1 mm/h
  tile 1100 grows 5 mm/h
  tile 1140 grows 3 mm/h
  mug 22.6 mm across 40 mm tall
  chance 0

  """

pub fn Walk.plan(self) -> Text {
  steps = @moves.map(move => move.text(degrees => Aim { degrees, pace: 60 }))
  glaze_lines + schedule_text(@start, steps)
}

// The tiles' rate in mm an hour, written out by hand.
fn rate_at(degrees: F64) -> F64 {
  if degrees <= 1100.0 { 1.0 + (degrees - 1000.0) * 0.04 } else { 5.0 - (degrees - 1100.0) * 0.05 }
}

// One minute of a firing, or a run of them. `mm` is the growth by its end.
pub data Stretch {
  begins: Int,
  ends: Int,
  lines: (Int, Int),
  from: Int,
  to: Int,
  mm: F64,
  grows: Bool,
}

fn Stretch.extend(edit self, next: Stretch) {
  self = Stretch { ..next, begins: @begins, from: @from, lines: (@lines.0, next.lines.1) }
}

pub fn Stretch.line_text(self) -> Text {
  if @lines.0 == @lines.1 { "{@lines.0}" } else { "{@lines.0}-{@lines.1}" }
}

pub fn Walk.minutes(self) -> List<Stretch> {
  var minutes = List<Stretch>(), degrees: Int = @start, mm = 0.0
  for index, move in @moves {
    is_after_melts = not @moves[index..].any(later => later is :melt(_))
    (count, change) = match move {
      :hold(length) => (Int(length), 0)
      :ramp(to) | :melt(to) => ((to - degrees).abs(), (to - degrees).sign())
    }

    for _ in 0..count {
      middle = F64(degrees) + F64(change) / 2.0
      grows = is_after_melts and 1000.0 <= middle <= 1140.0
      if grows { mm += rate_at(middle) / 60.0 }
      minutes.push(Stretch {
        begins: minutes.size,
        ends: minutes.size + 1,
        lines: (7 + index, 7 + index),
        from: degrees,
        to: degrees + change,
        mm,
        grows,
      })

      degrees += change
    }
  }

  minutes
}

pub fn Walk.rings(self) -> List<Stretch> {
  var rings = List<Stretch>()
  for minute in @minutes().filter(minute => minute.grows) {
    if rings.last() is some(ring)
        and ring.ends == minute.begins
        and (ring.lines.1 == minute.lines.1 or ring.from == ring.to == minute.to) {
      rings[rings.size - 1].extend(minute)
    } else {
      rings.push(minute)
    }
  }

  rings
}

// A run of minutes outside the tiles, with its side and the temperatures that it passed.
pub data Outside { stretch: Stretch, is_cool: Bool, passed: List<Int> }

pub fn Walk.flags(self) -> List<Outside> {
  var flags = List<Outside>()
  for minute in @minutes() {
    is_cool = min(minute.from, minute.to) < 1000
    if not is_cool and max(minute.from, minute.to) <= 1140 { continue }
    if flags.last()?.stretch.ends == minute.begins {
      flags[flags.size - 1].stretch.extend(minute)
      flags[flags.size - 1].passed.push(minute.to)
    } else {
      flags.push(Outside { stretch: minute, is_cool, passed: [minute.from, minute.to] })
    }
  }

  flags
}
