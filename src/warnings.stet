// Finds the likely slips in a schedule, which would make its preview misleading.
import ./firing { Firing, Schedule, Span, Step }
import ./tiles { Temperature, Tiles }

// A climb to the peak that's written as `ramp` keeps crystals that a real peak would melt away.
// This finds the end of the hottest such climb, and the last of equals.
pub fn unmelted_peak(firing: Firing) -> Span? {
  hottest_growing = try firing.tiles.all.last_where(tile => tile.rate > 0)
  var peak: Span? = none
  for span in firing.spans {
    if span.to <= span.from or span.to <= hottest_growing.temperature { continue }
    if span.rates is some((_, rate)) and rate > 0 { continue }
    if peak is some(earlier) and earlier.to > span.to { continue }
    if span.reach_after() > 0 { peak = span }
  }

  peak
}

// The last melt, if it takes away what a hold or a cooling ramp would have grown. The climb to the
// peak passes the tiles in any firing, so what that would grow is no sign of a slip.
pub fn stray_melt(schedule: Schedule, firing: Firing) -> Step? {
  melts = schedule.melts()
  melt_lines = Set.of(melts.map(melt => melt.line))
  is_stray = firing.spans.any(
    span => not span.is_molten
      and span.to <= span.from
      and not melt_lines.has(span.line)
      and span.growth_if_molten() > 0
  )
  if is_stray { melts.last() } else { none }
}

// The temperature that the schedule ends at, if the kiln would go on growing crystals as it cooled.
pub fn hot_end(schedule: Schedule, tiles: Tiles) -> Temperature? {
  end = schedule.end()
  if tiles.all.any(tile => tile.rate > 0) and end > tiles.growing_range().coolest {
    end
  } else {
    none
  }
}
