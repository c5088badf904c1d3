// Finds the likely slips in a schedule, which would make its preview misleading.
import ./firing { Firing, Schedule, Span, Step }
import ./tiles { Temperature, Tiles }

// A climb to the peak that's written as `ramp` keeps crystals that a real peak would melt away.
// This finds the end of the hottest such climb, and the last of equals.
pub fn unmelted_peak(firing: Firing) -> Span? {
  claim match result {
    none => not firing.tiles.any_grows()
      or every span in firing.spans { not may_melt(span, firing.tiles) }
    some(peak) => is_hottest_to_melt(peak, firing.spans, firing.tiles)
  }

  hottest_growing = try firing.tiles.all.last_where(tile => tile.rate > 0)
  var peak: Span? = none
  for span in firing.spans {
    if span.to <= span.from or span.to <= hottest_growing.temperature { continue }
    if span.rates is some((_, rate)) and rate > 0 { continue }
    if peak is some(earlier) and earlier.to > span.to { continue }
    if span.reach_after() > 0 { peak = span }
  }

  peak
}

// The span heats, and ends after growth has begun, hotter than every tile that grows, where the
// rate is 0 or unknown.
spec fn may_melt(span: Span, tiles: Tiles) -> Bool {
  span.from < span.to
    and span.reach_before + span.growth() > 0
    and (every tile in tiles.all {
      if tile.rate > 0 { tile.temperature < span.to }
    })
    and not tiles.grows_at(span.to)
}

spec fn is_hottest_to_melt(peak: Span, spans: [Span], tiles: Tiles) -> Bool {
  may_melt(peak, tiles) and any at, span in spans {
    span == peak and every i, other in spans {
      if may_melt(other, tiles) { other.to < peak.to or other.to == peak.to and i <= at }
    }
  }
}

// The last melt, if it takes away what a hold or a cooling ramp would have grown. The climb to the
// peak passes the tiles in any firing, so what that would grow is no sign of a slip.
pub fn stray_melt(schedule: Schedule, firing: Firing) -> Step? {
  last_melt = try schedule.last_melt()
  is_stray = firing.spans.any(span => span.to <= span.from and span.melted_growth() > 0)
  if is_stray { schedule.steps[last_melt] } else { none }
}

// The temperature that the schedule ends at, if the kiln would go on growing crystals as it cooled.
pub fn hot_end(schedule: Schedule, tiles: Tiles) -> Temperature? {
  // With no warning, the kiln can cool all the way and grow nothing more.
  claim if result is none {
    every cooler: Temperature {
      if cooler < schedule.end() { not tiles.grows_at(cooler) }
    }
  }

  end = schedule.end()
  if tiles.any_grows() and end > tiles.growing_range().coolest { end } else { none }
}
