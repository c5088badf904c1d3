// Words the report for the potter.
import unicode
import ./firing { nm_per_mm }
import ./pacing { StepPace, find_pacing }
import ./period { Period }
import ./plan { Scale }
import ./preview { Preview }
import ./warnings

// Each part ends its last line, or is empty if it has nothing to say. A blank line goes between
// them.
pub fn write(preview: Preview) -> Text {
  parts = [
    summary(preview),
    ring_part(preview),
    flag_part(preview),
    warning_part(preview),
    kiln_part(preview),
  ]
  parts.filter(part => not part.is_empty()).join("\n")
}

fn summary(preview: Preview) -> Text {
  size = preview.owners.size
  (seeded, by_chance) = preview.started()
  seeds = preview.plan.seeding.seeds.size
  from_seeds = if seeds == 0 {
    ""
  } else {
    ", and {seeded} from your {seeds.with_noun("seed", "seeds")}"
  }

  unglazed = if preview.plan.bands.is_empty() {
    ""
  } else {
    "Unglazed: {share_of_wall(preview.unglazed(), size)}\n"
  }

  """
    Coverage: {share_of_wall(preview.covered(), size)}
    Crystals: {by_chance} by chance{from_seeds}
    {unglazed}
    """
}

fn share_of_wall(pixels: Size, size: Size) -> Text {
  "{percent(pixels, size)} of the wall ({pixels.with_commas()} of {size.with_commas()} pixels)"
}

fn ring_part(preview: Preview) -> Text {
  if preview.rings.is_empty() {
    if preview.plan.schedule.last_melt() is not none {
      return "No rings: nothing grows after the last `melt`.\n"
    }

    return "No rings: the tiles give no growth for this schedule.\n"
  }

  sizes = preview.ring_sizes()
  var rows: List<List<Text>> = [["Ring", "Out to", "Of wall", "Line", "Cause"]]
  for index, ring in preview.rings {
    period = ring.period(preview.firing)
    rows.push([
      "{index + 1}",
      millimeters(ring.outer),
      percent(sizes[index], preview.owners.size),
      lines(period),
      cause(period, preview.plan.scale) + interruption(preview, index),
    ])
  }

  unicode.format_table(rows, [:right, :right, :right, :right, :left])
}

// Names the flags between this ring and the one inside it.
fn interruption(preview: Preview, index: Size) -> Text {
  (first, end) = preview.flags_before_ring(index)
  match end - first {
    0 => ""
    1 => ", after flag {end}"
    else => ", after flags {first + 1}-{end}"
  }
}

// A ring is one ramp, or holds at one temperature.
fn cause(ring: Period, scale: Scale) -> Text {
  length = duration(ring.length_ms())
  if ring.from == ring.to { return "held at {ring.from} {scale.symbol} for {length}" }
  direction = if ring.to < ring.from { "cooled" } else { "heated" }
  "{direction} from {ring.from} to {ring.to} {scale.symbol} in {length}"
}

fn flag_part(preview: Preview) -> Text {
  firing = preview.firing
  scale = preview.plan.scale
  if firing.length_ms() == 0 { return "The firing takes no time.\n" }
  covered = firing.tiles.covered_range()
  range = "{covered.coolest} to {covered.hottest} {scale.symbol}"
  if preview.flags.is_empty() {
    return "The whole firing stays within your tiles' {range}.\n"
  }

  var rows: List<List<Text>> = [["Flag", "Time", "Line", "Temperature"]]
  for index, flag in preview.flags {
    period = flag.period(firing)
    how = match flag.side {
      :too_cool => "cooler than any tile, down to"
      :too_hot => "hotter than any tile, up to"
    }

    rows.push([
      "{index + 1}",
      "{clock(period.begins_ms)}-{clock(period.ends_ms)}",
      lines(period),
      "{how} {flag.extreme(firing)} {scale.symbol}",
    ])
  }

  "Your tiles cover {range}. Growth outside that is unknown, and none is drawn.\n"
    + unicode.format_table(rows, [:right, :right, :right, :left])
}

fn warning_part(preview: Preview) -> Text {
  scale = preview.plan.scale
  var part = ""
  if warnings.stray_melt(preview.plan.schedule, preview.firing) is some(melt) {
    part.add("Line {melt.line} is a `melt`, so all that grew before it is gone.\n")
  }

  if warnings.unmelted_peak(preview.firing) is some(peak) {
    part.add(
      "Line {peak.line} heats to {peak.to} {scale.symbol}, which may melt what has grown. If so, write it as `melt`.\n"
    )
  }

  if warnings.hot_end(preview.plan.schedule, preview.plan.tiles) is some(end) {
    part.add(
      "The schedule ends at {end} {scale.symbol}, and crystals may grow as the kiln cools. Add a `ramp` down to see that.\n"
    )
  }

  part
}

// How long the firing really takes, and the steps whose pace is the kiln's or isn't measured.
fn kiln_part(preview: Preview) -> Text {
  found = find_pacing(preview.plan.schedule.kiln, preview.firing) else return ""
  at_least = if found.has_gap { "at least " } else { "" }
  total = "In your kiln, the firing takes {at_least}{duration(preview.firing.length_ms())}.\n"
  if found.notable_steps.is_empty() { return total }

  var rows: List<List<Text>> = [["Line", "Takes", "Pace"]]
  for step in found.notable_steps {
    rows.push([
      lines(step.period),
      duration(step.period.length_ms()),
      pace_notes(step, preview.plan.scale),
    ])
  }

  total + unicode.format_table(rows, [:right, :right, :left])
}

fn pace_notes(step: StepPace, scale: Scale) -> Text {
  var notes = List<Text>()
  if step.is_full { notes.push("full") }
  if step.lost_ms is some(lost_ms) { notes.push("slowed by {duration(lost_ms)}") }
  for gap in step.gaps {
    notes.push("not measured from {gap.from} to {gap.to} {scale.symbol}")
  }

  notes.join(", ")
}

fn lines(period: Period) -> Text {
  (first, last) = (period.first_line, period.last_line)
  if first == last { "{first}" } else { "{first}-{last}" }
}

// Only all of the wall is called 100%, and only none of it 0%.
fn percent(part: Size, whole: Size) -> Text {
  require part <= whole, whole > 0

  tenths = (part * 1000 + whole / 2) / whole
  if tenths == 0 and part > 0 { return "<0.1%" }
  if tenths == 1000 and part < whole { return ">99.9%" }
  "{tenths / 10}.{tenths % 10}%"
}

fn millimeters(nanometers: Int) -> Text { "{(F64(nanometers) / F64(nm_per_mm)).to_fixed(2)} mm" }

fn nearest_minute(ms: Size) -> Size { (ms + 30_000) / 60_000 }

// The time since the firing began, in hours and minutes.
pub fn clock(ms: Size) -> Text {
  minutes = nearest_minute(ms)
  "{minutes / 60}:{(minutes % 60).zero_pad(2)}"
}

fn duration(ms: Size) -> Text {
  if ms < 60_000 { return "under a minute" }
  minutes = nearest_minute(ms)
  if minutes < 60 { return "{minutes} min" }
  if minutes % 60 == 0 { "{minutes / 60} h" } else { "{minutes / 60} h {minutes % 60} min" }
}
