// Words the report for the potter.
import unicode
import ./firing { Firing, Span, nm_per_mm }
import ./flags { Flag }
import ./kiln { Gap }
import ./period { Period }
import ./plan { Plan, Scale }
import ./preview { Preview }
import ./warnings

pub fn write(preview: Preview) -> Text {
  [
    summary(preview),
    ring_table(preview),
    flag_list(preview.firing, preview.plan.scale, preview.flags),
  ].join("\n")
    + warning_part(preview)
    + kiln_part(preview)
}

fn summary(preview: Preview) -> Text {
  size = preview.owners.size
  (seeded, by_chance) = preview.started()
  seeds = preview.plan.seeding.seeds.size
  from_seeds = if seeds == 0 {
    ""
  } else {
    ", and {seeded} from your {seeds.with_noun("seed", "seeds")}"
  }

  unglazed = if preview.plan.bands.is_empty() {
    ""
  } else {
    "Unglazed: {share_of_wall(preview.unglazed(), size)}\n"
  }

  """
    Coverage: {share_of_wall(preview.covered(), size)}
    Crystals: {by_chance} by chance{from_seeds}
    {unglazed}
    """
}

fn share_of_wall(pixels: Size, size: Size) -> Text {
  "{percent(pixels, size)} of the wall ({pixels.with_commas()} of {size.with_commas()} pixels)"
}

fn ring_table(preview: Preview) -> Text {
  if preview.rings.is_empty() {
    if preview.plan.schedule.last_melt() is not none {
      return "No rings: nothing grows after the last `melt`.\n"
    }

    return "No rings: the tiles give no growth for this schedule.\n"
  }

  sizes = preview.ring_sizes()
  var rows: List<List<Text>> = [["Ring", "Out to", "Of wall", "Line", "Cause"]]
  for index, ring in preview.rings {
    period = ring.period(preview.firing)
    rows.push([
      "{index + 1}",
      millimeters(ring.outer),
      percent(sizes[index], preview.owners.size),
      lines(period),
      cause(period, preview.plan.scale) + interruption(preview, index),
    ])
  }

  unicode.format_table(rows, [:right, :right, :right, :right, :left])
}

// Names the flags between this ring and the one inside it, where a real crystal may have a ring
// that the picture lacks.
fn interruption(preview: Preview, index: Size) -> Text {
  if index == 0 { return "" }
  first = preview.flags.partition_point(flag => flag.first < preview.rings[index - 1].last)
  end = preview.flags.partition_point(flag => flag.first < preview.rings[index].first)
  match end - first {
    0 => ""
    1 => ", after flag {end}"
    else => ", after flags {first + 1}-{end}"
  }
}

// A ring is one ramp, or holds at one temperature.
fn cause(ring: Period, scale: Scale) -> Text {
  length = duration(ring.length_ms())
  if ring.from == ring.to { return "held at {ring.from} {scale.symbol} for {length}" }
  direction = if ring.to < ring.from { "cooled" } else { "heated" }
  "{direction} from {ring.from} to {ring.to} {scale.symbol} in {length}"
}

fn flag_list(firing: Firing, scale: Scale, all_flags: [Flag]) -> Text {
  if firing.length_ms() == 0 { return "The firing takes no time.\n" }
  range = "{firing.tiles.coolest()} to {firing.tiles.hottest()} {scale.symbol}"
  if all_flags.is_empty() {
    return "The whole firing stays within your tiles' {range}.\n"
  }

  var rows: List<List<Text>> = [["Flag", "Time", "Line", "Temperature"]]
  for index, flag in all_flags {
    period = flag.period(firing)
    how = match flag.side {
      :too_cool => "cooler than any tile, down to"
      :too_hot => "hotter than any tile, up to"
    }

    rows.push([
      "{index + 1}",
      "{clock(period.begins_ms)}-{clock(period.ends_ms)}",
      lines(period),
      "{how} {flag.extreme(firing)} {scale.symbol}",
    ])
  }

  "Your tiles cover {range}. Growth outside that is unknown, and none is drawn.\n"
    + unicode.format_table(rows, [:right, :right, :right, :left])
}

fn warning_part(preview: Preview) -> Text {
  scale = preview.plan.scale
  var part = ""
  if warnings.stray_melt(preview.plan.schedule, preview.firing) is some(melt) {
    part.add("Line {melt.line} is a `melt`, so all that grew before it is gone.\n")
  }

  if warnings.unmelted_peak(preview.firing) is some(peak) {
    part.add(
      "Line {peak.line} heats to {peak.to} {scale.symbol}, which may melt what has grown. If so, write it as `melt`.\n"
    )
  }

  if warnings.hot_end(preview.plan.schedule, preview.plan.tiles) is some(end) {
    part.add(
      "The schedule ends at {end} {scale.symbol}, and crystals may grow as the kiln cools. Add a `ramp` down to see that.\n"
    )
  }

  if part.is_empty() { "" } else { "\n{part}" }
}

// How long the firing really takes, and the steps whose pace is the kiln's or isn't measured.
fn kiln_part(preview: Preview) -> Text {
  kiln = preview.plan.schedule.kiln
  if kiln.is_unmeasured() { return "" }

  var rows: List<List<Text>> = [["Line", "Takes", "Pace"]], has_gap = false
  for step in preview.firing.spans.chunks_by(span => span.line) {
    (first, last) = (step[0], step[step.size - 1])
    has_gap = has_gap or not kiln.gaps(first.from, last.to).is_empty()
    notes = pace_notes(preview.plan, step)
    if notes.is_empty() { continue }
    rows.push(["{first.line}", duration(last.ends_ms() - first.begins_ms), notes.join(", ")])
  }

  at_least = if has_gap { "at least " } else { "" }
  listed = if rows.size == 1 { "" } else { unicode.format_table(rows, [:right, :right, :left]) }
  "\nIn your kiln, the firing takes {at_least}{duration(preview.firing.length_ms())}.\n{listed}"
}

// `step` is all of one step's spans.
fn pace_notes(plan: Plan, step: [Span]) -> List<Text> {
  var notes = List<Text>()
  if step[0].pace is some(pace) and pace.programmed is none { notes.push("full") }
  losses = step.filter_map(span => span.lost_ms())
  if not losses.is_empty() { notes.push("slowed by {duration(losses.sum())}") }
  for gap in gaps_that_matter(plan, step) {
    notes.push("not measured from {gap.from} to {gap.to} {plan.scale.symbol}")
  }

  notes
}

// An unmeasured pace can only change the picture after the last melt, and within the tiles.
fn gaps_that_matter(plan: Plan, step: [Span]) -> List<Gap> {
  if step[0].phase != :after_melts { return [] }
  (coolest, hottest) = (plan.tiles.coolest(), plan.tiles.hottest())
  from = step[0].from.clamp(coolest, hottest)
  to = step[step.size - 1].to.clamp(coolest, hottest)
  plan.schedule.kiln.gaps(from, to)
}

fn lines(period: Period) -> Text {
  (first, last) = (period.first_line, period.last_line)
  if first == last { "{first}" } else { "{first}-{last}" }
}

// Only all of the wall is called 100%, and only none of it 0%.
fn percent(part: Size, whole: Size) -> Text {
  require part <= whole, whole > 0

  tenths = (part * 1000 + whole / 2) / whole
  if tenths == 0 and part > 0 { return "<0.1%" }
  if tenths == 1000 and part < whole { return ">99.9%" }
  "{tenths / 10}.{tenths % 10}%"
}

fn millimeters(nanometers: Int) -> Text { "{(F64(nanometers) / F64(nm_per_mm)).to_fixed(2)} mm" }

fn nearest_minute(ms: Size) -> Size { (ms + 30_000) / 60_000 }

// The time since the firing began, in hours and minutes.
pub fn clock(ms: Size) -> Text {
  minutes = nearest_minute(ms)
  "{minutes / 60}:{(minutes % 60).zero_pad(2)}"
}

fn duration(ms: Size) -> Text {
  if ms < 60_000 { return "under a minute" }
  minutes = nearest_minute(ms)
  if minutes < 60 { return "{minutes} min" }
  if minutes % 60 == 0 { "{minutes / 60} h" } else { "{minutes / 60} h {minutes % 60} min" }
}
