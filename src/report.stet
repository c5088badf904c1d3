// Words the report for the potter.
import unicode
import ./firing { Firing, Span, nm_per_mm }
import ./flags { Flag }
import ./plan { Scale }
import ./rings { Ring }

pub fn write(firing: Firing, scale: Scale) -> Text {
  all_rings = rings.find_rings(firing)
  all_flags = flags.find_flags(firing)
  [ring_table(firing, scale, all_rings), flag_list(firing, scale, all_flags)].join("\n")
}

fn ring_table(firing: Firing, scale: Scale, all_rings: [Ring]) -> Text {
  if all_rings.is_empty() {
    return "No rings: the tiles give no growth for this schedule.\n"
  }

  var rows: List<List<Text>> = [["Ring", "Out to", "Line", "Cause"]]
  for index, ring in all_rings {
    rows.push([
      "{index + 1}",
      millimeters(ring.outer),
      lines(firing.spans[ring.first], firing.spans[ring.last]),
      cause(firing, scale, ring),
    ])
  }

  unicode.format_table(rows, [:right, :right, :right, :left])
}

pub fn cause(firing: Firing, scale: Scale, ring: Ring) -> Text {
  first = firing.spans[ring.first]
  last = firing.spans[ring.last]
  length = duration(last.ends_ms() - first.begins_ms)
  if first.is_hold() { return "held at {first.from} {scale.symbol} for {length}" }
  direction = if last.to < first.from { "cooled" } else { "heated" }
  "{direction} from {first.from} to {last.to} {scale.symbol} in {length}"
}

fn flag_list(firing: Firing, scale: Scale, all_flags: [Flag]) -> Text {
  range = "{firing.tiles.coolest()} to {firing.tiles.hottest()} {scale.symbol}"
  if all_flags.is_empty() {
    return "The whole firing stays within your tiles' {range}.\n"
  }

  var rows: List<List<Text>> = [["Flag", "Time", "Line", "Temperature"]]
  for index, flag in all_flags {
    first = firing.spans[flag.first]
    last = firing.spans[flag.last]
    how = match flag.side {
      :too_cool => "cooler than any tile, down to"
      :too_hot => "hotter than any tile, up to"
    }

    rows.push([
      "{index + 1}",
      "{clock(first.begins_ms)}-{clock(last.ends_ms())}",
      lines(first, last),
      "{how} {flag.extreme(firing)} {scale.symbol}",
    ])
  }

  "Your tiles cover {range}. Growth outside that is unknown, and none is drawn.\n"
    + unicode.format_table(rows, [:right, :right, :right, :left])
}

fn lines(first: Span, last: Span) -> Text {
  if first.line == last.line { "{first.line}" } else { "{first.line}-{last.line}" }
}

pub fn millimeters(nanometers: Int) -> Text {
  "{(F64(nanometers) / F64(nm_per_mm)).to_fixed(2)} mm"
}

fn nearest_minute(ms: Size) -> Size { (ms + 30_000) / 60_000 }

// The time since the firing began, in hours and minutes.
fn clock(ms: Size) -> Text {
  minutes = nearest_minute(ms)
  "{minutes / 60}:{(minutes % 60).zero_pad(2)}"
}

fn duration(ms: Size) -> Text {
  if ms < 60_000 { return "under a minute" }
  minutes = nearest_minute(ms)
  if minutes < 60 { return "{minutes} min" }
  if minutes % 60 == 0 { "{minutes / 60} h" } else { "{minutes / 60} h {minutes % 60} min" }
}

expect [59_999, 60_000, 3_599_000, 5_400_000].map(duration)
  == ["under a minute", "1 min", "1 h", "1 h 30 min"]

expect clock(36_290_000) == "10:05"
