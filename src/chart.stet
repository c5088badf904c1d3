// Draws the chart of the firing, with each ring under its own step.
import codec
import markup
import ./firing { Span }
import ./paint
import ./preview { Preview }
import ./report
import ./ruler { round_step }
import ./tiles { Range }

pub const width = 1200.0
pub const height = 230.0

// The times and temperatures at the chart's edges, and the range whose two ends are labeled.
data Frame { left_ms: F64, right_ms: F64, bottom: F64, top: F64, labeled: Range }

fn Frame.x(self, ms: Int) -> F64 {
  (width * (F64(ms) - @left_ms) / (@right_ms - @left_ms)).round_to(1)
}

fn Frame.y(self, degrees: Int) -> F64 {
  (height * (@top - F64(degrees)) / (@top - @bottom)).round_to(1)
}

// Closes in on the part that grows crystals, which would be a sliver of the whole firing. With no
// rings, it shows all of the firing and all of the tiles.
fn frame_of(preview: Preview) -> Frame {
  firing = preview.firing
  (some(innermost), some(outermost)) = (preview.rings.first(), preview.rings.last()) else {
    covered = firing.tiles.covered_range()
    top = firing.spans.map(span => max(span.from, span.to)).max() else 0
    return Frame {
      left_ms: 0.0,
      right_ms: F64(max(firing.length_ms(), 1)),
      bottom: -20.0,
      top: F64(max(top, covered.hottest) + 50),
      labeled: covered,
    }
  }

  begins = F64(innermost.period(firing).begins_ms)
  ends = F64(outermost.period(firing).ends_ms)
  spare_ms = (ends - begins) / 12.0
  range = preview.growing_range
  spare_degrees = 10.0 + F64(range.hottest - range.coolest) / 4.0
  Frame {
    left_ms: begins - spare_ms,
    right_ms: ends + spare_ms,
    bottom: F64(range.coolest) - spare_degrees,
    top: F64(range.hottest) + spare_degrees,
    labeled: range,
  }
}

pub fn draw(preview: Preview) -> Html {
  frame = frame_of(preview)
  covered = preview.firing.tiles.covered_range()
  (white_top, white_bottom) = (frame.y(covered.hottest), frame.y(covered.coolest))
  legend = if preview.plan.schedule.kiln.is_unmeasured() {
    ""
  } else {
    " The line is thick where your kiln sets the pace."
  }

  """
    <text y="-12">The firing, in {preview.plan.scale.symbol} and hours. Each ring is under its own step. No tile covers the pink bands.{legend}</text>
    <svg width="{width}" height="{height}">
    <rect width="{width}" height="{height}" fill="#f8dfda"/>
    <rect y="{white_top}" width="{width}" height="{white_bottom - white_top}" fill="#fff"/>
    {ring_fills(preview, frame)}{preview.firing.spans.map(span => stroke(span, frame))}
    </svg>
    {degree_label(frame.labeled.hottest, frame)}
    {degree_label(frame.labeled.coolest, frame)}
    {time_labels(preview, frame)}
    """
}

fn stroke(span: Span, frame: Frame) -> Html {
  color = if span.rates is none { "#c8321e" } else { "#3a342c" }
  thickness = if span.is_paced_by_kiln() { 7 } else { 2 }
  """
    <line x1="{frame.x(span.begins_ms)}" y1="{frame.y(span.from)}" x2="{frame.x(span.ends_ms())}" y2="{frame.y(span.to)}" stroke="{color}" stroke-width="{thickness}" stroke-linecap="round"/>
    """
}

// Fills the space under each ring's part of the curve with its color, and numbers it if there's
// room.
fn ring_fills(preview: Preview, frame: Frame) -> List<Html> {
  palette = preview.plan.glaze.palette()
  var fills = List<Html>()
  for index, ring in preview.rings {
    period = ring.period(preview.firing)
    left = frame.x(period.begins_ms)
    right = frame.x(period.ends_ms)
    color = palette.crystal(paint.warmth(preview, F32(period.from + period.to) / 2.0))
    curve = outline(ring.spans(preview.firing), frame)
    fills.push("""
      <polygon points="{left},{height} {curve} {right},{height}" fill="#{codec.hex(paint.to_bytes(color))}" stroke="#fff"/>
      """)
    if right - left < 20.0 { continue }
    middle = (left + right) / 2.0
    fills.push("""
      <circle cx="{middle}" cy="{height - 14.0}" r="10" fill="#fff"/>
      <text x="{middle}" y="{height - 10.0}" text-anchor="middle" font-size="11">{index + 1}</text>
      """)
  }

  fills
}

// The points of the curve over one ring's spans, which bends only where the pace changes.
fn outline(spans: [Span], frame: Frame) -> Text {
  var points = "{frame.x(spans[0].begins_ms)},{frame.y(spans[0].from)}"
  for run in spans.chunks_by(span => span.pace) {
    last = run[run.size - 1]
    points.add(" {frame.x(last.ends_ms())},{frame.y(last.to)}")
  }

  points
}

fn degree_label(degrees: Int, frame: Frame) -> Html {
  """
    <text x="-6" y="{frame.y(degrees) + 4.0}" text-anchor="end">{degrees}</text>
    """
}

fn time_labels(preview: Preview, frame: Frame) -> List<Html> {
  var labels = List<Html>()
  half_hour = firing.ms_per_hour / 2
  step = half_hour * round_step((frame.right_ms - frame.left_ms) / 16.0 / F64(half_hour))
  for ms in 0..=preview.firing.length_ms() by step {
    if not (frame.left_ms <= F64(ms) <= frame.right_ms) { continue }
    labels.push(
      "<text x='{frame.x(ms)}' y='{height + 18.0}' text-anchor='middle'>{report.clock(ms)}</text>"
    )
  }

  labels
}
