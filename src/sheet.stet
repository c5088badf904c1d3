// Lays out one SVG page: the wall with a ruler, a chart of the firing, and the report.
import codec
import markup
import ./firing { Span }
import ./glazes { clay }
import ./paint { Picture }
import ./png
import ./preview { Preview }
import ./report

const margin = 50.0
const inner_width = 1200.0
const max_wall_height = 900.0
const chart_height = 230.0
const line_height = 20.0
const letter_width = 8.5  // In the report's type, with a little to spare.

pub fn svg(preview: Preview, picture: Picture) -> Text {
  zoom = min(inner_width / F64(picture.columns), max_wall_height / F64(picture.rows))
  chart_top = margin + zoom * F64(picture.rows) + 70.0
  report_top = chart_top + chart_height + 60.0
  lines = report.write(preview)
  longest = lines.lines().map(line => line.char_count()).max() else 0
  width = max(inner_width, (letter_width * F64(longest)).ceil()) + 2.0 * margin
  height = (report_top + line_height * F64(lines.lines().size) + margin).round()
  page: Html = """
    <svg xmlns="http://www.w3.org/2000/svg" viewBox="0 0 {width} {height}" font-family="sans-serif" font-size="13" fill="#3a342c">
    <title>Crystal glaze preview</title>
    <rect width="{width}" height="{height}" fill="#faf7f1"/>
    <g transform="translate({margin} {margin})">{unrolled_wall(preview, picture, zoom)}</g>
    <g transform="translate({margin} {chart_top.round()})">{chart(preview)}</g>
    <g transform="translate({margin} {report_top.round()})" font-family="monospace" font-size="14">{typeset(lines)}</g>
    </svg>

    """
  page.xml()
}

// The ruler is in the millimeters that a `seed` line takes.
fn unrolled_wall(preview: Preview, picture: Picture, zoom: F64) -> List<Html> {
  width = zoom * F64(picture.columns)
  height = zoom * F64(picture.rows)
  mug = preview.plan.mug
  per_mm = width * 1000.0 / F64(mug.circumference())
  address = Url.picture("data:image/png;base64,{codec.base64(png.encode(picture))}")
    else panic("that's a PNG")
  legend = if preview.plan.bands.is_empty() { "" } else { " The plain brick red is unglazed clay." }
  var parts: List<Html> = [
    """
      <text y="-12">The unrolled wall, in mm. Its left and right edges join at the seam.{legend}</text>
      <image width="{width}" height="{height}" href="{address}"/>{clay_strips(preview, zoom)}
      """,
  ]

  step = round_step(50.0 / per_mm)
  for mm in 0..=mug.circumference() / 1000 by step {
    x = (F64(mm) * per_mm).round()
    parts.push("<text x='{x}' y='{height + 20.0}' text-anchor='middle'>{mm}</text>")
    parts.push("<rect x='{x}' y='{height}' width='1' height='5'/>")
  }

  for mm in 0..=mug.tall / 1000 by step {
    y = (height - F64(mm) * per_mm).round()
    parts.push("<text x='-9' y='{y + 4.0}' text-anchor='end'>{mm}</text>")
    parts.push("<rect x='-5' y='{y}' width='5' height='1'/>")
  }

  parts
}

// A viewer blurs the picture as it enlarges it, which would smear crystals onto the clay. So the
// clay is drawn again on top.
fn clay_strips(preview: Preview, zoom: F64) -> List<Html> {
  width = zoom * F64(preview.race.wall.columns)
  color = codec.hex(paint.to_bytes(clay()))
  var strips = List<Html>(), top = 0
  for run in preview.race.unglazed.chunks_by(is_clay => is_clay) {
    if run[0] {
      strips.push(
        "<rect y='{zoom * F64(top)}' width='{width}' height='{zoom * F64(run.size)}' fill='#{color}'/>"
      )
    }

    top += run.size
  }

  strips
}

// The first of 1, 2, 5, 10, 20, 50 and so on that's at least `least`.
fn round_step(least: F64) -> Int {
  var power = 1
  loop {
    for step in [power, 2 * power, 5 * power] {
      if F64(step) >= least { return step }
    }

    power *= 10
  }
}

// The times and temperatures at the chart's edges.
data Frame { left_ms: F64, right_ms: F64, bottom: F64, top: F64 }

fn Frame.x(self, ms: Int) -> F64 {
  (inner_width * (F64(ms) - @left_ms) / (@right_ms - @left_ms)).round_to(1)
}

fn Frame.y(self, degrees: Int) -> F64 {
  (chart_height * (@top - F64(degrees)) / (@top - @bottom)).round_to(1)
}

// Closes in on the part that grows crystals, which would be a sliver of the whole firing.
fn frame_of(preview: Preview) -> Frame {
  firing = preview.firing
  (some(innermost), some(outermost)) = (preview.rings.first(), preview.rings.last()) else {
    top = firing.spans.map(span => max(span.from, span.to)).max() else 0
    return Frame {
      left_ms: 0.0,
      right_ms: F64(max(firing.length_ms(), 1)),
      bottom: -20.0,
      top: F64(max(top, firing.tiles.hottest()) + 50),
    }
  }

  begins = F64(innermost.period(firing).begins_ms)
  ends = F64(outermost.period(firing).ends_ms)
  spare_ms = (ends - begins) / 12.0
  range = preview.growing_range
  spare_degrees = 10.0 + F64(range.hottest - range.coolest) / 4.0
  Frame {
    left_ms: begins - spare_ms,
    right_ms: ends + spare_ms,
    bottom: F64(range.coolest) - spare_degrees,
    top: F64(range.hottest) + spare_degrees,
  }
}

fn chart(preview: Preview) -> Html {
  frame = frame_of(preview)
  tiles = preview.firing.tiles
  hottest = frame.y(tiles.hottest())
  coolest = frame.y(tiles.coolest())
  labeled = if preview.rings.is_empty() { tiles.covered_range() } else { preview.growing_range }
  legend = if preview.plan.schedule.kiln.is_unmeasured() {
    ""
  } else {
    " The line is thick where your kiln sets the pace."
  }

  """
    <text y="-12">The firing, in {preview.plan.scale.symbol} and hours. Each ring is under its own step. No tile covers the pink bands.{legend}</text>
    <svg width="{inner_width}" height="{chart_height}">
    <rect width="{inner_width}" height="{chart_height}" fill="#f8dfda"/>
    <rect y="{hottest}" width="{inner_width}" height="{coolest - hottest}" fill="#fff"/>
    {ring_bands(preview, frame)}{preview.firing.spans.map(span => stroke(span, frame))}
    </svg>
    <text x="-6" y="{frame.y(labeled.hottest) + 4.0}" text-anchor="end">{labeled.hottest}</text>
    <text x="-6" y="{frame.y(labeled.coolest) + 4.0}" text-anchor="end">{labeled.coolest}</text>
    {time_labels(preview, frame)}
    """
}

fn stroke(span: Span, frame: Frame) -> Html {
  color = if span.rates is none { "#c8321e" } else { "#3a342c" }
  thickness = if span.is_paced_by_kiln() { 7 } else { 2 }
  """
    <line x1="{frame.x(span.begins_ms)}" y1="{frame.y(span.from)}" x2="{frame.x(span.ends_ms())}" y2="{frame.y(span.to)}" stroke="{color}" stroke-width="{thickness}" stroke-linecap="round"/>
    """
}

// Fills the space under each ring's part of the curve with its color, and numbers it if there's
// room.
fn ring_bands(preview: Preview, frame: Frame) -> List<Html> {
  palette = preview.plan.glaze.palette()
  var bands = List<Html>()
  for index, ring in preview.rings {
    period = ring.period(preview.firing)
    left = frame.x(period.begins_ms)
    right = frame.x(period.ends_ms)
    color = palette.crystal(paint.warmth(preview, F32(period.from + period.to) / 2.0))
    curve = outline(ring.spans(preview.firing), frame)
    bands.push("""
      <polygon points="{left},{chart_height} {curve} {right},{chart_height}" fill="#{codec.hex(paint.to_bytes(color))}" stroke="#fff"/>
      """)
    if right - left < 20.0 { continue }
    middle = (left + right) / 2.0
    bands.push("""
      <circle cx="{middle}" cy="{chart_height - 14.0}" r="10" fill="#fff"/>
      <text x="{middle}" y="{chart_height - 10.0}" text-anchor="middle" font-size="11">{index + 1}</text>
      """)
  }

  bands
}

// The points of the curve over one ring's spans, which bends only where the pace changes.
fn outline(spans: [Span], frame: Frame) -> Text {
  var points = "{frame.x(spans[0].begins_ms)},{frame.y(spans[0].from)}"
  for run in spans.chunks_by(span => span.pace) {
    last = run[run.size - 1]
    points.add(" {frame.x(last.ends_ms())},{frame.y(last.to)}")
  }

  points
}

fn time_labels(preview: Preview, frame: Frame) -> List<Html> {
  var labels = List<Html>()
  half_hour = firing.ms_per_hour / 2
  step = half_hour * round_step((frame.right_ms - frame.left_ms) / 16.0 / F64(half_hour))
  for ms in 0..=preview.firing.length_ms() by step {
    if not (frame.left_ms <= F64(ms) <= frame.right_ms) { continue }
    labels.push(
      "<text x='{frame.x(ms)}' y='{chart_height + 18.0}' text-anchor='middle'>{report.clock(ms)}</text>"
    )
  }

  labels
}

// No-break spaces keep the report's columns lined up.
fn typeset(text: Str) -> List<Html> {
  var parts = List<Html>()
  for index, line in text.lines() {
    parts.push("<text y='{line_height * F64(index)}'>{line.replace(" ", "\u{a0}")}</text>\n")
  }

  parts
}
