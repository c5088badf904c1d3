// Lays out one SVG page: the wall with a ruler, a chart of the firing, and the report.
import codec
import markup
import ./chart
import ./glazes { clay }
import ./paint { Picture }
import ./png
import ./preview { Preview }
import ./report
import ./ruler

const margin = 50.0
const inner_width = chart.width
const max_wall_height = 900.0
const line_height = 20.0
const letter_width = 8.5  // In the report's type, with a little to spare.

pub fn svg(preview: Preview, picture: Picture) -> Text {
  zoom = min(inner_width / F64(picture.columns), max_wall_height / F64(picture.rows))
  chart_top = margin + zoom * F64(picture.rows) + 70.0
  report_top = chart_top + chart.height + 60.0
  lines = report.write(preview)
  longest = lines.lines().map(line => line.char_count()).max() else 0
  width = max(inner_width, (letter_width * F64(longest)).ceil()) + 2.0 * margin
  height = (report_top + line_height * F64(lines.lines().size) + margin).round()
  page: Html = """
    <svg xmlns="http://www.w3.org/2000/svg" viewBox="0 0 {width} {height}" font-family="sans-serif" font-size="13" fill="#3a342c">
    <title>Crystal glaze preview</title>
    <rect width="{width}" height="{height}" fill="#faf7f1"/>
    <g transform="translate({margin} {margin})">{unrolled_wall(preview, picture, zoom)}</g>
    <g transform="translate({margin} {chart_top.round()})">{chart.draw(preview)}</g>
    <g transform="translate({margin} {report_top.round()})" font-family="monospace" font-size="14">{typeset(lines)}</g>
    </svg>

    """
  page.xml()
}

fn unrolled_wall(preview: Preview, picture: Picture, zoom: F64) -> Html {
  width = zoom * F64(picture.columns)
  height = zoom * F64(picture.rows)
  address = Url.picture("data:image/png;base64,{codec.base64(png.encode(picture))}")
    else panic("that's a PNG")
  legend = if preview.plan.bands.is_empty() { "" } else { " The plain brick red is unglazed clay." }
  """
    <text y="-12">The unrolled wall, in mm. Its left and right edges join at the seam.{legend}</text>
    <image width="{width}" height="{height}" href="{address}"/>{clay_strips(preview, zoom)}{ruler.marks(preview.plan.mug, width, height)}
    """
}

// A viewer blurs the picture as it enlarges it, which would smear crystals onto the clay. So the
// clay is drawn again on top.
fn clay_strips(preview: Preview, zoom: F64) -> List<Html> {
  width = zoom * F64(preview.race.wall.columns)
  color = codec.hex(paint.to_bytes(clay()))
  var strips = List<Html>(), top = 0
  for run in preview.race.unglazed.chunks_by(is_clay => is_clay) {
    if run[0] {
      strips.push(
        "<rect y='{zoom * F64(top)}' width='{width}' height='{zoom * F64(run.size)}' fill='#{color}'/>"
      )
    }

    top += run.size
  }

  strips
}

// No-break spaces keep the report's columns lined up.
fn typeset(text: Str) -> List<Html> {
  var parts = List<Html>()
  for index, line in text.lines() {
    parts.push("<text y='{line_height * F64(index)}'>{line.replace(" ", "\u{a0}")}</text>\n")
  }

  parts
}
