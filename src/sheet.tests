import ./plan
import ./samples { sample_preview }

fn page_for(more_lines: Str) -> Text {
  preview = sample_preview(more_lines)
  svg(preview, paint.paint(preview, preview.plan.glaze.palette())).replace("\u{a0}", " ")
}

test "the page has the wall, a band for each ring, and the report with its flags" {
  page = page_for("")
  expect page.contains("href=\"data:image/png;base64,iVBORw0KGgo")
  expect page.count("<polygon") == 3
  expect page.contains("held at 1100 °C for 2 h") and page.contains("hotter than any tile")
}

test "the chart's bands have the colors of the plan's glaze" {
  // The holds are at the hottest tile and the coolest, and the ramp's middle is halfway.
  fills = page_for("glaze iron")
    .split_text("<polygon")[1..]
    .map(band => copy band.split('#').get(1)?.first_bytes(6))
  expect fills == ["a85a1c", "dca444", "f5e6b8"]
}

test "a firing that grows nothing still has a page" {
  page = page_for("melt 1300 at 100/h")
  expect page.count("<polygon") == 0 and page.contains("No rings")
}

test "the report's text is escaped" { expect typeset("<0.1%")[0].text().contains("&lt;0.1%") }

expect [0.01, 1.0, 1.1, 21.0, 501.0].map(round_step) == [1, 1, 2, 50, 1000]

table Extreme | size: Str | degrees: Int | rate: Str | pace: Int | hours: Str {
  least       | "1"       | 0            | "0"       | 1         | "0"
  small       | "1.001"   | 1            | "0.001"   | 2         | "0.001"
  usual       | "80"      | 1050         | "3"       | 150       | "2"
  most        | "2000"    | 3000         | "1000"    | 100_000   | "1000"
}

test "any plan that's accepted gets a page" (picks: [Extreme; 11]) {
  [across, tall, first_tile, first_rate, second_tile, second_rate, start, to, pace, wait, back] =
    picks
  given = plan.parse("""
    mug {across.size} mm across {tall.size} mm tall
    chance 0.001
    seed 0 mm around {tall.size} mm up
    tile {first_tile.degrees} grows {first_rate.rate} mm/h
    tile {if second_tile == first_tile { 1100 } else { second_tile.degrees }} grows {second_rate.rate} mm/h
    start {start.degrees}
    ramp {to.degrees} at {pace.pace}/h
    hold {wait.hours} h
    ramp {back.degrees} at {pace.pace}/h
    """)
  preview = Preview.new(given, 8, 1)
  page = svg(preview, paint.paint(preview, given.glaze.palette()))
  drawn = page[page.find_bytes("The firing, in") else panic("it has a chart")..]
  expect not drawn.lower_ascii().contains("nan") and not drawn.contains("inf")
}
