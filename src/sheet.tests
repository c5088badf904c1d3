import ./pace_model { Trial, even_paces }
import ./samples { preview_of, sample_preview, seeded_mug, two_holds }
import ./warning_model { Sketch }

fn page_of(preview: Preview) -> Text {
  svg(preview, paint.paint(preview, preview.plan.glaze.palette())).replace("\u{a0}", " ")
}

fn page_for(more_lines: Str) -> Text { page_of(sample_preview(more_lines)) }

test "the page has the wall, a band for each ring, and the report with its flags" {
  page = page_for("")
  expect page.contains("href=\"data:image/png;base64,iVBORw0KGgo")
  expect page.count("<polygon") == 3
  expect page.contains("held at 1100 °C for 2 h") and page.contains("hotter than any tile")
}

test "the chart's bands have the colors of the plan's glaze" {
  // The holds are at the hottest tile and the coolest, and the ramp's middle is halfway.
  fills = page_for("glaze iron")
    .split_text("<polygon")[1..]
    .map(band => copy band.split('#').get(1)?.first_bytes(6))
  expect fills == ["a85a1c", "dca444", "f5e6b8"]
}

// Each of the page's elements with this name, up to the next tag.
fn elements(page: Str, name: Str) -> List<Text> {
  page.replace("'", "\"").split('<').filter(tag => tag.starts_with("{name} ")).map(tag => "{tag}")
}

// The numbers in one of an element's attributes.
fn numbers(element: Str, attribute: Str) -> List<F64> {
  (_, some(rest)) = element.cut_text(" {attribute}=\"") else panic("it has that attribute")
  rest.cut('"').0.split_in(ascii_set(" ,()")).filter_map(word => word.to_float())
}

fn number(element: Str, attribute: Str) -> F64 { numbers(element, attribute)[0] }

fn label(page: Str, anchor: Str, words: Str) -> Text {
  elements(page, "text").first_where(text => text.ends_with("text-anchor=\"{anchor}\">{words}"))
    else panic("the page has that label")
}

fn is_near(a: F64, b: F64) -> Bool { (a - b).abs() < 0.6 }

// A label's baseline is this far below the height that it marks.
const baseline = 4.0

test "the ruler measures the wall as a seed's line does, from the seam and up from the foot" {
  page = page_for("")
  image = elements(page, "image")[0]
  mm = each(0, 5, 40)
  x = number(label(page, "middle", "{mm}"), "x")
  y = number(label(page, "end", "{mm}"), "y") - baseline
  expect is_near(x, number(image, "width") * F64(mm) / 71.0)
  expect is_near(y, number(image, "height") * (1.0 - F64(mm) / 40.0))
}

test "the chart has each ring under its own step, and draws in red just what no tile covers" {
  page = page_for("tile 1050 grows 3 mm/h")

  // The sample's curve in hours and degrees, with a corner at each tile.
  corners = [
    (0.0, 20),
    (4.9, 1000),
    (5.15, 1050),
    (5.4, 1100),
    (6.0, 1220),
    (6.5, 1100),
    (8.5, 1100),
    (8.75, 1050),
    (9.0, 1000),
    (10.5, 1000),
    (11.5, 900),
  ]
  strokes = elements(page, "line")
  expect strokes.size == 10

  // The curve's start, its end and its peak give the chart's scales.
  (left, right) = (number(strokes[0], "x1"), number(strokes[9], "x2"))
  (low, high) = (number(strokes[0], "y1"), number(strokes[3], "y2"))
  xs = corners.map(((hours, _)) => left + (right - left) * hours / 11.5)
  ys = corners.map(((_, degrees)) => low + (high - low) * F64(degrees - 20) / 1200.0)
  for at, line in strokes {
    expect is_near(number(line, "x1"), xs[at]) and is_near(number(line, "y1"), ys[at])
    expect is_near(number(line, "x2"), xs[at + 1]) and is_near(number(line, "y2"), ys[at + 1])
    expect line.contains("#c8321e") == [0, 3, 4, 9].has(at)
  }

  (hot, cool) = (ys[3], ys[1])
  expect 0.0 < hot < cool < chart_height
  expect is_near(number(label(page, "end", "1100"), "y") - baseline, hot)
  expect is_near(number(label(page, "end", "1000"), "y") - baseline, cool)
  expect is_near(number(label(page, "middle", "6:30"), "x"), xs[5])
  expect is_near(number(label(page, "middle", "9:00"), "x"), xs[8])

  white = elements(page, "rect").first_where(rect => rect.contains("\"#fff\""))
    else panic("the tiles have a band")
  expect is_near(number(white, "y"), hot) and is_near(number(white, "height"), cool - hot)

  names = elements(page, "text").filter(text => text.contains("font-size=\"11\""))
  for index, (from, to) in [(5, 6), (6, 8), (8, 9)] {
    top = numbers(elements(page, "polygon")[index], "points")[2..6]
    expect is_near(top[0], xs[from]) and is_near(top[1], ys[from])
    expect is_near(top[2], xs[to]) and is_near(top[3], ys[to])
    expect names[index].ends_with(">{index + 1}")
    expect 0.0 < xs[from] < number(names[index], "x") < xs[to] < inner_width
  }
}

test "a cold tile that grows nothing doesn't drain the rings' colors, or flatten the chart" {
  lines = "tile 980 grows 0 mm/h\nstart 1100\nhold 1 h\nramp 1010 at 400/h\nhold 1 h\n"
  plain = preview_of(seeded_mug + lines, 200)
  cold = preview_of(seeded_mug + lines + "tile 20 grows 0 mm/h", 200)
  drawn = chart(cold).text()
  expect elements(drawn, "polygon") == elements(chart(plain).text(), "polygon")
  expect number(label(drawn, "end", "980"), "y") - number(label(drawn, "end", "1100"), "y")
    > chart_height / 2.0

  palette = plain.plan.glaze.palette()
  expect paint.paint(cold, palette) == paint.paint(plain, palette)
}

test "a chart with rings closes in on the growing range, and is pink just where no tile covers" (
  sketch: Sketch,
) {
  preview = sketch.preview()
  frame = frame_of(preview)
  drawn = chart(preview).text()
  tiles = sketch.tiles()
  covered = (tiles[0].0, tiles[tiles.size - 1].0)
  (coolest, hottest) = if preview.rings.is_empty() { covered } else { sketch.growing_range() }
  expect drawn.count("text-anchor=\"end\"") == 2
  for degrees in [coolest, hottest] {
    y = number(label(drawn, "end", "{degrees}"), "y") - baseline
    expect is_near(y, frame.y(degrees)) and 0.0 < y < chart_height
  }

  if not preview.rings.is_empty() and coolest < hottest {
    expect frame.y(coolest) - frame.y(hottest) > 0.39 * chart_height
  }

  white = elements(drawn, "rect")[1]
  expect is_near(number(white, "y"), frame.y(covered.1))
  expect is_near(number(white, "y") + number(white, "height"), frame.y(covered.0))
}

test "a ring's band follows the curve where the pace changes, and the caption explains the mark" {
  page = page_for("kiln cools 1040 to 1000 at 40/h")
  strokes = elements(page, "line")
  expect strokes.map(line => number(line, "stroke-width") > 2.0) == List.filled_by(9, at => at == 6)

  (quick, slow) = (strokes[5], strokes[6])
  corners = [(quick, "1"), (slow, "1"), (slow, "2")]
  points = numbers(elements(page, "polygon")[1], "points")
  expect points[2..points.size - 2]
    == corners.flat_map(((line, end)) => [number(line, "x{end}"), number(line, "y{end}")])

  expect page.contains("pink bands. The line is thick where your kiln sets the pace.</text>")
  expect page.contains("   7  1 h 18 min  slowed by 48 min, not measured from 1100 to 1040 °C<")
  expect page_for("").contains("pink bands.</text>")
}

test "the chart shows the true firing, and marks just where the kiln sets the pace" (trial: Trial) {
  // Each stretch's end in time and degrees, and its mark. The trial has three tiles.
  var expected = List<(Int, Int, Bool)>(), ms = 0
  for step in trial.follow(even_paces) {
    ms += step.hold_ms
    if step.hold_ms > 0 { expected.push((ms, step.start, false)) }
    for run in step.degrees.chunks_by(degree => {
      (degree.pace, [1020, 1081, 1120].count(tile => tile <= min(degree.from, degree.to)))
    }) {
      ms += run.sum(degree => degree.length_ms())
      is_marked = step.programmed.map(number => run[0].pace < number) else true
      expected.push((ms, run[run.size - 1].to, is_marked))
    }
  }

  preview = preview_of(trial.plan(even_paces))
  frame = frame_of(preview)
  strokes = elements(chart(preview).text(), "line")
  expect strokes.size == expected.size
  for at, (ends_ms, degrees, is_marked) in expected {
    expect is_near(number(strokes[at], "x2"), frame.x(ends_ms))
    expect is_near(number(strokes[at], "y2"), frame.y(degrees))
    expect number(strokes[at], "stroke-width") == if is_marked { 7.0 } else { 2.0 }
  }
}

test "the wall, the chart and all of the report fit on the page, one under another" {
  text = two_holds.replace("40 mm tall", "{each(5, 400)} mm tall")
  page = page_of(preview_of(text, 71))
  view = numbers(elements(page, "svg")[0], "viewBox")
  image = elements(page, "image")[0]
  tops = elements(page, "g").map(group => numbers(group, "transform")[1])
  texts = elements(page, "text")
  expect margin + number(image, "width") <= view[2]
  expect tops[0] + number(image, "height") < tops[1]
  expect tops[1] + chart_height < tops[2]
  expect tops[2] + number(texts[texts.size - 1], "y") < view[3]
}

test "the page widens for a row that names many unmeasured stretches" {
  page =
    page_for([1020, 1040, 1060, 1080].map(at => "kiln cools {at + 5} to {at} at 9/h\n").join(""))
  texts = elements(page, "text")
  (_, some(row)) = texts[texts.size - 1].cut('>') else panic("it has words")
  expect row.count("not measured") == 5

  // A monospaced letter is 0.6 of its size wide.
  expect margin + 0.6 * 14.0 * F64(row.char_count())
    < numbers(elements(page, "svg")[0], "viewBox")[2]
  expect numbers(elements(page_for(""), "svg")[0], "viewBox")[2] == 1300.0
}

test "the caption says what the clay is, only if there is some" {
  page = page_for("unglazed 0 to 4 mm up")
  expect page.contains("join at the seam. The plain brick red is unglazed clay.</text>")
  expect page.contains(">Unglazed: 10.0% of the wall (284 of 2,840 pixels)<")
  expect page_for("").contains("join at the seam.</text>")
}

test "the page lays plain clay over just the unglazed rows" {
  page = page_for("unglazed 0 to 3 mm up\nunglazed 3 to 4 mm up\nunglazed 22.2 to 22.3 mm up")
  image = elements(page, "image")[0]
  (_, some(on_top)) = page.cut_text("<image") else panic("it has the wall")
  strips = elements(on_top, "rect").filter(rect => rect.contains("#b8503c"))
  expect strips.size == 2
  row_height = number(image, "height") / 40.0
  for at, (top, rows) in [(17.0, 1.0), (36.0, 4.0)] {
    expect is_near(number(strips[at], "y"), top * row_height)
    expect is_near(number(strips[at], "height"), rows * row_height)
    expect number(strips[at], "width") == number(image, "width")
  }

  expect not page_for("").contains("#b8503c")
}

test "a firing that grows nothing still has a page" {
  page = page_for("melt 1300 at 100/h")
  expect page.count("<polygon") == 0 and page.contains("No rings")
}

test "the report's text is escaped" { expect typeset("<0.1%")[0].text().contains("&lt;0.1%") }

expect [0.01, 1.0, 1.1, 21.0, 501.0].map(round_step) == [1, 1, 2, 50, 1000]

table Extreme | size: Str | degrees: Int | rate: Str | pace: Int | hours: Str {
  least       | "1"       | 0            | "0"       | 1         | "0"
  small       | "1.001"   | 1            | "0.001"   | 2         | "0.001"
  usual       | "80"      | 1050         | "3"       | 150       | "2"
  most        | "2000"    | 3000         | "1000"    | 100_000   | "1000"
}

test "any plan that's accepted gets a page" (picks: [Extreme; 11]) {
  [across, tall, first_tile, first_rate, second_tile, second_rate, start, to, pace, wait, back] =
    picks
  preview = preview_of("""
    mug {across.size} mm across {tall.size} mm tall
    chance 0.001
    seed 0 mm around {tall.size} mm up
    tile {first_tile.degrees} grows {first_rate.rate} mm/h
    tile {if second_tile == first_tile { 1100 } else { second_tile.degrees }} grows {second_rate.rate} mm/h
    start {start.degrees}
    ramp {to.degrees} at {pace.pace}/h
    hold {wait.hours} h
    ramp {back.degrees} at {pace.pace}/h
    """)
  page = page_of(preview)
  drawn = page[page.find_bytes("The firing, in") else panic("it has a chart")..]
  expect not drawn.lower_ascii().contains("nan") and not drawn.contains("inf")
}
