import ./pace_model { Trial, even_paces }
import ./pages { baseline, elements, is_near, label, number, numbers, page_for }
import ./samples { preview_of, seeded_mug }
import ./warning_model { Sketch }

test "the chart has each ring under its own step, and draws in red just what no tile covers" {
  page = page_for("tile 1050 grows 3 mm/h")

  // The sample's curve in hours and degrees, with a corner at each tile.
  corners = [
    (0.0, 20),
    (4.9, 1000),
    (5.15, 1050),
    (5.4, 1100),
    (6.0, 1220),
    (6.5, 1100),
    (8.5, 1100),
    (8.75, 1050),
    (9.0, 1000),
    (10.5, 1000),
    (11.5, 900),
  ]
  strokes = elements(page, "line")
  expect strokes.size == 10

  // The curve's start, its end and its peak give the chart's scales.
  (left, right) = (number(strokes[0], "x1"), number(strokes[9], "x2"))
  (low, high) = (number(strokes[0], "y1"), number(strokes[3], "y2"))
  xs = corners.map(((hours, _)) => left + (right - left) * hours / 11.5)
  ys = corners.map(((_, degrees)) => low + (high - low) * F64(degrees - 20) / 1200.0)
  for at, line in strokes {
    expect is_near(number(line, "x1"), xs[at]) and is_near(number(line, "y1"), ys[at])
    expect is_near(number(line, "x2"), xs[at + 1]) and is_near(number(line, "y2"), ys[at + 1])
    expect line.contains("#c8321e") == [0, 3, 4, 9].has(at)
  }

  (hot, cool) = (ys[3], ys[1])
  expect 0.0 < hot < cool < height
  expect is_near(number(label(page, "end", "1100"), "y") - baseline, hot)
  expect is_near(number(label(page, "end", "1000"), "y") - baseline, cool)
  expect is_near(number(label(page, "middle", "6:30"), "x"), xs[5])
  expect is_near(number(label(page, "middle", "9:00"), "x"), xs[8])

  white = elements(page, "rect").first_where(rect => rect.contains("\"#fff\""))
    else panic("the tiles cover a part")
  expect is_near(number(white, "y"), hot) and is_near(number(white, "height"), cool - hot)

  names = elements(page, "text").filter(text => text.contains("font-size=\"11\""))
  for index, (from, to) in [(5, 6), (6, 8), (8, 9)] {
    top = numbers(elements(page, "polygon")[index], "points")[2..6]
    expect is_near(top[0], xs[from]) and is_near(top[1], ys[from])
    expect is_near(top[2], xs[to]) and is_near(top[3], ys[to])
    expect names[index].ends_with(">{index + 1}")
    expect 0.0 < xs[from] < number(names[index], "x") < xs[to] < width
  }
}

test "the rings' fills have the colors of the plan's glaze" {
  // The holds are at the hottest tile and the coolest, and the ramp's middle is halfway.
  fills = page_for("glaze iron")
    .split_text("<polygon")[1..]
    .map(fill => copy fill.split('#').get(1)?.first_bytes(6))
  expect fills == ["a85a1c", "dca444", "f5e6b8"]
}

test "a cold tile that grows nothing doesn't drain the rings' colors, or flatten the chart" {
  lines = "tile 980 grows 0 mm/h\nstart 1100\nhold 1 h\nramp 1010 at 400/h\nhold 1 h\n"
  plain = preview_of(seeded_mug + lines, 200)
  cold = preview_of(seeded_mug + lines + "tile 20 grows 0 mm/h", 200)
  drawn = draw(cold).text()
  expect elements(drawn, "polygon") == elements(draw(plain).text(), "polygon")
  expect number(label(drawn, "end", "980"), "y") - number(label(drawn, "end", "1100"), "y")
    > height / 2.0

  palette = plain.plan.glaze.palette()
  expect paint.paint(cold, palette) == paint.paint(plain, palette)
}

test "a chart with rings closes in on the growing range, and is pink just where no tile covers" (
  sketch: Sketch,
) {
  preview = sketch.preview()
  frame = frame_of(preview)
  drawn = draw(preview).text()
  tiles = sketch.tiles()
  covered = (tiles[0].0, tiles[tiles.size - 1].0)
  (coolest, hottest) = if preview.rings.is_empty() { covered } else { sketch.growing_range() }
  expect drawn.count("text-anchor=\"end\"") == 2
  for degrees in [coolest, hottest] {
    y = number(label(drawn, "end", "{degrees}"), "y") - baseline
    expect is_near(y, frame.y(degrees)) and 0.0 < y < height
  }

  if not preview.rings.is_empty() and coolest < hottest {
    expect frame.y(coolest) - frame.y(hottest) > 0.39 * height
  }

  white = elements(drawn, "rect")[1]
  expect is_near(number(white, "y"), frame.y(covered.1))
  expect is_near(number(white, "y") + number(white, "height"), frame.y(covered.0))
}

test "a ring's fill follows the curve where the pace changes, and the caption explains the mark" {
  page = page_for("kiln cools 1040 to 1000 at 40/h")
  strokes = elements(page, "line")
  expect strokes.map(line => number(line, "stroke-width") > 2.0) == List.filled_by(9, at => at == 6)

  (quick, slow) = (strokes[5], strokes[6])
  corners = [(quick, "1"), (slow, "1"), (slow, "2")]
  points = numbers(elements(page, "polygon")[1], "points")
  expect points[2..points.size - 2]
    == corners.flat_map(((line, end)) => [number(line, "x{end}"), number(line, "y{end}")])

  expect page.contains("pink bands. The line is thick where your kiln sets the pace.</text>")
  expect page.contains("   7  1 h 18 min  slowed by 48 min, not measured from 1100 to 1040 °C<")
  expect page_for("").contains("pink bands.</text>")
}

test "the chart shows the true firing, and marks just where the kiln sets the pace" (trial: Trial) {
  // Each stretch's end in time and degrees, and its mark. The trial has three tiles.
  var expected = List<(Int, Int, Bool)>(), ms = 0
  for step in trial.follow(even_paces) {
    ms += step.hold_ms
    if step.hold_ms > 0 { expected.push((ms, step.start, false)) }
    for run in step.degrees.chunks_by(degree => {
      (degree.pace, [1020, 1081, 1120].count(tile => tile <= min(degree.from, degree.to)))
    }) {
      ms += run.sum(degree => degree.length_ms())
      is_marked = step.programmed.map(number => run[0].pace < number) else true
      expected.push((ms, run[run.size - 1].to, is_marked))
    }
  }

  preview = preview_of(trial.plan(even_paces))
  frame = frame_of(preview)
  strokes = elements(draw(preview).text(), "line")
  expect strokes.size == expected.size
  for at, (ends_ms, degrees, is_marked) in expected {
    expect is_near(number(strokes[at], "x2"), frame.x(ends_ms))
    expect is_near(number(strokes[at], "y2"), frame.y(degrees))
    expect number(strokes[at], "stroke-width") == if is_marked { 7.0 } else { 2.0 }
  }
}
