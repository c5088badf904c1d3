import ./pages { elements, is_near, number, numbers, page_for, page_of }
import ./samples { preview_of, two_holds }

test "the page has the wall, a fill for each ring, and the report with its flags" {
  page = page_for("")
  expect page.contains("href=\"data:image/png;base64,iVBORw0KGgo")
  expect page.count("<polygon") == 3
  expect page.contains("held at 1100 °C for 2 h") and page.contains("hotter than any tile")
}

test "the wall, the chart and all of the report fit on the page, one under another" {
  text = two_holds.replace("40 mm tall", "{each(5, 400)} mm tall")
  page = page_of(preview_of(text, 71))
  view = numbers(elements(page, "svg")[0], "viewBox")
  image = elements(page, "image")[0]
  tops = elements(page, "g").map(group => numbers(group, "transform")[1])
  texts = elements(page, "text")
  expect margin + number(image, "width") <= view[2]
  expect tops[0] + number(image, "height") < tops[1]
  expect tops[1] + chart.height < tops[2]
  expect tops[2] + number(texts[texts.size - 1], "y") < view[3]
}

test "the page widens for a row that names many unmeasured stretches" {
  page =
    page_for([1020, 1040, 1060, 1080].map(at => "kiln cools {at + 5} to {at} at 9/h\n").join(""))
  texts = elements(page, "text")
  (_, some(row)) = texts[texts.size - 1].cut('>') else panic("it has words")
  expect row.count("not measured") == 5

  // A monospaced letter is 0.6 of its size wide.
  expect margin + 0.6 * 14.0 * F64(row.char_count())
    < numbers(elements(page, "svg")[0], "viewBox")[2]
  expect numbers(elements(page_for(""), "svg")[0], "viewBox")[2] == 1300.0
}

test "the caption says what the clay is, only if there is some" {
  page = page_for("unglazed 0 to 4 mm up")
  expect page.contains("join at the seam. The plain brick red is unglazed clay.</text>")
  expect page.contains(">Unglazed: 10.0% of the wall (284 of 2,840 pixels)<")
  expect page_for("").contains("join at the seam.</text>")
}

test "the page lays plain clay over just the unglazed rows" {
  page = page_for("unglazed 0 to 3 mm up\nunglazed 3 to 4 mm up\nunglazed 22.2 to 22.3 mm up")
  image = elements(page, "image")[0]
  (_, some(on_top)) = page.cut_text("<image") else panic("it has the wall")
  strips = elements(on_top, "rect").filter(rect => rect.contains("#b8503c"))
  expect strips.size == 2
  row_height = number(image, "height") / 40.0
  for at, (top, rows) in [(17.0, 1.0), (36.0, 4.0)] {
    expect is_near(number(strips[at], "y"), top * row_height)
    expect is_near(number(strips[at], "height"), rows * row_height)
    expect number(strips[at], "width") == number(image, "width")
  }

  expect not page_for("").contains("#b8503c")
}

test "a firing that grows nothing still has a page" {
  page = page_for("melt 1300 at 100/h")
  expect page.count("<polygon") == 0 and page.contains("No rings")
}

test "the report's text is escaped" { expect typeset("<0.1%")[0].text().contains("&lt;0.1%") }

table Extreme | size: Str | degrees: Int | rate: Str | pace: Int | hours: Str {
  least       | "1"       | 0            | "0"       | 1         | "0"
  small       | "1.001"   | 1            | "0.001"   | 2         | "0.001"
  usual       | "80"      | 1050         | "3"       | 150       | "2"
  most        | "2000"    | 3000         | "1000"    | 100_000   | "1000"
}

test "any plan that's accepted gets a page" (picks: [Extreme; 11]) {
  [across, tall, first_tile, first_rate, second_tile, second_rate, start, to, pace, wait, back] =
    picks
  preview = preview_of("""
    mug {across.size} mm across {tall.size} mm tall
    chance 0.001
    seed 0 mm around {tall.size} mm up
    tile {first_tile.degrees} grows {first_rate.rate} mm/h
    tile {if second_tile == first_tile { 1100 } else { second_tile.degrees }} grows {second_rate.rate} mm/h
    start {start.degrees}
    ramp {to.degrees} at {pace.pace}/h
    hold {wait.hours} h
    ramp {back.degrees} at {pace.pace}/h
    """)
  page = page_of(preview)
  drawn = page[page.find_bytes("The firing, in") else panic("it has a chart")..]
  expect not drawn.lower_ascii().contains("nan") and not drawn.contains("inf")
}
