import ./samples { sample_preview }

fn page_for(more_lines: Str) -> Text {
  preview = sample_preview(more_lines)
  svg(preview, paint.paint(preview, preview.plan.glaze.palette())).replace("\u{a0}", " ")
}

test "the page has the wall, a band for each ring, and the report with its flags" {
  page = page_for("")
  expect page.contains("href=\"data:image/png;base64,iVBORw0KGgo")
  expect page.count("<polygon") == 3
  expect page.contains("held at 1100 °C for 2 h") and page.contains("hotter than any tile")
}

test "a firing that grows nothing still has a page" {
  page = page_for("melt 1300 at 100/h")
  expect page.count("<polygon") == 0 and page.contains("No rings")
}

test "the report's text is escaped" { expect typeset("<0.1%")[0].text().contains("&lt;0.1%") }

expect [0.01, 1.0, 1.1, 21.0, 501.0].map(round_step) == [1, 1, 2, 50, 1000]
