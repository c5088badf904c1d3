import ./pages { baseline, elements, is_near, label, number, page_for }

test "the ruler measures the wall as a seed's line does, from the seam and up from the foot" {
  page = page_for("")
  image = elements(page, "image")[0]
  mm = each(0, 5, 40)
  x = number(label(page, "middle", "{mm}"), "x")
  y = number(label(page, "end", "{mm}"), "y") - baseline
  expect is_near(x, number(image, "width") * F64(mm) / 71.0)
  expect is_near(y, number(image, "height") * (1.0 - F64(mm) / 40.0))
}

expect [0.01, 1.0, 1.1, 21.0, 501.0].map(round_step) == [1, 1, 2, 50, 1000]
