// The ends of each gap, for a kiln whose cooling is measured from 50 to 40 and from 30 to 10.
fn gaps_between(from: Temperature, to: Temperature) -> List<(Int, Int)> {
  var kiln = Kiln.new()
  expect kiln.measure(50, 40, 100) and kiln.measure(30, 20, 100) and kiln.measure(20, 10, 60)
  kiln.gaps(from, to).map(gap => (gap.from, gap.to))
}

test "gaps are unbroken, in the order fired, and end where the ramp does" {
  expect gaps_between(3000, 0) == [(3000, 50), (40, 30), (10, 0)]
  expect gaps_between(35, 9) == [(35, 30), (10, 9)]
  expect gaps_between(0, 3000) == [(0, 3000)]
}

test "a way that's all measured, or that goes nowhere, has no gap" {
  expect gaps_between(30, 10).is_empty() and gaps_between(35, 35).is_empty()
}
