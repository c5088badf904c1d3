// Lemmas about a firing's spans.
part of firing

proof fn area_grows(first: Int, last: Int, length: Int, earlier: Int, later: Int) {
  require first >= 0, last >= 0, 0 < earlier <= later <= length
  claim scaled_growth(first, last, length, earlier) / (7200 * length)
    <= scaled_growth(first, last, length, later) / (7200 * length)
}

proof fn takes_one_more(schedule: Schedule, spans: [Span], cut: Int, index: Int, is_molten: Bool) {
  require 0 <= cut <= spans.size, 0 <= index < schedule.steps.size
  require schedule.is_cut_into(spans[..cut], index)
  require is_molten
    == every later in index..schedule.steps.size { schedule.steps[later].action is not :melt(_, _) }
  require carries_out(
    spans[cut..],
    schedule.kiln,
    schedule.steps[index],
    schedule.temperature_after(index),
    is_molten,
  )
  claim schedule.is_cut_into(spans, index + 1)
}

proof fn adds_up(spans: [Span]) {
  require is_unbroken(spans)
  claim spans.sum(span => span.growth())
    == if spans.last() is some(last) { last.reach_before + last.growth() } else { 0 }

  if spans.size > 0 { adds_up(spans[..spans.size - 1]) }
}
