// Lemmas about a firing's spans.
part of firing

proof fn area_grows(first: Int, last: Int, length: Int, earlier: Int, later: Int) {
  require first >= 0, last >= 0, 0 < earlier <= later <= length
  claim scaled_growth(first, last, length, earlier) / (7200 * length)
    <= scaled_growth(first, last, length, later) / (7200 * length)
}

proof fn takes_one_more(schedule: Schedule, spans: [Span], cut: Int, index: Int) {
  require 0 <= cut <= spans.size, 0 <= index < schedule.steps.size
  require schedule.is_cut_into(spans[..cut], index)
  require carries_out(
    spans[cut..],
    schedule.kiln,
    schedule.steps[index],
    schedule.temperature_after(index),
    schedule.phase_of(index),
  )
  claim schedule.is_cut_into(spans, index + 1)
}

proof fn adds_up(spans: [Span]) {
  require is_unbroken(spans)
  claim spans.sum(span => span.growth())
    == if spans.last() is some(last) { last.reach_before + last.growth() } else { 0 }

  if spans.size > 0 { adds_up(spans[..spans.size - 1]) }
}

pub proof fn never_hurries(schedule: Schedule, spans: [Span], count: Int) {
  require schedule.is_cut_into(spans, count)
  claim every span in spans { schedule.allows(span) }
  decreases max(count, 0)

  if count == 0 { return }
  phase = schedule.phase_of(count - 1)
  from = schedule.temperature_after(count - 1)
  prove every cut in 0..=spans.size {
    if schedule.is_cut_into(spans[..cut], count - 1)
        and carries_out(spans[cut..], schedule.kiln, schedule.steps[count - 1], from, phase) {
      every span in spans { schedule.allows(span) }
    }
  } by {
    never_hurries(schedule, spans[..cut], count - 1)
    step_never_hurries(schedule, spans[cut..], count - 1, from, phase)
  }
}

proof fn step_never_hurries(
  schedule: Schedule,
  spans: [Span],
  index: Int,
  from: Int,
  phase: Phase,
) {
  require 0 <= index < schedule.steps.size
  require carries_out(spans, schedule.kiln, schedule.steps[index], from, phase)
  claim every span in spans { schedule.allows(span) }
}
