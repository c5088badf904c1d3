// Finds the steps whose pace is set by the kiln, or isn't measured.
import ./firing { Firing, Span }
import ./kiln { Gap, Kiln }
import ./period { Period }
import ./tiles { Range }

// `has_gap` is true if any part of any ramp or melt has no measured pace.
pub data Pacing { has_gap: Bool, notable_steps: List<StepPace> }

pub data StepPace {
  period: Period,
  is_full: Bool,
  lost_ms: Size?,   // None unless the kiln is slower than the step's number. It can round to 0.
  gaps: List<Gap>,  // Just those that could change the picture.
}

// Returns none if the kiln has no measured pace at all.
pub fn find_pacing(kiln: Kiln, firing: Firing) -> Pacing? {
  if kiln.is_unmeasured() { return none }

  var has_gap = false, notable_steps = List<StepPace>()
  for spans in firing.spans.chunks_by(span => span.line) {
    step = pace_of(spans, kiln, firing.tiles.covered_range())
    has_gap = has_gap or not kiln.gaps(step.period.from, step.period.to).is_empty()
    if step.is_notable() { notable_steps.push(step) }
  }

  Pacing { has_gap, notable_steps }
}

fn StepPace.is_notable(self) -> Bool { @is_full or @lost_ms is not none or not @gaps.is_empty() }

// `spans` are all those of one step.
fn pace_of(spans: [Span], kiln: Kiln, covered: Range) -> StepPace {
  period = Period.of(spans)
  losses = spans.filter_map(span => span.lost_ms())

  // An unmeasured pace can only change the picture after the last melt, and within the tiles.
  gaps = if spans[0].phase == :after_melts {
    kiln.gaps(covered.nearest(period.from), covered.nearest(period.to))
  } else {
    []
  }

  StepPace {
    period,
    is_full: spans[0].pace is some(pace) and pace.programmed is none,
    lost_ms: if losses.is_empty() { none } else { losses.sum() },
    gaps,
  }
}
