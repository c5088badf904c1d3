// The steps that every generated schedule is made of, and how they're written in a plan.

// Each model narrows `Minutes` and `Target` to values that often meet the edges that it's about.
pub type Move<Minutes, Target> = hold(Minutes) | ramp(Target) | melt(Target)

// Where a ramp or a melt goes, and at how many degrees an hour. With no pace, it goes at full.
pub data Aim { degrees: Int, pace: Int? }

fn Aim.text(self) -> Text {
  if @pace is some(pace) { "{@degrees} at {pace}/h" } else { "{@degrees} at full" }
}

// The move's line in a plan.
pub fn Move.text<Minutes: Shown, Target>(self, aim_at: fn(Target) -> Aim) -> Text {
  match self {
    :hold(minutes) => "hold {minutes} min"
    :ramp(target) => "ramp {aim_at(target).text()}"
    :melt(target) => "melt {aim_at(target).text()}"
  }
}

// The `start` line, and then the steps. A plan needs a step, so a last one is added that does
// nothing.
pub fn schedule_text(start: Int, steps: [Text]) -> Text {
  "start {start}\n" + steps.map(step => "{step}\n").join("") + "hold 0 min\n"
}
