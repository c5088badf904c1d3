// For the kiln's pace: generated kilns and schedules, and a model that follows them a degree at a
// time. It's written from the potter's words, and shares no code with the program.
import ./moves { Aim, Move, schedule_text }

// Kiln lines and ramps end on a few marks, so that they often touch. Two of the marks are tiles.
pub type Mark = Int where 0 <= it <= 8
fn mark_degrees(mark: Int) -> Int { 970 + 25 * mark }

// Picks one of five paces, so that two are often equal.
pub type Gear = Int where 0 <= it <= 4

// A degree takes a whole number of milliseconds at the even paces, and not at most of the odd ones.
pub const even_paces = [20, 60, 90, 480, 100_000]
pub const odd_paces = [7, 60, 110, 9998, 9999]

// A ramp or melt is only written `at full` if all of its way is measured.
pub data Goal { to: Mark, gear: Gear, prefers_full: Bool }

// `heats` and `cools` have the kiln's pace from each mark to the next, if it's measured.
pub data Trial { heats: [Gear?; 8], cools: [Gear?; 8], start: Mark, moves: List<Move<u8, Goal>> }

pub data Degree { from: Int, to: Int, measured: Int?, pace: Int }

pub fn Degree.length_ms(self) -> Int { 3_600_000 / @pace }

// One step of the plan. A hold has no degrees.
pub data Followed {
  line: Int,
  move: Move<u8, Goal>,
  start: Int,
  programmed: Int? = none,
  hold_ms: Int = 0,
  degrees: List<Degree> = [],
}

pub fn Followed.length_ms(self) -> Int { @hold_ms + @degrees.sum(degree => degree.length_ms()) }

// The start is on line 7, and the steps begin on line 8. The rates between tiles aren't whole.
const glaze_lines = """
  mug 22.6 mm across 40 mm tall
  chance 3
  seed 5 mm around 20 mm up
  tile 1020 grows 0.101 mm/h
  tile 1081 grows 0.537 mm/h
  tile 1120 grows 0.3 mm/h

  """

pub fn Trial.follow(self, paces: [Int]) -> List<Followed> {
  var steps = List<Followed>(), now = mark_degrees(@start)
  for index, move in @moves {
    step = Followed { line: 8 + index, move, start: now }
    match move {
      :hold(minutes) => steps.push(Followed { ..step, hold_ms: Int(minutes) * 60_000 })
      :ramp(goal) | :melt(goal) => {
        (programmed, degrees) = @head_for(goal, now, paces)
        steps.push(Followed { ..step, programmed, degrees })
        now = mark_degrees(goal.to)
      }
    }
  }

  steps
}

// The pace that's programmed for a ramp or melt, and each degree of its way.
fn Trial.head_for(self, goal: Goal, start: Int, paces: [Int]) -> (Int?, List<Degree>) {
  end = mark_degrees(goal.to)
  gears = if start < end { @heats } else { @cools }
  is_full = goal.prefers_full
    and gears[(min(start, end) - 970) / 25..(max(start, end) - 970) / 25].all(
      gear => gear is not none
    )
  number = paces[goal.gear]
  degrees = List.filled_by((end - start).abs(), count => {
    from = start + count * (end - start).sign()
    to = from + (end - start).sign()
    measured = gears[(min(from, to) - 970) / 25].map(gear => paces[gear])
    pace = if measured is some(limit) and (is_full or limit < number) { limit } else { number }
    Degree { from, to, measured, pace }
  })

  (if is_full { none } else { number }, degrees)
}

// The plan as the potter would write it, with the kiln's lines at its end.
pub fn Trial.plan(self, paces: [Int]) -> Text {
  steps = @follow(paces).map(step => step.move.text(goal => Aim {
    degrees: mark_degrees(goal.to),
    pace: step.programmed,
  }))

  var text = glaze_lines + schedule_text(mark_degrees(@start), steps)
  for mark in 0..8 {
    (cooler, hotter) = (mark_degrees(mark), mark_degrees(mark + 1))
    if @heats[mark] is some(gear) {
      text.add("kiln heats {cooler} to {hotter} at {paces[gear]}/h\n")
    }

    if @cools[mark] is some(gear) {
      text.add("kiln cools {hotter} to {cooler} at {paces[gear]}/h\n")
    }
  }

  text
}

// The plan with no kiln lines, and each true pace written out as a ramp of its own.
pub fn Trial.written_out(self, paces: [Int]) -> Text {
  var steps = List<Text>()
  for step in @follow(paces) {
    if step.degrees.is_empty() {
      steps.push(step.move.text(_ => Aim { degrees: step.start, pace: step.programmed else 1 }))
    }

    for run in step.degrees.chunks_by(degree => degree.pace) {
      steps.push(step.move.text(_ => Aim { degrees: run[run.size - 1].to, pace: run[0].pace }))
    }
  }

  glaze_lines + schedule_text(mark_degrees(@start), steps)
}
