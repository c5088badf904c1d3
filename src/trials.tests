// Generated kilns and schedules, and a model that follows them a degree at a time. It's written
// from the owner's words, and shares no code with the firing.

// Kiln lines and ramps end on a few marks, so that they often touch. Two of the marks are tiles.
pub type Mark = Int where 0 <= it <= 8
fn degrees_at(mark: Int) -> Int { 970 + 25 * mark }

// Picks one of five paces, so that two are often equal.
pub type Gear = Int where 0 <= it <= 4

// A degree takes a whole number of milliseconds at the even paces, and not at most of the odd ones.
pub const even_paces = [20, 60, 90, 480, 100_000]
pub const odd_paces = [7, 60, 110, 9998, 9999]

// A leg is only written `at full` if all of its way is measured.
pub data Leg { to: Mark, gear: Gear, melts: Bool, prefers_full: Bool }
pub type Order = hold(minutes: u8) | go(Leg)

// `heats` and `cools` have the kiln's pace from each mark to the next, if it's measured.
pub data Trial { heats: [Gear?; 8], cools: [Gear?; 8], start: Mark, orders: List<Order> }

pub data Degree { from: Int, to: Int, measured: Int?, pace: Int }

pub fn Degree.length_ms(self) -> Int { 3_600_000 / @pace }

// One step of the plan. A hold has no degrees.
pub data Followed {
  line: Int,
  text: Text,
  start: Int,
  melts: Bool = false,
  programmed: Int? = none,
  hold_ms: Int = 0,
  degrees: List<Degree> = [],
}

pub fn Followed.length_ms(self) -> Int { @hold_ms + @degrees.sum(degree => degree.length_ms()) }

// The start is on line 7, and the steps begin on line 8. The rates between tiles aren't whole.
const glaze_lines = """
  mug 22.6 mm across 40 mm tall
  chance 3
  seed 5 mm around 20 mm up
  tile 1020 grows 0.101 mm/h
  tile 1081 grows 0.537 mm/h
  tile 1120 grows 0.3 mm/h

  """

pub fn Trial.follow(self, paces: [Int]) -> List<Followed> {
  var steps = List<Followed>(), now = degrees_at(@start)
  for index, order in @orders {
    line = 8 + index
    match order {
      :hold(minutes) => steps.push(Followed {
        line,
        text: "hold {minutes} min",
        start: now,
        hold_ms: Int(minutes) * 60_000,
      })
      :go(leg) => {
        steps.push(@follow_leg(line, now, leg, paces))
        now = degrees_at(leg.to)
      }
    }
  }

  steps
}

fn Trial.follow_leg(self, line: Int, start: Int, leg: Leg, paces: [Int]) -> Followed {
  end = degrees_at(leg.to)
  gears = if start < end { @heats } else { @cools }
  is_full = leg.prefers_full
    and gears[(min(start, end) - 970) / 25..(max(start, end) - 970) / 25].all(
      gear => gear is not none
    )
  number = paces[leg.gear]
  degrees = List.filled_by((end - start).abs(), count => {
    from = start + count * (end - start).sign()
    to = from + (end - start).sign()
    measured = gears[(min(from, to) - 970) / 25].map(gear => paces[gear])
    pace = if measured is some(limit) and (is_full or limit < number) { limit } else { number }
    Degree { from, to, measured, pace }
  })

  text = "{verb(leg.melts)} {end} at {if is_full { "full" } else { "{number}/h" }}"
  Followed {
    line,
    text,
    start,
    melts: leg.melts,
    programmed: if is_full { none } else { number },
    degrees,
  }
}

fn verb(melts: Bool) -> Str {
  if melts { "melt" } else { "ramp" }
}

// The plan as the potter would write it, with the kiln's lines at its end.
pub fn Trial.plan(self, paces: [Int]) -> Text {
  var lines = @follow(paces).map(step => step.text)
  for band in 0..8 {
    (cooler, hotter) = (degrees_at(band), degrees_at(band + 1))
    if @heats[band] is some(gear) {
      lines.push("kiln heats {cooler} to {hotter} at {paces[gear]}/h")
    }

    if @cools[band] is some(gear) {
      lines.push("kiln cools {hotter} to {cooler} at {paces[gear]}/h")
    }
  }

  @plan_with(lines)
}

// The plan with no kiln lines, and each true pace written out as a ramp of its own.
pub fn Trial.written_out(self, paces: [Int]) -> Text {
  var lines = List<Text>()
  for step in @follow(paces) {
    if step.degrees.is_empty() { lines.push(step.text.replace("full", "1/h")) }
    for run in step.degrees.chunks_by(degree => degree.pace) {
      lines.push("{verb(step.melts)} {run[run.size - 1].to} at {run[0].pace}/h")
    }
  }

  @plan_with(lines)
}

fn Trial.plan_with(self, lines: [Text]) -> Text {
  "{glaze_lines}start {degrees_at(@start)}\n{lines.join("\n")}\nhold 0 min\n"
}
