// For the warnings and the growing range: generated tiles and schedules, and a model of what the
// potter should be shown. It's written from her words, and shares no code with the program.
import ./moves { Aim, Move, schedule_text }
import ./preview { Preview }
import ./samples { preview_of }

// Where a sketch can have tiles.
const places = [20, 980, 1000, 1050, 1100, 1150, 1270]

// A step ends on one of those places or a degree to either side, so that edges and ties are common.
pub type Stop = Int where 0 <= it < 21
fn stop_degrees(stop: Stop) -> Int { places[stop / 3] + stop % 3 - 1 }

pub type Finding = no_tile | no_growth | slow | fast
pub type Findings = [Finding; 7] where it.any(finding => finding != :no_tile)
pub type Minutes = Int where 0 <= it <= 30
pub type Moves = List<Move<Minutes, Stop>> where it.size <= 8

pub data Sketch {
  findings: Findings,
  start: Stop,
  moves: Moves,
  is_fahrenheit: Bool,
  is_seeded: Bool,
  has_slow_kiln: Bool,
}

// Each tile's temperature and its rate in mm an hour, from the coolest.
pub fn Sketch.tiles(self) -> List<(Int, Int)> {
  var tiles = List<(Int, Int)>()
  for at, finding in @findings {
    match finding {
      :no_tile => {}
      :no_growth => tiles.push((places[at], 0))
      :slow => tiles.push((places[at], 1))
      :fast => tiles.push((places[at], 6))
    }
  }

  tiles
}

pub fn Sketch.growing_range(self) -> (Int, Int) {
  all = @tiles().map(((degrees, _)) => degrees)
  growing = @tiles().filter(((_, rate)) => rate > 0).map(((degrees, _)) => degrees)
  if growing.is_empty() { return (all[0], all[all.size - 1]) }
  (coolest, hottest) = (growing[0], growing[growing.size - 1])
  (
    all.filter(degrees => degrees < coolest).max() else coolest,
    all.filter(degrees => degrees > hottest).min() else hottest,
  )
}

// The rate in whole micrometers an hour, rounded toward the cooler tile's, if it's known.
fn Sketch.rate_at(self, degrees: Int) -> Int? {
  (cooler, below) = try @tiles().last_where(((at, _)) => at <= degrees)
  (hotter, above) = try @tiles().first_where(((at, _)) => at >= degrees)
  if cooler == hotter { return 1000 * below }
  1000 * below + 1000 * (above - below) * (degrees - cooler) / (hotter - cooler)
}

fn Sketch.grows_at(self, degrees: Int) -> Bool { @rate_at(degrees) is some(rate) and rate > 0 }

// One step of the plan. `can_grow` takes no notice of melts.
data Fired { line: Int, from: Int, to: Int, melts: Bool, can_grow: Bool }

fn Sketch.follow(self) -> List<Fired> {
  var steps = List<Fired>(), from = stop_degrees(@start)
  for index, move in @moves {
    (to, can_grow) = match move {
      :hold(minutes) => (from, minutes > 0 and @grows_at(from))
      :ramp(stop) | :melt(stop) => (stop_degrees(stop), @grows_between(from, stop_degrees(stop)))
    }

    steps.push(Fired { line: 3 + index, from, to, melts: move is :melt(_), can_grow })
    from = to
  }

  steps
}

// The kiln's temperature at the start, and after each step.
pub fn Sketch.temperatures(self) -> List<Int> {
  [stop_degrees(@start)] + @follow().map(step => step.to)
}

// Whether any degree of the way grows a nanometer.
fn Sketch.grows_between(self, from: Int, to: Int) -> Bool {
  for degree in min(from, to)..max(from, to) {
    (some(first), some(last)) = (@rate_at(degree), @rate_at(degree + 1)) else continue
    if 1000 * (first + last) >= 2 * @pace(degree, from < to) { return true }
  }

  false
}

// In degrees an hour, between `degree` and the next.
fn Sketch.pace(self, degree: Int, heats: Bool) -> Int {
  if @has_slow_kiln and heats and 990 <= degree < 1200 { return 300 }
  if @has_slow_kiln and not heats and 1010 <= degree < 1120 { return 200 }
  700
}

// What the report gives as the reason, if there are no rings.
pub fn Sketch.why_no_rings(self) -> Str? {
  steps = @follow()
  last_melt = steps.find_last_where(step => step.melts)
  if steps[(last_melt else -1) + 1..].any(step => step.can_grow) { return none }
  if last_melt is none { return "the tiles give no growth for this schedule." }
  "nothing grows after the last `melt`."
}

// The report's warnings, in order.
pub fn Sketch.warnings(self) -> List<Text> {
  steps = @follow()
  scale = if @is_fahrenheit { "°F" } else { "°C" }
  last_melt = steps.find_last_where(step => step.melts)
  after_melts = steps[(last_melt else -1) + 1..]
  first_ring = after_melts.find_where(step => step.can_grow) else after_melts.size
  climbs = after_melts[first_ring..].filter(
    step => step.from < step.to
      and @tiles().all(((degrees, rate)) => rate == 0 or degrees < step.to)
      and not @grows_at(step.to)
  )

  var warnings = List<Text>()
  if last_melt is some(at)
      and steps[..at].any(step => not step.melts and step.to <= step.from and step.can_grow) {
    warnings.push("Line {steps[at].line} is a `melt`, so all that grew before it is gone.")
  }

  if climbs.max_by(step => (step.to, step.line)) is some(peak) {
    warnings.push(
      "Line {peak.line} heats to {peak.to} {scale}, which may melt what has grown. If so, write it as `melt`."
    )
  }

  end = @temperatures()[steps.size]
  if @tiles().any(((_, rate)) => rate > 0) and end > @growing_range().0 {
    warnings.push(
      "The schedule ends at {end} {scale}, and crystals may grow as the kiln cools. Add a `ramp` down to see that."
    )
  }

  warnings
}

// The same sketch, with no tile outside its growing range.
pub fn Sketch.trimmed(self) -> Sketch {
  (coolest, hottest) = @growing_range()
  var findings: [Finding; 7] = @findings
  for at, degrees in places {
    if not (coolest <= degrees <= hottest) { findings[at] = :no_tile }
  }

  Sketch { ..self, findings }
}

// The steps begin on line 3, and `more_steps` follow the sketch's own.
pub fn Sketch.preview(self, more_steps: [Text] = []) -> Preview {
  steps = @moves.map(move => move.text(stop => Aim { degrees: stop_degrees(stop), pace: 700 }))
  var text = if @is_fahrenheit { "degrees F\n" } else { "degrees C\n" }
  text.add(schedule_text(stop_degrees(@start), steps + more_steps))
  text.add("mug 8 mm across 12 mm tall\n")
  text.add(if @is_seeded { "chance 100\nseed 5 mm around 6 mm up\n" } else { "chance 0\n" })
  if @has_slow_kiln {
    text.add("kiln heats 990 to 1200 at 300/h\nkiln cools 1120 to 1010 at 200/h\n")
  }

  for (degrees, rate) in @tiles() { text.add("tile {degrees} grows {rate} mm/h\n") }
  preview_of(text, 25)
}
