// Reads the potter's plan, which has one fact or one step of the schedule on each line.
import ./bands { Band }
import ./firing { Action, HoldMs, Schedule, Step }
import ./glazes { Glaze }
import ./kiln { DegreesPerHour, Direction, Kiln, Programmed, direction_of }
import ./seeding { Chance, Seeding }
import ./tiles { Rate, Temperature, Tile, Tiles }
import ./wall { Micrometers, Mug, MugSize, Spot }

// Rates and paces are linear in the temperature, so the scale is only a label.
pub table Scale | symbol: Str {
  celsius       | "°C"
  fahrenheit    | "°F"
}

pub data Plan {
  mug: Mug,
  glaze: Glaze,
  bands: List<Band>,
  scale: Scale,
  tiles: Tiles,
  seeding: Seeding,
  schedule: Schedule,
}

const default_chance: Chance = 3000

// A mistake in the plan. `line` is none if something is missing from it.
pub data Mistake { line: Int?, message: Text }

// The ways to write each kind of line.
table Keyword | usage: Str {
  mug         | "`mug 82 mm across 95 mm tall`"
  glaze       | "`glaze cobalt`"
  unglazed    | "`unglazed 0 to 8 mm up`"
  seed        | "`seed 60 mm around 45 mm up`"
  chance      | "`chance 2.5`"
  degrees     | "`degrees C` or `degrees F`"
  tile        | "`tile 1080 grows 3.5 mm/h`"
  kiln        | "`kiln cools 1280 to 1120 at 480/h` or `kiln heats 1100 to 1280 at 90/h`"
  start       | "`start 20`"
  melt        | "`melt 1270 at 150/h` or `melt 1270 at full`"
  ramp        | "`ramp 1080 at 200/h` or `ramp 1080 at full`"
  hold        | "`hold 45 min` or `hold 1.5 h`"
}

// What the lines so far have said.
type Draft {
  mug: Mug? = none,
  glaze: Glaze? = none,
  bands: List<(Int, Band)> = [],  // Each with its line.
  chance: Chance? = none,
  seeds: List<(Int, Spot)> = [],  // Each with its line.
  scale: Scale? = none,
  start: Temperature? = none,
  tiles: List<Tile> = [],
  kiln: Kiln = Kiln.new(),
  steps: List<Step> = [],
}

// What's wrong with one line.
type Complaint { message: Text }

pub fn parse(text: Str) -> Plan {
  var draft = Draft {}
  for index, line in text.trim_prefix("\u{feff}").lines() {
    (before_comment, _) = line.cut('#')
    draft.read_line(index + 1, before_comment.words().list()) catch complaint {
      fail Mistake { line: index + 1, message: complaint.message }
    }
  }

  mug = draft.mug else fail missing(:mug)
  for (line, spot) in draft.seeds {
    if not mug.has(spot) { fail off_the_mug(line, mug) }
  }

  for (line, band) in draft.bands {
    if band.high > mug.tall { fail above_the_rim(line, mug) }
  }

  seeding = Seeding {
    seeds: draft.seeds.map(((_, spot)) => spot),
    chance: draft.chance else default_chance,
  }

  tiles = Tiles.of(draft.tiles) else fail missing(:tile)
  start = draft.start else fail missing(:start)
  if draft.steps.is_empty() { fail missing(:hold) }
  schedule = Schedule { start, steps: draft.steps, kiln: draft.kiln }
  check_full_steps(schedule)
  Plan {
    mug,
    glaze: draft.glaze else :cobalt,
    bands: draft.bands.map(((_, band)) => band),
    scale: draft.scale else :celsius,
    tiles,
    seeding,
    schedule,
  }
}

// A step at full has only the kiln's pace to go by.
fn check_full_steps(schedule: Schedule) {
  for leg in schedule.legs() {
    if leg.step.action is :ramp(_, none) | :melt(_, none)
        and schedule.kiln.gaps(leg.from, leg.to).first() is some(gap) {
      needed = "`kiln {direction_of(leg.from, leg.to).name}` line from {gap.from} to {gap.to}"
      fail Mistake { line: leg.step.line, message: "to go at full, this step needs a {needed}" }
    }
  }
}

fn off_the_mug(line: Int, mug: Mug) -> Mistake {
  size = "{Thousandths.units(mug.circumference())} mm around and {height_of(mug)} tall"
  Mistake { line, message: "this seed is off the mug, which is {size}" }
}

fn above_the_rim(line: Int, mug: Mug) -> Mistake {
  Mistake { line, message: "this band ends above the rim, which is {height_of(mug)} up" }
}

fn height_of(mug: Mug) -> Text {
  "{Thousandths.units(mug.tall).text().without_trailing_zeros()} mm"
}

fn missing(keyword: Keyword) -> Mistake {
  Mistake { line: none, message: "the plan needs a line such as {keyword.usage}" }
}

fn Draft.read_line(edit self, line: Int, words: [Str]) {
  match words {
    [] => {}
    ["mug", across, "mm", "across", tall, "mm", "tall"] => {
      set_once(edit @mug, Mug { across: read_size(across), tall: read_size(tall) }, :mug)
    }
    ["seed", around, "mm", "around", up, "mm", "up"] => {
      @seeds.push((line, Spot { around: read_distance(around), up: read_distance(up) }))
    }
    ["glaze", name] => set_once(edit @glaze, read_glaze(name), :glaze)
    ["unglazed", low, "to", high, "mm", "up"] => {
      @add_band(line, read_distance(low), read_distance(high))
    }
    ["chance", count] => set_once(edit @chance, read_chance(count), :chance)
    ["degrees", "C"] => set_once(edit @scale, :celsius, :degrees)
    ["degrees", "F"] => set_once(edit @scale, :fahrenheit, :degrees)
    ["tile", at, "grows", rate, "mm/h"] => @add_tile(read_temperature(at), read_rate(rate))
    ["kiln", verb, from, "to", to, "at", pace] => {
      direction = Direction.from_name(verb) else fail misshapen("kiln")
      @measure_kiln(direction, read_temperature(from), read_temperature(to), read_pace(pace))
    }
    ["start", at] => set_once(edit @start, read_temperature(at), :start)
    ["melt", to, "at", pace] => @add_step(line, :melt(read_temperature(to), read_programmed(pace)))
    ["ramp", to, "at", pace] => @add_step(line, :ramp(read_temperature(to), read_programmed(pace)))
    ["hold", count, "min"] => @add_step(line, :hold(read_hold(count, 60)))
    ["hold", count, "h"] => @add_step(line, :hold(read_hold(count, 3600)))
    [first, ..] => fail misshapen(first)
  }
}

fn misshapen(first_word: Str) -> Complaint {
  if Keyword.from_name(first_word) is some(keyword) {
    return Complaint { message: "write this line as {keyword.usage}" }
  }

  known = Keyword.all.map(keyword => keyword.name).join(", ")
  Complaint { message: "a line can't begin with `{first_word}`, only with one of: {known}" }
}

fn set_once<T>(edit slot: T?, take value: T, keyword: Keyword) {
  if slot is not none {
    fail Complaint { message: "the plan already has a `{keyword.name}` line" }
  }

  slot = value
}

fn Draft.add_band(edit self, line: Int, low: Micrometers, high: Micrometers) {
  if low >= high {
    fail Complaint { message: "a band's first height has to be below its second" }
  }

  @bands.push((line, Band { low, high }))
}

fn Draft.add_tile(edit self, temperature: Temperature, rate: Rate) {
  if @tiles.any(tile => tile.temperature == temperature) {
    fail Complaint { message: "there's already a tile at {temperature}: give one rate for both" }
  }

  @tiles.push(Tile { temperature, rate })
}

fn Draft.measure_kiln(
  edit self,
  direction: Direction,
  from: Temperature,
  to: Temperature,
  pace: DegreesPerHour,
) {
  if from == to or direction_of(from, to) != direction {
    order = match direction {
      :heats => "a cooler temperature to a hotter one"
      :cools => "a hotter temperature to a cooler one"
    }

    fail Complaint { message: "`kiln {direction.name}` has to run from {order}" }
  }

  if not @kiln.measure(from, to, pace) {
    fail Complaint { message: "this overlaps an earlier `kiln {direction.name}` line" }
  }
}

fn Draft.add_step(edit self, line: Int, action: Action) {
  if @start is none {
    fail Complaint { message: "a `start` line has to come before the steps" }
  }

  if @steps.size == firing.max_steps {
    fail Complaint { message: "a schedule can have at most {firing.max_steps} steps" }
  }

  @steps.push(Step { line, action })
}

fn expected(what: Str, word: Str) -> Complaint {
  Complaint { message: "expected {what}, but found `{word}`" }
}

fn read_glaze(word: Str) -> Glaze {
  Glaze.from_name(word) else fail expected(Glaze.all.map(glaze => glaze.name).join(" or "), word)
}

fn read_temperature(word: Str) -> Temperature {
  if word.to_int() is some(degrees) and Temperature.of(degrees) is some(temperature) {
    return temperature
  }

  fail expected("whole degrees from 0 to 3000", word)
}

fn read_pace(word: Str) -> DegreesPerHour {
  if word.strip_suffix("/h") is some(digits)
      and digits.to_int() is some(degrees)
      and DegreesPerHour.of(degrees) is some(pace) {
    return pace
  }

  fail expected("whole degrees an hour from 1/h to 100000/h", word)
}

fn read_programmed(word: Str) -> Programmed {
  if word == "full" { none } else { read_pace(word) }
}

type Thousandths = Decimal(3)

// Reads a number of up to three decimal places, and returns it times a thousand.
fn read_thousandths(word: Str, low: Int, high: Int, what: Str) -> Int {
  if Thousandths.read(word) is some(number) and low * 1000 <= number.units <= high * 1000 {
    return number.units
  }

  fail expected("{what} from {low} to {high}, with at most 3 decimal places", word)
}

fn read_size(word: Str) -> MugSize { read_thousandths(word, 1, 2000, "mm") }
fn read_distance(word: Str) -> Micrometers { read_thousandths(word, 0, 10_000, "mm") }
fn read_chance(word: Str) -> Chance { read_thousandths(word, 0, 100_000, "a number of crystals") }
fn read_rate(word: Str) -> Rate { read_thousandths(word, 0, 1000, "mm an hour") }

fn read_hold(word: Str, unit_seconds: Int) -> HoldMs {
  read_thousandths(word, 0, 1000 * 3600 / unit_seconds, "a time") * unit_seconds
}
