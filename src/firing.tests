import ./minute_model { Walk }
import ./samples { fire, firing_of, hours, schedule_of, tiles_of }

expect fire(1100, [hours(2)]).reach() == 10 * nm_per_mm
expect fire(1100, []).reach() == 0

test "each step starts where the last ended, and is a melt, or before one, or after them all" {
  schedule = schedule_of(20, [:ramp(900, 60), :melt(1270, 60), hours(1), :melt(1280, 60), hours(1)])
  expect schedule.legs().map(leg => (leg.from, leg.to, leg.phase)) == [
    (20, 900, :before_a_melt),
    (900, 1270, :melting),
    (1270, 1270, :before_a_melt),
    (1270, 1280, :melting),
    (1280, 1280, :after_melts),
  ]
  expect schedule.last_melt() == 3 and schedule.end() == 1280
}

test "a ramp grows at the mean of the rates that it passes" {
  firing = fire(1000, [:ramp(1140, 20)])
  expect firing.length_ms() == 7 * ms_per_hour
  expect firing.reach() == (5 * 3 + 2 * 4) * nm_per_mm
  expect firing.spans[0].growth_after(ms_per_hour * 5 / 2) == 5 * nm_per_mm
}

// A ramp of 100 hours, between tiles with these rates in micrometers an hour.
fn slow_ramp(first: Rate, last: Rate) -> Span {
  fire(1000, [:ramp(1100, 1)], tiles_of([(1000, first), (1100, last)])).spans[0]
}

test "partway through a ramp, the rate isn't rounded to a whole micrometer an hour" {
  expect slow_ramp(1, 0).growth() == 50_000 and slow_ramp(0, 1).growth() == 50_000
  expect slow_ramp(1, 0).growth_after(90 * ms_per_hour) == 49_500
  expect slow_ramp(0, 1).growth_after(90 * ms_per_hour) == 40_500
}

test "growth from a standstill, after a stretch with none, begins at the temperature where it does" {
  firing = fire(900, [:ramp(1200, 100)], tiles_of([(1000, 0), (1100, 8000)]))
  expect [0, 1_000_000].map(reach => firing.temperature_at(reach)) == [1000.0, 1050.0]
}

test "only the measured part of a ramp grows, in either direction" {
  expect fire(20, [:ramp(1300, 20)]).reach() == 23 * nm_per_mm
  expect fire(1300, [:ramp(20, 20)]).reach() == 23 * nm_per_mm
  expect fire(each(999, 1141), [hours(10)]).reach() == 0
}

test "nothing is left from before the last melt" {
  firing = fire(1100, [hours(3), :melt(1120, 10), hours(1), :melt(1140, 10), hours(2)])
  expect firing.reach() == 6 * nm_per_mm
}

test "matches a kiln that's followed a minute at a time" (walk: Walk) {
  firing = firing_of(walk.plan())
  minutes = walk.minutes()
  expect firing.length_ms() == minutes.size * 60_000

  // Each span rounds down to a whole nanometer.
  mm = minutes.last()?.mm else 0.0
  expect (F64(firing.reach()) - mm * 1e6).abs() <= F64(firing.spans.size)
}

test "the longest ramp at the fastest rate doesn't overflow" {
  fastest = tiles_of([(0, 1_000_000), (3000, 1_000_000)])
  ramps = List.filled_by(max_steps, index => Action.ramp((index + 1) % 2 * 3000, 1))
  expect fire(0, ramps, fastest).reach() == max_steps * 3_000_000 * nm_per_mm
}

// Each span's end, and its length in minutes.
fn timetable(lines: Str) -> List<(Int, Int)> {
  firing = firing_of("mug 80 mm across 90 mm tall\ntile 900 grows 2 mm/h\nstart 1100\n{lines}")
  firing.spans.map(span => (span.to, span.length_ms / 60_000))
}

test "a ramp goes at the slower pace, and the hold after it keeps its length" {
  expect timetable("""
    kiln cools 1080 to 1040 at 300/h
    kiln cools 1040 to 1020 at 40/h
    {each("ramp", "melt")} 1000 at 120/h
    hold 1 h
    """)
    == [(1040, 30), (1020, 30), (1000, 10), (1000, 60)]
}

test "a kiln line slows only its own direction" {
  expect timetable("kiln heats 1000 to 1100 at 50/h\nramp 1000 at 200/h\nramp 1100 at 200/h")
    == [(1000, 30), (1100, 120)]
}

test "a step at full goes at each of the kiln's paces" {
  expect timetable("""
    kiln cools 1200 to 1040 at 360/h
    kiln cools 1040 to 950 at 40/h
    {each("ramp", "melt")} 1000 at full
    """)
    == [(1040, 10), (1000, 60)]
}

test "a melt at full that goes nowhere needs no pace, and still melts what has grown" {
  firing = fire(1100, [hours(3), :melt(1100, none), hours(1)])
  expect firing.length_ms() == 4 * ms_per_hour and firing.reach() == 5 * nm_per_mm
}
