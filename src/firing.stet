// Follows the kiln's schedule, and works out how far a crystal grows in each part of it.
//
// Every crystal shares the kiln, so one number, the *reach*, says how far growth has got. It's the
// radius in nanometers of a crystal that started first and has met nothing.
import ./kiln { DegreesPerHour, Kiln, Pace, Programmed }
import ./tiles { Rate, Temperature, Tiles }

part proofs/firing

pub const ms_per_hour = 3_600_000
pub const nm_per_mm = 1_000_000

// Far more than a kiln's controller holds, and few enough that the reach can't overflow.
pub const max_steps = 1000

pub type HoldMs = Int where 0 <= it <= 1000 * ms_per_hour

// The longest span is a ramp through every temperature, at a degree an hour.
pub type SpanMs = Int where 0 <= it <= 3000 * ms_per_hour

pub type Action =
  | hold(HoldMs)
  | ramp(to: Temperature, pace: Programmed)
  | melt(to: Temperature, pace: Programmed)  // A ramp that leaves the glaze molten and bare.

// `line` is the step's place in the plan, by which the report names it.
pub data Step { line: Int, action: Action }

// The steps as they're programmed, and the kiln that has to follow them.
pub data Schedule { start: Temperature, steps: List<Step>, kiln: Kiln = Kiln.new() }
  where steps.size <= max_steps

// Where a step stands among the melts. Only a step after them all keeps what it grows, and with no
// melt, that's every step.
pub type Phase = before_a_melt | melting | after_melts

// A step in its place in the schedule, with the temperatures at which it starts and ends.
pub data Leg { step: Step, from: Temperature, to: Temperature, phase: Phase }

// The index of the last step that's a melt.
pub fn Schedule.last_melt(self) -> Size? {
  @steps.find_last_where(step => step.action is :melt(_, _))
}

pub fn Schedule.legs(self) -> List<Leg> {
  claim result.size == @steps.size
  claim every index, leg in result { @has_leg(index, leg) }

  last_melt = @last_melt() else -1
  var legs = List<Leg>(), from = @start
  for index, step in @steps {
    invariant legs.size == index and from == @temperature_after(index)
    invariant every done, leg in legs { @has_leg(done, leg) }

    to = if step.action is :ramp(target, _) | :melt(target, _) { target } else { from }
    phase: Phase = match step.action {
      :melt(_, _) => :melting
      :hold(_) | :ramp(_, _) => if index < last_melt { :before_a_melt } else { :after_melts }
    }

    legs.push(Leg { step, from, to, phase })
    from = to
  }

  legs
}

// The temperature after the last step.
pub fn Schedule.end(self) -> Temperature {
  claim result == @temperature_after(@steps.size)

  @legs().last()?.to else @start
}

// A hold, or a part of a ramp that keeps one pace and passes no tile's temperature, so that its
// rate changes steadily.
pub data Span {
  line: Int,
  from: Temperature,
  to: Temperature,
  pace: Pace?,  // A hold has none.
  begins_ms: Size,
  length_ms: SpanMs,
  phase: Phase,
  rates: (Rate, Rate)?,  // The rates at `from` and `to`, or none if either is unmeasured.
  reach_before: Size,
}

pub fn Span.is_hold(self) -> Bool { @from == @to }
pub fn Span.ends_ms(self) -> Size { @begins_ms + @length_ms }

// Whether the span is at full, or is slower than its programmed number.
pub fn Span.is_paced_by_kiln(self) -> Bool {
  @pace is some(pace) and pace.programmed != pace.actual
}

// The time that the span loses, if the kiln is slower than its programmed number.
pub fn Span.lost_ms(self) -> Size? {
  pace = try @pace
  programmed = try pace.programmed
  if pace.actual == programmed { return none }
  @length_ms - ramp_ms(@from, @to, programmed)
}

fn ramp_ms(from: Temperature, to: Temperature, pace: DegreesPerHour) -> SpanMs {
  (to - from).abs() * ms_per_hour / pace
}

// How far the reach advances in the span's first `elapsed_ms`.
pub fn Span.growth_after(self, elapsed_ms: Size) -> Size {
  require elapsed_ms <= @length_ms
  claim never panics
  claim if @rates is none or @phase != :after_melts or elapsed_ms == 0 { result == 0 }

  // Otherwise it's the time that has passed times the mean rate in that time, rounded down just
  // once.
  claim if @rates is some((first, last)) and @phase == :after_melts and elapsed_ms > 0 {
    result == scaled_growth(first, last, @length_ms, elapsed_ms) / (7200 * @length_ms)
  }

  if @phase == :after_melts { @growth_at_rates(elapsed_ms) } else { 0 }
}

// What the span's rates give in its first `elapsed_ms`, whether or not a melt takes it away.
fn Span.growth_at_rates(self, elapsed_ms: Size) -> Size {
  require elapsed_ms <= @length_ms

  (first, last) = @rates else return 0
  if elapsed_ms == 0 { return 0 }
  length = i128(@length_ms)
  elapsed = i128(elapsed_ms)
  Int((2 * first * length + (last - first) * elapsed) * elapsed / (2 * ms_per_hour / 1000 * length))
}

// The area under a rate that runs straight from `first` to `last`, times twice the length.
spec fn scaled_growth(first: Int, last: Int, length: Int, elapsed: Int) -> Int {
  (first * (2 * length - elapsed) + last * elapsed) * elapsed
}

// Growth never goes backward, so no moment in a span is beyond the span's end.
pub proof fn growth_only_advances(span: Span, earlier_ms: Size, later_ms: Size) {
  require earlier_ms <= later_ms <= span.length_ms
  claim span.growth_after(earlier_ms) <= span.growth_after(later_ms)

  if span.rates is some((first, last)) and earlier_ms > 0 {
    area_grows(first, last, span.length_ms, earlier_ms, later_ms)
  }
}

pub fn Span.growth(self) -> Size {
  claim result == if @phase == :after_melts { whole_growth(self) } else { 0 }

  @growth_after(@length_ms)
}

// What a hold or a ramp would have grown, but for a later melt.
pub fn Span.melted_growth(self) -> Size {
  claim result == if @phase == :before_a_melt { whole_growth(self) } else { 0 }

  if @phase == :before_a_melt { @growth_at_rates(@length_ms) } else { 0 }
}

// The span's time times its mean rate, or 0 if that's unknown.
spec fn whole_growth(span: Span) -> Int {
  (first, last) = span.rates else return 0
  (first + last) * 1000 * span.length_ms / (2 * 3_600_000)
}

pub fn Span.reach_after(self) -> Size { @reach_before + @growth() }

// A span has rates just when the tiles cover all of it, and they're the tiles' own.
spec fn is_honest(span: Span, tiles: Tiles) -> Bool {
  is_covered = tiles.covered_range().has(span.from) and tiles.covered_range().has(span.to)
  match span.rates {
    some((first, last)) =>
      is_covered and tiles.rate_at(span.from) == first and tiles.rate_at(span.to) == last
    none => not is_covered
  }
}

spec fn passes_no_tile(from: Int, to: Int, tiles: Tiles) -> Bool {
  every tile in tiles.all { not (min(from, to) < tile.temperature < max(from, to)) }
}

// The time and the reach start at 0, and each span takes them up where the last left off.
pub spec fn is_unbroken(spans: [Span]) -> Bool {
  every at, span in spans {
    if at == 0 {
      span.begins_ms == 0 and span.reach_before == 0
    } else {
      span.begins_ms == spans[at - 1].begins_ms + spans[at - 1].length_ms
        and span.reach_before == spans[at - 1].reach_before + spans[at - 1].growth()
    }
  }
}

pub type Firing { pub readonly tiles: Tiles, pub readonly spans: List<Span> }
  claim every span in @spans { is_honest(span, @tiles) }
  claim every span in @spans { passes_no_tile(span.from, span.to, @tiles) }
  claim is_unbroken(@spans)

pub fn Firing.new(tiles: Tiles, schedule: Schedule) -> Firing {
  claim result.tiles == tiles
  claim schedule.is_cut_into(result.spans, schedule.steps.size)

  var firing = Firing { tiles, spans: [] }
  for index, leg in schedule.legs() {
    invariant firing.tiles == tiles and schedule.is_cut_into(firing.spans, index)

    spec before = firing.spans
    var temperature = leg.from
    match leg.step.action {
      :hold(length_ms) => if length_ms > 0 { firing.add(leg, leg.from, leg.to, none, length_ms) }
      :ramp(_, programmed) | :melt(_, programmed) => while temperature != leg.to {
        invariant firing.tiles == tiles
        invariant before.size <= firing.spans.size and firing.spans[..before.size] == before
        invariant heads_for(
          firing.spans[before.size..],
          schedule.kiln,
          leg.from,
          leg.to,
          programmed,
        )
        invariant ends_at(firing.spans[before.size..], leg.from) == temperature
        invariant every span in firing.spans[before.size..] {
          span.line == leg.step.line and span.phase == leg.phase
        }

        limit = next_stop(tiles, temperature, leg.to)
        (stop, pace) = schedule.kiln.steady_run(temperature, limit, programmed)
        firing.add(leg, temperature, stop, pace, ramp_ms(temperature, stop, pace.actual))
        temperature = stop
      }
    }

    prove carries_out(firing.spans[before.size..], schedule.kiln, leg.step, leg.from, leg.phase)
    proof takes_one_more(schedule, firing.spans, before.size, index)
  }

  firing
}

// The first tile's temperature that a ramp passes, or else its end.
fn next_stop(tiles: Tiles, from: Temperature, to: Temperature) -> Temperature {
  require from != to
  claim from < result <= to or to <= result < from
  claim passes_no_tile(from, result, tiles)

  passed = if from < to {
    tiles.all.first_where(tile => from < tile.temperature < to)
  } else {
    tiles.all.last_where(tile => to < tile.temperature < from)
  }

  passed?.temperature else to
}

// Adds the next span of this leg.
fn Firing.add(
  edit self,
  leg: Leg,
  from: Temperature,
  to: Temperature,
  pace: Pace?,
  length_ms: SpanMs,
) {
  proved require passes_no_tile(from, to, @tiles)

  rates = rates_of(@tiles, from, to)
  @spans.push(Span {
    line: leg.step.line,
    from,
    to,
    pace,
    begins_ms: @length_ms(),
    length_ms,
    phase: leg.phase,
    rates,
    reach_before: @reach(),
  })
}

fn rates_of(tiles: Tiles, from: Temperature, to: Temperature) -> (Rate, Rate)? {
  (try tiles.rate_at(from), try tiles.rate_at(to))
}

pub fn Firing.length_ms(self) -> Size { @spans.last().map(span => span.ends_ms()) else 0 }

// The reach when the firing ends.
pub fn Firing.reach(self) -> Size {
  claim result == @spans.sum(span => span.growth())

  proof adds_up(@spans)
  @spans.last().map(span => span.reach_after()) else 0
}

// The kiln's temperature at the moment that growth went past `reach`.
pub fn Firing.temperature_at(self, reach: Size) -> F64 {
  require @spans.last() is some(last) and reach < last.reach_after()

  span = @spans[@span_at(reach)]
  (first, last) = span.rates else panic("a span that grows has rates")
  share = F64(reach - span.reach_before) / F64(span.growth())
  F64(span.from) + F64(span.to - span.from) * time_to_grow(share, F64(first), F64(last))
}

// The index of the span that was growing when growth got to `reach`.
fn Firing.span_at(self, reach: Size) -> Size {
  require @spans.last() is some(last) and reach < last.reach_after()
  claim result < @spans.size and @spans[result].reach_before <= reach < @spans[result].reach_after()

  @spans.partition_point(span => span.reach_before <= reach) - 1
}

// The share of a span's time in which it makes this share of its growth, as its rate runs from
// `first` to `last`. The rate changes steadily with the time, so its square does with the growth.
fn time_to_grow(share: F64, first: F64, last: F64) -> F64 {
  if share == 0.0 { return 0.0 }
  rate = ((1.0 - share) * first * first + share * last * last).sqrt()
  share * (first + last) / (first + rate)
}

// The spans are just those of the schedule's first `count` steps, in order.
pub spec fn Schedule.is_cut_into(self, spans: [Span], count: Int) -> Bool {
  decreases max(count, 0)

  if not (0 < count <= @steps.size) { return count == 0 and spans.size == 0 }
  any cut in 0..=spans.size {
    @is_cut_into(spans[..cut], count - 1)
      and carries_out(
        spans[cut..],
        @kiln,
        @steps[count - 1],
        @temperature_after(count - 1),
        @phase_of(count - 1),
      )
  }
}

spec fn Schedule.temperature_after(self, count: Int) -> Int {
  if not (0 < count <= @steps.size) { return @start }
  match @steps[count - 1].action {
    :hold(_) => @temperature_after(count - 1)
    :ramp(to, _) | :melt(to, _) => to
  }
}

spec fn Schedule.phase_of(self, index: Int) -> Phase {
  if @steps.get(index)?.action is some(:melt(_, _)) { return :melting }
  if any later, step in @steps { later > index and step.action is :melt(_, _) } {
    return :before_a_melt
  }

  :after_melts
}

spec fn Schedule.has_leg(self, index: Int, leg: Leg) -> Bool {
  @steps.get(index) == leg.step
    and leg.from == @temperature_after(index)
    and leg.to == @temperature_after(index + 1)
    and leg.phase == @phase_of(index)
}

spec fn carries_out(spans: [Span], kiln: Kiln, step: Step, from: Int, phase: Phase) -> Bool {
  opaque
  (every span in spans { span.line == step.line and span.phase == phase }) and match step.action {
    :hold(0) => spans.size == 0
    :hold(length_ms) => spans is [span]
      and span.pace is none
      and span.from == from
      and span.to == from
      and span.length_ms == length_ms
    :ramp(to, pace) | :melt(to, pace) =>
      heads_for(spans, kiln, from, to, pace) and ends_at(spans, from) == to
  }
}

// Each span goes on from the last, gets nearer to `to`, and takes the time that its true pace says.
spec fn heads_for(spans: [Span], kiln: Kiln, from: Int, to: Int, programmed: Programmed) -> Bool {
  every at, span in spans {
    span.from == (if at == 0 { from } else { spans[at - 1].to })
      and (span.from < span.to <= to or to <= span.to < span.from)
      and span.pace is some(pace)
      and pace.programmed == programmed
      and kiln.keeps(pace, span.from, span.to)
      and span.length_ms == (span.to - span.from).abs() * 3_600_000 / pace.actual
  }
}

spec fn ends_at(spans: [Span], from: Int) -> Int {
  if spans.size == 0 { from } else { spans[spans.size - 1].to }
}

// A span that changes the temperature is part of a ramp or a melt, and outruns neither that step's
// number nor any pace that's measured on its way.
pub spec fn Schedule.allows(self, span: Span) -> Bool {
  span.from == span.to
    or (any step in @steps { step_allows(step, span) }) and kiln_allows(@kiln, span)
}

spec fn step_allows(step: Step, span: Span) -> Bool {
  step.line == span.line and match step.action {
    :hold(_) => false
    :ramp(_, programmed) | :melt(_, programmed) => is_no_faster(span, programmed)
  }
}

spec fn kiln_allows(kiln: Kiln, span: Span) -> Bool {
  (every degree in span.from..span.to { is_no_faster(span, kiln.fastest(:heats, degree)) })
    and every degree in span.to..span.from { is_no_faster(span, kiln.fastest(:cools, degree)) }
}

// A span's length is rounded down, so this holds to within a millisecond.
spec fn is_no_faster(span: Span, limit: Int?) -> Bool {
  if limit is some(pace) {
    (span.to - span.from).abs() * 3_600_000 < pace * (span.length_ms + 1)
  } else {
    true
  }
}
