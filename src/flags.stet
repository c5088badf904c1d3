// Finds the stretches of a firing that the test tiles say nothing about.
import ./firing { Firing, Span }
import ./period { Period }
import ./tiles { Temperature }

pub type Side = too_cool | too_hot

// A run of unmeasured spans on one side of the tiles. `first` and `last` index the firing's spans.
pub data Flag { side: Side, first: Size, last: Size }

fn Flag.spans(self, firing: Firing) -> [Span] { firing.spans[@first..=@last] }
pub fn Flag.period(self, firing: Firing) -> Period { Period.of(@spans(firing)) }

pub fn find_flags(firing: Firing) -> List<Flag> {
  claim are_flags_of(result, firing)

  covered = firing.tiles.covered_range()
  var flags = List<Flag>()
  for at, span in firing.spans {
    if span.rates is not none { continue }
    side: Side = if min(span.from, span.to) < covered.coolest { :too_cool } else { :too_hot }
    if flags.last() is some(open) and open.last == at - 1 and open.side == side {
      flags[flags.size - 1].last = at
    } else {
      flags.push(Flag { side, first: at, last: at })
    }
  }

  flags
}

// A span is flagged just when some of it is cooler or hotter than every tile.
pub spec fn are_flags_of(flags: [Flag], firing: Firing) -> Bool {
  covered = firing.tiles.covered_range()
  (every flag in flags { is_on_its_side(flag, firing) }) and every at, span in firing.spans {
    is_flagged(flags, at)
      == (min(span.from, span.to) < covered.coolest or max(span.from, span.to) > covered.hottest)
  }
}

// No part of the flag is within the tiles, or beyond their other end.
spec fn is_on_its_side(flag: Flag, firing: Firing) -> Bool {
  covered = firing.tiles.covered_range()
  flag.first <= flag.last < firing.spans.size and every at in flag.first..=flag.last {
    span = firing.spans[at]
    match flag.side {
      :too_cool => max(span.from, span.to) <= covered.coolest
      :too_hot => min(span.from, span.to) >= covered.hottest
    }
  }
}

spec fn is_flagged(flags: [Flag], at: Int) -> Bool {
  any flag in flags { flag.first <= at <= flag.last }
}

// The temperature that's furthest from the tiles.
pub fn Flag.extreme(self, firing: Firing) -> Temperature {
  temperatures = @spans(firing).flat_map(span => [span.from, span.to])
  extreme = match @side {
    :too_cool => temperatures.min()
    :too_hot => temperatures.max()
  }

  extreme else panic("a flag has a span")
}
