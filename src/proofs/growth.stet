// Why the race is fair. It's Dijkstra's argument: tips come out in order, and each offer is later
// than the tip that made it, so a pixel never changes hands once its crystal has grown on from it.
part of growth

spec fn is_queue(tips: [Tip], now: Int) -> Bool {
  is_heap(tips, is_sooner) and every tip in tips { tip.arrival.reach >= now }
}

// Every owner has either spread or is waiting to.
spec fn Race.none_forgotten(self, owners: [Arrival?], tips: [Tip]) -> Bool {
  every pixel, owner in owners {
    if owner is some(arrival) {
      tips.has(Tip { pixel, arrival }) or @has_spread(owners, pixel, arrival)
    }
  }
}

// Owners only give way to earlier ones.
spec fn improves(before: [Arrival?], after: [Arrival?]) -> Bool {
  after.size == before.size and every pixel, owner in before {
    if owner is some(was) { after[pixel] is some(now) and is_no_later(now, was) }
  }
}

// They do, no tip is lost, and each new owner is waiting to spread.
spec fn advances(
  before: [Arrival?],
  tips_before: [Tip],
  after: [Arrival?],
  tips_after: [Tip],
) -> Bool {
  improves(before, after)
    and (every tip in tips_before { tips_after.has(tip) })
    and (every pixel, owner in after {
      if owner is some(arrival) {
        before[pixel] == owner or tips_after.has(Tip { pixel, arrival })
      }
    })
}

spec fn keeps_final(before: [Arrival?], after: [Arrival?], now: Int) -> Bool {
  after.size == before.size and every pixel, owner in before {
    if owner is some(arrival) and arrival.reach <= now { after[pixel] == owner }
  }
}

proof fn still_spread(
  race: Race,
  before: [Arrival?],
  after: [Arrival?],
  pixel: Pixel,
  arrival: Arrival,
) {
  require improves(before, after)
  claim if race.has_spread(before, pixel, arrival) { race.has_spread(after, pixel, arrival) }
}

// One turn of the loop, which takes `tip` from the queue and spreads it if it's still the owner.
proof fn forgets_none(
  race: Race,
  before: [Arrival?],
  tips_before: [Tip],
  tip: Tip,
  tips_left: [Tip],
  after: [Arrival?],
  tips_after: [Tip],
) {
  require race.none_forgotten(before, tips_before), tip.pixel < before.size
  require every waiting in tips_before { waiting == tip or tips_left.has(waiting) }
  require advances(before, tips_left, after, tips_after)
  require if before[tip.pixel] == tip.arrival { race.has_spread(after, tip.pixel, tip.arrival) }
  claim race.none_forgotten(after, tips_after)

  prove every pixel, owner in after {
    if owner is some(arrival) {
      tips_after.has(Tip { pixel, arrival }) or race.has_spread(after, pixel, arrival)
    }
  } by {
    if owner is some(arrival) { still_spread(race, before, after, pixel, arrival) }
  }
}

proof fn still_earned(
  race: Race,
  before: [Arrival?],
  after: [Arrival?],
  pixel: Pixel,
  arrival: Arrival,
  now: Int,
  later: Int,
) {
  require keeps_final(before, after, now), now <= later
  claim if race.is_earned(before, pixel, arrival, now) {
    race.is_earned(after, pixel, arrival, later)
  }
}

proof fn stays_earned(race: Race, before: [Arrival?], after: [Arrival?], now: Int, later: Int) {
  require race.all_earned(before, now), keeps_final(before, after, now), now <= later
  claim every pixel, owner in before {
    if owner is some(arrival) { race.is_earned(after, pixel, arrival, later) }
  }
}

// A step moves by at most one row, so it can't skip an unglazed one.
proof fn stays_on_glaze(
  race: Race,
  from: Pixel,
  earlier: Arrival,
  side: Side,
  pixel: Pixel,
  arrival: Arrival,
) {
  require race.leads_to(from, earlier, side, pixel, arrival), not race.is_clay(pixel)
  require race.is_glazed_from_center(from, earlier)
  claim race.is_glazed_from_center(pixel, arrival)

  prove (race.wall.row_of(pixel) - race.wall.row_of(from)).abs() <= 1
}
