// Grows all the crystals at once, a pixel at a time and in order of arrival, until they meet.
import ./crystal { Crystal }
import ./wall { Offset, Pixel, Side, Wall }

part proofs/growth

// A crystal's coming to a pixel: which crystal, and the firing's reach at that moment.
// `laps` counts its crossings of the seam on the way there, with those to the left as negative.
pub data Arrival { crystal: Size, reach: Size, laps: Int }

// In a dead heat, the crystal that's listed first wins. If it meets itself, its leftward fiber
// does.
fn Arrival.beats(self, other: Arrival) -> Bool {
  (@reach, @crystal, @laps) < (other.reach, other.crystal, other.laps)
}

// `unglazed` has a flag for each row, and `limit` is the reach at which the firing ends.
pub data Race { wall: Wall, unglazed: List<Bool>, crystals: List<Crystal>, limit: Size }
  where unglazed.size == wall.rows

pub fn Race.is_clay(self, pixel: Pixel) -> Bool {
  require pixel < @wall.size()

  @unglazed[@wall.row_of(pixel)]
}

// The least time in which a crystal crosses from a pixel to the next. Fibers that run diagonally
// cross a pixel's side in 0.71 of its width, so this holds back only growth around an obstacle.
fn Race.stride(self) -> Size {
  claim 0 < result and 66 * @wall.pixel_nm() <= 100 * result <= 70 * @wall.pixel_nm()

  @wall.pixel_nm() * 2 / 3 + 1
}

// The way that a crystal came from its center to this pixel, which needn't be the shorter way.
pub fn Race.way_to(self, pixel: Pixel, arrival: Arrival) -> Offset {
  @wall.offset(@crystals[arrival.crystal].center, pixel, arrival.laps)
}

// When a crystal that has made this arrival would get to `next`, the pixel to that side of it.
fn Race.onward(self, arrival: Arrival, side: Side, next: Pixel) -> Arrival {
  claim result.crystal == arrival.crystal and result.reach > arrival.reach
  claim result.reach >= @crystals[arrival.crystal].reach_needed(@wall, @way_to(next, result))

  // A fiber is measured along the way that it came, at the seam and all around the mug.
  claim every from in 0..@wall.size() {
    if @wall.beside(from, side) == next {
      @way_to(next, result).is_a_step_past(@way_to(from, arrival), side)
    }
  }

  // Even a detour takes time, and nothing else holds a fiber back.
  claim 100 * (result.reach - arrival.reach) >= 66 * @wall.pixel_nm()
  claim result.reach == @crystals[arrival.crystal].reach_needed(@wall, @way_to(next, result))
    or 100 * (result.reach - arrival.reach) <= 70 * @wall.pixel_nm()

  crystal = @crystals[arrival.crystal]
  laps = arrival.laps + @wall.laps_in_step(side, next)
  needed = crystal.reach_needed(@wall, @wall.offset(crystal.center, next, laps))
  Arrival { crystal: arrival.crystal, reach: max(needed, arrival.reach + @stride()), laps }
}

// A pixel whose crystal has yet to grow on from it.
data Tip { pixel: Pixel, arrival: Arrival }

fn is_sooner(a: Tip, b: Tip) -> Bool { a.arrival.reach < b.arrival.reach }

// Returns each pixel's owner, or none where there's clay or the glaze stays bare.
pub fn Race.run(self) -> List<Arrival?> {
  claim @ends_with(result)

  var owners = List<Arrival?>.filled(@wall.size(), none), tips = Heap<Tip>()
  for index, crystal in @crystals {
    invariant every done in 0..index { @has_started(owners, done) }
    invariant every pixel, owner in owners {
      if owner is some(arrival) { tips.items().has(Tip { pixel, arrival }) }
    }

    @offer(
      edit owners,
      edit tips,
      crystal.center,
      Arrival { crystal: index, reach: crystal.born, laps: 0 },
      proof_only(-1),
    )
  }

  spec var now = -1
  while not tips.is_empty() {
    // When the queue runs out, this is why every owner has spread.
    invariant @none_forgotten(owners, tips.items())
    invariant @all_earned(owners, now) and is_queue(tips.items(), now)

    spec before = owners
    spec tips_before = tips.items()
    tip = tips.pop(is_sooner) else panic("it isn't empty")
    proof stays_earned(self, owners, owners, now, tip.arrival.reach)
    spec now = tip.arrival.reach
    spec tips_left = tips.items()
    if owners[tip.pixel] == tip.arrival { @spread(edit owners, edit tips, tip) }
    proof forgets_none(self, before, tips_before, tip, tips_left, owners, tips.items())
  }

  owners
}

// Grows a crystal from one of its pixels to the four that touch it.
fn Race.spread(self, edit owners: List<Arrival?>, edit tips: Heap<Tip>, tip: Tip) {
  proved require tip.pixel < owners.size and owners[tip.pixel] == tip.arrival
  proved require @all_earned(owners, tip.arrival.reach)
    and is_queue(tips.items(), tip.arrival.reach)
  claim @all_earned(owners, tip.arrival.reach) and is_queue(tips.items(), tip.arrival.reach)
  claim advances(old owners, (old tips).items(), owners, tips.items())
  claim @has_spread(owners, tip.pixel, tip.arrival)

  for at, side in Side.all {
    invariant every done in Side.all[..at] { @has_spread_to(owners, tip.pixel, tip.arrival, done) }

    @spread_to(edit owners, edit tips, tip, side)
  }
}

fn Race.spread_to(self, edit owners: List<Arrival?>, edit tips: Heap<Tip>, tip: Tip, side: Side) {
  proved require tip.pixel < owners.size and owners[tip.pixel] == tip.arrival
  proved require @all_earned(owners, tip.arrival.reach)
    and is_queue(tips.items(), tip.arrival.reach)
  claim @all_earned(owners, tip.arrival.reach) and is_queue(tips.items(), tip.arrival.reach)
  claim advances(old owners, (old tips).items(), owners, tips.items())
  claim owners[tip.pixel] == tip.arrival
  claim @has_spread_to(owners, tip.pixel, tip.arrival, side)

  next = @wall.beside(tip.pixel, side) else return

  // This only saves working out a fiber that's bound to be too late.
  if owners[next] is some(owner) and owner.reach <= tip.arrival.reach { return }
  arrival = @onward(tip.arrival, side, next)
  @offer(edit owners, edit tips, next, arrival, proof_only(tip.arrival.reach))
}

// Gives a glazed pixel to this arrival, if it comes in time and is the first so far. Every arrival
// up to `now` is final.
fn Race.offer(
  self,
  edit owners: List<Arrival?>,
  edit tips: Heap<Tip>,
  pixel: Pixel,
  arrival: Arrival,
  now: ProofOnly<Int>,
) {
  proved require arrival.reach > now and @is_earned(owners, pixel, arrival, now)
  proved require @all_earned(owners, now) and is_queue(tips.items(), now)
  claim @all_earned(owners, now) and is_queue(tips.items(), now)
  claim advances(old owners, (old tips).items(), owners, tips.items())
  claim keeps_final(old owners, owners, now)
  claim @is_answered(owners, pixel, arrival)

  if arrival.reach >= @limit or @is_clay(pixel) { return }
  if owners[pixel] is some(owner) and not arrival.beats(owner) { return }
  owners[pixel] = arrival
  tips.push(Tip { pixel, arrival }, is_sooner)
  proof still_earned(self, old owners, owners, pixel, arrival, now, now)
}

// What's true of the owners once the race has been run.
pub spec fn Race.ends_with(self, owners: [Arrival?]) -> Bool {
  // No crystal could have come sooner than a pixel's owner, or in time to take a pixel of bare
  // glaze, either by starting there or by growing from the pixel beside it.
  is_first_come = (every index in 0..@crystals.size { @has_started(owners, index) })
    and every pixel, owner in owners {
      if owner is some(arrival) { @has_spread(owners, pixel, arrival) }
    }

  // Each owner really did get there before the firing ended, and by way of its own pixels. None
  // of those is clay.
  owners.size == @wall.size() and is_first_come and @all_earned(owners, Int.max_value())
}

// No crystal has a pixel that's as far from its center, the way that it came, as the growth since
// its birth.
pub proof fn none_outgrows(race: Race, owners: [Arrival?], pixel: Pixel) {
  require race.ends_with(owners), pixel < owners.size
  claim if owners[pixel] is some(arrival) {
    race.crystals.get(arrival.crystal) is some(crystal)
      and crystal.born < race.limit
      and (pixel == crystal.center
        or race.wall.distance(race.way_to(pixel, arrival)) < race.limit - crystal.born)
  }
}

// No crystal comes out beyond the clay: every row from its center to any of its pixels is glazed.
pub proof fn none_crosses_clay(race: Race, owners: [Arrival?], pixel: Pixel, arrival: Arrival) {
  require race.ends_with(owners), pixel < owners.size, owners[pixel] == arrival
  decreases arrival.reach
  claim race.is_glazed_from_center(pixel, arrival)

  // A crystal that grew into this pixel was beside it earlier, and hadn't crossed any clay then.
  prove every from, owner in owners {
    every side: Side {
      if owner is some(earlier) and race.leads_to(from, earlier, side, pixel, arrival) {
        race.is_glazed_from_center(pixel, arrival)
      }
    }
  } by {
    if owner is some(earlier) and race.leads_to(from, earlier, side, pixel, arrival) {
      none_crosses_clay(race, owners, from, earlier)
      stays_on_glaze(race, from, earlier, side, pixel, arrival)
    }
  }
}

pub spec fn Race.is_glazed_from_center(self, pixel: Pixel, arrival: Arrival) -> Bool {
  opaque
  @crystals.get(arrival.crystal) is some(crystal) and every row, is_clay in @unglazed {
    (home, away) = (@wall.row_of(crystal.center), @wall.row_of(pixel))
    if min(home, away) <= row <= max(home, away) { not is_clay }
  }
}

// `a` came sooner than `b`, or in a dead heat wasn't listed after it.
spec fn is_no_later(a: Arrival, b: Arrival) -> Bool {
  a.reach < b.reach or (a.reach == b.reach and a.crystal <= b.crystal)
}

// This arrival is too late for the firing, or is on clay, or the pixel's owner came no later.
spec fn Race.is_answered(self, owners: [Arrival?], pixel: Int, arrival: Arrival) -> Bool {
  arrival.reach >= @limit
    or (0 <= pixel < @wall.size() and @is_clay(pixel))
    or (0 <= pixel < owners.size and owners[pixel] is some(owner) and is_no_later(owner, arrival))
}

spec fn Race.has_started(self, owners: [Arrival?], index: Int) -> Bool {
  0 <= index < @crystals.size and @is_answered(owners, @crystals[index].center, Arrival {
    crystal: index,
    reach: @crystals[index].born,
    laps: 0,
  })
}

spec fn Race.has_spread(self, owners: [Arrival?], pixel: Pixel, arrival: Arrival) -> Bool {
  opaque
  every side: Side { @has_spread_to(owners, pixel, arrival, side) }
}

spec fn Race.has_spread_to(
  self,
  owners: [Arrival?],
  pixel: Pixel,
  arrival: Arrival,
  side: Side,
) -> Bool {
  if pixel < @wall.size() and @wall.beside(pixel, side) is some(next) {
    if @onward(arrival, side, next) returns later { @is_answered(owners, next, later) }
  }
}

spec fn Race.all_earned(self, owners: [Arrival?], now: Int) -> Bool {
  every pixel, owner in owners {
    if owner is some(arrival) {
      arrival.reach < @limit
        and pixel < @wall.size()
        and not @is_clay(pixel)
        and @is_earned(owners, pixel, arrival, now)
    }
  }
}

// The crystal started at this pixel, or grew into it from one that it owned by `now`.
spec fn Race.is_earned(self, owners: [Arrival?], pixel: Pixel, arrival: Arrival, now: Int) -> Bool {
  opaque
  (arrival.crystal < @crystals.size
      and @crystals[arrival.crystal].center == pixel
      and @crystals[arrival.crystal].born == arrival.reach
      and arrival.laps == 0)
    or any from, owner in owners {
      owner is some(earlier)
        and earlier.reach <= now
        and any side: Side { @leads_to(from, earlier, side, pixel, arrival) }
    }
}

spec fn Race.leads_to(
  self,
  from: Pixel,
  earlier: Arrival,
  side: Side,
  pixel: Pixel,
  arrival: Arrival,
) -> Bool {
  from < @wall.size()
    and @wall.beside(from, side) == pixel
    and @onward(earlier, side, pixel) returns _
    and @onward(earlier, side, pixel) == arrival
}
