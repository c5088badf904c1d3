// A plan, carried out. The report and the pictures all read this one result.
import ./bands { are_rows_of, unglazed_rows }
import ./firing { Firing }
import ./flags { Flag, are_flags_of }
import ./growth { Arrival, Race, none_crosses_clay, none_outgrows }
import ./plan { Plan }
import ./rings { Ring, are_rings_of }
import ./tiles { Range }
import ./wall { Columns, Pixel, Spot, Wall }

pub type Preview {
  pub readonly plan: Plan,
  pub readonly firing: Firing,
  pub readonly growing_range: Range,  // Kept, since each crystal pixel's color needs it.
  pub readonly rings: List<Ring>,
  pub readonly flags: List<Flag>,
  pub readonly race: Race,
  pub readonly owners: List<Arrival?>,
}
  // The firing is the plan's, and the rings and flags are the firing's.
  claim @firing.tiles == @plan.tiles
  claim @growing_range == @plan.tiles.growing_range()
  claim @plan.schedule.is_cut_into(@firing.spans, @plan.schedule.steps.size)
  claim are_rings_of(@rings, @firing)
  claim are_flags_of(@flags, @firing)

  // The race is on the plan's mug and bands, from its seeds, and lasts just as long as the firing.
  claim @race.wall.mug == @plan.mug and @race.wall.is_square()
  claim are_rows_of(@race.unglazed, @race.wall, @plan.bands)
  claim @plan.seeding.accounts_for(@race.crystals, @firing, @race.wall)
  claim @race.limit == @firing.reach()
  claim @race.ends_with(@owners)

pub data TooManyPixels {}

pub fn Preview.new(take plan: Plan, columns: Columns, luck: Int) -> Preview {
  claim if succeeds {
    result.plan == old plan and result.race.wall.columns == columns
  }

  wall = Wall.of(plan.mug, columns) else fail TooManyPixels {}
  firing = Firing.new(plan.tiles, plan.schedule)
  race = Race {
    wall,
    unglazed: unglazed_rows(wall, plan.bands),
    crystals: plan.seeding.crystals(firing, wall, luck),
    limit: firing.reach(),
  }

  owners = race.run()
  Preview {
    growing_range: plan.tiles.growing_range(),
    plan,
    rings: rings.find_rings(firing),
    flags: flags.find_flags(firing),
    firing,
    race,
    owners,
  }
}

// No crystal has a pixel that's further from its center than the firing grew after its birth.
pub proof fn no_crystal_is_too_large(preview: Preview, pixel: Pixel) {
  require pixel < preview.owners.size
  claim if preview.owners[pixel] is some(arrival) {
    wall = preview.race.wall
    preview.race.crystals.get(arrival.crystal) is some(crystal)
      and (pixel == crystal.center
        or crystal.born + wall.distance(preview.race.way_to(pixel, arrival))
          < preview.firing.spans.sum(span => span.growth()))
  }

  none_outgrows(preview.race, preview.owners, pixel)
}

// There's no crystal on any spot that the potter waxed.
pub proof fn no_crystal_is_on_wax(preview: Preview, pixel: Pixel, spot: Spot) {
  require pixel < preview.owners.size, preview.race.wall.is_under(pixel, spot)
  require any band in preview.plan.bands { band.low < spot.up < band.high }
  claim preview.owners[pixel] is none

  wall = preview.race.wall
  prove every band in preview.plan.bands {
    if band.low < spot.up < band.high { band.takes(wall, wall.row_of(pixel)) }
  }
}

// No crystal has grown across a band, however thin.
pub proof fn no_crystal_crosses_a_band(preview: Preview, pixel: Pixel) {
  require pixel < preview.owners.size
  claim if preview.owners[pixel] is some(arrival) {
    preview.race.is_glazed_from_center(pixel, arrival)
  }

  if preview.owners[pixel] is some(arrival) {
    none_crosses_clay(preview.race, preview.owners, pixel, arrival)
  }
}

// No stretch of the firing is quicker than the kiln was measured to be anywhere in it, or than its
// step was programmed.
pub proof fn kiln_is_never_too_fast(preview: Preview) {
  claim every span in preview.firing.spans { preview.plan.schedule.allows(span) }

  schedule = preview.plan.schedule
  firing.never_hurries(schedule, preview.firing.spans, schedule.steps.size)
}

// How many pixels are crystal.
pub fn Preview.covered(self) -> Size { @owners.count(owner => owner is not none) }

// How many pixels are clay.
pub fn Preview.unglazed(self) -> Size {
  @race.unglazed.count(is_clay => is_clay) * @race.wall.columns
}

// How many pixels each ring has, in all the crystals together.
pub fn Preview.ring_sizes(self) -> List<Size> {
  claim result.size == @rings.size
  claim result.sum() == @covered()
  claim every index, ring in @rings { result[index] == @owners.count(owner => is_in(owner, ring)) }

  var sizes = List<Size>.filled(@rings.size, 0)
  proof rings.never_overlap(@rings, @firing.reach())
  for owner in @owners {
    invariant sizes.size == @rings.size

    if owner is some(arrival) { sizes[rings.ring_at(@rings, arrival.reach)] += 1 }
  }

  sizes
}

spec fn is_in(owner: Arrival?, ring: Ring) -> Bool {
  owner is some(arrival) and ring.inner <= arrival.reach < ring.outer
}

// The flags between this ring and the one inside it, where a real crystal may have a ring that the
// picture lacks. Returns the index of the first, and of the one after the last.
pub fn Preview.flags_before_ring(self, index: Size) -> (Size, Size) {
  if index == 0 { return (0, 0) }
  first = @flags.partition_point(flag => flag.first < @rings[index - 1].last)
  end = @flags.partition_point(flag => flag.first < @rings[index].first)
  (first, end)
}

// How many crystals got started, of those that the potter seeded and of those left to chance.
pub fn Preview.started(self) -> (Size, Size) {
  var seeded = 0, by_chance = 0
  for index, crystal in @race.crystals {
    if @owners[crystal.center]?.crystal != index { continue }
    if index < @plan.seeding.seeds.size { seeded += 1 } else { by_chance += 1 }
  }

  (seeded, by_chance)
}
