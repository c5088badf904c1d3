// A plan, carried out. The report and the pictures all read this one result.
import ./firing { Firing }
import ./flags { Flag }
import ./growth { Arrival, Race }
import ./plan { Plan }
import ./rings { Ring }
import ./wall { Columns, Wall }

pub data Preview {
  plan: Plan,
  firing: Firing,
  rings: List<Ring>,
  flags: List<Flag>,
  race: Race,
  owners: List<Arrival?>,
}

pub data TooManyPixels {}

pub fn Preview.new(take plan: Plan, columns: Columns, luck: Int) -> Preview {
  wall = Wall.of(plan.mug, columns) else fail TooManyPixels {}
  firing = Firing.new(plan.tiles, plan.schedule)
  race = Race { wall, crystals: plan.seeding.crystals(firing, wall, luck), limit: firing.reach() }
  owners = race.run()
  Preview {
    plan,
    rings: rings.find_rings(firing),
    flags: flags.find_flags(firing),
    firing,
    race,
    owners,
  }
}

// How many pixels are crystal.
pub fn Preview.covered(self) -> Size { @owners.count(owner => owner is not none) }

// How many pixels each ring has, in all the crystals together.
pub fn Preview.ring_sizes(self) -> List<Size> {
  var sizes = List<Size>.filled(@rings.size, 0)
  for owner in @owners {
    if owner is some(arrival) { sizes[rings.ring_at(@rings, arrival.reach)] += 1 }
  }

  sizes
}

// How many crystals got started, of those that the potter seeded and of those left to chance.
pub fn Preview.started(self) -> (Size, Size) {
  var seeded = 0, by_chance = 0
  for index, crystal in @race.crystals {
    if @owners[crystal.center]?.crystal != index { continue }
    if index < @plan.seeding.seeds.size { seeded += 1 } else { by_chance += 1 }
  }

  (seeded, by_chance)
}
