// Decides where and when crystals start: at the potter's seeds, and by chance.
import random
import ./crystal { Crystal }
import ./firing { Firing, growth_only_advances, ms_per_hour }
import ./wall { Spot, Wall }

// Thousandths of a crystal, on each 100 cm² of bare glaze, in each hour of growth.
pub type Chance = Int where 0 <= it <= 100_000_000

pub const max_chance_crystals = 1_000_000
pub data TooManyCrystals {}

pub data Seeding { seeds: List<Spot>, chance: Chance }

// The potter's seeds come first, in her order, and start as soon as anything can grow. Chance takes
// no notice of what's covered, so some of the rest will find their pixel taken.
pub fn Seeding.crystals(self, firing: Firing, wall: Wall, luck: Int) -> List<Crystal> {
  claim if succeeds { @accounts_for(result, firing, wall) }

  var seeded = List<Crystal>(), shapes = random.stream(luck, 0)
  for at, spot in @seeds {
    // Without this, the prover needs a long search.
    invariant seeded.size == at and every done in 0..at {
      wall.is_under(seeded[done].center, @seeds[done]) and seeded[done].born == 0
    }

    seeded.push(new_crystal(wall.pixel_at(spot), 0, edit shapes))
  }

  seeded + by_chance(firing, wall, @chance, luck)
}

// Each seed has its crystal, born at a reach of 0. There are others only if `chance` is above 0,
// and each is born at a reach that growth got to.
pub spec fn Seeding.accounts_for(self, crystals: [Crystal], firing: Firing, wall: Wall) -> Bool {
  @seeds.size <= crystals.size
    and (if @chance == 0 { crystals.size == @seeds.size })
    and every index, crystal in crystals {
      if index < @seeds.size {
        wall.is_under(crystal.center, @seeds[index]) and crystal.born == 0
      } else {
        has_possible_birth_reach(crystal, firing)
      }
    }
}

// This bounds how far growth had got at the crystal's birth, and doesn't say when that was. The
// reach stands still while nothing grows, so a start before the melt or outside the tiles could
// meet it too. Only the tests rule those out.
spec fn has_possible_birth_reach(crystal: Crystal, firing: Firing) -> Bool {
  any span in firing.spans {
    span.growth() > 0 and span.reach_before <= crystal.born <= span.reach_before + span.growth()
  }
}

fn new_crystal(center: Size, born: Size, edit rng: random.Rng) -> Crystal {
  Crystal { center, born, shape: rng.below(1 << 30) }
}

// A Poisson process whose clock runs only while crystals grow. The same luck gives the same spots
// at any picture size and for any schedule, so that two schedules can be compared.
fn by_chance(firing: Firing, wall: Wall, chance: Chance, luck: Int) -> List<Crystal> {
  claim if chance == 0 { succeeds and result.is_empty() }
  claim if succeeds {
    every crystal in result { has_possible_birth_reach(crystal, firing) }
  }

  var crystals = List<Crystal>(), rng = random.stream(luck, 1)
  if chance == 0 { return crystals }
  around = wall.mug.circumference()
  hundreds_of_cm2 = F64(around * wall.mug.tall) / 1e10
  mean_wait_ms = F64(ms_per_hour) / (F64(chance) / 1000.0 * hundreds_of_cm2)

  var due_ms = wait(mean_wait_ms, edit rng)  // From the start of the span.
  for span in firing.spans {
    if span.growth() == 0 { continue }
    while due_ms < F64(span.length_ms) {
      if crystals.size == max_chance_crystals { fail TooManyCrystals {} }
      elapsed_ms = due_ms.floor().to_int() else panic("it's within the span")
      spot = Spot { around: rng.below(around), up: rng.below(wall.mug.tall) }
      born = span.reach_before + span.growth_after(elapsed_ms)
      proof growth_only_advances(span, elapsed_ms, span.length_ms)
      crystals.push(new_crystal(wall.pixel_at(spot), born, edit rng))
      due_ms += wait(mean_wait_ms, edit rng)
    }

    due_ms -= F64(span.length_ms)
  }

  crystals
}

fn wait(mean: F64, edit rng: random.Rng) -> F64 { -mean * (1.0 - rng.float()).ln() }
