// Grows all the crystals at once, a pixel at a time and in order of arrival, until they meet.
import ./crystal { Crystal }
import ./wall { Pixel, Side, Wall }

// A crystal's coming to a pixel: which crystal, and the firing's reach at that moment.
pub data Arrival { crystal: Size, reach: Size }

// In a dead heat, the crystal that's listed first wins.
fn Arrival.beats(self, other: Arrival) -> Bool {
  @reach < other.reach or (@reach == other.reach and @crystal < other.crystal)
}

// `limit` is the reach at which the firing ends.
pub data Race { wall: Wall, crystals: List<Crystal>, limit: Size }

// The least time in which a crystal crosses from a pixel to the next. Fibers that run diagonally
// cross a pixel's side in 0.71 of its width, so this holds back only growth around an obstacle.
fn Race.stride(self) -> Size { @wall.pixel_nm() * 2 / 3 + 1 }

// When a crystal that has made this arrival would get to `next`, a pixel beside it.
fn Race.onward(self, arrival: Arrival, next: Pixel) -> Arrival {
  needed = @crystals[arrival.crystal].reach_needed(@wall, next)
  Arrival { crystal: arrival.crystal, reach: max(needed, arrival.reach + @stride()) }
}

// A pixel whose crystal has yet to grow on from it.
data Tip { pixel: Pixel, arrival: Arrival }

fn is_sooner(a: Tip, b: Tip) -> Bool { a.arrival.reach < b.arrival.reach }

// Returns each pixel's owner, or none where the glaze stays bare.
pub fn Race.run(self) -> List<Arrival?> {
  var owners = List<Arrival?>.filled(@wall.size(), none), tips = Heap<Tip>()
  for index, crystal in @crystals {
    @offer(edit owners, edit tips, crystal.center, Arrival { crystal: index, reach: crystal.born })
  }

  while tips.pop(is_sooner) is some(tip) {
    if owners[tip.pixel] != tip.arrival { continue }  // Another crystal got there first.
    for side in Side.all {
      next = @wall.beside(tip.pixel, side) else continue

      // This only saves working out a fiber that's bound to be too late.
      if owners[next] is some(owner) and owner.reach <= tip.arrival.reach { continue }
      @offer(edit owners, edit tips, next, @onward(tip.arrival, next))
    }
  }

  owners
}

// Gives the pixel to this arrival, if it comes in time and is the first so far.
fn Race.offer(
  self,
  edit owners: List<Arrival?>,
  edit tips: Heap<Tip>,
  pixel: Pixel,
  arrival: Arrival,
) {
  if arrival.reach >= @limit { return }
  if owners[pixel] is some(owner) and not arrival.beats(owner) { return }
  owners[pixel] = arrival
  tips.push(Tip { pixel, arrival }, is_sooner)
}
