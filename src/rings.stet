// Divides a crystal into rings, each of which grew during one hold or one ramp.
import ./firing { Firing, Span }
import ./period { Period }

// `first` and `last` index the firing's spans. The ring covers the reaches from `inner` up to,
// but not including, `outer`.
pub data Ring { first: Size, last: Size, inner: Size, outer: Size }

pub fn Ring.spans(self, firing: Firing) -> [Span] { firing.spans[@first..=@last] }
pub fn Ring.period(self, firing: Firing) -> Period { Period.of(@spans(firing)) }

// The rings from the center outward.
pub fn find_rings(firing: Firing) -> List<Ring> {
  claim are_rings_of(result, firing)

  var rings = List<Ring>()
  for at, span in firing.spans {
    invariant every ring in rings { ring.last < at and has_one_cause(firing.spans, ring) }
    invariant fill(rings, if at == 0 { 0 } else { firing.spans[at - 1].reach_after() })

    if span.growth() == 0 { continue }
    if rings.last() is some(open)
        and (open.last == at - 1 or is_brief_lull(firing, open.last, at))
        and continues(firing.spans[open.first], span) {
      rings[rings.size - 1] = Ring { ..open, last: at, outer: span.reach_after() }
    } else {
      rings.push(Ring { first: at, last: at, inner: span.reach_before, outer: span.reach_after() })
    }
  }

  rings
}

// A change of pace can cut off a part of a ramp that's too quick to grow anything. Such a lull,
// between the spans at `before` and `after`, only ends the ring if it lasts from one tile to the
// next.
fn is_brief_lull(firing: Firing, before: Size, after: Size) -> Bool {
  require before < after < firing.spans.size

  (from, to) = (firing.spans[before].to, firing.spans[after].from)
  not firing.spans[after].is_hold()
    and firing.spans[before..after].all(span => span.line == firing.spans[after].line)
    and firing.tiles.all.count(tile => min(from, to) <= tile.temperature <= max(from, to)) < 2
}

// Two holds in a row have no change in temperature between them, so they make one ring.
fn continues(opening: Span, span: Span) -> Bool {
  if opening.is_hold() {
    span.is_hold() and span.from == opening.from
  } else {
    span.line == opening.line
  }
}

pub spec fn are_rings_of(rings: [Ring], firing: Firing) -> Bool {
  // All growth is in some ring.
  (every at, span in firing.spans {
    if span.growth() > 0 { is_in_a_ring(rings, at) }
  })
    // No ring hides a change in temperature: it's all one step, or all at one temperature.
    and (every ring in rings { has_one_cause(firing.spans, ring) })
    and (every ring in rings { has_its_growth(firing.spans, ring) })
    and fill(rings, firing.reach())
}

// The ring's radii are the reach when its first span began, and when its last ended.
spec fn has_its_growth(spans: [Span], ring: Ring) -> Bool {
  ring.first <= ring.last < spans.size
    and ring.inner == spans[ring.first].reach_before
    and ring.outer == spans[ring.last].reach_before + spans[ring.last].growth()
}

// The rings run from the center out to `reach`, with no gap or overlap, and none is empty.
pub spec fn fill(rings: [Ring], reach: Int) -> Bool {
  reach == (if rings.size == 0 { 0 } else { rings[rings.size - 1].outer })
    and every at, ring in rings {
      ring.inner < ring.outer and ring.inner == if at == 0 { 0 } else { rings[at - 1].outer }
    }
}

pub proof fn never_overlap(rings: [Ring], reach: Int) {
  require fill(rings, reach)
  claim every i in 0..rings.size {
    every j in i + 1..rings.size { rings[i].outer <= rings[j].inner }
  }

  if rings.size > 1 {
    never_overlap(rings[..rings.size - 1], rings[rings.size - 2].outer)
  }
}

spec fn is_in_a_ring(rings: [Ring], at: Int) -> Bool {
  any ring in rings { ring.first <= at <= ring.last }
}

spec fn has_one_cause(spans: [Span], ring: Ring) -> Bool {
  ring.first <= ring.last < spans.size and every at in ring.first..=ring.last {
    if spans[ring.first].from == spans[ring.first].to {
      spans[at].from == spans[ring.first].from and spans[at].to == spans[ring.first].from
    } else {
      spans[at].line == spans[ring.first].line
    }
  }
}

// The index of the ring that was growing when growth got to `reach`.
pub fn ring_at(rings: [Ring], reach: Int) -> Size {
  require rings.last() is some(outermost) and reach < outermost.outer
  claim result < rings.size
  claim if reach >= 0 and fill(rings, rings[rings.size - 1].outer) {
    rings[result].inner <= reach < rings[result].outer
  }

  rings.partition_point(ring => ring.outer <= reach)
}
