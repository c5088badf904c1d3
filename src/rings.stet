// Divides a crystal into rings, each of which grew during one hold or one ramp.
import ./firing { Firing, Span }

// `first` and `last` index the firing's spans. The ring covers the reaches from `inner` up to,
// but not including, `outer`.
pub data Ring { first: Size, last: Size, inner: Size, outer: Size }

// The rings from the center outward.
pub fn find_rings(firing: Firing) -> List<Ring> {
  // All growth is in some ring.
  claim every at, span in firing.spans {
    if span.growth() > 0 { is_in_a_ring(result, at) }
  }

  // No ring hides a change in temperature: it's all one step, or all at one temperature.
  claim every ring in result { has_one_cause(firing.spans, ring) }

  var rings = List<Ring>()
  for at, span in firing.spans {
    invariant every ring in rings { ring.last < at and has_one_cause(firing.spans, ring) }

    if span.growth() == 0 { continue }
    if rings.last() is some(open)
        and open.last == at - 1
        and continues(firing.spans[open.first], span) {
      rings[rings.size - 1] = Ring { ..open, last: at, outer: span.reach_after() }
    } else {
      rings.push(Ring { first: at, last: at, inner: span.reach_before, outer: span.reach_after() })
    }
  }

  rings
}

// Two holds in a row have no change in temperature between them, so they make one ring.
fn continues(opening: Span, span: Span) -> Bool {
  if opening.is_hold() {
    span.is_hold() and span.from == opening.from
  } else {
    span.line == opening.line
  }
}

spec fn is_in_a_ring(rings: [Ring], at: Int) -> Bool {
  any ring in rings { ring.first <= at <= ring.last }
}

spec fn has_one_cause(spans: [Span], ring: Ring) -> Bool {
  ring.first <= ring.last < spans.size and every at in ring.first..=ring.last {
    if spans[ring.first].from == spans[ring.first].to {
      spans[at].from == spans[ring.first].from and spans[at].to == spans[ring.first].from
    } else {
      spans[at].line == spans[ring.first].line
    }
  }
}

// The index of the ring that was growing when growth got to `reach`.
pub fn ring_at(rings: [Ring], reach: Int) -> Size {
  require rings.last() is some(outermost) and reach < outermost.outer

  rings.partition_point(ring => ring.outer <= reach)
}
