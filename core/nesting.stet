// Shares padding from the outside in, where closed gaps span other linked rows. easing.stet says
// where this fits in.
//
// A note that's closed between its two links pushes the verses beside it down, and they push it. So
// they're a tangle, and first move as one body. Then the note is pinned, and in the next round the
// verses share the padding inside it. With every gap open, there's only one round.

import graph { Components }
import ./graphs { Edge, graph_of }
import ./sharing
import ./springs { Spring }

// The tops of a body's highest and lowest anchors.
pub data Extent { top: Int, bottom: Int }

// Returns how far each body moves down. The springs are between bodies, and may go round in
// circles.
pub fn share(
  take springs: List<Spring>,
  take is_pinned: List<Bool>,
  extents: [Extent],
) -> List<Int> {
  var drops = List.filled(extents.size, 0)
  loop {
    springs.retain(spring => not (is_pinned[spring.above] and is_pinned[spring.below]))
    if springs.is_empty() { return drops }

    tangled = loose_tangles(springs, is_pinned)
    moves = share_by_tangle(springs, is_pinned, tangled)
    for body, move in moves { drops[body] += move }
    for edit spring in springs { spring.padding += moves[spring.below] - moves[spring.above] }

    for tangle in 0..tangled.count {
      pin_outermost(tangled.members(tangle), extents, edit is_pinned)
    }
  }
}

// Numbers the tangles from the top. A pinned body passes no push on, so it's alone in its own.
fn loose_tangles(springs: [Spring], is_pinned: [Bool]) -> Components {
  var edges = List<Edge>()
  for spring in springs {
    if not is_pinned[spring.above] and not is_pinned[spring.below] {
      edges.push((spring.below, spring.above))
    }
  }

  graph_of(is_pinned.size, edges).strongly_connected_components()
}

// Returns how far each body drops if each tangle moves as one body.
fn share_by_tangle(springs: [Spring], is_pinned: [Bool], tangled: Components) -> List<Int> {
  tangle = tangled.labels
  var between = springs.map(spring => Spring {
    ..spring,
    above: tangle[spring.above],
    below: tangle[spring.below],
  })

  between.retain(spring => spring.above != spring.below)
  has_pin = List.filled_by(tangled.count, each => is_pinned[tangled.members(each)[0]])
  drops = sharing.share(between, has_pin)
  tangle.map(each => drops[each])
}

// Pins each body of a tangle that doesn't lie within another. They've always moved together, so
// their extents can still be compared.
fn pin_outermost(bodies: [u32], extents: [Extent], edit is_pinned: [Bool]) {
  var outer: Extent? = none
  for body in bodies.sorted_by(each => (extents[each].top, -extents[each].bottom)) {
    own = extents[body]
    if outer is some(known) and own != known and own.bottom <= known.bottom { continue }
    is_pinned[body] = true
    outer = own
  }
}
