// Shares padding among springs that don't go round in circles, by moving the bodies between them.
// easing.stet says where this fits in.
//
// A route leads along springs from one pinned body down to another, and its rate is its padding for
// each unit of stretch. The route with the lowest rate shares its padding by stretch, which pins
// its bodies. Then the lowest of those that are left does, and so on. So the least padded spring
// gets as much as it can, and the answer doesn't depend on how bodies or springs are numbered.

import graph { Network }
import ./graphs { Edge, graph_of, network_of }
import ./routes { Rate, Route, highest_rate, lowest_rate }
import ./springs { Spring }

// The networks lead from each body to the springs above it, and to those below. A body has no drop
// until it's pinned.
type Sharer { springs: List<Spring>, ups: Network, downs: Network, drops: List<Int?> }

// The tightest routes that one search has found from a body to a pinned one. All searches use the
// same list of these, and leave it blank, so that a search of a few bodies takes little time.
data Scratch { up: Route? = none, down: Route? = none }

// The two halves of a route through a body.
data Found { body: Size, up: Route, down: Route }

// Returns how far each body moves down. Loose bodies have to be numbered from the top.
// Drops are rounded, so they may take a little more padding than a spring has.
pub fn share(take springs: List<Spring>, is_pinned: [Bool]) -> List<Int> {
  var sharer = Sharer(springs, is_pinned), scratch = List.filled(is_pinned.size, Scratch {})
  loose = sharer.unpinned(List<Size>.filled_by(is_pinned.size, body => body))

  // Most bodies are on a route with no padding at all.
  sharer.pin_up_to(lowest_rate, loose, edit scratch)
  for region in sharer.regions() { sharer.pin_up_to(highest_rate, region, edit scratch) }

  sharer.round_series(loose)
  sharer.drops.map(drop => drop else panic("every loose body is on a route"))
}

fn Sharer.new(take springs: List<Spring>, is_pinned: [Bool]) -> Sharer {
  distinct = merged(is_pinned.size, springs)
  downs = network_of(is_pinned.size, edges_of(distinct))

  // A body with no springs has no anchors, so it stays where it is.
  drops = List.filled_by(is_pinned.size, body => {
    if is_pinned[body] or downs.out_edges(body).is_empty() { some(0) } else { none }
  })

  Sharer { springs: distinct, ups: downs.reversed(), downs, drops }
}

// Springs between the same two bodies grow together, so they count as one, with the greatest of
// their stretches. Otherwise their share would depend on which column happened to be the tallest.
fn merged(body_count: Size, take springs: List<Spring>) -> List<Spring> {
  springs.sort_by_int(spring => spring.above * body_count + spring.below)
  var kept = List<Spring>()
  for spring in springs {
    if edit kept.last() is some(last) and (last.above, last.below) == (spring.above, spring.below) {
      last.padding = min(last.padding, spring.padding)
      last.stretch = max(last.stretch, spring.stretch)
    } else {
      kept.push(spring)
    }
  }

  kept
}

fn edges_of(springs: [Spring]) -> List<Edge> { springs.map(spring => (spring.above, spring.below)) }

fn Sharer.is_loose(self, body: Size) -> Bool { @drops[body] is none }

fn Sharer.unpinned(self, bodies: [Size]) -> List<Size> { bodies.filter(body => @is_loose(body)) }

// The sets of loose bodies that springs connect. Each is shared alone, so that not even its
// rounding depends on the others, which may be on other pages.
fn Sharer.regions(self) -> List<List<Size>> {
  if @drops.all(drop => drop is not none) { return [] }
  inner = @springs.filter(spring => @is_loose(spring.above) and @is_loose(spring.below))
  found = graph_of(@drops.size, edges_of(inner)).connected_components()
  var regions = List<List<Size>>()
  for region in 0..found.count {
    members = found.members(region)
    if @is_loose(members[0]) { regions.push(members.map(body => Size(body))) }
  }

  regions
}

// Pins each of these bodies that's on a route with no more than this rate. They're listed from the
// top. Finding the lowest routes one at a time would take quadratic time, so it halves them by
// their rates, much as quicksort does.
fn Sharer.pin_up_to(edit self, rate: Rate, take bodies: List<Size>, edit scratch: [Scratch]) {
  while not bodies.is_empty() {
    found = @search(rate, bodies, edit scratch)
    lower = found.filter(each => each.rate().is_below(rate))
    if lower.is_empty() {
      for Found { body, up, .. } in found { @drops[body] = up.shortfall(rate) }
      return
    }

    var rates = lower.map(each => each.rate())
    rates.sort_with((a, b) => a.is_below(b))

    // allow(may-not-terminate): each call has a lower rate, and pins the route that it came from
    @pin_up_to(rates[(rates.size - 1) / 2], lower.map(each => each.body), edit scratch)
    bodies = @unpinned(found.map(each => each.body))
  }
}

// Rounding can leave a route with less than no padding.
fn Found.rate(self) -> Rate {
  whole = @up.plus(@down)
  Rate { padding: max(whole.padding, 0), per_stretch: whole.stretch }
}

// Returns a route with no more than this rate for each of these bodies that's on one. Routes
// through other loose bodies don't count.
fn Sharer.search(self, rate: Rate, bodies: [Size], edit scratch: [Scratch]) -> List<Found> {
  for body in bodies {
    for id in @ups.out_edges(body) {
      spring = @springs[id]
      rest = if @is_loose(spring.above) { scratch[spring.above].up else continue } else { Route {} }
      keep_tighter(edit scratch[body].up, rest.plus(@route_of(spring)), rate)
    }
  }

  for body in reverse bodies {
    for id in @downs.out_edges(body) {
      spring = @springs[id]
      rest = if @is_loose(spring.below) {
        scratch[spring.below].down else continue
      } else {
        Route {}
      }

      keep_tighter(edit scratch[body].down, rest.plus(@route_of(spring)), rate)
    }
  }

  bodies.filter_map(body => {
    Scratch { up, down } = replace(edit scratch[body], Scratch {})
    found = Found { body, up: try up, down: try down }
    if rate.is_below(found.rate()) { none } else { found }
  })
}

// The spring as a route by itself, with the padding that the pinned bodies' drops have left it.
fn Sharer.route_of(self, spring: Spring) -> Route {
  added = (@drops[spring.below] else 0) - (@drops[spring.above] else 0)
  Route { padding: spring.padding + added, stretch: spring.stretch }
}

fn keep_tighter(edit tightest: Route?, route: Route, rate: Rate) {
  if tightest is some(known) and not route.is_tighter(known, rate) { return }
  tightest = route
}

// A series is springs that follow each other with no fork. This deals its padding out again, so
// that each share is rounded down, and what's left over goes to the lower ones.
fn Sharer.round_series(edit self, loose: [Size]) {
  unforked = loose.filter_map(body => {
    ([up], [down]) = (@ups.out_edges(body), @downs.out_edges(body)) else return none
    (body, up, down)
  })

  for (body, _, _) in unforked { @drops[body] = none }

  // This is the rest of the series below each body.
  var rests = List.filled(@drops.size, Route {})
  for (body, _, down) in reverse unforked {
    rests[body] = @route_of(@springs[down]).plus(rests[@springs[down].below])
  }

  for (body, up, _) in unforked {
    own = @route_of(@springs[up])
    @drops[body] = own.shortfall(own.plus(rests[body]).rate())
  }
}
