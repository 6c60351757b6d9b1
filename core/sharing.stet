// Shares padding among springs, by moving the joints between them.
//
// A route is a path of springs from one pinned joint down to another, and its rate is its padding
// for each unit of stretch. The route with the lowest rate shares its padding by stretch, which
// pins its joints. Then the lowest of those that are left does, and so on. So the least padded
// spring gets as much as it can, and the answer doesn't depend on how joints or springs are
// numbered.

import graph { Network }
import ./graphs { Edge, network_of }
import ./springs { Spring }

// The totals of some springs in a row. It also stands for their rate.
data Route { padding: Int, stretch: Int }

const lowest_rate = Route { padding: 0, stretch: 1 }
const highest_rate = Route { padding: Int.max_value(), stretch: 1 }

// `drop` is how far a pinned joint has moved down. `up` and `down` are the two halves of a route
// through the joint, and only last for one search.
data Joint { drop: Int? = none, up: Route? = none, down: Route? = none }

// The networks lead from each joint to the springs above it, and to those below.
type Sharer { springs: List<Spring>, ups: Network, downs: Network, joints: List<Joint> }

// Returns how far each joint moves down. Loose joints have to be numbered from the top.
// Drops are rounded, so they may take a little more padding than a spring has.
pub fn share(take springs: List<Spring>, is_pinned: [Bool]) -> List<Int> {
  var sharer = Sharer(springs, is_pinned)
  loose = sharer.unpinned(List<Size>.filled_by(is_pinned.size, joint => joint))

  // Most joints are on a route with no padding at all.
  sharer.pin_up_to(lowest_rate, loose)
  for region in sharer.regions() { sharer.pin_up_to(highest_rate, region) }

  var drops = sharer.joints.map(joint => joint.drop else panic("every loose joint is on a route"))
  sharer.round_series(loose, edit drops)
  drops
}

fn Sharer.new(take springs: List<Spring>, is_pinned: [Bool]) -> Sharer {
  distinct = merged(is_pinned.size, springs)
  downs = network(is_pinned.size, distinct)

  // A joint with no springs has no anchors, so it stays where it is.
  joints = List.filled_by(is_pinned.size, at => {
    if is_pinned[at] or downs.out_edges(at).is_empty() { Joint { drop: 0 } } else { Joint {} }
  })

  Sharer { springs: distinct, ups: downs.reversed(), downs, joints }
}

// Springs between the same two joints grow together, so they count as one, with the greatest of
// their stretches. Otherwise their share would depend on which column happened to be the tallest.
fn merged(joint_count: Size, take springs: List<Spring>) -> List<Spring> {
  springs.sort_by_int(spring => spring.above * joint_count + spring.below)
  var kept = List<Spring>()
  for spring in springs {
    if edit kept.last() is some(last) and (last.above, last.below) == (spring.above, spring.below) {
      last.padding = min(last.padding, spring.padding)
      last.stretch = max(last.stretch, spring.stretch)
    } else {
      kept.push(spring)
    }
  }

  kept
}

fn network(joint_count: Size, springs: [Spring]) -> Network {
  edges: List<Edge> = springs.map(spring => (spring.above, spring.below))
  network_of(joint_count, edges)
}

fn Sharer.is_loose(self, joint: Size) -> Bool { @joints[joint].drop is none }

fn Sharer.unpinned(self, joints: [Size]) -> List<Size> { joints.filter(joint => @is_loose(joint)) }

// The sets of loose joints that springs connect. Each is shared alone, so that not even its
// rounding depends on the others, which may be on other pages.
fn Sharer.regions(self) -> List<List<Size>> {
  if @joints.all(joint => joint.drop is not none) { return [] }
  inner = @springs.filter(spring => @is_loose(spring.above) and @is_loose(spring.below))
  found = network(@joints.size, inner).graph.connected_components()
  var regions = List<List<Size>>()
  for region in 0..found.count {
    members = found.members(region)
    if @is_loose(members[0]) { regions.push(members.map(joint => Size(joint))) }
  }

  regions
}

// Pins each of these joints that's on a route with no more than this rate. They're listed from the
// top. Finding the lowest routes one at a time would take quadratic time, so it halves them by
// their rates, much as quicksort does.
fn Sharer.pin_up_to(edit self, rate: Route, take joints: List<Size>) {
  while not joints.is_empty() {
    found = @search(rate, joints)
    lower = found.filter(each => each.rate().is_below(rate))
    if lower.is_empty() {
      for Found { joint, up, .. } in found {
        @joints[joint].drop = rate.share_for(up.stretch) - up.padding
      }

      return
    }

    var rates = lower.map(each => each.rate())
    rates.sort_with((a, b) => a.is_below(b))

    // allow(may-not-terminate): each call has a lower rate, and pins the route that it came from
    @pin_up_to(rates[(rates.size - 1) / 2], lower.map(each => each.joint))
    joints = @unpinned(found.map(each => each.joint))
  }
}

data Found { joint: Size, up: Route, down: Route }

// Rounding can leave a route with less than no padding.
fn Found.rate(self) -> Route {
  Route { padding: max(@up.padding + @down.padding, 0), stretch: @up.stretch + @down.stretch }
}

// Returns a route with no more than this rate for each of these joints that's on one. Routes
// through other loose joints don't count.
fn Sharer.search(edit self, rate: Route, joints: [Size]) -> List<Found> {
  for joint in joints {
    for id in @ups.out_edges(joint) {
      above = @joints[@springs[id].above]
      rest =
        above.drop.map(drop => Route { padding: -drop, stretch: 0 }) else above.up else continue
      keep_tighter(edit @joints[joint].up, rest.plus(@springs[id]), rate)
    }
  }

  for joint in reverse joints {
    for id in @downs.out_edges(joint) {
      below = @joints[@springs[id].below]
      rest =
        below.drop.map(drop => Route { padding: drop, stretch: 0 }) else below.down else continue
      keep_tighter(edit @joints[joint].down, rest.plus(@springs[id]), rate)
    }
  }

  joints.filter_map(joint => {
    (up, down) = (@joints[joint].up.take(), @joints[joint].down.take())
    found = Found { joint, up: try up, down: try down }
    if rate.is_below(found.rate()) { none } else { found }
  })
}

// The tighter route has less padding to spare at this rate, or as much and more stretch.
fn keep_tighter(edit tightest: Route?, route: Route, rate: Route) {
  if tightest is some(known)
      and (known.spare(rate), route.stretch) <= (route.spare(rate), known.stretch) {
    return
  }

  tightest = route
}

fn Route.plus(self, spring: Spring) -> Route {
  Route { padding: @padding + spring.padding, stretch: @stretch + spring.stretch }
}

// The padding that would be left over at this rate, times the rate's stretch.
fn Route.spare(self, rate: Route) -> i128 {
  i128(@padding) * i128(rate.stretch) - i128(rate.padding) * i128(@stretch)
}

fn Route.is_below(self, rate: Route) -> Bool { @spare(rate) < 0 }

fn Route.share_for(self, stretch: Int) -> Int {
  @padding.mul_div(stretch, @stretch, :floor) else panic("a part of the padding fits")
}

// Deals the padding out again wherever springs follow each other with no fork, so that each share
// is rounded down, and what's left over goes to the lower ones.
fn Sharer.round_series(self, loose: [Size], edit drops: [Int]) {
  unforked = loose.filter_map(joint => {
    ([up], [down]) = (@ups.out_edges(joint), @downs.out_edges(joint)) else return none
    (@springs[up], @springs[down])
  })

  // This is the rest of the series below each joint.
  var rests = drops.map(drop => Route { padding: drop, stretch: 0 })
  for (_, down) in reverse unforked { rests[down.above] = rests[down.below].plus(down) }

  for (up, _) in unforked {
    series = rests[up.below].plus(up)
    due = Route { ..series, padding: series.padding - drops[up.above] }.share_for(up.stretch)
    drops[up.below] = drops[up.above] + due - up.padding
  }
}
