// Spreads padding over stretches of a column that have links of their own.
//
// A text and its translation may be linked verse by verse, beside a long note that's linked only at
// its ends. With every anchor as high as it can be, all the padding for the note lands in one gap,
// after the last verse. So anchors with room below them are moved down by their share of it.
// Tangles move as a whole, and no column gets longer.

part proofs/easing

import ./input { Link }
import ./sheet { Sheet }
import ./tangles

// The gaps of a column between an anchor in one tangle and the next anchor, in another.
data Spring { above: Size, below: Size, padding: Int, stretch: Int }

// How far a tangle can move down, and the stretch between it and whatever stops it.
data Room { length: Int, stretch: Int }

const no_room = Room { length: 0, stretch: 0 }

// The same nodes are anchors, the gaps allow them, and the chain's links that were level still are.
pub spec fn is_moved_from(
  sheet: Sheet,
  links: [Link],
  chain: [Size],
  before: [Int?],
  tops: [Int?],
) -> Bool {
  sheet.fits(tops)
    and before.size == tops.size
    and (every node, top in tops { (top is none) == (before[node] is none) })
    and every id in chain {
      links.get(id) is some(link)
        and sheet.has_link(link)
        and if before[sheet.left_of(link)] == before[sheet.right_of(link)] {
          tops[sheet.left_of(link)] == tops[sheet.right_of(link)]
        }
    }
}

// Returns the new top of each anchor. In `tops`, each is as high as it can be.
pub fn ease(sheet: Sheet, links: [Link], chain: [Size], tops: [Int?]) -> List<Int?> {
  proved require sheet.fits(tops), chain.all(id => id < links.size and sheet.has_link(links[id]))
  claim is_moved_from(sheet, links, chain, tops, result)

  tangled = tangles.tangles(sheet, links, chain)
  (found, pinned) = find_springs(sheet, tops, tangled.labels, proof_only(tangled.count))
  springs = with_common_stretch(found)
  drops = share_rooms(springs, find_rooms(tangled.count, springs, pinned))
  moved(sheet, tops, tangled.labels, springs, drops)
}

// Moves each tangle up until it meets the anchors above it, as it can once others are taken out.
pub fn raise(sheet: Sheet, links: [Link], chain: [Size], tops: [Int?]) -> List<Int?> {
  proved require sheet.fits(tops), chain.all(id => id < links.size and sheet.has_link(links[id]))
  claim is_moved_from(sheet, links, chain, tops, result)

  tangled = tangles.tangles(sheet, links, chain)
  (springs, _) = find_springs(sheet, tops, tangled.labels, proof_only(tangled.count))
  from_top = springs.sorted_by(spring => spring.below)
  var drops = List.filled(tangled.count, 0)
  for at, spring in from_top {
    invariant drops.size == tangled.count and from_top[..at].all(done => absorbs(done, drops))
    invariant sheet.heads.all(head => drops[tangled.labels[head]] == 0)

    pushed = drops[spring.above] - spring.padding
    is_first = from_top.get(at - 1)?.below != spring.below
    if is_first or pushed > drops[spring.below] { drops[spring.below] = pushed }
  }

  moved(sheet, tops, tangled.labels, springs, drops)
}

fn moved(sheet: Sheet, tops: [Int?], tangle: [u32], springs: [Spring], drops: [Int]) -> List<Int?> {
  proved require sheet.fits(tops), tangles.are_in_order(sheet, tangle)
  proved require has_springs(sheet, tops, tangle, springs, sheet.count())
  proved require tangle.all(label => label < drops.size),
    springs.all(spring => absorbs(spring, drops))
  proved require sheet.heads.all(head => drops[tangle[head]] == 0)
  claim sheet.fits(result) and every node, top in result {
    if tops[node] is some(before) { top == before + drops[tangle[node]] } else { top is none }
  }

  after = List.filled_by(sheet.size(), node => tops[node].map(top => top + drops[tangle[node]]))
  prove every b in 0..after.size {
    every a in 0..b {
      if after[a] is some(above) and after[b] is some(below) { sheet.allows(a, above, b, below) }
    }
  } by {
    if sheet.column_of(a) == sheet.column_of(b) {
      drops_add_up(sheet, tops, tangle, springs, drops, a, b)
    }
  }

  after
}

// Returns the springs, and the tangles that are pinned, since they hold a column's head or its last
// anchor.
fn find_springs(
  sheet: Sheet,
  tops: [Int?],
  tangle: [u32],
  count: ProofOnly<Size>,
) -> (List<Spring>, List<Size>) {
  proved require sheet.fits(tops),
    tangles.are_in_order(sheet, tangle),
    tangle.all(label => label < count)
  spec first = tangle.first() else 0
  claim has_springs(sheet, tops, tangle, result.0, sheet.count())
    and lead_down(result.0, first, count)
  claim result.0.all(spring => is_held(result.0, result.1, spring.below))
  claim result.1.all(label => label < count)

  var springs = List<Spring>(), pinned = List<Size>()
  for column, head in sheet.heads {
    invariant springs.all(spring => is_held(springs, pinned, spring.below))

    pinned.push(tangle[head])
    var above = head, above_top = 0
    for node in head + 1..sheet.end(column) {
      invariant has_springs(sheet, tops, tangle, springs, node)
      invariant lead_down(springs, first, count)
      invariant head <= above < node and tops[above] == above_top
      invariant every between in above + 1..node { tops[between] is none }

      top = tops[node] else continue
      if tangle[above] != tangle[node] {
        springs.push(Spring {
          above: tangle[above],
          below: tangle[node],
          padding: top - above_top - sheet.distance(above, node),
          stretch: sheet.stretch(above, node),
        })
      }

      (above, above_top) = (node, top)
    }

    pinned.push(tangle[above])
  }

  (springs, pinned)
}

// Springs between the same two tangles grow together, so they all get the greatest of their
// stretches. Otherwise their share would depend on which column happened to be the tallest there.
fn with_common_stretch(springs: [Spring]) -> List<Spring> {
  claim result.size == springs.size and every at, spring in springs {
    result[at] == Spring { ..spring, stretch: result[at].stretch }
      and result[at].stretch >= spring.stretch
  }

  var greatest = Map<(Size, Size), Int>()
  for spring in springs {
    edit stretch = greatest.get_or_insert((spring.above, spring.below), 0)
    stretch = max(stretch, spring.stretch)
  }

  springs.map(spring => {
    stretch = greatest.get((spring.above, spring.below)) else panic("each spring was counted")
    Spring { ..spring, stretch }
  })
}

// Goes from the bottom up. A tangle with no anchors has no room.
fn find_rooms(tangle_count: Size, springs: [Spring], pinned: [Size]) -> List<Room> {
  proved require lead_down(springs, 0, tangle_count)
  proved require springs.all(spring => is_held(springs, pinned, spring.below))
  claim result.size == tangle_count and are_rooms(springs, result)

  var rooms = List<Room?>.filled(tangle_count, none)
  for tangle in pinned { rooms[tangle] = no_room }

  from_bottom = springs.sorted_by(spring => -spring.above)
  for at, spring in from_bottom {
    invariant rooms.size == tangle_count
      and pinned.all(each => each < tangle_count and rooms[each] is not none)
    invariant every known in rooms {
      if known is some(room) { room.length >= 0 and room.stretch >= 0 }
    }

    invariant every done in from_bottom[..at] {
      rooms[done.above] is some(above)
        and rooms[done.below] is some(below)
        and above.length <= done.padding + below.length
    }

    // The springs below this one have had their turn, so the panic can't be reached.
    prove rooms[spring.below] is not none
    beyond = rooms[spring.below] else panic("an anchor is pinned or has a spring below it")
    length = spring.padding + beyond.length
    if rooms[spring.above] is some(known) and known.length <= length { continue }
    stretch = if length == 0 { 0 } else { spring.stretch + beyond.stretch }
    rooms[spring.above] = Room { length, stretch }
  }

  rooms.map(room => room else no_room)
}

// Goes from the top down, and returns how far each tangle moves. It goes as far as the ones above
// push it, and then splits the room that's left between the gaps above it and those below.
fn share_rooms(springs: [Spring], rooms: [Room]) -> List<Int> {
  proved require lead_down(springs, 0, rooms.size), are_rooms(springs, rooms)
  claim result.size == rooms.size and springs.all(spring => absorbs(spring, result))
  claim every tangle, drop in result { drop == 0 or springs.any(spring => spring.below == tangle) }

  var drops = List.filled(rooms.size, 0)
  from_top = springs.sorted_by(spring => spring.below)
  runs = from_top.chunks_by(spring => spring.below)
  proof splits_into_runs(from_top)
  prove springs.all(spring => from_top.has(spring)) and from_top.all(spring => springs.has(spring))
  for at, into in runs {
    invariant drops.size == rooms.size
      and every tangle, drop in drops { drop <= rooms[tangle].length }
    invariant every tangle, drop in drops {
      drop == 0 or springs.any(spring => spring.below == tangle)
    }

    invariant every done in 0..at { runs[done].all(spring => absorbs(spring, drops)) }

    prove into.all(spring => springs.has(spring) and spring.below == into[0].below)
    tightest =
      into.max_by(spring => drops[spring.above] - spring.padding) else panic("a run has a spring")
    pushed = drops[tightest.above] - tightest.padding
    room = rooms[tightest.below]
    prove pushed <= room.length
    share =
      (room.length - pushed).mul_div(tightest.stretch, tightest.stretch + room.stretch, :floor)
    drops[tightest.below] = pushed + (share else panic("a spring between tangles has stretch"))
  }

  drops
}
