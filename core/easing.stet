// Spreads padding over stretches of a column that have links of their own.
//
// A text and its translation may be linked verse by verse, beside a long note that's linked only at
// its ends. With every anchor as high as it can be, all the padding for the note lands in one gap,
// after the last verse. So anchors with room below them are moved down by their share of it.
//
// What moves is always a body: the nodes that links and closed gaps hold a fixed distance apart. A
// pinned body stays where it is, and any other is loose. These are the stages:
// 1. tangles.stet finds the bodies, and springs.stet the open gaps between them.
// 2. nesting.stet says how far each body should drop. Bodies that can all push each other are a
//    tangle, which it treats as one body at first. In each of its rounds, sharing.stet works out
//    the shares.
// 3. `hold_back` shortens any drop that the springs don't allow, and springs.stet moves the bodies.
//
// The proofs only rest on the first stage and the last. Afterward, spread.stet places the blocks
// between the anchors for print, or scrolling.stet makes the anchors into stops.

import ./input { Link }
import ./nesting { Extent }
import ./sheet { Sheet }
import ./springs { Spring, absorbs, are_springs, find_springs, is_moved_from, moved }
import ./tangles

// Returns the new top of each anchor. In `tops`, each is as high as it can be.
pub fn ease(sheet: Sheet, links: [Link], chain: [Size], tops: [Int?]) -> List<Int?> {
  proved require sheet.fits(tops), chain.all(id => id < links.size and sheet.has_link(links[id]))
  claim is_moved_from(sheet, links, chain, tops, result)

  bodies = tangles.bodies(sheet, links, chain)
  springs = find_springs(sheet, tops, bodies.labels, proof_only(bodies.count))
  is_pinned = find_pinned(sheet, tops, bodies.labels, bodies.count)
  extents = find_extents(tops, bodies.labels, bodies.count)
  wanted = nesting.share(springs, is_pinned, extents)
  moved(sheet, tops, bodies.labels, springs, hold_back(springs, is_pinned, extents, wanted))
}

// A body is pinned if it has a column's head or its last anchor, so that no column gets longer.
fn find_pinned(sheet: Sheet, tops: [Int?], body: [u32], count: Size) -> List<Bool> {
  proved require body.size == sheet.count()
  claim result.size == count and sheet.heads.all(head => result.get(body[head]) == true)

  var is_pinned = List.filled(count, false)
  for column, head in sheet.heads {
    last = tops[..sheet.end(column)].find_last_where(top => top is not none)
      else panic("a head is an anchor")
    is_pinned[body[head]] = true
    is_pinned[body[last]] = true
  }

  is_pinned
}

// A body with no anchors has no springs either, so its extent is never used.
fn find_extents(tops: [Int?], body: [u32], count: Size) -> List<Extent> {
  var extents = List.filled(count, Extent { top: Int.max_value(), bottom: 0 })
  for node, anchor in tops {
    top = anchor else continue
    edit own = extents[body[node]]
    own = Extent { top: min(own.top, top), bottom: max(own.bottom, top) }
  }

  extents
}

// Shortens the drops until the springs allow them. Only rounding should call for that, but it also
// means that the proofs needn't know how padding is shared.
fn hold_back(springs: [Spring], is_pinned: [Bool], extents: [Extent], wanted: [Int]) -> List<Int> {
  proved require are_springs(springs, is_pinned.size)
  claim result.size == is_pinned.size and springs.all(spring => absorbs(spring, result))
  claim every at, drop in result { drop == 0 or not is_pinned[at] }

  var drops =
    List.filled_by(is_pinned.size, at => if is_pinned[at] { 0 } else { max(wanted[at], 0) })
  if are_absorbed(springs, drops) { return drops }

  // A shorter drop holds back the bodies above it, so going from the bottom up takes few passes.
  // Any order gives the same drops.
  from_bottom = springs.sorted_by(spring => -extents[spring.above].top)
  while not are_absorbed(springs, drops) {
    invariant every at, drop in drops { drop == 0 or (drop > 0 and not is_pinned[at]) }

    for spring in from_bottom {
      drops[spring.above] = min(drops[spring.above], drops[spring.below] + spring.padding)
    }
  }

  drops
}

fn are_absorbed(springs: [Spring], drops: [Int]) -> Bool {
  springs.all(spring => drops[spring.above] - drops[spring.below] <= spring.padding)
}
