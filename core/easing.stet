// Spreads padding over stretches of a column that have links of their own.
//
// A text and its translation may be linked verse by verse, beside a long note that's linked only at
// its ends. With every anchor as high as it can be, all the padding for the note lands in one gap,
// after the last verse. So anchors with room below them are moved down by their share of it.
// Bodies move as a whole, and no column gets longer.

import ./input { Link }
import ./nesting { Extent }
import ./sheet { Sheet }
import ./springs { Spring, absorbs, are_springs, find_springs, is_moved_from, moved }
import ./tangles

// Returns the new top of each anchor. In `tops`, each is as high as it can be.
pub fn ease(sheet: Sheet, links: [Link], chain: [Size], tops: [Int?]) -> List<Int?> {
  proved require sheet.fits(tops), chain.all(id => id < links.size and sheet.has_link(links[id]))
  claim is_moved_from(sheet, links, chain, tops, result)

  bodies = tangles.bodies(sheet, links, chain)
  springs = find_springs(sheet, tops, bodies.labels, proof_only(bodies.count))
  is_pinned = find_pinned(sheet, tops, bodies.labels, bodies.count)
  extents = find_extents(tops, bodies.labels, bodies.count)
  wanted = nesting.share(springs, is_pinned, extents)
  moved(sheet, tops, bodies.labels, springs, hold_back(springs, is_pinned, extents, wanted))
}

// A body is pinned if it has a column's head or its last anchor, so that no column gets longer.
fn find_pinned(sheet: Sheet, tops: [Int?], body: [u32], count: Size) -> List<Bool> {
  proved require body.size == sheet.count()
  claim result.size == count and sheet.heads.all(head => result.get(body[head]) == true)

  var is_pinned = List.filled(count, false)
  for column, head in sheet.heads {
    last = tops[..sheet.end(column)].find_last_where(top => top is not none)
      else panic("a head is an anchor")
    is_pinned[body[head]] = true
    is_pinned[body[last]] = true
  }

  is_pinned
}

// A body with no anchors has no springs either, so its extent is never used.
fn find_extents(tops: [Int?], body: [u32], count: Size) -> List<Extent> {
  var extents = List.filled(count, Extent { top: Int.max_value(), bottom: 0 })
  for node, anchor in tops {
    top = anchor else continue
    edit own = extents[body[node]]
    own = Extent { top: min(own.top, top), bottom: max(own.bottom, top) }
  }

  extents
}

// Shortens the drops until the springs allow them. Only rounding should call for that, but it also
// means that the proofs needn't know how padding is shared.
fn hold_back(springs: [Spring], is_pinned: [Bool], extents: [Extent], wanted: [Int]) -> List<Int> {
  proved require are_springs(springs, is_pinned.size)
  claim result.size == is_pinned.size and springs.all(spring => absorbs(spring, result))
  claim every at, drop in result { drop == 0 or not is_pinned[at] }

  var drops =
    List.filled_by(is_pinned.size, at => if is_pinned[at] { 0 } else { max(wanted[at], 0) })
  while springs.any(spring => drops[spring.above] - drops[spring.below] > spring.padding) {
    invariant every at, drop in drops { drop == 0 or (drop > 0 and not is_pinned[at]) }

    for spring in springs.sorted_by(each => -extents[each.above].top) {
      drops[spring.above] = min(drops[spring.above], drops[spring.below] + spring.padding)
    }
  }

  drops
}
