// Spreads padding over stretches of a column that have links of their own.
//
// A text and its translation may be linked verse by verse, beside a long note that's linked only at
// its ends. With every anchor as high as it can be, all the padding for the note lands in one gap,
// after the last verse. So anchors with room below them are moved down by their share of it.
// Bodies move as a whole, and no column gets longer.

part proofs/easing

import ./input { Link }
import ./nesting { Extent }
import ./sharing { Spring }
import ./sheet { Sheet }
import ./tangles

// The same nodes are anchors, the gaps allow them, and the chain's links that were level still are.
pub spec fn is_moved_from(
  sheet: Sheet,
  links: [Link],
  chain: [Size],
  before: [Int?],
  tops: [Int?],
) -> Bool {
  sheet.fits(tops)
    and before.size == tops.size
    and (every node, top in tops { (top is none) == (before[node] is none) })
    and every id in chain {
      links.get(id) is some(link)
        and sheet.has_link(link)
        and if before[sheet.left_of(link)] == before[sheet.right_of(link)] {
          tops[sheet.left_of(link)] == tops[sheet.right_of(link)]
        }
    }
}

// Returns the new top of each anchor. In `tops`, each is as high as it can be.
pub fn ease(sheet: Sheet, links: [Link], chain: [Size], tops: [Int?]) -> List<Int?> {
  proved require sheet.fits(tops), chain.all(id => id < links.size and sheet.has_link(links[id]))
  claim is_moved_from(sheet, links, chain, tops, result)

  bodies = tangles.bodies(sheet, links, chain)
  (springs, is_pinned) = find_springs(sheet, tops, bodies.labels, bodies.count)
  extents = find_extents(tops, bodies.labels, bodies.count)
  wanted = nesting.share(springs, is_pinned, extents)
  moved(sheet, tops, bodies.labels, springs, hold_back(springs, is_pinned, extents, wanted))
}

// Moves each tangle up until it meets the anchors above it, as it can once others are taken out.
pub fn raise(sheet: Sheet, links: [Link], chain: [Size], tops: [Int?]) -> List<Int?> {
  proved require sheet.fits(tops), chain.all(id => id < links.size and sheet.has_link(links[id]))
  claim is_moved_from(sheet, links, chain, tops, result)

  tangled = tangles.tangles(sheet, links, chain)
  (springs, _) = find_springs(sheet, tops, tangled.labels, tangled.count)
  from_top = springs.sorted_by(spring => spring.below)
  var drops = List.filled(tangled.count, 0)
  for at, spring in from_top {
    invariant drops.size == tangled.count and from_top[..at].all(done => absorbs(done, drops))

    pushed = drops[spring.above] - spring.padding
    is_first = from_top.get(at - 1)?.below != spring.below
    if is_first or pushed > drops[spring.below] { drops[spring.below] = pushed }
  }

  moved(sheet, tops, tangled.labels, springs, drops)
}

// `group` has each node's body or tangle, and `drops` has how far each of those moves down.
fn moved(sheet: Sheet, tops: [Int?], group: [u32], springs: [Spring], drops: [Int]) -> List<Int?> {
  proved require sheet.fits(tops), tangles.are_held(sheet, group)
  proved require has_springs(sheet, tops, group, springs, sheet.count())
  proved require group.all(label => label < drops.size),
    springs.all(spring => absorbs(spring, drops))
  proved require sheet.heads.all(head => drops[group[head]] == 0)
  claim sheet.fits(result) and every node, top in result {
    if tops[node] is some(before) { top == before + drops[group[node]] } else { top is none }
  }

  after = List.filled_by(sheet.size(), node => tops[node].map(top => top + drops[group[node]]))
  prove every b in 0..after.size {
    every a in 0..b {
      if after[a] is some(above) and after[b] is some(below) { sheet.allows(a, above, b, below) }
    }
  } by {
    if sheet.column_of(a) == sheet.column_of(b) {
      drops_add_up(sheet, tops, group, springs, drops, a, b)
    }
  }

  after
}

// Returns the springs, and the groups that are pinned, since they hold a column's head or its last
// anchor.
fn find_springs(
  sheet: Sheet,
  tops: [Int?],
  group: [u32],
  count: Size,
) -> (List<Spring>, List<Bool>) {
  proved require sheet.fits(tops), tangles.are_held(sheet, group), group.all(label => label < count)
  claim has_springs(sheet, tops, group, result.0, sheet.count()) and are_springs(result.0, count)
  claim if tangles.are_in_order(sheet, group) { lead_down(result.0, group.first() else 0) }
  claim result.1.size == count and sheet.heads.all(head => result.1[group[head]])

  var springs = List<Spring>(), is_pinned = List.filled(count, false)
  for column, head in sheet.heads {
    is_pinned[group[head]] = true
    var above = head, above_top = 0
    for node in head + 1..sheet.end(column) {
      invariant has_springs(sheet, tops, group, springs, node)
      invariant are_springs(springs, count)
      invariant if tangles.are_in_order(sheet, group) { lead_down(springs, group.first() else 0) }
      invariant head <= above < node and tops[above] == above_top
      invariant every between in above + 1..node { tops[between] is none }

      top = tops[node] else continue
      if group[above] != group[node] {
        springs.push(Spring {
          above: group[above],
          below: group[node],
          padding: top - above_top - sheet.distance(above, node),
          stretch: sheet.stretch(above, node),
        })
      }

      (above, above_top) = (node, top)
    }

    is_pinned[group[above]] = true
  }

  (springs, is_pinned)
}

// A body with no anchors has no springs either, so its extent is never used.
fn find_extents(tops: [Int?], body: [u32], count: Size) -> List<Extent> {
  var extents = List.filled(count, Extent { top: Int.max_value(), bottom: 0 })
  for node, anchor in tops {
    top = anchor else continue
    edit own = extents[body[node]]
    own = Extent { top: min(own.top, top), bottom: max(own.bottom, top) }
  }

  extents
}

// Shortens the drops until the springs allow them. Only rounding should call for that, but it also
// means that the proofs needn't know how padding is shared.
fn hold_back(springs: [Spring], is_pinned: [Bool], extents: [Extent], wanted: [Int]) -> List<Int> {
  proved require are_springs(springs, is_pinned.size)
  claim result.size == is_pinned.size and springs.all(spring => absorbs(spring, result))
  claim every at, drop in result { drop == 0 or not is_pinned[at] }

  var drops =
    List.filled_by(is_pinned.size, at => if is_pinned[at] { 0 } else { max(wanted[at], 0) })
  while springs.any(spring => drops[spring.above] - drops[spring.below] > spring.padding) {
    invariant every at, drop in drops { drop == 0 or (drop > 0 and not is_pinned[at]) }

    for spring in springs.sorted_by(each => -extents[each.above].top) {
      drops[spring.above] = min(drops[spring.above], drops[spring.below] + spring.padding)
    }
  }

  drops
}
