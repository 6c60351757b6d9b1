// Describes a sheet's anchors as bodies with springs between them, and moves the bodies.
//
// A body's drop is how far it moves down. Any drops keep links level and closed gaps closed, since
// those are inside bodies. So all that's left is to take no more padding from a spring than it has.

part proofs/springs

import ./input { Link }
import ./sheet { Sheet }
import ./tangles

// The gaps of a column from an anchor of one body down to the next anchor, which is another body's.
// `padding` is what they have before the bodies move.
pub data Spring { above: Size, below: Size, padding: Int, stretch: Int }

// The same nodes are anchors, the gaps allow them, and the chain's links that were level still are.
pub spec fn is_moved_from(
  sheet: Sheet,
  links: [Link],
  chain: [Size],
  before: [Int?],
  tops: [Int?],
) -> Bool {
  sheet.fits(tops)
    and before.size == tops.size
    and (every node, top in tops { (top is none) == (before[node] is none) })
    and every id in chain {
      links.get(id) is some(link)
        and sheet.has_link(link)
        and if before[sheet.left_of(link)] == before[sheet.right_of(link)] {
          tops[sheet.left_of(link)] == tops[sheet.right_of(link)]
        }
    }
}

// `body` has each node's body, and there are `count` of them.
pub fn find_springs(
  sheet: Sheet,
  tops: [Int?],
  body: [u32],
  count: ProofOnly<Size>,
) -> List<Spring> {
  proved require sheet.fits(tops), tangles.are_held(sheet, body), body.all(label => label < count)
  claim has_springs(sheet, tops, body, result, sheet.count()) and are_springs(result, count)
  claim if tangles.are_in_order(sheet, body) { lead_down(result, body.first() else 0) }

  var springs = List<Spring>()
  for column, head in sheet.heads {
    var above = head, above_top = 0
    for node in head + 1..sheet.end(column) {
      invariant has_springs(sheet, tops, body, springs, node)
      invariant are_springs(springs, count)
      invariant if tangles.are_in_order(sheet, body) { lead_down(springs, body.first() else 0) }
      invariant head <= above < node and tops[above] == above_top
      invariant every between in above + 1..node { tops[between] is none }

      top = tops[node] else continue
      if body[above] != body[node] {
        springs.push(Spring {
          above: body[above],
          below: body[node],
          padding: top - above_top - sheet.distance(above, node),
          stretch: sheet.stretch(above, node),
        })
      }

      (above, above_top) = (node, top)
    }
  }

  springs
}

// Returns the top of each anchor once its body has dropped.
pub fn moved(
  sheet: Sheet,
  tops: [Int?],
  body: [u32],
  springs: [Spring],
  drops: [Int],
) -> List<Int?> {
  proved require sheet.fits(tops), tangles.are_held(sheet, body)
  proved require has_springs(sheet, tops, body, springs, sheet.count())
  proved require body.all(label => label < drops.size),
    springs.all(spring => absorbs(spring, drops))
  proved require sheet.heads.all(head => drops[body[head]] == 0)
  claim sheet.fits(result) and every node, top in result {
    if tops[node] is some(before) { top == before + drops[body[node]] } else { top is none }
  }

  after = List.filled_by(sheet.size(), node => tops[node].map(top => top + drops[body[node]]))
  prove every b in 0..after.size {
    every a in 0..b {
      if after[a] is some(above) and after[b] is some(below) { sheet.allows(a, above, b, below) }
    }
  } by {
    if sheet.column_of(a) == sheet.column_of(b) {
      drops_add_up(sheet, tops, body, springs, drops, a, b)
    }
  }

  after
}
