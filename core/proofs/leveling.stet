// Why a link that was kept in one round has room in the next.

part of leveling

// A link that has its turn before an earlier one is an earlier one too, or is in a higher tangle.
spec fn is_harmless(
  sheet: Sheet,
  links: [Link],
  tangle: [u32],
  earlier: [Size],
  before: Size,
  id: Size,
) -> Bool {
  own = tangle[sheet.left_of(links[id])]
  other = tangle[sheet.left_of(links[before])]
  other < own or (other == own and earlier.has(before))
}

// The higher tangles can stay where they are now, and the rest go where they were in the last
// round, but far enough down to be clear of them.
proof fn still_has_room(
  sheet: Sheet,
  links: [Link],
  tangle: [u32],
  earlier: Leveled,
  kept: [Size],
  tops: [Int?],
  id: Size,
) {
  require are_level(sheet, links, earlier.kept, earlier.tops), earlier.kept.has(id)
  require are_level(sheet, links, kept, tops), tangles.are_in_order(sheet, tangle)
  require tangles.are_joined(sheet, links, kept, tangle),
    tangles.are_joined(sheet, links, earlier.kept, tangle)
  require kept.all(before => is_harmless(sheet, links, tangle, earlier.kept, before, id))
  claim not has_no_room(sheet, links, kept, id)

  own = tangle[sheet.left_of(links[id])]
  drop = if own == tangle[0] { 0 } else { lowest(tops) }
  placing = Placing {
    tops: range_list(0, sheet.count()).map(node => if tangle[node] < own {
      tops[node]
    } else if earlier.tops[node] is some(top) {
      some(top + drop)
    } else {
      none
    }),
  }

  prove tangle.all(label => tangle[0] <= label)
  prove every node, known in earlier.tops {
    if known is some(top) { top >= sheet.top_of(node) >= 0 }
  }

  prove sheet.fits(placing.tops)
  prove are_level(sheet, links, kept, placing.tops) and is_level(sheet, links, id, placing.tops)
}

spec fn lowest(tops: [Int?]) -> Int {
  claim tops.all(top => (top else 0) <= result)

  last = tops.last() else return 0
  max(lowest(tops[..tops.size - 1]), last else 0)
}
