// Why two columns keep the heaviest set that can be level.
//
// Links that are level in some placing are allowed two at a time, so the search has weighed them.
// And with two columns, a chain that's allowed is level in some placing, so all of its links have
// room.

part of leveling

proof fn keeps_the_best(
  sheet: Sheet,
  links: [Link],
  best: [Size],
  first_kept: [Size],
  kept: [Size],
) {
  require sheet.heads.size == 2,
    chains.is_chain(links, best),
    fitting.are_allowed(sheet, links, best)
  require fitting.none_outweighs(sheet, links, 0, chains.weight_in(links, best, 0))
  require first_kept.all(id => best.has(id) and kept.has(id))
  require best.all(id => first_kept.has(id) or has_no_room(sheet, links, first_kept, id))
  claim none_level_outweighs(sheet, links, chains.weight_in(links, kept, 0))

  placing = pair_placing(sheet, links, best)
  prove are_level(sheet, links, first_kept, placing.tops)
  chains.a_part_weighs_no_more(links, best, kept, 0)
  prove every other: List<Size> {
    every each: Placing {
      if chains.are_apart(links, other) and are_level(sheet, links, other, each.tops) {
        chains.weight_in(links, other, 0) <= chains.weight_in(links, best, 0)
      }
    }
  } by {
    level_links_are_allowed(sheet, links, other, each.tops)
  }
}

proof fn level_links_are_allowed(sheet: Sheet, links: [Link], ids: [Size], tops: [Int?]) {
  require chains.are_apart(links, ids), are_level(sheet, links, ids, tops)
  claim fitting.are_allowed(sheet, links, ids)
}

// Each link is as far below the one before it as the longer of the two columns needs.
spec fn pair_placing(sheet: Sheet, links: [Link], chain: [Size]) -> Placing {
  require sheet.heads.size == 2,
    chains.is_chain(links, chain),
    fitting.are_allowed(sheet, links, chain)
  claim are_level(sheet, links, chain, result.tops)
  claim every node, top in result.tops {
    top is none or node <= last_anchor(sheet, links, chain, sheet.column_of(node))
  }

  last = chain.last() else return Placing {
    tops: range_list(0, sheet.count())
      .map(node => if sheet.starts_column(node) { some(0) } else { none }),
  }

  others = chain[..chain.size - 1]
  tops = pair_placing(sheet, links, others).tops
  (left, right) = (sheet.left_of(links[last]), sheet.right_of(links[last]))
  (above_left, above_right) =
    (last_anchor(sheet, links, others, 0), last_anchor(sheet, links, others, 1))
  above = tops[above_left] else 0
  top = above + max(
    sheet.top_of(left) - sheet.top_of(above_left),
    sheet.top_of(right) - sheet.top_of(above_right),
  )
  prove tops[above_left] == above and tops[above_right] == above
  prove above_left < left and above_right < right
  prove sheet.column_of(left) == 0 == sheet.column_of(above_left)
  prove sheet.column_of(right) == 1 == sheet.column_of(above_right)
  prove sheet.allows(above_left, above, left, top) and sheet.allows(above_right, above, right, top)
  prove every node, known in tops {
    if known is some(own) {
      sheet.allows(node, own, left, top) and sheet.allows(node, own, right, top)
    }
  }

  Placing { tops: tops.with_item_at(left, top).with_item_at(right, top) }
}

// The chain's lowest node in one of the two columns, or else that column's head.
spec fn last_anchor(sheet: Sheet, links: [Link], chain: [Size], column: Int) -> Int {
  require 0 <= column < sheet.heads.size,
    chain.all(id => id < links.size and sheet.has_link(links[id]))

  last = chain.last() else return sheet.heads[column]
  if column == 0 { sheet.left_of(links[last]) } else { sheet.right_of(links[last]) }
}
