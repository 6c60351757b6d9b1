// Why `heaviest` finds the heaviest chain.
//
// Each link is given a total, which is the weight of the chain that starts at it. A link's total
// is at least its own weight plus the total of any link below it. So no chain weighs more than the
// total of its first link.

part of chains

// The order in which `heaviest` sorts its candidates.
spec fn is_ordered(links: [Link], ids: [Size]) -> Bool {
  ids.all(id => id < links.size) and every j in 0..ids.size {
    every i in 0..j {
      ids[i] != ids[j] and sorts_before(links[ids[i]], links[ids[j]])
    }
  }
}

spec fn sorts_before(a: Link, b: Link) -> Bool {
  a.column < b.column
    or (a.column == b.column and (a.left < b.left or (a.left == b.left and a.right >= b.right)))
}

// These are the links of one pair of columns, in order.
spec fn is_pair(links: [Link], ids: [Size]) -> Bool {
  ids.size > 0
    and is_ordered(links, ids)
    and ids.all(id => links[id].column == links[ids[0]].column)
}

proof fn splits_into_pairs(links: [Link], ordered: [Size]) {
  require is_ordered(links, ordered)
  decreases ordered.size

  spec pairs = ordered.chunks_by(id => links[id].column)
  claim every pair in pairs { is_pair(links, pair) and pair.all(id => ordered.has(id)) }
  claim every j in 0..pairs.size {
    every i in 0..j { links[pairs[i][0]].column < links[pairs[j][0]].column }
  }

  claim every id in ordered {
    any pair in pairs { pair.has(id) }
  }

  if ordered.size > 0 {
    rest = ordered[pairs[0].size..]
    prove pairs[0] == ordered[..pairs[0].size]
      and pairs[1..] == rest.chunks_by(id => links[id].column)
    prove is_pair(links, pairs[0])
    prove rest.size == 0 or links[ordered[0]].column < links[rest[0]].column
    prove every id in rest { links[ordered[0]].column < links[id].column }
    splits_into_pairs(links, rest)
  }
}

// Following `next` from a link gives a chain that weighs its total.
spec fn are_reached(links: [Link], totals: [Int?], next: Map<Size, Size>) -> Bool {
  totals.size == links.size and every id in 0..links.size {
    if next.get(id) is some(below) {
      below < links.size
        and precedes(links[id], links[below])
        and totals[below] is some(rest)
        and totals[id] is some(total)
        and total == links[id].weight + rest
    } else {
      totals[id] is none or totals[id] == links[id].weight
    }
  }
}

// No link could have a greater total by going on to some other link.
spec fn are_greatest(links: [Link], totals: [Int?]) -> Bool {
  totals.size == links.size and every a, known in totals {
    if known is some(total) {
      total >= links[a].weight and every b, other in totals {
        if other is some(rest) and precedes(links[a], links[b]) { total >= links[a].weight + rest }
      }
    }
  }
}

// The highest link that a set has in a pair is above all its others there.
proof fn totals_limit_sets(links: [Link], totals: [Int?], ids: [Size], column: Int, limit: Int) {
  require are_greatest(links, totals), are_apart(links, ids), limit >= 0
  require every id in ids {
    links[id].column != column or (totals[id] is some(total) and total <= limit)
  }

  decreases ids.size
  claim weight_in(links, ids, column) <= limit

  if highest(links, ids, column) is some(at) {
    first = ids[at]
    rest = ids.without(at)
    totals_limit_sets(links, totals, rest, column, (totals[first] else 0) - links[first].weight)
  }
}

pub spec fn highest(links: [Link], ids: [Size], column: Int) -> Int? {
  require ids.all(id => id < links.size)
  claim if result is some(at) {
    0 <= at < ids.size
      and links[ids[at]].column == column
      and ids.all(id => links[id].column != column or links[ids[at]].left <= links[id].left)
  } else {
    ids.all(id => links[id].column != column)
  }

  last = ids.last() else return none
  other = highest(links, ids[..ids.size - 1], column)
  is_higher = if other is some(at) { links[last].left < links[ids[at]].left } else { true }
  if links[last].column == column and is_higher { ids.size - 1 } else { other }
}

pub proof fn stays_heaviest(links: [Link], ids: [Size], more: [Size]) {
  require is_heaviest(links, ids), are_apart(links, ids), ids.all(id => more.has(id))
  claim is_heaviest(links, more)

  prove every column: Int {
    weight_in(links, ids, column) <= weight_in(links, more, column)
  } by {
    a_part_weighs_no_more(links, ids, more, column)
  }
}

pub proof fn a_part_weighs_no_more(links: [Link], ids: [Size], more: [Size], column: Int) {
  require are_candidates(links, ids), ids.all(id => more.has(id))
  decreases ids.size
  claim weight_in(links, ids, column) <= weight_in(links, more, column)

  if ids.last() is some(last) and more.find(last) is some(at) {
    a_part_weighs_no_more(links, ids[..ids.size - 1], more.without(at), column)
  }
}
