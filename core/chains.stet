// Finds the heaviest set of links that don't cross. Links are named by their positions in the
// caller's list. A chain is a list of them that don't cross or share a block, in order by column
// and then from the top down.

part proofs/chains

import ./input { Link, clash }
import ./scores { Score, Scoreboard }

// No two of these links cross or share a block, so none is listed twice.
pub spec fn are_apart(links: [Link], ids: [Size]) -> Bool {
  ids.all(id => id < links.size) and every j in 0..ids.size {
    every i in 0..j { not clash(links[ids[i]], links[ids[j]]) }
  }
}

pub spec fn is_chain(links: [Link], ids: [Size]) -> Bool {
  ids.all(id => id < links.size) and every j in 0..ids.size {
    every i in 0..j { precedes(links[ids[i]], links[ids[j]]) }
  }
}

spec fn precedes(a: Link, b: Link) -> Bool {
  a.column < b.column or (a.column == b.column and a.left < b.left and a.right < b.right)
}

// The weight of those links that join this column to the next.
pub spec fn weight_in(links: [Link], ids: [Size], column: Int) -> Int {
  claim result >= 0

  ids.sum(id => if links.get(id) is some(link) and link.column == column { link.weight } else { 0 })
}

// No set of links that don't cross weighs more than this, between this column and the next.
pub spec fn none_outweighs(links: [Link], column: Int, weight: Int) -> Bool {
  every other: List<Size> {
    if are_apart(links, other) { weight_in(links, other, column) <= weight }
  }
}

pub spec fn is_heaviest(links: [Link], ids: [Size]) -> Bool {
  every column: Int { none_outweighs(links, column, weight_in(links, ids, column)) }
}

// Each link is one of these, or one of these is in its way.
pub spec fn is_full(links: [Link], ids: [Size]) -> Bool {
  every link in links {
    ids.any(id => links.get(id) is some(other) and clash(link, other))
  }
}

pub spec fn are_candidates(links: [Link], ids: [Size]) -> Bool {
  ids.all(id => id < links.size) and every j in 0..ids.size {
    every i in 0..j { ids[i] != ids[j] }
  }
}

// Returns the heaviest chain that can be made of the candidates. If several are as heavy, it has
// the most links, and after that the highest ones.
pub fn heaviest(links: [Link], candidates: [Size]) -> List<Size> {
  proved require are_candidates(links, candidates), links.all(link => link.right >= 0)
  claim is_chain(links, result) and result.all(id => candidates.has(id))
  spec has_all = every id in 0..links.size { candidates.has(id) }
  claim if has_all { is_heaviest(links, result) }

  // Links on one left block are ordered bottom first, so that no two of them can be chained.
  ordered = candidates.sorted_by(id => (links[id].column, links[id].left, -links[id].right))
  var chain = List<Size>()
  pairs = ordered.chunks_by(id => links[id].column)
  proof splits_into_pairs(links, ordered)
  prove if has_all {
    every id in 0..links.size { ordered.has(id) }
  }

  for at, pair in pairs {
    invariant at == pairs.size or chain.all(id => links[id].column < links[pairs[at][0]].column)
    invariant if has_all {
      every done in 0..at {
        column = links[pairs[done][0]].column
        none_outweighs(links, column, weight_in(links, chain, column))
      }
    }

    prove if has_all {
      every id in 0..links.size { links[id].column != links[pair[0]].column or pair.has(id) }
    }

    chain.append(heaviest_in_pair(links, pair))
  }

  prove if has_all { is_heaviest(links, chain) } by {
    prove every column: Int {
      none_outweighs(links, column, weight_in(links, chain, column))
    } by {
      if pairs.all(pair => links[pair[0]].column != column) {
        prove every id in 0..links.size { links[id].column != column }
      }
    }
  }

  chain
}

// Goes from the bottom up, and puts each link on top of the best chain that starts below it. A
// link's rank is its right block.
fn heaviest_in_pair(links: [Link], ordered: [Size]) -> List<Size> {
  proved require is_pair(links, ordered), ordered.all(id => links[id].right >= 0)
  claim is_chain(links, result) and result.all(id => ordered.has(id))
  spec column = links[ordered[0]].column
  spec has_all = every id in 0..links.size { links[id].column != column or ordered.has(id) }
  claim if has_all {
    none_outweighs(links, column, weight_in(links, result, column))
  }

  last_block = ordered.map(id => links[id].right).max() else panic("a pair has a link")
  var found = Scoreboard(last_block, proof_only(links.map(link => link.right)))
  var next = Map<Size, Size>()
  for at, id in reverse ordered {
    invariant every each in 0..links.size { found.totals[each] is none or ordered[at..].has(each) }
    invariant every done in at..ordered.size { found.totals[ordered[done]] is not none }
    invariant are_reached(links, found.totals, next) and are_greatest(links, found.totals)

    prove every each in 0..links.size {
      if found.totals[each] is not none {
        links[each].column == column and sorts_before(links[id], links[each])
      }
    }

    link = links[id]
    var score = Score { link: id, weight: link.weight, count: 1 }
    if found.best_from(links, link.right + 1) is some(rest) {
      score.weight += rest.weight
      score.count += rest.count
      next[id] = rest.link
    }

    found.add(links, score, link.right)
  }

  var chain = List<Size>(), following = found.best_from(links, 0)?.link
  spec total = if following is some(first) { found.totals[first] else 0 } else { 0 }
  prove if has_all { none_outweighs(links, column, total) } by {
    prove every other: List<Size> {
      if are_apart(links, other) { weight_in(links, other, column) <= total }
    } by {
      totals_limit_sets(links, found.totals, other, column, total)
    }
  }

  while following is some(id) {
    invariant if following is some(first) {
      first < links.size
        and chain.all(each => precedes(links[each], links[first]))
        and found.totals[first] is some(rest)
        and weight_in(links, chain, column) + rest == total
    } else {
      weight_in(links, chain, column) == total
    }

    chain.push(id)
    following = next.get(id)
  }

  chain
}

// Returns a link of the chain that crosses this link or shares a block with it, if there is one.
pub fn rival(links: [Link], chain: [Size], link: Link) -> Size? {
  proved require is_chain(links, chain)
  claim if result is some(id) {
    chain.has(id) and clash(link, links[id])
  } else {
    chain.all(id => not clash(link, links[id]))
  }

  at = index_for(links, chain, link)

  // If it fits between its two neighbors in the chain, it's clear of all the others.
  if chain.get(at) is some(below) and conflict(link, links[below]) { return below }
  if chain.get(at - 1) is some(above) and conflict(link, links[above]) { return above }
  none
}

// Where this link would go in the chain.
pub fn index_for(links: [Link], chain: [Size], link: Link) -> Size {
  chain.partition_point(id => (links[id].column, links[id].left) < (link.column, link.left))
}

fn conflict(a: Link, b: Link) -> Bool {
  a.column == b.column and not is_above(a, b) and not is_above(b, a)
}

fn is_above(a: Link, b: Link) -> Bool { a.left < b.left and a.right < b.right }
