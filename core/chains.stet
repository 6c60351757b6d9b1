// Finds the heaviest set of links that don't cross. Links are named by their positions in the
// caller's list. A chain is a list of them that don't cross or share a block, in order by column
// and then from the top down.

part proofs/chains

import ./input { Link, clash }

// No two of these links cross or share a block, so none is listed twice.
pub spec fn are_apart(links: [Link], ids: [Size]) -> Bool {
  ids.all(id => id < links.size) and every j in 0..ids.size {
    every i in 0..j { not clash(links[ids[i]], links[ids[j]]) }
  }
}

pub spec fn is_chain(links: [Link], ids: [Size]) -> Bool {
  ids.all(id => id < links.size) and every j in 0..ids.size {
    every i in 0..j { precedes(links[ids[i]], links[ids[j]]) }
  }
}

spec fn precedes(a: Link, b: Link) -> Bool {
  a.column < b.column or (a.column == b.column and a.left < b.left and a.right < b.right)
}

// The weight of those links that join this column to the next.
pub spec fn weight_in(links: [Link], ids: [Size], column: Int) -> Int {
  claim result >= 0

  ids.sum(id => if links.get(id) is some(link) and link.column == column { link.weight } else { 0 })
}

// No set of links that don't cross weighs more than this, between this column and the next.
pub spec fn none_outweighs(links: [Link], column: Int, weight: Int) -> Bool {
  every other: List<Size> {
    if are_apart(links, other) { weight_in(links, other, column) <= weight }
  }
}

pub spec fn is_heaviest(links: [Link], ids: [Size]) -> Bool {
  every column: Int { none_outweighs(links, column, weight_in(links, ids, column)) }
}

// Each link is one of these, or one of these is in its way.
pub spec fn is_full(links: [Link], ids: [Size]) -> Bool {
  every link in links {
    ids.any(id => links.get(id) is some(other) and clash(link, other))
  }
}

pub spec fn are_candidates(links: [Link], ids: [Size]) -> Bool {
  ids.all(id => id < links.size) and every j in 0..ids.size {
    every i in 0..j { ids[i] != ids[j] }
  }
}

// The best chain that begins with a given link.
data Start { link: Size, weight: Int, count: Int }

// Returns the heaviest chain that can be made of the candidates. If several are as heavy, it has
// the most links, and after that the highest ones.
pub fn heaviest(links: [Link], candidates: [Size]) -> List<Size> {
  proved require are_candidates(links, candidates), links.all(link => link.right >= 0)
  claim is_chain(links, result) and result.all(id => candidates.has(id))
  spec has_all = every id in 0..links.size { candidates.has(id) }
  claim if has_all { is_heaviest(links, result) }

  // Links on one left block are ordered bottom first, so that no two of them can be chained.
  ordered = candidates.sorted_by(id => (links[id].column, links[id].left, -links[id].right))
  var chain = List<Size>()
  pairs = ordered.chunks_by(id => links[id].column)
  proof splits_into_pairs(links, ordered)
  prove if has_all {
    every id in 0..links.size { ordered.has(id) }
  }

  for at, pair in pairs {
    invariant at == pairs.size or chain.all(id => links[id].column < links[pairs[at][0]].column)
    invariant if has_all {
      every done in 0..at {
        column = links[pairs[done][0]].column
        none_outweighs(links, column, weight_in(links, chain, column))
      }
    }

    prove if has_all {
      every id in 0..links.size { links[id].column != links[pair[0]].column or pair.has(id) }
    }

    chain.append(heaviest_in_pair(links, pair))
  }

  prove if has_all { is_heaviest(links, chain) } by {
    prove every column: Int {
      none_outweighs(links, column, weight_in(links, chain, column))
    } by {
      if pairs.all(pair => links[pair[0]].column != column) {
        prove every id in 0..links.size { links[id].column != column }
      }
    }
  }

  chain
}

// Goes from the bottom up, and puts each link on top of the best chain that starts below it.
fn heaviest_in_pair(links: [Link], ordered: [Size]) -> List<Size> {
  proved require is_pair(links, ordered), ordered.all(id => links[id].right >= 0)
  claim is_chain(links, result) and result.all(id => ordered.has(id))
  spec column = links[ordered[0]].column
  spec has_all = every id in 0..links.size { links[id].column != column or ordered.has(id) }
  claim if has_all {
    none_outweighs(links, column, weight_in(links, result, column))
  }

  last_block = ordered.map(id => links[id].right).max() else panic("a pair has a link")
  var starts = Starts {
    tree: List.filled(last_block + 2, none),
    totals: proof_only(List<Int?>.filled(links.size, none)),
  }

  var next = Map<Size, Size>()
  for at, id in reverse ordered {
    invariant every each in 0..links.size { starts.totals[each] is none or ordered[at..].has(each) }
    invariant every done in at..ordered.size { starts.totals[ordered[done]] is not none }
    invariant are_reached(links, starts.totals, next) and are_greatest(links, starts.totals)

    prove every each in 0..links.size {
      if starts.totals[each] is not none {
        links[each].column == column and sorts_before(links[id], links[each])
      }
    }

    link = links[id]
    var start = Start { link: id, weight: link.weight, count: 1 }
    if starts.best_from(links, link.right + 1) is some(rest) {
      start.weight += rest.weight
      start.count += rest.count
      next[id] = rest.link
    }

    starts.add(links, start)
  }

  var chain = List<Size>(), following = starts.best_from(links, 0)?.link
  spec total = if following is some(first) { starts.totals[first] else 0 } else { 0 }
  prove if has_all { none_outweighs(links, column, total) } by {
    prove every other: List<Size> {
      if are_apart(links, other) { weight_in(links, other, column) <= total }
    } by {
      totals_limit_sets(links, starts.totals, other, column, total)
    }
  }

  while following is some(id) {
    invariant if following is some(first) {
      first < links.size
        and chain.all(each => precedes(links[each], links[first]))
        and starts.totals[first] is some(rest)
        and weight_in(links, chain, column) + rest == total
    } else {
      weight_in(links, chain, column) == total
    }

    chain.push(id)
    following = next.get(id)
  }

  chain
}

// A Fenwick tree of the best chains so far, by the right block that they start at. Its positions
// count from 1 at the last block, so the blocks below any block are a prefix.
// `totals` has the weight of the chain that was added for each link.
type Starts { tree: List<Start?>, totals: ProofOnly<List<Int?>> }

fn Starts.add(edit self, links: [Link], start: Start) {
  proved require @is_sound(links), @is_complete(links)
  proved require start.link < links.size, @totals[start.link] is none
  proved require links[start.link].right < @tree.size - 1
  claim @is_sound(links) and @is_complete(links) and @tree.size == old @tree.size
  claim @totals == (old @totals).with_item_at(start.link, start.weight)

  @totals = proof_only(@totals.with_item_at(start.link, start.weight))
  var at = @position(links[start.link].right)
  spec own = at
  while at < @tree.size {
    invariant own <= at and (at >= @tree.size or at - reach(at) < own)
    invariant every each in 1..@tree.size {
      if (old @tree)[each] is some(was) { @tree[each] is some(now) and now.weight >= was.weight }
    }

    invariant every each in 1..@tree.size {
      if each - reach(each) < own <= each < at {
        @tree[each] is some(now) and now.weight >= start.weight
      }
    }

    // The next range that covers this position's own is `reach` further on.
    prove every later in at + 1..@tree.size {
      (later >= at + reach(at) or later - reach(later) >= at)
        and (later != at + reach(at) or later - reach(later) <= at - reach(at))
    }

    if is_better(links, start, @tree[at]) { @tree[at] = start }
    at += at & -at
  }
}

// Returns the best chain that starts at this right block or below it.
fn Starts.best_from(self, links: [Link], block: Int) -> Start? {
  proved require @is_sound(links), @is_complete(links)
  claim if result is some(start) {
    start.link < links.size
      and @totals[start.link] == start.weight
      and links[start.link].right >= block
  }

  claim every id, known in @totals {
    if known is some(total) and links[id].right >= block {
      result is some(start) and start.weight >= total
    }
  }

  var best: Start? = none, at = @position(block)
  while at > 0 {
    invariant at <= @position(block)
    invariant every id, known in @totals {
      if known is some(total) and block <= links[id].right < @tree.size - 1 - at {
        best is some(start) and start.weight >= total
      }
    }

    if @tree[at] is some(start) and is_better(links, start, best) { best = start }
    at -= at & -at
  }

  best
}

fn Starts.position(self, block: Int) -> Int { @tree.size - 1 - block }

fn is_better(links: [Link], start: Start, best: Start?) -> Bool {
  other = best else return true
  merit(links, start) > merit(links, other)
}

fn merit(links: [Link], start: Start) -> (Int, Int, Int, Int, Int) {
  link = links[start.link]
  (start.weight, start.count, -link.left, -link.right, -start.link)
}

// Returns a link of the chain that crosses this link or shares a block with it, if there is one.
pub fn rival(links: [Link], chain: [Size], link: Link) -> Size? {
  proved require is_chain(links, chain)
  claim if result is some(id) {
    chain.has(id) and clash(link, links[id])
  } else {
    chain.all(id => not clash(link, links[id]))
  }

  at = place_of(links, chain, link)

  // If it fits between its two neighbors in the chain, it's clear of all the others.
  if chain.get(at) is some(below) and conflict(link, links[below]) { return below }
  if chain.get(at - 1) is some(above) and conflict(link, links[above]) { return above }
  none
}

// Where this link would go in the chain.
pub fn place_of(links: [Link], chain: [Size], link: Link) -> Size {
  chain.partition_point(id => (links[id].column, links[id].left) < (link.column, link.left))
}

fn conflict(a: Link, b: Link) -> Bool {
  a.column == b.column and not is_above(a, b) and not is_above(b, a)
}

fn is_above(a: Link, b: Link) -> Bool { a.left < b.left and a.right < b.right }
