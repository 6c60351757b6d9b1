// Finds the heaviest set of links that don't cross. Links are named by their positions in the
// caller's list. A chain is a list of them that don't cross or share a block, in order by column
// and then from the top down.

import ./input { Link }

// The best chain that begins with a given link.
data Start { link: Size, weight: Int, count: Int }

// Returns the heaviest chain that can be made of the candidates. If several are as heavy, it has
// the most links, and after that the highest ones.
pub fn heaviest(links: [Link], candidates: [Size]) -> List<Size> {
  // Links on one left block are ordered bottom first, so that no two of them can be chained.
  ordered = candidates.sorted_by(id => (links[id].column, links[id].left, -links[id].right))
  var chain = List<Size>()
  for pair in ordered.chunks_by(id => links[id].column) {
    chain.append(heaviest_in_pair(links, pair))
  }

  chain
}

// Goes from the bottom up, and puts each link on top of the best chain that starts below it.
fn heaviest_in_pair(links: [Link], ordered: [Size]) -> List<Size> {
  last_block = ordered.map(id => links[id].right).max() else return []
  var starts = Starts { tree: List.filled(last_block + 2, none) }
  var next = Map<Size, Size>()
  for id in reverse ordered {
    link = links[id]
    var start = Start { link: id, weight: link.weight, count: 1 }
    if starts.best_from(links, link.right + 1) is some(rest) {
      start.weight += rest.weight
      start.count += rest.count
      next[id] = rest.link
    }

    starts.add(links, start)
  }

  var chain = List<Size>(), following = starts.best_from(links, 0)?.link
  while following is some(id) {
    chain.push(id)
    following = next.get(id)
  }

  chain
}

// A Fenwick tree of the best chains so far, by the right block that they start at. Its positions
// count from 1 at the last block, so the blocks below any block are a prefix.
type Starts { tree: List<Start?> }

fn Starts.add(edit self, links: [Link], start: Start) {
  var at = @position(links[start.link].right)
  while at < @tree.size {
    if is_better(links, start, @tree[at]) { @tree[at] = start }
    at += at & -at
  }
}

// Returns the best chain that starts at this right block or below it.
fn Starts.best_from(self, links: [Link], block: Int) -> Start? {
  var best: Start? = none, at = @position(block)
  while at > 0 {
    if @tree[at] is some(start) and is_better(links, start, best) { best = start }
    at -= at & -at
  }

  best
}

fn Starts.position(self, block: Int) -> Int { @tree.size - 1 - block }

fn is_better(links: [Link], start: Start, best: Start?) -> Bool {
  other = best else return true
  merit(links, start) > merit(links, other)
}

fn merit(links: [Link], start: Start) -> (Int, Int, Int, Int, Int) {
  link = links[start.link]
  (start.weight, start.count, -link.left, -link.right, -start.link)
}

// Returns a link of the chain that crosses this link or shares a block with it, if there is one.
pub fn rival(links: [Link], chain: [Size], link: Link) -> Size? {
  at = chain.partition_point(id => (links[id].column, links[id].left) < (link.column, link.left))

  // If it fits between its two neighbors in the chain, it's clear of all the others.
  if chain.get(at) is some(below) and conflict(link, links[below]) { return below }
  if chain.get(at - 1) is some(above) and conflict(link, links[above]) { return above }
  none
}

fn conflict(a: Link, b: Link) -> Bool {
  a.column == b.column and not is_above(a, b) and not is_above(b, a)
}

fn is_above(a: Link, b: Link) -> Bool { a.left < b.left and a.right < b.right }
