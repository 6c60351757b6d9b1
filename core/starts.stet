// Keeps the best chains that have been found so far, by the rank of the link that each starts at.

import ./input { Link }

// The best chain that begins with a given link.
pub data Start { link: Size, weight: Int, count: Int }

// A Fenwick tree. Its positions count from 1 at the last rank, so the ranks after any rank are a
// prefix. `ranks` has each link's rank, and `totals` the weight of the chain that was added for it.
pub type Starts {
  tree: List<Start?>,
  pub readonly ranks: ProofOnly<List<Int>>,
  pub readonly totals: ProofOnly<List<Int?>>,
}
  claim is_sound(@tree, @ranks, @totals) and is_complete(@tree, @ranks, @totals)

// The size of the range of positions that ends at this one.
spec fn reach(at: Size) -> Int {
  claim if at > 0 { 0 < result <= at }

  at & -at
}

// The tree only holds chains that were added, each at or after its own position.
spec fn is_sound(tree: [Start?], ranks: [Int], totals: [Int?]) -> Bool {
  totals.size == ranks.size and every at, held in tree {
    if held is some(start) {
      start.link < ranks.size
        and totals[start.link] == start.weight
        and tree.size - 1 - ranks[start.link] <= at
    }
  }
}

// Each position holds the heaviest chain of its range.
spec fn is_complete(tree: [Start?], ranks: [Int], totals: [Int?]) -> Bool {
  totals.size == ranks.size and every id, known in totals {
    if known is some(total) {
      own = tree.size - 1 - ranks[id]
      own > 0 and every at in 1..tree.size {
        if at - reach(at) < own <= at { tree[at] is some(start) and start.weight >= total }
      }
    }
  }
}

pub spec fn Starts.last_rank(self) -> Int { @tree.size - 2 }

pub fn Starts.new(last_rank: Size, ranks: ProofOnly<List<Int>>) -> Starts {
  claim result.last_rank() == last_rank and result.ranks == ranks
  claim result.totals.all(total => total is none)

  Starts { tree: List.filled(last_rank + 2, none), ranks, totals: proof_only(ranks.map(_ => none)) }
}

pub fn Starts.add(edit self, links: [Link], start: Start, rank: Int) {
  proved require start.link < @ranks.size, @totals[start.link] is none
  proved require rank == @ranks[start.link] <= @last_rank()
  claim @last_rank() == (old self).last_rank() and @ranks == old @ranks
  claim @totals == (old @totals).with_item_at(start.link, start.weight)

  var at = @position(rank)
  @totals = proof_only(@totals.with_item_at(start.link, start.weight))
  spec own = at
  while at < @tree.size {
    invariant own <= at and (at >= @tree.size or at - reach(at) < own)
    invariant every each in 1..@tree.size {
      if (old @tree)[each] is some(was) { @tree[each] is some(now) and now.weight >= was.weight }
    }

    invariant every each in 1..@tree.size {
      if each - reach(each) < own <= each < at {
        @tree[each] is some(now) and now.weight >= start.weight
      }
    }

    // The next range that covers this position's own is `reach` further on.
    prove every later in at + 1..@tree.size {
      (later >= at + reach(at) or later - reach(later) >= at)
        and (later != at + reach(at) or later - reach(later) <= at - reach(at))
    }

    if is_better(links, start, @tree[at]) { @tree[at] = start }
    at += at & -at
  }
}

// Returns the best chain that starts at this rank or a later one.
pub fn Starts.best_from(self, links: [Link], rank: Int) -> Start? {
  claim if result is some(start) {
    start.link < @ranks.size and @totals[start.link] == start.weight and @ranks[start.link] >= rank
  }

  claim every id, known in @totals {
    if known is some(total) and @ranks[id] >= rank {
      result is some(start) and start.weight >= total
    }
  }

  var best: Start? = none, at = @position(rank)
  while at > 0 {
    invariant at <= @position(rank)
    invariant every id, known in @totals {
      if known is some(total) and rank <= @ranks[id] < @tree.size - 1 - at {
        best is some(start) and start.weight >= total
      }
    }

    if @tree[at] is some(start) and is_better(links, start, best) { best = start }
    at -= at & -at
  }

  best
}

fn Starts.position(self, rank: Int) -> Int { @tree.size - 1 - rank }

// The heavier chain is better, then the one with more links, and then the one that starts higher.
pub fn is_better(links: [Link], start: Start, best: Start?) -> Bool {
  other = best else return true
  merit(links, start) > merit(links, other)
}

fn merit(links: [Link], start: Start) -> (Int, Int, Int, Int, Int) {
  link = links[start.link]
  (start.weight, start.count, -link.left, -link.right, -start.link)
}
