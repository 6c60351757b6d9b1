// Keeps the scores of the best chains so far, by the rank of each one's first link.

import ./input { Link }

// A chain's first link, its total weight and its number of links.
pub data Score { link: Size, weight: Int, count: Int }

// A Fenwick tree. Its positions count from 1 at the last rank, so the ranks after any rank are a
// prefix. `ranks` has each link's rank, and `totals` the weight of the chain that was added for it.
pub type Scoreboard {
  tree: List<Score?>,
  pub readonly ranks: ProofOnly<List<Int>>,
  pub readonly totals: ProofOnly<List<Int?>>,
}
  claim is_sound(@tree, @ranks, @totals) and is_complete(@tree, @ranks, @totals)

// The size of the range of positions that ends at this one.
spec fn reach(at: Size) -> Int {
  claim if at > 0 { 0 < result <= at }

  at & -at
}

// The tree only holds chains that were added, each at or after its own position.
spec fn is_sound(tree: [Score?], ranks: [Int], totals: [Int?]) -> Bool {
  totals.size == ranks.size and every at, held in tree {
    if held is some(score) {
      score.link < ranks.size
        and totals[score.link] == score.weight
        and tree.size - 1 - ranks[score.link] <= at
    }
  }
}

// Each position holds the heaviest chain of its range.
spec fn is_complete(tree: [Score?], ranks: [Int], totals: [Int?]) -> Bool {
  totals.size == ranks.size and every id, known in totals {
    if known is some(total) {
      own = tree.size - 1 - ranks[id]
      own > 0 and every at in 1..tree.size {
        if at - reach(at) < own <= at { tree[at] is some(score) and score.weight >= total }
      }
    }
  }
}

pub spec fn Scoreboard.last_rank(self) -> Int { @tree.size - 2 }

pub fn Scoreboard.new(last_rank: Size, ranks: ProofOnly<List<Int>>) -> Scoreboard {
  claim result.last_rank() == last_rank and result.ranks == ranks
  claim result.totals.all(total => total is none)

  Scoreboard {
    tree: List.filled(last_rank + 2, none),
    ranks,
    totals: proof_only(ranks.map(_ => none)),
  }
}

pub fn Scoreboard.add(edit self, links: [Link], score: Score, rank: Int) {
  proved require score.link < @ranks.size, @totals[score.link] is none
  proved require rank == @ranks[score.link] <= @last_rank()
  claim @last_rank() == (old self).last_rank() and @ranks == old @ranks
  claim @totals == (old @totals).with_item_at(score.link, score.weight)

  var at = @position(rank)
  @totals = proof_only(@totals.with_item_at(score.link, score.weight))
  spec own = at
  while at < @tree.size {
    invariant own <= at and (at >= @tree.size or at - reach(at) < own)
    invariant every each in 1..@tree.size {
      if (old @tree)[each] is some(was) { @tree[each] is some(now) and now.weight >= was.weight }
    }

    invariant every each in 1..@tree.size {
      if each - reach(each) < own <= each < at {
        @tree[each] is some(now) and now.weight >= score.weight
      }
    }

    // The next range that covers this position's own is `reach` further on.
    prove every later in at + 1..@tree.size {
      (later >= at + reach(at) or later - reach(later) >= at)
        and (later != at + reach(at) or later - reach(later) <= at - reach(at))
    }

    if is_better(links, score, @tree[at]) { @tree[at] = score }
    at += at & -at
  }
}

// Returns the score of the best chain whose first link has this rank or a later one.
pub fn Scoreboard.best_from(self, links: [Link], rank: Int) -> Score? {
  claim if result is some(score) {
    score.link < @ranks.size and @totals[score.link] == score.weight and @ranks[score.link] >= rank
  }

  claim every id, known in @totals {
    if known is some(total) and @ranks[id] >= rank {
      result is some(score) and score.weight >= total
    }
  }

  var best: Score? = none, at = @position(rank)
  while at > 0 {
    invariant at <= @position(rank)
    invariant every id, known in @totals {
      if known is some(total) and rank <= @ranks[id] < @tree.size - 1 - at {
        best is some(score) and score.weight >= total
      }
    }

    if @tree[at] is some(score) and is_better(links, score, best) { best = score }
    at -= at & -at
  }

  best
}

fn Scoreboard.position(self, rank: Int) -> Int { @tree.size - 1 - rank }

// The heavier chain is better, then the one with more links, and then the one that starts higher.
pub fn is_better(links: [Link], score: Score, best: Score?) -> Bool {
  other = best else return true
  merit(links, score) > merit(links, other)
}

fn merit(links: [Link], score: Score) -> (Int, Int, Int, Int, Int) {
  link = links[score.link]
  (score.weight, score.count, -link.left, -link.right, -score.link)
}
