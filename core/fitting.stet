// Finds, for each pair of columns by itself, the heaviest chain that its gaps allow to be level.
//
// A link is level if its left column has `shift` more padding above it than its right one. From one
// link to the next, the shift can only rise across an open gap on the left, and only fall across
// one on the right. With two columns nothing else matters, so the best chain from a link is that
// link on top of the best chain that may follow it.

part proofs/fitting

import ./chains
import ./input { Link, Weight }
import ./scores { Score, Scoreboard, is_better }
import ./sheet { Sheet }

// The gaps allow each of these links below the top of the strip, and below each one that's above
// it.
pub spec fn are_allowed(sheet: Sheet, links: [Link], ids: [Size]) -> Bool {
  ids.all(id => id < links.size and may_be_first(sheet, links[id])) and every a in ids {
    every b in ids {
      if links[a].column == links[b].column and links[a].left < links[b].left {
        may_follow(sheet, links[a], links[b])
      }
    }
  }
}

spec fn may_be_first(sheet: Sheet, link: Link) -> Bool {
  sheet.has_link(link)
    and has_room_below(sheet, sheet.heads[link.column], sheet.heads[link.column + 1], link)
}

spec fn may_follow(sheet: Sheet, above: Link, below: Link) -> Bool {
  sheet.has_link(above)
    and sheet.has_link(below)
    and above.column == below.column
    and above.left < below.left
    and above.right < below.right
    and has_room_below(sheet, sheet.left_of(above), sheet.right_of(above), below)
}

// From these two nodes down to the link, the column that's shorter has an open gap.
spec fn has_room_below(sheet: Sheet, left: Int, right: Int, link: Link) -> Bool {
  (own_left, own_right) = (sheet.left_of(link), sheet.right_of(link))
  rise =
    sheet.top_of(own_right) - sheet.top_of(own_left) - (sheet.top_of(right) - sheet.top_of(left))
  (rise <= 0 or sheet.stretch_to(left) < sheet.stretch_to(own_left))
    and (rise >= 0 or sheet.stretch_to(right) < sheet.stretch_to(own_right))
}

// No set of links that don't cross, and that the gaps allow, weighs more than this between this
// column and the next.
pub spec fn none_outweighs(sheet: Sheet, links: [Link], column: Int, weight: Int) -> Bool {
  every other: List<Size> {
    if chains.are_apart(links, other) and are_allowed(sheet, links, other) {
      chains.weight_in(links, other, column) <= weight
    }
  }
}

// Ties are settled as in chains.heaviest.
pub fn heaviest(sheet: Sheet, links: [Link]) -> List<Size> {
  proved require links.all(link => sheet.has_link(link))
  claim chains.is_chain(links, result) and are_allowed(sheet, links, result)
  claim every column in 0..sheet.heads.size {
    none_outweighs(sheet, links, column, chains.weight_in(links, result, column))
  }

  (found, next) = find_chains(sheet, links)
  var chain = List<Size>()
  for column, first in best_firsts(sheet, links, found) {
    invariant chains.is_chain(links, chain) and are_allowed(sheet, links, chain)
    invariant chain.all(id => links[id].column < column)
    invariant every done in 0..column {
      none_outweighs(sheet, links, done, chains.weight_in(links, chain, done))
    }

    var own = List<Size>(), following = first?.link
    spec total = first?.weight else 0
    while following is some(id) {
      invariant chains.is_chain(links, own) and are_allowed(sheet, links, own)
      invariant own.all(each => links[each].column == column)
      invariant if following is some(below) {
        below < links.size
          and links[below].column == column
          and may_be_first(sheet, links[below])
          and own.all(each => may_follow(sheet, links[each], links[below]))
          and chains.weight_in(links, own, column) + found[below].weight == total
      } else {
        chains.weight_in(links, own, column) == total
      }

      own.push(id)
      following = next[id]
    }

    chain.append(own)
  }

  chain
}

// For each column, the best of the chains to the next that the top of the strip leaves room for.
fn best_firsts(sheet: Sheet, links: [Link], found: [Score]) -> List<Score?> {
  proved require links.all(link => sheet.has_link(link)), found.size == links.size
  proved require every id, score in found {
    score.link == id and is_greatest(sheet, links, found, id)
  }

  claim result.size == sheet.heads.size
  claim every column, first in result { none_outweighs(sheet, links, column, first?.weight else 0) }
  claim are_firsts(sheet, links, found, result)

  var firsts = List<Score?>.filled(sheet.heads.size, none)
  for id, link in links {
    invariant every done in 0..id {
      if may_be_first(sheet, links[done]) {
        firsts[links[done].column] is some(first) and found[done].weight <= first.weight
      }
    }

    heads = (sheet.heads[link.column], sheet.heads[link.column + 1])
    if sheet.can_match(heads, sheet.ends(link))
        and is_better(links, found[id], firsts[link.column]) {
      firsts[link.column] = found[id]
    }
  }

  prove every column, first in firsts {
    none_outweighs(sheet, links, column, first?.weight else 0)
  } by {
    prove every other: List<Size> {
      if chains.are_apart(links, other) and are_allowed(sheet, links, other) {
        chains.weight_in(links, other, column) <= (first?.weight else 0)
      }
    } by {
      found_limit_sets(sheet, links, found, other, column, first?.weight else 0)
    }
  }

  firsts
}

// Where a link is among the gaps. A stanza is blocks of a column with only closed gaps between
// them, and it's named by the stretch of all the gaps above it.
data Site {
  column: Size,
  left: Int,
  right: Int,
  left_stanza: Weight,
  right_stanza: Weight,
  shift: Shift,
}

// It's one length less another, so it can be negated.
type Shift = Int where it > Int.min_value()

fn Site.new(sheet: Sheet, link: Link) -> Site {
  claim if sheet.has_link(link) { is_site(sheet, link, result) }

  (left_head, right_head) = (sheet.heads[link.column], sheet.heads[link.column + 1])
  (left, right) = sheet.ends(link)
  Site {
    column: link.column,
    left: link.left,
    right: link.right,
    left_stanza: sheet.stretch(left_head, left),
    right_stanza: sheet.stretch(right_head, right),
    shift: sheet.distance(right_head, right) - sheet.distance(left_head, left),
  }
}

// The ways to get from one link to the next. One link may follow another just if, for one of these
// steps, it has both a greater stage and a greater key.
type Step = new_left_stanza | new_right_stanza | same_stanzas

type Order = (Int, Int, Int, Int, Int)

// Each stage begins with the one before it, so sorting by the last sorts by them all.
fn Site.stage(self, step: Step) -> Order {
  match step {
    :new_left_stanza => (@column, @left_stanza, 0, 0, 0)
    :new_right_stanza => (@column, @left_stanza, @right_stanza, 0, 0)
    :same_stanzas => (@column, @left_stanza, @right_stanza, @shift, @left)
  }
}

// A key begins by negating what the step mustn't change, so that can't rise in both key and stage.
// It ends with a block, since blocks with no height can have one shift in either order.
fn Site.key(self, step: Step) -> Order {
  match step {
    // The shift can rise, or do anything if the right stanza is new too.
    :new_left_stanza => (-@column, @right_stanza, @shift, @right, 0)
    // In the same left stanza, it can only fall.
    :new_right_stanza => (-@column, -@left_stanza, -@shift, @left, 0)
    :same_stanzas => (-@column, -@left_stanza, -@right_stanza, -@shift, @right)
  }
}

// Goes from the bottom up, and returns the best chain that starts at each link, and its next link.
fn find_chains(sheet: Sheet, links: [Link]) -> (List<Score>, List<Size?>) {
  proved require links.all(link => sheet.has_link(link))
  claim are_reached(sheet, links, result.0, result.1)
  claim every id in 0..links.size { is_greatest(sheet, links, result.0, id) }

  sites = links.map(link => Site(sheet, link))
  prove every a in 0..links.size {
    every b in 0..links.size {
      may_follow(sheet, links[a], links[b]) == some_step_leads(sites[a], sites[b])
    }
  } by {
    steps_match_gaps(sheet, links[a], links[b], sites[a], sites[b])
  }

  ordered = by_stage(sites)
  var found =
    List.filled_by(links.size, id => Score { link: id, weight: links[id].weight, count: 1 })
  var next = List<Size?>.filled(links.size, none)
  var ways = Step.all.map(step => Followers(sites, step))
  for at, id in reverse ordered {
    invariant are_ready(ways, sites, ordered, found, at)
    invariant are_reached(sheet, links, found, next)
    invariant every waiting in 0..at { next[ordered[waiting]] is none }
    invariant every done in at..ordered.size { is_greatest(sheet, links, found, ordered[done]) }

    prove every done in at..ordered.size { not may_follow(sheet, links[ordered[done]], links[id]) }
    prove next.all(below => below != id)
    if best_follower(edit ways, links, sites, ordered, found, at) is some(rest) {
      found[id].weight += rest.weight
      found[id].count += rest.count
      next[id] = rest.link
    }
  }

  (found, next)
}

fn by_stage(sites: [Site]) -> List<Size> {
  claim every step: Step { is_ordered(sites, result, step) }

  List<Size>.filled_by(sites.size, id => id).sorted_by(id => sites[id].stage(:same_stanzas))
}

// The best chain that any step leads to from the link that's at `at` in the order.
fn best_follower(
  edit ways: List<Followers>,
  links: [Link],
  sites: [Site],
  ordered: [Size],
  found: [Score],
  at: Size,
) -> Score? {
  proved require are_ready(ways, sites, ordered, found, at + 1)
  proved require every id, score in found { score.link == id }
  claim are_ready(ways, sites, ordered, found, at + 1)
  claim if result is some(best) {
    best.link < found.size
      and best.weight == found[best.link].weight
      and some_step_leads(sites[ordered[at]], sites[best.link])
  }

  claim every id, site in sites {
    if some_step_leads(sites[ordered[at]], site) {
      result is some(best) and best.weight >= found[id].weight
    }
  }

  var best: Score? = none
  for way in 0..ways.size {
    invariant every done in 0..way {
      every id, site in sites {
        if leads(Step.all[done], sites[ordered[at]], site) {
          best is some(score) and score.weight >= found[id].weight
        }
      }
    }

    rest = ways[way].best_after(links, sites, ordered, found, at) else continue
    if is_better(links, rest, best) { best = rest }
  }

  best
}

// The chains that one kind of step can lead to, ranked by their keys. The first `waiting` of the
// ordered links haven't been added yet.
type Followers { step: Step, ranks: List<Int>, scores: Scoreboard, waiting: Size }

fn Followers.new(sites: [Site], step: Step) -> Followers {
  claim result.is_ranked(sites) and result.step == step and result.waiting == sites.size
  claim result.scores.totals.all(total => total is none)

  ranks = ranks_of(sites.map(site => site.key(step)))
  Followers { step, scores: Scoreboard(sites.size, proof_only(ranks)), ranks, waiting: sites.size }
}

// Adds the chains whose links have a greater stage than the one at `at`, and returns the best of
// all that have a greater key too.
fn Followers.best_after(
  edit self,
  links: [Link],
  sites: [Site],
  ordered: [Size],
  found: [Score],
  at: Size,
) -> Score? {
  proved require @holds(sites, ordered, found, at + 1)
  proved require every id, score in found { score.link == id }
  claim @holds(sites, ordered, found, at + 1) and @step == old @step
  claim if result is some(best) {
    best.link < found.size
      and best.weight == found[best.link].weight
      and leads(@step, sites[ordered[at]], sites[best.link])
  }

  claim every id, site in sites {
    if leads(@step, sites[ordered[at]], site) {
      result is some(best) and best.weight >= found[id].weight
    }
  }

  stage = sites[ordered[at]].stage(@step)
  while ordered.get(@waiting - 1) is some(below) and sites[below].stage(@step) > stage {
    invariant @holds(sites, ordered, found, at + 1) and @step == old @step

    @scores.add(links, found[below], @ranks[below])
    @waiting -= 1
  }

  @scores.best_from(links, @ranks[ordered[at]] + 1)
}

// Returns small numbers that compare as the keys do.
fn ranks_of(keys: [Order]) -> List<Int> {
  claim result.size == keys.size and result.all(rank => rank <= keys.size)
  claim every a in 0..keys.size {
    every b in 0..keys.size { (result[a] < result[b]) == (keys[a] < keys[b]) }
  }

  ordered = List<Size>.filled_by(keys.size, id => id).sorted_by(id => keys[id])
  var ranks = List.filled(keys.size, 0), rank = 0
  for at, id in ordered {
    invariant if at == 0 {
      rank == 0
    } else {
      rank < at and keys[ordered[rank]] == keys[ordered[at - 1]] and ranks[ordered[at - 1]] == rank
    }

    invariant every j in 0..at {
      every i in 0..at {
        (ranks[ordered[i]] < ranks[ordered[j]]) == (keys[ordered[i]] < keys[ordered[j]])
      }
    }

    if keys[ordered[rank]] < keys[id] { rank = at }
    ranks[id] = rank
  }

  ranks
}
