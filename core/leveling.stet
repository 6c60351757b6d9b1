// Decides which links are kept, and where their blocks start.

part proofs/leveling
part proofs/pair
part proofs/room

import bitset { BitSet }
import ./anchors { Anchors }
import ./chains
import ./fitting
import ./input { Link, clash }
import ./sheet { Placing, Sheet }
import ./tangles

// `kept` is a chain, and `tops` has the top of each node that's an anchor.
pub data Leveled { kept: List<Size>, tops: List<Int?> }

// The gaps allow these tops, and the two blocks of each kept link have the same one.
pub spec fn are_level(sheet: Sheet, links: [Link], kept: [Size], tops: [Int?]) -> Bool {
  sheet.fits(tops) and kept.all(id => is_level(sheet, links, id, tops))
}

spec fn is_level(sheet: Sheet, links: [Link], id: Int, tops: [Int?]) -> Bool {
  tops.size == sheet.count()
    and links.get(id) is some(link)
    and sheet.has_link(link)
    and tops[sheet.left_of(link)] is not none
    and tops[sheet.left_of(link)] == tops[sheet.right_of(link)]
}

// Nothing that the gaps allow has this link level as well as the kept ones.
pub spec fn has_no_room(sheet: Sheet, links: [Link], kept: [Size], id: Int) -> Bool {
  every placing: Placing {
    not (are_level(sheet, links, kept, placing.tops) and is_level(sheet, links, id, placing.tops))
  }
}

// The link is kept, or a kept one is in its way, or it has no room.
pub spec fn is_settled(sheet: Sheet, links: [Link], kept: [Size], id: Int) -> Bool {
  kept.any(other => clash(links[id], links[other])) or has_no_room(sheet, links, kept, id)
}

// Between the first two columns, no links that don't cross and can all be level weigh more than
// this.
pub spec fn none_level_outweighs(sheet: Sheet, links: [Link], weight: Int) -> Bool {
  every other: List<Size> {
    every placing: Placing {
      if chains.are_apart(links, other) and are_level(sheet, links, other, placing.tops) {
        chains.weight_in(links, other, 0) <= weight
      }
    }
  }
}

// The first round offers what each pair of columns would keep by itself. If all of that has room,
// as it does with two columns or open gaps, it's the only round. Otherwise a link that only lost to
// one with no room is still pending, and each later round offers the heaviest set of those.
pub fn level(sheet: Sheet, links: [Link]) -> Leveled {
  proved require links.all(link => sheet.has_link(link))
  claim chains.is_chain(links, result.kept) and are_level(sheet, links, result.kept, result.tops)
  claim every id in 0..links.size { is_settled(sheet, links, result.kept, id) }
  claim if links.is_empty() { sheet.has_only_heads(result.tops) }
  claim if sheet.is_open() {
    chains.is_heaviest(links, result.kept) and chains.is_full(links, result.kept)
  }

  claim if sheet.heads.size == 2 {
    none_level_outweighs(sheet, links, chains.weight_in(links, result.kept, 0))
  }

  unlinked = Leveled { kept: [], tops: Anchors(sheet).tops() }
  if links.is_empty() { return unlinked }

  all = List<Size>.filled_by(links.size, id => id)
  best = first_choice(sheet, links, all)
  var leveled = offer(sheet, links, unlinked, best)
  var pending = still_pending(sheet, links, all, best, leveled.kept)
  spec first_kept = leveled.kept
  while not pending.is_empty() {
    // Later rounds only add links, so they can't lose any weight.
    invariant first_kept.all(id => leveled.kept.has(id))
    invariant every id in 0..links.size {
      pending.has(id) or is_settled(sheet, links, leveled.kept, id)
    }

    offered = chains.heaviest(links, pending)
    leveled = offer(sheet, links, leveled, offered)
    pending = still_pending(sheet, links, pending, offered, leveled.kept)
  }

  prove if sheet.is_open() { chains.is_heaviest(links, leveled.kept) } by {
    prove every id in best { first_kept.has(id) } by { has_room(sheet, links, first_kept, id) }

    chains.stays_heaviest(links, best, leveled.kept)
  }

  prove if sheet.is_open() { chains.is_full(links, leveled.kept) } by {
    prove every id in 0..links.size {
      leveled.kept.any(other => clash(links[id], links[other]))
    } by {
      has_room(sheet, links, leveled.kept, id)
    }
  }

  prove if sheet.heads.size == 2 and not sheet.is_open() {
    none_level_outweighs(sheet, links, chains.weight_in(links, leveled.kept, 0))
  } by {
    keeps_the_best(sheet, links, best, first_kept, leveled.kept)
  }

  leveled
}

// With open gaps, both searches find the same chain, and the one that ignores gaps is faster.
fn first_choice(sheet: Sheet, links: [Link], all: [Size]) -> List<Size> {
  proved require links.all(link => sheet.has_link(link))
  proved require chains.are_candidates(links, all), every id in 0..links.size { all.has(id) }
  claim chains.is_chain(links, result)
  claim if sheet.is_open() {
    chains.is_heaviest(links, result)
  } else {
    fitting.are_allowed(sheet, links, result)
  }

  claim every column in 0..sheet.heads.size {
    fitting.none_outweighs(sheet, links, column, chains.weight_in(links, result, column))
  }

  if sheet.has_closed_gap() { fitting.heaviest(sheet, links) } else { chains.heaviest(links, all) }
}

// The pending links that haven't had their turn, and that no kept link is in the way of. Those that
// plainly have no room go too, or all the links on one block could each take a round to fail.
fn still_pending(
  sheet: Sheet,
  links: [Link],
  pending: [Size],
  offered: [Size],
  kept: [Size],
) -> List<Size> {
  proved require chains.are_candidates(links, pending), chains.is_chain(links, kept)
  proved require links.all(link => sheet.has_link(link))
  claim chains.are_candidates(links, result) and are_clear(links, result, kept)
  claim pending.all(id => result.has(id) or offered.has(id) or is_settled(sheet, links, kept, id))

  tried = BitSet.of(offered)
  var untried = List<Size>()
  for at, id in pending {
    invariant untried.all(each => pending[..at].has(each))

    if tried.has(id) or chains.rival(links, kept, links[id]) is not none { continue }
    if fits_in_pair(sheet, links, kept, id) { untried.push(id) }
  }

  untried
}

// Whether the link could be leveled along with the kept ones, if its two columns were the only
// ones. That only depends on the kept links just above and below it.
fn fits_in_pair(sheet: Sheet, links: [Link], kept: [Size], id: Size) -> Bool {
  proved require chains.is_chain(links, kept), id < links.size, are_clear(links, [id], kept)
  proved require links.all(link => sheet.has_link(link))
  claim result or has_no_room(sheet, links, kept, id)

  link = links[id]
  at = chains.index_for(links, kept, link)
  above = if kept.get(at - 1) is some(other) and links[other].column == link.column {
    sheet.ends(links[other])
  } else {
    (sheet.heads[link.column], sheet.heads[link.column + 1])
  }

  if not sheet.can_match(above, sheet.ends(link)) { return false }
  below = kept.get(at) else return true
  links[below].column != link.column or sheet.can_match(sheet.ends(link), sheet.ends(links[below]))
}

// None of these links is in the way of one of the others.
spec fn are_clear(links: [Link], ids: [Size], others: [Size]) -> Bool {
  every id in ids {
    every other in others { not clash(links[id], links[other]) }
  }
}

// Keeps the links that are already kept, and as many of the offered ones as have room.
fn offer(sheet: Sheet, links: [Link], earlier: Leveled, offered: [Size]) -> Leveled {
  proved require chains.is_chain(links, earlier.kept), chains.is_chain(links, offered)
  proved require are_level(sheet, links, earlier.kept, earlier.tops)
  proved require are_clear(links, offered, earlier.kept), links.all(link => sheet.has_link(link))
  claim earlier.kept.all(id => result.kept.has(id))
  claim result.kept.all(id => earlier.kept.has(id) or offered.has(id))
  claim chains.is_chain(links, result.kept) and are_level(sheet, links, result.kept, result.tops)
  claim offered.all(id => result.kept.has(id) or has_no_room(sheet, links, result.kept, id))

  var anchors = Anchors(sheet), kept = List<Size>()
  tangle = tangles.tangles(sheet, links, earlier.kept + offered).labels
  turns = in_turn(sheet, links, tangle, earlier.kept, offered)
  for at, id in turns {
    invariant chains.are_apart(links, kept) and are_clear(links, turns[at..], kept)
    invariant anchors.is_valid(sheet)
    invariant every placing: Placing {
      if are_level(sheet, links, kept, placing.tops) { anchors.is_level_in(sheet, placing) }
    }

    invariant turns[..at].all(done => kept.has(done) or has_no_room(sheet, links, kept, done))
    invariant turns[..at].all(done => kept.has(done) or not earlier.kept.has(done))
    invariant kept.all(each => turns[..at].has(each))
    invariant every each in kept {
      anchors.right_of(sheet.left_of(links[each])) == sheet.right_of(links[each])
    }

    invariant every later in at..turns.size {
      anchors.right_of(sheet.left_of(links[turns[later]])) is none
        and anchors.left_of(sheet.right_of(links[turns[later]])) is none
    }

    prove if earlier.kept.has(id) { not has_no_room(sheet, links, kept, id) } by {
      still_has_room(sheet, links, tangle, earlier, kept, anchors.tops(), id)
    }

    (left, right) = sheet.ends(links[id])
    if anchors.join(sheet, left, right) { kept.push(id) }
  }

  kept.sort_by(id => (links[id].column, links[id].left))
  prove chains.are_apart(links, kept)
  Leveled { kept, tops: anchors.tops() }
}

// The order in which links get their chance: the earlier ones, which are known to fit, then the
// heaviest, and among equals the highest.
//
// Only links in one tangle can leave each other without room. So taking the tangles from the top
// down keeps the same links, and a push never has to move the rest of the document. With two
// columns, all the offered links have room. So they just go from the top down, whatever they weigh.
fn in_turn(
  sheet: Sheet,
  links: [Link],
  tangle: [u32],
  earlier: [Size],
  offered: [Size],
) -> List<Size> {
  proved require chains.are_apart(links, earlier + offered)
  proved require tangles.are_joined(sheet, links, earlier + offered, tangle)
  claim chains.are_apart(links, result) and is_permutation(result, earlier + offered)
  claim every at, id in result {
    if earlier.has(id) {
      result[..at].all(before => is_harmless(sheet, links, tangle, earlier, before, id))
    }
  }

  chain = earlier + offered

  // Only closed gaps can put several rows in a tangle.
  row = if sheet.has_closed_gap() { tangles.rows(sheet, links, chain).labels } else { tangle }
  is_earlier = BitSet.of(earlier)
  chain.sorted_by(id => {
    (node, _) = sheet.ends(links[id])
    weight = if sheet.heads.size == 2 { 0 } else { links[id].weight }
    rank = if is_earlier.has(id) { Int.min_value() } else { -weight }
    (tangle[node], rank, row[node])
  })
}
