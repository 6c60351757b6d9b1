// Decides which links are kept, and where their blocks start.

import bitset { BitSet }
import ./anchors { Anchors }
import ./chains
import ./input { Link }
import ./sheet { Sheet }
import ./tangles

// `kept` is a chain, and `tops` has the top of each node that's an anchor.
pub data Leveled { kept: List<Size>, tops: List<Int?> }

// Each round offers the heaviest set of the links that are still open. A link that only lost to one
// that turned out to have no room is still open, so if every gap allows padding there's one round.
pub fn level(sheet: Sheet, links: [Link]) -> Leveled {
  proved require links.all(link => sheet.has_link(link))

  var leveled = Leveled { kept: [], tops: Anchors(sheet).tops() }
  var open = List<Size>.filled_by(links.size, id => id)
  while not open.is_empty() {
    invariant chains.are_candidates(links, open)

    offered = chains.heaviest(links, open)
    leveled = offer(sheet, links, leveled.kept, offered)
    tried = BitSet.of(offered)
    open.retain(id => not tried.has(id) and chains.rival(links, leveled.kept, links[id]) is none)
  }

  leveled
}

// Keeps the links that are already kept, and as many of the offered ones as have room.
fn offer(sheet: Sheet, links: [Link], earlier: [Size], offered: [Size]) -> Leveled {
  var anchors = Anchors(sheet), kept = List<Size>()
  for id in in_turn(sheet, links, earlier, offered) {
    (left, right) = sheet.ends(links[id])
    if anchors.join(sheet, left, right) { kept.push(id) }
  }

  kept.sort_by(id => (links[id].column, links[id].left))
  Leveled { kept, tops: anchors.tops() }
}

// The order in which links get their chance: the earlier ones, which are known to fit, then the
// heaviest, and among equals the highest.
//
// Only links in one tangle can leave each other without room. So taking the tangles from the top
// down keeps the same links, and a push never has to move the rest of the document.
fn in_turn(sheet: Sheet, links: [Link], earlier: [Size], offered: [Size]) -> List<Size> {
  chain = earlier + offered
  tangle = tangles.tangles(sheet, links, chain).labels
  row = tangles.rows(sheet, links, chain).labels
  is_earlier = BitSet.of(earlier)
  chain.sorted_by(id => {
    (node, _) = sheet.ends(links[id])
    priority = if is_earlier.has(id) { Int.max_value() } else { links[id].weight }
    (tangle[node], -priority, row[node])
  })
}
