// Decides which links are kept, and where their blocks start.

import ./anchors { Anchors }
import ./chains
import ./input { Link }
import ./sheet { Sheet }
import ./tangles

// `kept` is a chain, and `tops` has the top of each node that's an anchor.
pub data Leveled { kept: List<Size>, tops: List<Int?> }

pub fn level(sheet: Sheet, links: [Link]) -> Leveled {
  chain = chains.heaviest(links, List.filled_by(links.size, id => id))
  var anchors = Anchors(sheet), kept = List<Size>()
  for id in in_turn(sheet, links, chain) {
    (left, right) = sheet.ends(links[id])
    if anchors.join(sheet, left, right) { kept.push(id) }
  }

  kept.sort_by(id => (links[id].column, links[id].left))
  Leveled { kept, tops: anchors.tops() }
}

// The order in which links get their chance: the heaviest first, and then the highest.
//
// Only links in one tangle can leave each other without room. So taking the tangles from the top
// down keeps the same links, and a push never has to move the rest of the document.
fn in_turn(sheet: Sheet, links: [Link], chain: [Size]) -> List<Size> {
  tangle = tangles.tangles(sheet, links, chain).labels
  row = tangles.rows(sheet, links, chain).labels
  chain.sorted_by(id => {
    (node, _) = sheet.ends(links[id])
    (tangle[node], -links[id].weight, row[node])
  })
}
