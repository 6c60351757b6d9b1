// Sorts the nodes of a sheet by which can push which down.

import graph { Components, Graph }
import ./input { Link }
import ./sheet { Sheet }

// A tangle is a set of nodes that can all push each other down, through the chain's links and
// through closed gaps. Tangles are numbered from the top, so a node can only push nodes of its own
// tangle or a later one. All the heads are in the first.
pub fn tangles(sheet: Sheet, links: [Link], chain: [Size]) -> Components {
  var edges = row_edges(sheet, links, chain)
  for node in 0..sheet.size() {
    if not sheet.is_head(node) and sheet.is_rigid(node - 1, node) { edges.push((node - 1, node)) }
  }

  components(sheet, edges)
}

// A row is a set of nodes that the chain's links join. Rows are numbered from the top too.
pub fn rows(sheet: Sheet, links: [Link], chain: [Size]) -> Components {
  components(sheet, row_edges(sheet, links, chain))
}

// Each edge goes from a node to one that can push it.
fn row_edges(sheet: Sheet, links: [Link], chain: [Size]) -> List<(Int, Int)> {
  var edges = List<(Int, Int)>()
  for node in 0..sheet.size() {
    if sheet.is_head(node) {
      edges.extend([(0, node), (node, 0)])
    } else {
      edges.push((node, node - 1))
    }
  }

  for id in chain {
    (left, right) = sheet.ends(links[id])
    edges.extend([(left, right), (right, left)])
  }

  edges
}

fn components(sheet: Sheet, edges: [(Int, Int)]) -> Components {
  pushers = Graph.from_edges(sheet.size(), edges) else panic("too many blocks for one graph")
  pushers.strongly_connected_components()
}
