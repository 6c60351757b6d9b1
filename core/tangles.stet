// Sorts the nodes of a sheet into rows, bodies and tangles.
//
// Links hold the nodes of a row level. Closed gaps join rows into a body, which can only move as a
// whole. Bodies that can all push each other down are a tangle.

import graph { Components, UnionFind }
import ./graphs { Edge, graph_of }
import ./input { Link }
import ./sheet { Sheet }

// A tangle is a set of nodes that can all push each other down, through the chain's links and
// through closed gaps. Tangles are numbered from the top, so a node can only push nodes of its own
// tangle or a later one. All the heads are in the first.
pub fn tangles(sheet: Sheet, links: [Link], chain: [Size]) -> Components {
  proved require chain.all(id => id < links.size and sheet.has_link(links[id]))
  claim are_in_order(sheet, result.labels) and are_joined(sheet, links, chain, result.labels)

  // The graph library's search isn't proved, so its answer is checked.
  found = search_tangles(sheet, links, chain)
  if not check(sheet, links, chain, found.labels) { panic("components are numbered from the top") }
  found
}

fn search_tangles(sheet: Sheet, links: [Link], chain: [Size]) -> Components {
  claim result.labels.size == sheet.count()

  var edges = List<Edge>()
  add_stacking_edges(edit edges, sheet)
  add_level_edges(edit edges, sheet, links, chain)
  add_closed_edges(edit edges, sheet)
  graph_of(sheet.size(), edges).strongly_connected_components()
}

// Labels never fall down a column, and don't change across closed gaps. The heads share one.
pub spec fn are_in_order(sheet: Sheet, labels: [u32]) -> Bool {
  labels.size == sheet.count()
    and sheet.heads.all(head => labels[head] == labels[0])
    and every b in 0..labels.size {
      every a in 0..b { is_in_order(sheet, labels, a, b) }
    }
}

spec fn is_in_order(sheet: Sheet, labels: [u32], a: Int, b: Int) -> Bool {
  sheet.column_of(a) != sheet.column_of(b)
    or labels[a] == labels[b]
    or (labels[a] < labels[b] and sheet.stretch_to(a) < sheet.stretch_to(b))
}

// The two blocks of each link have the same label.
pub spec fn are_joined(sheet: Sheet, links: [Link], chain: [Size], labels: [u32]) -> Bool {
  labels.size == sheet.count() and every id in chain {
    links.get(id) is some(link)
      and sheet.has_link(link)
      and labels[sheet.left_of(link)] == labels[sheet.right_of(link)]
  }
}

// Labels don't change across closed gaps, and the heads share one.
pub spec fn are_held(sheet: Sheet, labels: [u32]) -> Bool {
  labels.size == sheet.count()
    and sheet.heads.all(head => labels[head] == labels[0])
    and every b in 0..labels.size {
      every a in 0..b { is_held(sheet, labels, a, b) }
    }
}

spec fn is_held(sheet: Sheet, labels: [u32], a: Int, b: Int) -> Bool {
  sheet.column_of(a) != sheet.column_of(b)
    or labels[a] == labels[b]
    or sheet.stretch_to(a) < sheet.stretch_to(b)
}

// Whether the nodes that have one label can move together, and only push those with later ones.
fn check(sheet: Sheet, links: [Link], chain: [Size], labels: [u32]) -> Bool {
  proved require labels.size == sheet.count()
  proved require chain.all(id => id < links.size and sheet.has_link(links[id]))
  claim if result {
    are_in_order(sheet, labels) and are_joined(sheet, links, chain, labels)
  }

  for node, label in labels {
    invariant every b in 0..node {
      every a in 0..b {
        sheet.column_of(a) != sheet.column_of(b) or labels[a] <= labels[b]
      }
    }

    if not sheet.is_head(node) and label < labels[node - 1] { return false }
  }

  check_held(sheet, links, chain, labels)
}

// Whether no link and no closed gap is between two labels.
fn check_held(sheet: Sheet, links: [Link], chain: [Size], labels: [u32]) -> Bool {
  proved require labels.size == sheet.count()
  proved require chain.all(id => id < links.size and sheet.has_link(links[id]))
  claim if result {
    are_held(sheet, labels) and are_joined(sheet, links, chain, labels)
  }

  for node, label in labels {
    invariant every b in 0..node {
      every a in 0..b { is_held(sheet, labels, a, b) }
    }

    is_right = if sheet.is_head(node) {
      label == labels[0]
    } else {
      not sheet.is_rigid(node - 1, node) or label == labels[node - 1]
    }

    if not is_right { return false }
  }

  chain.all(id => {
    (left, right) = sheet.ends(links[id])
    labels[left] == labels[right]
  })
}

// `labels` has the number of each node's body, which is less than `count`.
pub data Bodies { labels: List<u32>, count: Size } where labels.all(label => label < count)

// A body is a set of nodes that the chain's links and closed gaps hold a fixed distance apart. All
// the heads are in body 0. Nodes that are held to no link have no anchor to move, so they're put
// there too, which leaves far fewer bodies where links are sparse.
pub fn bodies(sheet: Sheet, links: [Link], chain: [Size]) -> Bodies {
  proved require chain.all(id => id < links.size and sheet.has_link(links[id]))
  claim are_held(sheet, result.labels) and are_joined(sheet, links, chain, result.labels)

  found = search_bodies(sheet, links, chain)
  if not check_held(sheet, links, chain, found.labels) { panic("an edge stays in its body") }
  found
}

fn search_bodies(sheet: Sheet, links: [Link], chain: [Size]) -> Bodies {
  claim result.labels.size == sheet.count()

  var edges = List<Edge>(), held = UnionFind()
  add_level_edges(edit edges, sheet, links, chain)
  add_closed_edges(edit edges, sheet)
  for (a, b) in edges { _ = held.union(a, b) }

  // A set's root is its least node, so that of the heads is 0.
  roots = held.labels(sheet.size())
  var labels = List.filled(sheet.size(), u32(0)), count = 1
  for id in chain {
    root = roots[sheet.ends(links[id]).0]
    if root == 0 or labels[root] != 0 { continue }
    labels[root] = u32(count)
    count += 1
  }

  Bodies { labels: roots.map(root => labels[root]), count }
}

// A row is a set of nodes that the chain's links join. Rows are numbered from the top too.
pub fn rows(sheet: Sheet, links: [Link], chain: [Size]) -> Components {
  var edges = List<Edge>()
  add_stacking_edges(edit edges, sheet)
  add_level_edges(edit edges, sheet, links, chain)
  graph_of(sheet.size(), edges).strongly_connected_components()
}

// An edge goes from a node to one that can take it down. A block is pushed by the node above it.
fn add_stacking_edges(edit edges: List<Edge>, sheet: Sheet) {
  for node in 0..sheet.size() {
    if not sheet.is_head(node) { edges.push((node, node - 1)) }
  }
}

// The heads are held level with each other, and so are the two blocks of a link.
fn add_level_edges(edit edges: List<Edge>, sheet: Sheet, links: [Link], chain: [Size]) {
  for head in sheet.heads { edges.extend([(0, head), (head, 0)]) }
  for id in chain {
    (left, right) = sheet.ends(links[id])
    edges.extend([(left, right), (right, left)])
  }
}

// The node above a closed gap is pulled by the block below it.
fn add_closed_edges(edit edges: List<Edge>, sheet: Sheet) {
  for node in 0..sheet.size() {
    if not sheet.is_head(node) and sheet.is_rigid(node - 1, node) { edges.push((node - 1, node)) }
  }
}
