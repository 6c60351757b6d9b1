// Makes graphs from edges whose nodes are known to exist. That only fails for a document of
// hundreds of millions of blocks.

import graph { Graph, Network }

pub type Edge = (Int, Int)

const too_large = "too many blocks for one graph"

pub fn graph_of(node_count: Size, edges: [Edge]) -> Graph {
  Graph.from_edges(node_count, edges) else panic(too_large)
}

// In a network, each edge keeps its position in the list as its number.
pub fn network_of(node_count: Size, edges: [Edge]) -> Network {
  Network.from_edges(node_count, edges) else panic(too_large)
}
