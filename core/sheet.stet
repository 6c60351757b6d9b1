// The columns as they are before any padding, with all their blocks numbered in one list of nodes.
// Each column begins with an extra node, its head, which stands for the top of the page.

import ./input { Block, Link }

// `top` and `stretch` are totals, from the head of the column down to the top of the block.
data Node { top: Int, stretch: Int, is_head: Bool = false }

pub type Sheet { pub readonly heads: List<Size>, nodes: List<Node> }

pub fn Sheet.new(columns: [List<Block>]) -> Sheet {
  var heads = List<Size>(), nodes = List<Node>()
  for blocks in columns {
    heads.push(nodes.size)
    nodes.push(Node { top: 0, stretch: 0, is_head: true })
    var bottom = 0, stretch = 0
    for block in blocks {
      stretch += block.stretch
      nodes.push(Node { top: bottom + block.gap, stretch })
      bottom += block.gap + block.height
    }
  }

  Sheet { heads, nodes }
}

pub fn Sheet.size(self) -> Size { @nodes.size }
pub fn Sheet.is_head(self, node: Size) -> Bool { @nodes[node].is_head }
pub fn Sheet.node(self, column: Int, block: Int) -> Size { @heads[column] + 1 + block }

// The number after a column's last node.
pub fn Sheet.end(self, column: Int) -> Size { @heads.get(column + 1) else @nodes.size }

// The nodes that a link joins, left and right.
pub fn Sheet.ends(self, link: Link) -> (Size, Size) {
  (@node(link.column, link.left), @node(link.column + 1, link.right))
}

// The least distance between the tops of two nodes of a column.
pub fn Sheet.distance(self, above: Size, below: Size) -> Int {
  @nodes[below].top - @nodes[above].top
}

// The stretch of all the gaps between two nodes of a column.
pub fn Sheet.stretch(self, above: Size, below: Size) -> Int {
  @nodes[below].stretch - @nodes[above].stretch
}

// Whether no gap between two nodes of a column allows padding.
pub fn Sheet.is_rigid(self, above: Size, below: Size) -> Bool { @stretch(above, below) == 0 }
