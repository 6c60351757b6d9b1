// The columns as they are before any padding, with all their blocks numbered in one list of nodes.
// Each column begins with an extra node, its head, which stands for the top of the strip.

import ./input { Block, Link }

// `top` and `stretch` are totals, from the head of the column down to the top of the block.
data Node { top: Int, stretch: Int, is_head: Bool = false, column: ProofOnly<Int> }

pub type Sheet { pub readonly heads: List<Size>, nodes: List<Node> }
  claim are_numbered(@heads, @nodes)

// The nodes go column by column, each from its head down, and their totals never fall.
spec fn are_numbered(heads: [Size], nodes: [Node]) -> Bool {
  (every column, head in heads {
    head < nodes.size
      and nodes[head].column == column
      and nodes[head].top == 0
      and nodes[head].stretch == 0
  })
    and (every at, node in nodes {
      0 <= node.column < heads.size
        and heads[node.column] <= at
        and node.is_head == (heads[node.column] == at)
    })
    and every b in 0..nodes.size {
      every a in 0..b {
        nodes[a].column <= nodes[b].column
          and if nodes[a].column == nodes[b].column {
            nodes[a].top <= nodes[b].top and nodes[a].stretch <= nodes[b].stretch
          }
      }
    }
}

pub spec fn Sheet.count(self) -> Int { @nodes.size }
pub spec fn Sheet.column_of(self, node: Int) -> Int { @nodes[node].column }
pub spec fn Sheet.starts_column(self, node: Int) -> Bool { @nodes[node].is_head }
pub spec fn Sheet.top_of(self, node: Int) -> Int { @nodes[node].top }
pub spec fn Sheet.stretch_to(self, node: Int) -> Int { @nodes[node].stretch }

pub spec fn Sheet.end_of(self, column: Int) -> Int { @heads.get(column + 1) else @nodes.size }

pub spec fn Sheet.left_of(self, link: Link) -> Int { @heads[link.column] + 1 + link.left }
pub spec fn Sheet.right_of(self, link: Link) -> Int { @heads[link.column + 1] + 1 + link.right }

// The blocks that this link names exist.
pub spec fn Sheet.has_link(self, link: Link) -> Bool {
  0 <= link.column < @heads.size - 1
    and 0 <= link.left < @end_of(link.column) - @heads[link.column] - 1
    and 0 <= link.right < @end_of(link.column + 1) - @heads[link.column + 1] - 1
}

// Two nodes of a column can have these tops if they're no closer than they'd be with no padding,
// and no further apart unless a gap between them is open.
pub spec fn Sheet.allows(self, above: Int, above_top: Int, below: Int, below_top: Int) -> Bool {
  padding = below_top - above_top - (@top_of(below) - @top_of(above))
  @column_of(above) != @column_of(below)
    or padding == 0
    or (padding > 0 and @stretch_to(above) < @stretch_to(below))
}

// The nodes that have tops include the heads, which are at 0, and the gaps allow them all.
pub spec fn Sheet.fits(self, tops: [Int?]) -> Bool {
  tops.size == @count() and @heads.all(head => tops[head] == 0) and every b in 0..tops.size {
    every a in 0..b {
      if tops[a] is some(above) and tops[b] is some(below) { @allows(a, above, b, below) }
    }
  }
}

pub spec fn Sheet.has_only_heads(self, tops: [Int?]) -> Bool {
  tops.size == @count() and every node, top in tops { top is none or @starts_column(node) }
}

// Every gap allows padding.
pub spec fn Sheet.is_open(self) -> Bool {
  every b in 0..@count() {
    every a in 0..b {
      @column_of(a) != @column_of(b) or @stretch_to(a) < @stretch_to(b)
    }
  }
}

// Tops on the strip for some of the nodes, for claims about all the ways that they could be placed.
pub spec data Placing { tops: List<Int?> }

// It has a node for each of these blocks, with that block's totals.
pub spec fn Sheet.is_of(self, columns: [List<Block>]) -> Bool {
  @heads.size == columns.size and every column, blocks in columns { @has_column(column, blocks) }
}

pub spec fn Sheet.has_column(self, column: Int, blocks: [Block]) -> Bool {
  0 <= column < @heads.size
    and are_nodes_of(@nodes, @heads[column], blocks, column)
    and @heads[column] + 1 + blocks.size == @end_of(column)
}

spec fn are_nodes_of(nodes: [Node], head: Int, blocks: [Block], column: Int) -> Bool {
  0 <= head and head + blocks.size < nodes.size and every node in head + 1..head + 1 + blocks.size {
    nodes[node].column == column
      and nodes[node].top == input.unpadded_top(blocks, node - head - 1)
      and nodes[node].stretch == input.stretch_of(blocks[..node - head])
  }
}

pub proof fn opens_with_its_gaps(sheet: Sheet, columns: [List<Block>]) {
  require sheet.is_of(columns), input.are_open(columns)
  claim sheet.is_open()
}

pub fn Sheet.new(columns: [List<Block>]) -> Sheet {
  claim result.is_of(columns)

  var heads = List<Size>(), nodes = List<Node>()
  for column, blocks in columns {
    heads.push(nodes.size)
    nodes.push(Node { top: 0, stretch: 0, is_head: true, column: proof_only(column) })
    var bottom = 0, stretch = 0
    for at, block in blocks {
      invariant are_numbered(heads, nodes) and nodes.size == heads[column] + 1 + at
      invariant are_nodes_of(nodes, heads[column], blocks[..at], column)
      invariant bottom == input.length_of(blocks[..at])
        and stretch == input.stretch_of(blocks[..at])

      stretch += block.stretch
      nodes.push(Node { top: bottom + block.gap, stretch, column: proof_only(column) })
      bottom += block.gap + block.height
    }
  }

  Sheet { heads, nodes }
}

pub fn Sheet.size(self) -> Size { @nodes.size }
pub fn Sheet.is_head(self, node: Size) -> Bool { @nodes[node].is_head }
pub fn Sheet.node(self, column: Int, block: Int) -> Size { @heads[column] + 1 + block }

// The number after a column's last node.
pub fn Sheet.end(self, column: Int) -> Size { @heads.get(column + 1) else @nodes.size }

// The nodes that a link joins, left and right.
pub fn Sheet.ends(self, link: Link) -> (Size, Size) {
  (@node(link.column, link.left), @node(link.column + 1, link.right))
}

// The least distance between the tops of two nodes of a column.
pub fn Sheet.distance(self, above: Size, below: Size) -> Int {
  @nodes[below].top - @nodes[above].top
}

// The stretch of all the gaps between two nodes of a column.
pub fn Sheet.stretch(self, above: Size, below: Size) -> Int {
  @nodes[below].stretch - @nodes[above].stretch
}

// Whether no gap between two nodes of a column allows padding.
pub fn Sheet.is_rigid(self, above: Size, below: Size) -> Bool { @stretch(above, below) == 0 }

pub fn Sheet.has_closed_gap(self) -> Bool {
  claim result == not @is_open()

  for node in 0..@size() {
    if not @is_head(node) and @is_rigid(node - 1, node) { return true }
  }

  false
}

// Whether padding can make two columns equally long between these nodes, each given left and right.
pub fn Sheet.can_match(self, above: (Size, Size), below: (Size, Size)) -> Bool {
  (left, right) = (@distance(above.0, below.0), @distance(above.1, below.1))
  (left >= right or not @is_rigid(above.0, below.0))
    and (right >= left or not @is_rigid(above.1, below.1))
}
