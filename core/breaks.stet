// Finds the earliest page that each block can start on, and the highest that it can be there.
//
// The blocks of a tangle all start on one page, since none can be on an earlier page than a block
// that pushes it. So the tangles are placed from the top down, each on the page where the blocks
// above it end, or else on the next. That one is empty, so no later page would have more room,
// or less above a marked block.

import ./cutting { Place }
import ./galley { Galley }
import ./input { Block, BlockId, PageHeight, Problem }
import ./sheet { Sheet }
import ./tangles

// A node of the sheet. A head counts as a block with no height. `left` and `right` are the nodes
// that it's linked to, and `start` is none until its tangle has been tried on a page.
data Node {
  block: Block,
  is_marked: Bool = false,
  strip_top: Int,
  tangle: u32,
  left: Size? = none,
  right: Size? = none,
  start: Place? = none,
}

// Says that a node has to be at least `drop` lower on its page than it is in the strip.
data Bound { node: Size, drop: Int }

type Placer { sheet: Sheet, page_height: PageHeight, nodes: List<Node> }

pub fn earliest_starts(galley: Galley, page_height: PageHeight) -> List<List<Place>> fails Problem {
  proved require galley.is_valid()

  Galley { columns, kept, tops, marked } = galley
  sheet = Sheet(columns)
  tangled = tangles.tangles(sheet, kept, List<Size>.filled_by(kept.size, id => id))
  var nodes = List<Node>()
  for column, blocks in columns {
    nodes.push(Node {
      block: Block { height: 0 },
      strip_top: 0,
      tangle: tangled.labels[nodes.size],
    })

    for at, block in blocks {
      nodes.push(Node {
        block,
        is_marked: marked[column][at],
        strip_top: tops[column][at],
        tangle: tangled.labels[nodes.size],
      })
    }
  }

  for link in kept {
    (left, right) = sheet.ends(link)
    nodes[left].right = right
    nodes[right].left = left
  }

  var placer = Placer { sheet, page_height, nodes }
  for tangle in 0..tangled.count { placer.place(tangled.members(tangle)) }

  List.filled_by(columns.size, column => {
    List.filled_by(columns[column].size, at => placer.start(placer.sheet.node(column, at)))
  })
}

fn Placer.place(edit self, members: [u32]) fails Problem {
  // The tangle that has the heads is held to page 0.
  heads = members.filter(node => @sheet.is_head(node))
  if not heads.is_empty() {
    @settle(0, heads.map(node => Bound { node, drop: 0 }))
  } else {
    firsts = members.filter(node => not @is_tangled_with_next(node - 1))
    page = firsts.map(node => @end(node - 1).page).max() else panic("a tangle has a node")
    @settle(page, firsts.map(node => @entry(node, page)))
    if members.all(node => @fits(node)) { return }
    @settle(page + 1, firsts.map(node => @entry(node, page + 1)))
  }

  if members.filter(node => not @fits(node)).min() is some(node) {
    column = @sheet.heads.partition_point(head => head < node) - 1
    fail :does_not_fit(BlockId { column, block: node - @sheet.node(column, 0) })
  }
}

// The highest that a tangle's first node in a column can be. It loses its gap if it's the first
// thing on the page.
fn Placer.entry(self, node: Size, page: Int) -> Bound {
  above = @end(node - 1)
  @bound_at(node, if above.page == page { above.top + @nodes[node].block.gap } else { 0 })
}

// Puts a tangle on a page, with each node as high as these bounds let it be. The strip has every
// link level and every gap allowed, so no node pushes another further than it has dropped itself.
// If the greatest drop goes first, each node only has to be placed once, as in Dijkstra's search.
fn Placer.settle(edit self, page: Int, take entries: List<Bound>) {
  var bounds = Heap.of(entries, is_further)
  while bounds.pop(is_further) is some(Bound { node, drop }) {
    own = @nodes[node]
    if own.start?.page == page { continue }
    top = own.strip_top + drop
    @nodes[node].start = Place { page, top }

    if own.left is some(left) { bounds.push(@bound_at(left, top), is_further) }
    if own.right is some(right) { bounds.push(@bound_at(right, top), is_further) }
    if @is_tangled_with_next(node) {
      bounds.push(@bound_at(node + 1, top + @sheet.distance(node, node + 1)), is_further)
    }

    if own.block.stretch == 0 {
      bounds.push(@bound_at(node - 1, top - @sheet.distance(node - 1, node)), is_further)
    }
  }
}

fn is_further(a: Bound, b: Bound) -> Bool { a.drop > b.drop }

fn Placer.bound_at(self, node: Size, top: Int) -> Bound {
  Bound { node, drop: top - @nodes[node].strip_top }
}

// Whether the next node is in the same column and the same tangle.
fn Placer.is_tangled_with_next(self, node: Size) -> Bool {
  @nodes.get(node + 1)?.tangle == @nodes[node].tangle and not @sheet.is_head(node + 1)
}

// A block that's tangled with the next one can't be cut, since that one starts on the same page.
fn Placer.fits(self, node: Size) -> Bool {
  own = @nodes[node]
  top = @start(node).top
  has_room = if @is_tangled_with_next(node) {
    cutting.fits_whole(own.block, top, @page_height)
  } else {
    cutting.can_start(own.block, top, @page_height)
  }

  has_room and (not own.is_marked or @is_first_on_page(node))
}

// If the block above is in the same tangle, it's on this page, and may not fit or have an end.
fn Placer.is_first_on_page(self, node: Size) -> Bool {
  if @sheet.is_head(node - 1) { return true }
  not @is_tangled_with_next(node - 1) and @end(node - 1).page < @start(node).page
}

fn Placer.start(self, node: Size) -> Place {
  @nodes[node].start else panic("tangles are placed from the top down")
}

fn Placer.end(self, node: Size) -> Place {
  cutting.end(@nodes[node].block, @start(node), @page_height)
}
