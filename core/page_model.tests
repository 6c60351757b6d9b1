// Slow, plain versions of the rules for pages. They call none of the code.

import ./cutting { Piece, Place }
import ./input { Block }

fn may_cut(block: Block, depth: Int) -> Bool {
  line = block.line_height
  line > 0 and depth % line == 0 and depth >= 2 * line and block.height - depth >= 2 * line
}

// The block's pieces if it starts here, or none if it can't. It tries every place for each cut.
pub fn pieces(block: Block, start: Place, page_height: Int) -> List<Piece>? {
  var found = List<Piece>(), page = start.page, top = start.top, done = 0
  while top + block.height - done > page_height {
    var height = page_height - top
    while height > 0 and not may_cut(block, done + height) { height -= 1 }
    if height <= 0 { return none }
    found.push(Piece { page, top, height })
    (page, top, done) = (page + 1, 0, done + height)
  }

  found + [Piece { page, top, height: block.height - done }]
}

pub fn end_of(own: [Piece]) -> Place {
  last = own.last() else panic("a block has a piece")
  Place { page: last.page, top: last.top + last.height }
}
