// Cuts a block into the pieces that go on each page.

import ./input { Block, PageHeight }

// Pages are counted from 0, and `top` is measured from the top of the page.
pub data Place { page: Int, top: Int }
pub data Piece { page: Int, top: Int, height: Int }

// The pieces add up to the block, and each is inside its page. Each after the first is at the very
// top of the next page, and the cut above it had to be made there.
pub spec fn are_pieces_of(block: Block, pieces: [Piece], page_height: Int) -> Bool {
  pieces.size > 0
    and pieces.sum(piece => piece.height) == block.height
    and pieces.all(piece => 0 <= piece.top <= piece.top + piece.height <= page_height)
    and (every at, piece in pieces {
      piece.page == pieces[0].page + at and (at == 0 or piece.top == 0)
    })
    and every at in 0..pieces.size - 1 { ends_at_best_cut(block, pieces, at, page_height) }
}

// The rest of the block didn't fit below this piece, and no lower cut would have.
spec fn ends_at_best_cut(block: Block, pieces: [Piece], at: Int, page_height: Int) -> Bool {
  depth = pieces[..at + 1].sum(piece => piece.height)
  reach = depth + page_height - pieces[at].top - pieces[at].height
  block.height > reach and is_lowest_cut(block, depth, reach)
}

spec fn is_lowest_cut(block: Block, depth: Int, reach: Int) -> Bool {
  may_cut(block, depth) and every lower in depth + 1..reach + 1 { not may_cut(block, lower) }
}

spec fn may_cut(block: Block, depth: Int) -> Bool {
  line = block.line_height
  line > 0 and depth % line == 0 and 2 * line <= depth <= block.height - 2 * line
}

pub fn fits_whole(block: Block, top: Int, page_height: PageHeight) -> Bool {
  top >= 0 and block.height <= page_height - top
}

// Whether the block fits below `top`, or can be cut so that each of its pieces does.
pub fn can_start(block: Block, top: Int, page_height: PageHeight) -> Bool {
  if top < 0 { return false }
  if fits_whole(block, top, page_height) { return true }
  last_cut = lowest_cut(block, block.height) else return false
  lowest_cut(block, page_height - top) is not none and block.height - last_cut <= page_height
}

// The lowest place where the block may be cut, no further than `reach` from its top.
fn lowest_cut(block: Block, reach: Int) -> Int? {
  claim if result is some(depth) { depth <= reach and is_lowest_cut(block, depth, reach) }

  if block.line_height == 0 { return none }
  lines = min(reach / block.line_height, block.height / block.line_height - 2)
  if lines >= 2 { lines * block.line_height } else { none }
}

pub fn cut(block: Block, start: Place, page_height: PageHeight) -> List<Piece> {
  require can_start(block, start.top, page_height)
  claim are_pieces_of(block, result, page_height)
  claim result[0].page == start.page and result[0].top == start.top

  var pieces = List<Piece>(), page = start.page, top = start.top, done = 0
  while block.height - done > page_height - top {
    invariant done == pieces.sum(piece => piece.height) and page == start.page + pieces.size
    invariant if pieces.is_empty() { top == start.top } else { top == 0 and may_cut(block, done) }

    depth = lowest_cut(block, done + (page_height - top)) else panic("the block can start here")
    pieces.push(Piece { page, top, height: depth - done })
    (page, top, done) = (page + 1, 0, depth)
  }

  pieces.push(Piece { page, top, height: block.height - done })
  pieces
}

// Where the block's last piece ends. It doesn't make the pieces, as there may be far too many.
pub fn end(block: Block, start: Place, page_height: PageHeight) -> Place {
  require can_start(block, start.top, page_height)

  room = page_height - start.top
  if block.height <= room {
    return Place { page: start.page, top: start.top + block.height }
  }

  // Each page between the first and the last takes as many lines as it holds, up to the last cut.
  first_cut = lowest_cut(block, room) else panic("the block can start here")
  pageful = page_height - page_height % block.line_height
  between = max(block.height - first_cut - page_height, 0).ceil_div(pageful)
  last_cut = lowest_cut(block, first_cut + between * pageful) else panic("there's a first cut")
  Place { page: start.page + between + 1, top: block.height - last_cut }
}
