// Cuts a block into the pieces that go on each page.

import ./input { Block, PageHeight }

// Pages are counted from 0, and `top` is measured from the top of the page.
pub data Place { page: Int, top: Int }
pub data Piece { page: Int, top: Int, height: Int }

// Whether the block fits below `top`, or can be cut so that each of its pieces does.
pub fn can_start(block: Block, top: Int, page_height: PageHeight) -> Bool {
  if top < 0 { return false }
  room = page_height - top
  if block.height <= room { return true }
  last_cut = lowest_cut(block, block.height) else return false
  lowest_cut(block, room) is not none and block.height - last_cut <= page_height
}

// The lowest place where the block may be cut, no further than `reach` from its top.
fn lowest_cut(block: Block, reach: Int) -> Int? {
  if block.line_height == 0 { return none }
  lines = min(reach / block.line_height, block.height / block.line_height - 2)
  if lines >= 2 { lines * block.line_height } else { none }
}

pub fn cut(block: Block, start: Place, page_height: PageHeight) -> List<Piece> {
  require can_start(block, start.top, page_height)

  var pieces = List<Piece>(), page = start.page, top = start.top, done = 0
  while block.height - done > page_height - top {
    depth = lowest_cut(block, done + (page_height - top)) else panic("the block can start here")
    pieces.push(Piece { page, top, height: depth - done })
    (page, top, done) = (page + 1, 0, depth)
  }

  pieces.push(Piece { page, top, height: block.height - done })
  pieces
}

// Where the block's last piece ends. It doesn't make the pieces, as there may be far too many.
pub fn end(block: Block, start: Place, page_height: PageHeight) -> Place {
  require can_start(block, start.top, page_height)

  room = page_height - start.top
  if block.height <= room {
    return Place { page: start.page, top: start.top + block.height }
  }

  // Each page between the first and the last takes as many lines as it holds, up to the last cut.
  first_cut = lowest_cut(block, room) else panic("the block can start here")
  pageful = page_height - page_height % block.line_height
  between = max(block.height - first_cut - page_height, 0).ceil_div(pageful)
  last_cut = lowest_cut(block, first_cut + between * pageful) else panic("there's a first cut")
  Place { page: start.page + between + 1, top: block.height - last_cut }
}
