// The rules for how a column's blocks follow each other over the pages, and the check for them.

import ./cutting { Piece }
import ./input { Block }

// Each block is cut as it should be, and follows the one above it as its gap allows.
pub spec fn is_flowed(blocks: [Block], pieces: [List<Piece>], page_height: Int) -> Bool {
  are_cut(blocks, pieces, page_height) and every at, block in blocks {
    follows(block, pieces[at][0], if at == 0 { [origin] } else { pieces[at - 1] })
  }
}

pub spec fn are_cut(blocks: [Block], pieces: [List<Piece>], page_height: Int) -> Bool {
  pieces.size == blocks.size
    and every at, block in blocks { cutting.are_pieces_of(block, pieces[at], page_height) }
}

// This stands for the block above a column's first.
const origin = Piece { page: 0, top: 0, height: 0 }

// A block with a closed gap is just that far below an uncut block. Any other is at least that far
// below the last piece above it, or on a later page.
spec fn follows(block: Block, first: Piece, above: [Piece]) -> Bool {
  last = above.last() else return false
  space = first.top - (last.top + last.height)
  if block.stretch == 0 {
    above.size == 1 and first.page == last.page and space == block.gap
  } else {
    first.page > last.page or (first.page == last.page and space >= block.gap)
  }
}

pub fn check(blocks: [Block], pieces: [List<Piece>], page_height: Int) -> Bool {
  proved require are_cut(blocks, pieces, page_height)
  claim result == is_flowed(blocks, pieces, page_height)

  for at, block in blocks {
    if at > 0 and block.stretch == 0 and pieces[at - 1].size > 1 { return false }
    above = if at == 0 { origin } else { pieces[at - 1][pieces[at - 1].size - 1] }
    first = pieces[at][0]
    start = (first.page, first.top)
    least = (above.page, above.top + above.height + block.gap)
    if start < least or (block.stretch == 0 and start != least) { return false }
  }

  true
}

// Any piece of the column ends before any later one starts, and none is before page 0.
pub spec fn are_in_order(pieces: [List<Piece>]) -> Bool {
  every at, own in pieces {
    every number, piece in own {
      piece.page >= 0
        and own[..number].all(earlier => is_before(earlier, piece))
        and pieces[..at].all(above => above.all(earlier => is_before(earlier, piece)))
    }
  }
}

spec fn is_before(a: Piece, b: Piece) -> Bool {
  a.page < b.page or (a.page == b.page and a.top + a.height <= b.top)
}

pub proof fn never_overlaps(blocks: [Block], pieces: [List<Piece>], page_height: Int) {
  require is_flowed(blocks, pieces, page_height)
  decreases blocks.size
  claim are_in_order(pieces)

  if blocks.size > 0 {
    never_overlaps(blocks[..blocks.size - 1], pieces[..blocks.size - 1], page_height)
  }
}

pub spec fn keeps_marks(marked: [Bool], pieces: [List<Piece>]) -> Bool {
  every at, is_marked in marked { not is_marked or is_first_on_page(pieces, at) }
}

// Every piece of the blocks above this one is on a page before the one where it starts.
pub spec fn is_first_on_page(pieces: [List<Piece>], at: Int) -> Bool {
  pieces.get(at) is some(own)
    and own.first() is some(first)
    and pieces[..at].all(above => above.all(piece => piece.page < first.page))
}

pub fn check_marks(marked: [Bool], pieces: [List<Piece>]) -> Bool {
  proved require are_in_order(pieces), pieces.all(own => own.size > 0)
  require marked.size == pieces.size
  claim result == keeps_marks(marked, pieces)

  for at in 1..marked.size {
    above = pieces[at - 1]
    if marked[at] and above[above.size - 1].page == pieces[at][0].page { return false }
  }

  true
}
