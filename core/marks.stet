// Finds the blocks that have to start a page.

import ./input { Block, BlockId, Link, clash }

// The path starts at a marked block, and each step is along a kept link, in either direction.
pub spec fn leads_from_mark(columns: [List<Block>], kept: [Link], path: [BlockId]) -> Bool {
  path.first() is some(first)
    and columns.get(first.column) is some(blocks)
    and blocks.get(first.block) is some(block)
    and block.starts_page
    and every at in 1..path.size {
      kept.any(link => joins(link, path[at - 1], path[at]) or joins(link, path[at], path[at - 1]))
    }
}

spec fn joins(link: Link, left: BlockId, right: BlockId) -> Bool {
  (left.column == link.column and left.block == link.left)
    and (right.column == link.column + 1 and right.block == link.right)
}

pub spec fn has(marked: [List<Bool>], column: Int, block: Int) -> Bool {
  marked.get(column) is some(own) and own.get(block) == true
}

spec fn has_left(marked: [List<Bool>], link: Link) -> Bool { has(marked, link.column, link.left) }

spec fn has_right(marked: [List<Bool>], link: Link) -> Bool {
  has(marked, link.column + 1, link.right)
}

spec fn has_own_marks(marked: [List<Bool>], columns: [List<Block>]) -> Bool {
  every column, blocks in columns {
    every at, block in blocks { not block.starts_page or has(marked, column, at) }
  }
}

// Says of each block whether it's marked, or kept links join it to one that is.
//
// A block has at most one kept link on each side, so a mark never has to turn back. One pass takes
// the marks to the right, and another takes them to the left.
pub fn pass_on(columns: [List<Block>], kept: [Link]) -> List<List<Bool>> {
  proved require kept.all(a => kept.all(b => a == b or not clash(a, b)))
  claim every path: List<BlockId> {
    if leads_from_mark(columns, kept, path) { path.all(id => has(result, id.column, id.block)) }
  } by {
    reaches_along(columns, kept, result, path)
  }

  var marked = columns.map(blocks => blocks.map(block => block.starts_page))
  if not marked.any(own => own.has(true)) { return marked }

  from_left = kept.sorted_by(link => link.column)
  for at, link in from_left {
    invariant every done in from_left[..at] {
      has_right(marked, done) or not has_left(marked, done)
    }

    if marked[link.column][link.left] { marked[link.column + 1][link.right] = true }
  }

  for at, link in reverse from_left {
    invariant every each in from_left { has_right(marked, each) or not has_left(marked, each) }
    invariant every done in from_left[at..] { has_left(marked, done) == has_right(marked, done) }

    if marked[link.column + 1][link.right] { marked[link.column][link.left] = true }
  }

  marked
}

proof fn reaches_along(
  columns: [List<Block>],
  kept: [Link],
  marked: [List<Bool>],
  path: [BlockId],
) {
  require leads_from_mark(columns, kept, path), has_own_marks(marked, columns)
  require kept.all(link => has_left(marked, link) == has_right(marked, link))
  decreases path.size
  claim path.all(id => has(marked, id.column, id.block))

  if path.size > 1 { reaches_along(columns, kept, marked, path[..path.size - 1]) }
}
