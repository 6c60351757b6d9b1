// Finds the blocks that have to start a page.

import ./input { Block, Link }

// Says of each block whether it's marked, or kept links join it to one that is.
//
// A block has at most one kept link on each side, so a mark never has to turn back. One pass takes
// the marks to the right, and another takes them to the left.
pub fn pass_on(columns: [List<Block>], kept: [Link]) -> List<List<Bool>> {
  var marked = columns.map(blocks => blocks.map(block => block.starts_page))
  from_left = kept.sorted_by(link => link.column)
  for link in from_left {
    if marked[link.column][link.left] { marked[link.column + 1][link.right] = true }
  }

  for link in reverse from_left {
    if marked[link.column + 1][link.right] { marked[link.column][link.left] = true }
  }

  marked
}
