// Slow, plain versions of the rules, for the tests to compare with. They call none of the code.

import ./input { Block, Link }

// Whether two links cross, or need one block to be level with two.
pub fn clash(a: Link, b: Link) -> Bool {
  a.column == b.column and (a.left - b.left) * (a.right - b.right) <= 0
}

// Tries each link both in and out.
pub fn greatest_weight(links: [Link]) -> Int {
  first = links.first() else return 0
  others = links[1..]
  with_first = first.weight + greatest_weight(others.filter(other => not clash(first, other)))
  max(with_first, greatest_weight(others))
}

// The highest that each block can start with all these links level, or none if they can't all be.
// It starts every block at 0, and moves blocks down for as long as a rule is broken.
pub fn highest_tops(columns: [List<Block>], links: [Link]) -> List<List<Int>>? {
  var tops = columns.map(blocks => blocks.map(_ => 0))

  // If there's an answer, each pass settles at least one more block.
  for _ in 0..columns.sum(blocks => blocks.size) + 2 {
    before = copy tops
    for column, blocks in columns {
      edit own = tops[column]
      for at, block in blocks {
        step = block.gap + if at == 0 { 0 } else { blocks[at - 1].height }
        own[at] = max(own[at], step + if at == 0 { 0 } else { own[at - 1] })
        if block.stretch > 0 { continue }
        if at > 0 { own[at - 1] = own[at] - step } else if own[0] > step { return none }
      }
    }

    for link in links {
      top = max(tops[link.column][link.left], tops[link.column + 1][link.right])
      tops[link.column][link.left] = top
      tops[link.column + 1][link.right] = top
    }

    if tops == before { return tops }
  }

  none
}
