// Columns and links for large.stet.

import level { Block, Link }
import random { Rng }

pub fn text(edit rng: Rng, size: Int, tallest: Int, percent_closed: Int) -> List<Block> {
  List.filled_by(size, _ => {
    stretch = if rng.below(100) < percent_closed { 0 } else { 1 }
    Block { height: 1 + rng.below(tallest), gap: 4, stretch }
  })
}

// Lines that wrap at every `period`th. `stretch` is for all but the first, so 0 makes it a poem
// that may only be padded at the top.
pub fn wrapped_lines(size: Int, period: Int, stretch: Int) -> List<Block> {
  List.filled_by(size, at => Block {
    height: if at % period == 0 { 28 } else { 14 },
    stretch: if at == 0 { 1 } else { stretch },
  })
}

// Prose with a line height, and a closed gap above every `period`th block.
pub fn novel(edit rng: Rng, size: Int, period: Int) -> List<Block> {
  List.filled_by(size, at => Block {
    height: 14 * (1 + rng.below(8)),
    gap: 4,
    stretch: if at % period == period - 1 { 0 } else { 1 },
    line_height: 14,
  })
}

pub fn with_chapters(blocks: [Block], period: Int) -> List<Block> {
  List.filled_by(blocks.size, at => Block { ..blocks[at], starts_page: at % period == 0 })
}

pub fn opened(columns: [List<Block>]) -> List<List<Block>> {
  columns.map(blocks => blocks.map(block => Block { ..block, stretch: 1 }))
}

// Each block is linked to the one beside it, and to `strays` others nearby.
pub fn links_for(edit rng: Rng, columns: [List<Block>], heaviest: Int, strays: Int) -> List<Link> {
  var links = List<Link>()
  for column in 0..columns.size - 1 {
    size = columns[column].size
    for left in 0..size {
      links.push(Link { column, left, right: left, weight: 1 + rng.below(heaviest) })
      for _ in 0..strays {
        right = (left + rng.below(21) - 10).floor_mod(size)
        links.push(Link { column, left, right, weight: 1 + rng.below(heaviest) })
      }
    }
  }

  links
}

// A few heavy links, and a few blocks that are each linked to all of the other column's.
pub fn links_with_fans(edit rng: Rng, size: Int) -> List<Link> {
  var links = List<Link>()
  for at in 0..size {
    if rng.below(size) < 5 { links.push(Link { left: at, right: at, weight: 10_000 }) }
  }

  for _ in 0..4 {
    (hub, is_left, heaviest) = (rng.below(size), rng.below(2) == 0, 1 + rng.below(2) * 1000)
    for at in 0..size {
      (left, right) = if is_left { (hub, at) } else { (at, hub) }
      links.push(Link { left, right, weight: 1 + rng.below(heaviest) })
    }
  }

  links
}
