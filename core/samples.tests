// Columns and links for the tests.

import random
import ./input { Block, Link }
import ./layout { Layout }
import ./padding

pub data Sample { columns: List<List<Block>>, links: List<Link> }

pub fn column(heights: [Int]) -> List<Block> { heights.map(height => Block { height }) }

// A block whose gap allows no padding.
pub fn fixed(height: Int) -> Block { Block { height, stretch: 0 } }

// A block that's marked to start a page.
pub fn chapter(height: Int) -> Block { Block { height, starts_page: true } }

// A column that only allows padding above its first block.
pub fn stanza(heights: [Int]) -> List<Block> {
  column(heights[..1]) + heights[1..].map(height => fixed(height))
}

// Links each of these blocks of column `pair` to the block with its number in the next column.
pub fn across(blocks: [Int], pair: Int = 0) -> List<Link> {
  blocks.map(at => Link { column: pair, left: at, right: at })
}

// The same, for the first `count` blocks.
pub fn in_order(count: Int, pair: Int = 0) -> List<Link> {
  across(List.filled_by(count, at => at), pair)
}

// The positions of the links that a layout keeps.
pub fn kept_ids(layout: Layout) -> List<Size> { layout.bands.map(band => band.link) }

pub fn kept_links(layout: Layout, links: [Link]) -> List<Link> {
  kept_ids(layout).map(id => links[id])
}

// Up to five short columns, some of them empty. Sizes are small, so that ties and exact fits are
// common. Each column has its own share of gaps that allow no padding, from none to all.
pub fn sample(seed: u64) -> Sample {
  var rng = random.new(seed), columns = List<List<Block>>(), links = List<Link>()
  for _ in 0..1 + rng.below(5) {
    fixed_in_four = max(rng.below(7) - 2, 0)
    var blocks = List<Block>()
    for _ in 0..rng.below(10) {
      stretch = if rng.below(4) < fixed_in_four { 0 } else { 1 + rng.below(3) }
      blocks.push(Block { height: rng.below(4) * rng.below(8), gap: rng.below(2), stretch })
    }

    columns.push(blocks)
  }

  for pair in 0..columns.size - 1 {
    (lefts, rights) = (columns[pair].size, columns[pair + 1].size)
    if lefts == 0 or rights == 0 { continue }
    for _ in 0..rng.below(13) {
      (left, right) = (rng.below(lefts), rng.below(rights))
      links.push(Link { column: pair, left, right, weight: rng.below(6) })
    }
  }

  rng.shuffle(edit links)
  Sample { columns, links }
}

// Columns whose blocks are 0, 1 or 2 lines high, with links between blocks that are nearly side by
// side. So long chains are common, and so are links that need just the same padding.
pub fn verse_sample(seed: u64, column_count: Int) -> Sample {
  var rng = random.new(seed), links = List<Link>()
  (size, tallest, heaviest) = (2 + rng.below(7), rng.below(3), rng.below(4))
  columns = List.filled_by(column_count, _ => {
    fixed_in_four = rng.below(5)
    List.filled_by(size, _ => {
      stretch = if rng.below(4) < fixed_in_four { 0 } else { 1 + rng.below(3) }
      Block { height: rng.below(tallest + 1), stretch }
    })
  })

  for pair in 0..column_count - 1 {
    for _ in 0..2 * size {
      left = rng.below(size)
      right = (left + rng.below(3) - 1).floor_mod(size)
      links.push(Link { column: pair, left, right, weight: rng.below(heaviest + 1) })
    }
  }

  rng.shuffle(edit links)
  Sample { columns, links }
}

pub fn Sample.strip(self) -> Layout {
  input.check(@columns, @links)
  padding.lay_out(@columns, @links)
}

// The same document, with line heights for most of its blocks, and a few of those much taller.
pub fn Sample.with_lines(self, seed: u64) -> Sample {
  var rng = random.new(seed)
  columns = @columns.map(each => each.map(block => {
    line_height = rng.below(4)
    extra = if line_height > 0 and rng.below(8) == 0 { rng.below(60) } else { 0 }
    Block { ..block, height: block.height + extra, gap: block.gap * rng.below(6), line_height }
  }))

  Sample { columns, links: @links }
}

// The same document, with from a half to a sixteenth of its blocks marked to start a page.
pub fn Sample.with_marks(self, seed: u64) -> Sample {
  var rng = random.new(~seed)
  odds = 2 + rng.below(15)
  columns = @columns.map(each => each.map(block => {
    Block { ..block, starts_page: rng.below(odds) == 0 }
  }))

  Sample { columns, links: @links }
}

// The same document, with every gap open.
pub fn Sample.opened(self) -> Sample {
  columns = @columns.map(each => each.map(block => Block { ..block, stretch: 1 }))
  Sample { columns, links: @links }
}

// The same document, without any columns after the first two.
pub fn Sample.first_pair(self) -> Sample {
  Sample { columns: @columns.first_items(2), links: @links.filter(link => link.column == 0) }
}

// The same document, with its columns in reverse order.
pub fn Sample.mirrored(self) -> Sample {
  links = @links.map(link => {
    Link { ..link, column: @columns.size - 2 - link.column, left: link.right, right: link.left }
  })

  Sample { columns: @columns.reversed(), links }
}

// The same document, with its lengths, stretches and weights each multiplied until their total is
// as near to the limit as it can be.
pub fn Sample.magnified(self) -> Sample {
  blocks = @columns.flatten()
  length = factor(blocks.sum(block => block.gap + block.height))
  stretch = factor(blocks.sum(block => block.stretch))
  weight = factor(@links.sum(link => link.weight))
  columns = @columns.map(each => each.map(block => {
    Block {
      ..block,
      height: block.height * length,
      gap: block.gap * length,
      stretch: block.stretch * stretch,
      line_height: block.line_height * length,
    }
  }))

  Sample { columns, links: @links.map(link => Link { ..link, weight: link.weight * weight }) }
}

fn factor(total: Int) -> Int { (1 << 60) / max(total, 1) }
