// Slow, plain versions of the rules for pages. They call none of the code.

import ./cutting { Piece, Place }
import ./input { Block, Link }
import ./model

fn may_cut(block: Block, depth: Int) -> Bool {
  line = block.line_height
  line > 0 and depth % line == 0 and depth >= 2 * line and block.height - depth >= 2 * line
}

// The block's pieces if it starts here, or none if it can't. It tries every place for each cut.
pub fn pieces(block: Block, start: Place, page_height: Int) -> List<Piece>? {
  var found = List<Piece>(), page = start.page, top = start.top, done = 0
  while top + block.height - done > page_height {
    var height = page_height - top
    while height > 0 and not may_cut(block, done + height) { height -= 1 }
    if height <= 0 { return none }
    found.push(Piece { page, top, height })
    (page, top, done) = (page + 1, 0, done + height)
  }

  found + [Piece { page, top, height: block.height - done }]
}

pub fn end_of(own: [Piece]) -> Place {
  last = own.last() else panic("a block has a piece")
  Place { page: last.page, top: last.top + last.height }
}

// The same columns, with a mark on every block that these links join to a marked one.
pub fn with_joined_marks(columns: [List<Block>], links: [Link]) -> List<List<Block>> {
  var marked = copy columns
  loop {
    uneven = links.first_where(link => {
      marked[link.column][link.left].starts_page != marked[link.column + 1][link.right].starts_page
    }) else return marked

    marked[uneven.column][uneven.left].starts_page = true
    marked[uneven.column + 1][uneven.right].starts_page = true
  }
}

// The earliest that each block can start with these links level, or none if there's no layout. It
// starts every block at the top of page 0, and moves blocks on for as long as a rule is broken.
pub fn earliest_starts(
  columns: [List<Block>],
  links: [Link],
  page_height: Int,
) -> List<List<Place>>? {
  marked = with_joined_marks(columns, links)
  var starts = columns.map(blocks => blocks.map(_ => Place { page: 0, top: 0 }))

  // This is enough for each block to start on a new page, after an empty one.
  most_pages = 1 + columns.flatten().sum(block => 2 + block.height / max(page_height / 2, 1))
  loop {
    before = copy starts
    for column, blocks in marked { try move_on(blocks, edit starts[column], page_height) }
    for link in links {
      start = later(starts[link.column][link.left], starts[link.column + 1][link.right])
      starts[link.column][link.left] = start
      starts[link.column + 1][link.right] = start
    }

    if starts == before { return starts }
    if starts.flatten().any(start => start.page > most_pages) { return none }
  }
}

// Returns none if a block can't be anywhere from its start on.
fn move_on(blocks: [Block], edit starts: [Place], page_height: Int) -> ()? {
  var end = Place { page: 0, top: 0 }
  for at, block in blocks {
    after_gap = Place { page: end.page, top: end.top + block.gap }
    starts[at] = later(starts[at], after_gap)
    if block.starts_page and at > 0 {
      starts[at] = later(starts[at], Place { page: end.page + 1, top: 0 })
    }

    if pieces(block, starts[at], page_height) is none {
      starts[at] = Place { page: starts[at].page + 1, top: 0 }
    }

    if block.stretch == 0 {
      if at == 0 and starts[at] != after_gap { return none }
      if at > 0 {
        top = max(starts[at].top - block.gap - blocks[at - 1].height, 0)
        starts[at - 1] = later(starts[at - 1], Place { page: starts[at].page, top })
      }
    }

    end = end_of(try pieces(block, starts[at], page_height))
  }

  ()
}

fn later(a: Place, b: Place) -> Place {
  if (a.page, a.top) > (b.page, b.top) { a } else { b }
}

// The blocks and links of a strip with only one page's pieces and the links between them. `on_page`
// has each column's pieces there.
pub data Excerpt { columns: List<List<Block>>, links: List<Link>, on_page: List<List<Piece>> }

pub fn excerpt(
  columns: [List<Block>],
  links: [Link],
  all_pieces: [List<List<Piece>>],
  page: Int,
) -> Excerpt {
  var strip = List<List<Block>>(), on_page = List<List<Piece>>(), place = Map<(Int, Int), Int>()
  for column, blocks in columns {
    var own = List<Block>(), found = List<Piece>()
    for at, block in blocks {
      for number, piece in all_pieces[column][at] {
        if piece.page != page { continue }
        if number == 0 { place[(column, at)] = own.size }
        gap = if page > 0 and own.is_empty() { 0 } else { block.gap }
        own.push(Block {
          height: piece.height,
          gap,
          stretch: if number > 0 { 0 } else { block.stretch },
        })

        found.push(piece)
      }
    }

    strip.push(own)
    on_page.push(found)
  }

  between = links.filter_map(link => {
    Link {
      ..link,
      left: try place.get((link.column, link.left)),
      right: try place.get((link.column + 1, link.right)),
    }
  })

  Excerpt { columns: strip, links: between, on_page }
}

// Every way to say which of the first few pages each block starts on, with each column in order.
pub fn ways_to_break(sizes: [Int], page_count: Int) -> List<List<List<Int>>> {
  size = sizes.last() else return [[]]
  var own: List<List<Int>> = [[]]
  for _ in 0..size {
    own = own.flat_map(pages => {
      from = pages.last() else 0
      List.filled_by(page_count - from, step => pages + [from + step])
    })
  }

  ways_to_break(sizes[..sizes.size - 1], page_count)
    .flat_map(way => own.map(pages => way + [pages]))
}

// Whether the rules let the blocks start on these pages. It fills one page at a time, as a strip.
pub fn allows(columns: [List<Block>], links: [Link], pages: [List<Int>], page_height: Int) -> Bool {
  if links.any(link => pages[link.column][link.left] != pages[link.column + 1][link.right]) {
    return false
  }

  marked = with_joined_marks(columns, links)

  // Until its page is filled, a block is whole and at the top.
  var all_pieces = List.filled_by(columns.size, column => List.filled_by(pages[column].size, at => {
    List.filled(1, Piece { page: pages[column][at], top: 0, height: columns[column][at].height })
  }))

  for page in 0..=(pages.flatten().max() else 0) {
    alone = excerpt(columns, links, all_pieces, page)
    tops = model.highest_tops(alone.columns, alone.links) else return false
    for column, blocks in columns {
      for at, block in blocks {
        if pages[column][at] != page { continue }
        from_last = pages[column][at..].count(other => other == page)
        top = tops[column][tops[column].size - from_last]
        all_pieces[column][at] = pieces(block, Place { page, top }, page_height) else return false
        above = if at == 0 {
          [Piece { page: 0, top: 0, height: 0 }]
        } else {
          all_pieces[column][at - 1]
        }

        if end_of(above).page > page { return false }
        if block.stretch == 0 and above[0].page != page { return false }
        if marked[column][at].starts_page and at > 0 and end_of(above).page == page { return false }
      }
    }
  }

  true
}
