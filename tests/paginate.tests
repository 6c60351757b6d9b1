import level { Block, BlockId, Book, Discard, Link, PageBand, Piece, Span, Viewport }
import random
import ../core/cutting { Place }
import ../core/model
import ../core/page_model
import ../core/samples {
  Sample, across, chapter, column, fixed, in_order, kept_links, sample, verse_sample,
}

// A column's pieces, each as (page, top, height).
fn pieces(book: Book, of: Int) -> List<(Int, Int, Int)> {
  book.pieces[of].flatten().map(piece => (piece.page, piece.top, piece.height))
}

fn tops(book: Book) -> List<List<Int>> { book.pieces.map(blocks => blocks.map(own => own[0].top)) }

fn prose(height: Int) -> Block { Block { height, line_height: 10 } }
fn plain(height: Int) -> Block { Block { height } }

fn with_gaps(columns: [List<Block>]) -> List<List<Block>> {
  columns.map(blocks => blocks.map(block => Block { ..block, gap: 5 }))
}

fn spaced(middle: Int) -> List<List<Block>> {
  with_gaps([column([40, 30, 20]), column([50, middle, 20])])
}

test "a block that doesn't fit takes its partner to the next page, where they lose their gaps" {
  book = level.paginate(spaced(45), in_order(3), 100)
  expect book.page_count == 2
  expect pieces(book, 0) == [(0, 5, 40), (1, 0, 30), (1, 50, 20)]
  expect pieces(book, 1) == [(0, 5, 50), (1, 0, 45), (1, 50, 20)]
}

test "a piece may end exactly at the page's foot" {
  book = level.paginate(spaced(40), in_order(3), 100)
  expect pieces(book, 0) == [(0, 5, 40), (0, 60, 30), (1, 0, 20)]
  expect pieces(book, 1) == [(0, 5, 50), (0, 60, 40), (1, 0, 20)]
}

test "a strip that just fits is one page" {
  book = level.paginate(spaced(45), in_order(3), 130)
  expect book.page_count == 1 and tops(book) == [[5, 60, 110], [5, 60, 110]]
}

test "a block goes on over as many pages as it needs, and its band covers its first piece" {
  columns: List<List<Block>> = [
    [plain(55), prose(50), plain(10)],
    [plain(30), prose(250), plain(10)],
  ]
  book = level.paginate(columns, in_order(3), 100)
  expect book.page_count == 4
  expect pieces(book, 0)[1..] == [(0, 55, 30), (1, 0, 20), (3, 20, 10)]
  expect pieces(book, 1)[1..] == [(0, 55, 40), (1, 0, 100), (2, 0, 90), (3, 0, 20), (3, 20, 10)]
  (left, right) = (Span { top: 55, bottom: 85 }, Span { top: 55, bottom: 95 })
  expect book.bands[1] == PageBand { link: 1, column: 0, page: 0, left, right }
}

// The pieces of a paragraph below another block, and then those of its partner.
fn paragraph_and_partner(above: Int, height: Int) -> List<(Int, Int, Int)> {
  book = level.paginate([[plain(above), prose(height)], column([30, 10])], in_order(2), 100)
  pieces(book, 0)[1..] + pieces(book, 1)[1..]
}

test "a paragraph is only cut with two lines on each side, and otherwise goes over whole" {
  expect paragraph_and_partner(75, 40) == [(0, 75, 20), (1, 0, 20), (0, 75, 10)]
  expect paragraph_and_partner(75, 30) == [(1, 0, 30), (1, 0, 10)]
  expect paragraph_and_partner(85, 50) == [(1, 0, 50), (1, 0, 10)]
}

test "a heading goes over with its paragraph, and so do the partners in two other columns" {
  columns: List<List<Block>> = [
    [plain(70), Block { height: 10, gap: 6 }, Block { ..prose(60), gap: 2, stretch: 0 }],
    [plain(50), Block { height: 30, gap: 6 }],
    [plain(20), Block { height: 20, gap: 6 }],
  ]

  links = in_order(1) + [Link { left: 2, right: 1 }] + in_order(2, pair: 1)
  book = level.paginate(columns, links, 100)
  expect pieces(book, 0) == [(0, 0, 70), (1, 0, 10), (1, 12, 60)]
  expect pieces(book, 1) == [(0, 0, 50), (1, 12, 30)]
  expect pieces(book, 2) == [(0, 0, 20), (1, 12, 20)]
}

test "padding below a continuation is shared by stretch" {
  columns: List<List<Block>> = [
    [prose(120), plain(10), Block { height: 10, stretch: 3 }],
    [prose(160), plain(20)],
  ]
  book = level.paginate(columns, in_order(1) + [Link { left: 2, right: 1 }], 100)
  expect pieces(book, 0) == [(0, 0, 100), (1, 0, 20), (1, 27, 10), (1, 60, 10)]
  expect pieces(book, 1) == [(0, 0, 100), (1, 0, 60), (1, 60, 20)]
}

test "stanzas go over whole, with the links that the strip keeps" {
  lines = List.filled(3, fixed(14))
  book = level.paginate([column([50, 14]) + lines, column([40, 28]) + lines], in_order(5), 100)
  expect book.discarded == [Discard { link: 1, reason: :no_room }]
  expect tops(book) == [[0, 14, 28, 42, 56], [0, 0, 28, 42, 56]]
  expect pieces(book, each(0, 1)).map(piece => piece.0) == [0, 1, 1, 1, 1]
}

test "a note with a closed gap takes its verses over, and they share its padding there" {
  verses = column([80, 10, 10, 10, 10, 10])
  links =
    in_order(6) + [Link { column: 1, left: 1, right: 1 }, Link { column: 1, left: 5, right: 2 }]
  book = level.paginate([verses, verses, column([80, 100]) + [fixed(10)]], links, 120)
  expect pieces(book, each(0, 1))[1..] == [0, 25, 50, 75, 100].map(top => (1, top, 10))
}

test "a block that's too tall has no layout, and nor has one that a closed gap keeps whole" {
  expect level.paginate([column([101])], [], 100) fails :does_not_fit(BlockId {
    column: 0,
    block: 0,
  })

  expect level.paginate([[prose(120), fixed(10)]], [], 100) fails :does_not_fit(BlockId {
    column: 0,
    block: 0,
  })
}

// The block that the problem names, if there's no layout on pages 100 high.
fn blamed(columns: [List<Block>], links: [Link]) -> BlockId? {
  _ = level.paginate(columns, links, 100) catch :does_not_fit(id) { return id }
  none
}

test "a block that's kept whole is blamed if it doesn't fit whole, and otherwise the next is" {
  tied = Block { ..prose(60), stretch: 0 }
  expect blamed([[plain(60), tied, fixed(10)]], []) == BlockId { column: 0, block: 1 }
  expect blamed([[prose(each(95, 100)), fixed(10)]], []) == BlockId { column: 0, block: 1 }
}

// The first block that runs off a page 100 high, when all of them have to start on it. So only a
// column's last block may be cut.
fn first_to_run_off(columns: [List<Block>], highest: [List<Int>]) -> BlockId? {
  for side, blocks in columns {
    for at, block in blocks {
      own = page_model.pieces(block, Place { page: 0, top: highest[side][at] }, 100)
      fits = own is some(found) and (found.size == 1 or at == blocks.size - 1)
      if not fits { return BlockId { column: side, block: at } }
    }
  }

  none
}

test "of blocks that are held to one page, the highest that runs off it is blamed, from the left" {
  var refused = 0
  for seed in 0..u64(2000) {
    // One column is a stanza, and holds the others by the links at their first and last blocks.
    var rng = random.new(seed)
    (count, size) = (1 + rng.below(3), 2 + rng.below(3))
    stanza = rng.below(count)
    columns = List.filled_by(count, side => List.filled_by(size, at => Block {
      height: 5 * rng.below(if side == stanza or at == size - 1 { 25 } else { 15 }),
      stretch: if side == stanza and at > 0 { 0 } else { rng.below(4) },
      line_height: 5 * rng.below(4),
    }))

    links = List.filled_by(count - 1, pair => across([0, size - 1], pair)).flatten()

    highest = model.highest_tops(columns, links) else continue
    expected = first_to_run_off(columns, highest)
    expect blamed(columns, links) == expected
    if expected is not none { refused += 1 }
  }

  expect refused > 500
}

test "a link that holds too much on one page is a problem, and isn't discarded" {
  columns: List<List<Block>> = [[plain(50), fixed(10)], [plain(10), fixed(50)]]
  links = [Link { left: 1, right: 0 }]
  expect level.paginate(columns, links, 100) fails :does_not_fit(BlockId { column: 1, block: 1 })
  expect tops(level.paginate(columns, links, 110)) == [[0, 50], [50, 60]]
}

test "a column's first block can only leave page 0 if its gap is open" {
  block = Block { height: 80, gap: 30 }
  expect level.paginate([[Block { ..block, stretch: 0 }]], [], 100) fails :does_not_fit(BlockId {
    column: 0,
    block: 0,
  })

  book = level.paginate([[block]], [], 100)
  expect book.page_count == 2 and pieces(book, 0) == [(1, 0, 80)]
}

test "without blocks there are no pages" {
  expect level.paginate([[], []], [], 100)
    == Book { page_count: 0, pieces: [[], []], bands: [], discarded: [] }
  expect level.paginate([], [], 100).page_count == 0
}

test "a book may have a million pages, and no more" {
  expect level.paginate([[Block { height: 2_000_000, line_height: 1 }]], [], 2).page_count
    == 1_000_000
  height = each(2_000_001, 1 << 60)
  expect level.paginate([[Block { height, line_height: 1 }]], [], 2) fails :too_many_pages
}

test "a block with no height may be at the foot of a page, or the first thing on one" {
  columns: List<List<Block>> = [
    column([100, 0]) + [Block { height: 0, gap: 1 }, Block { height: 10, gap: 5 }],
  ]
  expect pieces(level.paginate(columns, [], 100), 0)
    == [(0, 0, 100), (0, 100, 0), (1, 0, 0), (1, 5, 10)]
}

test "a marked block and its partner start a page, whichever of them has the mark" {
  var columns = with_gaps([column([30, 10, 20]), column([40, 15, 20])])
  (left, right) = each((true, false), (false, true), (true, true))
  columns[0][1].starts_page = left
  columns[1][1].starts_page = right
  book = level.paginate(columns, in_order(3), 100)
  expect book.page_count == 2
  expect pieces(book, 0) == [(0, 5, 30), (1, 0, 10), (1, 20, 20)]
  expect pieces(book, 1) == [(0, 5, 40), (1, 0, 15), (1, 20, 20)]
  expect level.pad(columns, in_order(3)).tops == [[5, 50, 70], [5, 50, 70]]
}

test "a mark reaches across columns, and waits for the last piece of a cut block" {
  columns: List<List<Block>> = [[plain(30), chapter(10)], column([40, 10]), [prose(130), plain(10)]]
  book = level.paginate(columns, in_order(2) + in_order(2, pair: 1), 100)
  expect book.page_count == 3
  expect pieces(book, 0) == [(0, 0, 30), (2, 0, 10)]
  expect pieces(book, 1) == [(0, 0, 40), (2, 0, 10)]
  expect pieces(book, 2) == [(0, 0, 100), (1, 0, 30), (2, 0, 10)]
}

test "a mark doesn't move a block that's first anyway, but a block with no height is something" {
  blocks: List<Block> = [
    Block { ..chapter(20), gap: 5 },
    plain(75),
    chapter(10),
    chapter(0),
    chapter(10),
  ]
  book = level.paginate([blocks], [], 100)
  expect book.page_count == 4
  expect pieces(book, 0) == [(0, 5, 20), (0, 25, 75), (1, 0, 10), (2, 0, 0), (3, 0, 10)]
}

test "a marked first block goes over with a partner that has a preface" {
  columns: List<List<Block>> = [[Block { ..chapter(10), gap: 5 }], column([40, 10])]
  book = level.paginate(columns, [Link { left: 0, right: 1 }], 100)
  expect book.page_count == 2
  expect pieces(book, 0) == [(1, 0, 10)]
  expect pieces(book, 1) == [(0, 0, 40), (1, 0, 10)]
}

test "a marked heading is padded down its page, to level a link below it" {
  columns = [10, 80].map(height => column([30]) + [chapter(height), plain(10)])
  book = level.paginate(columns, across([0, 2]), 100)
  expect pieces(book, 0) == [(0, 0, 30), (1, 35, 10), (1, 80, 10)]
  expect pieces(book, 1) == [(0, 0, 30), (1, 0, 80), (1, 80, 10)]
}

test "headings whose link is discarded only both start a page if both are marked" {
  var columns: List<List<Block>> = [
    [plain(30), chapter(10), fixed(20), plain(10)],
    [prose(130), plain(20), fixed(20), plain(10)],
  ]

  var links = in_order(4)
  links[2].weight = 2
  one = level.paginate(columns, links, 100)
  expect one.page_count == 2 and one.discarded == [Discard { link: 1, reason: :no_room }]
  expect one.pieces[0][1] == [Piece { page: 1, top: 40, height: 10 }]
  expect one.pieces[1][1] == [Piece { page: 1, top: 30, height: 20 }]

  columns[1][1].starts_page = true
  both = level.paginate(columns, links, 100)
  expect both.page_count == 3 and both.discarded == one.discarded
  expect both.pieces[0][1] == [Piece { page: 2, top: 10, height: 10 }]
  expect both.pieces[1][1] == [Piece { page: 2, top: 0, height: 20 }]
}

test "a discarded link passes no mark on" {
  columns: List<List<Block>> = [[plain(20), chapter(20)], column([20, 20, 20, 20])]
  links = [Link { left: 0, right: 2, weight: 5 }, Link { left: 1, right: 1 }]
  book = level.paginate(columns, links, 100)
  expect book.page_count == 2 and book.discarded == [Discard { link: 1, reason: :crosses(0) }]
  expect pieces(book, 0) == [(0, 40, 20), (1, 0, 20)]
  expect pieces(book, 1) == [(0, 0, 20), (0, 20, 20), (0, 40, 20), (0, 60, 20)]
}

test "a marked block may be cut" {
  columns: List<List<Block>> = [
    [plain(10), Block { ..chapter(110), line_height: 10 }, plain(10)],
    column([10, 30, 10]),
  ]
  book = level.paginate(columns, in_order(3), 100)
  expect book.page_count == 3
  expect pieces(book, 0) == [(0, 0, 10), (1, 0, 90), (2, 0, 20), (2, 20, 10)]
  expect pieces(book, 1) == [(0, 0, 10), (1, 0, 30), (2, 20, 10)]
  (left, right) = (Span { top: 0, bottom: 90 }, Span { top: 0, bottom: 30 })
  expect book.bands[1] == PageBand { link: 1, column: 0, page: 1, left, right }
}

test "a closed gap takes a paragraph over with its marked heading, but passes no mark on" {
  columns: List<List<Block>> = [[plain(10), chapter(10), fixed(10)], [prose(120), plain(10)]]
  book = level.paginate(columns, [Link { left: 2, right: 1 }], 100)
  expect pieces(book, 0) == [(0, 0, 10), (1, 10, 10), (1, 20, 10)]
  expect pieces(book, 1) == [(0, 0, 100), (1, 0, 20), (1, 20, 10)]
}

test "a marked block with a closed gap has no layout, unless it's its column's first" {
  closed = Block { ..chapter(10), gap: 5, stretch: 0 }
  expect pieces(level.paginate([[closed]], [], 100), 0) == [(0, 5, 10)]
  expect level.paginate([[plain(10), closed]], [], 100) fails :does_not_fit(BlockId {
    column: 0,
    block: 1,
  })
}

test "a mark that reaches a closed gap is a problem, and its link isn't discarded" {
  columns: List<List<Block>> = [[plain(10), chapter(10)], [plain(10), fixed(10)]]
  links = [Link { left: 1, right: 1 }]
  expect level.paginate(columns, links, 100) fails :does_not_fit(BlockId { column: 1, block: 1 })
}

test "a mark between two links to one stanza is a problem" {
  columns: List<List<Block>> = [[plain(10), chapter(10), plain(10)], [plain(30), fixed(10)]]
  links = in_order(1) + [Link { left: 2, right: 1 }]
  expect level.paginate(columns, links, 100) fails :does_not_fit(BlockId { column: 0, block: 1 })
}

test "a marked block can't leave page 0 if its partner is closed at the top of it" {
  columns: List<List<Block>> = [[plain(10), chapter(10)], [Block { ..fixed(10), gap: 10 }]]
  links = [Link { left: 1, right: 0 }]
  expect level.paginate(columns, links, 100) fails :does_not_fit(BlockId { column: 0, block: 1 })
}

test "what the strip refuses is refused" {
  expect level.paginate([column([101]), []], in_order(1), 100) fails :no_such_block(0)
  expect level.paginate([column([1 << 60, 1])], [], 100) fails :too_tall
}

test "a document whose strip fits on a page has the strip's tops, even at the limits" {
  for seed in 0..u64(1000) {
    for drawn in [sample(seed).with_lines(seed), verse_sample(seed, 4), sample(seed).magnified()] {
      strip = level.pad(drawn.columns, drawn.links)
      for page_height in [max(strip.height, 1), Int.max_value()] {
        book = level.paginate(drawn.columns, drawn.links, page_height)
        expect book.page_count <= 1 and tops(book) == strip.tops
      }
    }
  }
}

test "a book ends with its last piece and passes its own checks, even at the limits" {
  has_marks = each(false, true)
  var books = 0
  for seed in 0..u64(1000) {
    lined = sample(seed).with_lines(seed)
    small = if has_marks { lined.with_marks(seed) } else { lined }
    for drawn in [small, small.magnified()] {
      page_height = 1 + level.pad(drawn.columns, drawn.links).height / (2 + Int(seed % 4))
      book = level.paginate(drawn.columns, drawn.links, page_height) catch :does_not_fit(_) {
        continue
      }

      expect book.page_count
        == (book.pieces.flatten().flatten().map(piece => piece.page + 1).max() else 0)
      books += 1
    }
  }

  expect books > 500
}

test "the strip and scrolling ignore line heights and marks" {
  for seed in 0..u64(300) {
    Sample { columns, links } = sample(seed).with_lines(seed).with_marks(seed)
    without = columns.map(blocks => blocks.map(block => {
      Block { ..block, line_height: 0, starts_page: false }
    }))

    expect level.pad(columns, links) == level.pad(without, links)
    viewport = Viewport { height: 20 }
    (map, plain_map) =
      (level.scroll(columns, links, viewport), level.scroll(without, links, viewport))
    expect map.layout == plain_map.layout and map.ends == plain_map.ends
    for offset in 0..=map.ends[0] {
      expect map.offsets(0, offset) == plain_map.offsets(0, offset)
    }
  }
}

// Whether each block is the first thing in its column on its page.
fn are_first(own: [List<Piece>]) -> List<Bool> {
  List.filled_by(own.size, at => at == 0 or page_model.end_of(own[at - 1]).page < own[at][0].page)
}

test "marking blocks that are first on their pages anyway, with their partners, changes nothing" {
  var books = 0
  for seed in 0..u64(1000) {
    Sample { columns, links } = verse_sample(seed, 2).with_lines(seed)
    book = level.paginate(columns, links, 8) catch :does_not_fit(_) { continue }
    firsts = book.pieces.map(own => are_first(own))
    var marked = copy columns
    for side, own in firsts {
      for at, is_first in own { marked[side][at].starts_page = is_first }
    }

    for band in book.bands {
      Link { left, right, .. } = links[band.link]
      if not firsts[0][left] { marked[1][right].starts_page = false }
      if not firsts[1][right] { marked[0][left].starts_page = false }
    }

    expect level.paginate(marked, links, 8) == book
    if marked.any(blocks => blocks[1..].any(block => block.starts_page)) { books += 1 }
  }

  expect books > 100
}

// Two or three columns with six blocks between them, for pages 10 high.
fn tiny_sample(seed: u64) -> Sample {
  var rng = random.new(seed), links = List<Link>()
  count = 2 + rng.below(2)
  size = 6 / count
  columns = List.filled_by(count, _ => List.filled_by(size, _ => Block {
    height: rng.below(7) + rng.below(4) / 3 * rng.below(12),
    gap: rng.below(3),
    stretch: rng.below(4),
    line_height: rng.below(4),
  }))

  for _ in 0..4 {
    links.push(Link { column: rng.below(count - 1), left: rng.below(size), right: rng.below(size) })
  }

  Sample { columns, links }
}

test "no way to break the pages starts any block earlier, and there's none if the call fails" {
  has_marks = each(false, true)
  var laid_out = 0, refused = 0
  for seed in 0..u64(400) {
    tiny = tiny_sample(seed)
    Sample { columns, links } = if has_marks { tiny.with_marks(seed) } else { tiny }
    kept = kept_links(level.pad(columns, links), links)
    ways = page_model.ways_to_break(columns.map(blocks => blocks.size), 4)
    allowed = ways.filter(way => page_model.allows(columns, kept, way, 10))
    book = level.paginate(columns, links, 10) catch :does_not_fit(_) {
      expect allowed.is_empty()
      refused += 1
      continue
    }

    pages = book.pieces.map(blocks => blocks.map(own => own[0].page))
    expect page_model.allows(columns, kept, pages, 10)
    for way in allowed {
      for at, page in way.flatten() { expect pages.flatten()[at] <= page }
    }

    if book.page_count > 1 { laid_out += 1 }
  }

  expect laid_out > 100 and refused > 100
}
