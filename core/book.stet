// Lays columns out on pages.

import ./breaks
import ./chains
import ./cutting { Piece, Place }
import ./flow
import ./galley { Galley }
import ./input { Block, BlockId, Link, PageHeight, Problem }
import ./layout { Discard, Layout, Span }
import ./marks
import ./runs

const max_pages = 1_000_000

// The connector for a kept link, as in a strip. It covers the first piece of each of its blocks.
pub data PageBand { link: Size, column: Int, page: Int, left: Span, right: Span }

// `pieces[column][block]` has a block's pieces in order, and there's always at least one. Bands and
// discarded links are in the order of the caller's list.
pub data Book {
  page_count: Int,
  pieces: List<List<List<Piece>>>,
  bands: List<PageBand>,
  discarded: List<Discard>,
}

// Every column's pieces are as `flow` describes, and are on the book's pages.
pub spec fn Book.has_flowed(self, columns: [List<Block>], page_height: Int) -> Bool {
  @pieces.size == columns.size and every column, blocks in columns {
    flow.is_flowed(blocks, @pieces[column], page_height)
      and flow.are_in_order(@pieces[column])
      and @pieces[column].all(own => own.all(piece => piece.page < @page_count))
  }
}

// It has the strip's kept and discarded links, in the same order.
pub spec fn Book.has_links_of(self, strip: Layout) -> Bool {
  @bands.map(band => band.link) == strip.kept() and @discarded == strip.discarded
}

// Each band covers the first pieces of its link's two blocks, which start level on its page.
pub spec fn Book.has_level_bands(self, links: [Link]) -> Bool {
  every band in @bands {
    links.get(band.link) is some(link)
      and band.column == link.column
      and @is_first_piece(link.column, link.left, band.page, band.left)
      and @is_first_piece(link.column + 1, link.right, band.page, band.right)
      and band.left.top == band.right.top
  }
}

spec fn Book.is_first_piece(self, column: Int, block: Int, page: Int, side: Span) -> Bool {
  @pieces.get(column) is some(blocks)
    and blocks.get(block) is some(own)
    and own.first() is some(piece)
    and piece.page == page
    and piece.top == side.top
    and piece.top + piece.height == side.bottom
}

// A marked block, and every block that kept links join to it, has nothing of its own column above
// it on the page where it starts.
pub spec fn Book.keeps_marks(self, columns: [List<Block>], links: [Link]) -> Bool {
  @bands.all(band => band.link < links.size) and every path: List<BlockId> {
    if marks.leads_from_mark(columns, @bands.map(band => links[band.link]), path) {
      path.all(id => @pieces.get(id.column) is some(own) and flow.is_first_on_page(own, id.block))
    }
  }
}

// `strip` is the layout of these columns and links without pages.
pub fn bind(columns: [List<Block>], links: [Link], strip: Layout, page_height: PageHeight) -> Book
    fails Problem {
  proved require input.is_valid(columns, links), strip.has_true_bands(columns, links)
  proved require chains.are_apart(links, strip.kept())
  claim if fails {
    fails Problem.does_not_fit(_) or fails Problem.too_many_pages
  }

  claim if succeeds { result.has_links_of(strip) and result.has_level_bands(links) }
  claim if succeeds { result.keeps_marks(columns, links) }
  claim if succeeds {
    result.has_flowed(columns, page_height) and result.page_count <= 1_000_000
  }

  galley = Galley(columns, links, strip)
  earliest = breaks.earliest_starts(galley, page_height)
  page_count = count_pages(columns, earliest, page_height)
  if page_count > max_pages { fail :too_many_pages }

  starts = runs.pad_pages(galley, earliest, page_height)

  // The search for the starts isn't proved, so what's made from them is checked.
  var pieces = List<List<List<Piece>>>()
  for column, blocks in columns {
    invariant pieces.size == column
    invariant every done in 0..column { flow.keeps_marks(galley.marked[done], pieces[done]) }

    pieces.push(cut_column(blocks, galley.marked[column], starts[column], page_height, page_count))
  }

  bands = strip.bands.map(band => band_for(band.link, links[band.link], pieces))

  // Marks were passed along the links that the book reports. The proof is far slower without this.
  prove bands.map(band => links[band.link]) == galley.kept
  Book { page_count, pieces, bands, discarded: strip.discarded }
}

fn count_pages(columns: [List<Block>], starts: [List<Place>], page_height: PageHeight) -> Int {
  var count = 0
  for column, blocks in columns {
    last = blocks.last() else continue
    count = max(count, cutting.end(last, starts[column][blocks.size - 1], page_height).page + 1)
  }

  count
}

fn cut_column(
  blocks: [Block],
  marked: [Bool],
  starts: [Place],
  page_height: PageHeight,
  page_count: Int,
) -> List<List<Piece>> {
  claim flow.is_flowed(blocks, result, page_height) and flow.are_in_order(result)
  claim result.all(own => own.all(piece => piece.page < page_count))
  claim flow.keeps_marks(marked, result)

  var pieces = List<List<Piece>>()
  for at, block in blocks { pieces.push(cutting.cut(block, starts[at], page_height)) }
  if not flow.check(blocks, pieces, page_height) { panic("blocks follow as their gaps allow") }
  if pieces.any(own => own[0].page + own.size > page_count) { panic("padding adds no page") }
  proof flow.never_overlaps(blocks, pieces, page_height)
  if not flow.check_marks(marked, pieces) { panic("a marked block is first on its page") }
  pieces
}

fn band_for(id: Size, link: Link, pieces: [List<List<Piece>>]) -> PageBand {
  (left, right) = (pieces[link.column][link.left][0], pieces[link.column + 1][link.right][0])
  if left.page != right.page or left.top != right.top { panic("linked blocks start level") }
  PageBand { link: id, column: link.column, page: left.page, left: span(left), right: span(right) }
}

fn span(piece: Piece) -> Span { Span { top: piece.top, bottom: piece.top + piece.height } }
