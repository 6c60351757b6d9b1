// Lays columns out on pages.

import ./breaks
import ./cutting { Piece, Place }
import ./input { Block, Link, PageHeight, Problem }
import ./layout { Discard, Layout, Span }
import ./runs

const max_pages = 1_000_000

// The connector for a kept link, as in a strip. It covers the first piece of each of its blocks.
pub data PageBand { link: Size, column: Int, page: Int, left: Span, right: Span }

// `pieces[column][block]` has a block's pieces in order, and there's always at least one. Bands and
// discarded links are in the order of the caller's list.
pub data Book {
  page_count: Int,
  pieces: List<List<List<Piece>>>,
  bands: List<PageBand>,
  discarded: List<Discard>,
}

// `strip` is the layout of these columns and links without pages.
pub fn bind(columns: [List<Block>], links: [Link], strip: Layout, page_height: PageHeight) -> Book
    fails Problem {
  proved require input.is_valid(columns, links), strip.has_true_bands(columns, links)

  earliest = breaks.earliest_starts(columns, links, strip, page_height)
  page_count = count_pages(columns, earliest, page_height)
  if page_count > max_pages { fail :too_many_pages }

  kept = strip.bands.map(band => links[band.link])
  starts = runs.pad_pages(columns, kept, earliest, page_height)
  pieces = List.filled_by(columns.size, column => {
    cut_column(columns[column], starts[column], page_height)
  })

  bands = strip.bands.map(band => band_for(band.link, links[band.link], pieces))
  Book { page_count, pieces, bands, discarded: strip.discarded }
}

fn count_pages(columns: [List<Block>], starts: [List<Place>], page_height: PageHeight) -> Int {
  var count = 0
  for column, blocks in columns {
    last = blocks.last() else continue
    count = max(count, cutting.end(last, starts[column][blocks.size - 1], page_height).page + 1)
  }

  count
}

fn cut_column(blocks: [Block], starts: [Place], page_height: PageHeight) -> List<List<Piece>> {
  List.filled_by(blocks.size, at => cutting.cut(blocks[at], starts[at], page_height))
}

fn band_for(id: Size, link: Link, pieces: [List<List<Piece>>]) -> PageBand {
  (left, right) = (pieces[link.column][link.left][0], pieces[link.column + 1][link.right][0])
  PageBand { link: id, column: link.column, page: left.page, left: span(left), right: span(right) }
}

fn span(piece: Piece) -> Span { Span { top: piece.top, bottom: piece.top + piece.height } }
