// Keeps matching passages of two or more columns level, by inserting space for print or by mapping
// scroll positions for screens.

pub module

import ./core/book
import ./core/chains
import ./core/cutting
import ./core/input
import ./core/layout
import ./core/padding
import ./core/scrolling

pub type Length = input.Length
pub type Weight = input.Weight
pub type PageHeight = input.PageHeight
pub type Block = input.Block
pub type Link = input.Link
pub type Problem = input.Problem
pub type BlockId = input.BlockId
pub type Layout = layout.Layout
pub type Band = layout.Band
pub type Span = layout.Span
pub type Discard = layout.Discard
pub type Reason = layout.Reason
pub type Book = book.Book
pub type Piece = cutting.Piece
pub type PageBand = book.PageBand
pub type Viewport = scrolling.Viewport
pub type ScrollMap = scrolling.ScrollMap

// Lays the columns out for print. It keeps the heaviest links that don't cross, and pads the gaps
// so that the two blocks of each start at the same height, with no column longer than it has to be.
// Closed gaps win over links. With more than two columns, the kept links may then not be the
// heaviest that the gaps allow, as README.md explains.
pub fn pad(columns: [List<Block>], links: [Link]) -> Layout fails Problem {
  claim succeeds == input.is_valid(columns, links)
  claim if succeeds { padding.are_stacked(columns, result.tops) }
  claim if succeeds { result.has_true_height(columns) }
  claim if succeeds {
    result.accounts_for(links) and result.has_true_bands(columns, links)
  }

  claim if succeeds {
    chains.are_apart(links, result.kept()) and result.has_true_reasons(links)
  }

  claim if succeeds {
    result.bands.all(band => padding.is_level(links[band.link], result.tops))
  }

  claim if succeeds {
    every each in result.discarded {
      if each.reason is :no_room {
        padding.has_no_room(columns, links, result.kept(), links[each.link])
      }
    }
  }

  claim if succeeds and input.are_open(columns) { result.keeps_the_heaviest(links) }
  claim if succeeds and columns.size == 2 {
    padding.is_heaviest_allowed(columns, links, result.kept())
  }

  input.check(columns, links)
  padding.lay_out(columns, links)
}

// Lays the columns out on pages, with just the links that `pad` keeps. Each block starts on the
// earliest page that it can, and is cut between its lines if the rest doesn't fit. A block that's
// marked `starts_page`, or that kept links join to one, is the first thing in its column on its
// page. No link is discarded and no closed gap is broken, so it fails if they hold too much
// together, or hold a marked block on the page of the one above.
pub fn paginate(columns: [List<Block>], links: [Link], page_height: PageHeight) -> Book
    fails Problem {
  claim (succeeds or fails Problem.does_not_fit(_) or fails Problem.too_many_pages)
    == input.is_valid(columns, links)
  claim if succeeds { result.has_links_of(pad(columns, links)) }
  claim if succeeds { result.has_level_bands(links) }
  claim if succeeds { result.has_flowed(columns, page_height) }
  claim if succeeds { result.keeps_marks(columns, links) }
  claim if succeeds { result.page_count <= 1_000_000 }

  book.bind(columns, links, pad(columns, links), page_height)
}

// Returns a mapping that lets the columns scroll together on a screen, with no padding. It keeps
// the heaviest links that don't cross, whatever the gaps allow.
pub fn scroll(columns: [List<Block>], links: [Link], viewport: Viewport) -> ScrollMap
    fails Problem {
  claim succeeds == input.is_valid(columns, links)
  claim if succeeds {
    result.layout.accounts_for(links) and result.layout.has_true_bands(columns, links)
  }

  claim if succeeds {
    chains.are_apart(links, result.layout.kept()) and result.layout.has_true_reasons(links)
  }

  claim if succeeds { result.layout.keeps_the_heaviest(links) }
  claim if succeeds { scrolling.are_unpadded(columns, result.layout.tops) }
  claim if succeeds { result.layout.has_true_height(columns) }
  claim if succeeds { scrolling.are_ends(columns, viewport, result.ends) }
  claim if succeeds {
    every band in result.layout.bands { result.keeps_level(links[band.link], viewport) }
  }

  input.check(columns, links)
  scrolling.map_columns(columns, links, viewport)
}
