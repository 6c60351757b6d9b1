// What the pages need to know about a document and its strip.

import ./chains
import ./input { Block, BlockId, Link }
import ./layout { Layout }
import ./marks

// `kept` and `tops` are the strip's links and tops. `marked` says which blocks have to start a
// page, by their own marks or through kept links.
pub data Galley {
  columns: [List<Block>],
  kept: List<Link>,
  tops: [List<Int>],
  marked: List<List<Bool>>,
}

pub spec fn Galley.is_valid(self) -> Bool { @kept.all(link => input.names_blocks(link, @columns)) }

// `strip` is the layout of these columns and links without pages.
pub fn Galley.new(columns: [List<Block>], links: [Link], strip: Layout) -> Galley {
  proved require input.is_valid(columns, links), chains.are_apart(links, strip.kept())
  claim result.is_valid() and result.kept == strip.bands.map(band => links[band.link])
  claim every path: List<BlockId> {
    if marks.leads_from_mark(columns, result.kept, path) {
      path.all(id => marks.has(result.marked, id.column, id.block))
    }
  }

  kept = strip.bands.map(band => links[band.link])
  marked = marks.pass_on(columns, kept)
  Galley { columns, kept, tops: strip.tops, marked }
}
