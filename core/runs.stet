// Pads each page as if it were a strip.
//
// A run is what one column has on one page. All the runs are padded together, as the columns of
// one wide strip. No link joins one page's runs to another's, so each page comes out as it would
// alone, and a page on which no block starts costs nothing.

import ./cutting { Place }
import ./galley { Galley }
import ./input { Block, Link, PageHeight }
import ./padding

// `first` is the number in its column of the block that's at `blocks[0]`, and `tops` has the
// highest that each can be.
data Run { page: Int, column: Size, first: Size, blocks: List<Block>, tops: List<Int> }

// Returns where each block starts once its page is padded. `earliest` has the kept links level.
pub fn pad_pages(
  galley: Galley,
  earliest: [List<Place>],
  page_height: PageHeight,
) -> List<List<Place>> {
  var runs = List<Run>()
  for column, blocks in galley.columns {
    runs.append(split(column, blocks, earliest[column], page_height))
  }

  runs.sort_by(run => run.page)

  // This is the run that each block starts in. A later run may have its continuation.
  var homes = galley.columns.map(_ => List<Size>())
  for home, run in runs { homes[run.column].grow_to(run.first + run.blocks.size, home) }

  // A link's two blocks are on one page, so their runs are neighbors.
  within = galley.kept.map(link => {
    home = homes[link.column][link.left]
    Link {
      column: home,
      left: link.left - runs[home].first,
      right: link.right - runs[home + 1].first,
    }
  })

  tops = padding.pad_from(runs.map(run => run.blocks), within, runs.map(run => run.tops))
  homes.map(own => List.filled_by(own.size, at => {
    run = runs[own[at]]
    Place { page: run.page, top: tops[own[at]][at - run.first] }
  }))
}

// A block that's cut keeps its whole height in the run that it starts in, since nothing is below
// it.
fn split(column: Size, blocks: [Block], starts: [Place], page_height: PageHeight) -> List<Run> {
  var runs = List<Run>(), end = Place { page: 0, top: 0 }
  for at, start in starts {
    var block = blocks[at]
    if runs.last()?.page != start.page {
      var run = Run { page: start.page, column, first: at, blocks: [], tops: [] }
      if start.page > end.page {
        block.gap = 0
      } else if start.page > 0 {
        // The page opens with the continuation of the block above.
        run = Run {
          ..run,
          first: at - 1,
          blocks: [Block { height: end.top, stretch: 0 }],
          tops: [0],
        }
      }

      runs.push(run)
    }

    edit current = runs[runs.size - 1]
    current.blocks.push(block)
    current.tops.push(start.top)
    end = cutting.end(block, start, page_height)
  }

  runs
}
