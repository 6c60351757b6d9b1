// Lays columns out for print.

import ./chains
import ./easing
import ./input { Block, Link }
import ./layout { Layout }
import ./leveling
import ./sheet { Sheet }
import ./spread

// Every column has its blocks in order, with padding only in the gaps that allow it.
pub spec fn are_stacked(columns: [List<Block>], tops: [List<Int>]) -> Bool {
  tops.size == columns.size
    and every column in 0..columns.size { spread.is_stacked(columns[column], tops[column]) }
}

pub fn lay_out(columns: [List<Block>], links: [Link]) -> Layout {
  proved require input.is_valid(columns, links)
  claim are_stacked(columns, result.tops)
  claim result.accounts_for(links) and result.has_true_bands(columns, links)
  claim chains.are_apart(links, result.kept()) and result.has_true_reasons(links)
  claim every band in result.bands { band.left.top == band.right.top }

  sheet = Sheet(columns)
  leveled = leveling.level(sheet, links)
  anchors = easing.ease(sheet, links, leveled)
  var tops = List<List<Int>>()
  for column, blocks in columns {
    invariant are_stacked(columns[..column], tops)
    invariant every done in 0..column { has_anchors(sheet, anchors, done, tops[done]) }

    tops.push(place_column(sheet, anchors, column, blocks))
  }

  prove every id in leveled.kept {
    link = links[id]
    tops[link.column][link.left] == tops[link.column + 1][link.right]
  }

  layout.describe(columns, links, leveled.kept, tops)
}

fn place_column(sheet: Sheet, anchors: [Int?], column: Int, blocks: [Block]) -> List<Int> {
  proved require sheet.fits(anchors), sheet.has_column(column, blocks)
  claim spread.is_stacked(blocks, result) and has_anchors(sheet, anchors, column, result)

  spread.place(blocks, anchors[sheet.node(column, 0)..sheet.end(column)])
}

// Each block of the column that's an anchor starts where that is.
spec fn has_anchors(sheet: Sheet, anchors: [Int?], column: Int, tops: [Int]) -> Bool {
  0 <= column < sheet.heads.size and every at, top in tops {
    anchors.get(sheet.heads[column] + 1 + at) is some(anchor) and (anchor is none or anchor == top)
  }
}
