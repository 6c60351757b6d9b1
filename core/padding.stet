// Lays columns out for print.

import ./chains
import ./easing
import ./input { Block, Link }
import ./layout { Layout }
import ./leveling
import ./sheet { Sheet }
import ./spread

// Every column has its blocks in order, with padding only in the gaps that allow it.
pub spec fn are_stacked(columns: [List<Block>], tops: [List<Int>]) -> Bool {
  tops.size == columns.size
    and every column in 0..columns.size { spread.is_stacked(columns[column], tops[column]) }
}

pub fn lay_out(columns: [List<Block>], links: [Link]) -> Layout {
  proved require input.is_valid(columns, links)
  claim are_stacked(columns, result.tops)
  claim result.accounts_for(links) and result.has_true_bands(columns, links)
  claim chains.are_apart(links, result.kept()) and result.has_true_reasons(links)
  claim every band in result.bands { band.left.top == band.right.top }

  sheet = Sheet(columns)
  leveled = leveling.level(sheet, links)
  anchors = easing.ease(sheet, links, leveled)
  var tops = List<List<Int>>()
  for column, blocks in columns {
    tops.push(spread.place(blocks, anchors[sheet.node(column, 0)..sheet.end(column)]))
  }

  padded = layout.describe(columns, links, leveled.kept, tops)
  if padded.bands.any(band => band.left.top != band.right.top) { panic("a kept link isn't level") }
  padded
}
