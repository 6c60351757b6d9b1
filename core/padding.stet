// Lays columns out for print.

part proofs/padding

import ./chains
import ./easing
import ./input { Block, Link }
import ./layout { Layout }
import ./leveling
import ./sheet { Placing, Sheet, opens_with_its_gaps }
import ./spread

// Every column has its blocks in order, with padding only in the gaps that allow it.
pub spec fn are_stacked(columns: [List<Block>], tops: [List<Int>]) -> Bool {
  tops.size == columns.size
    and every column in 0..columns.size { spread.is_stacked(columns[column], tops[column]) }
}

// The two blocks of this link start at the same height.
pub spec fn is_level(link: Link, tops: [List<Int>]) -> Bool {
  tops.get(link.column) is some(lefts)
    and tops.get(link.column + 1) is some(rights)
    and lefts.get(link.left) is some(top)
    and rights.get(link.right) == top
}

// No padding that the gaps allow would level this link as well as the kept ones.
pub spec fn has_no_room(columns: [List<Block>], links: [Link], kept: [Size], link: Link) -> Bool {
  every tops: List<List<Int>> {
    if are_stacked(columns, tops) and kept.all(id => is_level(links[id], tops)) {
      not is_level(link, tops)
    }
  }
}

// Between the first two columns, no links that don't cross, and that some padding which the gaps
// allow has all level, weigh more than the kept ones.
pub spec fn is_heaviest_allowed(columns: [List<Block>], links: [Link], kept: [Size]) -> Bool {
  every other: List<Size> {
    every tops: List<List<Int>> {
      if chains.are_apart(links, other)
          and are_stacked(columns, tops)
          and other.all(id => is_level(links[id], tops)) {
        chains.weight_in(links, other, 0) <= chains.weight_in(links, kept, 0)
      }
    }
  }
}

pub fn lay_out(columns: [List<Block>], links: [Link]) -> Layout {
  proved require input.is_valid(columns, links)
  claim are_stacked(columns, result.tops) and result.has_true_height(columns)
  claim result.accounts_for(links) and result.has_true_bands(columns, links)
  claim chains.are_apart(links, result.kept()) and result.has_true_reasons(links)
  claim every band in result.bands { band.left.top == band.right.top }
  claim every each in result.discarded {
    if each.reason is :no_room { has_no_room(columns, links, result.kept(), links[each.link]) }
  }

  claim if input.are_open(columns) { result.keeps_the_heaviest(links) }
  claim if columns.size == 2 { is_heaviest_allowed(columns, links, result.kept()) }

  sheet = Sheet(columns)
  leveled = leveling.level(sheet, links)
  tops = place_columns(sheet, columns, easing.ease(sheet, links, leveled.kept, leveled.tops))
  described = layout.describe(columns, links, leveled.kept, tops)
  prove every each in described.discarded {
    if each.reason is :no_room {
      has_no_room(columns, links, described.kept(), links[each.link])
    }
  } by {
    lacks_room(sheet, columns, links, described.kept(), each.link)
  }

  prove if input.are_open(columns) { described.keeps_the_heaviest(links) } by {
    opens_with_its_gaps(sheet, columns)
    chains.stays_heaviest(links, leveled.kept, described.kept())
  }

  prove if columns.size == 2 { is_heaviest_allowed(columns, links, described.kept()) } by {
    chains.a_part_weighs_no_more(links, leveled.kept, described.kept(), 0)
    no_padding_levels_more(sheet, columns, links, described.kept())
  }

  described
}

// Returns the tops that `lay_out` would, for links that can all be kept. `highest` has them level,
// with each block as high as it can be, which saves the search for that.
pub fn pad_from(columns: [List<Block>], links: [Link], highest: [List<Int>]) -> List<List<Int>> {
  require is_padding(columns, links, highest)

  sheet = Sheet(columns)
  spec placing = placing_of(sheet, columns, highest)
  proof placing_fits(sheet, columns, highest)
  var anchors = List<Int?>.filled(sheet.size(), none)
  for head in sheet.heads { anchors[head] = 0 }

  for link in links {
    invariant is_part_of(anchors, placing) and sheet.heads.all(head => anchors[head] == 0)

    (left, right) = sheet.ends(link)
    anchors[left] = highest[link.column][link.left]
    anchors[right] = highest[link.column + 1][link.right]
  }

  all = List<Size>.filled_by(links.size, id => id)
  place_columns(sheet, columns, easing.ease(sheet, links, all, anchors))
}

fn is_padding(columns: [List<Block>], links: [Link], tops: [List<Int>]) -> Bool {
  claim if result {
    are_stacked(columns, tops) and links.all(link => is_level(link, tops))
  }

  if tops.size != columns.size { return false }
  for column, blocks in columns {
    own = tops[column]
    if own.size != blocks.size { return false }
    for at, block in blocks {
      added = own[at] - block.gap - if at == 0 { 0 } else { own[at - 1] + blocks[at - 1].height }
      if added < 0 or (added > 0 and block.stretch == 0) { return false }
    }
  }

  links.all(link => tops[link.column][link.left] == tops[link.column + 1][link.right])
}

fn place_columns(sheet: Sheet, columns: [List<Block>], anchors: [Int?]) -> List<List<Int>> {
  proved require sheet.fits(anchors), sheet.is_of(columns)
  claim are_stacked(columns, result)
  claim every column, tops in result { has_anchors(sheet, anchors, column, tops) }

  var tops = List<List<Int>>()
  for column, blocks in columns { tops.push(place_column(sheet, anchors, column, blocks)) }
  tops
}

fn place_column(sheet: Sheet, anchors: [Int?], column: Int, blocks: [Block]) -> List<Int> {
  proved require sheet.fits(anchors), sheet.has_column(column, blocks)
  claim spread.is_stacked(blocks, result) and has_anchors(sheet, anchors, column, result)

  spread.place(blocks, anchors[sheet.node(column, 0)..sheet.end(column)])
}

// Each block of the column that's an anchor starts where that is.
spec fn has_anchors(sheet: Sheet, anchors: [Int?], column: Int, tops: [Int]) -> Bool {
  0 <= column < sheet.heads.size and every at, top in tops {
    anchors.get(sheet.heads[column] + 1 + at) is some(anchor) and (anchor is none or anchor == top)
  }
}
