// What a caller gets back: where the blocks are, and what became of each link.

import ./chains
import ./input { Block, Link, clash }

pub data Span { top: Int, bottom: Int }

// The connector for a kept link, from its block in `column` to its block in the next one. `link` is
// its position in the caller's list.
pub data Band { link: Size, column: Int, left: Span, right: Span }

// crosses and shares_block hold the position of a kept link that's in the way. no_room means that
// leveling the link would take padding in a gap that allows none.
pub type Reason = crosses(Size) | shares_block(Size) | no_room

Reason is Shown {
  fn text(self) -> Text {
    match self {
      :crosses(other) => "it crosses link {other}"
      :shares_block(other) => "it shares a block with link {other}"
      :no_room => "it needs padding in a gap that allows none"
    }
  }
}

pub data Discard { link: Size, reason: Reason }

// `tops[column][block]` is where a block starts, and `height` is where the longest column ends.
// Bands and discarded links are in the order of the caller's list.
pub data Layout { tops: List<List<Int>>, height: Int, bands: List<Band>, discarded: List<Discard> }

// The links that have bands.
pub spec fn Layout.kept(self) -> [Size] { @bands.map(band => band.link) }

// No links that don't cross weigh more, and a link is only discarded for one that's in its way.
pub spec fn Layout.keeps_the_heaviest(self, links: [Link]) -> Bool {
  chains.is_heaviest(links, @kept()) and @discarded.all(each => each.reason is not :no_room)
}

// The link that a reason names is kept, and really crosses the discarded one or shares its block.
// If the reason is no_room, no kept link does either.
pub spec fn Layout.has_true_reasons(self, links: [Link]) -> Bool {
  every each in @discarded {
    each.link < links.size and is_true(each.reason, links[each.link], links, @kept())
  }
}

spec fn is_true(reason: Reason, link: Link, links: [Link], kept: [Size]) -> Bool {
  match reason {
    :crosses(id) => kept.has(id) and links.get(id) is some(other) and do_cross(link, other)
    :shares_block(id) => kept.has(id) and links.get(id) is some(other) and share_block(link, other)
    :no_room => kept.all(id => links.get(id) is some(other) and not clash(link, other))
  }
}

spec fn do_cross(a: Link, b: Link) -> Bool {
  a.column == b.column
    and ((a.left < b.left and a.right > b.right) or (a.left > b.left and a.right < b.right))
}

spec fn share_block(a: Link, b: Link) -> Bool {
  a.column == b.column and (a.left == b.left or a.right == b.right)
}

// Each link has one band or is discarded once, and nothing else is listed.
pub spec fn Layout.accounts_for(self, links: [Link]) -> Bool {
  every id: Int {
    @bands.count(band => band.link == id) + @discarded.count(each => each.link == id)
      == if 0 <= id < links.size { 1 } else { 0 }
  }
}

// Each band covers the two blocks that its link names.
pub spec fn Layout.has_true_bands(self, columns: [List<Block>], links: [Link]) -> Bool {
  every band in @bands {
    band.link < links.size and band.fits(columns, @tops, links[band.link])
  }
}

spec fn Band.fits(self, columns: [List<Block>], tops: [List<Int>], link: Link) -> Bool {
  @column == link.column
    and @left.covers(columns, tops, link.column, link.left)
    and @right.covers(columns, tops, link.column + 1, link.right)
}

spec fn Span.covers(
  self,
  columns: [List<Block>],
  tops: [List<Int>],
  column: Int,
  block: Int,
) -> Bool {
  0 <= column < min(columns.size, tops.size)
    and 0 <= block < min(columns[column].size, tops[column].size)
    and @top == tops[column][block]
    and @bottom - @top == columns[column][block].height
}

// No column ends below `height`, and one ends there unless it's 0.
pub spec fn Layout.has_true_height(self, columns: [List<Block>]) -> Bool {
  @tops.size == columns.size
    and (every column, blocks in columns { end_of(blocks, @tops[column]) <= @height })
    and (@height == 0 or any column, blocks in columns { end_of(blocks, @tops[column]) == @height })
}

spec fn end_of(blocks: [Block], tops: [Int]) -> Int {
  if blocks.last() is some(block) and tops.last() is some(top) { top + block.height } else { 0 }
}

// `kept` is a chain, and any other link that it isn't in the way of had no room.
pub fn describe(
  columns: [List<Block>],
  links: [Link],
  kept: [Size],
  take tops: List<List<Int>>,
) -> Layout {
  proved require chains.is_chain(links, kept), tops.size == columns.size
  proved require every column, blocks in columns { tops[column].size == blocks.size }
  claim result.tops == old tops
  claim result.kept().all(id => kept.has(id)) and kept.all(id => result.kept().has(id))
  claim chains.are_apart(links, result.kept())
  claim result.has_true_reasons(links)
  claim result.accounts_for(links)
  claim result.has_true_bands(columns, links) and result.has_true_height(columns)

  var is_kept = List.filled(links.size, false)
  for at, id in kept {
    invariant every each in 0..links.size { is_kept[each] == kept[..at].has(each) }

    is_kept[id] = true
  }

  var bands = List<Band>(), discarded = List<Discard>()
  for id, link in links {
    spec listed = bands.map(band => band.link)

    invariant listed.all(each => each < id and kept.has(each))
    invariant every each in 0..id { not kept.has(each) or listed.has(each) }

    invariant discarded.all(
      each => each.link < id and is_true(each.reason, links[each.link], links, kept)
    )

    if is_kept[id] {
      left = span(columns[link.column], tops[link.column], link.left)
      right = span(columns[link.column + 1], tops[link.column + 1], link.right)
      bands.push(Band { link: id, column: link.column, left, right })
    } else {
      discarded.push(Discard { link: id, reason: reason(links, kept, link) })
    }
  }

  var height = 0
  for column, blocks in columns {
    invariant every done in 0..column { end_of(columns[done], tops[done]) <= height }
    invariant height == 0 or any done in 0..column { end_of(columns[done], tops[done]) == height }

    height = max(height, bottom(blocks, tops[column]))
  }

  Layout { tops, height, bands, discarded }
}

// Where a column ends.
pub fn bottom(blocks: [Block], tops: [Int]) -> Int {
  if blocks.is_empty() { 0 } else { span(blocks, tops, blocks.size - 1).bottom }
}

fn span(blocks: [Block], tops: [Int], block: Int) -> Span {
  Span { top: tops[block], bottom: tops[block] + blocks[block].height }
}

fn reason(links: [Link], kept: [Size], link: Link) -> Reason {
  proved require chains.is_chain(links, kept)
  claim is_true(result, link, links, kept)

  id = chains.rival(links, kept, link) else return :no_room
  rival = links[id]
  if rival.left == link.left or rival.right == link.right {
    :shares_block(id)
  } else {
    :crosses(id)
  }
}
