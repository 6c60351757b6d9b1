// Why the links between the feet change nothing for the caller's links, why all the columns end at
// one position, and why linked blocks pass the reading line together.

part of scrolling

// After the caller's links, there's one for each pair of feet, which weighs nothing.
spec fn are_footed(columns: [List<Block>], links: [Link], all_links: [Link]) -> Bool {
  links.all(link => input.names_blocks(link, columns))
    and all_links.size == links.size + max(columns.size - 1, 0)
    and all_links[..links.size] == links
    and every id in links.size..all_links.size {
      link = all_links[id]
      link.column == id - links.size
        and link.weight == 0
        and link.left == columns[link.column].size
        and link.right == columns[link.column + 1].size
    }
}

proof fn feet_change_nothing(
  columns: [List<Block>],
  links: [Link],
  all_links: [Link],
  kept: [Size],
) {
  require are_footed(columns, links, all_links), kept.all(id => id < all_links.size)
  require chains.is_heaviest(all_links, kept), chains.is_full(all_links, kept)

  spec own = kept.filter(id => id < links.size)
  claim chains.is_heaviest(links, own) and chains.is_full(links, own)

  prove every column: Int {
    chains.none_outweighs(links, column, chains.weight_in(links, own, column))
  } by {
    feet_weigh_nothing(columns, links, all_links, kept, column)
  }
}

proof fn feet_weigh_nothing(
  columns: [List<Block>],
  links: [Link],
  all_links: [Link],
  ids: [Size],
  column: Int,
) {
  require are_footed(columns, links, all_links)
  decreases ids.size
  claim chains.weight_in(all_links, ids, column) == chains.weight_in(links, ids, column)
  claim chains.weight_in(links, ids, column)
    == chains.weight_in(links, ids.filter(id => id < links.size), column)

  if ids.size > 0 {
    feet_weigh_nothing(columns, links, all_links, ids[..ids.size - 1], column)
  }
}

// The feet of the columns up to this one are anchors at one position, unless it's the first.
spec fn end_together(sheet: Sheet, positions: [Int?], last: Int) -> Bool {
  positions.size == sheet.count() and last < sheet.heads.size and every column in 1..last + 1 {
    positions[sheet.end_of(column) - 1] is some(foot) and positions[sheet.end_of(0) - 1] == foot
  }
}

// Nothing is in the way of a link between feet, so it's kept.
proof fn feet_are_level(
  sheet: Sheet,
  columns: [List<Block>],
  links: [Link],
  all_links: [Link],
  kept: [Size],
  positions: [Int?],
  last: Int,
) {
  require are_footed(columns, links, all_links), chains.is_full(all_links, kept)
  require pacing.are_in_step(sheet, all_links, kept, positions), sheet.heads.size == columns.size
  require every column, blocks in columns {
    sheet.end_of(column) == sheet.heads[column] + blocks.size + 2
  }

  require last < columns.size
  decreases max(last, 0)
  claim end_together(sheet, positions, last)

  if last > 0 {
    feet_are_level(sheet, columns, links, all_links, kept, positions, last - 1)
    foot_link = links.size + last - 1
    prove every id in kept {
      id == foot_link or not clash(all_links[foot_link], all_links[id])
    }
  }
}

// No node is below this position, with padding or without.
spec fn is_within(sheet: Sheet, positions: [Int?], length: Int) -> Bool {
  length >= 0 and positions.size == sheet.count() and every node, position in positions {
    sheet.top_of(node) <= length and (position else 0) <= length
  }
}

// The column's foot is at this position, unless none of its blocks has one.
spec fn ends_at(sheet: Sheet, positions: [Int?], column: Int, length: Int) -> Bool {
  positions.get(sheet.end_of(column) - 1) == some(some(length)) or sheet.has_only_heads(positions)
}

// The column has a node for each of these tops, at its offset, and a foot at its end.
spec fn has_offsets(sheet: Sheet, column: Int, tops: [Int], end: Int, viewport: Viewport) -> Bool {
  0 <= column < sheet.heads.size
    and sheet.end_of(column) == sheet.heads[column] + tops.size + 2
    and sheet.top_of(sheet.end_of(column) - 1) == end
    and every at, top in tops {
      sheet.top_of(sheet.heads[column] + 1 + at) == min(max(top - viewport.reading_line, 0), end)
    }
}

// The track has a stop for each anchor of the column that's before its end.
spec fn has_stops(sheet: Sheet, positions: [Int?], column: Int, own: Track) -> Bool {
  0 <= column < sheet.heads.size
    and positions.size == sheet.count()
    and every node in sheet.heads[column] + 1..sheet.end_of(column) - 1 {
      offset = sheet.top_of(node)
      if positions[node] is some(position) and offset < own.last_offset() {
        own.passes(position, offset)
          and (own.arrives(position, offset) or sheet.top_of(node - 1) == offset)
      }
    }
}

proof fn links_meet(
  map: ScrollMap,
  sheet: Sheet,
  positions: [Int?],
  links: [Link],
  kept: [Size],
  viewport: Viewport,
) {
  require pacing.are_in_step(sheet, links, kept, positions)
  require every column in 0..sheet.heads.size { is_mapped(map, sheet, positions, column, viewport) }
  claim every id in kept { map.keeps_level(links[id], viewport) } by {
    link = links[id]
    if map.offset_for(link.column, link.left, viewport) is not none
        and map.offset_for(link.column + 1, link.right, viewport) is not none {
      meet(map, sheet, positions, link.column, link.left, link.column + 1, link.right, viewport)
      meet(map, sheet, positions, link.column + 1, link.right, link.column, link.left, viewport)
    }
  }
}

// Two blocks that have one position are on the reading line together.
proof fn meet(
  map: ScrollMap,
  sheet: Sheet,
  positions: [Int?],
  column: Int,
  block: Int,
  other: Int,
  partner: Int,
  viewport: Viewport,
) {
  require is_mapped(map, sheet, positions, column, viewport)
  require is_mapped(map, sheet, positions, other, viewport)
  require 0 <= block < map.layout.tops[column].size, 0 <= partner < map.layout.tops[other].size
  require positions[sheet.heads[column] + 1 + block] is not none
  require positions[sheet.heads[column] + 1 + block] == positions[sheet.heads[other] + 1 + partner]
  claim map.brings(column, block, other, partner, viewport)

  (node, partner_node) = (sheet.heads[column] + 1 + block, sheet.heads[other] + 1 + partner)
  position = positions[node] else 0
  if map.tracks[column].passes(position, sheet.top_of(node)) {
    track.keeps_its_stops(map.tracks[column], position, sheet.top_of(node))
    track.keeps_its_stops(map.tracks[other], position, sheet.top_of(partner_node))
  }
}

spec fn is_mapped(
  map: ScrollMap,
  sheet: Sheet,
  positions: [Int?],
  column: Int,
  viewport: Viewport,
) -> Bool {
  0 <= column < map.ends.size == map.layout.tops.size
    and has_offsets(sheet, column, map.layout.tops[column], map.ends[column], viewport)
    and has_stops(sheet, positions, column, map.tracks[column])
}
