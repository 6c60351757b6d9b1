// Why what's true of every placing of the sheet is true of every way to pad the columns.

part of padding

proof fn lacks_room(sheet: Sheet, columns: [List<Block>], links: [Link], kept: [Size], id: Size) {
  require sheet.is_of(columns), links.all(link => input.names_blocks(link, columns))
  require id < links.size, kept.all(each => each < links.size)
  require leveling.has_no_room(sheet, links, kept, id)
  claim has_no_room(columns, links, kept, links[id])

  prove every tops: List<List<Int>> {
    if are_stacked(columns, tops) and kept.all(each => is_level(links[each], tops)) {
      not is_level(links[id], tops)
    }
  } by {
    placing = placing_of(sheet, columns, tops)
    placing_fits(sheet, columns, tops)
    prove leveling.are_level(sheet, links, kept, placing.tops)
  }
}

proof fn no_padding_levels_more(sheet: Sheet, columns: [List<Block>], links: [Link], kept: [Size]) {
  require sheet.is_of(columns), links.all(link => input.names_blocks(link, columns))
  require leveling.none_level_outweighs(sheet, links, chains.weight_in(links, kept, 0))
  claim is_heaviest_allowed(columns, links, kept)

  prove every other: List<Size> {
    every tops: List<List<Int>> {
      if chains.are_apart(links, other)
          and are_stacked(columns, tops)
          and other.all(id => is_level(links[id], tops)) {
        chains.weight_in(links, other, 0) <= chains.weight_in(links, kept, 0)
      }
    }
  } by {
    placing_fits(sheet, columns, tops)
    prove leveling.are_level(sheet, links, other, placing_of(sheet, columns, tops).tops)
  }
}

spec fn placing_of(sheet: Sheet, columns: [List<Block>], tops: [List<Int>]) -> Placing {
  require sheet.is_of(columns), are_stacked(columns, tops)

  Placing {
    tops: range_list(0, sheet.count()).map(node => {
      column = sheet.column_of(node)
      some(tops[column].get(node - sheet.heads[column] - 1) else 0)
    }),
  }
}

// Each of these anchors is where the placing has it.
spec fn is_part_of(anchors: [Int?], placing: Placing) -> Bool {
  anchors.size == placing.tops.size
    and every node, top in anchors { top is none or top == placing.tops[node] }
}

proof fn placing_fits(sheet: Sheet, columns: [List<Block>], tops: [List<Int>]) {
  require sheet.is_of(columns), are_stacked(columns, tops)
  claim sheet.fits(placing_of(sheet, columns, tops).tops)

  placing = placing_of(sheet, columns, tops)
  prove every b in 0..sheet.count() {
    every a in 0..b {
      sheet.allows(a, placing.tops[a] else 0, b, placing.tops[b] else 0)
    }
  } by {
    gaps_add_up(sheet, columns, tops, a, b)
  }
}

// What the gaps allow between each node and the next adds up to any two.
proof fn gaps_add_up(sheet: Sheet, columns: [List<Block>], tops: [List<Int>], a: Int, b: Int) {
  require sheet.is_of(columns), are_stacked(columns, tops), 0 <= a < b < sheet.count()
  decreases b

  spec placing = placing_of(sheet, columns, tops)
  claim sheet.allows(a, placing.tops[a] else 0, b, placing.tops[b] else 0)

  if sheet.column_of(a) == sheet.column_of(b) {
    prove sheet.allows(b - 1, placing.tops[b - 1] else 0, b, placing.tops[b] else 0)
    if a < b - 1 { gaps_add_up(sheet, columns, tops, a, b - 1) }
  }
}
