// Why links that don't cross can all be leveled, if every gap allows padding.
//
// They're leveled one at a time. For each, the strip is cut from side to side, just above the block
// that's too high and just below its partner, and without cutting any other link. Then all that's
// below the cut moves down.

part of leveling

proof fn has_room(sheet: Sheet, links: [Link], kept: [Size], id: Size) {
  require sheet.is_open(), links.all(link => sheet.has_link(link))
  require chains.are_apart(links, kept), id < links.size
  claim if are_clear(links, [id], kept) { not has_no_room(sheet, links, kept, id) }

  if are_clear(links, [id], kept) {
    placing = level_placing(sheet, links, kept + [id])
    prove are_level(sheet, links, kept, placing.tops) and is_level(sheet, links, id, placing.tops)
  }
}

spec fn level_placing(sheet: Sheet, links: [Link], ids: [Size]) -> Placing {
  require sheet.is_open(), links.all(link => sheet.has_link(link)), chains.are_apart(links, ids)
  claim are_level(sheet, links, ids, result.tops) and result.tops.all(top => top is not none)

  nodes = range_list(0, sheet.count())
  last = ids.last() else return Placing { tops: nodes.map(node => some(sheet.top_of(node))) }
  (link, others) = (links[last], ids[..ids.size - 1])
  tops = level_placing(sheet, links, others).tops
  step = (tops[sheet.right_of(link)] else 0) - (tops[sheet.left_of(link)] else 0)
  cut = if step > 0 {
    Cut { column: link.column, left: link.left, right: link.right + 1 }
  } else {
    Cut { column: link.column, left: link.left + 1, right: link.right }
  }

  prove every id in others { cut.misses(links, others, links[id]) } by {
    cuts_no_link(links, others, cut, id)
  }

  Placing {
    tops: nodes.map(node => {
      column = sheet.column_of(node)
      moves = node > sheet.heads[column] + cut.at(links, others, column)
      some((tops[node] else 0) + if moves { max(step, -step) } else { 0 })
    }),
  }
}

// It passes just above block `left` of `column`, and block `right` of the next.
spec data Cut { column: Int, left: Int, right: Int }

// The first block of any column that's below the cut. The cut stays just below the links that it
// was below in the column before.
spec fn Cut.at(self, links: [Link], ids: [Size], column: Int) -> Int {
  require ids.all(id => id < links.size)
  decreases max(column - @column, @column - column)
  claim result >= 0

  if column == @column { return max(@left, 0) }
  if column == @column + 1 { return max(@right, 0) }
  if column > @column {
    cut_across(links, ids, column - 1, @at(links, ids, column - 1), rightward: true)
  } else {
    cut_across(links, ids, column, @at(links, ids, column + 1), rightward: false)
  }
}

// Takes a cut above `block` across the links between `column` and the next.
spec fn cut_across(links: [Link], ids: [Size], column: Int, block: Int, rightward: Bool) -> Int {
  require ids.all(id => id < links.size)
  claim result >= 0
  claim every id in ids {
    if links[id].column == column and side(links[id], not rightward) < block {
      side(links[id], rightward) < result
    }
  }

  claim result == 0 or any id in ids {
    links[id].column == column
      and side(links[id], not rightward) < block
      and side(links[id], rightward) + 1 == result
  }

  last = ids.last() else return 0
  link = links[last]
  others = cut_across(links, ids[..ids.size - 1], column, block, rightward)
  is_above = link.column == column and side(link, not rightward) < block
  if is_above { max(others, side(link, rightward) + 1) } else { others }
}

spec fn side(link: Link, is_right: Bool) -> Int {
  if is_right { link.right } else { link.left }
}

spec fn Cut.misses(self, links: [Link], ids: [Size], link: Link) -> Bool {
  require ids.all(id => id < links.size)

  (link.left < @at(links, ids, link.column)) == (link.right < @at(links, ids, link.column + 1))
}

proof fn cuts_no_link(links: [Link], ids: [Size], cut: Cut, id: Size) {
  require chains.are_apart(links, ids), ids.has(id), cut.left >= 0, cut.right >= 0
  require links[id].left >= 0, links[id].right >= 0
  require links[id].column != cut.column
    or (links[id].left < cut.left) == (links[id].right < cut.right)
  claim cut.misses(links, ids, links[id])
}
