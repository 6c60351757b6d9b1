// Why the links between the feet change nothing for the caller's links.

part of scrolling

// After the caller's links, there's one for each pair of feet, which weighs nothing.
spec fn are_footed(columns: [List<Block>], links: [Link], all_links: [Link]) -> Bool {
  links.all(link => input.names_blocks(link, columns))
    and all_links.size == links.size + max(columns.size - 1, 0)
    and all_links[..links.size] == links
    and every id in links.size..all_links.size {
      link = all_links[id]
      link.column == id - links.size
        and link.weight == 0
        and link.left == columns[link.column].size
        and link.right == columns[link.column + 1].size
    }
}

proof fn feet_change_nothing(
  columns: [List<Block>],
  links: [Link],
  all_links: [Link],
  kept: [Size],
) {
  require are_footed(columns, links, all_links), kept.all(id => id < all_links.size)
  require chains.is_heaviest(all_links, kept), chains.is_full(all_links, kept)

  spec own = kept.filter(id => id < links.size)
  claim chains.is_heaviest(links, own) and chains.is_full(links, own)

  prove every column: Int {
    chains.none_outweighs(links, column, chains.weight_in(links, own, column))
  } by {
    feet_weigh_nothing(columns, links, all_links, kept, column)
    prove chains.none_outweighs(all_links, column, chains.weight_in(links, own, column))
    prove every other: List<Size> {
      if chains.are_apart(links, other) {
        chains.weight_in(links, other, column) <= chains.weight_in(links, own, column)
      }
    } by {
      feet_weigh_nothing(columns, links, all_links, other, column)
      prove chains.are_apart(all_links, other)
    }
  }
}

proof fn feet_weigh_nothing(
  columns: [List<Block>],
  links: [Link],
  all_links: [Link],
  ids: [Size],
  column: Int,
) {
  require are_footed(columns, links, all_links)
  decreases ids.size
  claim chains.weight_in(all_links, ids, column) == chains.weight_in(links, ids, column)
  claim chains.weight_in(links, ids, column)
    == chains.weight_in(links, ids.filter(id => id < links.size), column)

  if ids.size > 0 {
    feet_weigh_nothing(columns, links, all_links, ids[..ids.size - 1], column)
  }
}
