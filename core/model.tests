// Slow, plain versions of the rules, for the tests to compare with. They call none of the code.

import ./input { Block, Link }

// Whether two links cross, or need one block to be level with two.
pub fn clash(a: Link, b: Link) -> Bool {
  a.column == b.column and (a.left - b.left) * (a.right - b.right) <= 0
}

// Tries each link both in and out.
pub fn greatest_weight(links: [Link]) -> Int {
  first = links.first() else return 0
  others = links[1..]
  with_first = first.weight + greatest_weight(others.filter(other => not clash(first, other)))
  max(with_first, greatest_weight(others))
}

// The highest that each block can start with all these links level, or none if they can't all be.
// It starts every block at 0, and moves blocks down for as long as a rule is broken.
pub fn highest_tops(columns: [List<Block>], links: [Link]) -> List<List<Int>>? {
  var tops = columns.map(blocks => blocks.map(_ => 0))

  // If there's an answer, each pass settles at least one more block.
  for _ in 0..columns.sum(blocks => blocks.size) + 2 {
    before = copy tops
    for column, blocks in columns {
      edit own = tops[column]
      for at, block in blocks {
        step = block.gap + if at == 0 { 0 } else { blocks[at - 1].height }
        own[at] = max(own[at], step + if at == 0 { 0 } else { own[at - 1] })
        if block.stretch > 0 { continue }
        if at > 0 { own[at - 1] = own[at] - step } else if own[0] > step { return none }
      }
    }

    for link in links {
      top = max(tops[link.column][link.left], tops[link.column + 1][link.right])
      tops[link.column][link.left] = top
      tops[link.column + 1][link.right] = top
    }

    if tops == before { return tops }
  }

  none
}

// The heaviest set of these links that don't clash, with ties settled as NOTES.md says.
fn best_set(links: [Link], ids: [Size]) -> List<Size> {
  from_top = ids.sorted_by(id => (links[id].left, links[id].right, id))
  var best = List<Size>()
  for _, pair in from_top.group_by(id => links[id].column) { best.append(best_of(links, pair)) }
  best
}

// Tries the highest link both in and out, and keeps it unless that's worse.
fn best_of(links: [Link], from_top: [Size]) -> List<Size> {
  first = from_top.first() else return []
  others = from_top[1..]
  with_first = [first] + best_of(links, others.filter(id => not clash(links[first], links[id])))
  without = best_of(links, others)
  if worth(links, without) > worth(links, with_first) { without } else { with_first }
}

// For each pair of columns, the set that it would keep if they were the only two.
pub fn best_allowed_sets(columns: [List<Block>], links: [Link]) -> List<Size> {
  ids = List<Size>.filled_by(links.size, id => id)
  from_top = ids.sorted_by(id => (links[id].left, links[id].right, id))
  var best = List<Size>()
  for _, pair in from_top.group_by(id => links[id].column) {
    best.append(best_allowed(columns, links, [], pair))
  }

  best
}

// Tries every way to add some of these links to the chosen ones, with the higher ones in first.
fn best_allowed(
  columns: [List<Block>],
  links: [Link],
  chosen: [Size],
  from_top: [Size],
) -> List<Size> {
  first = from_top.first() else return chosen
  without = best_allowed(columns, links, chosen, from_top[1..])
  more = chosen + [first]
  if chosen.any(id => clash(links[id], links[first])) { return without }
  if highest_tops(columns, more.map(id => links[id])) is none { return without }
  with_first = best_allowed(columns, links, more, from_top[1..])
  if worth(links, without) > worth(links, with_first) { without } else { with_first }
}

fn worth(links: [Link], ids: [Size]) -> (Int, Int) { (ids.sum(id => links[id].weight), ids.size) }

// Whether print keeps just these links if it gives them their turns as NOTES.md says. That leaves a
// choice between links of one weight if neither is above the other, so either may go first.
pub fn may_keep(columns: [List<Block>], links: [Link], kept: [Size]) -> Bool {
  var leveled = List<Link>(), pending = List<Size>.filled_by(links.size, id => id)
  var offered = best_allowed_sets(columns, links)
  while not pending.is_empty() {
    pending.retain(id => not offered.has(id))
    while not offered.is_empty() {
      next = offered.find_where(id => {
        not offered.any(other => goes_before(links[other], links[id]))
          and kept.has(id) == (highest_tops(columns, leveled + [links[id]]) is not none)
      })

      id = offered.remove(next else return false)
      if kept.has(id) { leveled.push(links[id]) }
    }

    pending.retain(id => {
      pair = leveled.filter(link => link.column == links[id].column)
      not pair.any(link => clash(link, links[id]))
        and highest_tops(columns, pair + [links[id]]) is not none
    })

    offered = best_set(links, pending)
  }

  leveled.size == kept.size
}

fn goes_before(a: Link, b: Link) -> Bool {
  is_higher = (a.column == b.column and a.left < b.left)
    or (a.column + 1 == b.column and a.right < b.left)
    or (a.column == b.column + 1 and a.left < b.right)
  a.weight > b.weight or (a.weight == b.weight and is_higher)
}
