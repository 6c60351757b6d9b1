// Chooses the blocks that set the pace of scrolling, and the shared position of each.
//
// In this sheet, a block's top is its offset, and each column's last node is its foot.

import ./easing
import ./input { Link }
import ./leveling { Leveled }
import ./sheet { Sheet }
import ./springs { absorbs, find_springs, is_moved_from, moved }
import ./tangles

// The node is a foot, or its column can bring it to the reading line before its end.
spec fn is_in_reach(sheet: Sheet, node: Int) -> Bool {
  foot = sheet.end_of(sheet.column_of(node)) - 1
  node == foot or sheet.top_of(node) < sheet.top_of(foot)
}

// The two blocks of a kept link have one position, if both are in reach.
pub spec fn are_in_step(sheet: Sheet, links: [Link], kept: [Size], positions: [Int?]) -> Bool {
  sheet.fits(positions) and every id in kept {
    links.get(id) is some(link)
      and sheet.has_link(link)
      and if is_in_reach(sheet, sheet.left_of(link)) and is_in_reach(sheet, sheet.right_of(link)) {
        positions[sheet.left_of(link)] is not none
          and positions[sheet.left_of(link)] == positions[sheet.right_of(link)]
      }
  }
}

// A block only gets a position if it's in reach, and kept links join it to another that is. The
// others take up no room, though their links still hold the blocks on either side together.
pub fn find_positions(sheet: Sheet, links: [Link], leveled: Leveled) -> List<Int?> {
  proved require leveling.are_level(sheet, links, leveled.kept, leveled.tops)
  claim are_in_step(sheet, links, leveled.kept, result)
  claim if sheet.has_only_heads(leveled.tops) { sheet.has_only_heads(result) }

  in_reach = find_in_reach(sheet)
  has_partner = find_partnered(sheet, links, leveled.kept, in_reach)
  tops = List.filled_by(sheet.size(), node => {
    if sheet.is_head(node) or (in_reach[node] and has_partner[node]) {
      leveled.tops[node]
    } else {
      none
    }
  })

  easing.ease(sheet, links, leveled.kept, raise(sheet, links, leveled.kept, tops))
}

// Moves each body up until it meets the anchors above it, as it can once others are taken out.
// Every gap of this sheet is open, so its tangles are just its bodies, numbered from the top.
fn raise(sheet: Sheet, links: [Link], chain: [Size], tops: [Int?]) -> List<Int?> {
  proved require sheet.fits(tops), chain.all(id => id < links.size and sheet.has_link(links[id]))
  claim is_moved_from(sheet, links, chain, tops, result)

  bodies = tangles.tangles(sheet, links, chain)
  var springs = find_springs(sheet, tops, bodies.labels, proof_only(bodies.count))
  springs.sort_by_int(spring => spring.below)
  var drops = List.filled(bodies.count, 0)
  for at, spring in springs {
    invariant drops.size == bodies.count and springs[..at].all(done => absorbs(done, drops))

    pushed = drops[spring.above] - spring.padding
    is_first = springs.get(at - 1)?.below != spring.below
    if is_first or pushed > drops[spring.below] { drops[spring.below] = pushed }
  }

  moved(sheet, tops, bodies.labels, springs, drops)
}

fn find_in_reach(sheet: Sheet) -> List<Bool> {
  claim result.size == sheet.count()
    and every node, each in result { each == is_in_reach(sheet, node) }

  var in_reach = List<Bool>()
  for column, head in sheet.heads {
    invariant in_reach.size == (sheet.heads.get(column) else sheet.count())

    foot = sheet.end(column) - 1
    for node in head..foot + 1 {
      in_reach.push(node == foot or sheet.distance(node, foot) > 0)
    }
  }

  in_reach
}

// Whether links join each node to another that's in reach. A chain goes column by column, so one
// pass in each direction crosses any number of columns.
fn find_partnered(sheet: Sheet, links: [Link], chain: [Size], in_reach: [Bool]) -> List<Bool> {
  proved require in_reach.size == sheet.count()
  proved require chain.all(id => id < links.size and sheet.has_link(links[id]))
  claim result.size == sheet.count() and every id in chain {
    (left, right) = (sheet.left_of(links[id]), sheet.right_of(links[id]))
    if in_reach[left] and in_reach[right] { result[left] and result[right] }
  }

  var on_left = List.filled(sheet.size(), false), on_right = List.filled(sheet.size(), false)
  for at, id in chain {
    invariant every done in chain[..at] {
      not in_reach[sheet.left_of(links[done])] or on_left[sheet.right_of(links[done])]
    }

    (left, right) = sheet.ends(links[id])
    if in_reach[left] or on_left[left] { on_left[right] = true }
  }

  for at, id in reverse chain {
    invariant every done in chain[at..] {
      not in_reach[sheet.right_of(links[done])] or on_right[sheet.left_of(links[done])]
    }

    (left, right) = sheet.ends(links[id])
    if in_reach[right] or on_right[right] { on_right[left] = true }
  }

  List.filled_by(sheet.size(), node => on_left[node] or on_right[node])
}
