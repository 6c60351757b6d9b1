// What's true of the anchors between one call and the next, and during a push.

part of anchors

// The index has just the anchors.
spec fn is_indexed(members: SortedMap<Size, ()>, nodes: [Anchor]) -> Bool {
  members.is_valid() and every node: Size {
    members.has(node) == (node < nodes.size and nodes[node].is_member)
  }
}

// Every head is an anchor, and `above` and `below` name the nearest anchors in the column.
spec fn are_listed(sheet: Sheet, nodes: [Anchor]) -> Bool {
  nodes.size == sheet.count()
    and sheet.heads.all(head => nodes[head].is_member)
    and (every at, node in nodes {
      if node.is_member {
        if node.above is some(above) {
          are_next(sheet, nodes, above, at)
        } else {
          sheet.starts_column(at)
        }
      }
    })
    and every at, node in nodes {
      if node.is_member {
        if node.below is some(below) {
          are_next(sheet, nodes, at, below)
        } else {
          every later in at + 1..nodes.size {
            not nodes[later].is_member or sheet.column_of(later) != sheet.column_of(at)
          }
        }
      }
    }
}

spec fn are_next(sheet: Sheet, nodes: [Anchor], above: Int, below: Int) -> Bool {
  0 <= above < below < min(nodes.size, sheet.count())
    and sheet.column_of(above) == sheet.column_of(below)
    and nodes[above].is_member
    and nodes[below].is_member
    and every between in above + 1..below { not nodes[between].is_member }
}

// Links go both ways, between anchors that are level.
spec fn are_paired(nodes: [Anchor]) -> Bool {
  (every at, node in nodes {
    if node.left is some(left) {
      node.is_member
        and left < nodes.size
        and nodes[left].right == at
        and nodes[left].top == node.top
    }
  })
    and every at, node in nodes {
      if node.right is some(right) {
        node.is_member
          and right < nodes.size
          and nodes[right].left == at
          and nodes[right].top == node.top
      }
    }
}

// Any two anchors of a column are as far apart as the gaps between them allow.
spec fn are_spaced(sheet: Sheet, nodes: [Anchor]) -> Bool {
  nodes.size == sheet.count()
    and sheet.heads.all(head => nodes[head].top == 0)
    and every b in 0..nodes.size {
      every a in 0..b {
        if nodes[a].is_member and nodes[b].is_member {
          sheet.allows(a, nodes[a].top, b, nodes[b].top)
        }
      }
    }
}

spec fn are_at_rest(sheet: Sheet, nodes: [Anchor]) -> Bool {
  are_listed(sheet, nodes)
    and are_paired(nodes)
    and are_spaced(sheet, nodes)
    and nodes.all(node => not node.is_queued)
}

// Each anchor is a head or has a link.
spec fn have_no_strays(sheet: Sheet, nodes: [Anchor]) -> Bool {
  nodes.size == sheet.count() and every at, node in nodes {
    not node.is_member or sheet.starts_column(at) or node.left is not none or node.right is not none
  }
}

// The gaps allow this placing, and it has the linked anchors level.
spec fn are_level_in(sheet: Sheet, nodes: [Anchor], placing: Placing) -> Bool {
  sheet.fits(placing.tops) and nodes.size == placing.tops.size and every at, node in nodes {
    if node.right is some(right) {
      right < nodes.size
        and placing.tops[at] is not none
        and placing.tops[at] == placing.tops[right]
    }
  }
}

spec fn are_placed_in(nodes: [Anchor], placing: Placing) -> Bool {
  nodes.size == placing.tops.size
    and every at, node in nodes { not node.is_member or placing.tops[at] is not none }
}

spec fn are_no_lower(nodes: [Anchor], placing: Placing) -> Bool {
  nodes.size == placing.tops.size and every at, node in nodes {
    not node.is_member or (placing.tops[at] is some(top) and node.top <= top)
  }
}

// Every anchor is as high as it can be.
spec fn are_highest(sheet: Sheet, nodes: [Anchor]) -> Bool {
  every placing: Placing {
    if are_level_in(sheet, nodes, placing) and are_placed_in(nodes, placing) {
      are_no_lower(nodes, placing)
    }
  }
}

// The placing shows that the start and the goal can be leveled as well.
spec fn is_answer(
  sheet: Sheet,
  nodes: [Anchor],
  start: Size,
  goal: Size,
  placing: Placing,
) -> Bool {
  are_level_in(sheet, nodes, placing)
    and are_no_lower(nodes, placing)
    and start < nodes.size
    and goal < nodes.size
    and placing.tops[start] == placing.tops[goal]
}

// The same nodes are anchors, with the same neighbors.
spec fn have_one_shape(nodes: [Anchor], before: [Anchor]) -> Bool {
  nodes.size == before.size and every at, node in nodes {
    node.is_member == before[at].is_member
      and node.above == before[at].above
      and node.below == before[at].below
      and node.left == before[at].left
      and node.right == before[at].right
  }
}

spec fn have_same_links(nodes: [Anchor], before: [Anchor]) -> Bool {
  nodes.size == before.size and every at, node in nodes {
    node.left == before[at].left and node.right == before[at].right
  }
}

spec fn keep_their_tops(nodes: [Anchor], before: [Anchor]) -> Bool {
  nodes.size == before.size
    and every at, node in nodes { not before[at].is_member or node.top == before[at].top }
}

// The anchors that `at` can push are all low enough.
spec fn pushes_nothing(sheet: Sheet, nodes: [Anchor], at: Int) -> Bool {
  node = nodes[at]
  (if node.left is some(left) { left < nodes.size and nodes[left].top >= node.top })
    and (if node.right is some(right) { right < nodes.size and nodes[right].top >= node.top })
    and (if node.below is some(below) {
      below < nodes.size and nodes[below].top - node.top >= sheet.top_of(below) - sheet.top_of(at)
    })
    and if node.above is some(above)
        and above < at
        and sheet.stretch_to(above) == sheet.stretch_to(at) {
          node.top - nodes[above].top <= sheet.top_of(at) - sheet.top_of(above)
        }
}

// Where a node that's now at `top` would be if these moves were undone.
spec fn top_before(moved: [Move], node: Int, top: Int) -> Int {
  move = moved.last() else return top
  top_before(moved[..moved.size - 1], node, if move.node == node { move.top } else { top })
}

// The push began from anchors at rest, and has only changed their tops and the queue.
spec fn Push.is_under_way(self, sheet: Sheet, nodes: [Anchor]) -> Bool {
  are_at_rest(sheet, @before)
    and have_one_shape(nodes, @before)
    and @start < nodes.size
    and @goal < nodes.size
    and @before[@goal].is_member
    and (every placing: Placing {
      if @has_answer(sheet, placing) {
        not @is_stuck and every at, node in nodes { @is_forced(placing, at, node.top) }
      }
    })
    and @queue.items().all(at => at < nodes.size and nodes[at].is_member)
    and (every at, node in nodes { not node.is_queued or @queue.items().has(at) })
    and (every at, node in nodes { top_before(@moved, at, node.top) == @before[at].top })
    and (every at, node in nodes { @before[at].top <= node.top and @may_lower(at, node.top) })
    and every at, node in nodes {
      if at == @goal or sheet.starts_column(at) { node.top == @before[at].top }
    }
}

// Each anchor that still has something to push is queued, unless the push is stuck.
spec fn Push.has_queued_all(self, sheet: Sheet, nodes: [Anchor]) -> Bool {
  @is_stuck or every at, node in nodes {
    not node.is_member or node.is_queued or pushes_nothing(sheet, nodes, at)
  }
}

// Each anchor that still has something to push is queued, or has a turn for how far it has dropped.
spec fn await_turns(sheet: Sheet, nodes: [Anchor], origins: [Int], turns: [Turn]) -> Bool {
  origins.size == nodes.size and every at, node in nodes {
    not node.is_member
      or node.is_queued
      or pushes_nothing(sheet, nodes, at)
      or turns.has(Turn { node: at, drop: node.top - origins[at] })
  }
}

spec fn have_not_risen(nodes: [Anchor], before: [Anchor]) -> Bool {
  nodes.size == before.size and every at, node in nodes { node.top >= before[at].top }
}

spec fn Push.continues(self, earlier: Push) -> Bool {
  @goal == earlier.goal
    and @start == earlier.start
    and @before == earlier.before
    and (@is_stuck or not earlier.is_stuck)
}

spec fn Push.has_answer(self, sheet: Sheet, placing: Placing) -> Bool {
  is_answer(sheet, @before, @start, @goal, placing)
}

// A node that moves ends no further below the goal than it is in the placing. So the goal itself is
// never pushed, and nor is a head.
spec fn Push.is_forced(self, placing: Placing, node: Int, top: Int) -> Bool {
  top <= @before[node].top
    or top - @before[@goal].top <= (placing.tops[node] else 0) - (placing.tops[@goal] else 0)
}

// Nothing moves further than the start has to, so the start ends exactly level with the goal.
spec fn Push.may_lower(self, node: Int, top: Int) -> Bool {
  top - @before[node].top <= @before[@goal].top - @before[@start].top
}

// An anchor only moves down, and then it's queued.
spec fn are_queued_if_moved(nodes: [Anchor], before: [Anchor]) -> Bool {
  nodes.size == before.size and every at, node in nodes {
    node.top >= before[at].top
      and (node.is_queued or (node.top == before[at].top and not before[at].is_queued))
  }
}

proof fn keeps_its_list(sheet: Sheet, nodes: [Anchor], before: [Anchor]) {
  require are_listed(sheet, before), have_one_shape(nodes, before)
  claim are_listed(sheet, nodes)
}

// What's true of each anchor and the next adds up to any two.
proof fn spacing_adds_up(sheet: Sheet, nodes: [Anchor], a: Int, b: Int) {
  require are_listed(sheet, nodes), 0 <= a < b < nodes.size, nodes[a].is_member, nodes[b].is_member
  require every at, node in nodes { not node.is_member or pushes_nothing(sheet, nodes, at) }
  decreases b
  claim sheet.allows(a, nodes[a].top, b, nodes[b].top)

  if sheet.column_of(a) == sheet.column_of(b) {
    above = nodes[b].above else 0
    if a < above { spacing_adds_up(sheet, nodes, a, above) }
  }
}

proof fn comes_to_rest(sheet: Sheet, nodes: [Anchor], before: [Anchor]) {
  require are_at_rest(sheet, before), have_one_shape(nodes, before)
  require every at, node in nodes { not node.is_member or pushes_nothing(sheet, nodes, at) }
  require sheet.heads.all(head => nodes[head].top == 0), nodes.all(node => not node.is_queued)
  claim are_at_rest(sheet, nodes)

  keeps_its_list(sheet, nodes, before)
  prove every b in 0..nodes.size {
    every a in 0..b {
      if nodes[a].is_member and nodes[b].is_member {
        sheet.allows(a, nodes[a].top, b, nodes[b].top)
      }
    }
  } by {
    spacing_adds_up(sheet, nodes, a, b)
  }
}
