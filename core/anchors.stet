// Positions for the blocks that links hold level, as the links are added one at a time.
//
// An anchor is a column's head or a block with a link. Only anchors have positions, so blocks
// without links cost nothing to move. Every anchor is as high as it can be. So the only way to
// level two is to push the higher one down, and if that pushes the lower one too, or the top of the
// strip, they can't be leveled at all.

part proofs/anchors

import sorted { SortedMap }
import ./sheet { Placing, Sheet }

// `above` and `below` are the nearest anchors in the column, and `left` and `right` are the linked
// ones.
data Anchor {
  top: Int = 0,
  above: Size? = none,
  below: Size? = none,
  left: Size? = none,
  right: Size? = none,
  is_member: Bool = false,
  is_queued: Bool = false,
}

// `nodes` has an item for each node of the sheet, which only counts if the node is a member.
// `members` is a map because a SortedSet has no claims.
pub type Anchors { nodes: List<Anchor>, members: SortedMap<Size, ()> }

// Each anchor is a head or has a link, and is as high as it can be.
pub spec fn Anchors.is_valid(self, sheet: Sheet) -> Bool {
  @is_intact(sheet) and have_no_strays(sheet, @nodes) and are_highest(sheet, @nodes)
}

spec fn Anchors.is_intact(self, sheet: Sheet) -> Bool {
  is_indexed(@members, @nodes) and are_at_rest(sheet, @nodes)
}

// The placing has all the links so far level too.
pub spec fn Anchors.is_level_in(self, sheet: Sheet, placing: Placing) -> Bool {
  are_level_in(sheet, @nodes, placing)
}

pub spec fn Anchors.left_of(self, node: Int) -> Size? { @nodes.get(node)?.left }
pub spec fn Anchors.right_of(self, node: Int) -> Size? { @nodes.get(node)?.right }

pub fn Anchors.new(sheet: Sheet) -> Anchors {
  claim result.is_valid(sheet)
  claim every node, anchor in result.nodes {
    anchor.left is none and anchor.right is none and anchor.is_member == sheet.starts_column(node)
  }

  var members = SortedMap<Size, ()>.new()
  for at, head in sheet.heads {
    invariant members.is_valid()
      and every node: Size { members.has(node) == sheet.heads[..at].has(node) }

    _ = members.put(head, ())
  }

  nodes = List.filled_by(sheet.size(), node => Anchor { is_member: sheet.is_head(node) })
  Anchors { nodes, members }
}

// The top of each node that's an anchor.
pub fn Anchors.tops(self) -> List<Int?> {
  @nodes.map(anchor => if anchor.is_member { some(anchor.top) } else { none })
}

// Makes two nodes of neighboring columns level for good. If they can't be, it returns false and
// changes nothing. Neither may already be joined to the other's column.
pub fn Anchors.join(edit self, sheet: Sheet, left: Size, right: Size) -> Bool {
  proved require @is_valid(sheet), left < right < sheet.count()
  proved require not sheet.starts_column(left), not sheet.starts_column(right)
  proved require @right_of(left) is none, @left_of(right) is none
  claim @is_valid(sheet)
  claim every placing: Placing {
    if (old self).is_level_in(sheet, placing)
        and placing.tops[left] is not none
        and placing.tops[left] == placing.tops[right] {
      result
    }
  }

  claim every node in 0..sheet.count() {
    @right_of(node)
        == (if result and node == left { some(right) } else { (old self).right_of(node) })
      and @left_of(node)
        == (if result and node == right { some(left) } else { (old self).left_of(node) })
  }

  @add(sheet, left)
  @add(sheet, right)
  (higher, lower) = if @nodes[left].top < @nodes[right].top { (left, right) } else { (right, left) }
  prove every placing: Placing {
    if are_level_in(sheet, old @nodes, placing)
        and placing.tops[left] is not none
        and placing.tops[left] == placing.tops[right] {
      is_answer(sheet, @nodes, higher, lower, placing)
    }
  } by {
    prove are_level_in(sheet, @nodes, placing) and are_placed_in(@nodes, placing)
  }

  if not @push_down(sheet, higher, lower) {
    @remove_if_unlinked(sheet, left)
    @remove_if_unlinked(sheet, right)
    prove every at, node in @nodes {
      node.is_member == (old @nodes)[at].is_member
        and (not node.is_member or node.top == (old @nodes)[at].top)
    }

    return false
  }

  @nodes[left].right = right
  @nodes[right].left = left
  true
}

fn Anchors.add(edit self, sheet: Sheet, node: Size) {
  proved require @is_intact(sheet), node < sheet.count()
  claim @is_intact(sheet)
    and have_same_links(@nodes, old @nodes)
    and keep_their_tops(@nodes, old @nodes)
  claim every at, anchor in @nodes {
    anchor.is_member == (at == node or (old @nodes)[at].is_member)
  }

  claim if are_highest(sheet, old @nodes) { are_highest(sheet, @nodes) }

  if @nodes[node].is_member { return }
  prove @members.has(sheet.heads[sheet.column_of(node)])
  above = last_below(@members, node) else panic("a column has a head")
  prove sheet.column_of(above) == sheet.column_of(node)
  prove every between in above + 1..node { not @nodes[between].is_member }
  _ = @members.put(node, ())
  below = @nodes[above].below
  top = if below is some(next) and sheet.is_rigid(node, next) {
    @nodes[next].top - sheet.distance(node, next)
  } else {
    @nodes[above].top + sheet.distance(above, node)
  }

  @nodes[node] = Anchor { top, above, below, is_member: true }
  @nodes[above].below = node
  if below is some(next) { @nodes[next].above = node }
}

// The greatest member that's less than this node.
fn last_below(members: SortedMap<Size, ()>, node: Size) -> Size? {
  proved require members.is_valid()
  claim if result is some(found) { found < node and members.has(found) }
  claim every other: Size {
    if other < node and members.has(other) { result is some(found) and other <= found }
  }

  members.iter().less_than(node).descending().next()?.key
}

fn Anchors.remove_if_unlinked(edit self, sheet: Sheet, node: Size) {
  proved require @is_intact(sheet), node < sheet.count()
  proved require @nodes[node].is_member, not sheet.starts_column(node)
  claim @is_intact(sheet)
    and have_same_links(@nodes, old @nodes)
    and keep_their_tops(@nodes, old @nodes)
  claim every at, anchor in @nodes {
    anchor.is_member
      == ((old @nodes)[at].is_member
        and (at != node or anchor.left is not none or anchor.right is not none))
  }

  anchor = @nodes[node]
  if anchor.left is not none or anchor.right is not none { return }
  _ = @members.remove(node)
  @nodes[node].is_member = false
  if anchor.above is some(above) { @nodes[above].below = anchor.below }
  if anchor.below is some(below) { @nodes[below].above = anchor.above }
}

data Move { node: Size, top: Int }

// One attempt to level two anchors. `queue` has the anchors that have moved and haven't yet pushed
// their neighbors, and `moved` has the tops that anchors had before they moved.
type Push {
  goal: Size,
  start: ProofOnly<Size>,
  before: ProofOnly<List<Anchor>>,
  queue: Deque<Size> = Deque(),
  moved: List<Move> = [],
  is_stuck: Bool = false,
}

// Pushes an anchor down to the level of the goal, along with all that has to follow it.
fn Anchors.push_down(edit self, sheet: Sheet, start: Size, goal: Size) -> Bool {
  proved require are_at_rest(sheet, @nodes), start < sheet.count(), goal < sheet.count()
  proved require @nodes[start].is_member,
    @nodes[goal].is_member,
    @nodes[start].top <= @nodes[goal].top
  claim are_at_rest(sheet, @nodes) and have_one_shape(@nodes, old @nodes)
  claim identical(@members, old @members)
  claim if result { @nodes[start].top == @nodes[goal].top } else { @nodes == old @nodes }
  claim every placing: Placing {
    if is_answer(sheet, old @nodes, start, goal, placing) {
      result and are_no_lower(@nodes, placing)
    }
  }

  var push = Push { goal, start: proof_only(start), before: proof_only(@nodes) }
  @lower(sheet, edit push, start, @nodes[goal].top)
  @push_nearest_first(sheet, edit push)
  if not push.queue.is_empty() { @push_furthest_first(sheet, edit push) }

  if push.is_stuck {
    @undo(push.moved)
    prove every at, node in @nodes { node == push.before[at] }
  } else {
    proof comes_to_rest(sheet, @nodes, push.before)
  }

  not push.is_stuck
}

// Searches breadth first, since whatever stops a push is usually close by. But that can move the
// same anchors over and over. So after two moves for every node, it leaves the rest in the queue.
fn Anchors.push_nearest_first(edit self, sheet: Sheet, edit push: Push) {
  proved require push.is_under_way(sheet, @nodes), push.has_queued_all(sheet, @nodes)
  claim identical(@members, old @members) and push.continues(old push)
  claim push.is_under_way(sheet, @nodes) and push.has_queued_all(sheet, @nodes)
  claim have_not_risen(@nodes, old @nodes)

  while push.moved.size <= 2 * @nodes.size and push.queue.pop_front() is some(node) {
    invariant push.is_under_way(sheet, @nodes) and push.has_queued_all(sheet, @nodes)

    @nodes[node].is_queued = false
    if not push.is_stuck { @lower_neighbors(sheet, edit push, node) }
  }
}

// Finishes a push. No anchor pushes another further than it has dropped itself. So if the one that
// has dropped the furthest goes first, each only has one turn, as in Dijkstra's search.
fn Anchors.push_furthest_first(edit self, sheet: Sheet, edit push: Push) {
  proved require push.is_under_way(sheet, @nodes), push.has_queued_all(sheet, @nodes)
  claim identical(@members, old @members) and push.continues(old push)
  claim push.is_under_way(sheet, @nodes) and push.has_queued_all(sheet, @nodes)
  claim have_not_risen(@nodes, old @nodes) and push.queue.is_empty()

  var origins = @nodes.map(anchor => anchor.top)
  for move in reverse push.moved { origins[move.node] = move.top }

  var turns = Heap<Turn>()
  loop {
    invariant push.is_under_way(sheet, @nodes) and have_not_risen(@nodes, old @nodes)
    invariant push.is_stuck or await_turns(sheet, @nodes, origins, turns.items())
    invariant every turn in turns.items() {
      turn.node < @nodes.size and @nodes[turn.node].is_member
    }

    if push.queue.pop_front() is some(node) {
      @nodes[node].is_queued = false
      turns.push(Turn { node, drop: @nodes[node].top - origins[node] }, is_further)
    } else if not push.is_stuck and turns.pop(is_further) is some(Turn { node, drop }) {
      // An anchor that has dropped further since then has had its turn.
      if drop == @nodes[node].top - origins[node] { @lower_neighbors(sheet, edit push, node) }
    } else {
      return
    }
  }
}

data Turn { node: Size, drop: Int }

fn is_further(a: Turn, b: Turn) -> Bool { a.drop > b.drop }

fn Anchors.undo(edit self, moved: [Move]) {
  claim identical(@members, old @members) and have_one_shape(@nodes, old @nodes)
  claim every at, node in @nodes {
    node.is_queued == (old @nodes)[at].is_queued
      and node.top == top_before(moved, at, (old @nodes)[at].top)
  }

  for done, move in reverse moved {
    invariant every at, node in @nodes {
      node.is_queued == (old @nodes)[at].is_queued
        and top_before(moved[..done], at, node.top) == top_before(moved, at, (old @nodes)[at].top)
    }

    @nodes[move.node].top = move.top
  }
}

// A long push takes half as long again unless this is inline.
inline fn Anchors.lower_neighbors(edit self, sheet: Sheet, edit push: Push, node: Size) {
  proved require push.is_under_way(sheet, @nodes), node < @nodes.size, @nodes[node].is_member
  claim identical(@members, old @members) and push.continues(old push)
  claim push.is_under_way(sheet, @nodes) and are_queued_if_moved(@nodes, old @nodes)
  claim push.is_stuck or @nodes[node].is_queued or pushes_nothing(sheet, @nodes, node)

  anchor = @nodes[node]
  if anchor.left is some(left) { @lower(sheet, edit push, left, anchor.top, is_linked: true) }
  if anchor.right is some(right) { @lower(sheet, edit push, right, anchor.top, is_linked: true) }
  if anchor.below is some(below) {
    @lower(sheet, edit push, below, anchor.top + sheet.distance(node, below))
  }

  if anchor.above is some(above) and sheet.is_rigid(above, node) {
    @lower(sheet, edit push, above, anchor.top - sheet.distance(above, node))
  }
}

// Moves an anchor down to `top`, unless it's already that low. A linked one goes to the front of
// the queue, so that a row is level before the row below it has its turn.
fn Anchors.lower(
  edit self,
  sheet: Sheet,
  edit push: Push,
  node: Size,
  top: Int,
  is_linked: Bool = false,
) {
  proved require push.is_under_way(sheet, @nodes), node < @nodes.size, @nodes[node].is_member
  proved require push.may_lower(node, top)
  proved require every placing: Placing {
    if push.has_answer(sheet, placing) { push.is_forced(placing, node, top) }
  }

  claim identical(@members, old @members) and push.continues(old push)
  claim push.is_under_way(sheet, @nodes) and are_queued_if_moved(@nodes, old @nodes)
  claim push.is_stuck or @nodes[node].top >= top

  edit anchor = @nodes[node]
  if anchor.top >= top { return }
  if node == push.goal or sheet.is_head(node) {
    push.is_stuck = true
    return
  }

  push.moved.push(Move { node, top: anchor.top })
  anchor.top = top
  if anchor.is_queued { return }
  if is_linked { push.queue.push_front(node) } else { push.queue.push_back(node) }
  anchor.is_queued = true
}
