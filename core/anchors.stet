// Positions for the blocks that links hold level, as the links are added one at a time.
//
// An anchor is a column's head or a block with a link. Only anchors have positions, so a long run
// of blocks without links costs nothing to move. Every anchor is as high as it can be. So the only
// way to level two is to push the higher one down, and if that pushes the lower one too, or the top
// of the page, they can't be leveled at all.

import sorted { SortedSet }
import ./sheet { Sheet }

// `above` and `below` are the nearest anchors in the column, and `left` and `right` are the linked
// ones.
data Anchor {
  top: Int = 0,
  above: Size? = none,
  below: Size? = none,
  left: Size? = none,
  right: Size? = none,
  is_queued: Bool = false,
}

// `nodes` has an item for each node of the sheet, which only counts if the node is a member.
pub type Anchors { nodes: List<Anchor>, members: SortedSet<Size> }

pub fn Anchors.new(sheet: Sheet) -> Anchors {
  Anchors { nodes: List.filled(sheet.size(), Anchor {}), members: SortedSet.of(sheet.heads) }
}

// The top of each node that's an anchor.
pub fn Anchors.tops(self) -> List<Int?> {
  var tops = List<Int?>.filled(@nodes.size, none)
  for node in @members.keys() { tops[node] = @nodes[node].top }
  tops
}

// Makes two nodes of neighboring columns level for good. If they can't be, it returns false and
// changes nothing. Neither may already be joined to the other's column.
pub fn Anchors.join(edit self, sheet: Sheet, left: Size, right: Size) -> Bool {
  @add(sheet, left)
  @add(sheet, right)
  (higher, lower) = if @nodes[left].top < @nodes[right].top { (left, right) } else { (right, left) }
  if not @push_down(sheet, higher, lower) {
    @remove_if_unlinked(left)
    @remove_if_unlinked(right)
    return false
  }

  @nodes[left].right = right
  @nodes[right].left = left
  true
}

fn Anchors.add(edit self, sheet: Sheet, node: Size) {
  if not @members.add(node) { return }
  above = @members.iter().less_than(node).descending().next() else panic("a column has a head")
  below = @nodes[above].below
  top = if below is some(next) and sheet.is_rigid(node, next) {
    @nodes[next].top - sheet.distance(node, next)
  } else {
    @nodes[above].top + sheet.distance(above, node)
  }

  @nodes[node] = Anchor { top, above, below }
  @nodes[above].below = node
  if below is some(next) { @nodes[next].above = node }
}

fn Anchors.remove_if_unlinked(edit self, node: Size) {
  anchor = @nodes[node]
  if anchor.left is not none or anchor.right is not none { return }
  _ = @members.remove(node)
  if anchor.above is some(above) { @nodes[above].below = anchor.below }
  if anchor.below is some(below) { @nodes[below].above = anchor.above }
}

data Move { node: Size, top: Int }

// One attempt to level two anchors. `moved` has the tops that anchors had before they moved.
type Push {
  goal: Size,
  queue: Deque<Size> = Deque(),
  moved: List<Move> = [],
  is_stuck: Bool = false,
}

// Pushes an anchor down to the level of the goal, along with all that has to follow it. The search
// is breadth first, since whatever makes that impossible is usually close by.
fn Anchors.push_down(edit self, sheet: Sheet, start: Size, goal: Size) -> Bool {
  var push = Push { goal }
  @lower(sheet, edit push, start, @nodes[goal].top)
  while push.queue.pop_front() is some(node) {
    @nodes[node].is_queued = false
    if not push.is_stuck { @lower_neighbors(sheet, edit push, node) }
  }

  if push.is_stuck {
    for move in reverse push.moved { @nodes[move.node].top = move.top }
  }

  not push.is_stuck
}

fn Anchors.lower_neighbors(edit self, sheet: Sheet, edit push: Push, node: Size) {
  anchor = @nodes[node]
  if anchor.left is some(left) { @lower(sheet, edit push, left, anchor.top) }
  if anchor.right is some(right) { @lower(sheet, edit push, right, anchor.top) }
  if anchor.below is some(below) {
    @lower(sheet, edit push, below, anchor.top + sheet.distance(node, below))
  }

  if anchor.above is some(above) and sheet.is_rigid(above, node) {
    @lower(sheet, edit push, above, anchor.top - sheet.distance(above, node))
  }
}

// Moves an anchor down to `top`, unless it's already that low.
fn Anchors.lower(edit self, sheet: Sheet, edit push: Push, node: Size, top: Int) {
  edit anchor = @nodes[node]
  if anchor.top >= top { return }
  if node == push.goal or sheet.is_head(node) {
    push.is_stuck = true
    return
  }

  push.moved.push(Move { node, top: anchor.top })
  anchor.top = top
  if not anchor.is_queued { push.queue.push_back(node) }
  anchor.is_queued = true
}
