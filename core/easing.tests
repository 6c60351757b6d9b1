test "drops that take more padding than a spring has are shortened, and so are those above" {
  springs = [0, 1, 2].map(at => Spring { above: at, below: at + 1, padding: 2 * at, stretch: 1 })
  extents = List.filled(4, Extent { top: 0, bottom: 0 })
  is_pinned = [true, false, false, true]
  expect hold_back(springs, is_pinned, extents, [0, 6, 4, 0]) == [0, 6, 4, 0]
  expect hold_back(springs, is_pinned, extents, [0, 7, 5, 0]) == [0, 6, 4, 0]
  expect hold_back(springs, is_pinned, extents, [0, -1, 3, 0]) == [0, 0, 3, 0]
}
