fn one_block_each() -> List<List<Block>> { [[Block { height: 1 }], [Block { height: 1 }]] }

test "a link has to name blocks that exist" {
  good = Link { left: 0, right: 0 }
  check(one_block_each(), [good])
  bad = each(-1, 1, Int.min_value(), Int.max_value())
  link = each(Link { ..good, column: bad }, Link { ..good, left: bad }, Link { ..good, right: bad })
  expect check(one_block_each(), [good, link]) fails :no_such_block(1)
}

test "there may be no columns, but then no links" {
  check([], [])
  expect check([], [Link { left: 0, right: 0 }]) fails :no_such_block(0)
}

test "totals may reach the limit" {
  full = Block { height: max_total - 1, gap: 1, stretch: max_total }
  empty = Block { height: 0, stretch: 0 }
  check([[full], [empty]], [Link { left: 0, right: 0, weight: max_total }])
}

test "totals past the limit are refused" {
  large = each(max_total, Int.max_value())
  small = Block { height: 1 }
  expect check([[small], [Block { height: large }]], []) fails :too_tall
  expect check([[small], [Block { height: 0, gap: large }]], []) fails :too_tall
  expect check([[small], [Block { height: 0, stretch: large }]], []) fails :too_much_stretch

  link = Link { left: 0, right: 0 }
  expect check(one_block_each(), [link, Link { ..link, weight: large }]) fails :too_much_weight
}
