import ./samples { column, fixed }

test "blocks with no anchor below them get no padding" {
  blocks = [Block { height: 10, gap: 2 }, Block { height: 5, gap: 3 }, Block { height: 1 }]
  expect place(blocks, [none, none, none]) == [2, 15, 20]
  expect place(blocks, [7, none, none]) == [7, 20, 25]
}

test "padding is shared by the gaps since the last anchor" {
  expect place(column([10, 10, 10, 10, 10]), [0, none, none, 60, 71]) == [0, 20, 40, 60, 71]
}

test "a gap's share goes by its stretch, and a closed gap gets none" {
  blocks = [fixed(10), Block { height: 10, stretch: 3 }, fixed(10), Block { height: 10 }]
  expect place(blocks, [none, none, none, 70]) == [0, 40, 50, 70]
}

test "each share is less than one unit from exact" (padding: u32, stretches: [u32]) {
  blocks = (stretches + [1]).map(stretch => Block { height: 1, stretch })
  whole = i128(blocks.sum(block => block.stretch))
  for at, share in share_out(padding, blocks) {
    error = i128(share) * whole - i128(padding) * i128(blocks[at].stretch)
    expect -whole < error < whole
  }
}

test "the largest padding can be shared by the largest stretches" {
  block = Block { height: 0, stretch: 1 << 59 }
  expect share_out(1 << 60, [block, block]) == [1 << 59, 1 << 59]
}
