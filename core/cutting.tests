import ./page_model

fn heights(height: Int, line_height: Int, top: Int, page_height: Int) -> List<Int> {
  cut(Block { height, line_height }, Place { page: 0, top }, page_height).map(piece => piece.height)
}

test "a block is cut as low as it can be, with two of its lines on each side" {
  expect heights(50, 10, 50, 100) == [50]
  expect heights(50, 10, 55, 100) == [30, 20]
  expect heights(250, 10, 55, 100) == [40, 100, 90, 20]
}

test "a page that holds two lines can be left with one" {
  expect heights(50, 10, 0, 25) == [20, 10, 20]
}

test "a part of a line goes with the last piece, which has to fit too" {
  expect heights(48, 10, 0, 28) == [20, 28]
  expect not can_start(Block { height: 48, line_height: 10 }, 0, 27)
}

test "every small block is cut as the model says, and ends where its last piece does" {
  for page_height in 1..=14 {
    for top in 0..=page_height + 1 {
      for line_height in 0..=5 {
        for height in 0..=45 {
          (block, start) = (Block { height, line_height }, Place { page: 3, top })
          expected = page_model.pieces(block, start, page_height)
          expect can_start(block, top, page_height) == (expected is not none)
          pieces = expected else continue
          expect cut(block, start, page_height) == pieces
          expect end(block, start, page_height) == page_model.end_of(pieces)
        }
      }
    }
  }
}

test "the largest lengths don't overflow" {
  (tallest, start) = (1 << 60, Place { page: 0, top: 0 })
  expect not can_start(Block { height: tallest, line_height: Int.max_value() }, 0, 100)
  expect heights(tallest, 1, tallest, Int.max_value()) == [tallest]
  expect heights(tallest, 1, Int.max_value() - 2, Int.max_value()) == [2, tallest - 2]
  expect end(Block { height: tallest, line_height: 1 }, start, 2)
    == Place { page: tallest / 2 - 1, top: 2 }
}
