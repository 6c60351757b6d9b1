import level { Block, Link }
import ../core/samples { column }

// What a caller is told, if there's no book.
fn message(columns: [List<Block>], links: [Link], page_height: Int = 100) -> Text? {
  _ = level.paginate(columns, links, page_height) catch problem { return "{problem}" }
  none
}

test "the problem with a link says which link it is" {
  expect message([column([1]), []], [Link { left: 0, right: 0 }])
    == "link 0 names a column or a block that doesn't exist"
}

test "the problem with a total says which total it is" {
  expect message([[Block { height: 1 << 60, gap: 1 }]], [])
    == "the heights and gaps add up to more than 2^60"

  blocks = [1 << 60, 1].map(stretch => Block { height: 1, stretch })
  expect message([blocks], []) == "the stretches add up to more than 2^60"

  links = [1 << 60, 1].map(weight => Link { left: 0, right: 0, weight })
  expect message([column([1]), column([1])], links) == "the weights add up to more than 2^60"
}

test "the problems with pages name the block or the limit" {
  expect message([column([101])], []) == "block 0 of column 0 can't be fitted on a page"
  expect message([[Block { height: 2_000_001, line_height: 1 }]], [], page_height: 2)
    == "the book would have more than 1,000,000 pages"
}
