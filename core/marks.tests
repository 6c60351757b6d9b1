import ./page_model
import ./samples { Sample, chapter, column, kept_links, sample, verse_sample }

test "a mark reaches its whole row from any column, whatever order the links are in" {
  var columns = List.filled(4, column([10, 10]))
  columns[each(0..4)][1] = chapter(10)
  links = [2, 0, 1].map(pair => Link { column: pair, left: 1, right: 1 })
  expect pass_on(columns, links).all(own => own == [false, true])
}

test "a mark stops where its row's links do" {
  columns: List<List<Block>> = [[chapter(10)], column([10, 10]), column([10]), []]
  links = [Link { left: 0, right: 0 }, Link { column: 1, left: 1, right: 0 }]
  expect pass_on(columns, links) == [[true], [true, false], [false], []]
}

test "marks reach just the blocks that the model says" {
  var passed_on = 0
  for seed in 0..u64(500) {
    for drawn in [sample(seed), verse_sample(seed, 5)] {
      document = drawn.with_marks(seed)
      Sample { columns, links } = document
      kept = kept_links(document.strip(), links)
      expected = page_model.with_joined_marks(columns, kept)
      expect pass_on(columns, kept) == expected.map(own => own.map(block => block.starts_page))
      if expected != columns { passed_on += 1 }
    }
  }

  expect passed_on > 300
}
