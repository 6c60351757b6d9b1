import ./input { Link }
import ./page_model
import ./samples { Sample, column, fixed, sample, verse_sample }

fn starts(columns: [List<Block>], links: [Link], page_height: Int) -> List<List<(Int, Int)>> {
  strip = Sample { columns, links }.strip()
  found = earliest_starts(Galley(columns, links, strip), page_height)
  found.map(each => each.map(start => (start.page, start.top)))
}

test "a block that goes over takes its partner, and the heading that's tied to that" {
  columns = [column([60, 50]), column([10, 10]) + [fixed(10)]]
  expect starts(columns, [Link { left: 1, right: 2 }], 100)
    == [[(0, 0), (1, 10)], [(0, 0), (1, 0), (1, 10)]]
}

test "open blocks between two links to a stanza go over with it" {
  columns = [column([70, 20]) + [fixed(30)], column([5, 5, 5])]
  links = [Link { left: 1, right: 0 }, Link { left: 2, right: 2 }]
  expect starts(columns, links, 100) == [[(0, 0), (1, 0), (1, 20)], [(1, 0), (1, 5), (1, 20)]]
}

test "the problem names the highest block that runs off the page, in the leftmost column" {
  stanza = column([60]) + [fixed(60), fixed(60)]
  expect starts(
    [[], column([5]) + stanza, stanza],
    [Link { column: 1, left: 1, right: 0 }],
    100,
  ) fails :does_not_fit(BlockId { column: 1, block: 2 })
}

test "blocks start as early as the model says, and there's a problem just if it has no layout" {
  has_marks = each(false, true)
  var laid_out = 0, refused = 0
  for seed in 0..u64(1000) {
    for drawn in [sample(seed), verse_sample(seed, 3)] {
      lined = drawn.with_lines(seed)
      document = if has_marks { lined.with_marks(seed) } else { lined }
      strip = document.strip()
      galley = Galley(document.columns, document.links, strip)
      page_height = 10 + Int(seed % 70)
      if page_model.earliest_starts(galley.columns, galley.kept, page_height) is some(expected) {
        expect earliest_starts(galley, page_height) == expected
        if expected.flatten().any(start => start.page > 0) { laid_out += 1 }
      } else {
        expect earliest_starts(galley, page_height) fails :does_not_fit(_)
        refused += 1
      }
    }
  }

  expect laid_out > 300 and refused > 300
}
