import level { Block, Link, ScrollMap, Span, Viewport }
import ../core/samples { Sample, across, column, fixed, in_order, kept_links, sample }

fn scroll_to(map: ScrollMap, scrolled: Int, offset: Int) -> List<Int> {
  map.offsets(scrolled, offset) else panic("the column can scroll")
}

test "linked blocks reach the top together, whichever column is scrolled" {
  columns = [column([100, 100, 300]), column([300, 100, 200])]
  map = level.scroll(columns, across([1, 2]), Viewport { height: 100 })
  expect map.ends == [400, 500]
  expect map.offsets(0, 50) == [50, 150] and map.offsets(0, 100) == [100, 300]
  expect map.offsets(1, 400) == [200, 400] and map.offsets(1, 450) == [300, 450]

  // Passages of the same height move at the same pace.
  for offset in 100..200 { expect map.offsets(0, offset) == [offset, offset + 200] }
}

test "the layout has no padding, and its bands slant" {
  columns = [[fixed(10), Block { height: 10, gap: 2, stretch: 0 }], column([30, 5])]
  layout = level.scroll(columns, in_order(2), Viewport { height: 5 }).layout
  expect layout.tops == [[0, 12], [0, 30]] and layout.height == 35 and layout.discarded.is_empty()
  expect layout.bands[1].left == Span { top: 12, bottom: 22 }
  expect layout.bands[1].right == Span { top: 30, bottom: 35 }
}

test "a middle column that's too short to scroll still carries links across" {
  columns = [column([100, 400]), column([10, 10]), column([300, 400])]
  map = level.scroll(columns, across([1]) + across([1], pair: 1), Viewport {
    height: 50,
    reading_line: 20,
  })

  expect map.offsets(0, 80) == [80, 0, 280]
  expect map.offsets(0, 450) == [450, 0, 650]
}

test "a column with no links keeps an even pace beside two that have them" {
  verses = column([100, 100, 100, 100])
  map = level.scroll([verses, verses, column([1200])], in_order(4), Viewport { height: 0 })

  for offset in 0..=400 {
    expect map.offsets(0, offset) == [offset, offset, 3 * offset]
  }
}

test "no columns, one column and empty columns can be scrolled" {
  viewport = Viewport { height: 10 }
  expect level.scroll([], [], viewport).offsets_at(5).is_empty()
  expect level.scroll([column([30])], [], viewport).offsets(0, 7) == [7]
  expect level.scroll([[], column([30])], [], viewport).offsets(1, 7) == [0, 7]
}

test "a link to a block that isn't there is refused" {
  links = [Link { left: 1, right: 1 }]
  expect level.scroll([column([1]), column([1])], links, Viewport {
    height: 1,
  }) fails :no_such_block(0)
}

test "the largest lengths don't overflow" {
  quarter = 1 << 58
  columns = [column([1, 2 * quarter - 1]), column([2 * quarter - 1, 1])]
  map = level.scroll(columns, across([1]), Viewport { height: 0 })
  expect map.offsets(0, 1) == [1, 2 * quarter - 1] and map.offsets(1, Int.max_value()) == map.ends
}

test "a document that's magnified to the limits can be scrolled without overflow" {
  for seed in 0..u64(1000) {
    Sample { columns, links } = sample(seed).magnified()
    for height in [0, 1 << 56, Int.max_value()] {
      map = level.scroll(columns, links, Viewport { height, reading_line: height / 3 })
      for scrolled, end in map.ends {
        for offset in [min(1, end), end / 3, max(end - 1, 0)] {
          own = map.offsets(scrolled, offset).map(offsets => offsets[scrolled])
          expect own == if end == 0 { none } else { some(offset) }
        }
      }
    }
  }
}

fn viewport_for(seed: u64) -> Viewport {
  height = Int(seed % 23)
  Viewport { height, reading_line: Int(seed % 7) * height / 6 }
}

test "columns only go forward, the scrolled one stays where it's put, and none ends early" {
  for seed in 0..u64(1000) {
    Sample { columns, links } = sample(seed)
    viewport = viewport_for(seed)
    map = level.scroll(columns, links, viewport)
    heights = columns.map(blocks => blocks.sum(block => block.gap + block.height))
    expect map.ends == heights.map(height => max(height - viewport.height, 0))
    for scrolled, end in map.ends {
      if end == 0 { continue }
      var before = scroll_to(map, scrolled, 0)
      for offset in 1..=end {
        now = scroll_to(map, scrolled, offset)
        expect now[scrolled] == offset
        for other, other_end in map.ends {
          expect before[other] <= now[other]
          expect (now[other] == other_end) == (offset == end or other_end == 0)
        }

        before = now
      }
    }
  }
}

// The offset that puts a block on the reading line, if that's between the column's ends and the
// column has no other block that starts at the same height.
fn offset_for(map: ScrollMap, viewport: Viewport, at: Int, span: Span) -> Int? {
  offset = span.top - viewport.reading_line
  is_alone = map.layout.tops[at].count(top => top == span.top) == 1
  if is_alone and 0 < offset < map.ends[at] { offset } else { none }
}

test "linked blocks pass the reading line together" {
  var tried = 0
  for seed in 0..u64(2000) {
    Sample { columns, links } = sample(seed)
    viewport = viewport_for(seed)
    map = level.scroll(columns, links, viewport)
    for band in map.layout.bands {
      left = offset_for(map, viewport, band.column, band.left) else continue
      right = offset_for(map, viewport, band.column + 1, band.right) else continue
      expect scroll_to(map, band.column, left)[band.column + 1] == right
      expect scroll_to(map, band.column + 1, right)[band.column] == left
      tried += 1
    }
  }

  expect tried > 500
}

test "it keeps the same links as print would if every gap allowed padding" {
  for seed in 0..u64(1000) {
    drawn = sample(seed)
    scrolled = level.scroll(drawn.columns, drawn.links, viewport_for(seed)).layout
    expect scrolled.discarded == level.pad(drawn.opened().columns, drawn.links).discarded
  }
}

test "a link that only one column can bring to the reading line doesn't make the other jump" {
  links = in_order(2)
  late = level.scroll([column([400, 801]), column([400, 800])], links, Viewport { height: 800 })
  expect late.offsets(0, 400) == [400, 399] and late.offsets(0, 401) == [401, 400]

  columns = [column([401, 2000]), column([400, 2001])]
  early = level.scroll(columns, links, Viewport { height: 800, reading_line: 400 })
  expect early.offsets(0, 1) == [1, 0] and early.offsets(0, 400) == [400, 400]
}

test "a column with no links doesn't jump as the others reach their ends" {
  verses = column(List.filled(100, 20))
  links = in_order(100)
  map = level.scroll([verses, verses, verses], links, Viewport { height: 799 })
  expect map.offsets(0, 1200) == [1200, 1200, 1200] and map.offsets(0, 1201) == map.ends
}

// The offsets at which a column can change its pace.
fn turning_points(map: ScrollMap, viewport: Viewport, at: Int) -> List<Int> {
  map.layout.tops[at].map(top => (top - viewport.reading_line).clamp(0, map.ends[at]))
}

test "two columns are never further out of step than their ends or their links call for" {
  for seed in 0..u64(4000) {
    Sample { columns, links } = sample(seed).first_pair()
    if columns.size < 2 { continue }
    viewport = viewport_for(seed)
    map = level.scroll(columns, links, viewport)

    // How far the right column is ahead at the start, at the end, and with each link level.
    leads =
      [0, map.ends[1] - map.ends[0]] + map.layout.bands.map(band => band.right.top - band.left.top)
    for position in 0..=map.length {
      offsets = map.offsets_at(position)
      lead = offsets[1] - offsets[0]
      expect leads.any(least => least <= lead) and leads.any(most => lead <= most)
    }
  }
}

test "a column with no links keeps an even pace, whatever the viewport" {
  for seed in 0..u64(2000) {
    drawn = sample(seed).first_pair()
    if drawn.columns.size < 2 { continue }

    // Each link can cost a unit in rounding, so this uses a finer one.
    verses = column(drawn.columns[0].map(block => 1000 * block.height))
    notes = column(drawn.columns[1].map(block => 1000 * block.height))
    links = drawn.links.map(link => Link { ..link, right: link.left })
    coarse = viewport_for(seed)
    viewport = Viewport { height: 1000 * coarse.height, reading_line: 1000 * coarse.reading_line }
    map = level.scroll([verses, verses, notes], links, viewport)
    if map.ends[0] == 0 { continue }
    for offset in turning_points(map, viewport, 0) {
      even = offset * map.ends[2] / map.ends[0]
      expect (scroll_to(map, 0, offset)[2] - even).abs() <= map.layout.bands.size + 1
    }
  }
}

test "every stretch of the shared scroll bar is there for some column" {
  for seed in 0..u64(2000) {
    Sample { columns, links } = sample(seed)
    map = level.scroll(columns, links, viewport_for(seed))
    expect map.length <= map.ends.sum()
  }
}

test "a column waits at its start while the other scrolls through a preface" {
  columns = [column([5000]), column([1000, 5000])]
  map = level.scroll(columns, [Link { left: 0, right: 1 }], Viewport { height: 800 })
  expect map.offsets(1, 1000) == [0, 1000] and map.offsets(0, 2000) == [2000, 3000]
  expect map.offsets(0, 0) == [0, 0] and map.offsets(1, 500) == [0, 500]
}

test "a column whose linked block starts above the reading line waits for its partner" {
  columns = [column([200, 1000]), column([500, 1000])]
  map = level.scroll(columns, in_order(2), Viewport { height: 800, reading_line: 300 })
  expect map.offsets(1, 200) == [0, 200] and map.offsets(0, 0) == [0, 0]
  expect map.offsets(0, 4) == [4, 205] and map.offsets(0, 200) == [200, 450]
}

test "scrolling a column to two linked blocks at one offset levels the first" {
  columns = [column([100, 0, 500]), column([200, 100, 300])]
  map = level.scroll(columns, in_order(3), Viewport { height: 100 })
  expect map.offsets(0, 100) == [100, 200] and map.offsets(0, 300) == [300, 400]
  expect map.offsets(1, 250) == [100, 250] and map.offsets(1, 300) == [100, 300]
}

test "a bounce in a note that fits the viewport doesn't lose the reader's place in a chapter" {
  columns = [column([each(300, 800)]), column([5000])]
  map = level.scroll(columns, in_order(1), Viewport { height: 800 })
  for offset in -1..=1 {
    expect map.offsets(0, offset) is none and map.position_of(0, offset) is none
  }

  expect map.offsets(1, 2000) == [0, 2000] and map.offsets(1, 9999) == [0, 4200]
  expect map.offsets_at(4200) == [0, 4200]
}

test "a column that can scroll by one unit takes the other from its start to its end" {
  map = level.scroll([column([801]), column([5000])], in_order(1), Viewport { height: 800 })
  expect map.offsets(0, 0) == [0, 0] and map.offsets(0, 1) == [1, 4200]
  expect map.position_of(0, 0) == 0 and map.position_of(0, 1) == 4200
}

test "if every column fits the viewport, only the shared bar gives an answer" {
  map = level.scroll([column([300]), column([500])], in_order(1), Viewport { height: 800 })
  (scrolled, offset) = (each(0, 1), each(-1, 0, 1))
  expect map.offsets(scrolled, offset) is none and map.position_of(scrolled, offset) is none
  expect map.length == 0 and map.offsets_at(0) == [0, 0]
}

// Columns whose first two blocks are linked in order, in a viewport that's 800 high.
fn linked_map(heights: [List<Int>]) -> ScrollMap {
  links = List.filled_by(heights.size - 1, pair => in_order(2, pair)).flatten()
  level.scroll(heights.map(each => column(each)), links, Viewport { height: 800 })
}

test "a link that one column can't bring to the reading line keeps its band, and sets no pace" {
  map = linked_map([[1200, 600], [20, 1780]])
  expect map.layout.bands.size == 2 and map.ends == [1000, 1000]
  expect map.offsets(0, 500) == [500, 500] and map.offsets(1, 20) == [20, 20]
  expect linked_map([[4980, 20], [2000, 20, 7180]]).offsets(0, 1000) == [1000, 2000]
  expect linked_map([[20, 1780], [20, 1780], [1200, 600]]).offsets(0, 500) == [500, 500, 500]
}

test "a middle block that can't reach the reading line sets no pace" {
  first = each(20, 980)
  map = linked_map([[first, 1800 - first], [1200, 600], [first, 1800 - first]])
  expect map.offsets(0, 500) == [500, 500, 500]
}

test "a middle block that can't reach the reading line still joins the blocks on either side" {
  (first, second) = each((1200, 600), (10, 10))
  expect scroll_to(linked_map([[200, 1600], [first, second], [600, 1200]]), 0, 200)[2] == 600
}

test "two middle blocks that can't reach the reading line still join the outer ones" {
  map = linked_map([[200, 1600], [1200, 600], [10, 10], [600, 1200]])
  expect map.offsets(0, 200) == [200, 428, 0, 600] and map.offsets(3, 600) == [200, 428, 0, 600]
}

fn can_reach(map: ScrollMap, viewport: Viewport, at: Int, block: Int) -> Bool {
  max(map.layout.tops[at][block] - viewport.reading_line, 0) < map.ends[at]
}

// Every column's offset at each position of the shared bar.
fn all_offsets(map: ScrollMap) -> List<List<Int>> {
  List.filled_by(map.length + 1, position => map.offsets_at(position))
}

test "two columns scroll just as they would without the links that either can't reach" {
  var dropped = 0
  for seed in 0..u64(3000) {
    Sample { columns, links } = sample(seed).first_pair()
    viewport = viewport_for(seed)
    map = level.scroll(columns, links, viewport)
    reached = kept_links(map.layout, links).filter(link => {
      can_reach(map, viewport, 0, link.left) and can_reach(map, viewport, 1, link.right)
    })

    without = level.scroll(columns, reached, viewport)
    expect all_offsets(map) == all_offsets(without)
    for scrolled, end in map.ends {
      for offset in 0..=end {
        expect map.offsets(scrolled, offset) == without.offsets(scrolled, offset)
      }
    }

    dropped += map.layout.bands.size - reached.size
  }

  expect dropped > 1000
}

test "links through middle blocks that are out of reach work as if they went straight across" {
  for seed in 0..u64(2000) {
    drawn = sample(seed)
    [left, right, third, ..] = drawn.columns else continue
    viewport = viewport_for(seed)
    links = drawn.first_pair().links

    // These last blocks have no height, so they're at the column's very end.
    middle = third + column(List.filled(left.size, 0))
    straight = level.scroll([left, right, middle], links, viewport)
    through = kept_links(straight.layout, links).flat_map(link => {
      block = third.size + link.left
      [Link { ..link, right: block }, Link { ..link, column: 1, left: block }]
    })

    expect all_offsets(level.scroll([left, middle, right], through, viewport))
      == all_offsets(straight).map(offsets => [0, 2, 1].map(at => offsets[at]))
  }
}

test "a long note takes two columns out of step between their own links, until they have more" {
  verses = column(List.filled(30, 100))
  columns = [verses, verses, column([100, 5000, 1000])]
  (links, viewport) = (across([0, 20]) + in_order(3, pair: 1), Viewport { height: 800 })
  expect level.scroll(columns, links, viewport).offsets(0, 1400) == [1400, 194, 4830]
  closer = level.scroll(columns, links + across([1, 2]), viewport)
  expect scroll_to(closer, 0, 1400)[1] == 1400
}
