import level { Block, Discard, Layout, Link, Viewport }
import ../core/model
import ../core/samples {
  Sample, across, column, fixed, in_order, kept_ids, kept_links, sample, stanza, verse_sample,
}

fn weighted(links: [Link], weights: [Int]) -> List<Link> {
  List.filled_by(links.size, id => Link { ..links[id], weight: weights[id] })
}

fn without_room(ids: [Size]) -> List<Discard> {
  ids.map(link => Discard { link, reason: :no_room })
}

test "linked blocks start level, and the shorter column is padded" {
  columns = [column([20, 20, 20]), column([90, 10])]
  layout = level.pad(columns, [Link { left: 0, right: 0 }, Link { left: 2, right: 1 }])
  expect layout.tops == [[0, 45, 90], [0, 90]]
  expect layout.height == 110 and kept_ids(layout) == [0, 1] and layout.discarded.is_empty()
}

test "padding passes through a middle column in both directions" {
  columns = [column([50, 10, 10]), column([10, 10, 10]), column([10, 40, 10])]
  links = in_order(3) + in_order(3, pair: 1)
  expect level.pad(columns, links).tops == [[0, 50, 90], [0, 50, 90], [0, 50, 90]]
}

test "the lighter of two crossing links is reported" {
  links = [Link { left: 0, right: 1 }, Link { left: 1, right: 0, weight: 2 }]
  layout = level.pad([column([10, 10]), column([10, 10])], links)
  expect layout.tops == [[0, 10], [10, 20]]
  expect layout.discarded == [Discard { link: 0, reason: :crosses(1) }]
}

test "padding for a paragraph goes above the heading that it's kept with" {
  columns = [[Block { height: 10 }, Block { height: 5 }, fixed(10)], column([50, 10])]
  links = [Link { left: 0, right: 0 }, Link { left: 2, right: 1 }]
  expect level.pad(columns, links).tops == [[0, 45, 50], [0, 50]]
}

test "of two links that a closed gap keeps from both being level, the lighter or lower gives way" {
  columns = [[Block { height: 10 }, fixed(10)], column([30, 10])]
  (weight, loser) = each((0, 1), (1, 1), (2, 0))
  layout = level.pad(columns, weighted(in_order(2), [1, weight]))
  expect layout.discarded == without_room([loser])
}

test "closed gaps in one column can leave no room in a pair that it isn't part of" {
  columns = [[fixed(10), fixed(10)], column([5, 5]), column([30, 5])]
  links = [Link { left: 1, right: 1, weight: 2 }, Link { column: 1, left: 1, right: 1 }]
  expect level.pad(columns, links).discarded == without_room([1])
}

test "no columns, one column and empty columns need nothing" {
  expect level.pad([], []) == Layout { tops: [], height: 0, bands: [], discarded: [] }
  expect level.pad([column([3, 4])], []).tops == [[0, 3]]
  expect level.pad([[], column([3]), []], []).tops == [[], [0], []]
}

test "a link to a block that isn't there is refused" {
  expect level.pad([column([1]), []], [Link { left: 0, right: 0 }]) fails :no_such_block(0)
}

test "the largest lengths and weights don't overflow" {
  half = 1 << 59
  columns = [[Block { height: 0 }, fixed(0), Block { height: half }], column([half, 0, 0])]
  links = [Link { left: 0, right: 0, weight: half }, Link { left: 2, right: 1, weight: half }]
  expect level.pad(columns, links).tops == [[0, 0, half], [0, half, half]]
}

test "a document that's magnified to the limits doesn't overflow, and keeps the same links" {
  for seed in 0..u64(2000) {
    small = sample(seed)
    large = small.magnified()
    expect level.pad(large.columns, large.links).discarded
      == level.pad(small.columns, small.links).discarded
  }
}

test "if every gap allows padding, the heaviest set is kept" {
  for seed in 0..u64(2000) {
    Sample { columns, links } = sample(seed).opened()
    kept = kept_links(level.pad(columns, links), links)
    for pair in 0..columns.size {
      weight = kept.filter(link => link.column == pair).sum(link => link.weight)
      expect weight == model.greatest_weight(links.filter(link => link.column == pair))
    }
  }
}

test "kept links are level and never cross, and no column is longer than it has to be" {
  for seed in 0..u64(2000) {
    Sample { columns, links } = sample(seed)
    layout = level.pad(columns, links)
    leveled = kept_links(layout, links)
    for link in leveled {
      expect layout.tops[link.column][link.left] == layout.tops[link.column + 1][link.right]
      expect leveled.count(other => model.clash(link, other)) == 1
    }

    highest = model.highest_tops(columns, leveled) else panic("they were leveled")
    expect layout.tops.map(tops => tops.last() else 0) == highest.map(tops => tops.last() else 0)
  }
}

test "two columns keep the heaviest set that the gaps allow, then the largest, then the highest" {
  for seed in 0..u64(2000) {
    for drawn in [sample(seed), verse_sample(seed, 2)] {
      Sample { columns, links } = drawn.first_pair()
      expect kept_ids(level.pad(columns, links)) == model.best_allowed_sets(columns, links).sorted()
    }
  }
}

test "each pair of columns keeps just what it would alone, if all of that can be level together" {
  var together = 0
  for seed in 0..u64(1000) {
    for drawn in [sample(seed), verse_sample(seed, 4)] {
      Sample { columns, links } = drawn
      (survivors, best) =
        (kept_ids(level.pad(columns, links)), model.best_allowed_sets(columns, links))
      if model.highest_tops(columns, best.map(id => links[id])) is none {
        expect model.may_keep(columns, links, survivors)
      } else {
        expect survivors == best.sorted()
        together += 1
      }
    }
  }

  expect 200 < together < 1800
}

test "where no links cross, each pair's best get room in order of weight, and then the others" {
  for seed in 0..u64(2000) {
    drawn = sample(seed)
    var links = List<Link>()
    for link in drawn.links {
      if not links.any(other => model.clash(link, other)) {
        links.push(Link { ..link, weight: 100 - links.size })
      }
    }

    best = model.best_allowed_sets(drawn.columns, links)
    var fitting = List<Size>()
    for next in List<Size>.filled_by(links.size, id => id).sorted_by(id => not best.has(id)) {
      tried = (fitting + [next]).map(id => links[id])
      if model.highest_tops(drawn.columns, tried) is not none { fitting.push(next) }
    }

    expect kept_ids(level.pad(drawn.columns, links)) == fitting.sorted()
  }
}

test "a link that only lost to one with no room is kept after all" {
  columns = [[fixed(10), fixed(10)], column([5, 30, 10])]
  links = [Link { left: 1, right: 2, weight: 9 }, Link { left: 1, right: 1 }]
  layout = level.pad(columns, links)
  expect layout.tops == [[0, 10], [2, 10, 40]]
  expect layout.discarded == [Discard { link: 0, reason: :shares_block(1) }]
}

test "with closed gaps and crossing links, each link gets its turn in the order of the notes" {
  var second_chances = 0
  for seed in 0..u64(2000) {
    for drawn in [sample(seed), verse_sample(seed, 5)] {
      Sample { columns, links } = drawn
      survivors = kept_ids(level.pad(columns, links))
      expect model.may_keep(columns, links, survivors)

      first_round = model.best_allowed_sets(columns, links)
      if survivors.any(id => not first_round.has(id)) { second_chances += 1 }
    }
  }

  expect second_chances > 200
}

test "links get their turns in that order when most of their weights tie" {
  for seed in 0..u64(2000) {
    drawn = sample(seed)
    links = drawn.links.map(link => Link { ..link, weight: link.weight % (1 + Int(seed % 2)) })
    expect model.may_keep(drawn.columns, links, kept_ids(level.pad(drawn.columns, links)))
  }
}

test "the reason for discarding a link is true, so none could have been kept as well" {
  for seed in 0..u64(2000) {
    Sample { columns, links } = sample(seed)
    layout = level.pad(columns, links)
    leveled = kept_links(layout, links)
    for discard in layout.discarded {
      link = links[discard.link]
      match discard.reason {
        :crosses(id) | :shares_block(id) => {
          expect kept_ids(layout).has(id) and model.clash(link, links[id])
          is_shared = link.left == links[id].left or link.right == links[id].right
          expect is_shared == (discard.reason is :shares_block(_))
        }
        :no_room => expect model.highest_tops(columns, leveled + [link]) is none
      }
    }
  }
}

// This has to finish within the time that a test is allowed.
test "an introduction that's held at the top of the strip can be linked to every verse of a book" {
  verses = 50_000
  columns = [column(List.filled(1 + verses, 20)), [fixed(50)]]
  layout = level.pad(columns, List.filled_by(verses, at => Link { left: 1 + at, right: 0 }))
  expect layout.discarded.count(each => each.reason is :no_room) == verses
}

// Eight lines, beside a translation whose first line wraps.
fn octaves() -> List<List<Block>> { [stanza([14; 8]), stanza([28, 14, 14, 14, 14, 14, 14, 14])] }

test "one line that wraps doesn't cost a stanza its other seven links" {
  layout = level.pad(octaves(), weighted(in_order(8), [each(1, 7), 1, 1, 1, 1, 1, 1, 1]))
  expect layout.discarded == without_room([0]) and layout.height == 126
  expect layout.tops == [[14, 28, 42, 56, 70, 84, 98, 112], [0, 28, 42, 56, 70, 84, 98, 112]]
}

test "a line that outweighs the rest of its stanza is kept alone" {
  layout = level.pad(octaves(), weighted(in_order(8), [8, 1, 1, 1, 1, 1, 1, 1]))
  expect layout.discarded == without_room([1, 2, 3, 4, 5, 6, 7])
  expect layout.tops == [[0, 14, 28, 42, 56, 70, 84, 98], [0, 28, 42, 56, 70, 84, 98, 112]]
}

test "print keeps a lighter link of a block than a screen does, if that leaves room for another" {
  columns = [stanza([10, 10]), stanza([30, 10, 10])]
  links = [
    Link { left: 0, right: 0, weight: 4 },
    Link { left: 0, right: 1, weight: 3 },
    Link { left: 1, right: 2, weight: 2 },
  ]

  layout = level.pad(columns, links)
  expect layout.discarded == [Discard { link: 0, reason: :shares_block(1) }]
  expect layout.tops == [[30, 40], [0, 30, 40]]
  expect kept_ids(level.scroll(columns, links, Viewport { height: 10 }).layout) == [0, 2]
}

test "of two sets with the same weight and size that the gaps allow, the higher is kept" {
  columns = [stanza([10, 10, 10, 10]), stanza([10, 20, 10, 10])]
  layout = level.pad(columns, weighted(in_order(4), [2, 2, 3, 1]))
  expect layout.discarded == without_room([2, 3])
  expect layout.tops == [[0, 10, 20, 30], [0, 10, 30, 40]]
}

test "beside a column that can't move, two light links win over a heavy one" {
  columns = [List.filled(4, fixed(20)), column([5, 35, 20, 10])]
  layout = level.pad(columns, weighted(across([1, 2, 3]), [3, 2, 2]))
  expect layout.discarded == without_room([0])
  expect layout.tops == [[0, 20, 40, 60], [0, 5, 40, 60]]
}

test "a third column follows a stanza and its translation" {
  links = in_order(8) + in_order(8, pair: 1)
  layout = level.pad(octaves() + [column([14; 8])], links)
  expect layout.discarded == without_room([0])
  expect layout.tops[0] == [14, 28, 42, 56, 70, 84, 98, 112]
  expect layout.tops[1] == [0, 28, 42, 56, 70, 84, 98, 112] and layout.tops[2] == layout.tops[1]
}
