import ./chains
import ./samples { across, column, fixed, sample, stanza }

test "the graph library's tangles pass the check" {
  for seed in 0..u64(1000) {
    drawn = sample(seed)
    sheet = Sheet(drawn.columns)
    chain = chains.heaviest(drawn.links, List.filled_by(drawn.links.size, id => id))
    expect check(sheet, drawn.links, chain, search_tangles(sheet, drawn.links, chain).labels)
  }
}

test "labels that split the heads, a closed gap or a link, or that fall, don't pass" {
  sheet = Sheet([[fixed(1)], column([1, 1, 1])])
  links = [Link { left: 0, right: 0 }]
  expect check(sheet, links, [0], [0, 0, 0, 0, 1, 2])
  expect not check(sheet, links, [], [0, 0, 1, 1, 1, 2])
  expect not check(sheet, links, [], [0, 1, 0, 1, 1, 2])
  expect not check(sheet, links, [0], [0, 0, 0, 1, 1, 2])
  expect not check(sheet, links, [0], [0, 0, 0, 0, 2, 1])
}

test "a body has what links and closed gaps hold together, and the rest goes with the heads" {
  sheet = Sheet([[fixed(1)] + stanza([1, 1]), column([1, 1, 1])])
  links = across([0, 2])
  expect bodies(sheet, links, [0, 1]) == Bodies { labels: [0, 0, 1, 1, 0, 0, 0, 1], count: 2 }
}
