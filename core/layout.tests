import ./samples { column }

test "a kept link gets a band, and any other gets its reason" {
  columns = [column([10, 20, 30]), column([5, 6, 7])]
  links = [
    Link { left: 2, right: 0 },
    Link { left: 1, right: 1 },
    Link { left: 1, right: 2 },
    Link { left: 0, right: 1 },
    Link { left: 2, right: 2 },
  ]

  layout = describe(columns, links, [1], [[0, 10, 30], [0, 5, 11]])
  expect layout.height == 60
  expect layout.bands == [
    Band {
      link: 1,
      column: 0,
      left: Span { top: 10, bottom: 30 },
      right: Span { top: 5, bottom: 11 },
    },
  ]

  expect layout.discarded.map(each => "{each.link}: {each.reason}") == [
    "0: it crosses link 1",
    "2: it shares a block with link 1",
    "3: it shares a block with link 1",
    "4: it needs padding in a gap that allows none",
  ]
}

test "empty columns have no height" { expect describe([[], []], [], [], [[], []]).height == 0 }
