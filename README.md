# level

Keeps matching passages of two or more columns level, such as a text, its translation and a commentary. You pass each column's block heights, and weighted links between blocks of neighboring columns. It keeps the heaviest links that don't cross, and then either pads the gaps for print, or maps scroll positions for a screen.

Add it to a project with `stet add PATH/TO/level local/level`.

```stet
import local/level { Block, Link, Viewport }

fn main() {
  original: List<Block> = [Block { height: 20 }, Block { height: 20 }, Block { height: 60 }]
  translation: List<Block> = [Block { height: 90 }, Block { height: 70 }]
  columns: List<List<Block>> = [original, translation]
  links: List<Link> = [
    Link { left: 0, right: 0, weight: 5 },
    Link { left: 2, right: 1, weight: 5 },
    Link { left: 1, right: 0 },
  ]

  page = level.pad(columns, links)
  Console.print("{page.tops}")  // [[0, 45, 90], [0, 90]]
  for discard in page.discarded {
    Console.print("link {discard.link}: {discard.reason}")  // link 2: it shares a block with link 0
  }

  map = level.scroll(columns, links, Viewport { height: 50 })
  Console.print("{map.offsets(0, 40)}")  // [40, 90]
}
```

demo/main.stet draws a poem in three columns, in both ways. To see it, run `stet run demo/main.stet > poem.svg`.

## What you pass
Lengths are whole numbers, in a unit of your choice. For fractions of a pixel, use a finer unit, such as 1/64.

| Type | Fields |
|-|-|
| `Block` | `height`. `gap` (0) is space that's always above it. `stretch` (1) is that gap's share of any padding, and 0 allows none: use it to keep a paragraph under its heading, or a first block at the top of the page. |
| `Link` | Joins block `left` of `column` (0) to block `right` of the next column, with a `weight` (1). |
| `Viewport` | The `height` that a column shows, and the `reading_line` (0), measured from its top, on which linked blocks are level. |

Both calls fail with a `Problem` if a link names a block that doesn't exist, or if the lengths, the stretches or the weights add up to more than 2^60. A negative one of those, a reading line below the viewport, or scrolling a column that doesn't exist is the caller's bug, and panics.

## What you get
`pad(columns, links)` returns a `Layout`:

| Field | What it holds |
|-|-|
| `tops[column][block]` | Where each block starts. |
| `height` | Where the longest column ends. |
| `bands` | A connector for each kept link: its place in your list, its `column`, and the `top` and `bottom` of its `left` and `right` blocks. |
| `discarded` | Each other link's place in your list, and the reason. It `crosses` a kept link or `shares_block` with one, or there's `no_room`, since it needs padding in a gap that allows none. |

`scroll(columns, links, viewport)` returns a `ScrollMap`. Make a new one when the heights or the viewport change.

| Member | What it gives |
|-|-|
| `offsets(column, offset)` | How far to scroll every column when the reader has scrolled this one. |
| `ends` | Each column's greatest offset. |
| `layout` | A `Layout` with no padding. To draw a band, subtract each column's offset from its side. |
| `length`, `offsets_at(position)`, `position_of(column, offset)` | The same for one shared scroll bar, which goes from 0 to `length`. |

NOTES.md has the rules for ties and other corner cases.

## Speed
Four columns of 30,000 blocks with 270,000 links take about 0.1 s, and a scroll lookup takes under a microsecond. Gaps that allow no padding slow `pad` down, at worst quadratically, where they tie long runs of links together or turn down many links on one block. With nine gaps in ten closed, that document takes 1 s. Two wholly closed columns of 500 blocks, with each block linked to all of the other's, take 2 s.

## What's proved
These hold for every call that returns.
- In print, each column keeps its order, its blocks don't overlap, and a gap that allows no padding gets none.
- Every link comes back exactly once, as a band or as discarded, and a band covers the two blocks that its link names.
- Scrolling a column or the shared bar forward never moves any column backward, or outside 0 to its item of `ends`.
- When a column that can scroll is at its start or its end, so are all the others.
- A call fails with a `Problem` only for the input listed above.

**Checked on every call:** in print, the blocks of a kept link start at exactly the same height. `pad` would panic rather than return one that doesn't. Likewise `scroll` checks that the points its mapping passes through are in order, which the proofs about scrolling start from.

**Only tested,** on thousands of small documents, against slow versions where there is one:
- Kept links don't cross, and they're the heaviest such set if every gap allows padding.
- The reason given for a discarded link is true.
- Padding is shared by stretch, and makes no column longer than it has to be.
- `ends` matches the columns' heights, no column reaches its end early, and linked blocks pass the reading line together.
- Valid input doesn't cause a panic.
