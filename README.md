# level

Keeps matching passages of two or more columns level, such as a text, its translation and a commentary. You pass each column's block heights, and weighted links between blocks of neighboring columns. It keeps the heaviest links that don't cross, and then either pads the gaps for print, on one strip or on pages, or maps scroll positions for a screen.

Add it to a project with `stet add PATH/TO/level local/level`.

```stet
import local/level { Block, Link, Viewport }

fn main() {
  paragraph = Block { height: 60, line_height: 10 }
  original: List<Block> = [Block { height: 20 }, Block { height: 20 }, paragraph]
  translation: List<Block> = [Block { height: 90 }, Block { height: 70, line_height: 10 }]
  columns: List<List<Block>> = [original, translation]
  links: List<Link> = [
    Link { left: 0, right: 0, weight: 5 },
    Link { left: 2, right: 1, weight: 5 },
    Link { left: 1, right: 0 },
  ]

  strip = level.pad(columns, links)
  Console.print("{strip.tops}")  // [[0, 45, 90], [0, 90]]
  for discard in strip.discarded {
    Console.print("link {discard.link}: {discard.reason}")  // link 2: it shares a block with link 0
  }

  book = level.paginate(columns, links, 120)
  for piece in book.pieces[0][2] {
    // page 0: 30 high at 90, and then page 1: 30 high at 0
    Console.print("page {piece.page}: {piece.height} high at {piece.top}")
  }

  map = level.scroll(columns, links, Viewport { height: 50 })
  if map.offsets(0, 40) is some(offsets) {
    Console.print("{offsets}")  // [40, 90]
  }
}
```

demo/main.stet draws a poem in three columns, in all three ways. To see it, run `stet run demo/main.stet > poem.svg`.

## What you pass
Lengths are whole numbers, in a unit of your choice. For fractions of a pixel, use a finer unit, such as 1/64.

| Type | Fields |
|-|-|
| `Block` | `height`. `gap` (0) is space that's always above it. `stretch` (1) is that gap's share of any padding, and 0 allows none: use it to keep a paragraph under its heading, or a first block at the top of the page. `line_height` (0) lets `paginate` cut the block between its lines, and with 0 it's never cut. `starts_page` (false) marks it to start a new page, as a chapter does. The other calls ignore those two. |
| `Link` | Joins block `left` of `column` (0) to block `right` of the next column, with a `weight` (1). |
| `Viewport` | The `height` that a column shows, and the `reading_line` (0), measured from its top, on which linked blocks are level. |

All three calls fail with a `Problem` if a link names a block that doesn't exist, or if the lengths, the stretches or the weights add up to more than 2^60. `paginate` has two more problems, which are under Pages. A negative length, line height, stretch or weight, a page height below 1, a reading line below the viewport, or scrolling a column that doesn't exist is the caller's bug, and panics.

## What you get
`pad(columns, links)` returns a `Layout`:

| Field | What it holds |
|-|-|
| `tops[column][block]` | Where each block starts. |
| `height` | Where the longest column ends. |
| `bands` | A connector for each kept link: its place in your list, its `column`, and the `top` and `bottom` of its `left` and `right` blocks. |
| `discarded` | Each other link's place in your list, and the reason. It `crosses` a kept link or `shares_block` with one, or there's `no_room`, since it needs padding in a gap that allows none. |

`paginate(columns, links, page_height)` returns a `Book`:

| Field | What it holds |
|-|-|
| `page_count` | The number of pages, which is 0 if there are no blocks. |
| `pieces[column][block]` | The block's pieces in order, each with its `page` (from 0), its `top` on that page, and its `height`. |
| `bands` | The links that `pad` keeps. Each band also has its `page`, and covers the first piece of each of its blocks. |
| `discarded` | Just what `pad` discards, with the same reasons. |

`scroll(columns, links, viewport)` returns a `ScrollMap`. Make a new one when the heights or the viewport change.

| Member | What it gives |
|-|-|
| `offsets(column, offset)` | How far to scroll every column when the reader has scrolled this one. It's none if this column's end is 0: leave the others where they are. |
| `ends` | Each column's greatest offset. |
| `layout` | A `Layout` with no padding. To draw a band, subtract each column's offset from its side. |
| `length`, `offsets_at(position)`, `position_of(column, offset)` | The same for one shared scroll bar, which goes from 0 to `length`. That's 0 if every column fits. `position_of` is none when `offsets` is. |

## Which links print keeps
Closed gaps win over links, so `pad` may keep other links than `scroll` does.
- With two columns, it keeps the heaviest set that doesn't cross and that the gaps allow to be level all at once.
- With more, it takes for each neighboring pair the set that it would keep as the only two columns. If all those sets can be leveled together, exactly they are kept.
- **If they can't, the kept links may not be the heaviest that could be.** Those sets' links are leveled heaviest first, and then other links get their turn, until no discarded link could be kept as well.

NOTES.md has the rules for ties and other corner cases.

## How padding is shared
Gaps share padding by their stretch, and so do linked passages beside a longer one. So passages that are alike in every column get the same, apart from rounding and the limits below.
- **No column grows longer than it has to.** Its last link stays as high as it can be, even if that stops its neighbors from sharing padding evenly. To free that link, give the column another one further down.
- **A closed gap holds just its own two blocks,** and those that are joined to them. Linked passages between them still share their padding by stretch.
- **Where links overlap, the least padded gaps go first.** Of all the routes down the columns and across their links, the one with the least padding for its stretch shares that by stretch. Its blocks then stay put, and the next does the same. The other gaps take what's left, so they may get more than their stretch calls for. Say that paragraphs of 150, 41 and 41 each span two linked verses of 20, beside a note of 600. The tall paragraph and the last four verses get 74 each, and the first two verses get 92.
- **Closed gaps are settled from the outside in.** A closed gap first moves as one with all that lies between its blocks, and the padding inside is shared afterward. So if another column's links lead from a row inside to one outside, the shares nearby may be uneven, **even between passages that are alike.** And if closed gaps of two columns overlap, with neither inside the other, they keep the distance that they have when every block is as high as it can be.

## How columns scroll
- A linked block that its column can't bring to the reading line before its end has no say in the pace. Its link keeps its band. In a middle column it still joins the blocks on either side, which pass the line together.
- A third column's links can take two columns out of step between their own links, even by more than a screen beside a long note. Link those two more closely.

## Pages
- **Placing.** Every block starts on the earliest page that it can. If one has to go over, its partners go too, with whatever closed gaps tie to them. After page 0, a block that's the first thing in its column on a page loses its `gap`.
- **Cutting.** A block may be cut a whole number of lines from its top, with at least two lines' height of it on each side. It's only cut when the rest doesn't fit, at the lowest such place that does, and it goes on at the very top of the next page.
- **Closed gaps.** A block whose `stretch` is 0 starts just its gap below the block above, on the same page, and that block is never cut. If it's its column's first, it starts at its gap on page 0.
- **Marks.** A block such as `Block { height: 40, starts_page: true }` is the first thing in its column on its page. Mark a chapter once: every block that kept links join to it, directly or across several columns, counts as marked too. A discarded link passes nothing on, so mark a heading in each column if its link may be discarded. A column that the mark doesn't reach carries on down its page.
  - A marked block still starts on the earliest page that it can, so its own mark doesn't move one that's first there anyway. A block with no height counts as something on a page, and so does the last piece of a cut block.
  - Like any block that's first on a page, it loses its `gap` after page 0, and may be padded or cut. So a marked heading may be padded down its page, to level a link below it. The space that it leaves on the page before stays empty.
- **Padding.** Each page is padded as a strip of its own pieces and links would be, where a continuation is a closed first block with no gap. So unused space stays at the foot.

**A document that has a strip may have no layout on pages,** since `paginate` never discards a link or breaks a closed gap to get by. It then fails with `does_not_fit`, which has the `column` and `block` of one that's too tall, or of one among blocks that closed gaps and kept links hold to a page where they can't fit. A block that they keep from being cut has to fit whole, whatever its line height. Give that block a line height, open a gap near it, drop a link or use a taller page. A book of more than 1,000,000 pages fails with `too_many_pages`.

**A mark doesn't break a closed gap either.** If closed gaps and kept links hold a block that counts as marked on the same page as the block above it, the call fails with `does_not_fit`, however tall the page is. So mark a chapter's heading, and not a paragraph that's tied under it, and leave the gaps above the heading and its partners open.

## Speed
Four columns of 30,000 blocks with 270,000 links take about 0.1 s, and a scroll lookup takes under a microsecond. With closed gaps, `pad` takes about 0.5 s for those, and about 0.1 s for two such columns with 90,000 links, whatever share is closed. With more than two columns, these shapes are known to be much slower:
- Where closed gaps tie a long run of links together, `pad` can take quadratic time. It takes 2 s for 20,000 links whose weights rise all the way down. Columns of 30,000 blocks, with every other one wholly closed, have taken up to 1.5 s for three and 6 s for eight.
- A poem that may only be padded at the top takes quadratic time too. Beside two open columns, linked line by line, 8,000 lines take 1.5 s. With a fourth column that's linked at every fourth line, 4,000 take 3 s. **An open column between two such poems of 30,000 lines takes about 11 s with 60,000 links, and about two minutes with 660,000.**
- If many links on one block have no room because of a third column, `pad` lays the whole document out again for each. That's 6 s for 1,000 of them in columns of 30,000 blocks, and it multiplies the first cost.
- A row of linked blocks can take time that's quadratic in the number of columns: 0.4 s for 20 rows across 2,000.

`paginate` calls `pad` once, and adds under 0.1 s for three columns of 30,000 blocks with 60,000 links, even if they're all tied together or all marked. Three columns that are each one block of a million pages take under 0.1 s too, and a column of a million marked blocks takes about 1 s.

## What's proved
These hold for every call that returns. The claims are on `pad`, `paginate` and `scroll` in level.stet, and on `ScrollMap` and the lemmas below it in core/scrolling.stet.

**Both `pad` and `scroll`**
- Every link comes back exactly once, as a band or as discarded, and a band covers the two blocks that its link names.
- Kept links never cross, and no two between the same columns share a block.
- If a link is discarded because it `crosses` another or `shares_block` with it, that's true, and the other is kept.
- A layout's `height` is where its longest column ends.
- A call fails with a `Problem` for just the input listed above.

**On a strip**
- The two blocks of a kept link start at exactly the same height.
- Each column keeps its order, its blocks don't overlap, and a gap that allows no padding gets none.
- A link is only discarded with `no_room` if no padding that the gaps allow could level it along with the kept ones. So no discarded link could have been kept as well.
- With two columns, no set of links that don't cross, and that the gaps allow to be level all at once, is heavier than the kept ones.
- If every gap allows padding, no set of links that don't cross is heavier than the kept ones, and nothing is discarded with `no_room`.

**On pages**
- The kept and the discarded links, with their reasons and order, are exactly the strip's. A band covers the first pieces of its link's blocks, and has their page.
- Each block's pieces add up to its height.
- A block is only cut where its lines allow, when the rest doesn't fit below where it is, and at the lowest such place that does. It goes on at the very top of the next page.
- A book has at most 1,000,000 pages.
- Input that `pad` refuses fails with one of `pad`'s problems. Any other can only fail with `does_not_fit` or `too_many_pages`, but when it does is only tested.

The search for where blocks start isn't proved. So these rules are **checked on every call,** which would panic if one were broken. It's proved that the check catches any book that breaks one.
- The two blocks of a kept link start on the same page, at exactly the same height.
- A column's pieces are in order, never overlap, and lie between the top and the foot of pages that the book has.
- Neither space nor a page break goes into a closed gap, and the block above one isn't cut.
- A marked block, and every block that kept links join to it, has nothing of its own column above it on the page where it starts.

**On a screen**
- No set of links that don't cross is heavier than the kept ones, whatever the gaps allow, and nothing is discarded with `no_room`.
- The layout has each column in order with no padding. A column's end, in `ends`, is its height less the viewport's, or 0 if it fits.
- Scrolling a column or the shared bar forward never moves any column backward, or past its start or its end. That holds too when the reader changes from one column to another.
- A column that can't scroll never moves the others: `offsets` and `position_of` are none for it at any offset, and never for any other column.
- The scrolled column stays where it's put.
- Scrolling a block of a kept link to the reading line brings its partner in the neighboring column exactly there too. A partner that starts above the line waits at its column's start. The rule doesn't apply if either column would have to scroll to its end or beyond, if the scrolled one is still at its start, or if an earlier block of that column starts at the same height.
- If a column can scroll, scrolling it to its start or its end takes all the others to theirs, and none that can scroll gets to its end sooner. One may still be at its start after another has left.
- Asking a `ScrollMap` for offsets or a position never panics, if the column exists.

**Where the proofs stop.** They rely on the claims of std and of the bitset and graph packages. The graph search that groups blocks which move together isn't proved, so its answer is checked on every call, which would panic if it were wrong. The rules above rest on that check. Nothing proves that the three calls return. Their sums and indexes are guarded at run time, and a document of hundreds of millions of blocks is too large for the graph package, and panics.

**Only tested,** on examples and on thousands of small documents, against slow versions where there is one:
- Which links are kept when sets weigh the same, or when there are more than two columns and some gaps allow no padding. The rules are above and in NOTES.md.
- Padding is shared as described above, doesn't depend on the order of the columns if the same links are kept, and makes no column longer than it has to be.
- On pages, each block starts on the earliest page that it can, a block that's first on a page loses its gap after page 0, each page is padded as its strip would be, and the book ends with its last piece.
- A mark is passed to no block that kept links don't join to it, and `pad` and `scroll` ignore marks.
- `paginate` only fails with `does_not_fit` if there's no layout, and with `too_many_pages` if there would be. It names the highest block that runs off the page, in the leftmost column.
- Blocks that are joined through a middle column pass the reading line together.
- The pace of scrolling between links, and that a block which its column can't bring to the reading line before its end has no say in it.
- The order of a layout's lists, and which `Problem` is reported.
- The three calls finish on valid input without a panic, even with totals at the limit of 2^60.
- The shared bar is no longer than the columns' `ends` put together.
