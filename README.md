# level

This package keeps matching passages of two or more columns level, such as a text, its translation and a commentary. You pass the height of each passage, or **block**, and weighted **links** between blocks of neighboring columns. It keeps the heaviest links that don't cross, reports the others, and lays the columns out in one of three ways.

- `pad` makes a **strip**, which is one long sheet with no page breaks. It pads the gaps between blocks so that linked blocks start at the same height.
- `paginate` does the same on the pages of a book.
- `scroll` adds no padding. It says how far to scroll each column so that linked blocks pass the **reading line** together. That's a line across the screen, at a height that you choose.

## An example
Add the package to a project with `stet add PATH/TO/level local/level`. Save this as src/main.stet, and run it with `stet run src/main.stet`.

```stet
import local/level { Block, Link, Viewport }

fn main() {
  paragraph = Block { height: 60, line_height: 10 }
  original: List<Block> = [Block { height: 20 }, Block { height: 20 }, paragraph]
  translation: List<Block> = [Block { height: 90 }, Block { height: 70, line_height: 10 }]
  columns: List<List<Block>> = [original, translation]
  links: List<Link> = [
    Link { left: 0, right: 0, weight: 5 },
    Link { left: 2, right: 1, weight: 5 },
    Link { left: 1, right: 0 },
  ]

  strip = level.pad(columns, links)
  Console.print("{strip.tops}")  // [[0, 45, 90], [0, 90]]
  for discard in strip.discarded {
    Console.print("link {discard.link}: {discard.reason}")  // link 2: it shares a block with link 0
  }

  book = level.paginate(columns, links, 120)
  for piece in book.pieces[0][2] {
    // page 0: 30 high at 90, and then page 1: 30 high at 0
    Console.print("page {piece.page}: {piece.height} high at {piece.top}")
  }

  map = level.scroll(columns, links, Viewport { height: 50 })
  if map.offsets(0, 40) is some(offsets) {
    Console.print("{offsets}")  // [40, 90]
  }
}
```

To see a poem laid out in all three ways, run `stet run demo/main.stet > poem.svg` in this folder.

## What you pass
Lengths are whole numbers in any unit, such as 1/64 of a pixel. Columns, blocks, links and pages are numbered from 0.

| A `Block`'s field | Default | What it is |
|-|-|-|
| `height` | | The block's height. |
| `gap` | 0 | The space that's always above it. |
| `stretch` | 1 | That gap's share of any padding. |
| `line_height` | 0 | Lets `paginate` cut it between lines. With 0, it's never cut. |
| `starts_page` | false | **Marks** it to start a page in `paginate`, as a chapter does. |

A gap whose stretch is 0 is a **closed gap**, and gets neither padding nor a page break. Use one to keep a paragraph under its heading, or a first block at the top. Any other gap is open.

A `Link` joins block `left` of `column` (0 by default) to block `right` of the next column, with a `weight` (1 by default). A `Viewport` has the `height` that a column shows, and a `reading_line` that's measured from its top (0 by default).

## What you get
`pad` returns a `Layout`. A block starts at `tops[column][block]`, and the longest column ends at `height`. `bands` has a connector for each kept link, with the `top` and `bottom` of its `left` and `right` blocks. `discarded` gives the reason for each other link: it `crosses` a kept one, it `shares_block` with one, or closed gaps leave it `no_room`.

`paginate` returns a `Book` of `page_count` pages, with the same links as the strip. `pieces[column][block]` lists a block's pieces, each with its `page`, `top` and `height`. A band also has a `page`, and covers the first pieces of its blocks.

`scroll` returns a `ScrollMap`. Make a new one when the heights or the viewport change.
- `offsets(column, offset)` says how far to scroll every column when the reader has scrolled this one. It's none if this one can't scroll, so leave the others where they are.
- `ends` has each column's greatest offset.
- `layout` is a `Layout` with no padding. To draw a band, subtract each column's offset from its side.
- For one shared scroll bar that goes from 0 to `length`, use `offsets_at(position)` and `position_of(column, offset)`.

All three calls fail with a `Problem` if a link names a block that doesn't exist, or if the lengths, the stretches or the weights add up to more than 2^60. A negative length, stretch or weight, a page height below 1, a reading line below the viewport, or scrolling a column that doesn't exist is the caller's bug, and panics.

## What's proved
These rules hold for every call that returns. The claims are in level.stet and core/scrolling.stet.

**For `pad` and `scroll`**
- A call fails for just the input listed above.
- Every link comes back exactly once. A band covers its link's blocks, and the reason for discarding a link is true.
- Kept links never cross, and no two between the same columns share a block.
- On a screen, or if every gap is open, no set of links that don't cross is heavier than the kept one, and no link gets `no_room`.
- A layout's `height` is where its longest column ends.

**On a strip**
- The two blocks of a kept link start at exactly the same height.
- Blocks stay in order and never overlap, and closed gaps get no padding.
- No discarded link could have been kept as well. With two columns, no set that the gaps allow to be level without crossing is heavier than the kept one.

**On pages**
- The kept and discarded links are exactly the strip's, and a band covers its blocks' first pieces.
- A block's pieces add up to its height. It's only cut when the rest doesn't fit, at the lowest place that its lines allow, and it goes on at the top of the next page.
- A book has at most 1,000,000 pages. Input that `pad` refuses is refused, and any other can only fail with `does_not_fit` or `too_many_pages`.

**On a screen**
- Columns have no padding, and each scrolls by its height less the viewport's, or not at all if it fits.
- Scrolling forward never moves any column backward or past its ends, even if the reader changes columns. The scrolled column stays where it's put.
- Scrolling a column to its start or its end takes the others to theirs, and none that can scroll ends sooner. A column that can't scroll moves nothing.
- Scrolling a block of a kept link to the reading line brings its partner there too, or leaves the partner's column at its start if the partner begins above the line. This doesn't apply if either column would have to reach its end, if the scrolled one is still at its start, or if an earlier block of that column starts at the same height.
- Asking for offsets or a position never panics if the column exists.

The proofs rely on the claims of Stet's libraries, and on the checks below.

## What's checked on every call
Two parts aren't proved, so their answers are checked, and a wrong one would panic. One finds the blocks that have to move together. The other finds where blocks start on pages, and its check is proved to catch any book that breaks these rules.
- The two blocks of a kept link start on the same page, at the same height.
- A column's pieces are in order, never overlap, and lie inside the book's pages.
- Neither space nor a page break goes into a closed gap, and the block above one isn't cut.
- A marked block, and every block that kept links join to it, is the first thing in its column on its page.

## What's only tested
These are tested on examples and on thousands of small documents, against slow models where there are any.
- The tests check which links are kept when weights tie, or when three or more columns have closed gaps.
- Padding is shared as described below, on each page as on a strip. It doesn't depend on the order of the columns, if the same links are kept.
- Each block starts on the earliest page that it can, a page's first block loses its gap, and a book ends with its last piece. Marks only spread along kept links, and `pad` and `scroll` ignore them.
- `paginate` only refuses a valid document if it has no layout or too many pages.
- The tests check the pace of scrolling between links, and that blocks joined through a middle column pass the reading line together.
- The tests check the order of a layout's lists, and which problem and block are reported.
- The three calls finish on valid input without a panic, even with totals of 2^60.

## Advice and limits
NOTES.md has the rules for ties and other corner cases.

### Links in print
Closed gaps win over links, so `pad` may keep other links than `scroll` does. With three or more columns, each neighboring pair keeps the set that it would keep alone, if all those sets can be level together. **If they can't, the kept links may not be the heaviest that could be.**

### Padding
Gaps share padding by their stretch, and so do linked passages beside a longer one. So passages that are alike in every column get the same, apart from rounding and these limits.
- **No column grows longer than it has to.** Its last link stays as high as it can be, even if its neighbors then share unevenly. To free that link, give the column another one further down.
- **Where links overlap, the least padded gaps share first.** The others take what's left, which may be more than their stretch calls for.
- **Closed gaps are settled from the outside in.** A closed gap first moves as one with the linked passages between its two blocks, and they share their padding afterward. So if another column's links lead from a row inside that span to one outside, the shares may be uneven, even between passages that are alike.

### Pages
If a block has to go over to the next page, its partners go too, with whatever closed gaps tie to them. After page 0, a block that's first in its column on a page loses its `gap`. A cut leaves at least two lines on each side.

Mark a chapter's heading, and every block that kept links join to it counts as marked too. A discarded link passes nothing on, so mark the heading in each column if its link may be discarded. A marked heading may be padded down its page, to level a link below it.

**A document that has a strip may have no book,** since `paginate` never discards a link or breaks a closed gap to get by. It fails with `does_not_fit`, which names a `column` and a `block`, in two cases.
- The block is too tall, or closed gaps and kept links hold it to a page where it can't fit. If they keep it from being cut, it has to fit whole, whatever its line height. Give it a line height, open a gap near it, drop a link or use a taller page.
- The block counts as marked, and they hold it on the same page as the block above it. A taller page doesn't help. So mark a heading and not a paragraph that's tied under it, and leave the gaps above the heading and its partners open.

### Scrolling
- Ending together comes before being level. A linked block that its column can't bring to the reading line before its end keeps its band, but has no say in the pace. In a middle column, it still joins the blocks on either side.
- A third column's links can take two columns out of step between their own links, even by more than a screen beside a long note. Link those two more closely.

### Speed
Four columns of 30,000 blocks with 270,000 links take about 0.1 s, or about 0.5 s to `pad` with closed gaps. Two such columns take about 0.1 s, however many gaps are closed. `paginate` adds under 0.1 s for three such columns, and a scroll lookup takes under a microsecond. A document of hundreds of millions of blocks is too large, and panics.

With three or more columns, these shapes are much slower in print.
- Many links that closed gaps tie together can take quadratic time, such as 2 s for 20,000 whose weights rise all the way down. Eight columns of 30,000 blocks, with every other one wholly closed, have taken 6 s. Four with some closed gaps have taken 13 s beside a note whose closed gap spans them all.
- A poem that may only be padded at the top takes quadratic time too. Beside two open columns, 8,000 lines take 1.5 s, and with a sparsely linked fourth column, 4,000 take 3 s. **An open column between two such poems of 30,000 lines takes about 11 s with 60,000 links, and about two minutes with 660,000.**
- If a third column leaves no room for many links on one block, the whole document is laid out again for each. That's 6 s for 1,000 of them in columns of 30,000 blocks, and it multiplies the first cost.
- A row of linked blocks can take time that's quadratic in the number of columns, such as 0.4 s for 20 rows across 2,000.
