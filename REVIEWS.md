# Reviews

## 2027-01-08, at 27dad17
I found one bug, which is about speed. I found no wrong layout and no panic.

### Bug: `pad` takes up to minutes on an open column between two long poems
**Input.** There are three columns of 30,000 blocks, and every `gap` is 0.
- The outer two are poems that may only be padded at the top: block 0 has stretch 1, and the rest have 0. Their blocks are 14 high, but block i is 28 high where i is a multiple of 7 on the left, or of 11 on the right, as if that line wrapped.
- The middle column's blocks are 14 high, with stretch 1.
- In both pairs, a link of weight 1 joins block i to each block of the next column from i - reach to i + reach. So a reach of 0 is plain line by line.

**The right answer** is a layout in a second or a few. README.md gives 0.5 s for four such columns with 270,000 links and closed gaps, and up to 1.5 s for three with every other one wholly closed. The same document is that fast if the two blocks 0 are closed as well, and keeps just as many links.

**What it did,** in an optimized build:

| Reach | Links | Time for `pad` | With both blocks 0 closed too | With every gap open |
|-|-|-|-|-|
| 0 | 60,000 | **15 s** | 0.09 s | 0.06 s |
| 1 | 179,996 | **48 s** | 0.4 s | 0.09 s |
| 5 | 659,940 | **145 s** | 3 s | 0.3 s |

The time is quadratic: with a reach of 0, 2,000 blocks take 0.08 s and 8,000 take 1.1 s. `paginate` calls `pad`, so it waits as long. With an open gap every 14 lines, or with the poems side by side, 30,000 take under 0.1 s.

README.md does warn that closed gaps can cost quadratic time, and the owner let its slow shapes stay. I count this as a bug because no time that it lists is over 6 s, and this needs neither odd weights nor many links on a block.

### For the owner to decide
These all keep the written rules. A column is given by its heights, the page is 100 high, and a piece is (page, top, height).
1. **A chapter can start a page in one column only, if its heading's link is discarded.** The columns are [30, 10, 20, 10] and [130, 20, 20, 10], linked in order, and the 130 has lines of 10. Left block 1 is a marked heading, and its translation takes two lines. Both blocks 2 are tied under their headings, as README.md advises, and their link weighs 2. The headings' link gets `no_room`, so the right heading is (1, 30, 20), under the end of the chapter before. The only sign is one more item in `discarded`. Should README.md advise marking both headings?
2. **One mark can fail the whole book, however tall the page is.** This is the open question in NOTES.md. With [30, 10] and [30, 10, 10], mark left block 1 and link it to right block 2, a title that's tied under its chapter's number. On a page 1,000 high, the problem is "block 2 of column 1 can't be fitted on a page". That block is 10 high and unmarked, and nothing points to the mark. Should this be a problem of its own?
3. **A marked heading can't be held at the top of its page.** With [30, 10, 10] and [30, 80, 10], link the blocks 0 and the blocks 2, and mark both blocks 1. The left heading is padded down to (1, 35, 10). A stretch of 0 holds a column's first block at the top, but on a later chapter it fails with `does_not_fit`.
4. **`does_not_fit` may name the block below the one that's too tall.** For [120, 10], with lines of 10 in block 0 and a closed gap above block 1, it names block 1. The ticket allows either, though NOTES.md's "highest of them" reads as block 0.
5. **The other slow shape in README.md keeps growing.** A block that a third column holds at the top, with links to 1,000 blocks of a column of 30,000, takes 2 s. With 5,000 links it takes 13 s.

### What I tried
- README.md's example from a new project, by `stet add`, and the demo.
- 45,500 random documents of up to six columns, with marks, closed gaps, line heights, empty blocks and many tied weights, against a model of the rules for pages that I wrote in Python. Every block's page and every refusal matched, and each of 141,000 pages was padded as its own strip is.
- The same documents without marks and line heights, which left the strip and scrolling unchanged, and magnified to the limit of 2^60.
- 3,000 documents of three to five columns, scrolled to every offset. No column went backward, all ended together, and blocks that are joined across several columns met on the reading line.
- No columns, empty columns, the largest and smallest Ints, and a mark on each side of the limit on pages.
- About 120 large documents, for time. Paging three columns of 30,000 blocks added under 0.1 s to their strip, with no marks, 40 chapters or every block marked.
