# Reviews

## 2027-01-08, at 27dad17
I found one bug, which is about speed. I found no wrong layout and no panic.

### Bug: `pad` takes up to minutes on an open column between two long poems
**Input.** There are three columns of 30,000 blocks, and every `gap` is 0.
- The outer two are poems that may only be padded at the top: block 0 has stretch 1, and the rest have 0. Their blocks are 14 high, but block i is 28 high where i is a multiple of 7 on the left, or of 11 on the right, as if that line wrapped.
- The middle column's blocks are 14 high, with stretch 1.
- In both pairs, a link of weight 1 joins block i to each block of the next column from i - reach to i + reach. So a reach of 0 is plain line by line.

**The right answer** is a layout in a second or a few. README.md gives 0.5 s for four such columns with 270,000 links and closed gaps, and up to 1.5 s for three with every other one wholly closed. The same document is that fast if the two blocks 0 are closed as well, and keeps just as many links.

**What it did,** in an optimized build:

| Reach | Links | Time for `pad` | With both blocks 0 closed too | With every gap open |
|-|-|-|-|-|
| 0 | 60,000 | **15 s** | 0.09 s | 0.06 s |
| 1 | 179,996 | **48 s** | 0.4 s | 0.09 s |
| 5 | 659,940 | **145 s** | 3 s | 0.3 s |

The time is quadratic: with a reach of 0, 2,000 blocks take 0.08 s and 8,000 take 1.1 s. `paginate` calls `pad`, so it waits as long. With an open gap every 14 lines, or with the poems side by side, 30,000 take under 0.1 s.

README.md does warn that closed gaps can cost quadratic time, and the owner let its slow shapes stay. I count this as a bug because no time that it lists is over 6 s, and this needs neither odd weights nor many links on a block.

### For the owner to decide
These all keep the written rules. A column is given by its heights, the page is 100 high, and a piece is (page, top, height).
1. **A chapter can start a page in one column only, if its heading's link is discarded.** The columns are [30, 10, 20, 10] and [130, 20, 20, 10], linked in order, and the 130 has lines of 10. Left block 1 is a marked heading, and its translation takes two lines. Both blocks 2 are tied under their headings, as README.md advises, and their link weighs 2. The headings' link gets `no_room`, so the right heading is (1, 30, 20), under the end of the chapter before. The only sign is one more item in `discarded`. Should README.md advise marking both headings?
2. **One mark can fail the whole book, however tall the page is.** This is the open question in NOTES.md. With [30, 10] and [30, 10, 10], mark left block 1 and link it to right block 2, a title that's tied under its chapter's number. On a page 1,000 high, the problem is "block 2 of column 1 can't be fitted on a page". That block is 10 high and unmarked, and nothing points to the mark. Should this be a problem of its own?
3. **A marked heading can't be held at the top of its page.** With [30, 10, 10] and [30, 80, 10], link the blocks 0 and the blocks 2, and mark both blocks 1. The left heading is padded down to (1, 35, 10). A stretch of 0 holds a column's first block at the top, but on a later chapter it fails with `does_not_fit`.
4. **`does_not_fit` may name the block below the one that's too tall.** For [120, 10], with lines of 10 in block 0 and a closed gap above block 1, it names block 1. The ticket allows either, though NOTES.md's "highest of them" reads as block 0.
5. **The other slow shape in README.md keeps growing.** A block that a third column holds at the top, with links to 1,000 blocks of a column of 30,000, takes 2 s. With 5,000 links it takes 13 s.

### What I tried
- README.md's example from a new project, by `stet add`, and the demo.
- 45,500 random documents of up to six columns, with marks, closed gaps, line heights, empty blocks and many tied weights, against a model of the rules for pages that I wrote in Python. Every block's page and every refusal matched, and each of 141,000 pages was padded as its own strip is.
- The same documents without marks and line heights, which left the strip and scrolling unchanged, and magnified to the limit of 2^60.
- 3,000 documents of three to five columns, scrolled to every offset. No column went backward, all ended together, and blocks that are joined across several columns met on the reading line.
- No columns, empty columns, the largest and smallest Ints, and a mark on each side of the limit on pages.
- About 120 large documents, for time. Paging three columns of 30,000 blocks added under 0.1 s to their strip, with no marks, 40 chapters or every block marked.

## 2027-01-08, at 4170540
I looked at what the review above didn't: how padding is shared, the pace of scrolling, which links are kept, and other slow shapes. I found four bugs. None breaks a proved rule, and nothing panicked.

A column is given by its heights. Unless a case says otherwise, gaps are 0, and stretches and weights are 1. "In order" means that block i is linked to block i.

### Bug 1: `pad` takes cubic time on one poem beside two open columns
**Input.** There are three columns of n blocks, and both pairs are linked in order. A block is 14 high, but block i is 28 high where i is a multiple of 7 in the first column, of 11 in the second, or of 5 in the third. The first column may only be padded at the top, so its blocks after block 0 have stretch 0.

**The right answer** is a layout in a few seconds at most. README.md warns of quadratic time here, and gives 2 s for 20,000 links. Its other costs don't apply, as no block has more than one link on a side. If the poem's block 0 is closed too, as many links are kept in milliseconds.

**What it did,** in an optimized build:

| n | Links | Time for `pad` | With block 0 closed too |
|-|-|-|-|
| 1,000 | 2,000 | 0.2 s | 2 ms |
| 2,000 | 4,000 | 1.5 s | 5 ms |
| 4,000 | 8,000 | **12 s** | 10 ms |
| 8,000 | 16,000 | **150 s** | 21 ms |

Twice the size takes about eight times as long, so this is worse than the quadratic bug above. At that rate 30,000 blocks would take about two hours, which I didn't run. It's slow with the columns reversed too, and with lines that wrap at random. With an open gap every 700 lines, 16,000 blocks take 1.7 s.

### Bug 2: a closed gap in a note puts all of the verses' padding in one gap
**Input.** A text and its translation are both [10, 10, 10, 10, 10], linked in order. The third column is a note, [100, 10], whose block 1 has stretch 0. The translation's blocks 0 and 4 are linked to the note's 0 and 1.

**The right answer** has the verses at [0, 25, 50, 75, 100]. Their gaps are all open and have the same stretch, and NOTES.md says that "linked passages beside a longer one share its padding". `pad` gives those tops if the text is left out, or if the note's gap is open, though that gap gets no padding either way.

**What it did.** The verses are at **[0, 10, 20, 30, 100]**, and so they are from `paginate` on a page 200 high. With 101 verses of 20 beside a note of 4,000, one gap gets 2,000 and the others get none, where each should get 20.

### Bug 3: with every gap open, equal stretches get very unequal padding
**Input.** There are four columns: prose of [41, 41, 41, 41], two columns of seven verses 20 high that are linked in order, and a note of [600, 20]. Prose block i is linked to verse 2i of the second column. Verses 0 and 6 of the third are linked to the note's blocks 0 and 1.

**The right answer** has the prose at [0, 200, 400, 600]. The three passages beside the note are alike in every height, stretch and link, and README.md says that padding is shared by stretch. `pad` gives those tops if the prose blocks are 39 high.

**What it did.** The prose is at **[0, 278, 478, 600]**, and so it is from `paginate` on a page 700 high. With prose blocks of 40, the tops are [0, 280, 480, 600], but they're even if the columns are reversed. It grows with the passage. With 11 prose blocks of 81, linked to every fourth of 41 verses beside a note of 4,000, the prose's padding falls from 979 in the first gap to 5 in the last, where each should get 319.

### Bug 4: a link that can't reach the reading line makes scrolling uneven
**Input.** The columns are [1200, 600] and [20, 1780], linked in order, in a viewport of 800. Both ends are 1,000, so the left column can't bring link 1 to the reading line.

**The right answer** to `offsets(0, 500)` is [500, 500], as it is without link 1. The owner settled that a column makes up what it has left "evenly after the last link that both can bring to the reading line" (NOTES.md), and that's link 0.

**What it did.** `offsets(0, 500)` is **[500, 19]**, so the right column all but stands still, and then goes at twice the pace. `offsets(1, 20)` is **[505, 20]**, so a nudge takes the left column halfway to its end. It shows beside an appendix too: with [4980, 20] and [2000, 20, 7180], and the first two blocks linked in order, `offsets(0, 1000)` is [1000, 1201] and not [1000, 2000].

### For the owner to decide
These keep the written rules.
1. **A column's last link stops the verses above it from sharing padding,** since no column may be longer than it has to be. Open the note's gap in bug 2, and add a gloss of [10] on the left that's linked to verse 3. The verses go from [0, 25, 50, 75, 100] to [0, 10, 20, 30, 100]. Dropping the link between the two verses 4 does the same. Should a short column be allowed to grow, if the layout doesn't?
2. **A long note takes two identical columns far out of step between their links.** Two columns of 30 blocks of 100 are linked at blocks 0 and 20. The second's first three blocks are linked in order to a third column, [100, 5000, 1000]. In a viewport of 800, `offsets(0, 1400)` is [1400, 194, 4830], so the first two show no block in common. Should a pair keep an even pace between its own links?

### What I tried
- 10,000 documents of two columns, with up to 40 blocks each, 120 links, closed gaps, empty blocks and many tied weights. The kept links all matched a model of the rules for ties that I wrote in Python.
- 5,000 documents of three to six columns with distinct weights, against a model of NOTES.md's rounds. All matched, including 1,559 that needed a later round, and no column was longer than it had to be.
- 5,000 more with tied weights and their links shuffled, which changed neither the tops nor the kept links.
- 30,000 documents with open gaps, padded with their columns reversed, and scrolled with an unlinked or a short column added. Reversing changed the padding of 14 by more than rounding, all with three or four columns. The added column changed the others' pace in up to 3%.
- About 60 large documents, for time. Columns of 400 blocks with every block linked to every other took under 0.4 s, with or without closed gaps.
