# Notes

## Rules that must always hold
1. In print, two blocks that a kept link joins start at exactly the same height, and in a book on the same page.
2. My blocks, and their pieces in a book, stay in order and never overlap. Neither space nor a page break goes into a gap that I closed.
3. Every link that I pass comes back once, as kept or as discarded.
4. The links that are kept never cross, and if every gap allows padding, no set that doesn't cross is heavier. With two columns in print, no set of links that don't cross, and that my gaps allow to be level, is heavier than the set that's kept.
5. Scrolling one column forward never moves another backward.
6. If a column can scroll, scrolling it back to its start takes all the others to theirs, and all reach their ends together.
7. A column that can't scroll never moves the others.
8. Nothing is lost or runs off a page: each block's pieces add up to its height, and are inside their pages.
9. A book keeps and discards exactly the links that the strip does, even if it then has no layout.
10. In a book, a block that I marked, and every block that kept links join to it, has nothing of its own column above it on the page where it starts.
11. With two columns, a kept link that either of them can't bring to the reading line before its end changes no offset.
12. Linked passages whose heights, stretches and links are alike in every column get equal padding beside the same longer one, apart from rounding, wherever that keeps my links level, opens no closed gap and makes no column longer. This gives way where another column's links lead from a row inside a closed gap's span to one outside.

## Other rules
- To tie the first column to the third, link both to a block of the second.
- Two links from one block to the same column cross, so a passage that is translated as two keeps one of its links.
- Among sets of links that weigh the same, the one with more links wins, and then the first link from the top that differs decides, for the higher left block and then the higher right one. That's so with closed gaps too. Of two identical links, the first is kept. A link that weighs 0 is kept if nothing is in its way.
- If the pairs' own sets can't all be leveled together, their links get the first round of turns, heaviest first. Each later round is for the heaviest set that doesn't cross, among the links that haven't had a turn and could be leveled with those kept so far between their own two columns.
- Of two links of the same weight in a round, the higher goes first. If they're between different pairs of columns and neither is below the other in a column that they share, it may be either.
- The gap above a column's first block takes its share of padding like any other. Nothing is padded below a column's last link, so printed columns needn't end together.
- The space between two neighboring rows of linked blocks gets its share of padding by the column with the most stretch there. Where no column skips a row, each share is rounded down, so what's left over goes to the lower ones. Otherwise the rows' tops are rounded down.
- Where links overlap, the route down the columns and across their links with the least padding for its stretch shares that by stretch. Its blocks then stay put, and the next does the same. Say that paragraphs of 150, 41 and 41 each span two linked verses of 20, beside a note of 600. The tall paragraph and the last four verses get 74 each, and the first two verses get 92.
- If closed gaps of two columns overlap, with neither inside the other, they keep the distance that they have when every block is as high as it can be.
- Scrolling ignores `stretch`, so it never discards a link for lack of room.
- If the reader scrolls a column that's waiting at its start for a partner to get to the reading line, its first step takes the others that far.
- A column with more left to scroll makes it up evenly after the last link that both can bring to the reading line. So beside a column with an appendix, the last passage drifts out of level from its first line.
- If blocks with no height put several linked blocks at one offset, scrolling that column to it levels the first of them.
- An offset past a column's start or end counts as that start or end. One column may still be at its start after another has left.
- The shared scroll bar is no longer than the columns' `ends` put together, so its length is 0 if they all fit. `position_of` is none just when `offsets` is.
- Each page is padded as a strip of its own pieces and links would be, where a continuation is a closed first block with no gap. So unused space stays at the foot.
- A column's first block starts at its gap on page 0 if that gap is closed.
- The two lines on each side of a cut are the block's, and not the piece's. So where a page holds fewer than four lines, a middle piece may be a single line.
- A cut is a whole number of lines from the block's top, though its height needn't be a whole number of lines. What's left over goes with its last piece, and if that can't fit on a page, the block is too tall.
- A block with no height has one piece, which may be at the very foot of a page. At the top of one it counts as the first thing there, so the next block keeps its gap.
- A page is counted even if nothing is on it, which can only happen to page 0. A book with no blocks has no pages.
- If several blocks that are held to one page run off it, or count as marked and can't be first on it, the problem names the highest of them in the leftmost column.
- A mark doesn't move a block that's first on its page anyway, or stop it from being cut. The last piece of a cut block counts as something above it. The space that a marked block leaves on the page before stays empty, and a column that the mark doesn't reach carries on down its page.
- A closed gap passes no mark on. The partners of a paragraph that's tied under a marked heading start on the heading's page, but needn't be first there.
