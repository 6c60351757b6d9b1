# Notes

## Open questions
- **What gives way when gaps that allow no padding make a link impossible to level?** SPEC.md doesn't say. Here the gaps win, and the link is discarded and reported. The links of the heaviest set are leveled heaviest first, and then those that had lost only to a discarded link get their turn, if they could be leveled with the links kept so far between their own two columns. That isn't always the heaviest set that could be leveled: a link that weighs 3 can leave no room for two that weigh 2 each. The alternative is to search for that set. With two columns that's practical, but with three it's a knapsack problem.

## Rules that must always hold
1. In print, two blocks that a kept link joins start at exactly the same height.
2. My blocks stay in order and never overlap, and no space goes into a gap that I closed to it.
3. Every link that I pass comes back once, as kept or as discarded.
4. The links that are kept never cross, and if every gap allows padding, no set that doesn't cross is heavier.
5. Scrolling one column forward never moves another backward.
6. If a column can scroll, scrolling it back to its start takes all the others to theirs, and all reach their ends together.
7. A column that can't scroll never moves the others.

## Other rules
- A link joins neighboring columns. To tie the first column to the third, link both to a block of the second.
- Two links from one block to the same column cross, so a passage that is translated as two keeps one of its links.
- Among sets of links that weigh the same, the one with more links wins, and then the one whose links are higher. Of two identical links, the first is kept. A link that weighs 0 is kept if nothing is in its way.
- If two links of the same weight leave each other no room, the lower one is discarded. If they're between different pairs of columns and neither is below the other in a column that they share, it may be either.
- The gap above a column's first block takes its share of padding like any other. Nothing is padded below a column's last link, so printed columns needn't end together.
- Linked passages beside a longer one share its padding. The space between two rows of linked blocks gets its share by the column with the most stretch there. Each share is rounded down, so what's left over goes to the lower ones.
- Scrolling ignores `stretch`, so it never discards a link for lack of room.
- A column whose linked block starts on or above the reading line waits at its start until the partner gets to the line. If the reader scrolls the waiting column, its first step takes the others that far.
- A column with more left to scroll makes it up evenly after the last link that both can bring to the reading line. So beside a column with an appendix, the last passage drifts out of level from its first line.
- Ending together comes before being level. A linked block that its column can't bring up to the reading line, or only at its very end, keeps its band but may not pass the line with its partner.
- If blocks with no height put several linked blocks at one offset, scrolling that column to it levels the first of them.
- An offset past a column's start or end counts as that start or end. A column that fits in the viewport stays at 0.
