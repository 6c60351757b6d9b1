# Notes

## Open questions
- **What gives way when gaps that allow no padding make a link impossible to level?** SPEC.md doesn't say. Here the gaps win, and the link is discarded and reported. The links of the heaviest set are leveled heaviest first, and then those that had lost only to a discarded link get their turn. That isn't always the heaviest set that could be leveled, which with three columns is a knapsack problem.
- **Do two links on one block cross?** Here they do, if they go to the same column, since two blocks of that column can't both start level with it. A passage that is translated as two keeps one of its links.

## Rules that must always hold
1. In print, two blocks that a kept link joins start at exactly the same height.
2. My blocks stay in order and never overlap, and no space goes into a gap that I closed to it.
3. Every link that I pass comes back once, as kept or as discarded.
4. The links that are kept never cross, and if every gap allows padding, no set that doesn't cross is heavier.
5. Scrolling one column forward never moves another backward.
6. All columns start together, and reach their ends together.
