# Notes

## Open questions about the spec
- **Does a stamp's background erase what's under it?** The spec doesn't say. `stamp` and `copy_rect` replace every cell, so that stamping a cutout restores it exactly. `overlay` is the see-through stamp.
- **Is a cell that was written and then erased part of "everything written"?** No. The bounds are of the contents, so they shrink, and an empty plane has none.
- **How far is "without edges"?** Every pair of Ints is a cell. A stamp or a copy that would reach past the first or last Int is refused whole, and is never wrapped or clipped.

## Rules that must always hold
1. A cell reads as the last value written to it, or else as the background. A write changes no other cell.
2. No result depends on the chunk size, or on whether coordinates are negative.
3. A chunk exists only while it holds something other than the background.
4. The bounds are always the smallest box around the contents.
5. A clear, a stamp or a copy changes just its rectangle, and a copy behaves as though the whole source had been read first.
6. A walk gives every filled cell once, row by row, and spends no time on the space between chunks.
7. A call that's refused changes nothing.
