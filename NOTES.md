# Notes

## Rules that must always hold
1. A cell reads as the last value written to it, or else as the background. A write changes no other cell.
2. No result depends on the chunk size, or on whether coordinates are negative.
3. A chunk exists only while it holds something other than the background, and a plane's memory is in proportion to the chunks that it has now.
4. The bounds are always the smallest box around the contents.
5. A clear, a stamp or a copy changes just its rectangle, and a copy behaves as though the whole source had been read first.
6. A walk gives every filled cell once, row by row. For `walk`, `cutout`, `clear` and both rectangles of `copy_rect`, count the chunks that share a row of cells with the rectangle, and those that share a column. Finding its chunks costs no more than the smaller count, apart from a constant factor and the logarithm of an ordered search.
7. A call that's refused changes nothing.
8. `count` is the number of filled cells, and `chunk_count` is the number of chunks that have one.
9. No call on a plane hangs or panics, short of running out of memory, once the plane has been made.
10. A call on a small rectangle never searches a large plane's other chunks, however many share its rows and columns.
11. A program can be released with any cell type that has `==`, even if that might panic.
12. A cutout with no limit given is refused exactly when it has more than 2^26 cells, and before it takes memory for them.
13. A chunk size is from 1 to 4096. Any other is refused where it's chosen, and no plane is made.

## Other rules
- A stamp's background erases what's under it, as a copy's does, so stamping a cutout restores it exactly. `overlay` is the see-through stamp.
- The bounds shrink when cells are erased, and an empty plane has none.
- Every pair of Ints is a cell. A stamp or a copy that would pass the largest Int is refused whole, and is never wrapped or clipped.
- Inside a chunk, a call may visit empty cells.
- A value that's `==` to the background, as -0.0 is to 0.0, erases the cell, which then reads as the background itself. Otherwise the result would depend on whether the chunk was kept.
- Chunks are aligned so that (0, 0) is the top left cell of one.
- A Rect always has a cell. `Rect.sized` fails with `EmptyRect` for a side below 1, and with `OutOfRange` past the largest Int.
- A Grid may have no cells, and stamping it does nothing. `Grid.of_rows` fails with `RaggedRow` if the rows differ in length.
- A walk borrows its plane. To edit the plane as you go, loop over `walk().list()`.
