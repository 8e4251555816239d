# Notes

## Open questions about the spec
None.

## Rules that must always hold
1. A cell reads as the last value written to it, or else as the background. A write changes no other cell.
2. No result depends on the chunk size, or on whether coordinates are negative.
3. A chunk exists only while it holds something other than the background, and a plane's memory, apart from its history, is in proportion to the chunks that it has now.
4. The bounds are always the smallest box around the contents.
5. A clear, a stamp or a copy changes just its rectangle, and a copy behaves as though the whole source had been read first.
6. A walk gives every filled cell once, row by row. A walk of the whole plane that's stopped early pays only for the chunks with a filled cell in or above the last row that it reached, apart from a constant factor and a logarithm. For `walk`, `cutout`, `clear`, `replace` and both rectangles of `copy_rect`, count the chunks that share a row of cells with the rectangle, and those that share a column. Finding its chunks costs no more than the smaller count, apart from a constant factor and the logarithm of an ordered search. A replace that fills empty cells also pays for the chunks that it makes.
7. A call that's refused changes nothing, in the cells or in the history.
8. `count` is the number of filled cells, and `chunk_count` is the number of chunks that have one.
9. No call on a plane hangs or panics, short of running out of memory, once the plane has been made. Every Int is a valid limit for a cutout or a fill.
10. A call on a small rectangle never searches a large plane's other chunks, however many share its rows and columns.
11. A program can be released with any cell type that has `==`, even if that might panic.
12. A cutout with no limit given is refused exactly when it has more than 2^26 cells, and before it takes memory for them.
13. A chunk size is from 1 to 4096. Any other is refused where it's chosen, and no plane is made.
14. While history is on, every write joins the open step. A step's changed cells are those that it wrote, and whose value at its end isn't `==` to their value at its start.
15. After an undo or a cancel, every cell reads as it did when that step began, and after a redo, as when it ended (or as a value equal to that).
16. Each report of a finish, a cancel, an undo or a redo is the smallest rectangle around its step's changed cells, and no cell outside it changes.
17. The steps kept, to undo and to redo together, never exceed the limit. A step that changed nothing never costs one that could be undone or redone.
18. A finished step's memory is in proportion to its changed cells, whatever the chunk size, and is freed when the step is forgotten. Writing the same cells again doesn't grow the open step.
19. Neither recording nor any of the four actions pays for the space between chunks, the chunks that the step didn't touch, or the other steps that stay kept. With history off, no call is noticeably slower for it, and no plane noticeably larger.
20. A replace's matches are the cells of its rectangle, filled or empty, that read as `==` to the old value. Each then reads as if it had been set to the new value, even if the two are equal. No other cell is written.
21. A replace reports the number of its matches.
22. A replace is refused exactly when that number is too much for an Int, or it's a fill that would fill more empty cells than its limit, or leave more than the 2^56 filled cells that `count` can hold. A fill is a replace whose old value is `==` to the background, and whose new value isn't. Its limit is 2^26 unless another is given, and it's refused before it takes memory for the cells.
23. With history off, a replace needs no extra memory for each cell that it recolors.

## Other rules
- A stamp's background erases what's under it, as a copy's does, so stamping a cutout restores it exactly. `overlay` is the see-through stamp.
- The bounds shrink when cells are erased, and an empty plane has none.
- Every pair of Ints is a cell. A stamp or a copy that would pass the largest Int is refused whole, and is never wrapped or clipped.
- Inside a chunk, a call may visit empty cells.
- A value that's `==` to the background, as -0.0 is to 0.0, erases the cell, which then reads as the background itself. Otherwise the result would depend on whether the chunk was kept.
- Chunks are aligned so that (0, 0) is the top left cell of one.
- A Rect always has a cell. `Rect.sized` fails with `EmptyRect` for a side below 1, and with `OutOfRange` past the largest Int.
- A Grid may have no cells, and stamping it does nothing. `Grid.of_rows` fails with `RaggedRow` if the rows differ in length.
- A walk borrows its plane. To edit the plane as you go, loop over `walk().list()`.
- A new plane keeps no history. Starting one forgets every step, including the open one, and changes no cell. A limit of 0 turns it off, a negative one is refused as a bad chunk size is, and any other Int will do.
- Undo and redo first finish the open step, so a redo after a real change finds nothing to redo. Cancel forgets only the open step, and reading the counts finishes nothing.
- A stamp, a clear and a copy write every cell of their rectangle, and an overlay only those where its grid isn't the background. That shows with NaN, which is a changed cell whenever it's written over, even with itself.
- Undo, redo and cancel write only the changed cells. A cell that a step took from 0.0 to -0.0 stays at -0.0.
- A copy of a plane has the same history, including the open step, and is independent from then on.
