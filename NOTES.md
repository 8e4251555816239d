# Notes

## Open questions about the spec
None.

## Rules that must always hold
### Cells
1. A cell reads as the last value written to it, or else as the background. A write changes no other cell, so a clear, a stamp, a copy or a replace keeps to its rectangle. A copy behaves as though the whole source had been read first.
2. No result depends on the chunk size, or on whether coordinates are negative.
3. A chunk exists only while it has a filled cell. `chunk_count` is the number of those chunks, `count` is the number of filled cells, and the bounds are the smallest box around them.
4. A walk gives every filled cell once, row by row.
5. A replace's matches are the cells of its rectangle, filled or empty, that read as `==` to the old value, and it reports their number. Each then reads as if it had been set to the new value, even if the two are equal. No other cell is written.

### Refusals
6. A call that's refused changes nothing, in the cells or in the history, and takes no memory for the cells that it was asked for. The limit of a cutout or a fill can be any Int, and is 2^26 unless another is given.
   - A cutout is refused exactly when it has more cells than its limit.
   - A replace is refused exactly when its matches are too many for an Int, or it's a fill that would fill more empty cells than its limit, or leave more than the 2^56 filled cells that `count` can hold. A fill is a replace whose old value is `==` to the background, and whose new value isn't.
7. A chunk size is from 1 to 4096, and no plane is made with any other. Once a plane has been made, no call on it hangs or panics, short of running out of memory.
8. A program can be released with any cell type that has `==`, even if that might panic.

### History
9. While history is on, every write joins the open step. A step's changed cells are those that it wrote, and whose value at its end isn't `==` to their value at its start.
10. After an undo or a cancel, every cell reads as it did when that step began, and after a redo, as when it ended (or as a value equal to that). Each of those, and a finish, reports the smallest rectangle around its step's changed cells, and no cell outside it changes.
11. The steps kept, to undo and to redo together, never exceed the limit. A step that changed nothing never costs one that could be undone or redone.

### Costs
12. A call doesn't pay for the chunks that it has no use for, apart from a constant factor and the logarithm of an ordered search.
    - For `walk`, `cutout`, `clear`, `replace` and both rectangles of `copy_rect`, count the chunks that share a row of cells with the rectangle, and those that share a column. Finding its chunks costs no more than the smaller count, and a small rectangle never searches a large plane's other chunks, however many share its rows and columns. A fill also pays for the chunks that it makes.
    - A walk of the whole plane that's stopped early pays only for the chunks with a filled cell in or above the last row that it reached.
13. Neither recording nor a finish, a cancel, an undo or a redo pays for the space between chunks, the chunks that the step didn't touch, or the other steps that stay kept. A history that's off costs no noticeable time or memory.
14. A plane's memory is in proportion to the chunks that it has now, plus its history. A finished step's is in proportion to its changed cells, whatever the chunk size, and is freed when the step is forgotten. Writing the same cells again doesn't grow the open step.
15. With history off, a replace needs one Rect for each of its chunks, and no other memory for the cells that it recolors.

## Other rules
- Chunks are aligned so that (0, 0) is the top left cell of one.
- A Grid may have no cells, and stamping it does nothing.
- A walk borrows its plane. To edit the plane as you go, loop over `walk().list()`.
- A stamp, a clear and a copy write every cell of their rectangle, and an overlay only those where its grid isn't the background. That shows in a history with NaN, which is a changed cell whenever it's written over.
