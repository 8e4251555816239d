# Reviews

## 2027-01-08, at b762823
One small bug. No wrong cell, count or report was found.

### Bug: a cutout panics if `max_cells` is above 2^56
- **Input.** On a plane of Ints with (0, 0) set to 1, call `cutout(Rect.sized(0, 0, 2, 2), max_cells: limit)`, where `limit` is an Int that holds `Int.max_value()`, the usual way to say "no limit".
- **Right answer.** The cells 1 0 0 0. README.md says of `max_cells` that "any above 2^48 counts as 2^48", and rule 9 of NOTES.md says that no call on a plane panics.
- **What it did.** The program stopped with `Where … (not a valid Size)` and exit code 101. So it did for 2^56 + 1 and for -1, while 2^48 + 1 and 2^56 gave the four cells. With `Int.max_value()` written in the call itself, the caller doesn't build.

### For the owner to decide
- **Replacing the background in a vast rectangle takes all the memory.** NOTES.md already asks about this. On a plane of bytes, set (0, 0) and (n, n), and replace 0 with 2 in the bounds. At n = 10,000 that took 1.4 s and 181 MB, and at 300,000,000 it was refused. At 100,000 it passed 4 GB in 32 s, and at 1,000,000 in 2 s, and I stopped both there. So one stray mark and a fill would lose a drawing and its history, which is why `cutout` was given a limit.
- **Making a chunk takes time for all of its cells,** which README.md's costs don't say. With a background of -1, moving a lone cell to the right 200 times by `copy_rect` drops and remakes its chunk each time. That took 0.3 ms at a chunk size of 32, 0.2 s at 1024 and 4.8 s at 4096.
- **At a chunk size of 1, a replace does take memory for each cell,** since each is a chunk. Recoloring 1024 by 1024 bytes raised the peak from 313 MB to 353 MB. README.md allows for it, and rule 23 of NOTES.md doesn't. At a size of 32, I could measure no rise.

### What was tried
All from programs that add the package as a user would, in optimized builds.
- 1.6 million random calls against a new dense model, with every write, the four actions, restarts of the history and edits to a copy of the plane. Cells, walks, bounds, counts and reports all agreed. The chunk sizes were nine from 1 to 100, around zero, at 2^53 and at both ends of Int.
- Those ran for Int, Bool, `()`, Text, floats with NaN and both zeros, optionals (with none as the background and as a value), a record that holds NaN, a recursive variant and `Frozen<Text>`. Some replaces read their old value from a cell that they went on to write.
- 200,000 chunks along rows, columns and diagonals, up to 2^44 apart: setting, a replace in each endless line, undoing, copying and erasing. No loop took over 0.6 s.
- Filling, recoloring, erasing, undoing and redoing 4 million cells, at chunk sizes of 4, 32 and 4096, with history on and off. None took over 2 s.
- Each sentence that README.md calls proved, against its claims. In a scratch copy, I made `undo` wipe the plane while history is off, and made `walk` and `replace` cover only a small square when given no rectangle. All 294 claims were still proved, though tests failed. The committed code is right in those cases.

## 2027-01-08, at 9eb5908
No new bug. The one above is still there: a `max_cells` of `Int.max_value()` panics.

### For the owner to decide
- **A walk pays for all of its rectangle's chunks before it gives a cell.** Rule 6 allows that, but README.md doesn't say that stopping early saves none of it. Set (100 i, 100 i) for 40,000 values of i. One whole walk took 13 ms, but erasing `walk().first()` until the plane was empty took 82 s. Walking only the top row of `bounds()` each time did the same job in 0.2 s.
- **Each empty cell of a chunk holds its own copy of the background,** with all the memory that it owns. With a list of 10,000 bytes as the background, 100 scattered cells of one byte each took 984 MB. With `Frozen` cells, the program took under 14 MB. README.md only says that a chunk takes memory for all of its cells.
- **An `==` with a tolerance loses edits without a warning.** README.md names this gap, since such an `==` isn't transitive. Let heights be equal within 0.01, with a background of 0. Set a cell to 1 and finish, and then raise it to 6 in 1000 finished steps of 0.005. None of those was kept, so an undo and a redo left 1, with no way back to 6. It also hurts with history off, which README.md doesn't warn of there: adding 0.005 to an empty cell 1000 times left 0.
- **An open step keeps the cells that were painted and erased again,** as README.md says. Moving a lone Int down 5 million cells without finishing took 866 MB, for a step with two changed cells. So an automaton that starts a history has to finish its steps.

### What was tried
All from programs that add the package as a user would. The builds were optimized.
- 450,000 random calls against a new model with a history, at six chunk sizes from 1 to 257, around zero, 2^31, 2^53 and the corners of the plane. Cells, walks, bounds, counts and reports all agreed. Besides Int, the cells were F32, i128, Char, a ranged byte, a nested variant, arrays, tuples, lists with NaN and both zeros, `Frozen` ones, Sets in different orders, text that ignores case, Grids and optional Rects.
- 18,000 such calls in a JavaScript build, and as many in a WebAssembly one. They agreed too.
- Cells of up to 64 KB, a plane with a history as a build-time constant, eight tasks that edit copies of that, a copy of a half-used walk, values read from the plane or grid that they're written to, Grids with no cells, and the order in which `Grid.filled_by` calls its closure.
- A release of a caller that says `must only panic explicitly`, with its own cell type.
- Langton's ant, scrolling a frame and a screen of text, previews that are cancelled, and a blinking cell, at chunk sizes from 1 to 4096. Also 262,144 chunks up to 2^54 apart, and 3 million that come and go. None took over 5 s.
- 500,000 rounds of writes, undos and refusals on Text took no more memory than 10,000 did. A million steps of one Int took about the 140 bytes each that README.md gives.
- The demo prints just what a separate Life program does.
