# plane
A grid without edges, for drawing boards, tile worlds and cellular automata. Write any value at any pair of Ints, and the cells that you haven't touched read as a background of your choice. A cell that differs from the background is *filled*. Memory is held in square chunks, each of which exists only while it has a filled cell.

Add the package with `stet add PATH_TO_THIS_FOLDER local/plane`.

```stet
import local/plane { Grid, Plane, Rect }

test "a first plane" {
  var board = Plane<Char>.new('.')  // The background. Any type with == will do.
  board.set(-1, 0, 'a')
  board.set(0, 0, 'b')
  board.stamp(Grid<Char>.filled(2, 1, '#'), 0, 1)
  board.copy_rect(Rect.sized(-1, 0, 2, 1), 0, 0)  // The two may overlap.

  expect board.get(1, 0) == 'b' and board.get(5_000_000_000, -7) == '.'
  expect board.bounds() == Rect.between(-1, 0, 1, 1)
  expect board.cutout(Rect.sized(-1, 0, 3, 2)).rows() == [['a', 'a', 'b'], ['.', '#', '#']]
  expect board.walk().map(cell => cell.x) == [-1, 0, 1, 0, 1]

  board.clear(Rect.everywhere())
  expect board.chunk_count() == 0 and board.bounds() is none
}
```

Any type with `==` will do for the cells, and the plane trusts that `==`. **An `==` with a tolerance loses edits,** in two ways. Say that heights are equal within 0.01, and the background is 0.
- A value that's close to the background erases the cell, even with history off. So adding 0.005 to an empty cell 1000 times leaves 0.
- A history doesn't record a cell that ends a step close to where it began. So raising a cell from 1 to 6 in 1000 finished steps leaves none to undo.

To keep every edit, give the cell type an exact `==`, and apply the tolerance in your own code.

demo/main.stet is a whole program, which plays Life.

## Calls
x grows to the right, and y grows downward.

| Call | What it does |
|-|-|
| `Plane.new(background, chunk_size = 32)` | Makes an empty plane. The chunk size is from 1 to 4096, and needn't be a power of two. A chunk takes time and memory for all of its cells, so choose a small size if the filled ones are far apart (see "Making a chunk"). |
| `get(x, y)`, `set(x, y, value)`, `erase(x, y)` | Read and write one cell. Writing the background erases it. |
| `bounds()` | Returns the smallest Rect around the filled cells, or none if there are none. |
| `walk()`, `walk(rect)` | Iterates over the filled cells, as `Cell { x, y, value }`, from the top row down and from left to right. |
| `cutout(rect, max_cells)` | Returns every cell of the rectangle as a Grid. Beyond `max_cells`, it fails with `TooLarge` before it takes memory for them. If you leave that out, it's 2^26 (67,108,864, or 8192 by 8192), for every cell type. You can pass any Int. A negative one counts as 0, and one above 2^48 counts as 2^48. |
| `stamp(grid, x, y)` | Writes a Grid with its top left at (x, y). Its background cells erase what's under them. |
| `overlay(grid, x, y)` | The same, but its background cells let what's under them show through. |
| `copy_rect(source, x, y)` | Copies a rectangle, background and all, so that its top left lands on (x, y). |
| `clear(rect)` | Erases a rectangle. |
| `replace(old_value, new_value)`, `replace(old_value, new_value, rect, max_cells)` | Gives the new value to each cell of the plane, or of the rectangle, that reads as the old one. Returns how many matched, which you may ignore. It won't fill more than `max_cells` empty cells, which is 2^26 if you leave it out. |
| `count`, `is_empty()`, `background`, `chunk_count()`, `chunk_size()` | Describe the plane. `count` is the number of filled cells. |

`stamp`, `overlay` and `copy_rect` fail with `OutOfRange` if they would reach past the largest Int. The background has to equal itself, so NaN panics: use `Plane<F64?>.new(none)` instead.

A **Rect** includes all four of its edges, `left`, `top`, `right` and `bottom`. Make one with `Rect.sized(x, y, width, height)`, `Rect.between(x1, y1, x2, y2)` or `Rect.everywhere()`. It has `width()`, `height()`, `area()`, `contains(x, y)`, `encloses(other)`, `intersection(other)` and `moved_to(x, y)`.

A **Grid** is a dense block of cells. Make one with `Grid.of_rows(rows)`, `Grid.filled(width, height, value)` or `Grid.filled_by(width, height, (column, row) => value)`. It has `width`, `height`, `cells`, `at(column, row)`, `set(column, row, value)`, `row(row)` and `rows()`. It panics if you name a cell or a row that it doesn't have, or ask for more than 2^48 cells.

## Replacing a value
A cell matches by its type's `==`, so 0.0 matches -0.0, and NaN matches nothing. Each match is written as by `set`, and counted, even if the two values are equal. No other cell is written.

```stet
test "red turns blue, and grass turns to snow" {
  var world = Plane<Text>.new("grass")
  world.set(1, 1, "red")
  world.set(5_000_000_000, -7, "red")

  expect world.replace("red", "blue") == 2
  world.replace("grass", "snow", Rect.sized(0, 0, 3, 3))  // The background needs a rectangle.
  expect world.cutout(Rect.sized(0, 1, 4, 1)).cells == ["snow", "blue", "snow", "grass"]
}
```

Empty cells read as the background, so they match it. A replace whose old value equals the background, and whose new value doesn't, is a *fill*. A fill fails with `TooManyMatches` if it would fill more than `max_cells` cells, as it would in the bounds of two distant marks. It does so before it takes memory for them, and changes nothing. Cells that are filled already don't count. The limit can be any Int, and a negative one counts as 0. Any other replace ignores it.

**A long, thin fill still takes memory for whole chunks.** The limit counts cells, and not the chunks that they're in. At the default chunk size, a row of a million Ints takes about 290 MB, and one of 2^26, which the default limit allows, would take about 19 GB. So pass a lower limit if the rectangle could be thin.

Whatever the limit, `replace` also fails with `TooManyMatches` if the number of matches is too much for an Int, or it would leave more than 2^56 filled cells. That always happens if you replace the background in the whole plane. A replace of any other value never fails.

## Undo and redo
A new plane keeps no history. Once you start one, every write joins the *open step*. A step's *changed cells* are those that it wrote, and whose value at its end isn't `==` to their value at its start. So painting a cell and painting it back changes nothing, but writing NaN over NaN is a change.

```stet
test "a stroke is undone" {
  var board = Plane<Char>.new('.')
  board.start_history(limit: 100)
  for x in 0..5 { board.set(x, 2, '#') }
  board.finish_step()  // The pen is lifted.

  expect board.undo() == Rect.between(0, 2, 4, 2)  // This is all that needs repainting.
  expect board.is_empty() and board.redo_count() == 1

  board.redo()
  expect board.get(4, 2) == '#' and board.undo_count() == 1
}
```

| Call | What it does |
|-|-|
| `start_history(limit)` | Starts a history that keeps up to `limit` finished steps, or turns it off if that's 0. It forgets every step so far, including the open one, and changes no cell. A negative limit panics. |
| `finish_step()` | Closes the open step. If that has changed cells, it becomes the newest step to undo, the steps to redo are forgotten, and so is the oldest step if the limit would be passed. Otherwise nothing is kept or forgotten. |
| `cancel_step()` | Gives the open step's changed cells their values from its start, and forgets that step alone. |
| `undo()` | Finishes the open step, and then gives the newest step's changed cells their values from its start. |
| `redo()` | Finishes the open step, and then gives the changed cells of the step that was undone last their values from its end. |
| `undo_count()`, `redo_count()` | Return how many finished steps there are to undo and to redo. They don't finish the open step. |

The four actions never fail. Each returns the smallest Rect around the changed cells of the step that it finished, cancelled, undid or redid, or none if there are none or history is off. A copy of a plane has the same history, including the open step, and is independent from then on.

## Costs
`get` is one hash lookup. `set` also updates an ordered index when it moves the edge of a chunk's contents, and `bounds` just reads that index's ends. Now and then a write resizes the table of chunks, which takes time in proportion to their number.

The rectangles of `walk`, `clear`, `replace` and `copy_rect` can be of any size. Count the chunks that share a row of cells with a rectangle, and those that share a column. Finding the rectangle's chunks costs no more than the smaller count, apart from a constant factor and the logarithm of an ordered search. That goes for `cutout` too, and for both the source and the target of a copy. So a long, thin rectangle pays neither for empty space nor for the chunks off to its sides. A small one just looks at the places that it covers, however many chunks share its rows and columns.

A walk of the whole plane takes up its chunks as it reaches them. If you stop it early, as `walk().first()` does, it pays only for the chunks with a filled cell in or above the last row that it reached, apart from a constant factor and a logarithm. A walk of any smaller rectangle pays for all of that rectangle's chunks at the start, however soon you stop it.

Inside a chunk, a call may visit the empty cells between the filled ones, though a walk skips empty rows. So does a replace, unless it fills the empty cells, when it pays for its whole rectangle.

With history off, a replace works in place. Like a clear, it only lists a Rect for each of its chunks.

On a full board of 4096 by 4096 bytes, a cell took about 50 ns to set, 15 ns to get or walk, 10 ns to stamp or copy, 3 ns to recolor by `replace` (15 ns if that fills or erases it), and 2 ns to cut out. Among 40,000 chunks down a diagonal, an endless row took under 1 us to walk, clear or replace in. bench/large.stet prints these times.

### Making a chunk
A write that fills a cell where there's no chunk makes one, which takes time for all of its cells. Each of those holds its own copy of the background, with any memory that it owns. To keep both costs down:
- **Choose a small chunk size** if the filled cells are far apart, or chunks often empty and fill again.
- **Move a lone cell by setting the new one before you erase the old,** so that its chunk stays. `copy_rect` clears its target first, which can drop a chunk and make it again. With a background of -1 and a chunk size of 4096, 200 moves took 5 s by copying, and 30 ms this way.
- **Give the plane a background that owns no memory,** as in `Plane<List<u8>?>.new(none)`, **or share one,** as in `Plane.new(Frozen.of(bytes))`. With a list of 10,000 bytes as the background, 100 scattered cells took about 1 GB, and under 15 MB in either of these ways.

### With a history
- A finished step's memory is in proportion to its changed cells, whatever the chunk size, and is freed when the step is forgotten. It holds two values for each. A step that changes one Int takes about 140 bytes, and a solid area of bytes about 6 for each cell.
- The open step holds one value for each cell that it has written, however often it did so, in strips of 16 cells. It holds nothing for the empty cells that a write leaves empty.
- Finishing takes time for the open step's cells, and a cancel, an undo or a redo also costs about a `set` for each changed cell. Neither these nor recording pay for the space between chunks, the chunks that the step didn't touch, or the other steps that stay kept. Now and then a finish resizes the list of steps, which averages out to a constant for each.
- Copying a plane copies its history too.
- With history off, a plane is 8 bytes larger for it, and a write makes one more test in each chunk.

On that full board, a step of one cell took about 200 ns to make and finish, and 100 ns to undo. Clearing the board and finishing took about 20 ns a cell, and undoing that 40 ns, with a peak of about 240 MB.

## What's proved
These hold for every chunk size and all coordinates. So no result depends on either, apart from `chunk_count` and `chunk_size`.
- A cell reads as the last value written to it, or else as the background. A value that's `==` to the background, as -0.0 is to 0.0, reads as the background itself. `set` and `erase` change no other cell.
- Every chunk in memory has a filled cell, and `is_empty` is true exactly when no cell is filled.
- `count` is the number of filled cells, and `chunk_count` is the number of chunks that have one. The chunk size is the one that you asked for.
- The bounds contain every filled cell, and have one on each of their four edges.
- A walk gives each filled cell of its rectangle once, with its value, in row order. It gives nothing else, and it ends.
- `clear`, `stamp`, `overlay` and `copy_rect` give each cell of their rectangle the value described above, and leave all the others alone. A copy's values are the ones that its source had before the call.
- After a replace, each cell of its rectangle that matched reads as if it had been set to the new value, and every other cell reads exactly as before. It returns the number of cells that matched, including empty ones.
- A replace never adds more filled cells than its limit, which is 2^26 if you give none.
- A cutout has exactly the cells of its rectangle.
- `cutout`, `stamp`, `overlay`, `copy_rect` and `replace` fail exactly when this page says that they do, and then change nothing.
- `TooLarge` reports the limit that applied, and `RaggedRow` reports the first row whose length differs. `Rect.sized` fails with `EmptyRect` exactly when a side is below 1.
- A Rect has the corners or the size that it's made with, and its measures, `contains`, `encloses`, `intersection` and `moved_to` are exact.
- A Grid has the cells that it's made with or set to, and `at`, `row` and `rows` return them.
- No call on a plane hangs.
- No call on a plane or a walk panics, unless an argument is out of range (see "What's checked at run time") or memory runs out. No `max_cells` is out of range. Rect and Grid never overflow or read outside their cells.

While history is on, these hold after any sequence of writes, finishes, cancels, undos and redos:
- A step's changed cells are exactly as described above, for every kind of write. A write leaves the finished steps alone, and a refused one leaves the open step alone too.
- After an undo or a cancel, every cell reads as it did when that step began. After a redo, it reads as it did when the step ended. In both cases it may hold another value that's `==` to that one, such as -0.0 for 0.0.
- A finish, a cancel, an undo or a redo returns the smallest rectangle around its step's changed cells, and changes no other cell. Finishing a step or starting a history changes no cell at all.
- Steps are kept and forgotten as described above. They never exceed the limit that you asked for, and a step that changed nothing never makes the plane forget another.

### Where the proofs stop
- They're for cells of Int, F64 and Text (proved.stet). If you write your own `==`, undo and redo need it to be symmetric and transitive, as it is for those types.
- `Grid.filled_by` is only proved for the closures that this package gives it.
- They say nothing of running out of memory, which ends the program. That can happen within the limits: for Ints, a cutout of 2^26 cells takes 512 MB, each chunk of size 4096 takes 128 MB, and a fill of 2^26 cells takes from about 600 MB as a square to 19 GB as a row. A write would also panic at 2^56 filled cells or 2^48 entries in the index of edges, but memory runs out first.
- `stet add` reports 2 calls of `panic`, about 75 unproved guards and 2 loops that may not terminate. The calls are those two limits. The proofs here show that the guards never fail, and that the loops end, for those three types. Your release doesn't repeat them for your own cell type, so it can have any `==`.

## What's checked at run time
A call panics if one of these is false:
- The background equals itself.
- A chunk size is from 1 to 4096.
- A history's limit isn't negative.
- A Rect that's built from its fields has a cell.
- A Grid's size, and the cell or the row that you name, are in range.

## What's only tested
- That `undo` and `redo` change nothing and return none while history is off (tests/history.tests).
- That `walk` and `replace` cover the whole plane if you leave out the rectangle (plane.tests and tests/replace.tests).
- What the calls cost. test/costs.stet counts each call's work, and fails if it grows with the space between chunks, with the chunks outside a small rectangle, with those beside a thin one or beyond its ends, with those below where a walk of the whole plane is stopped, or with the chunk size where a chunk's filled cells are few and close together. It also fails if walking, clearing, copying or replacing in 100 times the chunks takes over 300 times the work. The times above are only printed, though bench/large.stet fails if its 40,000 rows, columns or gaps take over a second, if erasing the first cell of 40,000 new walks takes over two, or if recoloring its full board takes over a second or 128 MB.
- That a replace takes no memory for each cell that it recolors, while history is off (tests/memory.tests).
- That a chunk's cells share a `Frozen` background (tests/memory.tests).
- That a dropped chunk's memory is freed, and that a copy of the plane doesn't pay for it (tests/memory.tests).
- What a history costs. test/costs.stet fails if the work of recording and the four actions grows with the space between chunks, the other chunks or the other steps. tests/memory.tests checks the memory of open, finished and forgotten steps, and bench/large_history.stet holds long histories and a step of 16 million cells to limits of time and memory. The cost with history off was only measured by hand.
- That a refused cutout or fill takes no memory for its cells, and that a first write of an Int fits in 256 MB at any chunk size (tests/memory.tests).
- What an `==` with a tolerance loses, and that a fill's limit still counts only the empty cells (tests/tolerance.tests).
- Other cell types. tests/models/ runs random steps on a plain Map and on planes of Int, F64 and a record, around zero, at negative coordinates and at both ends of Int. Its chunk sizes go from 1 to 48 for Int, and it starts the larger ones, and the default, with a full chunk. It also compares histories with a model that copies every cell for each step, for those types and one whose values can be `==` without being the same. test/importer.sh releases and runs a program whose cell types have an `==` that might panic or never return.
