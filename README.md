# plane
This Stet package is a grid without edges, for drawing boards, tile worlds and cellular automata. You can write any value at any pair of Ints, and the cells that you haven't touched read as a background of your choice. A cell that differs from the background is *filled*. Memory is held in square chunks, each of which exists only while it has a filled cell.

## A first program
This program draws on a plane of characters, and prints what it drew.

```stet
import local/plane { Grid, Plane, Rect }

fn main() {
  var board = Plane<Char>.new('.')  // Every cell starts as this background.
  board.set(-3, -1, '@')
  board.stamp(Grid<Char>.filled(2, 2, '#'), -1, 0)
  board.copy_rect(Rect.sized(-3, -1, 4, 3), 2, -1)

  box = board.bounds() else return
  Console.print("{board.count} cells, from ({box.left}, {box.top}) to ({box.right}, {box.bottom})")
  for row in board.cutout(box).rows() { Console.print(row.map(cell => "{cell}").join("")) }
}
```

To try it, start in this folder, and make a new project that uses the package.

```sh
plane=$PWD
cd "$(mktemp -d)"
stet new sketch tool empty
cd sketch
stet add "$plane" local/plane
```

Save the program there as src/main.stet, and then build it and run it.

```sh
stet build
tmp/main
```

It prints this:

```text
10 cells, from (-3, -1) to (5, 1)
@....@...
..##...##
..##...##
```

The other examples on this page are tests. To run one, add it to src/main.stet and run `stet test`. For a larger program, which plays Life, run `stet run demo/main.stet` in this folder.

## Calls
The cells can be of any type that has `==`. x grows to the right, and y grows downward.

| Call | What it does |
|-|-|
| `Plane.new(background, chunk_size = 32)` | Makes an empty plane. The chunk size needn't be a power of two, and "Making a chunk" says how to choose it. |
| `get(x, y)`, `set(x, y, value)`, `erase(x, y)` | Read and write one cell. Writing the background erases it. |
| `bounds()` | Returns the smallest Rect around the filled cells, or none if there are none. |
| `walk()`, `walk(rect)` | Iterates over the filled cells, as `Cell { x, y, value }`, from the top row down and from left to right. |
| `cutout(rect)`, `cutout(rect, max_cells)` | Returns every cell of the rectangle as a Grid. |
| `stamp(grid, x, y)` | Writes a Grid with its top left at (x, y). Its background cells erase what's under them. |
| `overlay(grid, x, y)` | The same, but its background cells let what's under them show through. |
| `copy_rect(source, x, y)` | Copies a rectangle, background and all, so that its top left lands on (x, y). |
| `clear(rect)` | Erases a rectangle. |
| `replace(old_value, new_value)`, `replace(old_value, new_value, rect, max_cells)` | Gives the new value to each cell of the plane, or of the rectangle, that reads as the old one. Returns how many matched, which you may ignore. |
| `count`, `is_empty()`, `background`, `chunk_count()`, `chunk_size()` | Describe the plane. `count` is the number of filled cells. |

A **Rect** includes all four of its edges, `left`, `top`, `right` and `bottom`. Make one with `Rect.sized(x, y, width, height)`, `Rect.between(x1, y1, x2, y2)` or `Rect.everywhere()`. It has `width()`, `height()`, `area()`, `contains(x, y)`, `encloses(other)`, `intersection(other)` and `moved_to(x, y)`.

A **Grid** is a dense block of cells. Make one with `Grid.of_rows(rows)`, `Grid.filled(width, height, value)` or `Grid.filled_by(width, height, (column, row) => value)`. It has `width`, `height`, `cells`, `at(column, row)`, `set(column, row, value)`, `row(row)` and `rows()`.

### Replacing a value
A cell matches by its type's `==`, so 0.0 matches -0.0, and NaN matches nothing. Each match is written as by `set`, and counted, even if the two values are equal. No other cell is written.

Empty cells read as the background, so they match it. A replace whose old value equals the background, and whose new value doesn't, is a *fill*.

```stet
test "red turns blue, and grass turns to snow" {
  var world = Plane<Text>.new("grass")
  world.set(1, 1, "red")
  world.set(5_000_000_000, -7, "red")

  expect world.replace("red", "blue") == 2
  world.replace("grass", "snow", Rect.sized(0, 0, 3, 3))  // The background needs a rectangle.
  expect world.cutout(Rect.sized(0, 1, 4, 1)).cells == ["snow", "blue", "snow", "grass"]
}
```

### Undo and redo
A new plane keeps no history. Once you start one, every write joins the *open step*. A step's *changed cells* are those that it wrote, and whose value at its end isn't `==` to their value at its start. So painting a cell and painting it back changes nothing, but writing NaN over NaN is a change.

```stet
test "a stroke is undone" {
  var board = Plane<Char>.new('.')
  board.start_history(limit: 100)
  for x in 0..5 { board.set(x, 2, '#') }
  board.finish_step()  // The pen is lifted.

  expect board.undo() == Rect.between(0, 2, 4, 2)  // This is all that needs repainting.
  expect board.is_empty() and board.redo_count() == 1

  board.redo()
  expect board.get(4, 2) == '#' and board.undo_count() == 1
}
```

| Call | What it does |
|-|-|
| `start_history(limit)` | Starts a history that keeps up to `limit` finished steps, or turns it off if that's 0. It forgets every step so far, including the open one, and changes no cell. |
| `finish_step()` | Closes the open step. If that has changed cells, it becomes the newest step to undo, the steps to redo are forgotten, and so is the oldest step if the limit would be passed. Otherwise nothing is kept or forgotten. |
| `cancel_step()` | Gives the open step's changed cells their values from its start, and forgets that step alone. |
| `undo()` | Finishes the open step, and then gives the newest step's changed cells their values from its start. |
| `redo()` | Finishes the open step, and then gives the changed cells of the step that was undone last their values from its end. |
| `undo_count()`, `redo_count()` | Return how many finished steps there are to undo and to redo. They don't finish the open step. |

The four actions never fail. Each returns the smallest Rect around the changed cells of the step that it finished, cancelled, undid or redid, or none if there are none or history is off. A copy of a plane has the same history, including the open step, and is independent from then on.

## Limits and warnings
### Calls that fail
A call that fails changes nothing.

| Call | Failure | When |
|-|-|-|
| `cutout` | `TooLarge` | The rectangle has more than `max_cells` cells. The failure reports the limit that applied. |
| `replace` | `TooManyMatches` | It's a fill, and would fill more than `max_cells` empty cells. Cells that are filled already don't count, and any other replace ignores the limit. |
| `replace` | `TooManyMatches` | The number of matches is too much for an Int, or a fill would leave more than 2^56 filled cells. That always happens if you replace the background in the whole plane. A replace of any other value never fails. |
| `stamp`, `overlay`, `copy_rect`, `Rect.sized`, `moved_to` | `OutOfRange` | It would reach past the largest Int. |
| `Rect.sized` | `EmptyRect` | A side is below 1. |
| `Grid.of_rows` | `RaggedRow` | The rows differ in length. The failure reports the first that differs from row 0. |

Two distant marks are enough to make bounds that wouldn't fit in memory, so a cutout or a fill that passes `max_cells` is refused before it takes memory for its cells. If you leave the limit out, it's 2^26 (67,108,864, or 8192 by 8192), for every cell type. You can pass any Int. A negative one counts as 0, and for a cutout, one above 2^48 counts as 2^48.

### Calls that panic
These rules are checked at run time, and a call that breaks one panics.
- The background has to equal itself, so it can't be NaN. Use `Plane<F64?>.new(none)` instead.
- A chunk size has to be from 1 to 4096.
- A history's limit can't be negative.
- A Rect that's built from its fields has to have a cell.
- A Grid can't have more than 2^48 cells, and has to have the cell or the row that you name.

### Memory can run out within the limits
That ends the program. For Ints, a cutout of 2^26 cells takes 512 MB, each chunk of size 4096 takes 128 MB, and a square fill of 2^26 cells takes about 600 MB.

**A long, thin fill takes far more,** since its limit counts cells, and not the whole chunks that they're in. At the default chunk size, a row of a million Ints takes about 290 MB, and one of 2^26 would take about 19 GB. So pass a lower limit if the rectangle could be thin.

### An `==` with a tolerance loses edits
The plane trusts its cell type's `==`. Say that heights are equal within 0.01, and the background is 0.
- A value that's close to the background erases the cell, even with history off. So adding 0.005 to an empty cell 1000 times leaves 0.
- A history doesn't record a cell that ends a step close to where it began. So raising a cell from 1 to 6 in 1000 finished steps leaves none to undo.

To keep every edit, give the cell type an exact `==`, and apply the tolerance in your own code.

## What's proved
The compiler proves these for every chunk size and all coordinates. So no result depends on either, apart from `chunk_count` and `chunk_size`.
- A cell reads as the last value written to it, or else as the background. A value that's `==` to the background, as -0.0 is to 0.0, reads as the background itself. `set` and `erase` change no other cell.
- Every chunk in memory has a filled cell, and `is_empty` is true exactly when no cell is filled.
- `count` is the number of filled cells, and `chunk_count` is the number of chunks that have one. The chunk size is the one that you asked for.
- The bounds contain every filled cell, and have one on each of their four edges.
- A walk gives each filled cell of its rectangle once, with its value, in row order. It gives nothing else, and it ends.
- `clear`, `stamp`, `overlay` and `copy_rect` give each cell of their rectangle the value described above, and leave all the others alone. A copy's values are the ones that its source had before the call.
- After a replace, each cell of its rectangle that matched reads as if it had been set to the new value, and every other cell reads exactly as before. It returns the number of cells that matched, including empty ones.
- A replace never adds more filled cells than its limit, whether that's yours or the default.
- A cutout has exactly the cells of its rectangle.
- A call fails exactly when "Calls that fail" says, reports what it says, and then changes nothing.
- A Rect has the corners or the size that it's made with, and its measures, `contains`, `encloses`, `intersection` and `moved_to` are exact.
- A Grid has the cells that it's made with or set to, and `at`, `row` and `rows` return them.
- No call on a plane hangs.
- No call on a plane or a walk panics, unless it breaks a rule in "Calls that panic", or memory runs out. Rect and Grid never overflow or read outside their cells.

While history is on, these hold after any sequence of writes, finishes, cancels, undos and redos:
- A step's changed cells are exactly as described above, for every kind of write. A write leaves the finished steps alone, and a refused one leaves the open step alone too.
- After an undo or a cancel, every cell reads as it did when that step began. After a redo, it reads as it did when the step ended. In both cases it may hold another value that's `==` to that one, such as -0.0 for 0.0.
- A finish, a cancel, an undo or a redo returns the smallest rectangle around its step's changed cells, and changes no other cell. Finishing a step or starting a history changes no cell at all.
- Steps are kept and forgotten as described above. They never exceed the limit that you asked for, and a step that changed nothing never makes the plane forget another.

### Where the proofs stop
- They're for cells of Int, F64 and Text (proved.stet). If you write your own `==`, undo and redo need it to be symmetric and transitive, as it is for those types.
- `Grid.filled_by` is only proved for the closures that this package gives it.
- They say nothing of running out of memory. A write would also panic at 2^56 filled cells or 2^48 entries in the index of edges, but memory runs out first.
- `stet add` reports 2 calls of `panic`, about 75 unproved guards and 2 loops that may not terminate. The calls are those two limits. The proofs here show that the guards never fail, and that the loops end, for those three types. Your release doesn't repeat them for your own cell type, so it can have any `==`.

## What's only tested
- **Other cell types.** Random calls and histories are compared with plain models, for Int, F64, a record, and a type whose values can be `==` without being the same. They use chunk sizes from 1 to 48, around zero, at negative coordinates and at both ends of Int (tests/models/). A program is also released and run with types whose `==` might panic or never return (test/importer.sh).
- **Time.** The tests count each call's work, and check that it doesn't grow with what "Costs" says that the call doesn't pay for, or much faster than the chunks that it works on (test/costs.stet). They also hold large planes and long histories to limits of time and memory (bench/).
- **Memory.** The tests check that dropped chunks and forgotten steps are freed, that a copy of a plane doesn't pay for them, and that a first write of an Int fits at any chunk size. They also check what this page says of the memory of steps, refusals, replaces and `Frozen` backgrounds (tests/memory.tests).
- **A few answers.** `walk` and `replace` cover the whole plane if you leave out the rectangle. `undo` and `redo` change nothing and return none while history is off. Each failure has its message.
- **An `==` with a tolerance.** It loses the edits described above, and a fill's limit still counts only the empty cells (tests/tolerance.tests).

The times and sizes on this page, and the cost of a history that's off, were measured, and no test holds the package to them.

To check the proofs and the tests, run `stet prove` and `stet test --scripts` in this folder. AGENTS.md says where the code and its tests are.

## Costs
`get` is one hash lookup. `set` also updates an ordered index when it moves the edge of a chunk's contents, and `bounds` just reads that index's ends. Now and then a write resizes the table of chunks, which takes time in proportion to their number.

The rectangles of `walk`, `clear`, `replace` and `copy_rect` can be of any size. Count the chunks that share a row of cells with a rectangle, and those that share a column. Finding the rectangle's chunks costs no more than the smaller count, apart from a constant factor and the logarithm of an ordered search. That goes for `cutout` too, and for both the source and the target of a copy. So a long, thin rectangle pays neither for empty space nor for the chunks off to its sides. A small one just looks at the places that it covers, however many chunks share its rows and columns.

A walk of the whole plane takes up its chunks as it reaches them. If you stop it early, as `walk().first()` does, it pays only for the chunks with a filled cell in or above the last row that it reached, apart from a constant factor and a logarithm. A walk of any smaller rectangle pays for all of that rectangle's chunks at the start, however soon you stop it.

Inside a chunk, a call may visit the empty cells between the filled ones, though a walk skips empty rows. So does a replace, unless it's a fill, which pays for its whole rectangle.

With history off, a replace works in place. Like a clear, it only lists a Rect for each of its chunks.

On a full board of 4096 by 4096 bytes, a cell took about 50 ns to set, 15 ns to get or walk, 10 ns to stamp or copy, 3 ns to recolor by `replace` (15 ns if that fills or erases it), and 2 ns to cut out. Among 40,000 chunks down a diagonal, an endless row took under 1 us to walk, clear or replace in. test/large.sh prints these times.

### Making a chunk
A write that fills a cell where there's no chunk makes one, which takes time for all of its cells. Each of those holds its own copy of the background, with any memory that it owns. To keep both costs down:
- **Choose a small chunk size** if the filled cells are far apart, or chunks often empty and fill again.
- **Move a lone cell by setting the new one before you erase the old,** so that its chunk stays. `copy_rect` clears its target first, which can drop a chunk and make it again. With a background of -1 and a chunk size of 4096, 200 moves took 5 s by copying, and 30 ms this way.
- **Give the plane a background that owns no memory,** as in `Plane<List<u8>?>.new(none)`, **or share one,** as in `Plane.new(Frozen.of(bytes))`. With a list of 10,000 bytes as the background, 100 scattered cells took about 1 GB, and under 15 MB in either of these ways.

### With a history
- A finished step's memory is in proportion to its changed cells, whatever the chunk size, and is freed when the step is forgotten. It holds two values for each. A step that changes one Int takes about 140 bytes, and a solid area of bytes about 6 for each cell.
- The open step holds one value for each cell that it has written, however often it did so, in strips of 16 cells. It holds nothing for the empty cells that a write leaves empty.
- Finishing takes time for the open step's cells, and a cancel, an undo or a redo also costs about a `set` for each changed cell. Neither these nor recording pay for the space between chunks, the chunks that the step didn't touch, or the other steps that stay kept. Now and then a finish resizes the list of steps, which averages out to a constant for each.
- Copying a plane copies its history too.
- With history off, a plane is 8 bytes larger for it, and a write makes one more test in each chunk.

On that full board, a step of one cell took about 200 ns to make and finish, and 100 ns to undo. Clearing the board and finishing took about 20 ns a cell, and undoing that 40 ns, with a peak of about 240 MB.
