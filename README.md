# plane
A grid without edges, for drawing boards, tile worlds and cellular automata. Write any value at any pair of Ints, and the cells that you haven't touched read as a background of your choice. A cell that differs from the background is *filled*. Memory is held in square chunks, each of which exists only while it has a filled cell.

Add the package with `stet add PATH_TO_THIS_FOLDER local/plane`.

```stet
import local/plane { Grid, Plane, Rect }

test "a first plane" {
  var board = Plane<Char>.new('.')  // The background. Any type with == will do.
  board.set(-1, 0, 'a')
  board.set(0, 0, 'b')
  board.stamp(Grid<Char>.filled(2, 1, '#'), 0, 1)
  board.copy_rect(Rect.sized(-1, 0, 2, 1), 0, 0)  // The two may overlap.

  expect board.get(1, 0) == 'b' and board.get(5_000_000_000, -7) == '.'
  expect board.bounds() == Rect.between(-1, 0, 1, 1)
  expect board.cutout(Rect.sized(-1, 0, 3, 2)).rows() == [['a', 'a', 'b'], ['.', '#', '#']]
  expect board.walk().map(cell => cell.x) == [-1, 0, 1, 0, 1]

  board.clear(Rect.everywhere())
  expect board.chunk_count() == 0 and board.bounds() is none
}
```

demo/main.stet is a whole program, which plays Life.

## Calls
x grows to the right, and y grows downward.

| Call | What it does |
|-|-|
| `Plane.new(background, chunk_size = 32)` | Makes an empty plane. The chunk size needn't be a power of two. A chunk takes memory for all of its cells, so choose a small size if the filled ones are far apart. |
| `get(x, y)`, `set(x, y, value)`, `erase(x, y)` | Read and write one cell. Writing the background erases it. |
| `bounds()` | Returns the smallest Rect around the filled cells, or none if there are none. |
| `walk()`, `walk(rect)` | Iterates over the filled cells, as `Cell { x, y, value }`, from the top row down and from left to right. |
| `cutout(rect, max_cells)` | Returns every cell of the rectangle as a Grid. It fails with `TooLarge` beyond `max_cells`. That's 2^48 if you leave it out, so pass one if the rectangle might not fit in memory. |
| `stamp(grid, x, y)` | Writes a Grid with its top left at (x, y). Its background cells erase what's under them. |
| `overlay(grid, x, y)` | The same, but its background cells let what's under them show through. |
| `copy_rect(source, x, y)` | Copies a rectangle, background and all, so that its top left lands on (x, y). |
| `clear(rect)` | Erases a rectangle. |
| `count`, `is_empty()`, `background`, `chunk_count()`, `chunk_size()` | Describe the plane. `count` is the number of filled cells. |

`stamp`, `overlay` and `copy_rect` fail with `OutOfRange` if they would reach past the largest Int. The background has to equal itself, so NaN panics: use `Plane<F64?>.new(none)` instead.

A **Rect** includes all four of its edges, `left`, `top`, `right` and `bottom`. Make one with `Rect.sized(x, y, width, height)`, `Rect.between(x1, y1, x2, y2)` or `Rect.everywhere()`. It has `width()`, `height()`, `area()`, `contains(x, y)`, `encloses(other)`, `intersection(other)` and `moved_to(x, y)`.

A **Grid** is a dense block of cells. Make one with `Grid.of_rows(rows)`, `Grid.filled(width, height, value)` or `Grid.filled_by(width, height, (column, row) => value)`. It has `width`, `height`, `cells`, `at(column, row)`, `set(column, row, value)`, `row(row)` and `rows()`.

## Costs
`get` is one hash lookup. `set` also updates an ordered index when it moves the edge of a chunk's contents, and `bounds` just reads that index's ends. `walk`, `clear` and `copy_rect` never pay for the space between chunks, so their rectangles can be of any size. To find its chunks, a call looks at the places that its rectangle covers, or at every chunk if there are fewer of those.

On a full board of 4096 by 4096 bytes, a cell took about 50 ns to set, 15 ns to get or walk, 10 ns to stamp or copy, and 2 ns to cut out. test/large.stet prints these times.

## What's proved
These hold for every chunk size and all coordinates, so the results that they describe depend on neither.
- A cell reads as the last value written to it, or else as the background. `set` and `erase` change no other cell.
- Every chunk in memory has a filled cell, and `is_empty` is true exactly when no cell is filled.
- The bounds contain every filled cell, and have one on each of their four edges.
- `clear`, `stamp`, `overlay` and `copy_rect` give each cell of their rectangle the value described above, and leave all the others alone. A copy's values are the ones that its source had before the call.
- A cutout has exactly the cells of its rectangle.
- Those calls fail exactly when this page says that they do, and then change nothing.

The proofs are checked for planes of Int, F64 and Text (proved.stet), and are about calls that return. Indexes and arithmetic that aren't proved safe are checked at run time.

## What's only tested
- The walk's order and contents, `count`, `chunk_count`, and that no call panics. tests/model.tests runs random steps on a plane and on a plain Map, with chunk sizes from 1 to 17, around zero, at negative coordinates and at both ends of Int.
- `Rect.between`, `Rect.width` and `Rect.height`, and Grid's `of_rows`, `filled_by`, `row` and `rows`.
- That empty space takes no time.
