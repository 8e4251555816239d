import plane { Grid, Plane, Rect, TooManyMatches }
import tasks
import ./helpers { highest, lowest, nan, read_row }

test "a replace recolors the cells that match, and counts them" {
  var board = Plane.new(0, each(1, 3, 32))
  board.stamp(Grid<Int>.of_rows([[1, 2, 1, 3, 1]]), -2, 0)
  expect board.replace(1, 2) == 3
  expect read_row(board, -2, 5) == [2, 2, 2, 3, 2]
  expect board.replace(1, 2) == 0
  expect board.replace(2, 5) == 4
  expect read_row(board, -2, 5) == [5, 5, 5, 3, 5]
}

test "a replace keeps to its rectangle" {
  var board = Plane.new(0, each(1, 3, 32))
  board.stamp(Grid.filled(5, 5, 4), -2, -2)
  expect board.replace(4, 7, Rect.between(-1, 0, 9, 1)) == 8
  expect board.cutout(Rect.between(-2, -2, 2, 2)).rows()
    == [[4, 4, 4, 4, 4], [4, 4, 4, 4, 4], [4, 7, 7, 7, 7], [4, 7, 7, 7, 7], [4, 4, 4, 4, 4]]
  expect board.count == 25
}

test "a replace reaches the farthest cells" {
  var board = Plane.new(0, each(1, 3, 32))
  diagonal = [lowest, 0, highest]
  for at in diagonal { board.set(at, at, 1) }
  board.set(highest, 0, 2)
  expect board.replace(1, 9, Rect.between(0, 0, highest, highest)) == 2
  expect board.get(lowest, lowest) == 1
  expect board.replace(1, 9) == 1
  expect diagonal.all(at => board.get(at, at) == 9) and board.get(highest, 0) == 2
}

test "a replace is undone, and one that changes nothing keeps the step to redo" {
  var board = Plane.new(0, each(1, 3, 32))
  board.stamp(Grid<Int>.of_rows([[1, 2, 1, 2, 3]]), 0, 0)
  board.start_history(10)
  expect board.replace(1, 2) == 2
  expect board.undo() == Rect.between(0, 0, 2, 0)
  expect read_row(board, 0, 5) == [1, 2, 1, 2, 3]

  expect board.replace(3, 3) == 1
  expect board.replace(8, 9) == 0
  expect board.finish_step() is none
  board.redo()
  expect read_row(board, 0, 5) == [2, 2, 2, 2, 3]
}

test "a cell matches by its type's own equality" {
  var board = Plane.new(1.0)
  board.stamp(Grid<F64>.of_rows([[nan, 0.0, -0.0, nan]]), 0, 0)
  board.start_history(10)
  expect board.replace(nan, 5.0) == 0
  expect board.replace(0.0, -0.0) == 2
  expect [1, 2].all(x => board.get(x, 0).bits() == (-0.0).bits())
  expect board.finish_step() is none
  expect board.replace(0.0, 5.0) == 2
  expect board.finish_step() == Rect.between(1, 0, 2, 0)
}

test "replacing with the background erases, and drops the chunks that it empties" {
  var board = Plane.new(0, chunk_size: 4)
  board.stamp(Grid.filled(12, 4, 1), -4, 0)
  board.set(1, 2, 3)
  expect board.replace(1, 0) == 47
  expect board.count == 1 and board.chunk_count() == 1 and board.bounds() == Rect.sized(1, 2, 1, 1)
}

test "replacing the background fills a selection's empty cells, whether or not they have a chunk" {
  var world = Plane<Text>.new("grass", each(1, 2, 32))
  selection = Rect.sized(each(lowest, -1, highest - 2), each(lowest, -1, highest - 1), 3, 2)
  world.set(selection.left + 1, selection.top, "tree")
  world.start_history(10)
  expect world.replace("grass", "snow", selection) == 5
  expect world.cutout(selection).rows() == [["snow", "tree", "snow"], ["snow", "snow", "snow"]]
  expect world.bounds() == selection and world.background == "grass"
  expect world.undo() == selection
  expect world.count == 1 and world.chunk_count() == 1
}

test "replacing the background with itself counts the empty cells, as far as an Int can" {
  var board = Plane.new(0.0, each(1, 3, 32))
  half_row = Rect.between(0, 0, highest, 0)
  expect board.replace(0.0, 0.0, half_row) fails TooManyMatches {}
  expect board.replace(0.0, 0.0) fails TooManyMatches {}
  board.set(7, 0, nan)
  expect board.replace(each(0.0, -0.0), each(0.0, -0.0), half_row) == highest
  expect board.count == 1 and board.chunk_count() == 1 and board.get(8, 0).bits() == 0
}

test "a fill that no plane could hold is refused whatever its limit, and changes nothing" {
  var board = Plane.new(0, each(1, 3, 32))
  board.set(-1, 0, 1)
  board.start_history(10)

  // With the cell that's beside it, the square is one too many.
  square = Rect.sized(0, 0, 1 << 28, 1 << 28)
  rect = each(Rect.everywhere(), Rect.between(lowest, 0, highest, 0), square)
  expect board.replace(0, 2, rect) fails TooManyMatches {}
  expect board.replace(0, 2, rect, max_cells: highest) fails TooManyMatches {}
  expect board.count == 1 and board.get(-1, 0) == 1 and board.finish_step() is none
}

test "a fill of the bounds is refused if a stray mark makes them vast" {
  tasks.isolated(tasks.Limits { memory: 64_000_000, cpu: :total(1s) }, () => {
    var board = Plane.new(0)
    board.set(0, 0, 1)
    board.set(1_000_000, 1_000_000, 1)
    board.start_history(10)
    board.set(5, 5, 3)

    bounds = board.bounds() else panic("three cells are filled")
    expect board.replace(0, 2, bounds) fails TooManyMatches {}
    expect board.count == 3
    expect board.undo() == Rect.between(5, 5, 5, 5)
    expect board.count == 2
  })
}

test "a limit counts the empty cells that are filled, and other replaces ignore it" {
  var board = Plane.new(0, each(1, 2, 32))
  board.set(1, 1, 1)
  square = Rect.between(0, 0, 2, 2)
  for limit in [lowest, -1, 0, 7] {
    expect board.replace(0, 2, square, limit) fails TooManyMatches {}
  }

  expect board.replace(0, 2, square, max_cells: 8) == 8
  expect board.replace(0, 2, square, max_cells: -1) == 0
  expect board.replace(2, 3, max_cells: 0) == 8
  expect board.replace(0, 0, Rect.between(0, 0, 999_999, 999_999), max_cells: 0) == 999_999_999_991
}

test "a fill of a value that equals the background counts only the empty cells, and spares a NaN" {
  var board = Plane.new(0.0, each(1, 3, 32))
  board.set(1, 0, nan)
  row = Rect.between(0, 0, 3, 0)
  expect board.replace(-0.0, 5.0, row, max_cells: 2) fails TooManyMatches {}
  expect board.replace(-0.0, 5.0, row, max_cells: 3) == 3
  expect [0, 2, 3].all(x => board.get(x, 0) == 5.0) and board.get(1, 0).is_nan()
}

test "a refused fill keeps the step to redo" {
  var board = Plane.new(0)
  board.start_history(10)
  board.set(1, 1, 1)
  board.undo()
  expect board.replace(0, 2, Rect.sized(0, 0, 3, 3), max_cells: 8) fails TooManyMatches {}
  expect board.is_empty() and board.redo() == Rect.sized(1, 1, 1, 1)
}

test "the values can be read from cells that the replace goes on to write" {
  var world = Plane<Text>.new("grass", each(1, 32))
  world.stamp(Grid<Text>.of_rows([["red", "blue", "red"]]), 0, 0)
  world.replace(world.get(0, 0), world.get(1, 0))
  expect world.walk().map(cell => cell.value) == ["blue", "blue", "blue"]
}
