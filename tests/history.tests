import plane { Grid, OutOfRange, Plane, Rect }
import sim
import tasks
import ./helpers { highest, lowest, nan, read_row }

fn with_history(limit: Int = 10, chunk_size: Int = 32) -> Plane<Int> {
  var board = Plane.new(0, chunk_size)
  board.start_history(limit)
  board
}

fn row_of(values: List<Int>) -> Grid<Int> { Grid.of_rows([values]) }

fn steps_of(board: Plane<Int>) -> (Int, Int) { (board.undo_count(), board.redo_count()) }

fn just(x: Int, y: Int) -> Rect { Rect.between(x, y, x, y) }

test "a cancel takes back writes of every kind" {
  var board = Plane.new(0, each(1, 3, 32))
  board.stamp(row_of([1, 2, 3, 4]), -2, 0)
  (cells, chunks) = (board.walk().list(), board.chunk_count())
  board.start_history(10)
  board.set(lowest, highest, 5)
  board.erase(-2, 0)
  board.stamp(row_of([0, 6]), -1, 0)
  board.overlay(row_of([7, 0, 7]), 0, 0)
  board.copy_rect(Rect.sized(0, 0, 3, 1), 40, -9)
  board.clear(just(1, 0))

  expect board.cancel_step() == Rect.between(lowest, -9, 42, highest)
  expect board.walk().list() == cells and board.chunk_count() == chunks
  expect board.cancel_step() is none
}

test "a cell that's painted and painted back hasn't changed" {
  var board = with_history()
  board.set(3, 4, 1)
  board.erase(3, 4)
  expect board.cancel_step() is none
}

test "stamping a cutout back leaves nothing to undo" {
  var board = Plane.new(0, each(1, 3, 32))
  board.stamp(Grid<Int>.of_rows([[1, 0, 2], [0, 3, 0]]), -1, -1)
  rect = Rect.between(-1, -1, 1, 0)
  saved = board.cutout(rect)
  board.start_history(10)
  board.stamp(Grid.filled(3, 2, 9), -1, -1)
  board.stamp(saved, -1, -1)
  expect board.cutout(rect).rows() == [[1, 0, 2], [0, 3, 0]] and board.count == 3
  expect board.finish_step() is none and board.undo_count() == 0
}

test "an overlay doesn't write the NaN that shows through it, and a copy onto itself does" {
  var board = Plane.new(0.0)
  board.set(0, 0, nan)
  board.start_history(10)
  board.overlay(Grid<F64>.of_rows([[0.0, 2.0]]), 0, 0)
  expect board.cancel_step() == just(1, 0)
  board.copy_rect(Rect.everywhere(), lowest, lowest)
  expect board.cancel_step() == just(0, 0)
}

test "a negative limit is refused" {
  sim.allow_panics(1)
  limit = each(-1, lowest)
  expect tasks.isolated(() => with_history(limit).count) fails tasks.StopReport { .. }
}

test "a clear is undone, and what was there before the history stays" {
  var board = Plane.new(0)
  board.set(5, 5, 9)
  expect board.undo() is none and board.cancel_step() is none and board.get(5, 5) == 9

  board.start_history(10)
  board.set(-1, -1, 1)
  board.set(40, 2, 2)
  expect board.finish_step() == Rect.between(-1, -1, 40, 2)
  board.clear(Rect.everywhere())
  expect board.finish_step() == Rect.between(-1, -1, 40, 5)
  expect board.chunk_count() == 0 and board.bounds() is none

  expect board.undo() == Rect.between(-1, -1, 40, 5)
  expect board.count == 3 and board.chunk_count() == 3
  expect board.undo() == Rect.between(-1, -1, 40, 2)
  expect board.chunk_count() == 1 and board.bounds() == just(5, 5)
  expect board.undo() is none and steps_of(board) == (0, 2)
  board.redo()
  board.redo()
  expect board.is_empty()
}

test "an undo finishes an overlapping copy, and reports only the cells that it changed" {
  var board = with_history(chunk_size: each(1, 3, 32))
  board.stamp(row_of([1, 1, 2, 3]), -2, 0)
  board.finish_step()
  board.copy_rect(Rect.between(-2, 0, 1, 0), -1, 0)
  expect read_row(board, -2, 5) == [1, 1, 1, 2, 3] and steps_of(board) == (1, 0)
  expect board.undo() == Rect.between(0, 0, 2, 0)
  expect read_row(board, -2, 5) == [1, 1, 2, 3, 0] and steps_of(board) == (1, 1)
  expect board.redo() == Rect.between(0, 0, 2, 0)
  expect read_row(board, -2, 5) == [1, 1, 1, 2, 3]
}

test "a copy of empty space erases its target, and is undone" {
  var board = Plane.new(0, each(1, 3, 32))
  board.stamp(row_of([1, 2, 3]), -1, 0)
  board.start_history(10)
  board.copy_rect(Rect.between(100, 100, 109, 109), 0, -5)
  expect read_row(board, -1, 3) == [1, 0, 0]
  expect board.chunk_count() == 1 and board.bounds() == just(-1, 0)
  expect board.undo() == Rect.between(0, 0, 1, 0) and read_row(board, -1, 3) == [1, 2, 3]
}

test "a walk of the whole plane follows an erasure of its top cell, and the undo of that" {
  var board = Plane.new(0, each(1, 3, 32))
  for (x, y, value) in [(0, 0, 1), (40, 10, 2), (1, 20, 3)] { board.set(x, y, value) }
  board.start_history(10)
  board.erase(0, 0)
  expect board.walk().map(cell => cell.value) == [2, 3]
  expect board.undo() == just(0, 0)
  expect board.walk().map(cell => cell.value) == [1, 2, 3]
}

test "only a real change forgets the steps to redo" {
  var board = with_history()
  board.set(0, 0, 1)
  board.finish_step()
  board.set(0, 0, 2)
  board.finish_step()
  board.undo()

  board.set(0, 0, 7)
  board.set(0, 0, 1)
  board.set(9, 9, 4)
  board.erase(9, 9)
  expect board.stamp(row_of([5, 5]), highest, 0) fails OutOfRange {}
  expect board.redo() == just(0, 0) and board.get(0, 0) == 2

  board.undo()
  board.set(lowest, lowest, 5)
  board.set(highest, highest, 6)
  expect board.redo() is none and board.get(0, 0) == 1 and steps_of(board) == (2, 0)
  expect board.undo() == Rect.everywhere() and board.count == 1
}

test "a copy of a plane has its own history, with the open step" {
  var board = with_history()
  board.stamp(row_of([1, 2, 3]), 0, 0)
  board.finish_step()
  board.erase(2, 0)
  board.finish_step()
  board.undo()
  board.overlay(row_of([0, 8, 0, 8]), 0, 0)
  expect read_row(board, 0, 4) == [1, 8, 3, 8]
  var twin = copy board

  expect board.cancel_step() == Rect.between(1, 0, 3, 0)
  expect read_row(board, 0, 4) == [1, 2, 3, 0] and steps_of(board) == (1, 1)
  expect board.cancel_step() is none
  board.redo()
  expect read_row(board, 0, 4) == [1, 2, 0, 0]

  expect read_row(twin, 0, 4) == [1, 8, 3, 8]
  expect twin.finish_step() == Rect.between(1, 0, 3, 0) and steps_of(twin) == (2, 0)
}

test "the oldest step goes at the limit, and starting again forgets them all" {
  var board = with_history(limit: 2)
  for value in 1..=3 {
    board.set(0, 0, value)
    board.finish_step()
  }

  expect board.finish_step() is none and steps_of(board) == (2, 0)
  board.undo()
  board.undo()
  expect board.get(0, 0) == 1 and board.undo() is none
  board.redo()
  expect board.get(0, 0) == 2

  board.set(0, 0, 8)
  board.start_history(5)
  expect steps_of(board) == (0, 0) and board.undo() is none and board.get(0, 0) == 8

  board.start_history(0)
  board.set(0, 0, 9)
  expect board.finish_step() is none and board.cancel_step() is none
  expect board.undo() is none and board.redo() is none and board.get(0, 0) == 9
}

test "the steps to undo outlast the forgetting of many more to redo" {
  var board = with_history(limit: 100, chunk_size: each(1, 3, 32))
  for x in 0..100 {
    board.set(x, 0, 1)
    board.finish_step()
  }

  for _ in 0..90 { board.undo() }
  board.set(0, 5, 2)
  expect board.finish_step() == just(0, 5) and steps_of(board) == (11, 0)
  for _ in 0..11 { board.undo() }
  expect board.is_empty()
  for _ in 0..11 { board.redo() }
  expect board.count == 11 and board.bounds() == Rect.between(0, 0, 9, 5)
}

test "with a limit of 1, the open step that an undo finishes pushes out the one before" {
  var board = with_history(limit: 1, chunk_size: each(1, 3, 32))
  board.set(0, 0, 1)
  board.finish_step()
  board.set(1, 0, 2)
  expect board.undo() == just(1, 0)
  expect board.undo() is none
  expect read_row(board, 0, 2) == [1, 0] and steps_of(board) == (0, 1)
}

test "the limit can be as large as an Int" {
  var board = with_history(limit: highest)
  board.set(0, 0, 1)
  expect board.undo() == just(0, 0) and steps_of(board) == (0, 1)
}

test "what has changed goes by the cell type's own equality" {
  var board = Plane.new(1.0)
  board.stamp(Grid<F64>.of_rows([[nan, 0.0, -0.0]]), 0, 0)
  board.start_history(10)
  board.set(1, 0, -0.0)
  board.set(2, 0, 5.0)
  expect board.finish_step() == just(2, 0)
  board.undo()
  expect [1, 2].all(x => board.get(x, 0).bits() == (-0.0).bits())
  board.set(0, 0, nan)
  expect board.finish_step() == just(0, 0)
}

test "a redo gives the value from the step's end, though an equal one was written since" {
  var board = Plane.new(1.0)
  board.start_history(10)
  board.set(0, 0, 0.0)
  board.finish_step()
  board.set(0, 0, -0.0)
  expect board.undo() == just(0, 0) and board.get(0, 0) == 1.0
  expect board.redo() == just(0, 0) and board.get(0, 0).bits() == 0
}
