import plane { Grid, Plane, Rect }
import sim
import tasks

const lowest = Int.min_value()
const highest = Int.max_value()
const nan = 0.0 / 0.0

fn with_history(limit: Int = 10, chunk_size: Int = 32) -> Plane<Int> {
  var board = Plane.new(0, chunk_size)
  board.start_history(limit)
  board
}

fn row_of(values: List<Int>) -> Grid<Int> { Grid.of_rows([values]) }

fn read_row(board: Plane<Int>, x: Int, length: Int) -> List<Int> {
  board.cutout(Rect.sized(x, 0, length, 1)).cells
}

fn just(x: Int, y: Int) -> Rect { Rect.between(x, y, x, y) }

test "a cancel takes back writes of every kind" {
  var board = Plane.new(0, each(1, 3, 32))
  board.stamp(row_of([1, 2, 3, 4]), -2, 0)
  (cells, chunks) = (board.walk().list(), board.chunk_count())
  board.start_history(10)
  board.set(lowest, highest, 5)
  board.erase(-2, 0)
  board.stamp(row_of([0, 6]), -1, 0)
  board.overlay(row_of([7, 0, 7]), 0, 0)
  board.copy_rect(Rect.sized(0, 0, 3, 1), 40, -9)
  board.clear(just(1, 0))

  expect board.cancel_step() == Rect.between(lowest, -9, 42, highest)
  expect board.walk().list() == cells and board.chunk_count() == chunks
  expect board.cancel_step() is none
}

test "a cell that's painted and painted back hasn't changed" {
  var board = with_history()
  board.set(3, 4, 1)
  board.erase(3, 4)
  expect board.cancel_step() is none
}

test "an overlay doesn't write the NaN that shows through it, and a copy onto itself does" {
  var board = Plane.new(0.0)
  board.set(0, 0, nan)
  board.start_history(10)
  board.overlay(Grid<F64>.of_rows([[0.0, 2.0]]), 0, 0)
  expect board.cancel_step() == just(1, 0)
  board.copy_rect(Rect.everywhere(), lowest, lowest)
  expect board.cancel_step() == just(0, 0)
}

test "a negative limit is refused" {
  sim.allow_panics(1)
  limit = each(-1, lowest)
  expect tasks.isolated(() => with_history(limit).count) fails tasks.StopReport { .. }
}
