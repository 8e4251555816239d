import sim
import tasks

test "a grid is indexed by column and then row" {
  var grid = Grid<Int>.of_rows([[1, 2, 3], [4, 5, 6]])
  expect grid.width == 3 and grid.height == 2 and grid.at(2, 0) == 3
  grid.set(0, 1, 9)
  expect grid.rows() == [[1, 2, 3], [9, 5, 6]]
}

expect Grid.filled(2, 1, 7).rows() == [[7, 7]]
expect Grid.filled_by(3, 2, (column, row) => row * 10 + column).cells == [0, 1, 2, 10, 11, 12]
expect Grid<Int>.of_rows([[1], [2], [3, 4]]) fails RaggedRow { row: 2 }

test "a grid may have no cells" {
  expect Grid<Int>.of_rows([]).height == 0
  expect Grid<Int>.of_rows([[], []]).rows() == [[], []]
  expect Grid.filled_by(0, 3, (_, _) => 1).cells.is_empty()
}

test "a grid with more cells than a list can hold is refused, even if their number overflows" {
  sim.allow_panics(2)
  side = each((1 << 24) + 1, 1 << 32)
  expect tasks.isolated(() => Grid.filled(side, side, 0).width) fails tasks.StopReport { .. }
  expect tasks.isolated(
    () => Grid.filled_by(side, side, (_, _) => 0).width
  ) fails tasks.StopReport { .. }
}

// In the list of cells, (3, 0) would be (0, 1), and (-1, 1) would be (2, 0).
test "a cell or a row that the grid doesn't have is refused" {
  sim.allow_panics(3)
  grid = Grid.filled(3, 2, 0)
  (column, row) = each((3, 0), (-1, 1), (0, 2), (0, -1))
  missing_row = each(-1, 2)
  expect tasks.isolated(() => grid.at(column, row) == 0) fails tasks.StopReport { .. }
  expect tasks.isolated(() => grid.row(missing_row).size) fails tasks.StopReport { .. }
  expect tasks.isolated(() => {
    var edited = copy grid
    edited.set(column, row, 1)
    edited
  }) fails tasks.StopReport { .. }
}
