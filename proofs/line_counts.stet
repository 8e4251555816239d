// What a chunk's tallies stand for, and the lemmas about that. None of this is compiled.

import ../internals/grids { Grid }

pub spec fn is_filled_at<T: Equal + Copy + Owned>(
  grid: Grid<T>,
  background: T,
  column: Int,
  row: Int,
) -> Bool {
  grid.has_cell(column, row) and grid.cell(column, row) != background
}

pub spec fn filled_in_row<T: Equal + Copy + Owned>(grid: Grid<T>, background: T, row: Int) -> Int {
  opaque

  range_list(0, grid.width).count(column => is_filled_at(grid, background, column, row))
}

pub spec fn filled_in_column<T: Equal + Copy + Owned>(
  grid: Grid<T>,
  background: T,
  column: Int,
) -> Int {
  opaque

  range_list(0, grid.height).count(row => is_filled_at(grid, background, column, row))
}

// A filled cell is counted in its row and its column.
pub proof fn cell_is_counted<T: Equal + Copy + Owned>(
  grid: Grid<T>,
  background: T,
  column: Int,
  row: Int,
) {
  claim if is_filled_at(grid, background, column, row) {
    filled_in_row(grid, background, row) > 0 and filled_in_column(grid, background, column) > 0
  }

  if is_filled_at(grid, background, column, row) {
    prove range_list(0, grid.width)[column] == column
    prove range_list(0, grid.height)[row] == row
  }
}

// Returns the column of a filled cell in a row that's counted as having one.
pub spec fn column_filled_in<T: Equal + Copy + Owned>(
  grid: Grid<T>,
  background: T,
  row: Int,
) -> Int {
  claim if filled_in_row(grid, background, row) > 0 { is_filled_at(grid, background, result, row) }

  range_list(0, grid.width).find_where(column => is_filled_at(grid, background, column, row)) else 0
}

pub spec fn row_filled_in<T: Equal + Copy + Owned>(
  grid: Grid<T>,
  background: T,
  column: Int,
) -> Int {
  claim if filled_in_column(grid, background, column) > 0 {
    is_filled_at(grid, background, column, result)
  }

  range_list(0, grid.height).find_where(row => is_filled_at(grid, background, column, row)) else 0
}

// A write to one cell changes only the counts of its row and its column.
pub proof fn recount<T: Equal + Copy + Owned>(
  before: Grid<T>,
  after: Grid<T>,
  background: T,
  column: Int,
  row: Int,
) {
  require after.width == before.width, after.height == before.height, before.has_cell(column, row)
  require every c: Int, r: Int {
    (c == column and r == row)
      or is_filled_at(after, background, c, r) == is_filled_at(before, background, c, r)
  }

  spec gain = Int(is_filled_at(after, background, column, row))
    - Int(is_filled_at(before, background, column, row))

  claim every r in 0..before.height {
    filled_in_row(after, background, r)
      == filled_in_row(before, background, r) + if r == row { gain } else { 0 }
  } by {
    count_differs_at(
      range_list(0, before.width),
      column,
      c => is_filled_at(before, background, c, r),
      c => is_filled_at(after, background, c, r),
    )
  }

  claim every c in 0..before.width {
    filled_in_column(after, background, c)
      == filled_in_column(before, background, c) + if c == column { gain } else { 0 }
  } by {
    count_differs_at(
      range_list(0, before.height),
      row,
      r => is_filled_at(before, background, c, r),
      r => is_filled_at(after, background, c, r),
    )
  }
}
