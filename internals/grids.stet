// Dense blocks of cells, which are what a plane's cutouts and stamps are made of.

// Columns and rows count from 0 at the top left. `cells` has the rows one after another.
pub type Grid<T: Copy + Owned> {
  pub readonly width: Size,
  pub readonly height: Size,
  pub readonly cells: List<T>,
} where cells.size == width * height

// This row was the first whose length differed from that of row 0.
pub data RaggedRow { row: Size }

RaggedRow is Shown {
  fn text(self) -> Text { "row {@row} isn't as long as row 0" }
}

pub fn Grid.filled(width: Size, height: Size, value: T) -> Grid<T> {
  require width * height <= Size.max_items()
  claim result.width == width and result.height == height
  claim every column: Int, row: Int {
    if result.has_cell(column, row) { identical(result.cell(column, row), value) }
  }

  Grid { width, height, cells: List.filled(width * height, value) }
}

// Calls value_at with each cell's column and row.
pub fn Grid.filled_by(width: Size, height: Size, value_at: fn(Int, Int) -> T) -> Grid<T> {
  require width * height <= Size.max_items()
  claim result.width == width and result.height == height
  claim every column in 0..width, row in 0..height {
    identical(result.cell(column, row), value_at(column, row))
  }

  Grid { width, height, cells: List.filled_by(width * height, i => value_at(i % width, i / width)) }
}

pub fn Grid.of_rows(rows: [List<T>]) -> Grid<T> fails RaggedRow {
  claim fails == any row in rows { row.size != rows[0].size }
  claim if fails RaggedRow { row } {
    row < rows.size
      and rows[row].size != rows[0].size
      and every above in rows[..row] { above.size == rows[0].size }
  }

  claim if succeeds { result.has_rows(rows) }
  claim if succeeds and rows.is_empty() { result.width == 0 }

  width = if rows.is_empty() { 0 } else { rows[0].size }
  if rows.find_where(row => row.size != width) is some(row) { fail RaggedRow { row } }
  proof flatten_keeps_rows(rows, width)
  Grid { width, height: rows.size, cells: rows.flatten() }
}

pub fn Grid.at(self, column: Int, row: Int) -> read T {
  require 0 <= column < @width, 0 <= row < @height
  claim identical(result, @cell(column, row))

  @cells[row * @width + column]
}

pub fn Grid.set(edit self, column: Int, row: Int, take value: T) {
  require 0 <= column < @width, 0 <= row < @height
  claim @width == old @width and @height == old @height
  claim every c: Int, r: Int {
    if @has_cell(c, r) {
      identical(
        @cell(c, r),
        if c == column and r == row { old value } else { (old self).cell(c, r) },
      )
    }
  }

  @cells[row * @width + column] = value
}

pub fn Grid.row(self, row: Int) -> [T] {
  require 0 <= row < @height
  claim result.size == @width
  claim every column in 0..@width { identical(result[column], @cell(column, row)) }

  @cells[row * @width..(row + 1) * @width]
}

pub fn Grid.rows(self) -> List<List<T>> {
  claim @has_rows(result)

  List.filled_by(@height, row => copy @row(row))
}

pub spec fn Grid.has_cell(self, column: Int, row: Int) -> Bool {
  0 <= column < @width and 0 <= row < @height
}

pub spec fn Grid.cell(self, column: Int, row: Int) -> T {
  opaque

  require @has_cell(column, row)

  @cells[row * @width + column]
}

// Whether these lists are the grid's rows, from the top down.
pub spec fn Grid.has_rows(self, rows: [List<T>]) -> Bool {
  rows.size == @height and every row, cells in rows {
    cells.size == @width
      and every column in 0..@width { identical(cells[column], @cell(column, row)) }
  }
}

pub spec fn Grid.cell_or(self, column: Int, row: Int, otherwise: T) -> T {
  if @has_cell(column, row) { @cell(column, row) } else { otherwise }
}

proof fn flatten_keeps_rows<T: Copy + Owned>(rows: [List<T>], width: Int) {
  require width >= 0, every row in rows { row.size == width }

  spec cells = rows.flat_map(row => row)
  claim cells.size == rows.size * width
  claim every row in 0..rows.size, column in 0..width {
    identical(cells[row * width + column], rows[row][column])
  }

  if rows.size > 0 { flatten_keeps_rows(rows[..rows.size - 1], width) }
}
