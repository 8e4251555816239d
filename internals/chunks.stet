// One square of a plane. It's addressed by the plane's coordinates, and counts its filled cells,
// which are those that differ from the background.

import ./grids { Grid }
import ./rects { Rect }
import ./tallies { Tally }

pub type Chunk<T: Equal + Copy + Owned> {
  pub readonly area: Rect,
  pub readonly background: T,
  pub readonly count: Size,
  grid: Grid<T>,
  columns: Tally,
  rows: Tally,
}

// Whether the background in a stamp erases what's under it, or lets that show through.
pub type Ink = opaque | see_through

pub fn Chunk.new(area: Rect, background: T) -> Chunk<T> {
  grid = Grid.filled(Int(area.width()), Int(area.height()), background)
  (columns, rows) = (Tally.new(grid.width), Tally.new(grid.height))
  Chunk { area, background, count: 0, grid, columns, rows }
}

// Returns the smallest rectangle around the filled cells.
pub fn Chunk.box(self) -> Rect? {
  if @count == 0 { return none }
  Rect {
    left: @area.left + @columns.first,
    top: @area.top + @rows.first,
    right: @area.left + @columns.last,
    bottom: @area.top + @rows.last,
  }
}

pub fn Chunk.box_within(self, rect: Rect) -> Rect? { (try @box()).intersection(rect) }

pub fn Chunk.get(self, x: Int, y: Int) -> read T {
  require @area.contains(x, y)

  @grid.at(x - @area.left, y - @area.top)
}

pub fn Chunk.is_filled(self, x: Int, y: Int) -> Bool {
  require @area.contains(x, y)

  @get(x, y) != @background
}

pub fn Chunk.set(edit self, x: Int, y: Int, take value: T) {
  require @area.contains(x, y)

  // A value can equal the background and still be told from it, as -0.0 can from 0.0. Storing it
  // would make the cell's value depend on whether its chunk is kept.
  if value == @background { return @erase(x, y) }

  (column, row) = (x - @area.left, y - @area.top)
  if not @is_filled(x, y) {
    @count += 1
    @columns.add(column)
    @rows.add(row)
  }

  @grid.set(column, row, value)
}

fn Chunk.erase(edit self, x: Int, y: Int) {
  require @area.contains(x, y)

  if not @is_filled(x, y) { return }
  (column, row) = (x - @area.left, y - @area.top)
  @grid.set(column, row, @background)
  @count -= 1
  @columns.remove(column)
  @rows.remove(row)
}

pub fn Chunk.clear(edit self, part: Rect) {
  require @area.encloses(part)

  for y in part.top..=part.bottom {
    for x in part.left..=part.right { @erase(x, y) }
  }
}

// Returns the first filled cell in a part of the chunk, going row by row.
pub fn Chunk.first_filled(self, part: Rect) -> (Int, Int)? {
  require @area.encloses(part)

  @find_filled(part, part.left - @area.left, part.top - @area.top)
}

// Returns the next filled cell in a part of the chunk, after the one at (x, y).
pub fn Chunk.filled_after(self, part: Rect, x: Int, y: Int) -> (Int, Int)? {
  require @area.encloses(part), part.contains(x, y)

  @find_filled(part, x - @area.left + 1, y - @area.top)
}

// The search counts in columns and rows, since x + 1 may not be an Int.
fn Chunk.find_filled(self, part: Rect, from_column: Int, from_row: Int) -> (Int, Int)? {
  for row in from_row..=part.bottom - @area.top {
    if @rows.counts[row] == 0 { continue }
    cells = @grid.row(row)
    first = if row == from_row { from_column } else { part.left - @area.left }
    for column in first..=part.right - @area.left {
      if cells[column] != @background { return (@area.left + column, @area.top + row) }
    }
  }

  none
}

// Copies a part of the chunk into a grid that lies over the rectangle `frame`.
pub fn Chunk.read_into(self, part: Rect, edit grid: Grid<T>, frame: Rect) {
  require @area.encloses(part), frame.encloses(part)
  require grid.width == frame.width(), grid.height == frame.height()

  for y in part.top..=part.bottom {
    for x in part.left..=part.right { grid.set(x - frame.left, y - frame.top, @get(x, y)) }
  }
}

// Writes a part of the chunk from a grid that lies over the rectangle `frame`.
pub fn Chunk.stamp(edit self, part: Rect, grid: Grid<T>, frame: Rect, ink: Ink) {
  require @area.encloses(part), frame.encloses(part)
  require grid.width == frame.width(), grid.height == frame.height()

  for y in part.top..=part.bottom {
    for x in part.left..=part.right {
      value = grid.at(x - frame.left, y - frame.top)
      if ink is :opaque or value != @background { @set(x, y, value) }
    }
  }
}
