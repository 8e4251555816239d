// One square of a plane. It's addressed by the plane's coordinates, and counts its filled cells,
// which are those that differ from the background.

import ./grids { Grid }
import ./rects { Rect }
import ./tallies { Tally }

pub type Chunk<T: Equal + Copy + Owned> {
  pub readonly area: Rect,
  pub readonly background: T,
  pub readonly count: Size,
  grid: Grid<T>,
  columns: Tally,
  rows: Tally,
}

pub fn Chunk.new(area: Rect, background: T) -> Chunk<T> {
  grid = Grid.filled(Int(area.width()), Int(area.height()), background)
  (columns, rows) = (Tally.new(grid.width), Tally.new(grid.height))
  Chunk { area, background, count: 0, grid, columns, rows }
}

// Returns the smallest rectangle around the filled cells.
pub fn Chunk.box(self) -> Rect? {
  if @count == 0 { return none }
  Rect {
    left: @area.left + @columns.first,
    top: @area.top + @rows.first,
    right: @area.left + @columns.last,
    bottom: @area.top + @rows.last,
  }
}

pub fn Chunk.get(self, x: Int, y: Int) -> read T {
  require @area.contains(x, y)

  @grid.at(x - @area.left, y - @area.top)
}

pub fn Chunk.is_filled(self, x: Int, y: Int) -> Bool {
  require @area.contains(x, y)

  @get(x, y) != @background
}

pub fn Chunk.set(edit self, x: Int, y: Int, take value: T) {
  require @area.contains(x, y)

  // A value can equal the background and still be told from it, as -0.0 can from 0.0. Storing it
  // would make the cell's value depend on whether its chunk is kept.
  if value == @background { return @erase(x, y) }

  (column, row) = (x - @area.left, y - @area.top)
  if not @is_filled(x, y) {
    @count += 1
    @columns.add(column)
    @rows.add(row)
  }

  @grid.set(column, row, value)
}

fn Chunk.erase(edit self, x: Int, y: Int) {
  require @area.contains(x, y)

  if not @is_filled(x, y) { return }
  (column, row) = (x - @area.left, y - @area.top)
  @grid.set(column, row, @background)
  @count -= 1
  @columns.remove(column)
  @rows.remove(row)
}
