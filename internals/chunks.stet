// One square of a plane. It's addressed by the plane's coordinates, and counts its filled cells,
// which are those that differ from the background.

import ./writes { ChunkWrite, Patch, Replacement, Stamp, stored }
import ./grids { Grid }
import ../proofs/cell_counts {
  count_above, count_by_rows, count_from_corner, count_in, count_next_row,
}
import ../proofs/line_counts {
  is_filled_at, cell_is_counted, column_filled_in, filled_in_column, filled_in_row, recount,
  row_filled_in,
}
import ./rects { Rect, is_box_around, precedes }
import ./tallies { Tally }
import ./tilings { ChunkSize, max_side }

pub type Chunk<T: Equal + Copy + Owned> {
  pub readonly area: Rect,
  pub readonly background: T,
  pub readonly count: Size,
  grid: Grid<T>,
  columns: Tally,
  rows: Tally,
}
  claim @area.width() <= max_side and @area.height() <= max_side
  claim @grid.width == @area.width() and @grid.height == @area.height()
  claim @columns.counts.size == @grid.width and @rows.counts.size == @grid.height
  claim every column in 0..@grid.width {
    @columns.counts[column] == filled_in_column(@grid, @background, column)
  }
  claim every row in 0..@grid.height { @rows.counts[row] == filled_in_row(@grid, @background, row) }
  claim @count == @rows.counts.sum()
  claim @background == @background
  claim every column in 0..@grid.width, row in 0..@grid.height {
    identical(@grid.cell(column, row), stored(@grid.cell(column, row), @background))
  }

pub fn Chunk.new(area: Rect, background: T) -> Chunk<T> {
  require background == background, area.width() <= max_side, area.height() <= max_side
  claim result.area == area and identical(result.background, background) and result.count == 0
  claim every x: Int, y: Int { identical(result.value(x, y), background) }

  grid = blank_grid(Int(area.width()), Int(area.height()), background)
  (columns, rows) = (Tally.new(grid.width), Tally.new(grid.height))
  Chunk { area, background, count: 0, grid, columns, rows }
}

// The sides' type keeps the cells within the size of a list.
fn blank_grid<T: Copy + Owned>(width: ChunkSize, height: ChunkSize, background: T) -> Grid<T> {
  Grid.filled(width, height, background)
}

// Returns the smallest rectangle around the filled cells.
pub fn Chunk.box(self) -> Rect? {
  claim (result is none) == (@count == 0)
  claim is_box_around(result, (x, y) => @holds(x, y))
  claim if result is some(box) { @area.encloses(box) }

  prove every x: Int, y: Int {
    if @holds(x, y) {
      @columns.counts[x - @area.left] > 0 and @rows.counts[y - @area.top] > 0
    }
  } by {
    cell_is_counted(@grid, @background, x - @area.left, y - @area.top)
  }

  if @count == 0 { return none }
  prove @rows.first <= @rows.last
  prove @holds(
    @area.left + column_filled_in(@grid, @background, @rows.first),
    @area.top + @rows.first,
  )
  prove @holds(
    @area.left + column_filled_in(@grid, @background, @rows.last),
    @area.top + @rows.last,
  )
  prove @columns.first <= @columns.last
  prove @holds(
    @area.left + @columns.first,
    @area.top + row_filled_in(@grid, @background, @columns.first),
  )
  prove @holds(
    @area.left + @columns.last,
    @area.top + row_filled_in(@grid, @background, @columns.last),
  )
  Rect {
    left: @area.left + @columns.first,
    top: @area.top + @rows.first,
    right: @area.left + @columns.last,
    bottom: @area.top + @rows.last,
  }
}

pub fn Chunk.box_within(self, rect: Rect) -> Rect? {
  claim if result is some(part) { rect.encloses(part) and @area.encloses(part) }
  claim every x: Int, y: Int {
    if rect.contains(x, y) and @holds(x, y) { result is some(part) and part.contains(x, y) }
  }

  (try @box()).intersection(rect)
}

pub fn Chunk.get(self, x: Int, y: Int) -> read T {
  require @area.contains(x, y)
  claim identical(result, @value(x, y))

  @grid.at(x - @area.left, y - @area.top)
}

fn Chunk.is_filled(self, x: Int, y: Int) -> Bool {
  require @area.contains(x, y)

  @get(x, y) != @background
}

pub fn Chunk.is_row_empty(self, y: Int) -> Bool {
  require @area.top <= y <= @area.bottom
  claim if result {
    every x: Int { not @holds(x, y) }
  }

  prove every x: Int {
    if @holds(x, y) { @rows.counts[y - @area.top] > 0 }
  } by {
    cell_is_counted(@grid, @background, x - @area.left, y - @area.top)
  }

  @rows.counts[y - @area.top] == 0
}

pub fn Chunk.apply(edit self, take write: ChunkWrite<T>) {
  require @area.encloses(write.part())
  claim @area == old @area and identical(@background, old @background)
  claim every x: Int, y: Int {
    identical(@value(x, y), (old write).outcome(x, y, (old self).value(x, y), @background))
  }

  match take write {
    :set(x, y, value) => @set(x, y, value)
    :clear(part) => @clear(part)
    :stamp(Patch { part, stamp }) => @stamp(part, stamp)
    :replace(part, replacement) => @replace(part, replacement)
  }
}

fn Chunk.set(edit self, x: Int, y: Int, take value: T) {
  require @area.contains(x, y)
  claim @area == old @area and identical(@background, old @background)
  claim every cx: Int, cy: Int {
    identical(
      @value(cx, cy),
      if cx == x and cy == y { stored(old value, @background) } else { (old self).value(cx, cy) },
    )
  }

  // A value can equal the background and still be told from it, as -0.0 can from 0.0. Storing it
  // would make the cell's value depend on whether its chunk is kept.
  if value == @background { return @erase(x, y) }

  (column, row) = (x - @area.left, y - @area.top)
  if not @is_filled(x, y) {
    @count += 1
    @columns.add(column)
    @rows.add(row)
  }

  @grid.set(column, row, value)
  proof recount(old @grid, @grid, @background, column, row)
}

fn Chunk.erase(edit self, x: Int, y: Int) {
  require @area.contains(x, y)
  claim @area == old @area and identical(@background, old @background)
  claim every cx: Int, cy: Int {
    identical(
      @value(cx, cy),
      if cx == x and cy == y { @background } else { (old self).value(cx, cy) },
    )
  }

  if not @is_filled(x, y) { return }
  (column, row) = (x - @area.left, y - @area.top)
  @grid.set(column, row, @background)
  proof recount(old @grid, @grid, @background, column, row)
  prove @rows.counts[row] > 0
  proof sum_without(@rows.counts, row, count => count)
  @count -= 1
  @columns.remove(column)
  @rows.remove(row)
}

fn Chunk.clear(edit self, part: Rect) {
  require @area.encloses(part)
  claim @area == old @area and identical(@background, old @background)
  claim every x: Int, y: Int {
    identical(@value(x, y), if part.contains(x, y) { @background } else { (old self).value(x, y) })
  }

  for y in part.top..=part.bottom {
    for x in part.left..=part.right {
      invariant every cx: Int, cy: Int {
        identical(
          @value(cx, cy),
          if part.has_before(cx, cy, x, y) { @background } else { (old self).value(cx, cy) },
        )
      }

      @erase(x, y)
    }
  }
}

fn Chunk.stamp(edit self, part: Rect, stamp: Stamp<T>) {
  require @area.encloses(part), stamp.frame.encloses(part)
  claim @area == old @area and identical(@background, old @background)
  claim every x: Int, y: Int {
    before = (old self).value(x, y)
    identical(
      @value(x, y),
      if part.contains(x, y) { stamp.outcome(x, y, before, @background) } else { before },
    )
  }

  for y in part.top..=part.bottom {
    for x in part.left..=part.right {
      invariant every cx: Int, cy: Int {
        before = (old self).value(cx, cy)
        is_done = part.has_before(cx, cy, x, y)
        identical(
          @value(cx, cy),
          if is_done { stamp.outcome(cx, cy, before, @background) } else { before },
        )
      }

      value = stamp.at(x, y)
      if stamp.ink is :opaque or value != @background { @set(x, y, value) }
    }
  }
}

fn Chunk.replace(edit self, part: Rect, replacement: Replacement<T>) {
  require @area.encloses(part)
  claim @area == old @area and identical(@background, old @background)
  claim every x: Int, y: Int {
    before = (old self).value(x, y)
    identical(
      @value(x, y),
      if part.contains(x, y) { replacement.outcome(before, @background) } else { before },
    )
  }

  proof empty_cells_are_exact(self)
  is_fill = replacement.is_fill(@background)
  for y in part.top..=part.bottom {
    invariant every cx: Int, cy: Int {
      before = (old self).value(cx, cy)
      is_done = part.has_before(cx, cy, part.left, y)
      identical(
        @value(cx, cy),
        if is_done { replacement.outcome(before, @background) } else { before },
      )
    }

    if not is_fill and @is_row_empty(y) { continue }
    for x in part.left..=part.right {
      invariant every cx: Int, cy: Int {
        before = (old self).value(cx, cy)
        is_done = part.has_before(cx, cy, x, y)
        identical(
          @value(cx, cy),
          if is_done { replacement.outcome(before, @background) } else { before },
        )
      }

      if @get(x, y) == replacement.old_value { @set(x, y, replacement.new_value) }
    }
  }
}

// Counts the cells in a part of the chunk that stand out from the empty ones, in a search for a
// value.
pub fn Chunk.count_standing_out(self, part: Rect, wanted: T) -> Int {
  require @area.encloses(part)
  claim result == count_in(part, (x, y) => @stands_out_at(wanted, x, y))

  proof empty_cells_are_exact(self)
  proof count_by_rows(part, (x, y) => @stands_out_at(wanted, x, y))
  var total = 0
  for y in part.top..=part.bottom {
    invariant total == count_above(part, y, (cx, cy) => @stands_out_at(wanted, cx, cy))
    invariant 0 <= total <= (y - part.top) * max_side

    cells = @grid.row(y - @area.top)[part.left - @area.left..part.right - @area.left + 1]
    prove every i, cell in cells { identical(cell, @value(part.left + i, y)) }
    proof count_next_row(
      part,
      y,
      (cx, cy) => @stands_out_at(wanted, cx, cy),
      cells,
      cell => stands_out(cell, wanted, @background),
    )

    if @is_row_empty(y) { continue }
    total += cells.count(cell => stands_out(cell, wanted, @background))
  }

  total
}

// Whether a cell matches where the background doesn't, or the other way around. Only a filled cell
// can, so the matches in any rectangle can be counted without a look at its empty space.
pub fn stands_out<T: Equal + Copy + Owned>(cell: T, wanted: T, background: T) -> Bool {
  (cell == wanted) != (background == wanted)
}

// Returns the first filled cell in a part of the chunk, going row by row.
pub fn Chunk.first_filled(self, part: Rect) -> (Int, Int)? {
  require @area.encloses(part)
  claim @is_first_filled(part, part.left, part.top, result)

  @find_filled(part, part.left - @area.left, part.top - @area.top)
}

// Returns the next filled cell in a part of the chunk, after the one at (x, y).
pub fn Chunk.filled_after(self, part: Rect, x: Int, y: Int) -> (Int, Int)? {
  require @area.encloses(part), part.contains(x, y)
  claim @is_first_filled(part, x + 1, y, result)

  @find_filled(part, x - @area.left + 1, y - @area.top)
}

// The search counts in columns and rows, since x + 1 may not be an Int.
fn Chunk.find_filled(self, part: Rect, from_column: Int, from_row: Int) -> (Int, Int)? {
  require @area.encloses(part), part.top <= @area.top + from_row <= part.bottom
  require part.left <= @area.left + from_column <= part.right + 1
  claim @is_first_filled(part, @area.left + from_column, @area.top + from_row, result)

  spec (from_x, from_y) = (@area.left + from_column, @area.top + from_row)
  prove every x: Int, y: Int {
    if @holds(x, y) { @rows.counts[y - @area.top] > 0 }
  } by {
    cell_is_counted(@grid, @background, x - @area.left, y - @area.top)
  }

  for row in from_row..=part.bottom - @area.top {
    // No filled cell has been passed over.
    invariant every x: Int, y: Int {
      if @holds_from(part, from_x, from_y, x, y) { y >= @area.top + row }
    }

    if @rows.counts[row] == 0 { continue }
    cells = @grid.row(row)
    first = if row == from_row { from_column } else { part.left - @area.left }
    for column in first..=part.right - @area.left {
      invariant every x: Int, y: Int {
        if @holds_from(part, from_x, from_y, x, y) {
          not precedes(x, y, @area.left + column, @area.top + row)
        }
      }

      prove identical(cells[column], @value(@area.left + column, @area.top + row))
      if cells[column] != @background { return (@area.left + column, @area.top + row) }
    }
  }

  none
}

// Returns every cell of a part of the chunk.
pub fn Chunk.cutout(self, part: Rect) -> Grid<T> {
  require @area.encloses(part)
  claim result.width == part.width() and result.height == part.height()
  claim every x: Int, y: Int {
    if part.contains(x, y) {
      identical(result.cell(x - part.left, y - part.top), @value(x, y))
    }
  }

  var grid = blank_grid(Int(part.width()), Int(part.height()), @background)
  @read_into(part, edit grid, part)
  grid
}

// Copies a part of the chunk into a grid that lies over the rectangle `frame`.
pub fn Chunk.read_into(self, part: Rect, edit grid: Grid<T>, frame: Rect) {
  require @area.encloses(part), frame.encloses(part)
  require grid.width == frame.width(), grid.height == frame.height()
  claim grid.width == old grid.width and grid.height == old grid.height
  claim every column in 0..grid.width, row in 0..grid.height {
    (x, y) = (frame.left + column, frame.top + row)
    identical(
      grid.cell(column, row),
      if part.contains(x, y) { @value(x, y) } else { (old grid).cell(column, row) },
    )
  }

  for y in part.top..=part.bottom {
    for x in part.left..=part.right {
      invariant every column in 0..grid.width, row in 0..grid.height {
        (cx, cy) = (frame.left + column, frame.top + row)
        is_done = part.has_before(cx, cy, x, y)
        identical(
          grid.cell(column, row),
          if is_done { @value(cx, cy) } else { (old grid).cell(column, row) },
        )
      }

      grid.set(x - frame.left, y - frame.top, @get(x, y))
    }
  }
}

// The value at any coordinates, taking those outside the chunk to hold the background.
pub spec fn Chunk.value(self, x: Int, y: Int) -> T {
  opaque

  @grid.cell_or(x - @area.left, y - @area.top, @background)
}

pub spec fn Chunk.holds(self, x: Int, y: Int) -> Bool { @value(x, y) != @background }

pub spec fn Chunk.stands_out_at(self, wanted: T, x: Int, y: Int) -> Bool {
  opaque

  stands_out(@value(x, y), wanted, @background)
}

// Whether (x, y) is a filled cell in a part of the chunk, at or after (from_x, from_y).
pub spec fn Chunk.holds_from(self, part: Rect, from_x: Int, from_y: Int, x: Int, y: Int) -> Bool {
  part.left <= x <= part.right
    and part.top <= y <= part.bottom
    and @holds(x, y)
    and not precedes(x, y, from_x, from_y)
}

// Whether `found` is the first such cell, or none if there's no such cell.
pub spec fn Chunk.is_first_filled(
  self,
  part: Rect,
  from_x: Int,
  from_y: Int,
  found: (Int, Int)?,
) -> Bool {
  (if found is some((x, y)) { @holds_from(part, from_x, from_y, x, y) }) and every x: Int, y: Int {
    if @holds_from(part, from_x, from_y, x, y) {
      found is some((first_x, first_y)) and not precedes(x, y, first_x, first_y)
    }
  }
}

// A cell that isn't filled holds the background itself.
pub proof fn empty_cells_are_exact<T: Equal + Copy + Owned>(chunk: Chunk<T>) {
  claim every x: Int, y: Int {
    chunk.holds(x, y) or identical(chunk.value(x, y), chunk.background)
  }
}

pub proof fn count_matches_cells<T: Equal + Copy + Owned>(chunk: Chunk<T>) {
  claim chunk.count == count_in(chunk.area, (x, y) => chunk.holds(x, y))

  area = chunk.area
  prove every row, count in chunk.rows.counts {
    count == range_list(0, area.width())
      .count(column => chunk.holds(area.left + column, area.top + row))
  } by {
    count_same(
      range_list(0, area.width()),
      column => is_filled_at(chunk.grid, chunk.background, column, row),
      column => chunk.holds(area.left + column, area.top + row),
    )
  }

  count_from_corner(area, (x, y) => chunk.holds(x, y), chunk.rows.counts)
}
