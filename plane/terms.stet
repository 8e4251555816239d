// The terms that the claims of plane.stet are written in. None of this is compiled.

part of plane

// What `get` returns.
pub spec fn Plane.value(self, x: Int, y: Int) -> T {
  require is_point(x, y)

  if @chunks.get(@tiling.key_of(x, y)) is some(chunk) { chunk.value(x, y) } else { @background }
}

// Whether a cell is filled.
pub spec fn Plane.holds(self, x: Int, y: Int) -> Bool {
  is_point(x, y) and @value(x, y) != @background
}

// Whether a cell is filled, and has this value.
pub spec fn Plane.has(self, cell: Cell<T>) -> Bool {
  @holds(cell.x, cell.y) and identical(cell.value, @value(cell.x, cell.y))
}

pub spec fn Plane.holds_in_column(self, x: Int) -> Bool {
  any y: Int { @holds(x, y) }
}

pub spec fn Plane.holds_in_row(self, y: Int) -> Bool {
  any x: Int { @holds(x, y) }
}

// Whether there's a filled cell in this column and row of the chunks.
pub spec fn Plane.holds_in_chunk(self, column: Int, row: Int) -> Bool {
  any x: Int, y: Int {
    @holds(x, y) and x.floor_div(@chunk_size()) == column and y.floor_div(@chunk_size()) == row
  }
}

pub spec fn Plane.reads_as(self, wanted: T, x: Int, y: Int) -> Bool {
  is_point(x, y) and @value(x, y) == wanted
}

// How many of a rectangle's cells are == to a value, if you were to look at every one.
pub spec fn Plane.count_of(self, wanted: T, rect: Rect) -> Int {
  count_in(rect, (x, y) => @reads_as(wanted, x, y))
}

// Whether a grid has exactly the cells of a rectangle.
pub spec fn Plane.is_cutout(self, rect: Rect, grid: Grid<T>) -> Bool {
  grid.width == rect.width() and grid.height == rect.height() and every x: Int, y: Int {
    if rect.contains(x, y) {
      identical(grid.cell(x - rect.left, y - rect.top), @value(x, y))
    }
  }
}

// Whether a grid that's placed at (x, y) has a cell beyond the last coordinate.
pub spec fn overhangs<T: Copy + Owned>(grid: Grid<T>, x: Int, y: Int) -> Bool {
  grid.width > 0 and grid.height > 0 and not is_point(x + grid.width - 1, y + grid.height - 1)
}

// `count` is what you'd get by looking at every cell of the plane, and counting the filled ones.
pub proof fn count_is_exact<T: Equal + Copy + Owned>(plane: Plane<T>) {
  claim plane.count == count_in(Rect.everywhere(), (x, y) => plane.holds(x, y))

  cells_are_counted(plane)
}

// The rest are the terms for a history.

// The most finished steps that are kept, which is 0 while history is off.
pub spec fn Plane.step_limit(self) -> Int {
  if @history is some(history) { history.limit } else { 0 }
}

// The finished steps, from the oldest. Those to undo come before those to redo.
spec fn Plane.kept_steps(self) -> List<Step<T>> {
  if @history is some(history) { history.steps.items() } else { [] }
}

pub spec fn Plane.has_steps_of(self, other: Plane<T>) -> Bool {
  @step_limit() == other.step_limit()
    and identical(@kept_steps(), other.kept_steps())
    and @undo_count() == other.undo_count()
}

spec fn Plane.saved(self, x: Int, y: Int) -> T? {
  require is_point(x, y)

  if @history is some(history) { history.open.saved(x, y) } else { none }
}

// What a cell held when the open step began.
pub spec fn Plane.start_value(self, x: Int, y: Int) -> T {
  require is_point(x, y)

  @saved(x, y) else @value(x, y)
}

// Whether a cell is one of the open step's changed cells.
pub spec fn Plane.has_changed(self, x: Int, y: Int) -> Bool {
  is_point(x, y) and @saved(x, y) is some(start) and @value(x, y) != start
}

// Whether the history differs from an earlier one just in that its open step wrote these cells.
pub spec fn Plane.has_recorded(self, before: Plane<T>, wrote: fn(Int, Int) -> Bool) -> Bool {
  @has_steps_of(before)
    and if @step_limit() > 0 {
      every x: Int, y: Int {
        identical(@start_value(x, y), before.start_value(x, y))
          and @has_changed(x, y)
            == if wrote(x, y) {
              @value(x, y) != @start_value(x, y)
            } else {
              before.has_changed(x, y)
            }
      }
    }
}

pub spec fn Plane.has_cells_of(self, other: Plane<T>) -> Bool {
  identical(@background, other.background)
    and every x: Int, y: Int { identical(@value(x, y), other.value(x, y)) }
}

// Whether the open step has only just begun.
pub spec fn Plane.is_between_steps(self) -> Bool {
  every x: Int, y: Int { @saved(x, y) is none }
}

// Whether the step at this position is the one that was open in `ending`.
pub spec fn Plane.keeps(self, position: Int, ending: Plane<T>) -> Bool {
  @kept_steps().get(position) is some(step) and ending.is_open_step(step)
}

// Whether the steps are those that `before` had to undo, and then its open one, up to the limit.
pub spec fn Plane.has_finished(self, before: Plane<T>) -> Bool {
  forgotten = before.undo_count() + 1 - @undo_count()
  @step_limit() == before.step_limit()
    and @undo_count() == min(before.undo_count() + 1, @step_limit())
    and @redo_count() == 0
    and @keeps(@undo_count() - 1, before)
    and every i in 0..@undo_count() - 1 {
      identical(@kept_steps().get(i), before.kept_steps().get(i + forgotten))
    }
}

// Whether the changed cells of the step that was open in `ending` have been given these values, and
// every other cell is as it was before.
pub spec fn Plane.has_restored(
  self,
  before: Plane<T>,
  ending: Plane<T>,
  value_at: fn(Int, Int) -> T,
) -> Bool {
  identical(@background, before.background) and every x: Int, y: Int {
    identical(
      @value(x, y),
      if ending.has_changed(x, y) {
        stored(value_at(x, y), @background)
      } else {
        before.value(x, y)
      },
    )
  }
}

// Whether a step has exactly the open step's changed cells, or is none if there are none.
spec fn Plane.is_open_step(self, step: Step<T>?) -> Bool {
  opaque

  is_box_around(step?.box, (x, y) => @has_changed(x, y)) and every x: Int, y: Int {
    if step is some(cells) and cells.cell_at(x, y) is some(cell) {
      cell.goes(@saved(x, y), @value(x, y))
    } else {
      not @has_changed(x, y)
    }
  }
}
