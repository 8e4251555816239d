// A generic function is proved for the types that the package gives it. These calls give it Int,
// F64, whose NaN and -0.0 make `==` misleading, and Text, which owns memory. The file also has
// the claims that span several calls. Users can't import it.

// This covers the whole package. In plane.stet, it would make each user prove the package's claims
// again for their own cell type, which can't be done if its == might panic.
must only panic explicitly

import sorted
import ./internals/rects { precedes }
import ./plane as planes { Cell, Grid, Plane, Rect, StepLimit, TooLarge, count_is_exact }
import ./proofs/timelines { Timeline }

pub fn prove_for_ints(background: Int, write: Write<Int>, rect: Rect) {
  make_each_call(background, write, rect)
}

pub fn prove_for_floats(background: F64, write: Write<F64>, rect: Rect) {
  make_each_call(background, write, rect)
}

pub fn prove_for_text(background: Text, write: Write<Text>, rect: Rect) {
  make_each_call(background, write, rect)
}

// This is never run, and tests nothing. It makes each call so that the call's claims are proved for
// T, and has no use for the answers.
fn make_each_call<T: Equal + Copy + Owned>(background: T, write: Write<T>, rect: Rect) {
  // The other claims are about calls that return, so one that hung would meet them.
  claim terminates

  if background != background { return }
  var plane = Plane.new(background)
  take_action(edit plane, :start(3))
  make_write(edit plane, write)
  _ = default_replace(edit plane, background, background, rect)

  _ = plane.get(0, 0)
  _ = plane.is_empty()
  _ = plane.chunk_count()
  _ = plane.bounds()
  _ = plane.undo_count()
  _ = plane.redo_count()
  _ = whole_walk(plane, rect)
  _ = limited_cutout(plane, rect, rect.left)
  _ = corner_of_cutout(plane, rect)
  _ = Grid.filled_by(2, 3, (column, row) => copy plane.get(column, row))

  // Without this call, the lemma would only be proved for Int.
  proof count_is_exact(plane)

  var timeline = Timeline.new(plane, 3, rect.left, rect.top)
  timeline.write(write)
  _ = timeline.finish()
  _ = timeline.cancel()
  _ = timeline.undo()
  _ = timeline.redo()
}

// Makes a Grid's calls. Among all of those above, it would take a long search to prove that the
// grid has this cell.
fn corner_of_cutout<T: Equal + Copy + Owned>(plane: Plane<T>, rect: Rect) -> T {
  Grid.of_rows(default_cutout(plane, rect).rows()).at(0, 0)
}

pub type Write<T: Copy + Owned> =
  | set(Int, Int, T)
  | erase(Int, Int)
  | stamp(Grid<T>, Int, Int)
  | overlay(Grid<T>, Int, Int)
  | copy_rect(Rect, Int, Int)
  | clear(Rect)
  | replace(T, T, Rect, Int)

// The exceptions are counters that can't fill up before memory does. This claim isn't on the
// methods, since it names a private function of `sorted`, and a new name for that mustn't break
// importers.
pub fn make_write<T: Equal + Copy + Owned>(edit plane: Plane<T>, write: Write<T>) {
  claim never panics except [planes.too_many_cells, sorted.SortedMap.count_one_more]

  match write {
    :set(x, y, value) => plane.set(x, y, value)
    :erase(x, y) => plane.erase(x, y)
    :stamp(grid, x, y) => plane.stamp(grid, x, y)
    :overlay(grid, x, y) => plane.overlay(grid, x, y)
    :copy_rect(source, x, y) => plane.copy_rect(source, x, y)
    :clear(rect) => plane.clear(rect)
    :replace(old_value, new_value, rect, limit) => plane.replace(old_value, new_value, rect, limit)
  }
}

type Action = start(StepLimit) | finish | cancel | undo | redo

fn take_action<T: Equal + Copy + Owned>(edit plane: Plane<T>, action: Action) {
  claim never panics except [planes.too_many_cells, sorted.SortedMap.count_one_more]

  match action {
    :start(limit) => plane.start_history(limit)
    :finish => plane.finish_step()
    :cancel => plane.cancel_step()
    :undo => plane.undo()
    :redo => plane.redo()
  }
}

// Any Int will do as a cutout's limit. A parameter's range is tested in the caller, so the claim
// on `cutout` itself says nothing of a limit that's outside it.
pub fn limited_cutout<T: Equal + Copy + Owned>(plane: Plane<T>, rect: Rect, limit: Int) -> Grid<T> {
  claim never panics

  plane.cutout(rect, limit)
}

// If it isn't given a limit, a cutout is refused exactly when it has more than 2^26 cells.
fn default_cutout<T: Equal + Copy + Owned>(plane: Plane<T>, rect: Rect) -> Grid<T> {
  claim fails == (rect.width() * rect.height() > 1 << 26)
  claim if fails TooLarge(refusal) { refusal.max_cells == 1 << 26 }

  // corner_of_cutout needs the grid to have a cell.
  claim if succeeds { result.width > 0 and result.height > 0 }

  // The first claim goes by the rectangle that was asked for. This one counts the cells that the
  // caller is left holding, so it doesn't rely on how a Rect is measured or a grid is sized.
  claim if succeeds { result.cells.size <= 8192 * 8192 }

  plane.cutout(rect)
}

// If it isn't given a limit, a fill is refused exactly when it would fill more than 2^26 cells, or
// more than any limit allows.
fn default_replace<T: Equal + Copy + Owned>(
  edit plane: Plane<T>,
  old_value: T,
  new_value: T,
  rect: Rect,
) -> Int {
  spec matched = (old plane).count_of(old_value, rect)
  spec empty = (old plane).count_of(old plane.background, rect)
  claim if old plane.background == old_value and new_value != old plane.background {
    fails == (empty > 1 << 26 or old plane.count + matched > 1 << 56)
  }

  // The claim above only says when a fill is refused. This one says that no replace, fill or not,
  // adds more cells than the default limit.
  claim plane.count <= old plane.count + 8192 * 8192

  plane.replace(old_value, new_value, rect)
}

// A loop over a walk ends, having met each filled cell of the rectangle once, with its value, in
// row order. That leaves only one list that it can be, whatever the chunk size.
fn whole_walk<T: Equal + Copy + Owned>(plane: Plane<T>, rect: Rect) -> List<Cell<T>> {
  claim terminates
  claim every cell in result { rect.contains(cell.x, cell.y) and plane.has(cell) }
  claim every x: Int, y: Int {
    if rect.contains(x, y) and plane.holds(x, y) {
      any cell in result { cell.x == x and cell.y == y }
    }
  }

  claim is_in_row_order(result)

  var cells = List<Cell<T>>()
  spec var last_x = 0
  spec var last_y = Int.min_value() - 1
  for cell in plane.walk(rect) {
    invariant every met in cells {
      rect.contains(met.x, met.y) and plane.has(met) and not precedes(last_x, last_y, met.x, met.y)
    }

    invariant every other: Cell<T> {
      is_wanted = rect.contains(other.x, other.y) and plane.has(other)
      if is_wanted and not precedes(last_x, last_y, other.x, other.y) {
        not _rest.will_give(other) and any met in cells { met.x == other.x and met.y == other.y }
      } else {
        _rest.will_give(other) == is_wanted
      }
    }

    decreases (Int.max_value() - last_y, Int.max_value() - last_x)

    spec last_x = cell.x
    spec last_y = cell.y
    cells.push(cell)
  }

  prove every x: Int, y: Int {
    if plane.holds(x, y) { plane.has(Cell { x, y, value: plane.value(x, y) }) }
  }

  cells
}

spec fn is_in_row_order<T: Copy + Owned>(cells: [Cell<T>]) -> Bool {
  every i in 0..cells.size, j in 0..i { precedes(cells[j].x, cells[j].y, cells[i].x, cells[i].y) }
}

// The plane's claims call these methods, as its code does, so a slip in one would change both.
pub proof fn rects_are_measured_right(rect: Rect, other: Rect) {
  spec columns = range_list(rect.left, rect.right + 1)
  spec rows = range_list(rect.top, rect.bottom + 1)
  claim rect.width() == columns.size and rect.height() == rows.size
  claim every x: Int, y: Int { rect.contains(x, y) == (columns.has(x) and rows.has(y)) } by {
    if rect.contains(x, y) {
      prove columns[x - rect.left] == x and rows[y - rect.top] == y
    }
  }

  claim (rect.area() is none) == (columns.size * rows.size > Int.max_value())
  claim if rect.area() is some(cells) { cells == columns.size * rows.size }
  claim rect.encloses(other) == every x: Int, y: Int {
    if other.contains(x, y) { rect.contains(x, y) }
  }
}
