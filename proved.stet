// A generic function is proved for the types that the package gives it. These calls give it Int,
// F64, whose NaN and -0.0 make `==` misleading, and Text, which owns memory. Users can't import
// this file.

import ./internals/rects { precedes }
import ./plane { Cell, Plane, Rect, count_is_exact }

pub fn prove_for_ints(background: Int, value: Int, rect: Rect) -> Bool {
  make_each_call(background, value, rect)
}

pub fn prove_for_floats(background: F64, value: F64, rect: Rect) -> Bool {
  make_each_call(background, value, rect)
}

pub fn prove_for_text(background: Text, value: Text, rect: Rect) -> Bool {
  make_each_call(background, value, rect)
}

fn make_each_call<T: Equal + Copy + Owned>(background: T, value: T, rect: Rect) -> Bool {
  var plane = Plane.new(background)
  plane.set(0, 0, value)
  plane.erase(0, 1)
  grid = plane.cutout(rect)
  plane.stamp(grid, 1, 1)
  plane.overlay(grid, 2, 2)
  plane.copy_rect(rect, 3, 3)
  plane.clear(rect)
  proof count_is_exact(plane)
  plane.is_empty()
    or plane.chunk_count() == 1
    or whole_walk(plane, rect).is_empty()
    or plane.bounds() == rect
    or plane.get(0, 0) == value
}

// A loop over a walk ends, having met each filled cell of the rectangle once, with its value, in
// row order. That leaves only one list that it can be, whatever the chunk size.
fn whole_walk<T: Equal + Copy + Owned>(plane: Plane<T>, rect: Rect) -> List<Cell<T>> {
  claim terminates
  claim every cell in result { rect.contains(cell.x, cell.y) and plane.has(cell) }
  claim every x: Int, y: Int {
    if rect.contains(x, y) and plane.holds(x, y) {
      any cell in result { cell.x == x and cell.y == y }
    }
  }

  claim is_in_row_order(result)

  var cells = List<Cell<T>>()
  spec var last_x = 0
  spec var last_y = Int.min_value() - 1
  for cell in plane.walk(rect) {
    invariant _rest.is_valid() and is_in_row_order(cells)
    invariant every met in cells {
      rect.contains(met.x, met.y) and plane.has(met) and not precedes(last_x, last_y, met.x, met.y)
    }

    invariant every other: Cell<T> {
      is_wanted = rect.contains(other.x, other.y) and plane.has(other)
      if is_wanted and not precedes(last_x, last_y, other.x, other.y) {
        not _rest.will_give(other) and any met in cells { met.x == other.x and met.y == other.y }
      } else {
        _rest.will_give(other) == is_wanted
      }
    }

    decreases (Int.max_value() - last_y, Int.max_value() - last_x)

    spec last_x = cell.x
    spec last_y = cell.y
    cells.push(cell)
  }

  prove every x: Int, y: Int {
    if plane.holds(x, y) { plane.has(Cell { x, y, value: plane.value(x, y) }) }
  }

  cells
}

spec fn is_in_row_order<T: Copy + Owned>(cells: [Cell<T>]) -> Bool {
  every i in 0..cells.size, j in 0..i { precedes(cells[j].x, cells[j].y, cells[i].x, cells[i].y) }
}
