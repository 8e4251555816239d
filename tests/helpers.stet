// What several tests share. It isn't a .tests file, since test/costs.stet has to import it too.

import plane { Plane, Rect }

pub const lowest = Int.min_value()
pub const highest = Int.max_value()
pub const nan = 0.0 / 0.0

// Returns the cells of row 0, from x on.
pub fn read_row<T: Equal + Copy + Owned>(board: Plane<T>, x: Int, length: Int) -> List<T> {
  board.cutout(Rect.sized(x, 0, length, 1)).cells
}

pub fn filled_bounds<T: Equal + Copy + Owned>(board: Plane<T>) -> Rect {
  board.bounds() else panic("the test has filled a cell")
}
