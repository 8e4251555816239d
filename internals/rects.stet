// Rectangles of cells. x grows to the right, and y grows downward.

// All four edges are inside the rectangle, so it's never empty, and it can reach the last Int.
pub data Rect { left: Int, top: Int, right: Int, bottom: Int } where left <= right and top <= bottom

// A rectangle would have had no cells.
pub data EmptyRect {}

EmptyRect is Shown {
  fn text(self) -> Text { "a rectangle's width and height have to be at least 1" }
}

// A rectangle would have had a cell whose coordinates aren't Ints.
pub data OutOfRange {}

OutOfRange is Shown {
  fn text(self) -> Text { "the rectangle reaches past the largest coordinate" }
}

// Returns the rectangle whose top left cell is (x, y).
pub fn Rect.sized(x: Int, y: Int, width: Int, height: Int) -> Rect fails EmptyRect | OutOfRange {
  claim never panics
  claim fails
    == (width < 1
      or height < 1
      or x + width - 1 > Int.max_value()
      or y + height - 1 > Int.max_value())

  claim (fails EmptyRect) == (width < 1 or height < 1)
  claim if succeeds { result.left == x and result.width() == width }
  claim if succeeds { result.top == y and result.height() == height }

  if width < 1 or height < 1 { fail EmptyRect {} }
  Rect { left: x, top: y, right: last_of(x, width), bottom: last_of(y, height) }
}

// Returns the rectangle that has these two cells as opposite corners, in either order.
pub fn Rect.between(x1: Int, y1: Int, x2: Int, y2: Int) -> Rect {
  claim (result.left, result.right) == (x1, x2) or (result.left, result.right) == (x2, x1)
  claim (result.top, result.bottom) == (y1, y2) or (result.top, result.bottom) == (y2, y1)

  Rect { left: min(x1, x2), top: min(y1, y2), right: max(x1, x2), bottom: max(y1, y2) }
}

// Returns the rectangle that holds every cell of a plane.
pub fn Rect.everywhere() -> Rect {
  claim every x: Int, y: Int { result.contains(x, y) }

  Rect.between(Int.min_value(), Int.min_value(), Int.max_value(), Int.max_value())
}

// A side can be up to 2^64 cells long, which is too much for an Int.
pub fn Rect.width(self) -> i128 { i128(@right) - @left + 1 }

pub fn Rect.height(self) -> i128 { i128(@bottom) - @top + 1 }

// Returns the number of cells, or none if that's too much for an Int.
pub fn Rect.area(self) -> Int? { (try Int.of(@width())).checked_mul(try Int.of(@height())) }

pub fn Rect.contains(self, x: Int, y: Int) -> Bool { @left <= x <= @right and @top <= y <= @bottom }

pub fn Rect.encloses(self, other: Rect) -> Bool {
  @contains(other.left, other.top) and @contains(other.right, other.bottom)
}

// Returns the cells that are in both rectangles, or none if they share none.
pub fn Rect.intersection(self, other: Rect) -> Rect? {
  claim every x: Int, y: Int {
    (result is some(both) and both.contains(x, y)) == (@contains(x, y) and other.contains(x, y))
  }

  left = max(@left, other.left)
  top = max(@top, other.top)
  right = min(@right, other.right)
  bottom = min(@bottom, other.bottom)
  if left <= right and top <= bottom { Rect { left, top, right, bottom } } else { none }
}

// Returns a rectangle of the same size whose top left cell is (x, y).
pub fn Rect.moved_to(self, x: Int, y: Int) -> Rect fails OutOfRange {
  claim never panics
  claim fails == (x + @width() - 1 > Int.max_value() or y + @height() - 1 > Int.max_value())
  claim if succeeds { result.left == x and result.width() == @width() }
  claim if succeeds { result.top == y and result.height() == @height() }

  Rect { left: x, top: y, right: last_of(x, @width()), bottom: last_of(y, @height()) }
}

// Returns where a part of `source` lands when that's moved onto `target`. The distance itself may
// be too much for an Int.
pub fn carried(part: Rect, source: Rect, target: Rect) -> Rect {
  require source.encloses(part)
  require source.width() == target.width(), source.height() == target.height()

  (dx, dy) = (i128(target.left) - source.left, i128(target.top) - source.top)
  Rect {
    left: Int(part.left + dx),
    top: Int(part.top + dy),
    right: Int(part.right + dx),
    bottom: Int(part.bottom + dy),
  }
}

// Returns the smallest rectangle around a cell and, if there is one, another rectangle.
pub fn stretched_to(rect: Rect?, x: Int, y: Int) -> Rect {
  Rect { left, top, right, bottom } = rect else return Rect.between(x, y, x, y)
  Rect { left: min(left, x), top: min(top, y), right: max(right, x), bottom: max(bottom, y) }
}

// Returns the last coordinate of a run of cells.
fn last_of(first: Int, length: i128) -> Int fails OutOfRange {
  Int.of(first + length - 1) else fail OutOfRange {}
}

// Whether (x, y) comes before the other cell, going row by row.
pub spec fn precedes(x: Int, y: Int, other_x: Int, other_y: Int) -> Bool {
  y < other_y or (y == other_y and x < other_x)
}

// Whether the rectangle has the cell (x, y), and a pass over its rows meets that before the cell
// (next_x, next_y).
pub spec fn Rect.has_before(self, x: Int, y: Int, next_x: Int, next_y: Int) -> Bool {
  @left <= x <= @right and @top <= y <= @bottom and (y < next_y or (y == next_y and x < next_x))
}

pub spec fn covers(rects: [Rect], x: Int, y: Int) -> Bool {
  any rect in rects {
    rect.left <= x <= rect.right and rect.top <= y <= rect.bottom
  }
}

// Whether `box` is the smallest rectangle around some cells, or none if there are none.
pub spec fn is_box_around(box: Rect?, has: fn(Int, Int) -> Bool) -> Bool {
  (every x: Int, y: Int {
    if has(x, y) { box is some(rect) and rect.contains(x, y) }
  })
    and if box is some(rect) {
      (any y: Int { has(rect.left, y) })
        and (any y: Int { has(rect.right, y) })
        and (any x: Int { has(x, rect.top) })
        and any x: Int { has(x, rect.bottom) }
    }
}

// Adding the cell (x, y) to some cells stretches their box to it.
pub proof fn box_is_stretched(
  box: Rect?,
  x: Int,
  y: Int,
  had: fn(Int, Int) -> Bool,
  has: fn(Int, Int) -> Bool,
) {
  require is_point(x, y), is_box_around(box, had)
  require every cx: Int, cy: Int { has(cx, cy) == (had(cx, cy) or (cx == x and cy == y)) }
  claim is_box_around(stretched_to(box, x, y), has)

  prove has(x, y)
}

// A proof's numbers have no limit, and a plane's coordinates do.
pub spec fn is_point(x: Int, y: Int) -> Bool {
  Int.min_value() <= x <= Int.max_value() and Int.min_value() <= y <= Int.max_value()
}
