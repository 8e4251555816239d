// The writes that can be made to a chunk. Each stays inside one part of it.

import ./grids { Grid }
import ./rects { Rect }

pub type Change<T: Equal + Copy + Owned> = set(Int, Int, T) | clear(Rect) | stamp(Rect, Stamp<T>)

// A grid that lies over the rectangle `frame` of a plane.
pub data Stamp<T: Equal + Copy + Owned> { grid: read Grid<T>, frame: Rect, ink: Ink }
  where grid.width == frame.width() and grid.height == frame.height()

// Whether the background in a stamp erases what's under it, or lets that show through.
pub type Ink = opaque | see_through

pub fn Change.part(self) -> Rect {
  match self {
    :set(x, y, _) => Rect { left: x, top: y, right: x, bottom: y }
    :clear(part) | :stamp(part, _) => part
  }
}

// Whether the change writes nothing but the background.
pub fn Change.is_blank(self, background: T) -> Bool {
  match self {
    :set(_, _, value) => value == background
    :clear(_) => true
    :stamp(part, stamp) => stamp.is_blank(part, background)
  }
}

pub fn Stamp.at(self, x: Int, y: Int) -> read T {
  require @frame.contains(x, y)

  @grid.at(x - @frame.left, y - @frame.top)
}

fn Stamp.is_blank(self, part: Rect, background: T) -> Bool {
  require @frame.encloses(part)

  for y in part.top..=part.bottom {
    for x in part.left..=part.right {
      if @at(x, y) != background { return false }
    }
  }

  true
}
