// The writes that can be made to a chunk. Each stays inside one *part*, which is a Rect that lies
// in a single chunk. A write may leave its cells as they were, so it isn't always a change.

import ./grids { Grid }
import ./rects { Rect, is_point }

pub type ChunkWrite<T: Equal + Copy + Owned> =
  | set(Int, Int, T)
  | clear(Rect)
  | stamp(Patch<T>)
  | replace(Rect, Replacement<T>)

// A grid that lies over the rectangle `frame` of a plane.
pub data Stamp<T: Equal + Copy + Owned> { grid: read Grid<T>, frame: Rect, ink: Ink }
  where grid.width == frame.width() and grid.height == frame.height()

// The part of a stamp that lies over one chunk.
pub data Patch<T: Equal + Copy + Owned> { part: Rect, stamp: Stamp<T> }
  where stamp.frame.encloses(part)

// Whether the background in a stamp erases what's under it, or lets that show through.
pub type Ink = opaque | see_through

// Gives a new value to each cell that's == to an old one.
pub data Replacement<T: Equal + Copy + Owned> { old_value: read T, new_value: read T }

pub fn ChunkWrite.part(self) -> Rect {
  match self {
    :set(x, y, _) => Rect { left: x, top: y, right: x, bottom: y }
    :clear(part) | :stamp(Patch { part, .. }) | :replace(part, _) => part
  }
}

// Whether the write is *blank*, which means that it leaves every empty cell empty.
pub fn ChunkWrite.is_blank(self, background: T) -> Bool {
  claim if result {
    every x: Int, y: Int {
      identical(@outcome(x, y, background, background), background)
    }
  }

  match self {
    :set(_, _, value) => value == background
    :clear(_) => true
    :stamp(Patch { part, stamp }) => stamp.is_blank(part, background)
    :replace(_, replacement) => not replacement.is_fill(background)
  }
}

// Whether it writes this cell of its part, other than to leave an empty one empty.
pub fn ChunkWrite.touches_in_part(self, x: Int, y: Int, before: T, background: T) -> Bool {
  require @part().contains(x, y), background == background
  claim result == @touches(x, y, before, background)

  match self {
    :set(_, _, value) => value != background or before != background
    :clear(_) => before != background
    :stamp(Patch { stamp, .. }) =>
      stamp.at(x, y) != background or (stamp.ink is :opaque and before != background)
    :replace(_, Replacement { old_value, new_value }) =>
      before == old_value and (new_value != background or before != background)
  }
}

// Whether it's a *fill*, which gives the empty cells a value other than the background.
pub fn Replacement.is_fill(self, background: T) -> Bool {
  background == @old_value and @new_value != background
}

pub fn Stamp.at(self, x: Int, y: Int) -> read T {
  require @frame.contains(x, y)
  claim every background: T { identical(result, @value(x, y, background)) }

  @grid.at(x - @frame.left, y - @frame.top)
}

fn Stamp.is_blank(self, part: Rect, background: T) -> Bool {
  require @frame.encloses(part)
  claim if result {
    every x: Int, y: Int {
      if part.contains(x, y) { @value(x, y, background) == background }
    }
  }

  for y in part.top..=part.bottom {
    invariant every cx: Int, cy: Int {
      if part.contains(cx, cy) and cy < y { @value(cx, cy, background) == background }
    }

    for x in part.left..=part.right {
      invariant every cx in part.left..x { @value(cx, y, background) == background }

      if @at(x, y) != background { return false }
    }
  }

  true
}

// What the cell at (x, y) holds after the write, given what it held before.
pub spec fn ChunkWrite.outcome(self, x: Int, y: Int, before: T, background: T) -> T {
  match self {
    :set(at_x, at_y, value) => if x == at_x and y == at_y {
      stored(value, background)
    } else {
      before
    }
    :clear(part) => if part.contains(x, y) { background } else { before }
    :stamp(Patch { part, stamp }) => if part.contains(x, y) {
      stamp.outcome(x, y, before, background)
    } else {
      before
    }
    :replace(part, replacement) => if part.contains(x, y) {
      replacement.outcome(before, background)
    } else {
      before
    }
  }
}

// Whether it writes the cell at (x, y), even if that's with the value that it has.
pub spec fn ChunkWrite.writes_to(self, x: Int, y: Int, before: T, background: T) -> Bool {
  require is_point(x, y)

  @part().contains(x, y) and match self {
    :set(_, _, _) | :clear(_) => true
    :stamp(patch) => patch.stamp.writes_to(x, y, background)
    :replace(_, replacement) => before == replacement.old_value
  }
}

// Whether it writes a cell that's filled before it or after it. Those are what a history saves.
pub spec fn ChunkWrite.touches(self, x: Int, y: Int, before: T, background: T) -> Bool {
  require is_point(x, y)

  @writes_to(x, y, before, background)
    and (before != background or @outcome(x, y, before, background) != background)
}

pub spec fn Stamp.writes_to(self, x: Int, y: Int, background: T) -> Bool {
  @frame.contains(x, y) and (@ink is :opaque or @value(x, y, background) != background)
}

pub spec fn Stamp.outcome(self, x: Int, y: Int, before: T, background: T) -> T {
  value = @value(x, y, background)
  if @frame.contains(x, y) and (@ink is :opaque or value != background) {
    stored(value, background)
  } else {
    before
  }
}

// The value at any coordinates, taking those outside the frame to hold the background.
pub spec fn Stamp.value(self, x: Int, y: Int, background: T) -> T {
  @grid.cell_or(x - @frame.left, y - @frame.top, background)
}

pub spec fn Replacement.outcome(self, before: T, background: T) -> T {
  if before == @old_value { stored(@new_value, background) } else { before }
}

// What a cell holds once a value is written to it. This only differs from the value if that equals
// the background without being it, as -0.0 does 0.0.
pub spec fn stored<T: Equal + Copy + Owned>(value: T, background: T) -> T {
  if value == background { background } else { value }
}
