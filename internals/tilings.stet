// Divides the plane into square chunks. No other module does arithmetic with the chunk size.

import ./rects { Rect }

// The length of a chunk's side. A chunk's cells are one list, and a list holds at most 2^48 items.
pub type ChunkSize = Int where 1 <= it <= 1 << 24

// Names a chunk. The one whose top left cell is (0, 0) has column 0 and row 0.
pub data ChunkKey { column: Int, row: Int }

ChunkKey is Ordered

pub data Tiling { size: ChunkSize }

pub fn Tiling.key_at(self, x: Int, y: Int) -> ChunkKey {
  ChunkKey { column: x.floor_div(@size), row: y.floor_div(@size) }
}

// Returns the columns and rows of the chunks that a rectangle touches.
pub fn Tiling.key_range(self, rect: Rect) -> Rect {
  claim every x: Int, y: Int {
    if rect.contains(x, y) { result.contains(@key_at(x, y).column, @key_at(x, y).row) }
  }

  (first, last) = (@key_at(rect.left, rect.top), @key_at(rect.right, rect.bottom))
  Rect { left: first.column, top: first.row, right: last.column, bottom: last.row }
}

// Returns the cells of the chunk that (x, y) is in.
pub fn Tiling.area_at(self, x: Int, y: Int) -> Rect {
  claim every other_x: Int, other_y: Int {
    result.contains(other_x, other_y) == (@key_at(other_x, other_y) == @key_at(x, y))
  }

  (left, right) = @span_at(x)
  (top, bottom) = @span_at(y)
  Rect { left, top, right, bottom }
}

// Cuts a rectangle along the borders of the chunks.
pub fn Tiling.split(self, rect: Rect) -> List<Rect> {
  var parts = List<Rect>()
  across = @split_span(rect.left, rect.right)
  for (top, bottom) in @split_span(rect.top, rect.bottom) {
    for (left, right) in across { parts.push(Rect { left, top, right, bottom }) }
  }

  parts
}

fn Tiling.split_span(self, low: Int, high: Int) -> List<(Int, Int)> {
  require low <= high

  var spans = List<(Int, Int)>(), first = low
  loop {
    last = min(@span_at(first).1, high)
    spans.push((first, last))
    if last == high { return spans }
    first = last + 1
  }
}

// Unless the size is a power of two, the outermost chunks would overhang the range of an Int. They
// are cut short, so that every cell of a chunk has coordinates.
fn Tiling.span_at(self, at: Int) -> (Int, Int) {
  claim every other: Int {
    (result.0 <= other <= result.1) == (other.floor_div(@size) == at.floor_div(@size))
  }

  offset = at.floor_mod(@size)
  (at.saturating_sub(offset), at.saturating_add(@size - 1 - offset))
}
