// Divides the plane into square chunks. No other module does arithmetic with the chunk size.

import ./rects { Rect, covers, is_point }

// A chunk's first write takes memory for all of its cells. At this size, that's 128 MB of Ints.
pub const max_side = 4096

// The length of a chunk's side.
pub type ChunkSize = Int where 1 <= it <= max_side

// Names a chunk. The one whose top left cell is (0, 0) has column 0 and row 0.
pub data ChunkKey { column: Int, row: Int }

ChunkKey is Ordered

pub data Tiling { size: ChunkSize }

pub fn Tiling.key_at(self, x: Int, y: Int) -> ChunkKey {
  claim result == @key_of(x, y)

  ChunkKey { column: x.floor_div(@size), row: y.floor_div(@size) }
}

// Returns the columns and rows of the chunks that a rectangle touches.
pub fn Tiling.key_range(self, rect: Rect) -> Rect {
  claim every x: Int, y: Int {
    if rect.contains(x, y) { result.contains(@index_of(x), @index_of(y)) }
  }

  (first, last) = (@key_at(rect.left, rect.top), @key_at(rect.right, rect.bottom))
  Rect { left: first.column, top: first.row, right: last.column, bottom: last.row }
}

// Returns the cells of the chunk that (x, y) is in.
pub fn Tiling.area_at(self, x: Int, y: Int) -> Rect {
  claim @is_area_of(@key_of(x, y), result)
  claim result.width() <= @size and result.height() <= @size

  (left, right) = @span_at(x)
  (top, bottom) = @span_at(y)
  Rect { left, top, right, bottom }
}

// Returns the cells of all the chunks that a rectangle touches.
pub fn Tiling.area_around(self, rect: Rect) -> Rect {
  claim every x: Int, y: Int, area: Rect {
    if rect.contains(x, y) and @is_area_of(@key_of(x, y), area) { result.encloses(area) }
  }

  (first, last) = (@area_at(rect.left, rect.top), @area_at(rect.right, rect.bottom))
  Rect { left: first.left, top: first.top, right: last.right, bottom: last.bottom }
}

pub fn Tiling.fits_one_chunk(self, rect: Rect) -> Bool {
  claim result == @is_in_one_chunk(rect)

  // A write to one cell is spared the divisions.
  (rect.left == rect.right and rect.top == rect.bottom)
    or @key_at(rect.left, rect.top) == @key_at(rect.right, rect.bottom)
}

// Cuts a rectangle along the borders of the chunks.
pub fn Tiling.split(self, rect: Rect) -> List<Rect> {
  claim every part in result { rect.encloses(part) and @is_in_one_chunk(part) }
  claim every x: Int, y: Int {
    if rect.contains(x, y) { covers(result, x, y) }
  }

  var parts = List<Rect>()
  across = @split_span(rect.left, rect.right)
  down = @split_span(rect.top, rect.bottom)
  for row, (top, bottom) in down {
    invariant every part in parts { rect.encloses(part) and @is_in_one_chunk(part) }
    invariant every x: Int, y: Int {
      if rect.left <= x <= rect.right and spans_cover(down[..row], y) { covers(parts, x, y) }
    }

    spec earlier = parts
    for column, (left, right) in across {
      invariant every x: Int, y: Int {
        if covers(earlier, x, y) or (top <= y <= bottom and spans_cover(across[..column], x)) {
          covers(parts, x, y)
        }
      }

      parts.push(Rect { left, top, right, bottom })
    }
  }

  parts
}

fn Tiling.split_span(self, low: Int, high: Int) -> List<(Int, Int)> {
  require low <= high
  claim every span in result {
    low <= span.0 <= span.1 <= high and @is_one_span(span.0, span.1)
  }

  claim every at in low..=high { spans_cover(result, at) }

  var spans = List<(Int, Int)>(), first = low
  loop {
    invariant low <= first <= high

    invariant every at in low..first { spans_cover(spans, at) }
    decreases high - first

    last = min(@span_at(first).1, high)
    spans.push((first, last))
    if last == high { return spans }
    first = last + 1
  }
}

// Unless the size is a power of two, the outermost chunks would overhang the range of an Int. They
// are cut short, so that every cell of a chunk has coordinates.
fn Tiling.span_at(self, at: Int) -> (Int, Int) {
  claim every other: Int {
    (result.0 <= other <= result.1) == (@index_of(other) == @index_of(at))
  }

  offset = at.floor_mod(@size)
  (at.saturating_sub(offset), at.saturating_add(@size - 1 - offset))
}

// The column of the chunks at an x, or the row of those at a y.
pub spec fn Tiling.index_of(self, at: Int) -> Int {
  opaque

  claim min(at, 0) <= result <= max(at, 0)

  at.floor_div(@size)
}

pub spec fn Tiling.key_of(self, x: Int, y: Int) -> ChunkKey {
  require is_point(x, y)

  ChunkKey { column: @index_of(x), row: @index_of(y) }
}

// Whether a rectangle has exactly the cells of the chunk with this key.
pub spec fn Tiling.is_area_of(self, key: ChunkKey, area: Rect) -> Bool {
  (every x: Int {
    (area.left <= x <= area.right) == (@index_of(x) == key.column)
  }) and every y: Int { (area.top <= y <= area.bottom) == (@index_of(y) == key.row) }
}

pub spec fn Tiling.is_in_one_chunk(self, rect: Rect) -> Bool {
  @is_one_span(rect.left, rect.right) and @is_one_span(rect.top, rect.bottom)
}

pub spec fn Tiling.is_one_span(self, low: Int, high: Int) -> Bool {
  every at in low..=high { @index_of(at) == @index_of(low) }
}

spec fn spans_cover(spans: [(Int, Int)], at: Int) -> Bool {
  any span in spans { span.0 <= at <= span.1 }
}
