// Keeps the edges of the chunks' boxes in order. The plane's bounds are the outermost of them, so
// no erasure has to search the other chunks for the new ones. The order also finds the chunks in a
// few rows or columns, without a look at those on either side, and gives a walk its chunks from the
// top down.

import sorted { SortedMap }
import ./rects { Rect }
import ./tilings { ChunkKey }

// Each entry is an edge's coordinate and the chunk that it belongs to.
type Marks = SortedMap<(Int, ChunkKey), ()>

// The marks at one coordinate are all between these keys.
const first_key = ChunkKey { column: Int.min_value(), row: Int.min_value() }
const last_key = ChunkKey { column: Int.max_value(), row: Int.max_value() }

// The lowest and highest coordinates along one axis.
type Span = (Int, Int)

pub type Edges { xs: Marks, ys: Marks }
  claim @xs.is_valid() and @ys.is_valid()

pub fn Edges.new() -> Edges {
  claim every key: ChunkKey { result.records(key, none) }

  Edges { xs: SortedMap.new(), ys: SortedMap.new() }
}

// Returns the smallest rectangle around all the boxes.
pub fn Edges.outermost(self) -> Rect? {
  claim every key: ChunkKey, box: Rect {
    if @records(key, box) { result is some(all) and all.encloses(box) }
  }

  claim if result is some(all) {
    any key: ChunkKey { @has_x(all.left, key) }
  }

  claim if result is some(all) {
    any key: ChunkKey { @has_x(all.right, key) }
  }

  claim if result is some(all) {
    any key: ChunkKey { @has_y(all.top, key) }
  }

  claim if result is some(all) {
    any key: ChunkKey { @has_y(all.bottom, key) }
  }

  prove every key: ChunkKey, box: Rect {
    if @records(key, box) {
      @has_x(box.left, key)
        and @has_x(box.right, key)
        and @has_y(box.top, key)
        and @has_y(box.bottom, key)
    }
  }

  (left, right) = try ends(@xs)
  (top, bottom) = try ends(@ys)
  Rect { left, top, right, bottom }
}

// Returns the chunks with an edge in a rectangle's columns, or those with one in its rows,
// whichever has fewer edges. If both have `limit` or more, it returns none.
pub fn Edges.chunks_in_line_with(self, rect: Rect, limit: Int) -> Set<ChunkKey>? {
  claim if result is some(keys) {
    every key: ChunkKey, box: Rect {
      if @records(key, box) and rect.encloses(box) { keys.has(key) }
    }
  }

  claim if result is some(keys) {
    every key in keys { not @records(key, none) }
  }

  // They're counted in step, since counting the larger number to its end could take much longer.
  var xs = @xs.iter().at_least((rect.left, first_key))
  var ys = @ys.iter().at_least((rect.top, first_key))
  for _ in 0..limit {
    if not (xs.next() is some(mark) and mark.key.0 <= rect.right) {
      return chunks_between(@xs, rect.left, rect.right)
    }

    if not (ys.next() is some(mark) and mark.key.0 <= rect.bottom) {
      return chunks_between(@ys, rect.top, rect.bottom)
    }
  }

  none
}

// The top and bottom edges that are left, on a way down the plane.
pub type Sweep { marks: sorted.Iter<(Int, ChunkKey), ()> }
  claim @marks.is_valid() and not @marks.is_reversed()

pub fn Edges.sweep(self) -> Sweep {
  claim every y: Int, key: ChunkKey { result.will_meet(y, key) == @has_y(y, key) }

  Sweep { marks: @ys.iter() }
}

// Returns the highest edge that's left, and its chunk.
pub fn Sweep.next(edit self) -> (Int, ChunkKey)? {
  claim if result is some((y, key)) { (old self).will_meet(y, key) }
  claim every y: Int, key: ChunkKey {
    if (old self).will_meet(y, key) { result is some((highest, _)) and highest <= y }
  }

  claim every y: Int, key: ChunkKey {
    @will_meet(y, key) == ((old self).will_meet(y, key) and result != (y, key))
  }

  claim result is none or 0 <= @edges_left() < (old self).edges_left()

  (try @marks.next()).key
}

// Records a change to a chunk's box, which is none while the chunk is empty.
pub fn Edges.update(edit self, key: ChunkKey, before: Rect?, after: Rect?) {
  claim if (old self).records(key, before) { @records(key, after) }
  claim every other: ChunkKey, box: Rect? {
    other == key or @records(other, box) == (old self).records(other, box)
  }

  move_marks(edit @xs, key, x_span(before), x_span(after))
  move_marks(edit @ys, key, y_span(before), y_span(after))
}

fn x_span(box: Rect?) -> Span? { box.map(rect => (rect.left, rect.right)) }

fn y_span(box: Rect?) -> Span? { box.map(rect => (rect.top, rect.bottom)) }

fn ends(marks: Marks) -> Span? {
  claim if marks.is_valid() {
    every at: Int, key: ChunkKey {
      if marks.has((at, key)) { result is some((low, high)) and low <= at <= high }
    }
  }

  claim if marks.is_valid() and result is some((low, high)) {
    (any key: ChunkKey { marks.has((low, key)) }) and any key: ChunkKey { marks.has((high, key)) }
  }

  (first, last) = ((try marks.first()).key, (try marks.last()).key)
  (first.0, last.0)
}

fn chunks_between(marks: Marks, low: Int, high: Int) -> Set<ChunkKey> {
  claim if marks.is_valid() {
    every at in low..=high, key: ChunkKey {
      if marks.has((at, key)) { result.has(key) }
    }
  }

  claim if marks.is_valid() {
    every key in result {
      any at: Int { marks.has((at, key)) }
    }
  }

  between = marks.iter().at_least((low, first_key)).at_most((high, last_key))
  prove if marks.is_valid() {
    every at in low..=high, key: ChunkKey {
      if marks.has((at, key)) {
        any entry in between.entries() { entry.key.1 == key }
      }
    }
  }

  prove if marks.is_valid() {
    every entry in between.entries() { marks.has((entry.key.0, entry.key.1)) }
  }

  keys = between.map((mark, _) => mark.1)
  prove if marks.is_valid() { keys == between.entries().map(entry => entry.key.1) }
  Set.of(keys)
}

fn move_marks(edit marks: Marks, key: ChunkKey, before: Span?, after: Span?) {
  claim if (old marks).is_valid() { marks.is_valid() }
  claim if (old marks).is_valid() and is_marked(old marks, key, before) {
    is_marked(marks, key, after)
  }

  claim if (old marks).is_valid() {
    every at: Int, other: ChunkKey {
      other == key or marks.has((at, other)) == (old marks).has((at, other))
    }
  }

  if before == after { return }
  if before is some((low, high)) {
    _ = marks.remove((low, key))
    _ = marks.remove((high, key))
  }

  if after is some((low, high)) {
    _ = marks.put((low, key), ())
    _ = marks.put((high, key), ())
  }
}

pub spec fn Edges.has_x(self, x: Int, key: ChunkKey) -> Bool { @xs.has((x, key)) }

pub spec fn Edges.has_y(self, y: Int, key: ChunkKey) -> Bool { @ys.has((y, key)) }

pub spec fn Sweep.will_meet(self, y: Int, key: ChunkKey) -> Bool {
  opaque

  any mark in @marks.entries() { mark.key == (y, key) }
}

pub spec fn Sweep.edges_left(self) -> Int { @marks.entries().size }

// Whether a chunk's marks are exactly the edges of this box.
pub spec fn Edges.records(self, key: ChunkKey, box: Rect?) -> Bool {
  opaque

  (every x: Int {
    @has_x(x, key) == (box is some(rect) and (x == rect.left or x == rect.right))
  })
    and every y: Int {
      @has_y(y, key) == (box is some(rect) and (y == rect.top or y == rect.bottom))
    }
}

spec fn is_marked(marks: Marks, key: ChunkKey, span: Span?) -> Bool {
  every at: Int {
    marks.has((at, key)) == (span is some((low, high)) and (at == low or at == high))
  }
}
