// Walks over the filled cells of several chunks, row by row.

import ./chunks { Chunk }
import ./edges { Edges, Sweep }
import ./rects { Rect, precedes }
import ./tilings { ChunkKey }

pub data Cell<T: Copy + Owned> { x: Int, y: Int, value: T }

// A chunk that a walk goes through, and the part of it that the walk looks at.
pub data Scan<T: Equal + Copy + Owned> { chunk: read Chunk<T>, part: Rect }
  where chunk.area.encloses(part)

// Each scan has a cursor at its next filled cell, and the earliest cursor goes first. A walk
// borrows its plane, so the plane can't change under it.
pub type Walk<T: Equal + Copy + Owned> {
  scans: List<Scan<T>>,
  cursors: Heap<Cursor>,
  backlog: Backlog<T>?,
}
  claim every cursor in @cursors.items() { cursor.is_on_a_cell(@scans) }
  claim @cursors.items().all_distinct(cursor => cursor.scan_index)
  claim is_heap(@cursors.items(), is_earlier)

type Cursor { scan_index: Size, x: Int, y: Int }

// The chunks that a walk of the whole plane has no scan for yet. None has a filled cell above
// `top`.
type Backlog<T: Equal + Copy + Owned> {
  chunks: read Map<ChunkKey, Chunk<T>>,
  sweep: Sweep,
  top: Int,
}
  claim every y: Int, key: ChunkKey {
    if @sweep.will_meet(y, key) { @top <= y }
  }

pub fn start<T: Equal + Copy + Owned>(take scans: List<Scan<T>>) -> Walk<T> {
  claim if are_apart(old scans) { result.is_valid() }
  claim every cell: Cell<T> {
    result.will_give(cell) == any scan in old scans { scan.has(cell) }
  }

  var cursors = Heap<Cursor>()
  for scan_index, scan in scans {
    invariant every cursor in cursors.items() {
      cursor.is_on_a_cell(scans) and cursor.scan_index < scan_index
    }

    invariant cursors.items().all_distinct(cursor => cursor.scan_index)
    invariant every cell: Cell<T> {
      every i in 0..scan_index {
        if scans[i].has(cell) {
          any cursor in cursors.items() { cursor.will_reach(scans, cell) }
        }
      }
    }

    if scan.first_cursor(scan_index) is some(cursor) { cursors.push(cursor, is_earlier) }
  }

  Walk { scans, cursors, backlog: none }
}

// Starts a walk of every chunk, which only looks at each when it gets near.
pub fn start_at_top<T: Equal + Copy + Owned>(
  chunks: Map<ChunkKey, Chunk<T>>,
  edges: Edges,
) -> Walk<T> {
  claim if have_own_areas(chunks) { result.is_valid() }
  claim if every key, chunk in chunks { edges.records(key, chunk.box()) } {
    every cell: Cell<T> {
      result.will_give(cell)
        == any key: ChunkKey { chunks.has(key) and is_cell_of(chunks[key], cell) }
    }
  }

  backlog = Backlog { chunks, sweep: edges.sweep(), top: Int.min_value() }
  Walk { scans: [], cursors: Heap(), backlog }
}

pub Walk<T> is Iterator {
  // As a call, it would make a walk over full chunks a fifth slower.
  inline fn next(edit self) -> Cell<T>? {
    claim never panics

    // It returns the first of the cells that are left, and ends only when there are none.
    claim if result is some(given) { (old self).will_give(given) }
    claim every cell: Cell<T> {
      if (old self).will_give(cell) {
        result is some(given) and not precedes(cell.x, cell.y, given.x, given.y)
      }
    }

    // The cells after that one are left, and no others.
    claim if (old self).is_valid() {
      @is_valid() and every cell: Cell<T> {
        @will_give(cell)
          == ((old self).will_give(cell)
            and result is some(given)
            and precedes(given.x, given.y, cell.x, cell.y))
      }
    }

    while @is_behind() {
      invariant if (old self).is_valid() { @is_valid() }
      invariant every cell: Cell<T> { @will_give(cell) == (old self).will_give(cell) }
      decreases @backlog_size()

      @take_chunk()
    }

    // All of the backlog's cells are below the earliest cursor.
    prove every cell: Cell<T> {
      if @backlog is some(backlog) and backlog.has(cell) {
        @cursors.items().size > 0 and @cursors.items()[0].y < cell.y
      }
    }

    spec before = @cursors.items()
    proof heap_root_is_minimum(before, is_earlier)
    Cursor { scan_index, x, y } = try @cursors.peek()
    Scan { chunk, part } = @scans[scan_index]

    // No other scan has this cell, so the other cursors are all past it.
    prove every i in 1..before.size {
      if are_apart(@scans) { precedes(x, y, before[i].x, before[i].y) }
    } by {
      prove before[i].is_on_a_cell(@scans) and before[i].scan_index != scan_index
    }

    if chunk.filled_after(part, x, y) is some((next_x, next_y)) {
      moved = Cursor { scan_index, x: next_x, y: next_y }
      @cursors.replace_first(moved, is_earlier)
      proof permutation_has_same_items(@cursors.items(), before.with_item_at(0, moved))
      proof permutation_distinct(
        @cursors.items(),
        before.with_item_at(0, moved),
        cursor => cursor.scan_index,
      )
    } else {
      @cursors.pop(is_earlier)
      proof permutation_distinct(
        @cursors.items() + [before[0]],
        before,
        cursor => cursor.scan_index,
      )
    }

    prove if (old self).is_valid() {
      every cursor in @cursors.items() { precedes(x, y, cursor.x, cursor.y) }
    }

    Cell { x, y, value: chunk.get(x, y) }
  }
}

// Whether the backlog may have a cell that comes before the earliest cursor. If chunks are only
// taken while it may, at most one of them starts below the row that the walk reaches.
fn Walk.is_behind(self) -> Bool {
  backlog = @backlog else return false
  earliest = @cursors.peek() else return true
  backlog.top <= earliest.y
}

fn Walk.take_chunk(edit self) {
  claim if (old self).is_valid() { @is_valid() }
  claim every cell: Cell<T> { @will_give(cell) == (old self).will_give(cell) }
  claim old @backlog is none or 0 <= @backlog_size() < (old self).backlog_size()

  edit backlog = @backlog else return
  scan = backlog.take_highest() else {
    @backlog = none
    return
  }

  cursor = scan.first_cursor(@scans.size) else return
  @cursors.push(cursor, is_earlier)
  @scans.push(scan)
}

// Removes the chunk whose filled cells start highest. The edges that it passes over are the bottoms
// of chunks that were taken before.
fn Backlog.take_highest(edit self) -> Scan<T>? {
  claim every cell: Cell<T> {
    (old self).has(cell) == (@has(cell) or (result is some(scan) and scan.has(cell)))
  }

  claim if result is none {
    every cell: Cell<T> { not @has(cell) }
  }

  claim identical(@chunks, old @chunks)
  claim every x: Int, y: Int {
    if @spans(x, y) { (old self).spans(x, y) }
  }

  claim every x: Int, y: Int {
    if result is some(scan) and scan.part.contains(x, y) {
      (old self).spans(x, y) and not (have_own_areas(@chunks) and @spans(x, y))
    }
  }

  claim result is none or @sweep.edges_left() < (old @sweep).edges_left()

  loop {
    invariant every key: ChunkKey { @is_waiting(key) == (old self).is_waiting(key) }
    invariant @sweep.edges_left() <= (old @sweep).edges_left()
    decreases @sweep.edges_left()

    (y, key) = try @sweep.next()
    if @chunks.get(key) is some(chunk) and chunk.box() is some(part) and part.top == y {
      @top = y
      return Scan { chunk, part }
    }
  }
}

// Returns a cursor on the scan's first filled cell, if it has one. As a call, it would make a walk
// start a little more slowly.
inline fn Scan.first_cursor(self, scan_index: Size) -> Cursor? {
  (x, y) = try @chunk.first_filled(@part)
  Cursor { scan_index, x, y }
}

fn is_earlier(a: Cursor, b: Cursor) -> Bool { (a.y, a.x) < (b.y, b.x) }

// Whether a cell, with this value, is among those that the walk has yet to give.
pub spec fn Walk.will_give(self, cell: Cell<T>) -> Bool {
  (any cursor in @cursors.items() { cursor.will_reach(@scans, cell) })
    or (@backlog is some(backlog) and backlog.has(cell))
}

// True of every walk that a plane returns.
pub spec fn Walk.is_valid(self) -> Bool {
  are_apart(@scans)
    and if @backlog is some(backlog) {
      have_own_areas(backlog.chunks) and every scan in @scans, x: Int, y: Int {
        if scan.part.contains(x, y) { not backlog.spans(x, y) }
      }
    }
}

spec fn Walk.backlog_size(self) -> Int {
  if @backlog is some(backlog) { 1 + backlog.sweep.edges_left() } else { 0 }
}

spec fn Backlog.is_waiting(self, key: ChunkKey) -> Bool {
  @chunks.has(key) and @chunks[key].box() is some(box) and @sweep.will_meet(box.top, key)
}

spec fn Backlog.has(self, cell: Cell<T>) -> Bool {
  any key: ChunkKey { @is_waiting(key) and is_cell_of(@chunks[key], cell) }
}

// Whether (x, y) is in one of the backlog's chunks, filled or not.
spec fn Backlog.spans(self, x: Int, y: Int) -> Bool {
  any key: ChunkKey { @is_waiting(key) and @chunks[key].area.contains(x, y) }
}

// Whether no two chunks share a cell.
pub spec fn have_own_areas<T: Equal + Copy + Owned>(chunks: Map<ChunkKey, Chunk<T>>) -> Bool {
  opaque

  every key: ChunkKey, other: ChunkKey, x: Int, y: Int {
    if chunks.has(key)
        and chunks.has(other)
        and chunks[key].area.contains(x, y)
        and chunks[other].area.contains(x, y) {
      key == other
    }
  }
}

// Whether a cell is filled in a chunk, and has this value there.
pub spec fn is_cell_of<T: Equal + Copy + Owned>(chunk: Chunk<T>, cell: Cell<T>) -> Bool {
  chunk.holds(cell.x, cell.y) and identical(cell.value, chunk.value(cell.x, cell.y))
}

// Whether no two scans share a cell.
pub spec fn are_apart<T: Equal + Copy + Owned>(scans: [Scan<T>]) -> Bool {
  every i in 0..scans.size, j in 0..scans.size, x: Int, y: Int {
    if scans[i].part.contains(x, y) and scans[j].part.contains(x, y) { i == j }
  }
}

// Whether a cell is filled, is in the scan's part, and has this value there.
pub spec fn Scan.has(self, cell: Cell<T>) -> Bool {
  @part.contains(cell.x, cell.y) and is_cell_of(@chunk, cell)
}

spec fn Cursor.is_on_a_cell<T: Equal + Copy + Owned>(self, scans: [Scan<T>]) -> Bool {
  @scan_index < scans.size
    and scans[@scan_index].part.contains(@x, @y)
    and scans[@scan_index].chunk.holds(@x, @y)
}

spec fn Cursor.will_reach<T: Equal + Copy + Owned>(self, scans: [Scan<T>], cell: Cell<T>) -> Bool {
  @scan_index < scans.size and scans[@scan_index].has(cell) and not precedes(cell.x, cell.y, @x, @y)
}
