// The steps of a plane's history. They hold their cells in short strips of a row, which have
// nothing to do with chunks, so a step's size doesn't depend on theirs.

import ./writes { ChunkWrite, stored }
import ./chunks { Chunk }
import ./rects { Rect, box_is_stretched, is_box_around, is_point, precedes, stretched_to }

// A strip's cells share its coordinates, which would otherwise take far more memory than small
// values do. A longer strip would waste more room on a lone cell of the open step.
const strip_length = 16

// The x of a strip's first cell, and a cell's distance from that.
type StripStart = Int where it.floor_mod(strip_length) == 0
type Offset = u8 where it < strip_length

data StripKey { left: StripStart, y: Int }

// The values that the cells written so far had when the step began.
pub type OpenStep<T: Equal + Copy + Owned> { strips: Map<StripKey, [T?; strip_length]> }

// The cells that a step changed, of which there's at least one, and the rectangle around them.
pub type Step<T: Equal + Copy + Owned> {
  pub readonly strips: List<Strip<T>>,
  pub readonly box: Rect,
}
  claim is_consistent(@strips)

pub data Strip<T: Copy + Owned> { left: StripStart, y: Int, cells: List<ChangedCell<T>> }
pub data ChangedCell<T: Copy + Owned> { offset: Offset, start: T, end: T }

// One of the two moments for which a step has its cells' values.
pub type Side = start | end

pub fn OpenStep.new() -> OpenStep<T> {
  claim every x: Int, y: Int { result.saved(x, y) is none }

  OpenStep { strips: Map() }
}

// Saves the cells that a write is about to touch, given the chunk that they're in, if it exists.
pub fn OpenStep.record(edit self, write: ChunkWrite<T>, chunk: read Chunk<T>?, background: T) {
  require background == background
  require if chunk is some(cells) {
    cells.area.encloses(write.part()) and cells.background == background
  }

  claim every x: Int, y: Int {
    identical(@saved(x, y), (old self).saved_after(write, chunk, background, x, y))
  }

  part = write.part()

  // A blank write touches no cell of an empty row. A set or a stamp can be blank too, but a set has
  // just one cell, and finding that out for a stamp can take a look at all of its cells.
  skips_empty_rows = write is (:clear(_) | :replace(_, _)) and write.is_blank(background)
  for y in part.top..=part.bottom {
    invariant every cx: Int, cy: Int {
      after = (old self).saved_after(write, chunk, background, cx, cy)
      identical(@saved(cx, cy), if cy < y { after } else { (old self).saved(cx, cy) })
    }

    if skips_empty_rows and chunk is some(cells) and cells.is_row_empty(y) { continue }
    for x in part.left..=part.right {
      invariant every cx: Int, cy: Int {
        after = (old self).saved_after(write, chunk, background, cx, cy)
        is_done = part.has_before(cx, cy, x, y)
        identical(@saved(cx, cy), if is_done { after } else { (old self).saved(cx, cy) })
      }

      before = if chunk is some(cells) { cells.get(x, y) } else { background }
      if write.touches_in_part(x, y, before, background) { @save(x, y, before) }
    }
  }
}

// Only a cell's first value is kept.
fn OpenStep.save(edit self, x: Int, y: Int, value: T) {
  claim every cx: Int, cy: Int {
    before = (old self).saved(cx, cy)
    identical(
      @saved(cx, cy),
      if cx == x and cy == y and before is none { some(value) } else { before },
    )
  }

  offset = x.floor_mod(strip_length)
  edit strip = @strips.get_or_insert(StripKey { left: x - offset, y }, [none; strip_length])
  if strip[offset] is none { strip[offset] = value }
}

// Returns what the step has changed, given what each cell holds now, or none if that's nothing.
pub fn OpenStep.changes(self, value_at: fn(Int, Int) -> T) -> Step<T>? {
  claim if result is some(step) { @is_listed_by(step.strips, value_at) }

  claim is_box_around(result?.box, (x, y) => @has_changed(x, y, value_at(x, y)))

  strips = @changed_strips(value_at)
  box = try box_around(strips)
  Step { strips, box }
}

fn OpenStep.changed_strips(self, value_at: fn(Int, Int) -> T) -> List<Strip<T>> {
  claim @is_listed_by(result, value_at) and is_consistent(result)

  var strips = List<Strip<T>>()
  for key, saved in @strips {
    invariant every strip in strips, cell in strip.cells {
      x = strip.left + cell.offset
      cell.goes(@saved(x, strip.y), value_at(x, strip.y))
    }

    invariant every x: Int, y: Int {
      if @has_changed(x, y, value_at(x, y)) and not _rest.has(key_of(x, y)) {
        strips_have(strips, x, y)
      }
    }

    strip = changes_in(key, saved, value_at)
    if not strip.cells.is_empty() { strips.push(strip) }
  }

  strips.shrink_to_fit()
  prove every x: Int, y: Int {
    if find_cell(strips, x, y) is some(cell) { cell.goes(@saved(x, y), value_at(x, y)) }
  }

  strips
}

fn changes_in<T: Equal + Copy + Owned>(
  key: StripKey,
  saved: [T?; strip_length],
  value_at: fn(Int, Int) -> T,
) -> Strip<T> {
  claim result.left == key.left and result.y == key.y
  claim every cell in result.cells {
    cell.goes(saved[cell.offset], value_at(key.left + cell.offset, key.y))
  }

  claim every x: Int {
    if key.left <= x < key.left + strip_length
        and saved[x - key.left] is some(start)
        and value_at(x, key.y) != start {
      result.has(x, key.y)
    }
  }

  var cells = List<ChangedCell<T>>()
  for offset in 0..strip_length {
    invariant every cell in cells {
      cell.goes(saved[cell.offset], value_at(key.left + cell.offset, key.y))
    }

    invariant every x: Int {
      if key.left <= x < key.left + offset
          and saved[x - key.left] is some(start)
          and value_at(x, key.y) != start {
        any cell in cells { key.left + cell.offset == x }
      }
    }

    start = saved[offset] else continue
    end = value_at(key.left + offset, key.y)
    if end != start { cells.push(ChangedCell { offset: u8(offset), start, end }) }
  }

  cells.shrink_to_fit()
  Strip { left: key.left, y: key.y, cells }
}

fn box_around<T: Copy + Owned>(strips: [Strip<T>]) -> Rect? {
  claim is_box_around(result, (x, y) => strips_have(strips, x, y))

  var box: Rect? = none
  for i, strip in strips {
    invariant is_box_around(box, (x, y) => is_listed_before(strips, i, 0, x, y))

    for j, cell in strip.cells {
      invariant is_box_around(box, (x, y) => is_listed_before(strips, i, j, x, y))

      proof box_is_stretched(
        box,
        strip.left + cell.offset,
        strip.y,
        (x, y) => is_listed_before(strips, i, j, x, y),
        (x, y) => is_listed_before(strips, i, j + 1, x, y),
      )
      box = stretched_to(box, strip.left + cell.offset, strip.y)
    }
  }

  box
}

pub fn ChangedCell.value_at(self, side: Side) -> read T {
  match side {
    :start => @start
    :end => @end
  }
}

// The value that a cell had when the step began, if the step has saved it.
pub spec fn OpenStep.saved(self, x: Int, y: Int) -> T? {
  opaque

  require is_point(x, y)

  (try @strips.get(key_of(x, y)))[x.floor_mod(strip_length)]
}

// The same, once a write has been recorded.
pub spec fn OpenStep.saved_after(
  self,
  write: ChunkWrite<T>,
  chunk: read Chunk<T>?,
  background: T,
  x: Int,
  y: Int,
) -> T? {
  require is_point(x, y)

  before = if chunk is some(cells) { cells.value(x, y) } else { background }
  if @saved(x, y) is none and write.touches(x, y, before, background) {
    some(before)
  } else {
    @saved(x, y)
  }
}

pub spec fn OpenStep.has_changed(self, x: Int, y: Int, value: T) -> Bool {
  is_point(x, y) and @saved(x, y) is some(start) and value != start
}

// Whether the strips have exactly the changed cells, with their values, given what each holds now.
pub spec fn OpenStep.is_listed_by(self, strips: [Strip<T>], value_at: fn(Int, Int) -> T) -> Bool {
  (every x: Int, y: Int {
    strips_have(strips, x, y) == @has_changed(x, y, value_at(x, y))
  })
    and every x: Int, y: Int {
      if find_cell(strips, x, y) is some(cell) { cell.goes(@saved(x, y), value_at(x, y)) }
    }
}

// What the step did to a cell, or none if it didn't change it.
pub spec fn Step.cell_at(self, x: Int, y: Int) -> ChangedCell<T>? { find_cell(@strips, x, y) }

// What a cell holds once the step's changed cells have been restored, given what it held before.
pub spec fn Step.outcome(self, side: Side, x: Int, y: Int, before: T, background: T) -> T {
  if @cell_at(x, y) is some(cell) { stored(cell.value_at(side), background) } else { before }
}

// Whether this is a change from the one value to the other.
pub spec fn ChangedCell.goes<T: Equal + Copy + Owned>(self, start: T?, end: T) -> Bool {
  start is some(value) and identical(@start, value) and identical(@end, end) and @end != @start
}

pub spec fn Strip.has(self, x: Int, y: Int) -> Bool {
  y == @y and any cell in @cells { @left + cell.offset == x }
}

pub spec fn strips_have<T: Copy + Owned>(strips: [Strip<T>], x: Int, y: Int) -> Bool {
  any strip in strips { strip.has(x, y) }
}

// Whether a cell is in one of the first i strips, or is one of the next strip's first j.
pub spec fn is_listed_before<T: Copy + Owned>(
  strips: [Strip<T>],
  i: Int,
  j: Int,
  x: Int,
  y: Int,
) -> Bool {
  any at, strip in strips {
    any k, cell in strip.cells {
      precedes(k, at, j, i) and strip.left + cell.offset == x and strip.y == y
    }
  }
}

spec fn find_cell<T: Copy + Owned>(strips: [Strip<T>], x: Int, y: Int) -> ChangedCell<T>? {
  opaque

  claim (result is not none) == strips_have(strips, x, y)
  claim if result is some(found) {
    any strip in strips, cell in strip.cells {
      strip.y == y and strip.left + cell.offset == x and identical(cell, found)
    }
  }

  strip = try strips.first_where(each => each.has(x, y))
  strip.cells.first_where(cell => strip.left + cell.offset == x)
}

// Whether no cell is listed with two different changes.
spec fn is_consistent<T: Copy + Owned>(strips: [Strip<T>]) -> Bool {
  opaque

  every strip in strips, cell in strip.cells {
    identical(find_cell(strips, strip.left + cell.offset, strip.y), some(cell))
  }
}

spec fn key_of(x: Int, y: Int) -> StripKey {
  require is_point(x, y)

  StripKey { left: x - x.floor_mod(strip_length), y }
}
