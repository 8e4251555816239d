// The steps of a plane's history. They hold their cells in short strips of a row, which have
// nothing to do with chunks, so a step's size doesn't depend on theirs.

import ./changes { Change }
import ./chunks { Chunk }
import ./rects { Rect, stretched_to }

// A strip's cells share its coordinates, which would otherwise take far more memory than small
// values do. A longer strip would waste more room on a lone cell of the open step.
const strip_length = 16

// The x of a strip's first cell, and a cell's distance from that.
type StripStart = Int where it.floor_mod(strip_length) == 0
type Offset = u8 where it < strip_length

data StripKey { left: StripStart, y: Int }

// The values that the cells written so far had when the step began.
pub type OpenStep<T: Equal + Copy + Owned> { strips: Map<StripKey, [T?; strip_length]> }

// The cells that a step changed, of which there's at least one, and the rectangle around them.
pub type Step<T: Equal + Copy + Owned> {
  pub readonly strips: List<Strip<T>>,
  pub readonly box: Rect,
}

pub data Strip<T: Copy + Owned> { left: StripStart, y: Int, cells: List<ChangedCell<T>> }
pub data ChangedCell<T: Copy + Owned> { offset: Offset, start: T, end: T }

// One of the two moments for which a step has its cells' values.
pub type Side = start | end

pub fn OpenStep.new() -> OpenStep<T> { OpenStep { strips: Map() } }

// Saves the cells that a change is about to write, given the chunk that they're in, if it exists.
pub fn OpenStep.record(edit self, change: Change<T>, chunk: read Chunk<T>?, background: T) {
  part = change.part()
  for y in part.top..=part.bottom {
    if change is :clear(_) and chunk is some(cells) and cells.is_row_empty(y) { continue }
    for x in part.left..=part.right {
      before = if chunk is some(cells) { cells.get(x, y) } else { background }
      if change.may_alter(x, y, before, background) { @save(x, y, before) }
    }
  }
}

// Only a cell's first value is kept.
fn OpenStep.save(edit self, x: Int, y: Int, value: T) {
  offset = x.floor_mod(strip_length)
  edit strip = @strips.get_or_insert(StripKey { left: x - offset, y }, [none; strip_length])
  if strip[offset] is none { strip[offset] = value }
}

// Returns what the step has changed, given what each cell holds now, or none if that's nothing.
pub fn OpenStep.changes(self, value_at: fn(Int, Int) -> T) -> Step<T>? {
  var strips = List<Strip<T>>(), box: Rect? = none
  for key, saved in @strips {
    var cells = List<ChangedCell<T>>()
    for offset in 0..strip_length {
      start = saved[offset] else continue
      end = value_at(key.left + offset, key.y)
      if end == start { continue }
      cells.push(ChangedCell { offset: u8(offset), start, end })
      box = stretched_to(box, key.left + offset, key.y)
    }

    cells.shrink_to_fit()
    if not cells.is_empty() { strips.push(Strip { left: key.left, y: key.y, cells }) }
  }

  strips.shrink_to_fit()
  Step { strips, box: try box }
}

pub fn ChangedCell.value_at(self, side: Side) -> read T {
  match side {
    :start => @start
    :end => @end
  }
}
