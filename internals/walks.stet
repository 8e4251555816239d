// Walks over the filled cells of several chunks, row by row.

import ./chunks { Chunk }
import ./rects { Rect }

pub data Cell<T: Copy + Owned> { x: Int, y: Int, value: T }

// Each part of a chunk has a cursor at its next filled cell, and the earliest cursor goes first. A
// walk borrows its plane, so the plane can't change under it.
pub type Walk<T: Equal + Copy + Owned> { parts: List<(read Chunk<T>, Rect)>, cursors: Heap<Cursor> }

type Cursor { part_index: Size, x: Int, y: Int }

pub fn start<T: Equal + Copy + Owned>(take parts: List<(read Chunk<T>, Rect)>) -> Walk<T> {
  var cursors = Heap<Cursor>()
  for part_index, (chunk, part) in parts {
    (x, y) = chunk.first_filled(part) else continue
    cursors.push(Cursor { part_index, x, y }, is_earlier)
  }

  Walk { parts, cursors }
}

pub Walk<T> is Iterator {
  fn next(edit self) -> Cell<T>? {
    Cursor { part_index, x, y } = try @cursors.peek()
    (chunk, part) = @parts[part_index]
    if chunk.filled_after(part, x, y) is some((next_x, next_y)) {
      @cursors.replace_first(Cursor { part_index, x: next_x, y: next_y }, is_earlier)
    } else {
      @cursors.pop(is_earlier)
    }

    Cell { x, y, value: chunk.get(x, y) }
  }
}

fn is_earlier(a: Cursor, b: Cursor) -> Bool { (a.y, a.x) < (b.y, b.x) }
