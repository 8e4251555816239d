// The terms and lemmas that only plane.stet's own proofs use.

part of plane

// What a copy puts at (x, y), which is in its target.
spec fn Plane.copied_value(self, source: Rect, target: Rect, x: Int, y: Int) -> T {
  (from_x, from_y) = (source.left + (x - target.left), source.top + (y - target.top))
  if is_point(from_x, from_y) { @value(from_x, from_y) } else { @background }
}

spec fn Plane.is_piece_of(self, source: Rect, target: Rect, piece: Piece<T>) -> Bool {
  Piece { grid, frame } = piece
  target.encloses(frame)
    and grid.width == frame.width()
    and grid.height == frame.height()
    and every x: Int, y: Int {
      if frame.contains(x, y) {
        identical(
          grid.cell_or(x - frame.left, y - frame.top, @background),
          @copied_value(source, target, x, y),
        )
      }
    }
}

spec fn pieces_cover<T: Copy + Owned>(pieces: [Piece<T>], x: Int, y: Int) -> Bool {
  is_point(x, y) and any piece in pieces { piece.frame.contains(x, y) }
}

spec fn Plane.is_part_of(self, rect: Rect, part: Rect) -> Bool {
  rect.encloses(part) and @tiling.is_in_one_chunk(part) and @chunks.has(@key_of_part(part))
}

spec fn Plane.key_of_part(self, part: Rect) -> ChunkKey { @tiling.key_of(part.left, part.top) }

proof fn chunk_is_seen<T: Equal + Copy + Owned>(plane: Plane<T>, key: ChunkKey) {
  require plane.chunks.has(key)
  claim every x: Int, y: Int {
    if plane.chunks[key].holds(x, y) { plane.holds(x, y) and plane.tiling.key_of(x, y) == key }
  }
}

// Every chunk in memory has a cell that differs from the background.
proof fn no_chunk_is_empty<T: Equal + Copy + Owned>(plane: Plane<T>) {
  claim every key, _ in plane.chunks {
    any x: Int, y: Int { plane.holds(x, y) and plane.tiling.key_of(x, y) == key }
  } by {
    chunk_is_seen(plane, key)
  }
}

proof fn mark_is_on_a_cell<T: Equal + Copy + Owned>(plane: Plane<T>, key: ChunkKey, at: Int) {
  require is_point(at, at)
  claim if plane.edges.has_x(at, key) { plane.holds_in_column(at) }
  claim if plane.edges.has_y(at, key) { plane.holds_in_row(at) }

  if plane.chunks.has(key) { chunk_is_seen(plane, key) }
}

// A cell that isn't filled holds the background itself.
proof fn background_is_exact<T: Equal + Copy + Owned>(plane: Plane<T>) {
  claim every x: Int, y: Int {
    plane.holds(x, y) or identical(plane.value(x, y), plane.background)
  }
}

proof fn cells_are_counted<T: Equal + Copy + Owned>(plane: Plane<T>) {
  claim plane.count == count_in(Rect.everywhere(), (x, y) => plane.holds(x, y))

  entries = plane.chunks.entry_list()
  prove every x: Int, y: Int {
    Int(plane.holds(x, y)) == entries.count(entry => entry.value.holds(x, y))
  } by {
    prove every entry in entries {
      entry.value.holds(x, y) == (plane.holds(x, y) and entry.key == plane.tiling.key_of(x, y))
    }
  }

  prove every entry in entries {
    entry.value.count == count_in(Rect.everywhere(), (x, y) => entry.value.holds(x, y))
  } by {
    count_matches_cells(entry.value)
    count_is_inside(Rect.everywhere(), entry.value.area, (x, y) => entry.value.holds(x, y))
  }

  count_by_owner(
    Rect.everywhere(),
    (x, y) => plane.holds(x, y),
    entries,
    (entry, x, y) => entry.value.holds(x, y),
    entry => entry.value.count,
  )
}

proof fn chunks_are_counted<T: Equal + Copy + Owned>(plane: Plane<T>) {
  claim plane.chunks.size
    == count_in(Rect.everywhere(), (column, row) => plane.holds_in_chunk(column, row))

  entries = plane.chunks.entry_list()
  no_chunk_is_empty(plane)
  prove every column: Int, row: Int {
    plane.holds_in_chunk(column, row) == plane.chunks.has(ChunkKey { column, row })
  }

  prove every column: Int, row: Int {
    Int(plane.holds_in_chunk(column, row))
      == entries.count(entry => entry.key.column == column and entry.key.row == row)
  }

  prove every entry in entries {
    count_in(
      Rect.everywhere(),
      (column, row) => entry.key.column == column and entry.key.row == row,
    ) == 1
  } by {
    key = entry.key
    count_is_inside(
      Rect.everywhere(),
      Rect.between(key.column, key.row, key.column, key.row),
      (column, row) => entry.key.column == column and entry.key.row == row,
    )
  }

  count_by_owner(
    Rect.everywhere(),
    (column, row) => plane.holds_in_chunk(column, row),
    entries,
    (entry, column, row) => entry.key.column == column and entry.key.row == row,
    _ => 1,
  )
}

// What a cell holds after one of the two passes that restore a step.
spec fn Plane.partly_restored(
  self,
  step: Step<T>,
  side: Side,
  is_erasing: Bool,
  x: Int,
  y: Int,
) -> T {
  require is_point(x, y)

  if step.cell_at(x, y) is some(cell) and (cell.value_at(side) == @background) == is_erasing {
    stored(cell.value_at(side), @background)
  } else {
    @value(x, y)
  }
}
