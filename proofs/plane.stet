// The terms and lemmas that only plane.stet's own proofs use.

part of plane

// What a copy puts at (x, y), which is in its target.
spec fn Plane.copied_value(self, source: Rect, target: Rect, x: Int, y: Int) -> T {
  (from_x, from_y) = (source.left + (x - target.left), source.top + (y - target.top))
  if is_point(from_x, from_y) { @value(from_x, from_y) } else { @background }
}

spec fn Plane.is_piece_of(self, source: Rect, target: Rect, piece: Piece<T>) -> Bool {
  Piece { grid, frame } = piece
  target.encloses(frame)
    and grid.width == frame.width()
    and grid.height == frame.height()
    and every x: Int, y: Int {
      if frame.contains(x, y) {
        identical(
          grid.cell_or(x - frame.left, y - frame.top, @background),
          @copied_value(source, target, x, y),
        )
      }
    }
}

spec fn pieces_cover<T: Copy + Owned>(pieces: [Piece<T>], x: Int, y: Int) -> Bool {
  is_point(x, y) and any piece in pieces { piece.frame.contains(x, y) }
}

spec fn Plane.is_part_of(self, rect: Rect, part: Rect) -> Bool {
  rect.encloses(part) and @tiling.is_in_one_chunk(part) and @chunks.has(@key_of_part(part))
}

// Whether the parts cover all of a rectangle's filled cells, and each is in a different chunk.
spec fn Plane.are_filled_parts(self, rect: Rect, parts: [Rect]) -> Bool {
  @are_parts_so_far(rect, parts, _ => true)
}

// The same, for just the chunks that a search has been through.
spec fn Plane.are_parts_so_far(
  self,
  rect: Rect,
  parts: [Rect],
  is_searched: fn(ChunkKey) -> Bool,
) -> Bool {
  (every part in parts { @is_part_of(rect, part) and is_searched(@key_of_part(part)) })
    and parts.all_distinct(part => @key_of_part(part))
    and every x: Int, y: Int {
      if rect.contains(x, y) and @holds(x, y) and is_searched(@tiling.key_of(x, y)) {
        covers(parts, x, y)
      }
    }
}

spec fn Plane.key_of_part(self, part: Rect) -> ChunkKey { @tiling.key_of(part.left, part.top) }

proof fn chunk_is_seen<T: Equal + Copy + Owned>(plane: Plane<T>, key: ChunkKey) {
  require plane.chunks.has(key)
  claim every x: Int, y: Int {
    if plane.chunks[key].holds(x, y) { plane.holds(x, y) and plane.tiling.key_of(x, y) == key }
  }
}

// Every chunk in memory has a cell that differs from the background.
proof fn no_chunk_is_empty<T: Equal + Copy + Owned>(plane: Plane<T>) {
  claim every key, _ in plane.chunks {
    any x: Int, y: Int { plane.holds(x, y) and plane.tiling.key_of(x, y) == key }
  } by {
    chunk_is_seen(plane, key)
  }
}

proof fn mark_is_on_a_cell<T: Equal + Copy + Owned>(plane: Plane<T>, key: ChunkKey, at: Int) {
  require is_point(at, at)
  claim if plane.edges.has_x(at, key) { plane.holds_in_column(at) }
  claim if plane.edges.has_y(at, key) { plane.holds_in_row(at) }

  if plane.chunks.has(key) { chunk_is_seen(plane, key) }
}

// A cell that isn't filled holds the background itself.
proof fn background_is_exact<T: Equal + Copy + Owned>(plane: Plane<T>) {
  claim every x: Int, y: Int {
    plane.holds(x, y) or identical(plane.value(x, y), plane.background)
  }
}

proof fn cells_are_counted<T: Equal + Copy + Owned>(plane: Plane<T>) {
  claim plane.count == count_in(Rect.everywhere(), (x, y) => plane.holds(x, y))

  entries = plane.chunks.entry_list()
  prove every x: Int, y: Int {
    Int(plane.holds(x, y)) == entries.count(entry => entry.value.holds(x, y))
  } by {
    prove every entry in entries {
      entry.value.holds(x, y) == (plane.holds(x, y) and entry.key == plane.tiling.key_of(x, y))
    }
  }

  prove every entry in entries {
    entry.value.count == count_in(Rect.everywhere(), (x, y) => entry.value.holds(x, y))
  } by {
    count_matches_cells(entry.value)
    count_is_inside(Rect.everywhere(), entry.value.area, (x, y) => entry.value.holds(x, y))
  }

  count_by_owner(
    Rect.everywhere(),
    (x, y) => plane.holds(x, y),
    entries,
    (entry, x, y) => entry.value.holds(x, y),
    entry => entry.value.count,
  )
}

proof fn chunks_are_counted<T: Equal + Copy + Owned>(plane: Plane<T>) {
  claim plane.chunks.size
    == count_in(Rect.everywhere(), (column, row) => plane.holds_in_chunk(column, row))

  entries = plane.chunks.entry_list()
  no_chunk_is_empty(plane)
  prove every column: Int, row: Int {
    plane.holds_in_chunk(column, row) == plane.chunks.has(ChunkKey { column, row })
  }

  prove every column: Int, row: Int {
    Int(plane.holds_in_chunk(column, row))
      == entries.count(entry => entry.key.column == column and entry.key.row == row)
  }

  prove every entry in entries {
    count_in(
      Rect.everywhere(),
      (column, row) => entry.key.column == column and entry.key.row == row,
    ) == 1
  } by {
    key = entry.key
    count_is_inside(
      Rect.everywhere(),
      Rect.between(key.column, key.row, key.column, key.row),
      (column, row) => entry.key.column == column and entry.key.row == row,
    )
  }

  count_by_owner(
    Rect.everywhere(),
    (column, row) => plane.holds_in_chunk(column, row),
    entries,
    (entry, column, row) => entry.key.column == column and entry.key.row == row,
    _ => 1,
  )
}

// What a cell holds after one of the two passes that restore a step.
spec fn Plane.partly_restored(
  self,
  step: Step<T>,
  side: Side,
  is_erasing: Bool,
  x: Int,
  y: Int,
) -> T {
  require is_point(x, y)

  if step.cell_at(x, y) is some(cell) and (cell.value_at(side) == @background) == is_erasing {
    stored(cell.value_at(side), @background)
  } else {
    @value(x, y)
  }
}

// Whether a replacement has been made, and recorded, in just these parts.
spec fn Plane.has_replaced(
  self,
  before: Plane<T>,
  parts: [Rect],
  replacement: Replacement<T>,
) -> Bool {
  identical(@background, before.background)
    and @has_recorded(
      before,
      (x, y) => covers(parts, x, y) and before.value(x, y) == replacement.old_value,
    )
    and every x: Int, y: Int {
      value = before.value(x, y)
      identical(
        @value(x, y),
        if covers(parts, x, y) { replacement.outcome(value, @background) } else { value },
      )
    }
}

spec fn Plane.stands_out_at(self, wanted: T, x: Int, y: Int) -> Bool {
  opaque

  is_point(x, y) and stands_out(@value(x, y), wanted, @background)
}

spec fn Plane.standing_out_in(self, wanted: T, rect: Rect) -> Int {
  count_in(rect, (x, y) => @stands_out_at(wanted, x, y))
}

// A rectangle's matches can be counted from the cells that stand out in its filled parts.
proof fn matches_are_counted<T: Equal + Copy + Owned>(
  plane: Plane<T>,
  wanted: T,
  rect: Rect,
  parts: [Rect],
) {
  require plane.are_filled_parts(rect, parts)

  spec total = parts.sum(part => plane.standing_out_in(wanted, part))
  claim 0 <= total <= plane.count
  claim plane.count_of(wanted, rect)
    == if plane.background == wanted { rect.width() * rect.height() - total } else { total }

  // Each cell that stands out is filled, so it's in exactly one part.
  background_is_exact(plane)
  prove every x in rect.left..=rect.right, y in rect.top..=rect.bottom {
    Int(plane.stands_out_at(wanted, x, y))
      == parts.count(part => is_in(part, x, y) and plane.stands_out_at(wanted, x, y))
  } by {
    prove every part in parts {
      if part.contains(x, y) { plane.key_of_part(part) == plane.tiling.key_of(x, y) }
    }
  }

  prove every part in parts {
    plane.standing_out_in(wanted, part)
      == count_in(rect, (x, y) => is_in(part, x, y) and plane.stands_out_at(wanted, x, y))
  } by {
    count_is_clipped(rect, part, (x, y) => plane.stands_out_at(wanted, x, y))
  }

  count_by_owner(
    rect,
    (x, y) => plane.stands_out_at(wanted, x, y),
    parts,
    (part, x, y) => is_in(part, x, y) and plane.stands_out_at(wanted, x, y),
    part => plane.standing_out_in(wanted, part),
  )

  // And it's one of those that `count` counts.
  cells_are_counted(plane)
  count_is_clipped(Rect.everywhere(), rect, (x, y) => plane.stands_out_at(wanted, x, y))
  count_is_at_most(
    Rect.everywhere(),
    (x, y) => is_in(rect, x, y) and plane.stands_out_at(wanted, x, y),
    (x, y) => plane.holds(x, y),
  )

  if plane.background == wanted {
    counts_fill_area(
      rect,
      (x, y) => plane.reads_as(wanted, x, y),
      (x, y) => plane.stands_out_at(wanted, x, y),
    )
  } else {
    counts_agree(
      rect,
      (x, y) => plane.reads_as(wanted, x, y),
      (x, y) => plane.stands_out_at(wanted, x, y),
    )
  }
}

// Each empty cell is among the matches of a value that's == to the background.
proof fn empty_cells_match<T: Equal + Copy + Owned>(plane: Plane<T>, wanted: T, rect: Rect) {
  claim if plane.background == wanted {
    plane.count_of(plane.background, rect) <= plane.count_of(wanted, rect)
  }
}

// A write adds no cells unless it's a fill, and then no more than its rectangle has empty.
proof fn growth_is_limited<T: Equal + Copy + Owned>(
  before: Plane<T>,
  after: Plane<T>,
  rect: Rect,
  is_fill: Bool,
) {
  require every x: Int, y: Int {
    if after.holds(x, y) { before.holds(x, y) or (is_fill and is_in(rect, x, y)) }
  }

  claim after.count
    <= before.count + if is_fill { before.count_of(before.background, rect) } else { 0 }

  cells_are_counted(before)
  cells_are_counted(after)
  if is_fill {
    count_is_clipped(Rect.everywhere(), rect, (x, y) => before.reads_as(before.background, x, y))
    count_is_covered(
      Rect.everywhere(),
      (x, y) => after.holds(x, y),
      (x, y) => before.holds(x, y),
      (x, y) => is_in(rect, x, y) and before.reads_as(before.background, x, y),
    )
  } else {
    count_is_at_most(Rect.everywhere(), (x, y) => after.holds(x, y), (x, y) => before.holds(x, y))
  }
}
